// What a landlord can do with the link that he was mailed.
import server/backend { Now }
import server/members { Members }
import ./access
import ./account
import ./state { database, State }

// This is all that he learns. It has no dates, so that he gives his own.
pub data Inquiry { agent: Text, adult: Text, street: Text, city: Text }

// This depends on the accounts, which a query that takes `db` can't read.
export query inquiry(now: Now, code: Text) -> Inquiry by anyone {
  find_inquiry(database.state(), database.members(), now, code)
}

pub fn find_inquiry(db: State, accounts: Members, now: Moment, code: Str) -> Inquiry {
  link = access.link_for(db, accounts, now, code)
  Inquiry {
    agent: account.name_of(db, link.saved.agent_id),
    adult: link.adult.name,
    street: link.street,
    city: link.city,
  }
}
