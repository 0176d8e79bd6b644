// What a landlord can do with the link that he was mailed.
import server/backend { Now, Tx }
import server/members { Members }
import ../share/answers { Answer }
import ./access
import ./account
import ./notices
import ./reference { check_answer, Response }
import ./state { database, State }

// This is all that he learns. It has no dates, so that he gives his own.
pub data Inquiry { agent: Text, adult: Text, street: Text, city: Text }

// This depends on the accounts, which a query that takes `db` can't read.
export query inquiry(now: Now, code: Text) -> Inquiry by anyone {
  find_inquiry(database.state(), database.members(), now, code)
}

pub fn find_inquiry(db: State, accounts: Members, now: Moment, code: Str) -> Inquiry {
  link = access.link_for(db, accounts, now, code)
  Inquiry {
    agent: account.name_of(db, link.saved.agent_id),
    adult: link.adult.name,
    street: link.street,
    city: link.city,
  }
}

// This ends the link.
export mutation respond(edit db: State, edit tx: Tx, code: Text, answer: Answer) by anyone {
  link = access.link_for(db, tx.members, tx.now, code)
  check_answer(answer, tx.now)
  access.save_response(edit db, link, Response { answer, at: tx.now, is_by_phone: false })
  notices.tell(edit tx, link.saved, link.saved.agent_id, :answered)
}
