// What a landlord can do with the link that he was mailed.
import server/backend { Now, Tx }
import server/members { Members }
import ../share/answers { Answer }
import ./access
import ./account
import ./landlord_rows { check_answer, LinkKey, Response, StoredLinkKey }
import ./notices
import ./state { database, State }

// This is all that he learns. It has no dates, so that he gives his own.
pub data Inquiry { agent: Text, adult: Text, street: Text, city: Text }

// This depends on the accounts, which a query that takes `db` can't read.
export query inquiry(now: Now, code: Text) -> Inquiry by anyone {
  find_inquiry(database.state(), database.members(), now, code)
}

pub fn find_inquiry(db: State, accounts: Members, now: Moment, code: Str) -> Inquiry {
  claim if succeeds {
    any key: StoredLinkKey {
      db.links.row(key)?.code_hash == access.hash_of(code)
        and is_about(result, LinkKey(key), db, accounts, now)
    }
  }

  link = access.link_for(db, accounts, now, code)
  Inquiry {
    agent: account.name_of(db, link.saved.agent_id),
    adult: link.adult.name,
    street: link.street,
    city: link.city,
  }
}

// The inquiry names just the link's own adult and home. That home's latest submission gives
// permission and the link's address, and the link is neither too old nor suspended.
spec fn is_about(shown: Inquiry, key: LinkKey, db: State, accounts: Members, now: Moment) -> Bool {
  LinkKey { application_id: id, address, adult_id, entry_id } = key
  db.applications.row(id) is some(saved)
    and saved.stage is :submitted | :returned
    and saved.is_attended(accounts)
    and db.links.row(key.stored()) is some(link)
    and now - link.request.at < 24h * 14
    and shown.agent == account.name_of(db, saved.agent_id)
    and any adult in saved.adults {
      adult.id == adult_id
        and db.submitted(id, saved.round)?.home_of(adult, entry_id) is some(home)
        and home.may_contact
        and home.landlord_email is some(given)
        and "{given}" == address
        and (shown.adult, shown.street, shown.city) == (adult.name, home.street, home.city)
    }
}

// This ends the link.
export mutation respond(edit db: State, edit tx: Tx, code: Text, answer: Answer) by anyone {
  link = access.link_for(db, tx.members, tx.now, code)
  check_answer(answer, tx.now)
  access.save_response(edit db, link, Response { answer, at: tx.now, is_by_phone: false })
  notices.tell(edit tx, link.saved, link.saved.agent_id, :answered)
}
