// An agent reads what a household has submitted, and decides on it.
import calls { Seen }
import server/backend { Tx, User }
import ../share/corrections { all_revisions, Revision, revision_of }
import ../share/entries { Entry, EntryId }
import ../share/months { Span }
import ./access
import ./application { Adult, Application }
import ./applications { Overview, Stage }
import ./notices
import ./roles { Role }
import ./state { State }
import ./submission { Statement, Submission }

// What a decision is about. One that was made on an earlier round or stage is refused.
pub data Version { key id: Text, round: Int, stage: Stage }

pub data Note { entry_id: EntryId, text: Text }

// One adult's part of the latest submission. `revisions` compares it with the one before, and
// `returned` is what the agent has sent back since.
pub data SubmittedPart {
  key email: Text,
  name: Text,
  entries: List<Entry>,
  revisions: List<Revision>,
  returned: List<Note>,
}

pub data Submitted { at: Moment, period: Span, parts: List<SubmittedPart> }
pub data Contact { key email: Text, name: Text, has_finished: Bool }

pub data Review {
  overview: Overview,
  version: Version,
  contacts: List<Contact>,
  submitted: Submitted?,
  may_change: Bool,
}

fn Version.new(saved: Application) -> Version {
  Version { id: saved.id, round: saved.round, stage: saved.stage }
}

pub fn Contact.new(adult: Adult) -> Contact {
  Contact { email: adult.email, name: adult.name, has_finished: adult.has_finished }
}

export query get(user: User, db: State, id: Text) -> Review {
  claim succeeds
    == (db.applications.row(id) is some(asked)
      and asked.agent_id == user.id
      and user.role >= Role.agent.rank())

  // She's sent the latest submission, with each adult's entries under their own name.
  claim if succeeds and db.applications.row(id) is some(asked) {
    match (result.submitted, db.submitted(id, asked.round)) {
      (some(shown), some(latest)) => shows(shown, latest, asked)
      (none, none) => true
      else => false
    }
  }

  saved = access.application_for(db, user, id, :agent)
  Review {
    overview: applications.overview(db, user, saved),
    version: Version(saved),
    contacts: saved.adults.map(adult => Contact(adult)),
    submitted: latest_submitted(db, user, saved),
    may_change: saved.stage.is_with_household(),
  }
}

spec fn shows(shown: Submitted, latest: Submission, saved: Application) -> Bool {
  wanted = latest.statements.filter(
    it => saved.adults.any(adult => adult.id == it.adult.id and adult.added_in == it.adult.added_in)
  )
  shown.period == latest.period
    and shown.parts.size == wanted.size
    and every i, part in shown.parts {
      part.name == wanted[i].adult.name
        and part.email == wanted[i].adult.email
        and part.entries == wanted[i].history.entries
    }
}

fn latest_submitted(db: State, user: User, saved: Application) -> Submitted? {
  latest = try access.submission_for(db, user, saved.id, saved.round)
  still_applying = latest.statements.filter(statement => saved.still_has(statement.adult))
  parts = still_applying.map(statement => SubmittedPart {
    email: statement.adult.email,
    name: statement.adult.name,
    entries: statement.history.entries,
    revisions: revisions_in(db, user, saved, statement),
    returned: access.corrections_for(db, user, saved.id, saved.round, statement.adult.id)
      .map(correction => Note { entry_id: correction.entry.id, text: correction.note }),
  })

  Submitted { at: latest.at, period: latest.period, parts }
}

fn revisions_in(db: State, user: User, saved: Application, statement: Statement) -> List<Revision> {
  Statement { adult, history: latest } = statement
  round = saved.round - 1
  previous = access.submission_for(db, user, saved.id, round) else return []
  earlier = previous.history_of(adult)?.entries else []  // A newcomer had none.
  returned = access.corrections_for(db, user, saved.id, round, adult.id)
  answered = returned.map(correction => revision_of(correction, latest.entries, latest.replies))
  all_revisions(answered, earlier, latest.entries)
}

export mutation accept(user: User, edit db: State, edit tx: Tx, seen: Seen<Version>) {
  // She accepts the round that she read, and never a later one.
  claim if succeeds {
    db.applications.row(seen.value.id) is some(decided)
      and decided.stage is :accepted
      and decided.round == seen.value.round
  }

  id = seen.value.id
  var saved = access.application_for(db, user, id, :agent)
  saved.check_not_closed()
  if saved.stage != :submitted {
    fail calls.invalid(
      "This application is with the household. You can accept it once they submit it."
    )
  }

  seen.check_unchanged(Version(saved))
  saved.move_to(:accepted, tx.now)
  notices.tell_household(edit tx, saved, :accepted)
  db.applications.put(id, saved)
}

export mutation withdraw(user: User, edit db: State, edit tx: Tx, seen: Seen<Version>) {
  id = seen.value.id
  var saved = access.application_for(db, user, id, :agent)
  saved.check_not_closed()
  seen.check_unchanged(Version(saved))
  saved.move_to(:withdrawn, tx.now)
  notices.tell_household(edit tx, saved, :withdrawn)
  db.applications.put(id, saved)
}
