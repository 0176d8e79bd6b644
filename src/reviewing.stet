// An agent reads what a household has submitted, and decides on it.
import calls { Seen }
import server/backend { Tx, User }
import ../share/entries { Entry }
import ../share/months { Span }
import ./access
import ./application { Application }
import ./applications { Overview, Stage }
import ./state { State }

// What a decision is about. One that was made on an earlier round or stage is refused.
pub data Version { key id: Text, round: Int, stage: Stage }

// One adult's part of the latest submission.
pub data SubmittedPart { key email: Text, name: Text, entries: List<Entry> }

pub data Submitted { at: Moment, period: Span, parts: List<SubmittedPart> }
pub data Contact { key email: Text, name: Text, has_finished: Bool }

pub data Review {
  overview: Overview,
  version: Version,
  contacts: List<Contact>,
  submitted: Submitted?,
}

fn Version.new(saved: Application) -> Version {
  Version { id: saved.id, round: saved.round, stage: saved.stage }
}

export query get(user: User, db: State, id: Text) -> Review {
  saved = access.application_for(db, user, id, :agent)
  Review {
    overview: applications.overview(db, user, saved),
    version: Version(saved),
    contacts: saved.adults.map(adult => Contact {
      email: adult.email,
      name: adult.name,
      has_finished: adult.has_finished,
    }),
    submitted: latest_submitted(db, user, saved),
  }
}

fn latest_submitted(db: State, user: User, saved: Application) -> Submitted? {
  latest = try access.submission_for(db, user, saved.id, saved.round)
  parts = latest.statements.map(statement => SubmittedPart {
    email: statement.adult.email,
    name: statement.adult.name,
    entries: statement.history.entries,
  })

  Submitted { at: latest.at, period: latest.period, parts }
}

export mutation accept(user: User, edit db: State, edit tx: Tx, seen: Seen<Version>) {
  id = seen.value.id
  var saved = access.application_for(db, user, id, :agent)
  saved.check_not_closed()
  if saved.stage != :submitted {
    fail calls.invalid(
      "This application is with the household. You can accept it once they submit it."
    )
  }

  seen.check_unchanged(Version(saved))
  saved.move_to(:accepted, tx.now)
  db.applications.put(id, saved)
}

export mutation withdraw(user: User, edit db: State, edit tx: Tx, seen: Seen<Version>) {
  id = seen.value.id
  var saved = access.application_for(db, user, id, :agent)
  saved.check_not_closed()
  seen.check_unchanged(Version(saved))
  saved.move_to(:withdrawn, tx.now)
  db.applications.put(id, saved)
}
