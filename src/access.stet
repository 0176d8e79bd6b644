// Who may see and do what. Queries and mutations get their rows from these functions, and don't
// test the user themselves.
part landlord_access

import calls
import server/backend { User }
import server/private_rows { Private }
import ../share/corrections { Correction }
import ./application { Application }
import ./history { History }
import ./landlord_rows { Reference, ReferenceKey }
import ./state { State }
import ./submission { Statement, Submission }

// How someone is involved in an application. An agent may be an applicant on a colleague's.
pub type Side = agent | household

pub fn side_of(user: User, saved: Application) -> Side? {
  if saved.has_adult(user.id) { return :household }
  if saved.is_managed_by(user.id, user.role) { :agent } else { none }
}

// The newest comes first.
pub fn applications_of(db: State, user: User, side: Side) -> List<Application> {
  involved = db.applications.all_with_key(it => it.person, user.id).reversed().values()
  involved.filter(saved => side_of(user, saved) == side)
}

// A stranger is told the same as if there were no such application.
pub fn application_for(db: State, user: User, id: Str, side: Side) -> Application {
  saved = db.applications.get(id) else fail no_such_application()
  if (side_of(user, saved) else fail no_such_application()) != side {
    fail calls.forbidden("That's only for this application's {side.name}.")
  }

  if saved.id != id { panic("an application is saved under its id") }
  saved
}

fn no_such_application() -> calls.CallError {
  calls.not_found("That application doesn't exist, or you aren't on it.")
}

// ## An adult's own entries

// Returns none if the row is someone else's.
pub fn own<T>(user: User, stored: Private<T>) -> read T? {
  from stored

  claim if result is not none { stored.owner == user.id }

  stored.read(private_rows.read_as(user.id))
}

pub fn own_history(db: State, user: User, id: Str) -> History {
  stored = db.histories.get((id, user.id)) else return History {}
  own(user, stored) else panic("a history belongs to the adult in its key")
}

pub fn history_to_change(db: State, user: User, id: Str) -> History {
  claim succeeds == (db.applications.row(id)?.is_open_to(user.id) == true)
  claim if succeeds { identical(result, db.draft(id, user.id)) }
  claim if succeeds and db.is_valid() { result.is_numbered() }

  saved = application_for(db, user, id, :household)
  saved.check_with_household()
  if not saved.is_open_to(user.id) {
    fail calls.invalid("You've finished your part. Reopen it to make a change.")
  }

  own_history(db, user, id)
}

pub fn save_history(edit db: State, user: User, id: Str, take changed: History) {
  claim if (old db).is_valid()
      and db.applications.row(id)?.is_open_to(user.id) == true
      and changed.is_numbered() {
    db.is_valid()
  }

  db.histories.put((id, user.id), Private(user.id, changed))
}

// ## What's submitted

// Copies every adult's entries into a submission. That's private to the application itself, so the
// adult who is submitting can't look inside.
pub fn seal_submission(db: State, saved: Application, now: Moment) -> Private<Submission> {
  claim if succeeds { result.owner == saved.id }
  claim if every adult in saved.adults {
    db.draft(saved.id, adult.id).is_complete(saved.required())
  } {
    succeeds
  }

  period = saved.period()
  statements = saved.adults.map(adult => {
    stored = db.histories.get((saved.id, adult.id))
    draft = stored?.read(private_rows.read_as(adult.id)) else History {}
    Statement { adult, history: draft.in_use(period) }
  })

  submitted = Submission { at: now, period, statements, ignores_spaces: true }
  if not submitted.accounts_for(saved.adults, period) {
    fail calls.invalid("Some months are still unexplained, so this can't be submitted.")
  }

  Private(saved.id, submitted)
}

// Returns none if there's no such round, or if `user` isn't the application's agent.
pub fn submission_for(db: State, user: User, id: Str, round: Int) -> Submission? {
  claim if result is not none {
    db.applications.row(id) is some(it)
      and it.agent_id == user.id
      and every adult in it.adults { adult.id != user.id }
  }

  if side_of(user, try db.applications.get(id)) != :agent { return none }
  sealed = try db.submissions.get((id, round))
  try sealed.read(private_rows.read_as(id))
}

// All of them, in order. `saved` is from `application_for`, for its agent.
pub fn submissions_for(db: State, user: User, saved: Application) -> List<Submission> {
  List.filled_by(
    saved.round,
    i => submission_for(db, user, saved.id, i + 1) else panic("each round has a submission"),
  )
}

// ## The agent's notes

// Returns none of them unless `user` is that adult or the application's agent.
pub fn corrections_for(
  db: State,
  user: User,
  id: Str,
  round: Int,
  adult_id: Str,
) -> List<Correction> {
  claim result.is_empty() or user.id == adult_id or db.applications.row(id)?.agent_id == user.id

  saved = db.applications.get(id) else return []
  if user.id != adult_id and side_of(user, saved) != :agent { return [] }
  stored = db.corrections.get((id, round, adult_id)) else return []
  stored.read(private_rows.read_as(adult_id)) else panic("notes belong to the adult in their key")
}

// ## What landlords were asked and have answered

// It's blank if nothing has been asked or recorded, or if `user` isn't the application's agent.
pub fn reference_for(db: State, user: User, key: ReferenceKey) -> Reference {
  claim result == Reference {} or db.applications.row(key.application_id)?.agent_id == user.id

  saved = db.applications.get(key.application_id) else return Reference {}
  if side_of(user, saved) != :agent { return Reference {} }
  db.references.get(key.stored())?.read(private_rows.read_as(key.application_id)) else Reference {}
}

pub fn save_reference(edit db: State, key: ReferenceKey, take changed: Reference) {
  db.references.put(key.stored(), Private(key.application_id, changed))
}
