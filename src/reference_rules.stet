// The tests that are about landlords.
part of rules

import ../share/entries { EntryId, Home }
import ./reference { Reference }

// The home as it is in the latest submission, if its adult is still applying and has given
// permission, and the application isn't closed.
fn permitted_home(db: State, id: Str, adult_id: Str, entry_id: EntryId) -> Home? {
  saved = try db.applications.get(id)
  latest = try inside(db.submissions.get((id, saved.round)), id)
  adult = try saved.adults.first_where(it => it.id == adult_id)
  home = try latest.home_of(adult, entry_id)
  if home.may_contact and saved.stage is :submitted | :returned { home } else { none }
}

// Tests each reference that's new or changed, along with what it was. A new one was blank.
fn all_changed_references(
  before: State,
  after: State,
  holds: fn((Text, Text), Reference, Reference) -> Bool,
) -> Bool {
  after.references.all_changes(before.references, (key, earlier, later) => {
    (previous, saved) = (inside(earlier, key.0) else [], inside(later, key.0) else [])
    for i, changed in saved {
      was = previous.get(i) else Reference { entry_id: changed.entry_id, since: changed.since }
      if previous.get(i) != changed and not holds(key, was, changed) { return false }
    }

    true
  })
}

pub fn references_have_permission(before: State, after: State) -> Bool {
  all_changed_references(
    before,
    after,
    (key, _, saved) => permitted_home(before, key.0, key.1, saved.entry_id) is not none,
  )
}

pub fn only_the_agent_records(before: State, after: State, user_id: Str) -> Bool {
  all_changed_references(
    before,
    after,
    (key, _, _) => before.applications.get(key.0)?.agent_id == user_id,
  )
}

// Each keeps its place too, since a home's reference is the first that's current.
pub fn landlords_answers_stay(before: State, after: State) -> Bool {
  after.references.all_changes(before.references, (key, earlier, later) => {
    (previous, saved) = (inside(earlier, key.0) else [], inside(later, key.0) else [])
    for i, was in previous {
      kept = saved.get(i) else return false
      if (kept.entry_id, kept.since) != (was.entry_id, was.since) { return false }
      if was.response?.is_by_phone == false and kept != was { return false }
    }

    true
  })
}
