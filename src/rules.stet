// The rules that `State.rules` holds every change to, with a part for each group. A part lists its
// rules, and then their conditions in the same order. Those read only the rows that changed.
//
// A rule takes two lines: `keeps_rule` checks it on every write, and `proved require` has it proved
// for every mutation and job. To add one, copy another, and break it in state.tests.
part rules/applications
part rules/drafts
part rules/finishing
part rules/submissions
part rules/notes
part rules/landlords
part rules/invariants

import server/private_rows { Private }
import server/saved_state { Tx }
import ./application { Application }
import ./history { History }
import ./state { State }

// Nothing that this reads may leave the module, so public functions only say whether a rule holds.
fn inside<T: Copy + Owned>(stored: Private<T>?, owner: Str) -> T? {
  try (try stored).read(private_rows.read_as(owner))
}

fn draft_of(db: State, id: Str, adult_id: Str) -> History {
  inside(db.histories.get((id, adult_id)), adult_id) else History {}
}

// Tests each application that was there before and has changed: its id, what it was and what it is.
fn all_edited_applications(
  before: State,
  after: State,
  holds: fn(Text, Application, Application) -> Bool,
) -> Bool {
  after.applications.all_changes(before.applications, (id, earlier, later) => {
    (some(previous), some(saved)) = (earlier, later) else return true
    holds(id, previous, saved)
  })
}
