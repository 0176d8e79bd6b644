// The tests that `State.rules` makes of every change. They read only the rows that it touched.
import server/private_rows
import ./state { State }

pub fn no_month_is_unexplained(before: State, after: State) -> Bool {
  after.applications.all_new_values(
    before.applications,
    saved => (
      saved.stage.is_handed_in(),
      (saved.id, saved.round),
      copy saved.adults,
      saved.period(),
    ),
    ((is_handed_in, key, adults, period)) => {
      if not is_handed_in { return true }
      sealed = after.submissions.get(key) else return false
      submitted = sealed.read(private_rows.read_as(sealed.owner)) else return false
      submitted.accounts_for(adults, period)
    },
  )
}

pub fn everyone_has_finished(before: State, after: State) -> Bool {
  after.applications.all_new_values(
    before.applications,
    saved => (saved.stage.is_handed_in(), copy saved.adults),
    ((is_handed_in, adults)) => not is_handed_in or adults.all(adult => adult.has_finished),
  )
}

pub fn finishes_only_for_self(before: State, after: State, user_id: Str) -> Bool {
  after.applications.all_changes(before.applications, (_, earlier, later) => {
    saved = later else return true
    saved.adults.all(adult => {
      not adult.has_finished or adult.id == user_id or earlier?.adults.has(adult) == true
    })
  })
}

pub fn changes_only_own_entries(before: State, after: State, user_id: Str) -> Bool {
  after.histories.all_changes(before.histories, (key, _, stored) => {
    (id, adult_id) = key
    adult_id == user_id
      and stored?.owner == adult_id
      and before.applications.get(id)?.is_open_to(adult_id) == true
  })
}
