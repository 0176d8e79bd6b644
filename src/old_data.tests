// Tests of the allowances. The others need a module's private names, so they're in its own tests,
// under a comment that begins "Old data".
import calls { Edit, Seen }
import server/backend
import server/private_rows { Private }
import server/saved_state
import ../share/entries { Entry, Explanation, Question }
import ../share/samples { home_at, span_of }
import ./helpers/rows { mark_finished, state_at, with_anns_street }
import ./my_part
import ./rules
import ./submitting

test "whoever had finished with only a space for an answer stays finished, until they reopen" {
  var db = with_anns_street("Home 1 "), tx = saved_state.fake_tx("ann", Moment.epoch())
  mark_finished(edit db, "ann")
  expect rules.has_valid_rows(db)

  ann = backend.fake_user("ann")
  submitting.reopen(ann, edit db, "flat")
  expect submitting.finish(ann, edit db, edit tx, "flat", Seen.of(0)) fails calls.CallError(e)
    and e.message.contains("or reply first")
}

test "text that was saved without a letter or a digit still counts, and the rest of its entry can be changed" {
  home = Home { ..home_at("\u{ad}", "2025-04"), city: "-" }
  question = Question { span: span_of("2025-01", "2025-03"), home_ids: [] }
  entered: List<Entry> = [
    Entry { id: 1, content: :home(home) },
    Entry { id: 2, content: :explanation(Explanation { question, text: "..." }) },
  ]

  var db = state_at(:open), tx = saved_state.fake_tx("ann", Moment.epoch() + 24h * 365 * 57)
  db.histories.put(("flat", "ann"), Private("ann", History { entries: entered, next_id: 3 }))
  ann = backend.fake_user("ann")
  expect my_part.get(ann, db, "flat").entries == entered
  _ = my_part.change_home(ann, tx.now, edit db, "flat", 1, Edit.of(home, Home {
    ..home,
    tenure: :owned,
  }))

  _ = my_part.change_explanation(ann, edit db, "flat", 2, Edit.of("...", "..."))
  submitting.finish(ann, edit db, edit tx, "flat", Seen.of(0))
  expect not my_part.get(ann, db, "flat").may_change
}
