// These tests break each rule in `State.rules` on purpose. The mutations never do, so nothing else
// would notice if a rule were weakened or removed. The same works for a rule that you add.

import ./application { Adult, Stage, Terms }

// Rita has asked Ann and Bo for one year, which is months 1 to 12.
fn flat() -> Application {
  Application {
    id: "flat",
    agent_id: "rita",
    terms: Terms { property: "The flat", years: 1 },
    opened_in: 12,
    adults: ["ann", "bo"].map(id => Adult { id, name: "Someone", email: "{id}@example.com" }),
    stage_since: Moment.epoch(),
  }
}

// Returns the name of the rule that stops `user_id` from making this edit, or "" if none does.
// Rita and Sam are agents.
fn broken_rule(before: State, user_id: Str, make_edit: fn(edit State)) -> Text {
  role = if user_id is "rita" | "sam" { Role.agent.rank() } else { Role.applicant.rank() }
  var after = copy before, tx = saved_state.fake_tx(user_id, Moment.epoch(), role)
  make_edit(edit after)
  saved_state.run_rules(before, after, edit tx)
  if tx.broken_rule is some(rule) { "{rule.text()}" } else { "" }
}

test "only an agent can set someone else's name" {
  expect broken_rule(State {}, each("ann", "rita"), db => db.names.put("ann", "Ann")) == ""
  expect broken_rule(State {}, "bo", db => db.names.put("ann", "Ann")).contains("else's name")
}

test "only an agent opens an application, in her own name" {
  expect broken_rule(State {}, "rita", db => db.applications.put("flat", flat())) == ""
  (user_id, agent_id) = each(("sam", "rita"), ("mal", "mal"))
  forged = Application { ..flat(), agent_id }
  expect broken_rule(State {}, user_id, db => db.applications.put("flat", forged)).contains("opens")
}

// In any stage but the first, both adults have finished.
fn state_at(stage: Stage) -> State {
  var db = State {}
  adults = flat().adults.map(adult => Adult { ..adult, has_finished: stage != :open })
  db.applications.put("flat", Application { ..flat(), adults, stage })
  db
}

fn write_history(edit db: State, adult_id: Str, owner: Str) {
  db.histories.put(("flat", adult_id), Private(owner, History { next_id: 9 }))
}

test "only an adult changes their entries, while their part is open" {
  expect broken_rule(state_at(:open), "ann", db => write_history(edit db, "ann", "ann")) == ""
  (user_id, adult_id, owner) =
    each(("bo", "ann", "ann"), ("rita", "ann", "ann"), ("mal", "mal", "mal"), ("ann", "ann", "bo"))
  rule = broken_rule(state_at(:open), user_id, db => write_history(edit db, adult_id, owner))
  expect rule.contains("their entries")

  finished = state_at(each(:returned, :submitted, :accepted, :withdrawn))
  expect broken_rule(finished, "ann", db => write_history(edit db, "ann", "ann")) == rule
}
