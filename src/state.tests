// These tests break each rule in `State.rules` on purpose. The mutations never do, so nothing else
// would notice if a rule were weakened or removed.

import time
import ../share/answers { Answer }
import ../share/corrections { Reply }
import ../share/entries { Entry, Explanation, Question }
import ../share/samples { explained, home_at, lived, never_my_tenant, tenant }
import ./access
import ./application { Adult, Stage }
import ./helpers/homes { let_by }
import ./helpers/rows {
  all_year, first_round_at, flat, force_submit, home_of, home_since, mark_finished,
  reopened_for_ann, return_anns_home, set_stage, state_at, with_anns_street, write_note,
}
import ./landlord_rows { LinkKey, Request, Response }
import ./submission { Statement }

fn new_years_eve() -> Moment { time.parse("2025-12-31T23:59:59Z") else panic("not a time") }

type Account = working | disabled | demoted

// Returns its id.
fn add_ritas_account(edit tx: saved_state.Tx, account: Account) -> Text {
  rita = members.add_account(edit tx, "rita", members.no_password(), database).to_member()
  role = if account is :demoted { Role.applicant } else { Role.agent }
  members.set_role(edit tx, rita.id, role.rank(), members.allowed_by_app(), database)
  if account is :disabled {
    members.disable(edit tx, rita.id, members.allowed_by_app(), database)
  }

  rita.id
}

// A test can't choose an account's id, so this puts hers in place of "rita".
fn with_ritas_id(take db: State, id: Str) -> State {
  for key in db.applications.all().keys() {
    _ = db.applications.update(key, saved => if saved.agent_id == "rita" { saved.agent_id = id })
  }

  db
}

// Returns the name of the rule that stops `user_id` from making this edit, or "" if none does.
// Rita and Sam are agents.
fn broken_rule(
  before: State,
  user_id: Str,
  make_edit: fn(edit State),
  ritas_account: Account = :working,
) -> Text {
  role = if user_id is "rita" | "sam" { Role.agent.rank() } else { Role.applicant.rank() }
  var after = copy before, tx = saved_state.fake_tx(user_id, new_years_eve(), role)
  make_edit(edit after)
  rita = add_ritas_account(edit tx, ritas_account)
  if user_id == "rita" { saved_state.act_as(edit tx, rita) }
  saved_state.run_rules(with_ritas_id(copy before, rita), with_ritas_id(after, rita), edit tx)
  if tx.broken_rule is some(rule) { "{rule.text()}" } else { "" }
}

test "only an agent can set someone else's name" {
  expect broken_rule(State {}, each("ann", "rita"), db => db.names.put("ann", "Ann")) == ""
  expect broken_rule(State {}, "bo", db => db.names.put("ann", "Ann")).contains("else's name")
}

test "only an agent opens an application, in her own name" {
  expect broken_rule(State {}, "rita", db => db.applications.put("flat", flat())) == ""
  (user_id, agent_id) = each(("sam", "rita"), ("mal", "mal"))
  forged = Application { ..flat(), agent_id }
  expect broken_rule(State {}, user_id, db => db.applications.put("flat", forged)).contains("opens")
}

fn rule_against_edit(stage: Stage, user_id: Str, make_edit: fn(edit Application)) -> Text {
  broken_rule(state_at(stage), user_id, db => { _ = db.applications.update("flat", make_edit) })
}

test "an application keeps its id, its agent and the month in which it was opened" {
  rule = rule_against_edit(:open, each("ann", "rita"), saved => { saved.opened_in -= 1 })
  expect rule.contains("it was opened")
  expect rule_against_edit(:open, "rita", saved => { saved.id = "house" }) == rule
  expect rule_against_edit(:open, "sam", saved => { saved.agent_id = "sam" }) == rule
  expect broken_rule(State {}, "rita", db => db.applications.put("house", flat())) == rule
  backdated = Application { ..flat(), opened_in: flat().opened_in - 1 }
  expect broken_rule(State {}, "rita", db => db.applications.put("flat", backdated)) == rule
}

type Management = change_years | change_property | drop_bo | add_cy | take_bos_mail

fn manage(edit db: State, management: Management) {
  if management is :drop_bo { db.histories.remove(("flat", "bo")) }
  _ = db.applications.update("flat", saved => match management {
    :change_years => saved.terms.years = 2
    :change_property => saved.terms.property = "The house"
    :drop_bo => saved.adults.retain(adult => adult.id != "bo")
    :add_cy => saved.adults.push(Adult { id: "cy", name: "Cy", email: "cy@example.com" })
    :take_bos_mail => saved.adults[1].email = "mal@example.com"
  })

  if management != :change_years { set_edition(edit db, 1) }
}

fn set_edition(edit db: State, edition: Int) {
  _ = db.applications.update("flat", saved => { saved.edition = edition })
}

test "only its agent changes the terms or the adults, while it's with the household" {
  for management in Management.all {
    expect broken_rule(state_at(:open), "rita", db => manage(edit db, management)) == ""
    rule = broken_rule(state_at(:open), "ann", db => manage(edit db, management))
    expect rule.contains("the terms or the adults")
    expect broken_rule(state_at(:open), "sam", db => manage(edit db, management)) == rule
    expect rule == broken_rule(state_at(:submitted), "rita", db => {
      manage(edit db, management)
      set_stage(edit db, :accepted)
    })
  }
}

test "changing the property or the adults reopens everyone's part" {
  management = each(Management.change_property, Management.drop_bo, Management.add_cy)
  rule = broken_rule(state_at(:returned), "rita", db => manage(edit db, management))
  expect rule.contains("reopens everyone's part")
  expect "" == broken_rule(state_at(:returned), "rita", db => {
    manage(edit db, management)
    _ = db.applications.update("flat", saved => saved.reopen_everyone())
  })
}

test "changing the property or the adults begins a new edition, and nothing else does" {
  management = each(Management.change_property, Management.drop_bo, Management.add_cy)
  rule = broken_rule(state_at(:open), each("ann", "rita"), db => set_edition(edit db, 1))
  expect rule.contains("a new edition")
  expect rule == broken_rule(state_at(:open), "rita", db => {
    manage(edit db, management)
    set_edition(edit db, 0)
  })
}

test "an application has an adult" {
  rule = rule_against_edit(:open, "rita", saved => saved.adults.clear())
  expect rule.contains("has an adult")
  empty = Application { ..flat(), adults: [] }
  expect broken_rule(State {}, "rita", db => db.applications.put("flat", empty)) == rule
}

test "nobody reopens a housemate's part" {
  expect rule_against_edit(:returned, each("bo", "rita"), saved => saved.set_finished("bo", false))
    == ""
  expect rule_against_edit(:returned, "ann", saved => saved.set_finished("bo", false))
    .contains("a housemate's part")
}

fn write_history(edit db: State, adult_id: Str, owner: Str) {
  db.histories.put(("flat", adult_id), Private(owner, History { next_id: 9 }))
}

test "only an adult changes their entries, while their part is open" {
  expect broken_rule(state_at(:open), "ann", db => write_history(edit db, "ann", "ann")) == ""
  (user_id, adult_id, owner) =
    each(("bo", "ann", "ann"), ("rita", "ann", "ann"), ("mal", "mal", "mal"), ("ann", "ann", "bo"))
  rule = broken_rule(state_at(:open), user_id, db => write_history(edit db, adult_id, owner))
  expect rule.contains("their entries")

  finished = state_at(each(:returned, :submitted, :accepted, :withdrawn))
  expect broken_rule(finished, "ann", db => write_history(edit db, "ann", "ann")) == rule
}

test "nothing is submitted with a month unexplained" {
  ready = state_at(:returned)
  expect broken_rule(ready, "ann", db => force_submit(edit db, all_year)) == ""
  rule = broken_rule(ready, "ann", db => force_submit(edit db, ["2025-01", "2025-02"]))
  expect rule.contains("a month unexplained")
  expect broken_rule(ready, "ann", db => force_submit(edit db, ["2025-01"])) == rule
  expect broken_rule(ready, "ann", db => set_stage(edit db, :submitted)) == rule
}

test "nothing is submitted until each adult has said that they've finished" {
  rule = broken_rule(state_at(:open), "ann", db => force_submit(edit db, all_year))
  expect rule.contains("they've finished")
  only_ann_is_left = reopened_for_ann(:returned)
  expect broken_rule(only_ann_is_left, "ann", db => move(edit db, :submitted)) == rule
  expect broken_rule(state_at(:open), "bo", db => mark_finished(edit db, "bo")) == ""
  expect broken_rule(state_at(:open), each("ann", "rita"), db => mark_finished(edit db, "bo"))
    == rule
}

test "finishing erases the explanations that are no longer needed" {
  (moved_in, is_needed) = each(("2025-01", false), ("2025-02", true), ("2025-04", true))
  var before = state_at(:open), draft = home_since("ann", moved_in)
  draft.entries.push(explained(2, "2025-01", "2025-03"))
  before.histories.put(("flat", "ann"), Private("ann", draft))
  rule = broken_rule(before, "ann", db => mark_finished(edit db, "ann"))
  expect if is_needed { rule == "" } else { rule.contains("no longer needed") }
}

test "nothing is submitted while its agent can't read it" {
  (ready, account) = (state_at(:returned), each(Account.disabled, Account.demoted))
  rule = broken_rule(ready, "ann", db => force_submit(edit db, all_year), ritas_account: account)
  expect rule.contains("its agent can't read it")
  expect broken_rule(
    state_at(:open),
    "bo",
    db => mark_finished(edit db, "bo"),
    ritas_account: account,
  ) == ""
}

test "what was submitted is never changed" {
  var before = state_at(:returned)
  force_submit(edit before, all_year)
  rule = broken_rule(before, "ann", db => force_submit(edit db, ["2020-01", "2020-01"]))
  expect rule.contains("never changed")
  expect broken_rule(before, "rita", db => db.submissions.remove(("flat", 1))) == rule
}

type Forgery = move_in_earlier | swap_homes | add_home | add_reply | add_stranger | shorten_period

// Submits the drafts, and alters the copy in a way that leaves no month unexplained.
fn forge(edit db: State, forgery: Forgery) {
  force_submit(edit db, all_year)
  sealed = db.submissions.get(("flat", 1)) else panic("it was just saved")
  var forged: Submission = sealed.read(private_rows.read_as("flat")) else panic("it's the flat's")
  (anns, bos) = (copy forged.statements[0], copy forged.statements[1])
  match forgery {
    :move_in_earlier => forged.statements[1].history = home_since("bo", "2020-01")
    :swap_homes => forged.statements = [
      Statement { ..anns, history: bos.history },
      Statement { ..bos, history: anns.history },
    ]
    :add_home => forged.statements[1].history.entries.push(lived(3, "2010-01", "2010-02"))
    :add_reply =>
      forged.statements[1].history.set_reply(Reply { round: 0, entry_id: 2, text: "No." })
    :add_stranger =>
      forged.statements.push(Statement { ..bos, adult: Adult { ..bos.adult, id: "mal" } })
    :shorten_period => forged.period.first = forged.period.last
  }

  db.submissions.put(("flat", 1), Private("flat", forged))
}

test "a submission is a copy of the drafts" {
  for forgery in Forgery.all {
    expect broken_rule(state_at(:returned), "ann", db => forge(edit db, forgery))
      .contains("a copy of their drafts")
  }
}

test "a submission is saved only as the household submits" {
  ready = state_at(:returned)
  rule = broken_rule(ready, each("mal", "rita"), db => force_submit(edit db, all_year))
  expect rule.contains("only as the household submits")
  expect rule == broken_rule(ready, each("mal", "ann"), db => {
    force_submit(edit db, all_year)
    db.applications.put("flat", ready.applications.get("flat") else panic("it's there"))
  })
}

test "each submission begins the next round, and nothing else does" {
  var before = state_at(:returned)
  rule = broken_rule(before, "ann", db => force_submit(edit db, all_year, round: 2))
  expect rule.contains("the next round")
  expect rule_against_edit(:returned, each("ann", "rita"), saved => { saved.round += 1 }) == rule
  expect broken_rule(State {}, "rita", db => db.applications.put("flat", Application {
    ..flat(),
    round: 1,
  })) == rule

  // The first submission can't be handed in again in place of the corrected drafts.
  force_submit(edit before, all_year)
  set_stage(edit before, :returned)
  expect broken_rule(before, "ann", db => set_stage(edit db, :submitted)) == rule
}

fn move(edit db: State, to: Stage) {
  if to is :submitted { force_submit(edit db, all_year, round: 2) } else { set_stage(edit db, to) }
}

fn allowed_moves(user_id: Str) -> List<Text> {
  var moves = List<Text>(), before = state_at(:returned)
  force_submit(edit before, all_year)
  for from in Stage.all {
    set_stage(edit before, from)
    for to in Stage.all {
      if from != to and broken_rule(before, user_id, db => move(edit db, to)) == "" {
        moves.push("{from.name} to {to.name}")
      }
    }
  }

  moves
}

test "the household submits, its agent decides, and a closed application stays closed" {
  expect allowed_moves("ann") == ["open to submitted", "returned to submitted"]
  expect allowed_moves(each("sam", "mal")).is_empty()
  expect allowed_moves("rita") == [
    "open to withdrawn",
    "submitted to returned",
    "submitted to accepted",
    "submitted to withdrawn",
    "returned to withdrawn",
  ]
}

test "an application's time changes only with its stage" {
  rule = rule_against_edit(:open, "ann", saved => { saved.stage_since = new_years_eve() })
  expect rule.contains("only with its stage")
  expect rule_against_edit(:open, "rita", saved => saved.move_to(:withdrawn, new_years_eve())) == ""
  expect rule_against_edit(:open, "rita", saved => saved.move_to(:withdrawn, new_years_eve() - 1h))
    == rule
}

test "only its agent returns an application's entries" {
  expect broken_rule(reopened_for_ann(:returned), "rita", return_anns_home) == ""
  rule = broken_rule(reopened_for_ann(:returned), each("ann", "sam"), return_anns_home)
  expect rule.contains("returns")
  expect broken_rule(reopened_for_ann(each(:open, :accepted)), "rita", return_anns_home) == rule
}

test "nobody finishes with a note unanswered, and spaces are no answer" {
  expect broken_rule(with_anns_street("HOME 1"), "ann", db => mark_finished(edit db, "ann")) == ""
  before = with_anns_street(each("Home 1", "Home 1 ", "Home  1"))
  expect broken_rule(before, "ann", db => mark_finished(edit db, "ann")).contains("note unanswered")
}

test "a note quotes an entry of its own adult, from the latest submission" {
  var before = reopened_for_ann(:returned)
  rule = broken_rule(before, "rita", db => write_note(edit db, home_of("bo")))
  expect rule.contains("its own adult")
  expect broken_rule(before, "rita", db => write_note(edit db, home_of("ann"), owner: "bo")) == rule
  expect broken_rule(before, "rita", db => write_note(edit db, home_of("ann"), round: 2)) == rule
  force_submit(edit before, all_year, round: 2)
  set_stage(edit before, :returned)
  expect broken_rule(before, "rita", return_anns_home) == rule
}

test "a note doesn't quote what its adult submitted before they were last added" {
  var before = reopened_for_ann(:returned)
  _ = before.applications.update("flat", saved => { saved.adults[0].added_in = 1 })
  expect broken_rule(before, "rita", return_anns_home).contains("its own adult")
}

test "a note stays for as long as its adult does" {
  var before = reopened_for_ann(:returned)
  return_anns_home(edit before)
  rule = broken_rule(before, "rita", db => db.corrections.remove(("flat", 1, "ann")))
  expect rule.contains("a note stays")
  expect rule == broken_rule(before, "rita", db => {
    db.corrections.put(("flat", 1, "ann"), Private("ann", List<Correction>()))
  })

  expect "" == broken_rule(before, "rita", db => {
    db.corrections.remove(("flat", 1, "ann"))
    db.histories.remove(("flat", "ann"))
    _ = db.applications.update("flat", saved => {
      saved.adults.retain(adult => adult.id != "ann")
      saved.set_finished("bo", false)
      saved.edition += 1
    })
  })
}

type Place = street | city | explanation | reply

fn write_in(edit db: State, place: Place, text: Str, moved_in: Str = "2025-01") {
  var home = home_at("Elm St", moved_in), draft = History { next_id: 3 }
  question = Question { span: flat().period(), home_ids: [] }
  match place {
    :street => home.street = text
    :city => home.city = text
    :explanation =>
      draft.entries.push(Entry { id: 1, content: :explanation(Explanation { question, text }) })
    :reply => draft.set_reply(Reply { round: 1, entry_id: 1, text })
  }

  draft.entries.push(Entry { id: 2, content: :home(home) })
  db.histories.put(("flat", "ann"), Private("ann", draft))
}

test "new text in a draft has a letter or a digit, and old text may stay without" {
  place = each(Place.street, Place.city, Place.explanation, Place.reply)
  var before = reopened_for_ann(:returned)
  expect broken_rule(before, "ann", db => write_in(edit db, place, "7")) == ""
  rule = broken_rule(before, "ann", db => write_in(edit db, place, "..."))
  expect rule.contains("a letter or a digit")

  write_in(edit before, place, "...")
  expect broken_rule(before, "ann", db => write_in(edit db, place, "...", moved_in: "2024-01"))
    == ""
  expect broken_rule(before, "ann", db => write_in(edit db, place, "?")) == rule
}

test "a new note has a letter or a digit" {
  rule = broken_rule(
    reopened_for_ann(:returned),
    "rita",
    db => write_note(edit db, home_of("ann"), note: "?"),
  )
  expect rule.contains("a letter or a digit")
}

test "a draft is erased only along with its adult" {
  var before = state_at(:open)
  write_history(edit before, "ann", "ann")
  rule = broken_rule(before, each("rita", "bo"), db => db.histories.remove(("flat", "ann")))
  expect rule.contains("their entries")
}

test "removing an adult erases their draft" {
  rule = rule_against_edit(:open, "rita", saved => saved.adults.truncate(1))
  expect rule.contains("erases their draft")
}

// ## Landlords

// Both adults have submitted a home with the id 1. Only Ann's has permission.
fn with_permission(stage: Stage = :submitted) -> State {
  var db = first_round_at(stage)
  saved = db.applications.get("flat") else panic("it's there")
  statements = saved.adults.map(adult => {
    home = let_by("lee@example.com", home_at("Elm St", "2025-01"), may_contact: adult.id == "ann")
    Statement { adult, history: History { entries: [Entry { id: 1, content: :home(home) }] } }
  })

  submitted = Submission { at: Moment.epoch(), period: saved.period(), statements }
  db.submissions.put(("flat", 1), Private("flat", submitted))
  db
}

fn answered(is_by_phone: Bool, answer: Answer = never_my_tenant()) -> Reference {
  response = Response { answer, at: new_years_eve(), is_by_phone }
  Reference { response }
}

fn write_reference(edit db: State, saved: Reference, adult_id: Str = "ann", entry_id: Int = 1) {
  db.references.put(("flat", adult_id, entry_id, 1), Private("flat", saved))
}

fn record_by_phone(edit db: State) { write_reference(edit db, answered(true)) }

test "no answer is saved without submitted permission for that home" {
  expect broken_rule(with_permission(each(:submitted, :returned)), "rita", record_by_phone) == ""
  rule = broken_rule(with_permission(each(:accepted, :withdrawn)), "rita", record_by_phone)
  expect rule.contains("permission")
  var before = with_permission()
  for (adult_id, entry_id) in [("bo", 1), ("mal", 1), ("ann", 2)] {
    expect rule == broken_rule(before, "rita", db => {
      write_reference(edit db, answered(true), adult_id: adult_id, entry_id: entry_id)
    })
  }

  _ = before.applications.update("flat", saved => { saved.adults[0].added_in = 1 })
  expect broken_rule(before, "rita", record_by_phone) == rule
}

fn request(number: Int) -> Request { Request { round: 1, number, at: new_years_eve() } }

fn write_request(edit db: State, number: Int, take was: Reference = Reference {}) {
  write_reference(edit db, Reference { ..was, request: request(number) })
}

fn write_link(edit db: State, address: Str = "lee@example.com", adult_id: Str = "ann") {
  db.links.put(("flat", address, adult_id, 1), Link { request: request(1) })
}

test "a link is only for a home with permission, and for the address that it gives" {
  expect broken_rule(with_permission(), "rita", db => write_link(edit db)) == ""
  rule = broken_rule(with_permission(), "rita", db => write_link(edit db, adult_id: "bo"))
  expect rule.contains("permission")
  expect rule
    == broken_rule(with_permission(), "rita", db => write_link(edit db, address: "kim@example.com"))
  expect broken_rule(with_permission(:accepted), "rita", db => write_link(edit db)) == rule
}

fn add_lee(edit db: State) {
  _ = db.applications.update("flat", saved => {
    saved.adults.push(Adult { id: "lee", name: "Lee", email: "lee@example.com", added_in: 1 })
    saved.reopen_everyone()
    saved.edition += 1
  })
}

test "an application has no link to the address of one of its adults" {
  var joined = with_permission(:returned), asked = with_permission(:returned)
  expect broken_rule(joined, "rita", add_lee) == ""
  add_lee(edit joined)
  write_link(edit asked)
  rule = broken_rule(joined, "rita", db => write_link(edit db))
  expect rule.contains("one of its adults")
  expect broken_rule(asked, "rita", add_lee) == rule
}

test "only its agent asks, about a home that isn't answered, and at most three times in a round" {
  var before = with_permission()
  rule = broken_rule(before, each("ann", "sam"), db => write_request(edit db, 1))
  expect rule.contains("three times")
  for number in 1..=3 {
    expect broken_rule(before, "rita", db => write_request(edit db, number)) == ""
    write_request(edit before, number)
  }

  expect broken_rule(before, "rita", db => write_request(edit db, each(1, 4))) == rule
  record_by_phone(edit before)
  expect broken_rule(before, "rita", db => write_request(edit db, 1, was: answered(true))) == rule
}

test "only its agent records an answer" {
  expect broken_rule(with_permission(), each("ann", "sam"), record_by_phone).contains("its agent")
}

test "a landlord answers only within 14 days of being asked, while the agent is available" {
  var before = with_permission()
  rule = broken_rule(before, each("", "rita"), db => write_reference(edit db, answered(false)))
  expect rule.contains("14 days")

  (waited, account, is_allowed) = each(
    (24h * 14 - 1s, Account.working, true),
    (24h * 14, Account.working, false),
    (1h, Account.disabled, false),
  )
  asked = Request { ..request(1), at: new_years_eve() - waited }
  write_reference(edit before, Reference { request: asked })
  reply = Reference { ..answered(false), request: asked }
  expect broken_rule(before, "", db => write_reference(edit db, reply), ritas_account: account)
    == if is_allowed { "" } else { rule }
}

test "a landlord's own answer never changes, and her own record may" {
  var before = with_permission()
  corrected = answered(true, answer: tenant("2025-01"))
  record_by_phone(edit before)
  expect broken_rule(before, "rita", db => write_reference(edit db, corrected)) == ""

  write_reference(edit before, answered(false))
  rule = broken_rule(before, "rita", db => write_reference(edit db, corrected))
  expect rule.contains("never changes")
  expect broken_rule(before, "rita", db => write_reference(edit db, Reference {})) == rule
  expect broken_rule(before, "rita", db => db.references.remove(("flat", "ann", 1, 1))) == rule
}

test "only its agent removes a record, and the link that it ended stays ended" {
  var before = with_permission()
  write_request(edit before, 1, was: answered(true))
  removed = Reference { request: request(1), is_record_removed: true }
  expect broken_rule(before, "rita", db => write_reference(edit db, removed)) == ""
  expect broken_rule(before, each("ann", "sam"), db => write_reference(edit db, removed))
    .contains("its agent")
  rule = broken_rule(before, "rita", db => write_request(edit db, 1))
  expect rule.contains("stays ended")

  write_reference(edit before, removed)
  expect broken_rule(before, "rita", db => write_request(edit db, 1)) == rule
  expect broken_rule(before, "", db => write_request(edit db, 1, was: answered(false)))
    .contains("being asked")
  expect broken_rule(before, "rita", db => write_request(edit db, 2)) == ""
}

// The relay may take minutes to refuse a mail, and a scene's can't.
test "a late refusal counts only against its own request, while the application is undecided" {
  (stage, latest) = (each(Stage.submitted, Stage.returned, Stage.accepted), each(1, 2))
  var before = with_permission(stage)
  write_request(edit before, latest)
  key = LinkKey { application_id: "flat", address: "lee@example.com", adult_id: "ann", entry_id: 1 }
  expect broken_rule(before, "", db => access.mark_undelivered(edit db, key, request(1).id())) == ""
  access.mark_undelivered(edit before, key, request(1).id())
  is_undelivered = latest == 1 and stage != :accepted
  expect before.references.get(("flat", "ann", 1, 1))
    == Private("flat", Reference { request: request(latest), is_undelivered })
}

// ## What a start checks of the stored rows

test "whoever has finished has explained every month" {
  stage = each(Stage.open, Stage.returned)
  var db = state_at(stage)
  expect rules.has_valid_rows(db)
  db.histories.put(("flat", "bo"), Private("bo", home_since("bo", "2025-02")))
  expect rules.has_valid_rows(db) == (stage is :open)
}

fn is_answer(make_edit: fn(edit History)) -> Bool {
  var db = first_round_at(:returned), draft = home_since("ann", "2025-01")
  return_anns_home(edit db)
  make_edit(edit draft)
  db.histories.put(("flat", "ann"), Private("ann", draft))
  rules.has_valid_rows(db)
}

test "whoever has finished has answered every note" {
  expect not is_answer(_ => {})
  expect is_answer(draft => draft.change(1, lived(1, "2024-01").content))
  expect is_answer(draft => { draft.entries = [lived(2, "2025-01")] })
  expect is_answer(draft => draft.set_reply(Reply { round: 1, entry_id: 1, text: "None." }))
  expect not is_answer(draft => draft.set_reply(Reply { round: 0, entry_id: 1, text: "None." }))
  expect not is_answer(draft => draft.set_reply(Reply { round: 1, entry_id: 2, text: "None." }))
}
