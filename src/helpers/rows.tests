// Saved rows, for tests that run no server.
import server/private_rows { Private }
import ../../share/corrections { Correction }
import ../../share/entries { Entry, Home, Street }
import ../../share/samples { explained, home_at, lived }
import ../access
import ../application { Adult, Application, Stage, Terms }
import ../history { History }
import ../state { State }
import ../submission { Statement, Submission }
import ./homes { ash }
import ./steps { terms_for }

// Rita has asked Ann and Bo for one year, which is 2025.
pub fn flat() -> Application {
  Application {
    id: "flat",
    agent_id: "rita",
    terms: Terms { property: "The flat", years: 1 },
    opened_in: 2025 * 12 + 11,
    adults: ["ann", "bo"].map(id => Adult { id, name: "Someone", email: "{id}@example.com" }),
    stage_since: Moment.epoch(),
  }
}

// Ann's home has the id 1, and Bo's has 2.
pub fn home_since(adult_id: Str, moved_in: Str) -> History {
  History { entries: [lived(if adult_id == "ann" { 1 } else { 2 }, moved_in)], next_id: 3 }
}

// Both adults have had one home all year. In any stage but the first, they have finished.
pub fn state_at(stage: Stage) -> State {
  var db = State {}
  adults = flat().adults.map(adult => Adult { ..adult, has_finished: stage != :open })
  db.applications.put("flat", Application { ..flat(), adults, stage })
  for adult in flat().adults {
    db.histories.put(("flat", adult.id), Private(adult.id, home_since(adult.id, "2025-01")))
  }

  db
}

// Submits with none of the mutation's checks. Each adult in turn has one home, from a month in
// `moved_in`, and any other is left out.
pub fn force_submit(edit db: State, moved_in: [Str], round: Int = 1) {
  saved = db.applications.get("flat") else never
  statements = List.filled_by(moved_in.size, i => Statement {
    adult: saved.adults[i],
    history: home_since(saved.adults[i].id, moved_in[i]),
  })

  submitted = Submission { at: Moment.epoch(), period: saved.period(), statements }
  db.submissions.put(("flat", round), Private("flat", submitted))
  db.applications.put("flat", Application { ..saved, stage: :submitted, round })
}

pub const all_year: [Str] = ["2025-01", "2025-01"]

pub fn set_stage(edit db: State, stage: Stage) {
  _ = db.applications.update("flat", saved => { saved.stage = stage })
}

pub fn mark_finished(edit db: State, adult_id: Str) {
  _ = db.applications.update("flat", saved => saved.set_finished(adult_id, true))
}

// They have submitted once.
pub fn first_round_at(stage: Stage) -> State {
  var db = state_at(:returned)
  force_submit(edit db, all_year)
  set_stage(edit db, stage)
  db
}

pub fn reopened_for_ann(stage: Stage) -> State {
  var db = first_round_at(stage)
  _ = db.applications.update("flat", saved => saved.set_finished("ann", false))
  db
}

pub fn home_of(adult_id: Str) -> Entry { home_since(adult_id, "2025-01").entries[0] }

pub fn write_note(
  edit db: State,
  entry: Entry,
  owner: Str = "ann",
  round: Int = 1,
  note: Str = "Which number?",
) {
  notes: List<Correction> = [Correction { round, entry, note }]
  db.corrections.put(("flat", round, "ann"), Private(owner, notes))
}

pub fn return_anns_home(edit db: State) { write_note(edit db, home_of("ann")) }

// Ann's home has been returned, and she has changed only its street.
pub fn with_anns_street(street: Street) -> State {
  var db = reopened_for_ann(:returned), draft = home_since("ann", "2025-01")
  return_anns_home(edit db)
  draft.change(1, :home(home_at(street, "2025-01")))
  db.histories.put(("flat", "ann"), Private("ann", draft))
  db
}

pub fn elm() -> Application {
  Application {
    id: "elm",
    agent_id: "rita",
    terms: terms_for(),
    opened_in: 2027 * 12,
    adults: [Adult { id: "ann", name: "Ann", email: "ann@example.com" }],
    stage_since: Moment.epoch(),
  }
}

// Ann's two homes, and the explanation of their overlap.
pub fn history_of(first_home: Home) -> History {
  homes: List<Entry> = [
    Entry { id: 1, content: :home(first_home) },
    Entry { id: 2, content: :home(ash()) },
  ]
  History { entries: homes + [explained(3, "2026-05", "2026-06", home_ids: [1, 2])], next_id: 4 }
}

// As the server would save it.
pub fn submission_of(own: History) -> Submission {
  var db = State {}
  db.histories.put(("elm", "ann"), Private("ann", own))
  sealed = access.seal_submission(db, elm(), Moment.epoch())
  sealed.read(private_rows.read_as("elm")) else panic("it belongs to its application")
}
