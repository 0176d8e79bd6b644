// The applications that scenes begin with, and the steps that take a whole household.
import calls { Edit, Seen }
import server/scenarios { TestClient, move_clock, wait }
import ../../share/entries { Entry, Home }
import ../../share/samples { home_at }
import ../application { Terms }
import ../correcting
import ../my_part
import ../submitting
import ./accounts { invited }
import ./homes { ash, ash_in_bend, fir, home_in, lane, let_by, oak, oak_lane }
import ./steps {
  entries_of, finish_at, finishing, open_for, parts_for, questions_for, resubmit, terms_for,
}

pub data Household { id: Text, rita: TestClient, ann: TestClient, bo: TestClient }

// Rita is the agent, and Ann and Bo are the adults.
pub fn new_household() -> Household {
  (rita, _) = invited("rita", :agent)
  (id, adults) = open_for(rita, ["Ann", "Bo"])
  Household { id, rita, ann: adults[0], bo: adults[1] }
}

pub fn finished_household() -> Household {
  household = new_household()
  finish_at(household.ann, household.id, "Elm St")
  finish_at(household.bo, household.id, "Oak St")
  household
}

pub fn submitted_household() -> Household {
  household = finished_household()
  household.ann.send(Server.submitting.submit(household.id))
  household
}

pub const elm_street = Terms { property: "4 Elm St", years: 1 }

// Rita opens this one in January 2027, so its year runs from February 2026. Returns its id, and a
// client for her and for each adult.
pub fn open_elm_street(names: [Text]) -> (Text, TestClient, List<TestClient>) {
  move_clock(24h * -52)
  (rita, _) = invited("rita", :agent)
  (id, adults) = open_for(rita, names, terms: elm_street)
  (id, rita, adults)
}

pub fn enter_anns_homes(ann: TestClient, id: Str) {
  for home in [oak(), ash()] { ann.send(Server.my_part.add_home(id, home)) }
  ann.send(Server.my_part.explain(id, questions_for(ann, id)[0], "I had two leases."))
}

// They have entered their homes, and haven't finished.
pub fn renters() -> Household {
  move_clock(24h * -52)
  (rita, _) = invited("rita", :agent)
  (id, [ann, bo]) = open_for(rita, ["Ann", "Bo"], terms: terms_for("4 Elm St")) else panic("two")
  enter_anns_homes(ann, id)
  bo.send(Server.my_part.add_home(id, fir()))
  Household { id, rita, ann, bo }
}

pub fn submitted_renters() -> Household {
  household = renters()
  submit(household)
  household
}

// Ann's are the only rented homes here, since Bo owns his.
pub fn submitted_with_owner() -> Household {
  move_clock(24h * -52)
  (rita, _) = invited("rita", :agent)
  (id, [ann, bo]) = open_for(rita, ["Ann", "Bo"], terms: terms_for("4 Elm St")) else panic("two")
  for home in [lane(), ash_in_bend()] { ann.send(Server.my_part.add_home(id, home)) }
  owned = Home { ..home_at("3 Fir", "2020-01"), city: "Reno", tenure: :owned }
  bo.send(Server.my_part.add_home(id, owned))
  household = Household { id, rita, ann, bo }
  submit(household)
  household
}

// Rita has two submitted applications. Returns the household of 4 Elm St, and 9 Dock Rd's id.
pub fn elm_and_dock() -> (Household, Text) {
  move_clock(24h * -52)
  (rita, _) = invited("rita", :agent)
  (id, [ann, bo]) = open_for(rita, ["Ann", "Bo"], terms: terms_for("4 Elm St")) else panic("two")
  for home in [oak_lane(), home_in("Bend", "2 Ash Court", "2026-05")] {
    ann.send(Server.my_part.add_home(id, home))
  }

  ann.send(Server.my_part.explain(id, questions_for(ann, id)[0], "Two leases"))
  fir_way = Home { ..home_in("Salem", "3 Fir Way", "2020-01"), tenure: :owned }
  bo.send(Server.my_part.add_home(id, fir_way))
  elm = Household { id, rita, ann, bo }
  submit(elm)
  wait(1m)
  oak_hill =
    let_by("lee@example.com", home_in("Eugene", "7 Oak Hill", "2021-04"), may_contact: false)
  dock_id = submitted_alone(elm.rita, "9 Dock Rd", "Cy", [oak_hill])
  (elm, dock_id)
}

// Opens an application for one adult, who enters these homes and submits. Returns its id.
pub fn submitted_alone(agent: TestClient, property: Str, name: Text, homes: [Home]) -> Text {
  (id, [adult]) = open_for(agent, [name], terms: terms_for(property)) else panic("one")
  for home in homes { adult.send(Server.my_part.add_home(id, home)) }
  resubmit(adult, id)
  id
}

// They explain whatever is left, finish and submit.
pub fn submit(household: Household) {
  Household { id, ann, bo, .. } = household
  for adult in [copy ann, bo] {
    for question in questions_for(adult, id) {
      adult.send(Server.my_part.explain(id, question, "I was away."))
    }

    adult.send(finishing(adult, id))
  }

  ann.send(Server.submitting.submit(id))
}

// Ann changes one of her homes in her draft.
pub fn change(household: Household, was: Home, home: Home) {
  Household { id, ann, .. } = household
  entry = entries_of(ann, id).first_where(it => it.content == :home(was)) else panic("not hers")
  _ = ann.send(Server.my_part.change_home(id, entry.id, Edit.of(was, home)))
}

// Rita returns one of Ann's homes, Ann changes it, and they submit again.
pub fn correct(household: Household, was: Home, home: Home) {
  (adult, seen) = shown(household, was.street)
  household.rita.send(Server.correcting.return_entry(household.id, adult, seen, "Is this right?"))
  change(household, was, home)
  submit(household)
}

// Its adult's address, and the entry as Rita's screen shows it.
pub fn shown(household: Household, street: Str) -> (Text, Seen<Entry>) {
  for part in parts_for(household.rita, household.id) {
    entry = part.entries.first_where(it => it.title() == street) else continue
    return (part.email, Seen.of(entry))
  }

  panic("it wasn't submitted")
}
