// The applications that scenes begin with, and the steps that take a whole household.
import calls { Edit, Seen }
import server/scenarios { TestClient, move_clock, wait }
import ../../share/entries { Entry, Home }
import ../application { Terms, Years }
import ../correcting
import ../my_part
import ../submitting
import ./accounts { invited }
import ./homes { ash, fir, home_in, let_by, oak, oak_until }
import ./steps {
  enter_homes, entries_of, finish_at, finishing, open_for, parts_for, questions_for, resubmit,
  terms_for,
}

pub data Household { id: Text, rita: TestClient, ann: TestClient, bo: TestClient }

// ## Flat 4

// Rita is the agent, and Ann and Bo are the adults. A scene starts in March 2027, so their two
// years run from April 2025.
pub fn new_household() -> Household {
  (rita, _) = invited("rita", :agent)
  (id, adults) = open_for(rita, ["Ann", "Bo"])
  Household { id, rita, ann: adults[0], bo: adults[1] }
}

pub fn finished_household() -> Household {
  household = new_household()
  finish_at(household.ann, household.id, "Elm St")
  finish_at(household.bo, household.id, "Oak St")
  household
}

pub fn submitted_household() -> Household {
  household = finished_household()
  household.ann.send(Server.submitting.submit(household.id))
  household
}

// ## 4 Elm St

// A scene starts on March 1, 2027. That's 52 days after January 8, the day that these are set on.
pub fn go_back_to_january() { move_clock(24h * -52) }

pub const elm_street = Terms { property: "4 Elm St", years: 1 }

// Rita opens this one in January 2027, so one year runs from February 2026, and two from February
// 2025. Returns its id, and a client for her and for each adult.
pub fn open_elm_street(
  names: [Text],
  years: Years = elm_street.years,
) -> (Text, TestClient, List<TestClient>) {
  go_back_to_january()
  (rita, _) = invited("rita", :agent)
  (id, adults) = open_for(rita, names, terms: Terms { ..elm_street, years })
  (id, rita, adults)
}

// They've been asked for two years and have entered these homes, but haven't finished.
fn elm_household(anns: [Home], bos: [Home]) -> Household {
  (id, rita, [ann, bo]) = open_elm_street(["Ann", "Bo"], years: 2) else panic("there are two")
  enter_homes(ann, id, anns)
  enter_homes(bo, id, bos)
  Household { id, rita, ann, bo }
}

// Ann's two homes have permission, and Bo's has none. They haven't finished.
pub fn renters() -> Household { elm_household([oak(), ash()], [fir()]) }

pub fn submitted_renters() -> Household {
  household = renters()
  submit(household)
  household
}

// Ann's are the only rented homes here, since Bo owns his.
pub fn submitted_with_owner() -> Household {
  owned = Home { ..home_in("Reno", "3 Fir", "2020-01"), tenure: :owned }
  household = elm_household([oak(), ash()], [owned])
  submit(household)
  household
}

// Ann is the only adult here, so she stands in for Bo. She has entered both homes, and hasn't
// finished.
pub fn lone_renter() -> Household {
  (id, rita, [ann]) = open_elm_street(["Ann"], years: 2) else panic("there's one")
  enter_homes(ann, id, [oak_until("2026-04"), Home { ..ash(), city: "Salem" }])
  Household { id, rita, ann: copy ann, bo: ann }
}

// Rita has two submitted applications. Returns the household of 4 Elm St, and 9 Dock Rd's id.
pub fn elm_and_dock() -> (Household, Text) {
  ash_court = home_in("Bend", "2 Ash Court", "2026-05")
  fir_way = Home { ..home_in("Salem", "3 Fir Way", "2020-01"), tenure: :owned }
  elm = elm_household([oak(), ash_court], [fir_way])
  elm.ann.send(Server.my_part.explain(elm.id, questions_for(elm.ann, elm.id)[0], "Two leases"))
  submit(elm)
  wait(1m)
  oak_hill =
    let_by("lee@example.com", home_in("Eugene", "7 Oak Hill", "2021-04"), may_contact: false)
  dock_id = submitted_alone(elm.rita, "9 Dock Rd", "Cy", [oak_hill])
  (elm, dock_id)
}

// Opens an application for one adult, who enters these homes and submits. Returns its id.
pub fn submitted_alone(agent: TestClient, property: Str, name: Text, homes: [Home]) -> Text {
  (id, [adult]) = open_for(agent, [name], terms: terms_for(property)) else panic("one")
  enter_homes(adult, id, homes)
  resubmit(adult, id)
  id
}

// ## Steps

// They explain whatever is left, finish and submit.
pub fn submit(household: Household) {
  Household { id, ann, bo, .. } = household
  for adult in [copy ann, bo] {
    for question in questions_for(adult, id) {
      adult.send(Server.my_part.explain(id, question, "I was away."))
    }

    adult.send(finishing(adult, id))
  }

  ann.send(Server.submitting.submit(id))
}

// Ann changes one of her homes in her draft.
pub fn change(household: Household, was: Home, home: Home) {
  Household { id, ann, .. } = household
  entry = entries_of(ann, id).first_where(it => it.content == :home(was)) else panic("not hers")
  _ = ann.send(Server.my_part.change_home(id, entry.id, Edit.of(was, home)))
}

// Rita returns one of Ann's homes, Ann changes it, and they submit again.
pub fn correct(household: Household, was: Home, home: Home) {
  (adult, seen) = shown(household, was.street)
  household.rita.send(Server.correcting.return_entry(household.id, adult, seen, "Is this right?"))
  change(household, was, home)
  submit(household)
}

// Its adult's address, and the entry as Rita's screen shows it.
pub fn shown(household: Household, street: Str) -> (Text, Seen<Entry>) {
  for part in parts_for(household.rita, household.id) {
    entry = part.entries.first_where(it => it.title() == street) else continue
    return (part.email, Seen.of(entry))
  }

  panic("it wasn't submitted")
}
