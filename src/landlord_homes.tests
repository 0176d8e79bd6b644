// What becomes of links and answers as the rounds go by.
import calls { Seen }
import server/scenarios
import ../share/samples { entered_as, never_my_tenant, tenant }
import ./helpers/homes { ash, let_by, oak, oak_until }
import ./helpers/households { change, correct, Household, submit, submitted_renters }
import ./helpers/landlords { answer_by_link, ask, findings, opens, statuses }
import ./helpers/steps { enter_homes, entries_of, invitee, removing, replying, returning }
import ./main { play }
import ./managing
import ./my_part

with scenarios

test "corrected dates are compared afresh, once they're submitted" {
  play(() => {
    household = submitted_renters()
    answer_by_link(ask(household, "1 Oak", "lee"), tenant("2023-03", "2026-02"))
    expect statuses(household)[0] is :differs and findings(household)[0].backed == 13
    household.rita.send(returning(household.rita, household.id))
    change(household, oak(), oak_until("2026-03"))
    expect statuses(household)[0] is :differs
    submit(household)
    expect statuses(household)[0] is :confirmed and findings(household)[0].backed == 13
    expect findings(household)[0].set_aside.is_empty()
  })
}

test "a new email sets an answer aside for good, and unticking ends a link once it's submitted" {
  play(() => {
    household = submitted_renters()
    answer_by_link(ask(household, "1 Oak", "lee"), never_my_tenant())
    expect statuses(household)[0] is :denied and findings(household)[0].backed == 0
    maxs = ask(household, "2 Ash", "max")
    household.rita.send(returning(household.rita, household.id))
    (kims, unticked) = (let_by("kim@example.com", oak()), Home { ..ash(), may_contact: false })
    change(household, oak(), kims)
    change(household, ash(), unticked)
    expect opens(maxs)

    submit(household)
    expect not opens(maxs) and statuses(household) == [:not_asked, :no_permission, :no_permission]
    set_aside = copy findings(household)[0].set_aside
    expect set_aside.map(it => (it.home, it.response.answer)) == [(oak(), never_my_tenant())]

    correct(household, kims, oak())
    correct(household, unticked, ash())
    expect not opens(maxs) and statuses(household) == [:not_asked, :not_asked, :no_permission]
    expect findings(household)[0].set_aside == set_aside
  })
}

test "an adult who is removed and added again has no links and no answers" {
  play(() => {
    household = submitted_renters()
    Household { id, rita, ann, .. } = household
    answer_by_link(ask(household, "2 Ash", "max"), tenant("2026-05"))
    lees = ask(household, "1 Oak", "lee")
    rita.send(returning(rita, id))
    rita.send(removing(rita, id, 0))
    expect not opens(lees)
    rita.send(Server.managing.add_adult(id, invitee("Ann")))
    expect not opens(lees) and findings(household).map(it => it.email) == ["bo@example.com"]

    enter_homes(ann, id, [oak(), ash()])
    submit(household)
    expect not opens(lees) and statuses(household) == [:no_permission, :not_asked, :not_asked]
    expect findings(household).all(it => it.backed == 0 and it.set_aside.is_empty())
    expect findings(household).all(it => it.checks.all(check => check.response is none))
    answer_by_link(ask(household, "2 Ash", "max"), never_my_tenant())
    expect statuses(household)[2] is :denied
  })
}

type Difference = dates | street | city | kind | contact_line | email | permission | replaced

fn differing_in(difference: Difference, home: Home) -> Home {
  match difference {
    :dates => Home { ..home, moved_in: entered_as("2023-04") }
    :street => Home { ..home, street: "1a Oak" }
    :city => Home { ..home, city: "Eugene" }
    :kind => Home { ..home, tenure: :owned, landlord_email: none, may_contact: false }
    :contact_line => Home { ..home, landlord: "Lee" }
    :email => let_by("kim@example.com", home)
    :permission => Home { ..home, may_contact: false }
    :replaced => home
  }
}

test "any change but of the dates ends a home's link and sets its answer aside" {
  set_time_limit(2m)
  (difference, is_answered) = (Difference.all[each(0..8)], each(false, true))
  play(() => {
    household = submitted_renters()
    Household { id, rita, ann, .. } = household
    code = ask(household, "1 Oak", "lee")
    if is_answered { answer_by_link(code, tenant("2023-03", "2026-06")) }
    corrected = oak_until("2026-05")
    correct(household, oak(), corrected)
    if difference is :replaced {
      rita.send(returning(rita, id))
      ann.send(Server.my_part.remove(id, Seen.of(entries_of(ann, id)[0])))
      ann.send(Server.my_part.add_home(id, corrected))
      submit(household)
    } else {
      correct(household, corrected, differing_in(difference, corrected))
    }

    (anns, follows) = (copy findings(household)[0], difference is :dates)
    expect opens(code) == (follows and not is_answered)
    expect anns.backed == if follows and is_answered { 16 } else { 0 }
    expect anns.set_aside.map(it => it.home)
      == if is_answered and not follows { [corrected] } else { [] }
    expect anns.checks.any(it => it.status is :waiting | :confirmed) == follows
  })
}

test "a change that's undone before it's submitted makes no difference" {
  play(() => {
    household = submitted_renters()
    Household { id, rita, ann, .. } = household
    code = ask(household, "1 Oak", "lee")
    rita.send(returning(rita, id))
    unticked = Home { ..oak(), may_contact: false }
    change(household, oak(), unticked)
    change(household, unticked, oak())
    ann.send(replying(ann, id, "It's right."))
    submit(household)
    answer_by_link(code, tenant("2023-03", "2026-06"))
    expect statuses(household)[0] is :confirmed
  })
}
