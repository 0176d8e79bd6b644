// What an agent is told about landlords as she accepts.
import calls { Seen }
import test_tabs { css }
import server/scenarios
import ../share/entries { Home }
import ../share/samples { never_my_tenant, tenant }
import ./helpers/homes { ash, let_by, oak }
import ./helpers/households { change, correct, Household, submit, submitted_with_owner }
import ./helpers/landlords { answer_by_link, ask }
import ./helpers/steps { entries_of, invitee, removing, returning }
import ./main { play }
import ./managing
import ./my_part

with scenarios, test_tabs

// What her dialog says before the words that it always has.
fn told(household: Household) -> Text {
  tab = household.rita.open_tab("/review/{household.id}")
  tab.click("Accept application")
  [detail] = tab.texts(css("dialog p")) else panic("it has one paragraph")
  tab.close()
  detail.cut_text("The household will be told").0.trim()
}

test "she's told of a denial that was set aside, and not that all is well" {
  set_time_limit(2m)
  play(() => {
    household = submitted_with_owner()
    Household { id, rita, ann, .. } = household
    answer_by_link(ask(household, "1 Oak", "lee"), never_my_tenant())
    answer_by_link(ask(household, "2 Ash", "max"), tenant("2026-05"))
    rita.send(returning(rita, id))
    if each(false, true) {
      ann.send(Server.my_part.remove(id, Seen.of(entries_of(ann, id)[0])))
    } else {
      family = Home { ..oak(), tenure: :family, landlord_email: none, may_contact: false }
      change(household, oak(), family)
    }

    submit(household)
    expect told(household) == "1 answer was set aside, and it was “Never my tenant”."

    rita.send(returning(rita, id))
    rita.send(removing(rita, id, 0))
    rita.send(Server.managing.add_adult(id, invitee("Ann")))
    ann.send(Server.my_part.add_home(id, ash()))
    submit(household)
    expect told(household) == "1 rented home isn't confirmed."
  })
}

test "she's told of a confirmation that was set aside, and may still accept" {
  set_time_limit(2m)
  play(() => {
    household = submitted_with_owner()
    answer_by_link(ask(household, "1 Oak", "lee"), tenant("2023-03", "2026-06"))
    answer_by_link(ask(household, "2 Ash", "max"), tenant("2026-05"))
    expect told(household) == "Every rented home is confirmed."
    correct(household, oak(), let_by("kim@example.com", oak()))
    expect told(household) == "1 rented home isn't confirmed. 1 answer was set aside."

    tab = household.rita.open_tab("/review/{household.id}")
    tab.click("Accept application")
    tab.click("Accept")
    expect tab.is_visible("Accepted on Jan 8, 2027")
  })
}
