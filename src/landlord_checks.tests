// Scenes of an agent checking homes with their landlords, through the page.
import test_tabs { BrowserTab, css }
import server/scenarios { becomes_true, checkpoint, wait }
import ../share/answers { Answer }
import ../share/entries { Home }
import ../share/samples { never_my_tenant, tenant }
import ./helpers/forms { type_month, type_tenancy }
import ./helpers/homes { ash, let_by, oak }
import ./helpers/households {
  change, correct, renters, submit, submitted_renters, submitted_with_owner,
}
import ./helpers/landlords { answer_by_link, ask, codes_for, opens, recording }
import ./main { play }

with scenarios, test_tabs

fn lines_for(tab: BrowserTab, street: Str) -> List<Text> {
  tab.texts(css("[aria-label='Landlord of {street}'] p"))
}

fn buttons_for(tab: BrowserTab, street: Str) -> List<Text> {
  tab.texts(css("[aria-label='Landlord of {street}'] button"))
}

fn backed(tab: BrowserTab) -> List<Text> { tab.texts(css(".backed")) }

test "she asks, and her screen and her printout show the answer and the months that it backs" {
  set_time_limit(2m)
  play(() => {
    household = submitted_renters()
    (tab, since) = (household.rita.open_tab("/review/{household.id}"), checkpoint())
    expect lines_for(tab, "1 Oak") == ["Not asked"]
    expect lines_for(tab, "3 Fir") == ["No permission"] and buttons_for(tab, "3 Fir").is_empty()
    tab.click("Ask by email about 1 Oak for Ann")
    expect lines_for(tab, "1 Oak") == ["Waiting · Asked on Jan 8, 2027"]
    expect buttons_for(tab, "1 Oak") == ["Ask again", "Record an answer"]

    tab.close()
    wait(48h)
    said = Answer { ..tenant("2023-04", "2026-06"), comment: "Quiet and tidy." }
    answer_by_link(codes_for("lee", since)[0], said)
    later = household.rita.open_tab("/review/{household.id}")
    expect buttons_for(later, "1 Oak").is_empty()
    for is_printing in [true, false] {
      later.set_printing(is_printing)
      expect lines_for(later, "1 Oak") == [
        "Confirmed",
        "The landlord says: Apr 2023 – Jun 2026",
        "Rent on time: Mostly · Would rent to them again: Yes",
        "Quiet and tidy.",
        "Answered on Jan 10, 2027",
      ]
      expect backed(later)
        == ["17 of 24 months backed by a landlord", "0 of 24 months backed by a landlord"]
    }

    answer_by_link(ask(household, "2 Ash", "max"), tenant("2026-05"))
    expect becomes_true(15s, () => backed(later)[0] == "24 of 24 months backed by a landlord")
    expect lines_for(later, "2 Ash")[1] == "The landlord says: May 2026 – still there"
    wait(1s)
    later.click("Accept application")
    expect later.has_text(css("dialog"), "1 rented home isn't confirmed.")
  })
}

test "after three requests and no answer, she records one by phone and corrects it" {
  set_time_limit(2m)
  play(() => {
    household = submitted_renters()
    for _ in 0..3 { _ = ask(household, "1 Oak", "lee") }
    wait(24h * 14)
    tab = household.rita.open_tab("/review/{household.id}")
    expect lines_for(tab, "1 Oak") == ["No answer · Asked on Jan 8, 2027"]
    expect tab.is_disabled("Ask again about 1 Oak for Ann")
    tab.click("Record an answer about 1 Oak for Ann")
    type_tenancy(tab, "January 2023", "June 2026")
    tab.click("Save")
    expect lines_for(tab, "1 Oak") == [
      "Differs",
      "Ann says: Mar 2023 – Jun 2026",
      "The landlord says: Jan 2023 – Jun 2026",
      "Rent on time: Mostly · Would rent to them again: Yes",
      "By phone, recorded on Jan 22, 2027",
    ]

    tab.click("Correct my record about 1 Oak for Ann")
    type_month(tab, "moved in", "February 2023")
    tab.click("Save")
    expect lines_for(tab, "1 Oak")[..2] == ["Confirmed", "The landlord says: Feb 2023 – Jun 2026"]
    tab.click("Correct my record about 1 Oak for Ann")
    tab.click("Never my tenant")
    tab.click("Save")
    expect lines_for(tab, "1 Oak")[0] == "Denied"
    tab.click("Correct my record about 1 Oak for Ann")
    tab.click("Never my tenant")
    type_tenancy(tab, "March 2023", "June 2026")
    tab.click("Save")
    expect lines_for(tab, "1 Oak")[0] == "Confirmed"
  })
}

test "she takes back a record that she put on the wrong home, and its link stays ended" {
  set_time_limit(2m)
  play(() => {
    household = submitted_with_owner()
    code = ask(household, "1 Oak", "lee")
    for street in ["1 Oak", "2 Ash"] {
      _ = household.rita.send(recording(household, street, tenant("2026-05")))
    }

    tab = household.rita.open_tab("/review/{household.id}")
    tab.click("Remove my record about 2 Ash for Ann")
    tab.click("Cancel")
    expect lines_for(tab, "2 Ash")[0] == "Confirmed"
    tab.click("Remove my record about 2 Ash for Ann")
    tab.click("Remove record")
    expect lines_for(tab, "2 Ash") == ["Not asked"]
    expect lines_for(tab, "1 Oak")[0] == "Differs"
    expect backed(tab)[0] == "2 of 24 months backed by a landlord"

    tab.click("Remove my record about 1 Oak for Ann")
    tab.click("Remove record")
    expect lines_for(tab, "1 Oak") == ["No answer · Asked on Jan 8, 2027"]
    expect buttons_for(tab, "1 Oak") == ["Ask again", "Record an answer"]
    expect backed(tab)[0] == "0 of 24 months backed by a landlord" and not opens(code)

    answer_by_link(ask(household, "1 Oak", "lee"), tenant("2023-03", "2026-06"))
    expect becomes_true(15s, () => lines_for(tab, "1 Oak")[0] == "Confirmed")
    expect buttons_for(tab, "1 Oak").is_empty()
  })
}

test "removing is refused once if the record changes under her dialog" {
  set_time_limit(2m)
  play(() => {
    household = submitted_renters()
    (first, second) = (tenant("2026-05"), never_my_tenant())
    _ = household.rita.send(recording(household, "1 Oak", first))
    tab = household.rita.open_tab("/review/{household.id}")
    tab.click("Remove my record about 1 Oak for Ann")
    _ = household.rita.send(recording(household, "1 Oak", second, was: first))
    wait(each(0s, 15s))
    tab.click("Remove record")
    expect lines_for(tab, "1 Oak")[0] == "Denied"

    wait(1s)
    tab.click("Remove my record about 1 Oak for Ann")
    tab.click("Remove record")
    expect lines_for(tab, "1 Oak") == ["Not asked"]
  })
}

test "an answer that's set aside is shown with its home as it was" {
  set_time_limit(2m)
  play(() => {
    household = submitted_renters()
    answer_by_link(ask(household, "1 Oak", "lee"), never_my_tenant())
    tab = household.rita.open_tab("/review/{household.id}")
    expect lines_for(tab, "1 Oak")
      == ["Denied", "The landlord says: Never my tenant", "Answered on Jan 8, 2027"]

    correct(household, oak(), let_by("kim@example.com", oak()))
    expect becomes_true(15s, () => lines_for(tab, "1 Oak") == ["Not asked"])
    expect tab.has_text(css("[aria-label=Changes] ins"), "kim")
    expect tab.texts(css("[aria-label='Answers set aside'] :is(h3, p)")) == [
      "1 Oak, as it was",
      "Salem · Mar 2023 – Jun 2026",
      "Rented · Lee Núñez, 555 0100 · lee@example.com",
      "Set aside · This home was changed or removed, so the answer doesn't count.",
      "The landlord says: Never my tenant",
      "Answered on Jan 8, 2027",
    ]
  })
}

test "her dialog counts the rented homes that aren't confirmed, and she accepts regardless" {
  set_time_limit(2m)
  play(() => {
    (household, is_owned) = (renters(), each(false, true))
    if is_owned {
      change(household, ash(), Home {
        ..ash(),
        tenure: :owned,
        landlord_email: none,
        may_contact: false,
      })
    }

    submit(household)
    _ = ask(household, "1 Oak", "lee")
    tab = household.rita.open_tab("/review/{household.id}")
    expect lines_for(tab, "2 Ash").is_empty() == is_owned
    tab.click("Accept application")
    expect tab.has_text(
      css("dialog"),
      "{if is_owned { 2 } else { 3 }} rented homes aren't confirmed.",
    )
    tab.click("Accept")
    expect lines_for(tab, "1 Oak") == ["No answer · Asked on Jan 8, 2027"]
    expect tab.count(css(".check button")) == 0
  })
}
