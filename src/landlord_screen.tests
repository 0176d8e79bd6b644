// Scenes of a landlord answering, through the page.
import test_tabs { css, open_tab }
import server/scenarios { becomes_true }
import ../share/answers { Answer }
import ../share/samples { never_my_tenant, tenant }
import ./helpers/forms { shown_months, type_month, type_tenancy }
import ./helpers/households { lone_renter, submit, submitted_renters }
import ./helpers/landlords { ask, findings, statuses }
import ./helpers/steps { seen_by }
import ./main { play }
import ./reviewing

with scenarios, test_tabs

const dead_link = "This link doesn't work."

test "a landlord who is signed out sees one home and no dates, and answers once" {
  set_time_limit(2m)
  play(() => {
    household = submitted_renters()
    tab = open_tab("/landlord#{ask(household, "1 Oak", "lee")}")
    expect tab.is_visible("Was Ann your tenant?")
    expect tab.is_visible("rita, a rental agent, asks about 1 Oak, Salem.")
    for secret in ["2023", "2026", "2 Ash", "Bo ", "3 Fir", "4 Elm St"] {
      expect not tab.screen().contains(secret)
    }

    type_tenancy(tab, "April 2023", "June 2027")
    tab.click("Send answer")
    expect tab.has_text(css("form"), "moved out is in the future")
    tab.type("Year moved out", "2022")
    tab.click("Send answer")
    expect tab.has_text(css("form"), "can't have moved out before they moved in")
    tab.type("Year moved out", "2026")
    tab.type("Comment (optional)", "?!")
    tab.click("Send answer")
    expect tab.attribute("Comment (optional)", "aria-invalid") == "true"

    tab.type("Comment (optional)", "Quiet.")
    tab.set_network(each(:ok, :lost_reply(1)))
    tab.click("Send answer")
    expect becomes_true(30s, () => tab.is_visible("Thank you"))
    expect findings(household)[0].checks[0].response?.answer
      == Answer { ..tenant("2023-04", "2026-06"), comment: "Quiet." }
    tab.reload()
    expect tab.is_visible(dead_link)
    expect tab.texts(css("body")) == open_tab("/landlord#made-up").texts(css("body"))
  })
}

test "one tab answers two links, and nothing is answered for him" {
  set_time_limit(2m)
  play(() => {
    household = submitted_renters()
    (lees, maxs) = (ask(household, "1 Oak", "lee"), ask(household, "2 Ash", "max"))
    tab = open_tab("/landlord#{lees}")
    tab.click("Send answer")
    expect statuses(household)[0] is :waiting
    type_month(tab, "moved in", "May 2020")
    tab.click("Never my tenant")
    tab.click("Send answer")
    expect tab.is_visible("Thank you")

    tab.visit("/landlord#{maxs}")
    expect tab.has_text(css("main"), "2 Ash") and tab.value("Year moved in") == ""
    type_tenancy(tab, "May 2026")
    tab.click("Send answer")
    expect findings(household)[0].checks.map(it => it.response?.answer)
      == [never_my_tenant(), tenant("2026-05")]
  })
}

test "ticking a box hides his dates, and unticking it brings back what he typed" {
  set_time_limit(2m)
  play(() => {
    household = lone_renter()
    submit(household)
    tab = open_tab("/landlord#{ask(household, "1 Oak", "lee")}")
    type_tenancy(tab, "March 2023", "June 2026")
    tab.click("Still there")
    expect shown_months(tab) == ["march 2023"]
    tab.click("Still there")
    expect shown_months(tab) == ["march 2023", "june 2026"]
    tab.click("Never my tenant")
    expect shown_months(tab).is_empty()
    tab.click("Never my tenant")
    expect shown_months(tab) == ["march 2023", "june 2026"]
  })
}

test "he's told if his link ends while he's answering" {
  set_time_limit(2m)
  play(() => {
    household = submitted_renters()
    tab = open_tab("/landlord#{ask(household, "1 Oak", "lee")}")
    tab.click("Never my tenant")
    household.rita.send(Server.reviewing.accept(seen_by(household.rita, household.id)))
    tab.click("Send answer")
    expect tab.has_text(css("main"), dead_link) and statuses(household)[0] is :no_answer
  })
}

// The built server draws this before the script comes, even for a link that works.
test "with no code, the screen doesn't say that the link is dead" {
  play(() => {
    expect open_tab("/landlord").texts(css("h1")) == ["Confirm a tenancy"]
  })
}
