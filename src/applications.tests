import test_tabs { css }
import server/scenarios { wait }
import ./helpers/accounts { invited }
import ./helpers/households { Household, new_household, submitted_household }
import ./helpers/steps { finish_at, invitee, terms_for }
import ./main { play }
import ./opening

test "an agent opens an application from her empty list" with scenarios, test_tabs {
  play(() => {
    (rita, _) = invited("rita", :agent)
    tab = rita.open_tab("/")
    expect tab.has_text(css(".empty"), "Open an application for a household")
    tab.click("New application")
    tab.type("Property", "Flat 4")
    tab.type("Address history needed", "5 years")
    for i, name in ["Ann", "Oops", "Bo"] {
      if i > 0 { tab.click("Add another adult") }
      tab.type("Name of adult {i + 1}", name)
      tab.type("Email of adult {i + 1}", "{name}@example.com")
    }

    tab.click("Remove adult 2")
    tab.click("Open and invite")
    expect rita.send(Server.applications.list(:agent))[0].period.label() == "Apr 2022 – Mar 2027"
    tab.visit("/")
    expect tab.texts(css("td"))[..4] == ["Flat 4", "Ann, Bo", "0 of 2", "With the household"]
    expect tab.texts(css(".stats dd")) == ["0", "1", "0", "0"]
  })
}

test "an applicant sees their applications, and none of an agent's tools"
    with scenarios, test_tabs {
  play(() => {
    tab = new_household().ann.open_tab("/")
    expect tab.is_visible("Flat 4") and tab.is_visible("Ann and Bo · 0 of 2 finished")
    expect not tab.is_visible("New application") and not tab.is_visible("People")
    expect invited("cy").0.open_tab("/").has_text(css(".empty"), "When an agent adds you")
  })
}

test "both lists show each application's stage, and how many have finished"
    with scenarios, test_tabs {
  play(() => {
    Household { rita, ann, bo, .. } = submitted_household()
    wait(1m)
    id = rita.send(
      Server.opening.open(terms_for("Flat 9"), ["Ann", "Bo", "Cy"].map(it => invitee(it)))
    )
    finish_at(bo, id, "Oak St")

    office = rita.open_tab("/")
    expect office.texts(css(".stats dd")) == ["1", "1", "0", "0"]
    expect office.texts(css("td"))[..4] == ["Flat 9", "Ann, Bo, Cy", "1 of 3", "With the household"]
    expect office.texts(css("td"))[5..9] == ["Flat 4", "Ann, Bo", "2 of 2", "To review"]

    anns = ann.open_tab("/")
    expect anns.texts(css("article p"))
      == ["Ann, Bo, and Cy · 1 of 3 finished", "Ann and Bo · 2 of 2 finished"]
    expect anns.texts(css(".badge")) == ["In progress", "With the agent"]
  })
}
