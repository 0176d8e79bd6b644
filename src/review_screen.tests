// Scenes of an agent reviewing an application, through the page.
import test_tabs { css }
import server/scenarios { becomes_true }
import ../share/samples { home_at }
import ./helpers/households { Household, new_household, submitted_household }
import ./helpers/steps {
  finish_at, finishing, questions_for, replying, resubmit, returning, stage_for,
}
import ./main { play }
import ./my_part
import ./submitting

with scenarios, test_tabs

// Ann's homes last for 10, 8 and 6 of the 24 months, but share 3, which leaves a gap of 3.
fn submit_untidy_history(household: Household) {
  Household { id, ann, bo, .. } = household
  ann.send(Server.my_part.add_home(id, home_at("Elm St", "2019-03", "2026-01")))
  ann.send(Server.my_part.add_home(id, home_at("Pine St", "2026-10")))
  ann.send(Server.my_part.add_home(id, home_at("Ash St", "2025-11", "2026-06")))
  ann.send(Server.my_part.explain(id, questions_for(ann, id)[0], "I had two leases."))
  ann.send(Server.my_part.explain(id, questions_for(ann, id)[0], "I was in Peru."))
  ann.send(finishing(ann, id))
  finish_at(bo, id, "Oak St")
  bo.send(Server.submitting.submit(id))
}

test "the agent reads the combined application, with no month counted twice, and accepts it" {
  set_time_limit(2m)
  play(() => {
    household = new_household()
    tab = household.rita.open_tab("/")
    tab.click("Flat 4")
    expect tab.is_visible("Still to finish: Ann and Bo.")
      and not tab.is_visible("Accept application")

    submit_untidy_history(household)
    expect becomes_true(15s, () => tab.is_visible("Ready for your review"))
    expect tab.texts(css(".tally"))
      == ["21 of 24 months at an address, 3 explained without one", "24 of 24 months at an address"]
    expect tab.texts(css("article[aria-label=Ann] h3"))
      == ["Pine St", "Gap, Jul 2026 – Sep 2026", "Ash St", "Overlap, Nov 2025 – Jan 2026", "Elm St"]
    expect tab.texts(css("article[aria-label=Bo] h3")) == ["Oak St"]
    expect tab.texts(css(".remark")) == ["I was in Peru.", "I had two leases."]
    expect tab.texts(css("[aria-label='Household timeline'] .label")) == ["", "Ann", "Bo"]
    expect tab.count(css("[aria-label='Household timeline'] .stretch")) == 5 + 1

    tab.click("Accept application")
    tab.click("Accept")
    expect tab.is_visible("Accepted on Mar 1, 2027") and not tab.is_visible("Withdraw application")
    expect household.bo.open_tab("/apply/{household.id}")
      .is_visible("Your application was accepted")
    tab.visit("/")
    expect tab.texts(css(".stats dd")) == ["0", "0", "0", "1"]
  })
}

test "the agent withdraws an application, and its adults can no longer add to it" {
  set_time_limit(2m)
  play(() => {
    Household { id, rita, ann, .. } = new_household()
    (office, anns) = (rita.open_tab("/review/{id}"), ann.open_tab("/apply/{id}"))
    office.click("Withdraw application")
    office.click("Withdraw")
    expect becomes_true(15s, () => anns.is_visible("This application is closed"))
    expect not anns.is_visible("Add a home")
    expect anns.count(css("main button")) == 0
  })
}

test "two entries are returned, one is corrected and one is answered" {
  set_time_limit(2m)
  play(() => {
    household = new_household()
    submit_untidy_history(household)
    office = household.rita.open_tab("/review/{household.id}")
    for (title, note) in [
      ("Ash St", "Who was the landlord?"),
      ("Gap, Jul 2026 – Sep 2026", "Where?"),
    ] {
      office.click("Return {title} to Ann")
      office.type("What needs correcting?", note)
      office.click("Return entry")
    }

    expect office.is_visible("Still to finish: Ann.")
      and not office.is_visible("Accept application")
    expect office.texts(css(".quote")) == ["You: Where?", "You: Who was the landlord?"]

    anns = household.ann.open_tab("/apply/{household.id}")
    expect anns.texts(css(".quote")) == ["rita: Who was the landlord?", "rita: Where?"]
    anns.click("Correct Ash St")
    anns.type("Landlord or contact (optional)", "Mr. Okafor")
    anns.click("Save")
    expect anns.texts(css(".entry .badge")) == ["Changed", "Needs an answer"]
    expect anns.is_disabled("I've finished")
    anns.click("Reply about Gap, Jul 2026 – Sep 2026")
    anns.type("Your reply", "In hostels.")
    anns.click("Save")
    for button in ["I've finished", "Submit application", "Submit"] { anns.click(button) }

    expect becomes_true(15s, () => office.is_visible("Since you returned it"))
    expect office.texts(css(".entry .badge")) == ["Changed", "Replied"]
    expect office.is_visible("Ann: In hostels.")
    expect office.has_text(css("[aria-label=Changes] ins"), "Mr. Okafor")
  })
}

test "Accept is refused once if the application was submitted again while she wasn't looking" {
  set_time_limit(2m)
  play(() => {
    Household { id, rita, ann, .. } = submitted_household()
    tab = rita.open_tab("/review/{id}")
    tab.hide()
    rita.send(returning(rita, id))
    ann.send(replying(ann, id, "It has none."))
    resubmit(ann, id)
    tab.show()
    for _ in 0..2 {
      expect stage_for(ann, id) is :submitted
      tab.click("Accept application")
      tab.click("Accept")
    }

    expect stage_for(ann, id) is :accepted
  })
}

test "the agent asks for another year, and replaces an adult" {
  set_time_limit(2m)
  play(() => {
    Household { id, rita, .. } = new_household()
    tab = rita.open_tab("/review/{id}")
    tab.click("Edit")
    tab.type("Address history needed", "3 years")
    tab.click("Save")
    expect tab.is_visible("3 years of addresses: Apr 2024 – Mar 2027")

    tab.click("Add an adult")
    tab.type("Their name", "Cy")
    tab.type("Their email", "cy@example.com")
    for button in ["Invite", "Options for Bo", "Remove from application", "Remove"] {
      tab.click(button)
    }

    expect tab.is_visible("Still to finish: Ann and Cy.")
    for button in ["Options for Cy", "Send a reminder"] { tab.click(button) }
    expect tab.is_visible("A reminder is on its way to Cy.")
  })
}
