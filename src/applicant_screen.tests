// Scenes of an adult filling in their part, through the page.
import calls { Edit }
import test_tabs { BrowserTab, css }
import server/scenarios { becomes_true, wait }
import ../share/entries { Home }
import ../share/samples { home_at }
import ./application { Stage }
import ./helpers/forms { shown_months, type_month }
import ./helpers/households {
  finished_household, Household, lone_renter, new_household, submit, submitted_household,
}
import ./helpers/steps { entries_of, finish_at, replying, resubmit, returning, seen_by, stage_for }
import ./main { play }
import ./my_part
import ./reviewing

with scenarios, test_tabs

// Months are written as "March 2025".
fn type_home(tab: BrowserTab, street: Str, moved_in: Str, moved_out: Str? = none) {
  tab.click("Add a home")
  tab.type("Street address", street)
  tab.type("City, state or country", "Salem")
  type_month(tab, "moved in", moved_in)
  if tab.is_checked("I still live here") != (moved_out is none) { tab.click("I still live here") }
  if moved_out is some(month) { type_month(tab, "moved out", month) }
}

fn add_home(tab: BrowserTab, street: Str, moved_in: Str, moved_out: Str? = none) {
  type_home(tab, street, moved_in, moved_out)
  tab.click("Save")
}

fn listed(tab: BrowserTab) -> List<Text> { tab.texts(css("[aria-label='Your entries'] h3")) }

test "homes are entered in any order, listed latest first, edited and removed" {
  set_time_limit(2m)
  play(() => {
    Household { id, ann, .. } = new_household()
    tab = ann.open_tab("/")
    tab.click("Open Flat 4")
    expect tab.address() == "/apply/{id}"
    expect tab.is_visible("rita asks for 2 years of addresses: Apr 2025 – Mar 2027")
    add_home(tab, "Oak St", "July 2025", "May 2026")
    add_home(tab, "Pine St", "June 2026")
    add_home(tab, "Elm St", "March 2019", "June 2025")
    expect listed(tab) == ["Pine St", "Oak St", "Elm St"]
    expect tab.is_visible("Salem · Jun 2026 – present")
      and tab.is_visible("Salem · Jul 2025 – May 2026")

    tab.click("Edit Oak St")
    tab.click("I still live here")
    tab.type("Kind of home", "Owned")
    tab.type("Landlord or contact (optional)", "First Bank")
    tab.click("Save")
    expect tab.is_visible("Salem · Jul 2025 – present") and tab.is_visible("Owned · First Bank")
    tab.click("Remove Pine St")
    tab.click(css("dialog button", text: "Remove"))
    expect listed(tab) == ["Oak St", "Elm St"]
  })
}

test "a mistake in the dates is explained, and what was typed stays" {
  set_time_limit(2m)
  play(() => {
    Household { id, ann, .. } = new_household()
    tab = ann.open_tab("/apply/{id}")
    add_home(tab, "Oak St", "July 2025", "June 2025")
    expect tab.has_text(css("dialog"), "You can't move out before you move in.")
    for (year, message) in [("26", "Enter a year such as 2024."), ("2027", "is in the future")] {
      tab.type("Year moved out", year)
      tab.click("Save")
      expect tab.has_text(css("dialog"), message)
    }

    expect tab.value("Street address") == "Oak St" and entries_of(ann, id).is_empty()
  })
}

const permission = "My agent may contact this landlord"

fn lacking(streets: Str) -> Text {
  "You haven't given permission to contact the landlord of {streets}. You can finish without it."
}

test "permission starts unticked, needs a way to reach the landlord, and isn't needed to finish" {
  set_time_limit(2m)
  play(() => {
    Household { id, ann, .. } = new_household()
    tab = ann.open_tab("/apply/{id}")
    add_home(tab, "Elm St", "March 2019", "June 2025")
    type_home(tab, "Oak St", "July 2025")
    expect not tab.is_checked(permission)
    expect tab.has_text(css("dialog"), "unticking takes effect once it's submitted")
    tab.click("Save")
    expect tab.is_visible(lacking("Elm St and Oak St")) and tab.is_enabled("I've finished")

    tab.click("Edit Oak St")
    tab.click(permission)
    tab.click("Save")
    expect tab.has_text(css("dialog"), "give their email or another way to reach them")
    (field, typed, shown) = each(
      ("Landlord's email (optional)", "Lee@Example.com", "Rented · lee@example.com"),
      ("Landlord or contact (optional)", "Lee, 555 0100", "Rented · Lee, 555 0100"),
    )
    tab.type(field, typed)
    tab.click("Save")
    expect tab.is_visible(shown) and tab.is_visible("The agent may contact this landlord.")
    expect tab.is_visible(lacking("Elm St"))
    tab.click("I've finished")
    expect tab.is_visible("Your part is finished")
  })
}

test "a rented home's contact line doesn't suggest an email, which couldn't be asked" {
  set_time_limit(2m)
  play(() => {
    Household { id, ann, .. } = new_household()
    (tab, contact) = (ann.open_tab("/apply/{id}"), "Landlord or contact (optional)")
    type_home(tab, "Oak St", "July 2025")
    expect tab.attribute(contact, "placeholder") == "A name and a phone"
    tab.type("Kind of home", "Owned")
    expect tab.attribute(contact, "placeholder") == "A name, and a phone or email"
    tab.type("Kind of home", "Rented")
    expect tab.attribute(contact, "placeholder") == "A name and a phone"
  })
}

test "a home that isn't rented has no landlord's email, and needs no permission" {
  set_time_limit(2m)
  play(() => {
    Household { id, ann, .. } = new_household()
    tab = ann.open_tab("/apply/{id}")
    type_home(tab, "Oak St", "July 2025")
    tab.type("Landlord's email (optional)", each("lee@example.com", "lee@"))
    tab.click(permission)
    tab.type("Kind of home", "Owned")
    expect not tab.is_visible(permission)
    tab.click("Save")
    owned = Home { ..home_at("Oak St", "2025-07"), city: "Salem", tenure: :owned }
    expect entries_of(ann, id).map(it => it.content) == [:home(owned)]
    expect not tab.screen().contains("permission")
  })
}

test "a home is added once, whatever the network does" {
  set_time_limit(2m)
  play(() => {
    Household { id, ann, .. } = new_household()
    tab = ann.open_tab("/apply/{id}")
    type_home(tab, "Oak St", "July 2025")
    tab.set_network(each(:lost_request(1), :lost_reply(1), :repeat(5s)))
    tab.click("Save")
    wait(45s)
    expect listed(tab) == ["Oak St"]
  })
}

fn asked(tab: BrowserTab) -> List<Text> { tab.texts(css("[aria-label=Questions] h3")) }

// This leaves two gaps, an overlap of one month and an overlap of three.
fn add_untidy_homes(tab: BrowserTab) {
  add_home(tab, "Pine St", "September 2026", "January 2027")
  add_home(tab, "Elm St", "March 2019", "June 2025")
  add_home(tab, "Ash St", "March 2026", "November 2026")
  add_home(tab, "Oak St", "June 2025", "October 2025")
}

test "each gap and overlap is asked about until it's explained or filled" {
  set_time_limit(2m)
  play(() => {
    Household { id, ann, .. } = new_household()
    tab = ann.open_tab("/apply/{id}")
    add_untidy_homes(tab)
    expect asked(tab) == [
      "Overlap, Jun 2025",
      "Gap, Nov 2025 – Feb 2026",
      "Overlap, Sep 2026 – Nov 2026",
      "Gap, Feb 2027 – Mar 2027",
    ]
    expect tab.is_visible("Where were you living in those 4 months?")
    expect tab.is_visible("Pine St and Ash St share those 3 months. Why is that?")

    tab.click("That's the month I moved")
    tab.click("Explain Feb 2027 – Mar 2027")
    tab.click("I was traveling.")
    tab.click("Save")
    tab.click("Add a home for Nov 2025 – Feb 2026")
    tab.type("Street address", "Fir St")
    tab.type("City, state or country", "Bend")
    tab.click("Save")
    expect tab.is_visible("Bend · Nov 2025 – Feb 2026")
    expect asked(tab) == ["Overlap, Sep 2026 – Nov 2026"]

    tab.click("Edit Gap, Feb 2027 – Mar 2027")
    expect tab.value("Your explanation") == "I was traveling."
    tab.type("Your explanation", "I was in Peru.")
    tab.click("Save")
    expect tab.texts(css(".remark")) == ["I was in Peru.", "That's the month I moved."]
  })
}

// Whether the block with this label begins at that column of the timeline, and is that wide.
fn is_drawn(tab: BrowserTab, label: Str, column: Int, width: Int) -> Bool {
  style = tab.attribute(css("[data-tip='{label}']"), "style") else ""
  style.replace(";", "") == "grid-column: {column} / span {width}"
}

test "the timeline draws each home, gap and overlap at its months" {
  set_time_limit(2m)
  play(() => {
    Household { id, ann, .. } = new_household()
    tab = ann.open_tab("/apply/{id}")
    expect tab.is_visible("0 of 24 months accounted for")
    expect is_drawn(tab, "Gap to explain: Apr 2025 – Mar 2027", 1, 24)

    add_untidy_homes(tab)
    expect tab.is_visible("14 of 24 months accounted for") and tab.is_visible("10 months to go")
    expect tab.texts(css(".year span")) == ["2025", "2026", "2027"]
    expect tab.count(css(".bar")) == 4 and tab.count(css(".stretch")) == 8
    expect is_drawn(tab, "Elm St: Apr 2025 – Jun 2025", 1, 3)
    expect is_drawn(tab, "Pine St: Sep 2026 – Jan 2027", 18, 5)
    expect is_drawn(tab, "At one home: Jul 2025 – Oct 2025", 4, 4)
    expect is_drawn(tab, "Gap to explain: Nov 2025 – Feb 2026", 8, 4)
    expect is_drawn(tab, "Overlap to explain: Sep 2026 – Nov 2026", 18, 3)

    tab.click(css("[aria-label='Gap to explain: Nov 2025 – Feb 2026']"))
    expect tab.has_text(css(":focus"), "Where were you living in those 4 months?")

    tab.click("That's the month I moved")
    expect is_drawn(tab, "Overlap, explained: Jun 2025", 3, 1)
    expect tab.is_visible("15 of 24 months accounted for")
  })
}

test "an adult finishes, sees a housemate finish, and submits" {
  set_time_limit(2m)
  play(() => {
    Household { id, ann, bo, .. } = new_household()
    tab = ann.open_tab("/apply/{id}")
    expect tab.is_disabled("I've finished")
    add_home(tab, "Elm St", "April 2025")
    tab.click("I've finished")
    expect tab.texts(css("[aria-label=Household] .status")) == ["Finished", "Not finished"]
    expect tab.is_visible("The application is waiting for Bo.")
    expect not tab.is_visible("Submit application") and not tab.is_visible("Edit Elm St")

    finish_at(bo, id, "Oak St")
    expect becomes_true(15s, () => tab.is_visible("Everyone has finished"))
    tab.click("Submit application")
    tab.click("Submit")
    expect tab.is_visible("It's with rita") and not tab.is_visible("Reopen my part")
    expect not tab.screen().contains("Oak St")
  })
}

test "a submission that's overtaken by a housemate reopening says why it failed" {
  set_time_limit(2m)
  play(() => {
    Household { id, ann, bo, .. } = finished_household()
    (anns, bos) = (ann.open_tab("/apply/{id}"), bo.open_tab("/apply/{id}"))
    anns.click("Submit application")
    anns.set_network(:late_request(2s))
    anns.click("Submit")
    bos.click("Reopen my part")
    expect becomes_true(10s, () => anns.screen().contains("Bo hasn't finished yet."))
    expect stage_for(ann, id) is :open
  })
}

test "an entry says so if it counts for less than its dates suggest" {
  set_time_limit(2m)
  play(() => {
    Household { id, ann, .. } = new_household()
    tab = ann.open_tab("/apply/{id}")
    for button in ["Explain Apr 2025 – Mar 2027", "I was traveling.", "Save"] { tab.click(button) }
    expect tab.count(css(".entry .warning")) == 0
    add_home(tab, "Elm St", "May 2025", "December 2026")
    add_home(tab, "Old St", "May 2010", "March 2025")
    expect tab.texts(css(".entry .warning")) == [
      "This now applies only to Apr 2025 and Jan 2027 – Mar 2027.",
      "This is outside the months that are needed.",
    ]
  })
}

test "a reply that was typed for one note isn't saved as the answer to a later one" {
  set_time_limit(2m)
  play(() => {
    Household { id, rita, ann, .. } = submitted_household()
    rita.send(returning(rita, id, "Is this the right street?"))
    laptop = ann.open_tab("/apply/{id}")
    laptop.click("Reply about Elm St")
    laptop.type("Your reply", "Yes.")
    laptop.hide()

    ann.send(replying(ann, id, "Yes."))
    resubmit(ann, id)
    rita.send(returning(rita, id, "Were you evicted?"))
    laptop.show()
    wait(10s)
    laptop.click("Save")
    expect ann.send(Server.my_part.get(id)).returned[0].reply is none
    expect laptop.value("Your reply") == "Yes."
    expect laptop.has_text(css("dialog"), "Were you evicted?")

    laptop.type("Your reply", "No.")
    laptop.click("Save")
    expect laptop.texts(css(".quote")) == ["rita: Were you evicted?", "You: No."]
  })
}

test "an application that's no longer with the household has nothing to press" {
  set_time_limit(2m)
  play(() => {
    Household { id, rita, ann, .. } = submitted_household()
    stage = each(Stage.submitted, Stage.accepted, Stage.withdrawn)
    if stage is :accepted { rita.send(Server.reviewing.accept(seen_by(rita, id))) }
    if stage is :withdrawn {
      // This is the only way to be left with a note, a gap and an overlap.
      rita.send(returning(rita, id))
      shortened = Edit.of(home_at("Elm St", "2024-01"), home_at("Elm St", "2026-01"))
      _ = ann.send(Server.my_part.change_home(id, 1, shortened))
      ann.send(Server.my_part.add_home(id, home_at("Fir St", "2026-06")))
      rita.send(Server.reviewing.withdraw(seen_by(rita, id)))
    }

    tab = ann.open_tab("/apply/{id}")
    expect listed(tab).has("Elm St") and tab.count(css("main button")) == 0
  })
}

test "on a returned home, ticking I still live here hides a date, and unticking brings it back" {
  set_time_limit(2m)
  play(() => {
    household = lone_renter()
    submit(household)
    household.rita.send(returning(household.rita, household.id))
    tab = household.ann.open_tab("/apply/{household.id}")
    tab.click("Correct 1 Oak")
    tab.click("I still live here")
    expect shown_months(tab) == ["march 2023"]
    tab.click("I still live here")
    expect shown_months(tab) == ["march 2023", "april 2026"]
  })
}
