// Follows the example in README.md, press by press.
import test_tabs { BrowserTab, css, open_tab }
import server/scenarios { checkpoint, wait }
import ./helpers/accounts { mailed_code }
import ./helpers/forms { sign_in_by_form, type_month }
import ./main { play }

fn finish_and_submit(tab: BrowserTab) {
  for button in ["I've finished", "Submit application", "Submit"] { tab.click(button) }
  wait(15s)
}

test "an application goes from opening to acceptance" with scenarios, test_tabs {
  set_time_limit(2m)
  play(() => {
    (office, since) = (open_tab("/"), checkpoint())
    sign_in_by_form(office, "admin", "a-password")
    office.click("New application")
    office.type("Property", "4 Elm St")
    office.type("Address history needed", "10 years")
    office.type("Name of adult 1", "Ann")
    office.type("Email of adult 1", "ann@example.com")
    office.click("Open and invite")

    anns = open_tab("/reset#{mailed_code("ann", since)}", browser: "private")
    anns.type("Password", "anns-own-password")
    anns.click("Set password")
    anns.click("Sign in with it")
    sign_in_by_form(anns, "ann", "anns-own-password")
    anns.click("Open 4 Elm St")

    anns.click("Add a home")
    anns.type("Street address", "1 Oak")
    anns.type("City, state or country", "Salem")
    type_month(anns, "moved in", "March 2023")
    anns.click("Save")
    anns.click(css("button", text: "Explain"))
    anns.type("Your explanation", "I lived abroad.")
    anns.click("Save")
    finish_and_submit(anns)

    office.click("Return 1 Oak to Ann")
    office.type("What needs correcting?", "Which number?")
    office.click("Return entry")
    wait(15s)
    anns.click("Correct 1 Oak")
    anns.type("Street address", "12 Oak")
    anns.click("Save")
    finish_and_submit(anns)

    office.reload()
    expect office.texts(css("[aria-label=Changes] h3")) == ["Ann: 12 Oak"]
    office.click("Accept application")
    office.click("Accept")
    wait(15s)
    expect anns.is_visible("Your application was accepted")
  })
}
