// Text that people enter has to have a letter or a digit in it.
import test_tabs { BrowserTab, css }
import server/scenarios
import ../share/entries { Home }
import ../share/samples { home_at }
import ./helpers/households { Household, new_household, open_elm_street, submitted_household }
import ./helpers/steps { entries_of, questions_for }
import ./main { play }
import ./my_part

expect has_words(each("a", "7", "٧", "旅", "한", "𐐀", "...я", "\u{3164}a"))

expect not has_words(
  each("", " ", "\u{a0}", "\u{301}", "?!", "🏠", "\u{115f}\u{1160}\u{3164}\u{ffa0}")
)

test "no character that Unicode says is invisible counts as words" {
  for code in 0..0x10000 {
    c = Char.of(code) else continue
    if unicode.is_default_ignorable(c) { expect not has_words("{c}") }
  }
}

test "an explanation or a street needs a letter or a digit, and is then saved as typed"
    with scenarios {
  play(() => {
    (id, _, [ann]) = open_elm_street(["Ann"]) else panic("there's one")
    year = copy questions_for(ann, id)[0]
    for text in ["\u{ad}", "\u{0}", "\u{2800}", "\u{3164}", "\u{fe0f}", "..."] {
      expect ann.send(Server.my_part.explain(id, year, text)) fails e and e.kind is :invalid
      expect ann.send(Server.my_part.add_home(id, home_at(text, "2026-05"))) fails e
        and e.kind is :invalid
    }

    typed = each("旅行", "7", "Ca\u{ad}fé")
    ann.send(Server.my_part.explain(id, year, typed))
    ann.send(Server.my_part.add_home(id, home_at(typed, "2026-05")))
    expect entries_of(ann, id).map(it => it.content) is [:explanation(answer), :home(home)]
      and answer.text == typed
      and home.street == typed
  })
}

// The refusal is shown at the field, and keeps what was typed. Then this puts it right, and saves.
fn is_refused_at(tab: BrowserTab, field: Str, button: Str = "Save") -> Bool {
  tab.type(field, "...")
  tab.click(button)
  is_refused = tab.texts(css(".field-error")) == ["This needs at least one letter or digit."]
    and tab.is_focused(field)
    and tab.value(field) == "..."
  tab.type(field, "7")
  tab.click(button)
  is_refused
}

test "an adult's dialogs show the refusal at its field" with scenarios, test_tabs {
  set_time_limit(2m)
  play(() => {
    Household { id, ann, .. } = new_household()
    ann.send(Server.my_part.add_home(id, home_at("Elm St", "2025-05")))
    expect ann.send(Server.my_part.add_home(id, Home {
      ..home_at("Oak St", "2025-05"),
      city: "-",
    })) fails e and e.field == "city"

    tab = ann.open_tab("/apply/{id}")
    for (button, field) in [
      ("Edit Elm St", "City, state or country"),
      ("Edit Elm St", "Street address"),
      ("Explain Apr 2025", "Your explanation"),
      ("Edit Gap, Apr 2025", "Your explanation"),
    ] {
      tab.click(button)
      expect is_refused_at(tab, field)
    }
  })
}

test "a note and a reply are refused in the same way" with scenarios, test_tabs {
  set_time_limit(2m)
  play(() => {
    Household { id, rita, ann, .. } = submitted_household()
    office = rita.open_tab("/review/{id}")
    office.click("Return Elm St to Ann")
    expect is_refused_at(office, "What needs correcting?", button: "Return entry")
    anns = ann.open_tab("/apply/{id}")
    anns.click("Reply about Elm St")
    expect is_refused_at(anns, "Your reply")
    expect anns.texts(css(".quote")) == ["rita: 7", "You: 7"]
  })
}
