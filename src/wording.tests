// Text that people enter has to have a letter or a digit in it.
import server/scenarios
import ../share/entries { home_at }
import ./main { play }
import ./my_part { entries_of, questions_for }
import ./opening { open_elm_street }

expect has_words(each("a", "7", "٧", "旅", "한", "𐐀", "...я", "\u{3164}a"))

expect not has_words(
  each("", " ", "\u{a0}", "\u{301}", "?!", "🏠", "\u{115f}\u{1160}\u{3164}\u{ffa0}")
)

test "no character that Unicode says is invisible counts as words" {
  for code in 0..0x10000 {
    c = Char.of(code) else continue
    if unicode.is_default_ignorable(c) { expect not has_words("{c}") }
  }
}

test "an explanation or a street needs a letter or a digit, and is then saved as typed"
    with scenarios {
  play(() => {
    (id, _, [ann]) = open_elm_street(["Ann"]) else panic("there's one")
    year = copy questions_for(ann, id)[0]
    for text in ["\u{ad}", "\u{0}", "\u{2800}", "\u{3164}", "\u{fe0f}", "..."] {
      expect ann.send(Server.my_part.explain(id, year, text)) fails e and e.kind is :invalid
      expect ann.send(Server.my_part.add_home(id, home_at(text, "2026-05"))) fails e
        and e.kind is :invalid
    }

    typed = each("旅行", "7", "Ca\u{ad}fé")
    ann.send(Server.my_part.explain(id, year, typed))
    ann.send(Server.my_part.add_home(id, home_at(typed, "2026-05")))
    expect entries_of(ann, id).map(it => it.content) is [:explanation(answer), :home(home)]
      and answer.text == typed
      and home.street == typed
  })
}
