import server/scenarios { TestClient, anonymous }
import ../share/answers { Answer }
import ../share/entries { City, Entry, Landlord, Street }
import ../share/samples { home_at, tenant }
import ./application { Adult }
import ./helpers/accounts { id_of, invited, signed_in }
import ./helpers/homes { home_in, oak }
import ./helpers/households { change, elm_and_dock, Household }
import ./helpers/landlords { recording }
import ./helpers/rows { elm }
import ./helpers/steps { invitee, open_for, removing, returning, seen_by, terms_for }
import ./history { History }
import ./main { play }
import ./managing
import ./my_part
import ./people
import ./reviewing

// The homes that are listed, with the newest application's first.
fn found_by(agent: TestClient, search: Str) -> List<Text> {
  found = agent.send(Server.search.homes(search))
  found.flat_map(it => it.listed.map(home => "{home.adult}: {home.street}"))
}

test "a home is found by its street, city, contact line, email and adult, and by nothing else"
    with scenarios {
  play(() => {
    (elm, _) = elm_and_dock()
    rita = elm.rita
    _ = rita.send(recording(elm, "1 Oak", Answer { ..tenant("2023-03"), comment: "Noisy" }))
    rita.send(returning(rita, elm.id, "Which floor?"))
    for search in ["OAK 1", "alem ann", "nunez", "ÑÚ", "0100 555", "ann\u{a0}example.com"] {
      expect found_by(rita, search) == ["Ann: 1 Oak"]
    }

    expect found_by(rita, "LEE@example.com") == ["Cy: 7 Oak Hill", "Ann: 1 Oak"]
    expect found_by(rita, "ann") == ["Ann: 2 Ash Court", "Ann: 1 Oak"]
    for search in ["", " ", "leases", "floor", "noisy", "rented", "2023", "ann@example.com"] {
      expect found_by(rita, search).is_empty()
    }

    // Words don't add up across homes, or with the property, or run from one field into the next.
    for search in ["bo oak", "oak bend", "oak elm", "oaksalem"] {
      expect found_by(rita, search).is_empty()
    }
  })
}

test "a draft isn't searched, whether or not there's an earlier submission" with scenarios {
  play(() => {
    (elm, _) = elm_and_dock()
    rita = elm.rita
    (id, [di]) = open_for(rita, ["Di"]) else panic("one")
    di.send(Server.my_part.add_home(id, home_at("5 Bay", "2023-01")))
    expect found_by(rita, "bay").is_empty()
    rita.send(Server.reviewing.withdraw(seen_by(rita, id)))
    expect found_by(rita, "bay").is_empty()

    rita.send(returning(rita, elm.id))
    change(elm, oak(), Home { ..oak(), street: "1 Yew" })
    expect found_by(rita, "1 yew").is_empty()
    expect found_by(rita, "1 oak") == ["Ann: 1 Oak"]
    rita.send(Server.reviewing.withdraw(seen_by(rita, elm.id)))
    expect found_by(rita, "1 yew").is_empty()
    expect found_by(rita, "1 oak") == ["Ann: 1 Oak"]
  })
}

test "a removed adult's homes aren't searched, even if they're added again" with scenarios {
  play(() => {
    Household { id, rita, .. } = elm_and_dock().0
    rita.send(returning(rita, id))
    expect found_by(rita, "salem") == ["Ann: 1 Oak", "Bo: 3 Fir Way"]
    rita.send(removing(rita, id, 1))
    expect found_by(rita, "salem") == ["Ann: 1 Oak"]
    rita.send(Server.managing.add_adult(id, invitee("Bo")))
    expect found_by(rita, "salem") == ["Ann: 1 Oak"]
  })
}

test "nobody but its agent finds an application by its homes" with scenarios {
  play(() => {
    Household { rita, bo, .. } = elm_and_dock().0
    admin = signed_in("admin")
    expect bo.send(Server.search.homes("oak")) fails e and e.kind is :forbidden
    expect anonymous().send(Server.search.homes("oak")) fails e and e.kind is :signed_out
    admin.send(Server.people.set_role(id_of(admin, "bo"), :agent))
    for other in [signed_in("bo"), invited("sam", :agent).0, copy admin] {
      expect found_by(other, "salem").is_empty()
    }

    admin.send(Server.people.set_role(id_of(admin, "rita"), :applicant))
    expect rita.send(Server.search.homes("oak")) fails e and e.kind is :forbidden
  })
}

// ## Against a plain model

type Name = oak | bay | ann
type Year = Int where 2020 <= it <= 2022
data Lived { street: Name, city: Name, year: Year }

test "the first three matches are listed in order, and the rest are counted" (
  anns: List<Lived>,
  bos: List<Lived>,
  first: Name,
  second: Name,
) {
  var statements = List<Statement>(), expected = List<FoundHome>()
  for (name, homes) in [("Bo", bos), ("Ann", anns)] {
    var entered = List<Entry>()
    for id, lived in homes {
      street = Street.of("{id} {lived.street.name}") else panic("that's short enough")
      city = City.of(lived.city.name.upper_ascii()) else panic("that's short enough")
      entered.push(Entry { id, content: :home(home_in(city, street, "{lived.year}-01")) })
    }

    adult = Adult { id: name, name: invitee(name).name, email: name }
    statements.push(Statement { adult, history: History { entries: entered } })
    for year in [2022, 2021, 2020] {
      for id, lived in homes {
        is_match = [first, second].all(word => {
          word == lived.street or word == lived.city or (word is :ann and name == "Ann")
        })

        if is_match and lived.year == year {
          expected.push(FoundHome { adult: name, street: "{id} {lived.street.name}" })
        }
      }
    }
  }

  (now, adults) = (Clock.now(), statements.map(statement => statement.adult))
  saved = Application {
    id: "a",
    agent_id: "rita",
    terms: terms_for(),
    opened_in: 24_324,
    adults,
    stage_since: now,
  }

  latest = Submission { at: now, period: saved.period(), statements }
  found = found_in(saved, latest, words_in("{first.name} {second.name}")) else {
    expect expected.is_empty()
    return
  }

  expect not expected.is_empty() and found.listed == expected[..min(expected.size, 3)]
  expect found.listed.size + found.more == expected.size
}

// ## However it's punctuated

// Whether a search that's typed in this way finds Ann's one home.
fn is_found(home: Home, search: Text) -> Bool {
  saved = elm()
  history = History { entries: [Entry { id: 1, content: :home(home) }] }
  statements: List<Statement> = [Statement { adult: saved.adults[0], history }]
  latest = Submission { at: Moment.epoch(), period: saved.period(), statements }
  found_in(saved, latest, words_in(search)) is not none
}

type Kind = letter | digit | mark | space

table Glyph | text: Str | kind: Kind {
  letter    | "q"       | :letter
  kanji     | "旅"      | :letter
  one       | "1"       | :digit
  two       | "2"       | :digit
  comma     | ","       | :mark
  dash      | "–"       | :mark
  plus      | "+"       | :mark
  space     | " "       | :space
}

type Written = List<Glyph> where it.size <= 8
type Typed = List<Glyph> where 1 <= it.size <= 4

fn text_of(glyphs: [Glyph]) -> Text { glyphs.map(it => it.text).join("") }

// Tries every part of the field against every way of leaving marks off the word's ends.
fn is_in_field(word: [Glyph], field: [Glyph]) -> Bool {
  is_only_marks = word.all(it => it.kind is :mark)
  is_number = not is_only_marks and word.all(it => it.kind != :letter)
  for start in 0..field.size {
    for end in start + 1..=field.size {
      part = field[start..end]
      if part == word { return true }
      if is_number
          and part.filter(it => it.kind is :digit | :letter)
            == word.filter(it => it.kind is :digit) {
        return true
      }

      for before in 0..=word.size - part.size {
        (left, right) = (word[..before], word[before + part.size..])
        is_trimmed =
          word[before..before + part.size] == part and (left + right).all(it => it.kind is :mark)
        if is_trimmed and not is_only_marks { return true }
      }
    }
  }

  false
}

test "a word matches as it's typed, without the marks at its ends, or by its digits in one field" (
  street: Written,
  contact_line: Written,
  searches: List<Typed>,
) {
  home = Home {
    ..home_at(Street.of("x{text_of(street)}") else panic("that's short enough"), "2023-03"),
    landlord: Landlord.of(text_of(contact_line)) else panic("that's short enough"),
  }

  for typed in searches {
    word = typed.filter(it => it.kind != :space)
    if word.is_empty() { continue }
    expect is_found(home, text_of(word))
      == (is_in_field(word, street) or is_in_field(word, contact_line))
  }
}

test "a number or an email is found as a phone or a mail program shows it" {
  home = Home { ..oak(), street: "1 Oak Lane", landlord: "Lee, +1 (503) 555\u{a0}0100 ext. 7" }
  for search in ["+15035550100", "503.555.0100,", "<lee@example.com>", "Ann: 1 Oak Lane", "+"] {
    expect is_found(home, search)
  }

  // A letter parts two numbers, and a word's own punctuation still counts.
  for search in ["01007", "o-ak", "oaklane", "l555"] { expect not is_found(home, search) }
}
