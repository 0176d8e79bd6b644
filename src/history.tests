import ../share/samples { home_at, span_of }

test "someone with the most homes allowed can still explain them" {
  var own = History {}
  for _ in 0..100 { own.add_home(home_at("Elm St", "2020-01")) }
  expect own.add_home(home_at("Elm St", "2020-01")) fails _
  year = span_of("2025-01", "2025-12")
  question = copy timeline.open_questions(own.entries, year)[0]
  own.explain(Explanation { question, text: "I collect them." }, year)
  expect timeline.open_questions(own.entries, year).is_empty()
}

test "a removed entry's id isn't used again" {
  var own = History {}
  own.add_home(home_at("Elm St", "2020-01"))
  own.remove(1)
  own.add_home(home_at("Oak St", "2020-01"))
  expect own.entries.map(entry => entry.id) == [2]
}
