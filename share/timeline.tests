import ./samples { explained, lived, span_of }

fn year() -> Span { span_of("2025-01", "2025-12") }

fn asked(entered: [Entry]) -> List<Text> { open_questions(entered, year()).map(it => it.title()) }

expect asked([]) == ["Gap, Jan 2025 – Dec 2025"]
expect asked([lived(1, "2025-07"), lived(2, "2019-01", "2025-06")]).is_empty()

test "each gap and each overlap is asked about once, whatever order the homes came in" {
  entered = [lived(1, "2025-09"), lived(2, "2025-02", "2025-03"), lived(3, "2025-06", "2025-10")]
  expect asked(entered)
    == ["Gap, Jan 2025", "Gap, Apr 2025 – May 2025", "Overlap, Sep 2025 – Oct 2025"]
  expect asked(entered.reversed()) == asked(entered)
}

test "overlaps that touch are asked about apart if their homes differ" {
  entered = [lived(1, "2020-01"), lived(2, "2025-02", "2025-03"), lived(3, "2025-04", "2025-04")]
  expect asked(entered) == ["Overlap, Feb 2025 – Mar 2025", "Overlap, Apr 2025"]
}

test "if a gap grows, only its new months are asked about" {
  entered = [lived(1, "2025-06"), explained(2, "2025-01", "2025-03")]
  expect asked(entered) == ["Gap, Apr 2025 – May 2025"]
}

test "an explanation is in use until the last of its gap is filled" {
  travels = explained(2, "2025-01", "2025-03")
  expect in_use([lived(1, "2025-02"), copy travels], year()).size == 2
  expect in_use([lived(1, "2025-01"), travels], year()) == [lived(1, "2025-01")]
}

expect span_within(lived(1, "2019-01"), year()) == year()
expect span_within(lived(1, "2019-01", "2025-02"), year()) == span_of("2025-01", "2025-02")
expect span_within(lived(1, "2019-01", "2024-12"), year()) is none

fn is_taken_for_a_move(entered: [Entry]) -> Bool {
  looks_like_a_move(entered, open_questions(entered, year())[0])
}

expect is_taken_for_a_move([lived(1, "2020-01", "2025-06"), lived(2, "2025-06")])
expect is_taken_for_a_move([lived(1, "2025-06"), lived(2, "2020-01", "2025-06")])
expect not is_taken_for_a_move([lived(1, "2020-01", "2025-07"), lived(2, "2025-06")])
expect not is_taken_for_a_move([lived(1, "2020-01"), lived(2, "2025-06", "2025-06")])

type MonthNumber = Int where 1 <= it <= 12

fn homes_for(stays: [(MonthNumber, MonthNumber)]) -> List<Entry> {
  var entered = List<Entry>()
  for id, (a, b) in stays {
    entered.push(lived(id, "2025-{min(a, b).zero_pad(2)}", "2025-{max(a, b).zero_pad(2)}"))
  }

  entered
}

test "the stretches agree with marking homes on a calendar" (stays: [(MonthNumber, MonthNumber)]) {
  var marks = [0; 12]
  for (a, b) in stays {
    for number in min(a, b)..=max(a, b) { marks[number - 1] += 1 }
  }

  var next = 0
  for stretch in stretches(homes_for(stays), year()) {
    for month in stretch.span.months() {
      expect month == year().first + next and stretch.situation.home_ids.size == marks[next]
      next += 1
    }
  }

  expect next == 12
  expect coverage.tally(homes_for(stays), year()).housed == marks.count(it => it > 0)
}

test "a history is complete just when its last question is answered" (
  stays: [(MonthNumber, MonthNumber)],
) {
  var entered = homes_for(stays)
  for question in open_questions(copy entered, year()) {
    expect not coverage.is_complete(entered, year())
    answer = entries.Explanation { question, text: "There's a reason." }
    entered.push(Entry { id: entered.size, content: :explanation(answer) })
  }

  expect coverage.is_complete(entered, year()) and in_use(entered, year()) == entered
}

// The page asks from the entries in use, and the server takes an answer by the whole draft.
test "the page and the server ask the same questions after the homes have changed" (
  first_stays: [(MonthNumber, MonthNumber)],
  stays: [(MonthNumber, MonthNumber)],
) {
  var entered = homes_for(stays)
  for question in open_questions(homes_for(first_stays), year()) {
    answer = entries.Explanation { question, text: "There's a reason." }
    entered.push(Entry { id: entered.size, content: :explanation(answer) })
  }

  expect stretches(in_use(entered, year()), year()) == stretches(entered, year())
}
