import ./samples { explained, lived, span_of }

fn year() -> Span { span_of("2025-01", "2025-12") }

test "with no entries, every month is unexplained" {
  expect tally([], year()) == Tally { housed: 0, settled: 0, unexplained: 12 }
  expect not is_complete([], year())
}

test "months outside the period count for nothing" {
  entered = [lived(1, "1990-01", "2025-02"), lived(2, "9999-12")]
  expect tally(entered, year()) == Tally { housed: 2, settled: 2, unexplained: 10 }
}

test "the first and the last month are both required" {
  expect is_complete([lived(1, "2025-01", "2025-12")], year())
  expect not is_complete([lived(1, "2025-02", "2025-12")], year())
  expect not is_complete([lived(1, "2025-01", "2025-11")], year())
}

test "an overlap can't make up for a gap of the same length" {
  // The homes last for seven months and five, but share two.
  entered = [
    lived(1, "2025-01", "2025-07"),
    lived(2, "2025-06", "2025-10"),
    explained(3, "2025-06", "2025-07", [1, 2]),
  ]

  expect tally(entered, year()) == Tally { housed: 10, settled: 10, unexplained: 2 }
  expect not is_complete(entered, year())
  expect is_complete(entered[..] + [explained(4, "2025-11", "2025-12")], year())
}

test "an overlap has to be explained, even if it's only the month of a move" {
  entered = [lived(1, "2020-01", "2025-06"), lived(2, "2025-06")]
  expect tally(entered, year()) == Tally { housed: 12, settled: 11, unexplained: 1 }
}

test "an explanation covers only the homes that it was written about" {
  two = [lived(1, "2020-01"), lived(2, "2025-06", "2025-06")]
  expect not is_complete(two[..] + [explained(3, "2025-06", "2025-06")], year())
  settled = two[..] + [explained(3, "2025-06", "2025-06", [1, 2])]
  expect is_complete(settled, year())
  expect not is_complete(settled + [lived(4, "2025-06", "2025-06")], year())
}
