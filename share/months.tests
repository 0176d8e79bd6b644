import ./samples { span_of }

fn label_at(text: Str) -> Text {
  month_label(month_at(time.parse(text) else panic("not a time")))
}

expect label_at("2026-12-31T23:59:59Z") == "Dec 2026"
expect label_at("2027-01-01T00:00:00Z") == "Jan 2027"

test "a span includes both of its ends" {
  winter = Span { first: 2025 * 12 + 11, last: 2026 * 12 + 1 }
  expect winter.label() == "Dec 2025 – Feb 2026" and winter.size() == 3
  expect winter.has(winter.first) and winter.has(winter.last)
  expect not winter.has(winter.first - 1) and not winter.has(winter.last + 1)
  expect Span { first: winter.first, last: winter.first }.label() == "Dec 2025"
}

expect span_of("2025-12", "2027-02").by_year().map(part => part.size()) == [1, 12, 2]

test "a month that's entered reads back the same" (entered: CalendarMonth) {
  expect calendar_month(entered.month()) == entered
}
