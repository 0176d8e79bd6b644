// Months, and runs of them. An address history has nothing finer.
import time

// Counted from January of the year 0, so that months can be compared and subtracted.
pub type Month = Int

pub table MonthName | label: Str  | short: Str {
  january           | "January"   | "Jan"
  february          | "February"  | "Feb"
  march             | "March"     | "Mar"
  april             | "April"     | "Apr"
  may               | "May"       | "May"
  june              | "June"      | "Jun"
  july              | "July"      | "Jul"
  august            | "August"    | "Aug"
  september         | "September" | "Sep"
  october           | "October"   | "Oct"
  november          | "November"  | "Nov"
  december          | "December"  | "Dec"
}

// The month that it is in UTC.
pub fn month_at(moment: Moment) -> Month {
  claim year_of(result) == time.date(moment).year
  claim Int(name_of(result)) + 1 == time.date(moment).month

  date = time.date(moment)
  Int(date.year) * 12 + Int(date.month) - 1
}

// A month has begun once it has begun anywhere, and clocks are up to this far ahead of UTC.
const earliest_time_zone = 14h

pub fn latest_begun(now: Moment) -> Month { month_at(now + earliest_time_zone) }

pub fn year_of(month: Month) -> Int { month.floor_div(12) }
pub fn name_of(month: Month) -> MonthName { MonthName.all[month.floor_mod(12)] }
pub fn month_label(month: Month) -> Text { "{name_of(month).short} {year_of(month)}" }

// It includes both ends.
pub data Span { first: Month, last: Month } where first <= last

pub fn Span.size(self) -> Int { @last - @first + 1 }
pub fn Span.has(self, month: Month) -> Bool { @first <= month <= @last }

pub fn Span.label(self) -> Text {
  if @first == @last { month_label(@first) } else { "{month_label(@first)} – {month_label(@last)}" }
}

pub fn Span.months(self) -> List<Month> {
  claim result.size == @last - @first + 1
  claim every i in 0..result.size { result[i] == @first + i }

  List.filled_by(@size(), i => @first + i)
}

// Its part of each calendar year, in order.
pub fn Span.by_year(self) -> List<Span> {
  var parts = List<Span>()
  for year in year_of(@first)..=year_of(@last) {
    parts.push(Span { first: max(@first, year * 12), last: min(@last, year * 12 + 11) })
  }

  parts
}

pub type Year = Int where 1900 <= it <= 9999, "Enter a year such as 2024."

// A month as someone enters it.
pub data CalendarMonth { name: MonthName, year: Year }

pub fn CalendarMonth.month(self) -> Month {
  claim year_of(result) == @year and name_of(result) == @name

  @year * 12 + Int(@name)
}

pub fn calendar_month(month: Month) -> CalendarMonth? {
  CalendarMonth { name: name_of(month), year: try Year.of(year_of(month)) }
}
