// Values for any test to build on. A month is written as "2025-03".
import time
import ./answers { Answer, Tenancy }
import ./entries { Entry, EntryId, Explanation, Home, Question, Street }
import ./months { CalendarMonth, MonthName, Span }

pub fn entered_as(text: Str) -> CalendarMonth {
  parsed = time.YearMonth.parse(text) else panic("not a month")
  CalendarMonth { name: MonthName.all[parsed.month - 1], year: Int(parsed.year) }
}

pub fn span_of(first: Str, last: Str) -> Span {
  Span { first: entered_as(first).month(), last: entered_as(last).month() }
}

// With no `last`, they still live there.
pub fn home_at(street: Street, first: Str, last: Str? = none) -> Home {
  Home {
    street,
    city: "Springfield",
    moved_in: entered_as(first),
    moved_out: last.map(text => entered_as(text)),
  }
}

pub fn lived(id: EntryId, first: Str, last: Str? = none) -> Entry {
  Entry { id, content: :home(home_at("Home {id}", first, last)) }
}

pub fn explained(id: EntryId, first: Str, last: Str, home_ids: List<EntryId> = []) -> Entry {
  question = Question { span: span_of(first, last), home_ids }
  Entry { id, content: :explanation(Explanation { question, text: "There's a reason." }) }
}

// With no `last`, they're still there.
pub fn tenant(first: Str, last: Str? = none) -> Answer {
  Answer {
    tenancy: Tenancy {
      moved_in: entered_as(first),
      moved_out: last.map(text => entered_as(text)),
      on_time: :mostly,
      rent_again: :yes,
    },
  }
}

pub fn never_my_tenant() -> Answer { Answer { tenancy: none } }
