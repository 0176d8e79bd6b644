import ./months { entered_as, span_of }

// For other tests too. With no `last`, they still live there.
pub fn home_at(street: Street, first: Str, last: Str? = none) -> Home {
  Home {
    street,
    city: "Springfield",
    moved_in: entered_as(first),
    moved_out: last.map(text => entered_as(text)),
  }
}

pub fn lived(id: EntryId, first: Str, last: Str? = none) -> Entry {
  Entry { id, content: :home(home_at("Home {id}", first, last)) }
}

pub fn explained(id: EntryId, first: Str, last: Str, home_ids: List<EntryId> = []) -> Entry {
  question = Question { span: span_of(first, last), home_ids }
  Entry { id, content: :explanation(Explanation { question, text: "There's a reason." }) }
}

fn months_housed(entry: Entry) -> List<Text> {
  year = span_of("2025-01", "2025-12").months()
  year.filter(month => entry.houses(month)).map(month => Text(months.name_of(month).short))
}

expect months_housed(lived(1, "2025-03", "2025-05")) == ["Mar", "Apr", "May"]
expect months_housed(lived(1, "2025-03", "2025-03")) == ["Mar"]
expect months_housed(lived(1, "2025-11")) == ["Nov", "Dec"]
expect months_housed(lived(1, "2026-01")).is_empty()
expect months_housed(explained(1, "2025-03", "2025-05")).is_empty()
