import ./samples { explained, lived, span_of }

fn months_housed(entry: Entry) -> List<Text> {
  year = span_of("2025-01", "2025-12").months()
  year.filter(month => entry.houses(month)).map(month => Text(months.name_of(month).short))
}

expect months_housed(lived(1, "2025-03", "2025-05")) == ["Mar", "Apr", "May"]
expect months_housed(lived(1, "2025-03", "2025-03")) == ["Mar"]
expect months_housed(lived(1, "2025-11")) == ["Nov", "Dec"]
expect months_housed(lived(1, "2026-01")).is_empty()
expect months_housed(explained(1, "2025-03", "2025-05")).is_empty()
