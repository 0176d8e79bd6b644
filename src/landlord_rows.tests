import ../share/samples { never_my_tenant }

fn denial(is_by_phone: Bool) -> Response {
  Response { answer: never_my_tenant(), at: Moment.epoch(), is_by_phone }
}

test "each change leads to its standing, and only an unanswered request keeps its link" {
  asked = Reference.asked(Request { round: 1, number: 1, at: Moment.epoch() })
  (lost, record) = (asked.undelivered(), denial(is_by_phone: true))
  cases: [(Reference, Standing, Bool)] = [
    (Reference {}, :not_asked, false),
    (Reference {}.with_response(record).without_record(), :not_asked, false),
    (copy asked, :asked, true),
    (copy lost, :undelivered, true),
    (asked.with_response(record), :recorded(never_my_tenant()), false),
    (asked.with_response(record).without_record(), :record_removed, false),
    (lost.with_response(record).without_record(), :undelivered_record_removed, false),
    (lost.with_response(denial(is_by_phone: false)), :answered(never_my_tenant()), false),
  ]
  for (reference, standing, keeps_link) in cases {
    expect reference.standing() == standing and standing.keeps_link() == keeps_link
  }
}

test "a key's parts are stored in the order that earlier releases used" {
  reference_key = ReferenceKey { application_id: "flat", adult_id: "ann", entry_id: 7, since: 2 }
  expect reference_key.stored() == ("flat", "ann", 7, 2)
  expect ReferenceKey(reference_key.stored()) == reference_key

  link_key = LinkKey {
    application_id: "flat",
    address: "lee@example.com",
    adult_id: "ann",
    entry_id: 7,
  }

  expect link_key.stored() == ("flat", "lee@example.com", "ann", 7)
  expect LinkKey(link_key.stored()) == link_key
}
