test "a key's parts are stored in the order that earlier releases used" {
  reference_key = ReferenceKey { application_id: "flat", adult_id: "ann", entry_id: 7, since: 2 }
  expect reference_key.stored() == ("flat", "ann", 7, 2)
  expect ReferenceKey(reference_key.stored()) == reference_key

  link_key = LinkKey {
    application_id: "flat",
    address: "lee@example.com",
    adult_id: "ann",
    entry_id: 7,
  }

  expect link_key.stored() == ("flat", "lee@example.com", "ann", 7)
  expect LinkKey(link_key.stored()) == link_key
}
