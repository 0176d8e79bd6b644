import ../../share/answers { Status }
import ../../share/samples { home_at, never_my_tenant, tenant }
import ../../src/references { Check, Response, SetAside }

// All that her screen shows of one adult's landlords.
data Shown { statuses: List<Status>, set_aside: List<Said> }
data Said { is_denial: Bool, is_by_phone: Bool }

fn findings_for(shown: Shown) -> Findings {
  home = home_at("1 Oak", "2023-03")
  checks = shown.statuses.map(status => Check {
    entry_id: 1,
    home,
    status,
    asked_at: none,
    response: none,
    requests_left: none,
    may_record: false,
  })

  set_aside = shown.set_aside.map(said => {
    answer = if said.is_denial { never_my_tenant() } else { tenant("2023-03") }
    SetAside {
      home,
      response: Response { answer, at: Moment.epoch(), is_by_phone: said.is_by_phone },
    }
  })

  Findings { email: "", checks, backed: 0, set_aside }
}

test "the dialog counts all that's amiss on her screen, and only then says that all is well" (
  adults: List<Shown>,
  are_all_confirmed: Bool,
) {
  var screen = adults
  for edit adult in screen {
    if are_all_confirmed { adult.statuses.fill(:confirmed) }
  }

  told = landlords_summary(screen.map(findings_for))
  (statuses, set_aside) = (screen.flat_map(it => it.statuses), screen.flat_map(it => it.set_aside))
  (unconfirmed, denials) =
    (statuses.count(it => it != :confirmed), set_aside.count(it => it.is_denial))
  expect told.contains("Every rented home is confirmed")
    == (not statuses.is_empty() and unconfirmed == 0 and denials == 0)
  expect told.contains("set aside") == (set_aside.size > 0)
  expect told.contains("Never my tenant") == (denials > 0)

  // One answer that's a denial needs no second number.
  counts = [unconfirmed, set_aside.size, if set_aside.size == 1 { 0 } else { denials }]
  numbers = told.words().list().filter(word => word[0].is_digit()).map(word => Text(word))
  expect numbers == counts.filter(it => it > 0).map(it => it.with_commas())
}

test "a count over 999 has its comma" {
  unasked = findings_for(Shown { statuses: List.filled(1_000, Status.not_asked), set_aside: [] })
  expect landlords_summary([unasked]) == "1,000 rented homes aren't confirmed. "
}

test "denials are counted among all the adults' answers that were set aside" {
  (denial, other) =
    (Said { is_denial: true, is_by_phone: true }, Said { is_denial: false, is_by_phone: false })
  anns = findings_for(Shown { statuses: [:confirmed], set_aside: [other, denial] })
  bos = findings_for(Shown { statuses: [], set_aside: [denial] })
  expect landlords_summary([copy anns])
    == "2 answers were set aside, and 1 of them was “Never my tenant”. "
  expect landlords_summary([anns, bos])
    == "3 answers were set aside, and 2 of them were “Never my tenant”. "
}
