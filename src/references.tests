// The agent's calls about landlords: when each is refused, and what she's then shown.
import tasks
import server/scenarios { TestClient, anonymous, kill, start }
import ../share/entries { City }
import ../share/samples { entered_as, home_at, never_my_tenant, tenant }
import ./correcting
import ./helpers/accounts { invited, signed_in }
import ./helpers/homes { let_by, oak }
import ./helpers/households {
  change, correct, Household, lone_renter, renters, shown, submit, submitted_renters,
  submitted_with_owner,
}
import ./helpers/landlords {
  answer_by_link, asking, findings, recording, removing_record, statuses,
}
import ./helpers/rows { elm, history_of, submission_of }
import ./helpers/steps { entries_of, seen_by }
import ./landlord
import ./main { play }
import ./my_part
import ./reviewing
import ./submission { Submission }

with scenarios

test "the agent records an answer by phone, and corrects it" {
  play(() => {
    household = submitted_renters()
    rita = household.rita
    expect statuses(household) == [:not_asked, :not_asked, :no_permission]
    (first, second) = (tenant("2023-01", "2026-06"), tenant("2023-02", "2026-06"))
    _ = rita.send(recording(household, "1 Oak", first))
    expect statuses(household) == [:differs, :not_asked, :no_permission]
    expect findings(household).map(it => it.backed) == [17, 0]
    expect findings(household)[0].checks[0].response?.is_by_phone == true

    expect rita.send(recording(household, "1 Oak", never_my_tenant())) fails e
      and e.code == "changed_elsewhere"
    _ = rita.send(recording(household, "1 Oak", second, was: first))
    expect statuses(household) == [:confirmed, :not_asked, :no_permission]
    (adult, seen) = shown(household, "1 Oak")
    erasing = Server.references.record(household.id, adult, seen, Edit<Answer?>.of(second, none))
    expect rita.send(erasing) fails e and e.kind is :invalid
  })
}

test "only its agent removes her record, and not once she has accepted" {
  play(() => {
    household = submitted_with_owner()
    Household { id, rita, ann, .. } = household
    _ = rita.send(recording(household, "1 Oak", tenant("2026-05")))
    removal = removing_record(household, "1 Oak")
    expect ann.send(removal) fails e and e.kind is :forbidden
    for other in [invited("sam", :agent).0, signed_in("admin")] {
      expect other.send(removal) fails e and e.kind is :not_found
    }

    rita.send(Server.reviewing.accept(seen_by(rita, id)))
    expect rita.send(removal) fails e and e.message.contains("has been accepted")
    expect statuses(household) == [:differs, :not_asked]
  })
}

test "removing is refused if the record has changed since her screen showed it" {
  play(() => {
    household = submitted_renters()
    (rita, first, second) = (household.rita, tenant("2026-05"), never_my_tenant())
    _ = rita.send(recording(household, "1 Oak", first))
    late = removing_record(household, "1 Oak")
    _ = rita.send(recording(household, "1 Oak", second, was: first))
    expect rita.send(late) fails e and e.code == "changed_elsewhere"
    rita.send(removing_record(household, "1 Oak"))
    expect rita.send(late) fails e and e.code == "changed_elsewhere"
    _ = rita.send(recording(household, "1 Oak", first))
    expect rita.send(late) fails e and e.code == "changed_elsewhere"

    // A record follows its home through new dates, but one that's set aside is out of her reach.
    moved = Home { ..oak(), moved_in: entered_as("2023-04") }
    still_there = removing_record(household, "1 Oak")
    correct(household, oak(), moved)
    rita.send(still_there)
    _ = rita.send(recording(household, "1 Oak", second))
    set_aside = removing_record(household, "1 Oak")
    correct(household, moved, let_by("kim@example.com", moved))
    expect rita.send(set_aside) fails e and e.code == "changed_elsewhere"
    expect findings(household)[0].set_aside.map(it => it.response.answer) == [second]
  })
}

test "her record follows the rules for a home's dates and for a note" {
  play(() => {
    household = submitted_renters()
    (answer, reason) = each(
      (tenant("2027-02"), "moved in is in the future"),
      (tenant("2023-03", "2027-02"), "moved out is in the future"),
      (Answer { ..never_my_tenant(), comment: "..." }, "letter or digit"),
    )
    expect household.rita.send(recording(household, "1 Oak", answer)) fails e
      and e.message.contains(reason)
    _ = household.rita.send(recording(household, "1 Oak", tenant("2027-01", "2027-01")))
  })
}

test "only its agent asks or records, for a submitted home with permission, until it's closed" {
  play(() => {
    household = renters()
    Household { id, rita, ann, bo } = household
    drafted = Seen.of(entries_of(ann, id)[0])
    change = Edit<Answer?>.of(none, never_my_tenant())
    on_oak = Server.references.record(id, "ann@example.com", drafted, change)
    about_oak = Server.references.ask(id, "ann@example.com", drafted)
    expect rita.send(on_oak) fails e and e.message.contains("hasn't submitted")
    expect rita.send(about_oak) fails e and e.message.contains("hasn't submitted")
    expect findings(household).is_empty()

    submit(household)
    expect rita.send(recording(household, "3 Fir", never_my_tenant())) fails e
      and e.message.contains("hasn't given permission")
    expect rita.send(asking(household, "3 Fir")) fails e
      and e.message.contains("hasn't given permission")
    overlap = "Overlap, May 2026 – Jun 2026"
    expect rita.send(recording(household, overlap, never_my_tenant())) fails e
      and e.message.contains("rented homes")
    others: [(TestClient, calls.CallErrorKind)] = [
      (ann, :forbidden),
      (bo, :forbidden),
      (invited("sam", :agent).0, :not_found),
      (signed_in("admin"), :not_found),
    ]
    for (other, kind) in others {
      expect other.send(on_oak) fails e and e.kind == kind
      expect other.send(about_oak) fails e and e.kind == kind
      expect other.send(Server.references.list(id)) fails e and e.kind == kind
    }

    rita.send(Server.reviewing.accept(seen_by(rita, id)))
    expect rita.send(on_oak) fails e and e.message.contains("has been accepted")
    expect rita.send(about_oak) fails e and e.message.contains("has been accepted")
  })
}

test "a home with neither of the new fields has no permission, and keeps its contact line" {
  play(() => {
    household = renters()
    older = Home { ..home_at("1 Oak", "2023-03", "2026-06"), landlord: "Lee, lee@example.com" }
    change(household, oak(), older)
    submit(household)
    check = copy findings(household)[0].checks[0]
    expect check.status is :no_permission and check.home.landlord == "Lee, lee@example.com"
  })
}

test "a screen that shows a home as it was can't ask about it or record for it" {
  play(() => {
    household = submitted_renters()
    (late, late_request) =
      (recording(household, "1 Oak", never_my_tenant()), asking(household, "1 Oak"))
    correct(household, oak(), let_by("kim@example.com", oak()))
    expect household.rita.send(late) fails e and e.code == "changed_elsewhere"
    expect household.rita.send(late_request) fails e and e.code == "changed_elsewhere"
  })
}

test "an adult and the agent are each told in their own words of a move in the future" {
  play(() => {
    household = lone_renter()
    Household { id, rita, ann, .. } = household
    (first, last, to_ann, to_rita) = each(
      (
        "2027-03",
        "2027-04",
        "The month that you moved in is in the future.",
        "The month that they moved in is in the future.",
      ),
      (
        "2026-08",
        "2027-03",
        "The month that you moved out is in the future. Say that you still live there.",
        "The month that they moved out is in the future. Say that they're still there.",
      ),
    )
    expect ann.send(Server.my_part.add_home(id, home_at("5 Bay", first, last))) fails e
      and e.message == to_ann
    submit(household)
    expect rita.send(recording(household, "1 Oak", tenant(first, last))) fails e
      and e.message == to_rita
  })
}

// Rita tries to return 1 Oak, ask about it, record for it and remove a record.
fn expect_each_refused(household: Household, reason: Str) {
  Household { id, rita, ann, .. } = household
  (address, seen) = ("ann@example.com", Seen.of(entries_of(ann, id)[0]))
  denial = Edit<Answer?>.of(none, never_my_tenant())
  recorded = Seen.of(Recorded { entry_id: seen.value.id, response: none })
  expect rita.send(Server.references.record(id, address, seen, denial)) fails e
    and e.message == reason
  for call in [
    Server.correcting.return_entry(id, address, seen, "Really?"),
    Server.references.ask(id, address, seen),
    Server.references.remove_record(id, address, recorded),
  ] {
    expect rita.send(call) fails e and e.message == reason
  }
}

test "her calls about a home are refused before it's submitted, and once it's withdrawn" {
  play(() => {
    household = lone_renter()
    expect_each_refused(household, "The household hasn't submitted anything yet.")
    submit(household)
    expect household.rita.send(removing_record(household, "1 Oak")) fails e
      and e.message == "Nothing is recorded for that home."
    household.rita.send(Server.reviewing.withdraw(seen_by(household.rita, household.id)))
    expect_each_refused(household, "This application has been withdrawn, so it can't be changed.")
  })
}

test "a home with only a contact line can be recorded for, but not asked about" {
  play(() => {
    household = renters()
    change(household, oak(), Home { ..oak(), landlord_email: none })
    submit(household)
    expect household.rita.send(asking(household, "1 Oak")) fails e and e.message.contains("email")
    _ = household.rita.send(recording(household, "1 Oak", never_my_tenant()))
  })
}

test "a landlord's answer outlasts a crash, and she can't replace it, remove it or ask again" {
  play(() => {
    household = submitted_renters()
    (rita, said) = (household.rita, tenant("2026-05"))
    answer_by_link(landlords.ask(household, "2 Ash", "max"), said)
    kill()
    start([])
    overwriting = recording(household, "2 Ash", never_my_tenant(), was: each(none, some(said)))
    expect rita.send(overwriting) fails e and e.message.contains("can't be changed")
    expect rita.send(removing_record(household, "2 Ash")) fails e
      and e.message.contains("can't be changed")
    expect rita.send(asking(household, "2 Ash")) fails e and e.message.contains("answered")
    check = copy findings(household)[0].checks[1]
    expect check.response?.answer == said and not check.may_record and check.requests_left is none
  })
}

test "if she removes her record while she corrects it, exactly one of those happens" {
  play(() => {
    household = submitted_renters()
    code = landlords.ask(household, "1 Oak", "lee")
    _ = household.rita.send(recording(household, "1 Oak", tenant("2026-05")))
    removal = removing_record(household, "1 Oak")
    correction = recording(household, "1 Oak", never_my_tenant(), was: tenant("2026-05"))
    simulate(only: [], () => {
      worked = tasks.map_index(3, i => match i {
        0 => household.rita.post_call(removal).status() == 200
        1 => household.rita.post_call(correction).status() == 200
        else =>
          anonymous().post_call(Server.landlord.respond(code, tenant("2020-01"))).status() == 200
      })

      expect worked[0] != worked[1] and not worked[2]
      expect statuses(household)[0] == if worked[0] { Status.no_answer } else { Status.denied }
    })
  })
}

// Old data: a submission from when spaces counted.
fn old_submission_in(city: City) -> Submission {
  Submission { ..submission_of(history_of(Home { ..oak(), city })), ignores_spaces: false }
}

test "a space that had set an answer aside keeps it so, and the answer after it still counts" {
  (denial, confirmation) = (never_my_tenant(), tenant("2023-03", "2026-06"))
  answers_by_key =
    Map.of([(1, denial), (2, confirmation)], ((since, answer)) => ((1, since), answer))
  var rounds: List<Submission> = [old_submission_in("Salem"), old_submission_in("Salem ")]
  (saved, now) = (elm(), Moment.epoch())
  for _ in 0..3 {
    filed = all_homes(saved.adults[0], rounds).map(submitted => {
      answer = answers_by_key.get((submitted.entry_id, submitted.since))
      response = answer.map(it => Response { answer: it, at: now, is_by_phone: false })
      Filed { submitted, reference: Reference { response }, link: none }
    })

    anns = Findings(saved.adults[0], filed, saved, saved.period(), now)
    expect anns.checks.map(it => it.status) == [:confirmed, :not_asked] and anns.backed == 17
    expect anns.set_aside.map(it => (it.home, it.response.answer)) == [(oak(), denial)]
    rounds.push(submission_of(history_of(Home { ..oak(), moved_in: entered_as("2023-04") })))
  }
}
