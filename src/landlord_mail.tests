// A landlord's mail: how it's sent, and what the agent is shown if it doesn't go through.
import error
import tasks
import test_tabs { css }
import server/saved_state
import server/scenarios {
  Behavior, Checkpoint, PeerResponse, checkpoint, kill, run_command, set_peer, set_peer_behavior,
  start, wait,
}
import ../share/answers { Status }
import ../share/entries { Home }
import ../share/samples { entered_as, never_my_tenant }
import ./helpers/accounts { id_of, signed_in, subjects_for }
import ./helpers/homes { let_by, oak, oak_until }
import ./helpers/households {
  change, correct, Household, lone_renter, submit, submitted_renters, submitted_with_owner,
}
import ./helpers/landlords {
  ask, asking, codes_for, findings, opens, recording, removing_record, sent_to_adults, statuses,
}
import ./helpers/steps { finishing, invitee, removing, replying, returning, seen_by }
import ./main { play, play_with }
import ./managing
import ./people
import ./reviewing

with scenarios, test_tabs

fn labels(household: Household) -> List<Text> { statuses(household).map(it => Text(it.label)) }

// Their mail has all gone, so the relay's troubles are only the landlords'.
fn ready_to_ask() -> Household {
  household = submitted_with_owner()
  wait(1m)
  household
}

test "a refused mail is Not delivered until she asks again, and one that's put off is Waiting" {
  set_time_limit(2m)
  play(() => {
    household = ready_to_ask()
    (at_first, since) = (sent_to_adults(household), checkpoint())
    set_peer_behavior("smtp", Behavior { response: :status(550), path: "lee@example.com" })
    set_peer_behavior("smtp", Behavior { response: :status(451), path: "max@example.com" })
    for street in ["1 Oak", "2 Ash"] { household.rita.send(asking(household, street)) }
    wait(1h)
    expect labels(household) == ["Not delivered", "Waiting"]
    expect findings(household)[0].checks.map(it => it.requests_left) == [2, 2]
    set_peer("smtp", :ok)
    wait(15m)
    expect codes_for("max", since).map(code => opens(code)) == [true]
    expect since.outgoing_calls("MAIL").size == 1 and sent_to_adults(household) == at_first

    kill()
    start([])
    wait(24h * 15)
    expect labels(household) == ["Not delivered", "No answer"]
    expect opens(ask(household, "1 Oak", "lee")) and labels(household)[0] == "Waiting"
  })
}

test "her open screen and her printout say so" {
  set_time_limit(2m)
  play(() => {
    household = ready_to_ask()
    tab = household.rita.open_tab("/review/{household.id}")
    set_peer("smtp", :status(550))
    tab.click("Ask by email about 1 Oak for Ann")
    wait(15s)
    for is_printing in [true, false] {
      tab.set_printing(is_printing)
      expect tab.texts(css("[aria-label='Landlord of 1 Oak'] p"))
        == ["Not delivered · Asked on Jan 8, 2027"]
    }
  })
}

test "a mail outlasts two days without a relay, and is Not delivered after four" {
  set_time_limit(2m)
  play(() => {
    (household, since, days) = (ready_to_ask(), checkpoint(), each(2, 4))
    set_peer("smtp", :down)
    household.rita.send(asking(household, "1 Oak"))
    for day in 1..=days {
      wait(24h)
      if day < 3 { expect labels(household)[0] == "Waiting" }
    }

    set_peer("smtp", :ok)
    wait(1h)
    expect labels(household)[0] == if days == 2 { "Waiting" } else { "Not delivered" }
    expect codes_for("lee", since).map(code => opens(code)) == if days == 2 { [true] } else { [] }
  })
}

table Trouble | response: PeerResponse {
  refusing    | :status(550)
  blocking    | :status(554)
  deferring   | :status(451)
  down        | :down
  hanging     | :stall
  hanging_up  | :drop
}

test "whatever goes wrong with the relay, a home is Waiting only if its link is still to come" {
  set_time_limit(5m)
  (trouble, lasts, has_restart) =
    (Trouble.all[each(0..6)], each(24h * 2, 24h * 4), each(false, true))
  play(() => {
    household = ready_to_ask()
    set_peer("smtp", trouble.response)
    household.rita.send(asking(household, "1 Oak"))
    wait(24h, jumps: 20)
    if has_restart {
      kill()
      start([])
    }

    wait(lasts - 24h, jumps: 20)
    (shown, since) = (copy labels(household)[0], checkpoint())
    set_peer("smtp", :ok)
    wait(1h)
    is_lost = trouble is :refusing or lasts > 24h * 3
    expect codes_for("lee", since).map(code => opens(code)) == if is_lost { [] } else { [true] }
    expect [shown, copy labels(household)[0]].all(
      it => it == if is_lost { "Not delivered" } else { "Waiting" }
    )
  })
}

test "it's still Not delivered once his address has joined the household, or she has accepted" {
  play(() => {
    household = ready_to_ask()
    Household { id, rita, ann, .. } = household
    set_peer("smtp", :status(550))
    rita.send(asking(household, "1 Oak"))
    wait(5s)
    set_peer("smtp", :ok)
    rita.send(returning(rita, id))
    rita.send(Server.managing.add_adult(id, invitee("Lee")))
    rita.send(removing(rita, id, 2))
    ann.send(replying(ann, id, "It's right."))
    submit(household)
    rita.send(Server.reviewing.accept(seen_by(rita, id)))
    expect statuses(household) == [:not_delivered, :not_asked]
  })
}

// How 1 Oak stands, and how often she may still ask about it.
fn oak_check(household: Household) -> (Status, Int?) {
  check = copy findings(household)[0].checks[0]
  (check.status, check.requests_left)
}

test "Not delivered outlasts a record that's removed and new dates, but not a new email" {
  set_time_limit(2m)
  play(() => {
    household = lone_renter()
    submit(household)
    rita = household.rita
    set_peer_behavior("smtp", Behavior { response: :status(550), path: "lee@example.com" })
    for _ in 0..3 {
      rita.send(asking(household, "1 Oak"))
      wait(5s)
    }

    expect rita.send(asking(household, "1 Oak")) fails e
      and e.message == "You've asked about that home 3 times since it was submitted."
    _ = rita.send(recording(household, "1 Oak", never_my_tenant()))
    expect rita.send(asking(household, "1 Oak")) fails e
      and e.message == "That home has already been answered for."
    rita.send(removing_record(household, "1 Oak"))
    expect oak_check(household) == (Status.not_delivered, some(0))

    moved = Home { ..oak_until("2026-04"), moved_in: entered_as("2023-04") }
    correct(household, oak_until("2026-04"), moved)
    expect oak_check(household) == (Status.not_delivered, some(3))
    correct(household, moved, let_by("kim@example.com", moved))
    expect oak_check(household) == (Status.not_asked, some(3))
  })
}

test "mail that was put off comes after a restart, and a space is still no answer" {
  set_time_limit(2m)
  play(() => {
    household = lone_renter()
    Household { id, rita, ann, .. } = household
    submit(household)
    wait(1m)
    since = checkpoint()
    set_peer("smtp", :status(451))
    rita.send(asking(household, "2 Ash"))
    rita.send(returning(rita, id))
    change(household, oak_until("2026-04"), Home { ..oak_until("2026-04"), city: "Salem " })
    wait(5s)
    kill()
    set_peer("smtp", :ok)
    start([])
    wait(15m)
    check = copy findings(household)[0].checks[1]
    expect check.status is :waiting and check.requests_left == 2
    expect codes_for("max", since).map(code => opens(code)) == [true]
    expect subjects_for("ann", since) == ["Your agent has asked for a correction."]
    expect ann.send(finishing(ann, id)) fails e and e.message.contains("or reply first")
  })
}

// The sender and the subject of each mail that they've been sent.
fn envelopes_for(name: Str, since: Checkpoint) -> List<(Text, Text)> {
  since.outgoing_calls("MAIL {name}@example.com")
    .map(sent => (sent.header("From"), sent.header("Subject")))
}

test "a landlord's mail and a notice are from Without Gaps, and an invitation has no name" {
  play(() => {
    since = checkpoint()
    household = lone_renter()
    submit(household)
    _ = ask(household, "2 Ash", "max")
    household.rita.send(returning(household.rita, household.id))
    wait(1m)
    named = "Without Gaps <app@example.com>"
    expect envelopes_for("max", since) == [(named, "Please confirm a tenancy")]
    expect envelopes_for("ann", since).last() == (named, "Your agent has asked for a correction")
    expect envelopes_for("ann", since)
      .has(("app@example.com", "Choose your password for Without Gaps"))
  })
}

test "a refusal is noticed even if the server crashes or its disk fails" {
  set_time_limit(2m)
  play(() => {
    household = ready_to_ask()
    set_peer("smtp", :status(550))
    (same_call, request) =
      (household.rita.with_header("idempotency-key", "k1"), asking(household, "1 Oak"))
    simulate(() => {
      _ = same_call.post_call(request)
      wait(5s)
    })

    same_call.send(request)
    wait(1h)
    check = copy findings(household)[0].checks[0]
    expect check.status is :not_delivered and check.requests_left == 2
  })
}

// Old data: this gives up Lee's letter and saves nothing about it, as an earlier release did.
fn give_up_on_lee(_program: Str) -> u8 {
  {
    with saved_state.Store = database.open(state.store_options) {
      _ = tasks.within(1m, () => Letters {}.run_calls(database, :exact, job => {
        refusal = error.other("no")
        fail if LinkKey(job.value.key).address == "lee@example.com" {
          jobs.give_up(refusal)
        } else {
          refusal
        }
      }))
    }
  } catch _ {
    return 1
  }

  0
}

test "a mail that an earlier release gave up is Not delivered, and one that it was still trying comes" {
  play_with(give_up_on_lee, () => {
    (household, since) = (ready_to_ask(), checkpoint())
    set_peer("smtp", :down)
    for street in ["1 Oak", "2 Ash"] { household.rita.send(asking(household, street)) }
    wait(1s)
    kill()
    expect run_command("", program: "earlier").exit_code == 0
    set_peer("smtp", :ok)
    start([])
    wait(15m)
    expect labels(household) == ["Not delivered", "Waiting"]
    expect codes_for("lee", since).is_empty() and codes_for("max", since).size == 1
  })
}

test "a request counts once and its link comes, even if the server crashes or the relay fails" {
  play(() => {
    (household, since) = (submitted_renters(), checkpoint())
    (same_call, request) =
      (household.rita.with_header("idempotency-key", "k1"), asking(household, "1 Oak"))
    simulate(() => {
      _ = same_call.post_call(request)
      wait(5s)
    })

    same_call.send(request)
    wait(1h)
    expect findings(household)[0].checks[0].requests_left == 2
    expect opens(codes_for("lee", since).last() else "")
  })
}

test "a mail that has had to wait is dropped once its link has ended" {
  play(() => {
    (household, since) = (submitted_renters(), checkpoint())
    set_peer("smtp", :down)
    for street in ["1 Oak", "2 Ash", "2 Ash"] { household.rita.send(asking(household, street)) }
    correct(household, oak(), Home { ..oak(), may_contact: false })
    set_peer("smtp", :ok)
    wait(1h)
    expect codes_for("lee", since).is_empty()
    expect codes_for("max", since).map(code => opens(code)) == [true]
  })
}

test "a mail that has had to wait is held while the agent is unavailable" {
  play(() => {
    (household, admin, since) = (submitted_renters(), signed_in("admin"), checkpoint())
    set_peer("smtp", :down)
    household.rita.send(asking(household, "1 Oak"))
    admin.send(Server.people.set_disabled(id_of(admin, "rita"), true))
    set_peer("smtp", :ok)
    wait(24h * 5)
    expect codes_for("lee", since).is_empty()
    admin.send(Server.people.set_disabled(id_of(admin, "rita"), false))
    wait(15m)
    expect codes_for("lee", since).map(code => opens(code)) == [true]
  })
}

test "a letter is saved just as earlier releases queued it" {
  queued = `{"key":["flat","lee@example.com","ann",7],"round":2,"number":3}`
  letter = json.decode_saved<Letter>(queued)
  expect LinkKey(letter.key)
    == LinkKey { application_id: "flat", address: "lee@example.com", adult_id: "ann", entry_id: 7 }
  expect letter.request.value == RequestId { round: 2, number: 3 }
  expect json.encode(letter) == queued
}
