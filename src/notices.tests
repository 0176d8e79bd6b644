import server/scenarios { anonymous, checkpoint, set_peer, stored_rows, wait }
import ./helpers/accounts { id_of, mailed_code, signed_in }
import ./helpers/households {
  finished_household, Household, new_household, open_elm_street, submitted_household,
}
import ./helpers/steps {
  asking_for, finish_at, finishing, invitee, parts_for, removing, returning, seen_by, terms_for,
}
import ./main { play }
import ./managing
import ./my_part
import ./opening
import ./people
import ./reset
import ./reviewing
import ./roles { Role }
import ./submitting

// Returns who is mailed because of `step`. Each mail has to have `words`, and no entry or note.
fn mailed_by(words: Str, step: fn()) -> List<Text> {
  wait(1m)
  since = checkpoint()
  step()
  wait(1m)
  var recipients = List<Text>()
  for name in ["ann", "bo", "rita"] {
    for sent in since.outgoing_calls("MAIL {name}@example.com") {
      expect sent.contains(words) and sent.contains("Flat 4")
      expect not sent.contains("Elm St") and not sent.contains("Which number?")
      recipients.push(name)
    }
  }

  recipients
}

test "each step is mailed to those whose turn it is" with scenarios {
  play(() => {
    Household { id, rita, ann, bo } = new_household()
    expect mailed_by("needs more", () => _ = rita.send(asking_for(id, 3))) == ["ann", "bo"]
    expect mailed_by("", () => finish_at(ann, id, "Elm St")).is_empty()
    expect mailed_by("/apply/{id}", () => finish_at(bo, id, "Oak St")) == ["ann", "bo"]
    expect mailed_by("", () => bo.send(finishing(bo, id))).is_empty()
    expect mailed_by("/review/{id}", () => bo.send(Server.submitting.submit(id))) == ["rita"]
    expect mailed_by("correction", () => rita.send(returning(rita, id))) == ["ann"]
    expect mailed_by("has changed", () => rita.send(removing(rita, id, 0))) == ["bo"]
    expect mailed_by("withdrawn", () => rita.send(Server.reviewing.withdraw(seen_by(rita, id))))
      == ["bo"]
  })
}

test "the whole household is told of an acceptance" with scenarios {
  play(() => {
    Household { id, rita, .. } = submitted_household()
    accepting = Server.reviewing.accept(seen_by(rita, id))
    expect mailed_by("accepted", () => rita.send(accepting)) == ["ann", "bo"]
    expect rita.send(Server.managing.remind(id, "bo@example.com")) fails e and e.kind is :invalid
  })
}

test "a reminder renews an invitation that has expired" with scenarios {
  play(() => {
    (admin, at_first) = (signed_in("admin"), checkpoint())
    id = admin.send(Server.opening.open(terms_for(), [invitee("ann")]))
    expired = mailed_code("ann", at_first)
    wait(24h * 8)
    expect anonymous().send(Server.reset.set_password(expired, "a-password")) fails _

    since = checkpoint()
    admin.send(Server.managing.remind(id, "ann@example.com"))
    anonymous().send(Server.reset.set_password(mailed_code("ann", since), "a-password"))
  })
}

const promise = "a second email"
const other_advice = "use the invitation that you have, or ask an admin for another"

test "an agent who hasn't chosen a password is pointed to her invitation" with scenarios {
  play(() => {
    (id, rita, _) = open_elm_street(["Ann"])
    signed_in("admin").send(Server.people.invite("Uma", "uma@example.com", :agent))
    wait(1m)
    since = checkpoint()
    for name in ["uma", "di"] {
      rita.send(Server.managing.add_adult(id, invitee(name)))
      wait(1m)
      rita.send(Server.managing.remind(id, "{name}@example.com"))
      wait(1m)
    }

    umas = since.outgoing_calls("MAIL uma@example.com")
    expect umas.size == 2 and umas.all(it => it.contains(other_advice) and not it.contains(promise))
    dis = since.outgoing_calls("MAIL di@example.com")
    expect dis.count(it => it.contains(promise)) == 2
      and dis.count(it => it.contains("/reset#")) == 2
  })
}

test "whatever their role is or becomes, a link is promised just if it comes" with scenarios {
  set_time_limit(2m)
  play(() => {
    admin = signed_in("admin")
    admin.send(Server.people.invite("Uma", "uma@example.com", Role.all[each(0..3)]))
    id = admin.send(Server.opening.open(terms_for(), [invitee("uma")]))
    wait(1m)

    since = checkpoint()
    set_peer("smtp", :down)
    if each(true, false) {
      admin.send(Server.managing.remind(id, "uma@example.com"))
    } else {
      _ = admin.send(Server.opening.open(terms_for("Flat 9"), [invitee("uma")]))
    }

    wait(5s)
    admin.send(Server.people.set_role(id_of(admin, "uma"), each(Role.applicant, Role.agent)))
    set_peer("smtp", :ok)
    wait(15m)
    sent = since.outgoing_calls("MAIL uma@example.com")
    links = sent.count(it => it.contains("/reset#"))
    expect sent.count(it => it.contains(promise)) == links
    expect sent.count(it => it.contains(other_advice)) == 1 - links
  })
}

test "an adult who keeps reopening and finishing doesn't flood a housemate's mailbox"
    with scenarios {
  play(() => {
    Household { id, ann, .. } = finished_household()
    mailed = mailed_by(
      "you can submit",
      () => for _ in 0..20 {
        ann.send(Server.submitting.reopen(id))
        ann.send(finishing(ann, id))
        wait(5s)
      },
    )

    // Each of them has had one already.
    expect mailed == ["ann", "ann", "bo", "bo"]
  })
}

test "tries that fail during an outage don't use up the mail that says they can submit"
    with scenarios {
  play(() => {
    Household { id, ann, bo, .. } = new_household()
    mailed = mailed_by("you can submit", () => {
      set_peer("smtp", :down)
      finish_at(ann, id, "Elm St")
      finish_at(bo, id, "Oak St")
      wait(10m)
      set_peer("smtp", :ok)
      wait(15m)
    })

    expect mailed == ["ann", "bo"]
  })
}

type Press = finish | reopen | submit
type Presses = List<(Bool, Press)> where 2 <= it.size <= 6

// Ann presses if its Bool is true, and otherwise Bo does. Some are refused.
fn press_all(household: Household, presses: Presses) {
  for (is_ann, press) in presses {
    adult = if is_ann { household.ann } else { household.bo }
    reply = adult.post_call(match press {
      :finish => finishing(adult, household.id)
      :reopen => Server.submitting.reopen(household.id)
      :submit => Server.submitting.submit(household.id)
    })

    expect reply.status() is 200 | 400
  }
}

test "whatever the adults keep pressing, only a few mails are queued or sent" (
  presses: Presses,
  is_relay_down: Bool,
) with scenarios {
  set_time_limit(5m)
  play(() => {
    household = finished_household()
    mailed = mailed_by("", () => {
      if is_relay_down { set_peer("smtp", :down, optional: true) }
      for _ in 0..6 {
        press_all(household, presses)
        wait(5s)
      }

      // That's one for each adult, and one for the agent.
      expect stored_rows().count(row => row.value.contains("recipient_id")) <= 3
      set_peer("smtp", :ok)
      wait(15m)
    })

    expect mailed.all(name => mailed.count(it => it == name) <= 3)
  })
}

test "after an outage, nobody is asked to correct an application that has been withdrawn"
    with scenarios {
  play(() => {
    Household { id, rita, .. } = submitted_household()
    mailed = mailed_by("withdrawn", () => {
      set_peer("smtp", :down)
      rita.send(returning(rita, id))
      wait(5m)
      rita.send(Server.reviewing.withdraw(seen_by(rita, id)))
      set_peer("smtp", :ok)
      wait(15m)
    })

    expect mailed == ["ann", "bo"]
  })
}

type Event =
  | reopening
  | finishing_again
  | submission
  | more_years
  | newcomer
  | reminder
  | return_entry
  | acceptance
  | withdrawal

type Events = List<Event> where 2 <= it.size <= 6

// Some of these are refused too.
fn cause(household: Household, event: Event) {
  Household { id, rita, .. } = household
  _ = match event {
    :reopening => return press_all(household, [(true, :reopen), (false, :reopen)])
    :finishing_again =>
      return press_all(household, [(true, :reopen), (true, :finish), (false, :finish)])
    :submission => household.ann.post_call(Server.submitting.submit(id))
    :more_years => rita.post_call(asking_for(id, 3))
    :newcomer => rita.post_call(Server.managing.add_adult(id, invitee("Cy")))
    :reminder => rita.post_call(Server.managing.remind(id, "ann@example.com"))
    :return_entry if parts_for(rita, id).is_empty() => return
    :return_entry => rita.post_call(returning(rita, id))
    :acceptance => rita.post_call(Server.reviewing.accept(seen_by(rita, id)))
    :withdrawal => rita.post_call(Server.reviewing.withdraw(seen_by(rita, id)))
  }
}

test "a mail that was delayed agrees with the screen that it links to" (events: Events)
    with scenarios {
  set_time_limit(5m)
  play(() => {
    household = finished_household()
    wait(1m)
    since = checkpoint()
    set_peer("smtp", :down, optional: true)
    for event in events { cause(household, event) }
    set_peer("smtp", :ok)
    wait(15m)

    anns = household.ann.send(Server.my_part.get(household.id))
    stage = anns.overview.stage
    for sent in since.outgoing_calls("MAIL ann@example.com") {
      expect stage != :submitted and sent.contains("was {stage.name}") == stage.is_closed()
      if sent.contains("Your agent") or sent.contains("finish again") { expect anns.may_change }
      if sent.contains("you can submit") { expect anns.overview.adults.all(it => it.has_finished) }
    }

    expect since.outgoing_calls("MAIL rita@example.com").is_empty() == (stage != :submitted)
  })
}
