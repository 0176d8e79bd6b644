// Each of these plays a scene twice, changing only a secret, and fails if any route then sends an
// outsider something different.
import calls { Edit, Seen }
import server/scenarios { Behavior, TestClient, anonymous, set_peer_behavior, wait }
import server/two_worlds
import ../share/samples { home_at, never_my_tenant, tenant }
import ./correcting
import ./helpers/accounts { signed_in }
import ./helpers/households { Household, new_household, submitted_household, submitted_renters }
import ./helpers/landlords { ask, asking, recording }
import ./helpers/steps {
  entries_of, finish_at, finishing, invitee, questions_for, replying, returning,
}
import ./main { play }
import ./managing
import ./opening { Invitee }
import ./submitting

// The test can't make up working arguments for these calls, so an outsider sends them in the scene.
fn use_own_part(adult: TestClient, id: Str) {
  (first, second) = (home_at("Oak St", "2026-01"), home_at("Oak St", "2026-02"))
  adult.send(Server.my_part.add_home(id, first))
  _ = adult.send(Server.my_part.change_home(id, 1, Edit.of(first, second)))
  adult.send(Server.my_part.explain(id, questions_for(adult, id)[0], "Away"))
  _ = adult.send(Server.my_part.change_explanation(id, 2, Edit.of("Away", "Abroad")))
  adult.send(Server.my_part.remove(id, Seen.of(entries_of(adult, id)[0])))
  finish_at(adult, id, "Oak St")
}

test "nobody else can tell that an adult has entered anything" with scenarios {
  set_time_limit(5m)
  two_worlds.run(play, worlds => {
    Household { id, rita, ann, bo } = new_household()
    _ = worlds.secretly(owner: ann, outsiders: [copy bo, rita, signed_in("admin")], () => {
      ann.post_call(Server.my_part.add_home(id, home_at("Elm St", "2020-01")))
    })

    use_own_part(bo, id)
    expect bo.send(Server.submitting.submit(id)) fails _
  })
}

test "the adult who submits can't tell what a housemate entered" with scenarios {
  set_time_limit(5m)
  two_worlds.run(play, worlds => {
    Household { id, ann, bo, .. } = new_household()
    _ = worlds.secretly_either(
      owner: ann,
      outsiders: [copy bo, signed_in("admin")],
      () => ann.post_call(Server.my_part.add_home(id, home_at("Elm St", "2020-01"))),
      () => ann.post_call(Server.my_part.explain(id, questions_for(ann, id)[0], "In a shelter")),
    )

    ann.send(finishing(ann, id))
    use_own_part(bo, id)
    bo.send(Server.submitting.submit(id))
  })
}

test "a housemate can't tell what the agent's note says" with scenarios {
  set_time_limit(5m)
  two_worlds.run(play, worlds => {
    Household { id, rita, ann, bo } = submitted_household()
    _ = worlds.secretly_either(
      owner: ann,
      outsiders: [copy bo],
      () => rita.post_call(returning(rita, id, "Were you evicted?")),
      () => rita.post_call(returning(rita, id, "Which number?")),
    )

    bos_entry = Seen.of(entries_of(bo, id)[0])
    rita.send(Server.correcting.return_entry(id, "bo@example.com", bos_entry, "Which floor?"))
    bo.send(replying(bo, id, "The first."))
  })
}

// The proofs count an application's own row as known, and the addresses are in that.
test "an adult can't tell what a housemate's email address is" with scenarios {
  set_time_limit(5m)
  two_worlds.run(play, worlds => {
    Household { id, rita, bo, .. } = new_household()
    elsewhere = Invitee { ..invitee("Cy"), email: invitee("cz").email }
    _ = worlds.secretly_either(
      owner: rita,
      outsiders: [copy bo],
      () => rita.post_call(Server.managing.add_adult(id, invitee("Cy"))),
      () => rita.post_call(Server.managing.add_adult(id, elsewhere)),
    )

    use_own_part(bo, id)
  })
}

test "only the agent can tell that a landlord was asked, or that she has recorded an answer"
    with scenarios {
  set_time_limit(5m)
  is_by_phone = each(false, true)
  two_worlds.run(play, worlds => {
    household = submitted_renters()
    Household { rita, ann, bo, .. } = household
    (request, record) =
      (asking(household, "1 Oak"), recording(household, "1 Oak", never_my_tenant()))
    _ = worlds.secretly(owner: rita, outsiders: [ann, bo, signed_in("admin"), anonymous()], () => {
      if is_by_phone { rita.post_call(record) } else { rita.post_call(request) }
    })
  })
}

test "only the agent can tell that a landlord's mail was refused" with scenarios {
  set_time_limit(5m)
  two_worlds.run(play, worlds => {
    household = submitted_renters()
    Household { rita, ann, bo, .. } = household
    refusing = Behavior { response: :status(550), path: "lee@example.com" }
    set_peer_behavior("smtp", refusing, optional: true)
    _ = worlds.secretly_either(
      owner: rita,
      outsiders: [ann, bo],
      () => rita.post_call(asking(household, "1 Oak")),
      () => rita.post_call(asking(household, "2 Ash")),
    )

    wait(5s)
  })
}

test "only the agent can tell what a landlord answered" with scenarios {
  set_time_limit(5m)
  two_worlds.run(play, worlds => {
    household = submitted_renters()
    (lees, maxs) = (ask(household, "1 Oak", "lee"), ask(household, "2 Ash", "max"))
    max = anonymous()
    _ = worlds.secretly_either(
      owner: household.rita,
      outsiders: [copy household.ann, copy household.bo, copy max],
      () => anonymous().post_call(Server.landlord.respond(lees, never_my_tenant())),
      () => anonymous().post_call(Server.landlord.respond(lees, tenant("2023-03", "2026-06"))),
    )

    _ = max.send(Server.landlord.inquiry(maxs))
    max.send(Server.landlord.respond(maxs, tenant("2026-05")))
  })
}
