// A landlord's link: what it opens, how he answers by it, and when it ends.
import tasks
import server/scenarios { anonymous, checkpoint, stored_rows, wait }
import ../share/entries { Home }
import ../share/samples { never_my_tenant, tenant }
import ./helpers/accounts { id_of, signed_in }
import ./helpers/homes { ash, let_by, oak }
import ./helpers/households { change, correct, Household, renters, submit, submitted_renters }
import ./helpers/landlords {
  answer_by_link, ask, asking, findings, opens, recording, reply_to, sent_to_adults, statuses,
}
import ./helpers/steps { invitee, removing, returning, seen_by }
import ./main { play }
import ./managing
import ./people
import ./reviewing

with scenarios

test "the landlord's mail names only the agent, and his link only one home" {
  play(() => {
    (household, since) = (submitted_renters(), checkpoint())
    code = ask(household, "1 Oak", "lee")
    expect statuses(household) == [:waiting, :not_asked, :no_permission]
    [sent] = since.outgoing_calls("MAIL lee@example.com") else panic("he gets one")
    expect sent.contains("rita")
    for secret in ["Ann", "Bo", "1 Oak", "Salem", "4 Elm St", household.id] {
      expect not sent.contains(secret)
    }

    expect reply_to(code) == `200 {"agent":"rita","adult":"Ann","street":"1 Oak","city":"Salem"}`
    expect not opens("") and not opens(access.hash_of(code))
    expect stored_rows().all(row => not row.value.contains(code))
  })
}

test "two landlords confirm two homes, and only the agent hears of it" {
  play(() => {
    household = submitted_renters()
    wait(1m)
    (at_first, since) = (sent_to_adults(household), checkpoint())
    code = ask(household, "1 Oak", "lee")
    expect answer_by_link(code, tenant("2023-04", "2027-06")) fails e
      and e.message.contains("future")
    expect answer_by_link(code, Answer { ..never_my_tenant(), comment: "?" }) fails e
      and e.message.contains("letter or digit")
    expect opens(code)

    answer_by_link(code, Answer { ..tenant("2023-04", "2026-06"), comment: "Quiet and tidy." })
    expect statuses(household) == [:confirmed, :not_asked, :no_permission] and not opens(code)
    expect findings(household).map(it => it.backed) == [17, 0]
    wait(1m)
    [sent] = since.outgoing_calls("MAIL rita@example.com") else panic("she gets one")
    expect sent.contains("A landlord has answered") and sent.contains("/review/{household.id}")
    for secret in ["Quiet", "Confirmed", "1 Oak", "2023", "lee"] {
      expect not sent.body.contains(secret)
    }

    answer_by_link(ask(household, "2 Ash", "max"), tenant("2026-05"))
    expect statuses(household) == [:confirmed, :confirmed, :no_permission]
    expect findings(household).map(it => it.backed) == [24, 0]
    wait(1m)
    expect sent_to_adults(household) == at_first
    for name in ["ann", "bo"] {
      expect since.outgoing_calls("MAIL {name}@example.com").is_empty()
    }
  })
}

test "if a link is used twice while she records, exactly one answer is saved" {
  play(() => {
    simulate(only: [], () => {
      household = submitted_renters()
      code = ask(household, "1 Oak", "lee")
      said = [tenant("2023-03"), tenant("2020-01"), never_my_tenant()]
      by_phone = recording(household, "1 Oak", said[2])
      replies = tasks.map_index(3, i => match i {
        2 => household.rita.post_call(by_phone).status()
        else => anonymous().post_call(Server.landlord.respond(code, said[i])).status()
      })

      expect replies.count(status => status == 200) == 1
      expect findings(household)[0].checks[0].response?.answer
        == replies.find(200).map(i => said[i])
    })
  })
}

test "she asks three times in a round, and only the last link works, for 14 days" {
  play(() => {
    household = submitted_renters()
    codes = List.filled_by(3, _ => ask(household, "1 Oak", "lee"))
    expect household.rita.send(asking(household, "1 Oak")) fails e and e.message.contains("3 times")
    expect codes.map(code => opens(code)) == [false, false, true]
    expect findings(household)[0].checks.map(it => it.requests_left) == [0, 3]

    wait(24h * 13)
    expect opens(codes[2]) and opens(ask(household, "2 Ash", "max"))
    wait(24h - 1m)
    expect opens(codes[2]) and statuses(household) == [:waiting, :waiting, :no_permission]
    wait(1m)
    expect not opens(codes[2]) and statuses(household) == [:no_answer, :waiting, :no_permission]
    expect household.rita.send(asking(household, "1 Oak")) fails e and e.message.contains("3 times")

    correct(household, oak(), Home { ..oak(), moved_in: ash().moved_in })
    expect statuses(household) == [:no_answer, :waiting, :no_permission]
    expect opens(ask(household, "1 Oak", "lee")) and not opens(codes[2])
  })
}

test "her record ends the link, and an answered home can't be asked about" {
  play(() => {
    household = submitted_renters()
    code = ask(household, "1 Oak", "lee")
    _ = household.rita.send(recording(household, "1 Oak", never_my_tenant()))
    expect not opens(code)
    expect household.rita.send(asking(household, "1 Oak")) fails e
      and e.message.contains("answered")
  })
}

test "an adult's address can't be asked, and a link ends for good if its address joins" {
  play(() => {
    household = renters()
    Household { id, rita, .. } = household
    change(household, ash(), let_by(each("BO@example.com", "ann@example.com"), ash()))
    submit(household)
    wait(1m)
    since = checkpoint()
    expect rita.send(asking(household, "2 Ash")) fails e
      and e.message.contains("belongs to an adult")
    wait(1m)
    expect since.outgoing_calls("MAIL").is_empty()

    code = ask(household, "1 Oak", "lee")
    expect since.outgoing_calls("MAIL").size == 1
    rita.send(returning(rita, id))
    rita.send(Server.managing.add_adult(id, invitee("Cy")))
    expect opens(code)
    rita.send(Server.managing.add_adult(id, invitee("LEE")))
    expect not opens(code) and statuses(household)[0] is :no_answer
    rita.send(removing(rita, id, 3))
    expect not opens(code) and opens(ask(household, "1 Oak", "lee"))
  })
}

test "a link is suspended while the agent is unavailable, and ends when she closes it" {
  play(() => {
    var household = submitted_renters()
    (code, admin) = (ask(household, "1 Oak", "lee"), signed_in("admin"))
    ritas_id = id_of(admin, "rita")
    admin.send(Server.people.set_role(ritas_id, :applicant))
    expect not opens(code)
    admin.send(Server.people.set_role(ritas_id, :agent))
    expect opens(code)
    admin.send(Server.people.set_disabled(ritas_id, true))
    expect not opens(code)
    expect answer_by_link(code, never_my_tenant()) fails e and e.kind is :not_found
    admin.send(Server.people.set_disabled(ritas_id, false))
    expect opens(code)
    household.rita = signed_in("rita")

    seen = seen_by(household.rita, household.id)
    closings = [Server.reviewing.accept(seen), Server.reviewing.withdraw(seen)]
    household.rita.send(closings[each(0, 1)])
    expect not opens(code) and statuses(household)[0] is :no_answer
  })
}
