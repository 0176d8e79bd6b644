import server/scenarios { TestClient }
import ./helpers/accounts { invited }
import ./helpers/households { finished_household, Household, submitted_household }
import ./helpers/steps {
  asking_for, entries_of, finish_at, finishing, invitee, parts_for, questions_for, removing,
  returning,
}
import ./main { play }
import ./submitting

test "asking for more years reopens everyone's part, and asks about the new months" with scenarios {
  play(() => {
    Household { id, rita, ann, .. } = finished_household()
    _ = rita.send(asking_for(id, 4))
    expect rita.send(Server.reviewing.get(id)).contacts.all(adult => not adult.has_finished)
    expect questions_for(ann, id).map(it => it.title()) == ["Gap, Apr 2023 – Dec 2023"]
  })
}

test "asking for fewer years leaves everyone finished" with scenarios {
  play(() => {
    Household { id, rita, ann, .. } = finished_household()
    _ = rita.send(asking_for(id, 1))
    ann.send(Server.submitting.submit(id))
  })
}

test "an adult who is removed loses the application and their draft" with scenarios {
  play(() => {
    Household { id, rita, bo, .. } = finished_household()
    rita.send(removing(rita, id, 1))
    expect entries_of(bo, id) fails e and e.kind is :not_found
    expect rita.send(removing(rita, id, 0)) fails e and e.message.contains("needs an adult")
    rita.send(Server.managing.add_adult(id, invitee("Bo")))
    expect entries_of(bo, id).is_empty()
  })
}

test "an adult who is added after a return has to finish before the agent sees their part"
    with scenarios {
  play(() => {
    Household { id, rita, bo, .. } = submitted_household()
    (cy, _) = invited("cy")
    rita.send(returning(rita, id))
    rita.send(removing(rita, id, 0))
    rita.send(Server.managing.add_adult(id, invitee("Cy")))
    bo.send(finishing(bo, id))
    expect bo.send(Server.submitting.submit(id)) fails e and e.message == "Cy hasn't finished yet."
    finish_at(cy, id, "Fir St")
    expect parts_for(rita, id).map(part => part.name) == ["Bo"]
    bo.send(Server.submitting.submit(id))
    expect parts_for(rita, id).map(part => part.name) == ["Bo", "Cy"]
    expect parts_for(rita, id)[1].revisions.map(it => it.title()) == ["Fir St"]
  })
}

test "an adult who is removed and added again can't be sent an entry of their erased draft"
    with scenarios {
  play(() => {
    Household { id, rita, ann, .. } = submitted_household()
    about_elm_st = returning(rita, id)
    rita.send(about_elm_st)
    rita.send(removing(rita, id, 0))
    rita.send(Server.managing.add_adult(id, invitee("Ann")))
    finish_at(ann, id, "Fir St")
    expect rita.send(about_elm_st) fails e and e.message == "Ann hasn't submitted anything yet."
    expect parts_for(rita, id).map(part => part.name) == ["Bo"]
  })
}

test "only its agent changes an application, and not once it's submitted" with scenarios {
  play(() => {
    Household { id, rita, ann, .. } = submitted_household()
    callers: [(TestClient, calls.CallErrorKind)] = [
      (copy rita, :invalid),
      (ann, :forbidden),
      (invited("sam", :agent).0, :not_found),
    ]
    for (caller, kind) in callers {
      expect caller.send(asking_for(id, 4)) fails e and e.kind == kind
      expect caller.send(removing(rita, id, 0)) fails e and e.kind == kind
      expect caller.send(Server.managing.add_adult(id, invitee("Cy"))) fails e and e.kind == kind
    }
  })
}
