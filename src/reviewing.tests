import server/scenarios { TestClient }
import ./helpers/accounts { id_of, invited, signed_in }
import ./helpers/households { finished_household, Household, new_household, submitted_household }
import ./helpers/steps {
  finish_at, invitee, parts_for, questions_for, seen_by, stage_for, terms_for,
}
import ./main { play }
import ./my_part
import ./opening
import ./people
import ./submitting

test "the agent can read and accept an application only once it's submitted" with scenarios {
  play(() => {
    Household { id, rita, ann, .. } = finished_household()
    expect parts_for(rita, id).is_empty()
    expect rita.send(Server.reviewing.accept(seen_by(rita, id))) fails e
      and e.message.contains("once they submit")

    ann.send(Server.submitting.submit(id))
    expect parts_for(rita, id).map(part => "{part.name}: {part.entries[0].title()}")
      == ["Ann: Elm St", "Bo: Oak St"]
    rita.send(Server.reviewing.accept(seen_by(rita, id)))
    expect stage_for(ann, id) is :accepted
    expect rita.send(Server.reviewing.withdraw(seen_by(rita, id))) fails e
      and e.message.contains("has been accepted")
  })
}

test "nobody but its agent can read or decide on an application" with scenarios {
  play(() => {
    Household { id, rita, ann, .. } = submitted_household()
    seen = seen_by(rita, id)
    admin = signed_in("admin")
    admin.send(Server.people.set_role(id_of(admin, "rita"), :applicant))
    others: [(TestClient, calls.CallErrorKind)] = [
      (ann, :forbidden),
      (invited("sam", :agent).0, :not_found),
      (admin, :not_found),
      (rita, :not_found),
    ]
    for (other, kind) in others {
      expect other.send(Server.reviewing.get(id)) fails e and e.kind == kind
      expect other.send(Server.reviewing.accept(seen)) fails e and e.kind == kind
      expect other.send(Server.reviewing.withdraw(seen)) fails e and e.kind == kind
    }
  })
}

test "an admin who is applying is only a housemate" with scenarios {
  play(() => {
    ((rita, _), admin) = (invited("rita", :agent), signed_in("admin"))
    id = rita.send(Server.opening.open(terms_for(), [invitee("admin")]))
    finish_at(admin, id, "Elm St")
    admin.send(Server.submitting.submit(id))
    expect admin.send(Server.reviewing.get(id)) fails e and e.kind is :forbidden
    expect admin.send(Server.reviewing.accept(seen_by(rita, id))) fails e and e.kind is :forbidden
  })
}

test "withdrawing closes an application, and doesn't show its drafts" with scenarios {
  play(() => {
    Household { id, rita, ann, .. } = finished_household()
    rita.send(Server.reviewing.withdraw(seen_by(rita, id)))
    expect ann.send(Server.submitting.submit(id)) fails e and e.message.contains("withdrawn")
    expect parts_for(rita, id).is_empty()
  })
}

test "an explanation that its adult no longer sees isn't sent to the agent" with scenarios {
  play(() => {
    Household { id, rita, ann, bo } = new_household()
    ann.send(Server.my_part.explain(id, questions_for(ann, id)[0], "I'd rather not say."))
    finish_at(ann, id, "Elm St")
    finish_at(bo, id, "Oak St")
    ann.send(Server.submitting.submit(id))
    expect parts_for(rita, id)[0].entries.map(entry => entry.title()) == ["Elm St"]
  })
}
