import server/scenarios { kill, start, wait }
import ./account
import ./applications
import ./helpers/accounts { invited, signed_in }
import ./helpers/households { Household, new_household }
import ./helpers/steps { invitee, terms_for }
import ./main { play }
import ./people

test "an application is listed for its agent and its adults, and for nobody else" with scenarios {
  play(() => {
    Household { id, rita, ann, .. } = new_household()
    expect rita.send(Server.applications.list(:agent)).map(it => it.id) == [id]
    listed = copy ann.send(Server.applications.list(:household))[0]
    expect listed.agent == "rita" and listed.stage is :open
    expect listed.adults.map(it => "{it.name} {it.is_me}") == ["Ann true", "Bo false"]
    for other in [ann, signed_in("admin"), invited("sam", :agent).0] {
      expect other.send(Server.applications.list(:agent)).is_empty()
    }
  })
}

test "the required months stay the same as time passes" with scenarios {
  play(() => {
    _ = new_household()
    wait(24h * 45)
    listed = signed_in("ann").send(Server.applications.list(:household))
    expect listed[0].period.label() == "Apr 2025 – Mar 2027"
  })
}

test "someone who already has an account keeps it for a second application" with scenarios {
  play(() => {
    Household { rita, ann, .. } = new_household()
    _ = rita.send(Server.opening.open(terms_for("Flat 9"), [invitee("ANN")]))
    expect ann.send(Server.applications.list(:household)).map(it => Text(it.terms.property))
      == ["Flat 9", "Flat 4"]
    expect ann.send(Server.account.my_name()) == "Ann"
  })
}

test "a household has 1 to 12 different adults, and the agent isn't one" with scenarios {
  play(() => {
    (rita, _) = invited("rita", :agent)
    mistakes: [(List<Invitee>, Str)] = [
      ([], "at least one adult"),
      ([invitee("ann"), invitee("Ann")], "used twice"),
      ([invitee("ann"), invitee("Rita")], "your own application"),
      (List.filled_by(13, i => invitee("adult{i}")), "up to 12 adults"),
    ]

    for (adults, reason) in mistakes {
      expect rita.send(Server.opening.open(terms_for(), adults)) fails e
        and e.message.contains(reason)
    }

    expect rita.send(Server.applications.list(:agent)).is_empty()
    expect signed_in("admin").send(Server.people.list()).size == 2
  })
}

test "an applicant can't open an application" with scenarios {
  play(() => {
    (ann, _) = invited("ann")
    expect ann.send(Server.opening.open(terms_for(), [invitee("bo")])) fails e
      and e.kind is :forbidden
  })
}

test "an application is opened once, even if it's sent again after a crash" with scenarios {
  play(() => {
    (rita, _) = invited("rita", :agent)
    same_call = rita.with_header("idempotency-key", "k1")
    id = same_call.send(Server.opening.open(terms_for(), [invitee("ann")]))
    kill()
    start([])
    expect same_call.send(Server.opening.open(terms_for(), [invitee("ann")])) == id
    expect rita.send(Server.applications.list(:agent)).size == 1
  })
}
