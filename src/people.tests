import test_tabs
import server/scenarios { anonymous, checkpoint }
import ./helpers/accounts { id_of, invited, mailed_code, signed_in }
import ./helpers/steps { invitee, terms_for }
import ./main { play }
import ./opening
import ./reset

test "an admin invites someone as an agent, demotes them, and disables them"
    with scenarios, test_tabs {
  play(() => {
    (office, since) = (signed_in("admin").open_tab("/account"), checkpoint())
    office.click("People")
    office.type("Their name", "ann")
    office.type("Their email", "ann@example.com")
    office.type("Their role", "agent")
    office.click("Invite")
    anonymous().send(Server.reset.set_password(mailed_code("ann", since), "a-password"))

    ann = signed_in("ann")
    opening_one = Server.opening.open(terms_for(), [invitee("bo")])
    _ = ann.send(opening_one)
    office.click("Options for ann@example.com")
    office.click("Make applicant")
    expect ann.send(opening_one) fails e and e.kind is :forbidden
    office.click("Options for ann@example.com")
    office.click("Disable")
    expect ann.send(Server.people.list()) fails e and e.kind is :signed_out
  })
}

test "an agent can't see or change anyone's account" with scenarios {
  play(() => {
    ((ann, _), _, _) = (invited("ann", :agent), invited("bo", :agent), invited("di"))
    expect ann.send(Server.people.list()) fails e and e.kind is :forbidden
    for role in Role.all {
      expect ann.send(Server.people.invite("cy", "cy@example.com", role)) fails e
        and e.kind is :forbidden
    }

    for person in signed_in("admin").send(Server.people.list()) {
      expect ann.send(Server.people.set_disabled(person.id, true)) fails e and e.kind is :forbidden
      expect ann.send(Server.people.withdraw(person.id)) fails e and e.kind is :forbidden
    }
  })
}

test "an invitation can be withdrawn, unless they're on an application" with scenarios {
  play(() => {
    admin = signed_in("admin")
    admin.send(Server.people.invite("ann", "ann@example.com", :applicant))
    admin.send(Server.people.withdraw(id_of(admin, "ann")))
    _ = admin.send(Server.opening.open(terms_for(), [invitee("bo")]))
    expect admin.send(Server.people.withdraw(id_of(admin, "bo"))) fails e
      and e.message.contains("on an application")
  })
}

test "an admin can disable another, even the first, but not themselves" with scenarios {
  play(() => {
    ((ann, ann_id), first) = (invited("ann", :admin), signed_in("admin"))
    ann.send(Server.people.set_disabled(id_of(ann, "admin"), true))
    expect first.send(Server.people.list()) fails e and e.kind is :signed_out
    expect ann.send(Server.people.set_disabled(ann_id, true)) fails e and e.kind is :forbidden
  })
}
