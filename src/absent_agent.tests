// What a household sees and can do while its agent is disabled, or is no longer an agent.
import test_tabs { BrowserTab, css }
import server/scenarios { anonymous, becomes_true, checkpoint, wait }
import ./account
import ./applications
import ./helpers/accounts { id_of, signed_in, subjects_for }
import ./helpers/households { open_elm_street }
import ./helpers/steps { finish_at, finishing, invitee, seen_by, terms_for }
import ./main { play }
import ./opening
import ./people
import ./reviewing
import ./roles { Role }
import ./submitting

with scenarios, test_tabs

fn has_notice(tab: BrowserTab) -> Bool { tab.screen().contains("contact the agency") }

const promise = "We'll email you when there's an answer"

test "a household is told that its agent has gone, and can't submit until she's back" {
  set_time_limit(2m)
  play(() => {
    (id, _, [ann]) = open_elm_street(["Ann"]) else panic("there's one")
    admin = signed_in("admin")
    finish_at(ann, id, "1 Oak")
    (list, screen) = (ann.open_tab("/"), ann.open_tab("/apply/{id}"))
    admin.send(Server.people.set_disabled(id_of(admin, "rita"), true))
    expect ann.send(Server.submitting.submit(id)) fails e
      and e.message.contains("contact the agency")
    expect becomes_true(15s, () => has_notice(list) and has_notice(screen))
    expect screen.is_disabled("Submit application")
      and not screen.screen().contains("can submit it")

    admin.send(Server.people.set_disabled(id_of(admin, "rita"), false))
    expect becomes_true(15s, () => not has_notice(list) and not has_notice(screen))
    wait(1s)
    for button in ["Submit application", "Submit"] { screen.click(button) }
    expect screen.screen().contains(promise)

    admin.send(Server.people.set_role(id_of(admin, "rita"), :applicant))
    expect becomes_true(15s, () => has_notice(list) and has_notice(screen))
    expect not screen.screen().contains(promise)
  })
}

test "an application that she had closed has no notice" {
  set_time_limit(2m)
  play(() => {
    (id, rita, [ann]) = open_elm_street(["Ann"]) else panic("there's one")
    finish_at(ann, id, "1 Oak")
    ann.send(Server.submitting.submit(id))
    seen = seen_by(rita, id)
    rita.send(
      if each(true, false) {
        Server.reviewing.accept(seen)
      } else {
        Server.reviewing.withdraw(seen)
      }
    )
    admin = signed_in("admin")
    admin.send(Server.people.set_role(id_of(admin, "rita"), :applicant))
    expect not has_notice(ann.open_tab("/")) and not has_notice(ann.open_tab("/apply/{id}"))
  })
}

test "the notice is only on her own applications" {
  set_time_limit(2m)
  play(() => {
    (_, _, [ann]) = open_elm_street(["Ann"]) else panic("there's one")
    admin = signed_in("admin")
    other = admin.send(Server.opening.open(terms_for(), [invitee("Ann")]))
    admin.send(Server.people.set_disabled(id_of(admin, "rita"), true))
    expect ann.open_tab("/").texts(css("article:has(.alert) h2")) == ["4 Elm St"]
    expect not has_notice(ann.open_tab("/apply/{other}"))
    expect admin.send(Server.applications.unattended()).is_empty()
  })
}

test "an adult can always finish, and is asked and allowed to submit just if the agent can read it" {
  set_time_limit(2m)
  play(() => {
    (id, _, [ann]) = open_elm_street(["Ann"]) else panic("there's one")
    wait(1m)
    (admin, since) = (signed_in("admin"), checkpoint())
    ritas_id = id_of(admin, "rita")
    admin.send(Server.people.set_role(ritas_id, each(Role.applicant, Role.agent, Role.admin)))
    admin.send(Server.people.set_disabled(ritas_id, each(false, true)))
    can_read = anonymous()
          .post_call(Server.account.sign_in("rita@example.com", "a-password"))
          .status()
        == 200
      and signed_in("rita").post_call(Server.reviewing.get(id)).status() == 200

    finish_at(ann, id, "1 Oak")
    expect subjects_for("ann", since).size == if can_read { 1 } else { 0 }
    ann.send(Server.submitting.reopen(id))
    ann.send(finishing(ann, id))
    expect ann.send(Server.applications.unattended()).has(id) != can_read
    expect (ann.post_call(Server.submitting.submit(id)).status() == 200) == can_read
    if can_read { return }

    admin.send(Server.people.set_disabled(ritas_id, false))
    admin.send(Server.people.set_role(ritas_id, :agent))
    for name in ["ann", "rita"] { expect subjects_for(name, since).is_empty() }
    ann.send(Server.submitting.submit(id))
  })
}
