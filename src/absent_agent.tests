// What a household sees and can do while its agent is disabled, or is no longer an agent.
import test_tabs { BrowserTab }
import server/scenarios { becomes_true, wait }
import ./account { signed_in }
import ./main { play }
import ./opening { open_elm_street }
import ./people { id_of }
import ./reviewing { seen_by }
import ./submitting { finish_at }

with scenarios, test_tabs

fn has_notice(tab: BrowserTab) -> Bool { tab.screen().contains("contact the agency") }

const promise = "We'll email you when there's an answer"

test "a household is told that its agent has gone, and can't submit until she's back" {
  set_time_limit(2m)
  play(() => {
    (id, _, [ann]) = open_elm_street(["Ann"]) else panic("there's one")
    admin = signed_in("admin")
    finish_at(ann, id, "1 Oak")
    (list, screen) = (ann.open_tab("/"), ann.open_tab("/apply/{id}"))
    admin.send(Server.people.set_disabled(id_of(admin, "rita"), true))
    expect ann.send(Server.submitting.submit(id)) fails e
      and e.message.contains("contact the agency")
    expect becomes_true(15s, () => has_notice(list) and has_notice(screen))
    expect screen.is_disabled("Submit application")
      and not screen.screen().contains("can submit it")

    admin.send(Server.people.set_disabled(id_of(admin, "rita"), false))
    expect becomes_true(15s, () => not has_notice(list) and not has_notice(screen))
    wait(1s)
    for button in ["Submit application", "Submit"] { screen.click(button) }
    expect screen.screen().contains(promise)

    admin.send(Server.people.set_role(id_of(admin, "rita"), :applicant))
    expect becomes_true(15s, () => has_notice(list) and has_notice(screen))
    expect not screen.screen().contains(promise)
  })
}

test "an application that she had closed has no notice" {
  set_time_limit(2m)
  play(() => {
    (id, rita, [ann]) = open_elm_street(["Ann"]) else panic("there's one")
    finish_at(ann, id, "1 Oak")
    ann.send(Server.submitting.submit(id))
    seen = seen_by(rita, id)
    rita.send(
      if each(true, false) {
        Server.reviewing.accept(seen)
      } else {
        Server.reviewing.withdraw(seen)
      }
    )
    admin = signed_in("admin")
    admin.send(Server.people.set_role(id_of(admin, "rita"), :applicant))
    expect not has_notice(ann.open_tab("/")) and not has_notice(ann.open_tab("/apply/{id}"))
  })
}
