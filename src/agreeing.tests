// What an adult agrees to by finishing, and what happens when the agent changes it.
import calls { Edit }
import tasks
import test_tabs { BrowserTab, css }
import server/scenarios { TestClient, becomes_true, checkpoint, wait }
import ../share/samples { home_at }
import ./application { Terms }
import ./helpers/accounts { subjects_for }
import ./helpers/households { elm_street, Household, open_elm_street, submitted_household }
import ./helpers/steps {
  entries_of, finish_at, finishing, invitee, parts_for, removing, replying, resubmit, returning,
}
import ./main { play }
import ./managing
import ./my_part
import ./opening { Invitee }
import ./reviewing
import ./submitting

with scenarios, test_tabs

const dock_road = Terms { property: "90 Dock Rd", years: 1 }
const it_has_changed = "Your rental application has changed, so you need to finish again."

fn who_has_finished(agent: TestClient, id: Str) -> List<Text> {
  agent.send(Server.reviewing.get(id)).contacts.filter(it => it.has_finished).map(it => it.name)
}

test "changing the property has everyone finish again" {
  play(() => {
    (id, rita, [ann, bo]) = open_elm_street(["Ann", "Bo"]) else panic("there are two")
    finish_at(ann, id, "1 Oak")
    finish_at(bo, id, "2 Ash")
    wait(1m)
    since = checkpoint()
    _ = rita.send(Server.managing.change_terms(id, Edit.of(elm_street, dock_road)))
    expect who_has_finished(rita, id).is_empty()
    expect (entries_of(ann, id) + entries_of(bo, id)).map(it => it.title()) == ["1 Oak", "2 Ash"]
    for name in ["ann", "bo"] { expect subjects_for(name, since) == [it_has_changed] }

    expect ann.send(Server.submitting.submit(id)) fails e and e.message.starts_with("Ann hasn't")
    ann.send(finishing(ann, id))
    expect ann.send(Server.submitting.submit(id)) fails e and e.message.starts_with("Bo hasn't")
    bo.send(finishing(bo, id))
    ann.send(Server.submitting.submit(id))
  })
}

test "removing an adult, or adding one, has the rest finish again" {
  play(() => {
    (id, rita, [ann, _]) = open_elm_street(["Ann", "Bo"]) else panic("there are two")
    finish_at(ann, id, "1 Oak")
    wait(1m)
    since = checkpoint()
    rita.send(removing(rita, id, 1))
    expect who_has_finished(rita, id).is_empty()
    expect subjects_for("ann", since) == [it_has_changed]

    ann.send(finishing(ann, id))
    rita.send(Server.managing.add_adult(id, invitee("Cy")))
    expect who_has_finished(rita, id).is_empty()
  })
}

test "another property and more years together make one mail for each adult" {
  play(() => {
    (id, rita, adults) = open_elm_street(["Ann", "Bo"])
    finish_at(adults[0], id, "1 Oak")
    wait(1m)
    since = checkpoint()
    _ = rita.send(Server.managing.change_terms(id, Edit.of(elm_street, Terms {
      ..dock_road,
      years: 2,
    })))

    expect subjects_for("ann", since) == [it_has_changed]
    expect subjects_for("bo", since) == ["Your agent needs more of your address history."]
  })
}

test "a change keeps each adult's notes and replies" {
  play(() => {
    Household { id, rita, ann, .. } = submitted_household()
    rita.send(returning(rita, id))
    ann.send(replying(ann, id, "It has none."))
    ann.send(finishing(ann, id))
    rita.send(removing(rita, id, 1))
    expect who_has_finished(rita, id).is_empty()
    resubmit(ann, id)
    expect parts_for(rita, id)[0].revisions.map(it => "{it.note else ""} {it.reply else ""}")
      == ["Which number? It has none."]
  })
}

test "the agent is warned before each change, and can make one after another" {
  set_time_limit(2m)
  play(() => {
    (id, rita, adults) = open_elm_street(["Ann", "Bo", "Cy"])
    for adult in adults { finish_at(adult, id, "1 Oak") }
    tab = rita.open_tab("/review/{id}")
    for button in ["Edit", "Add an adult"] {
      tab.click(button)
      expect tab.has_text(css("dialog"), "everyone will have to finish again.")
      tab.click("Cancel")
    }

    for name in ["Cy", "Bo"] {
      tab.click("Options for {name}")
      tab.click("Remove from application")
      expect tab.has_text(css("dialog"), "Everyone else will have to finish again.")
      tab.click("Remove")
    }

    expect tab.is_visible("Still to finish: Ann.")
  })
}

fn statuses(tab: BrowserTab) -> List<Text> { tab.texts(css("[aria-label=Household] .status")) }

test "finishing is refused once from a screen that showed other adults" {
  set_time_limit(2m)
  play(() => {
    (id, rita, adults) = open_elm_street(["Ann", "Bo", "Cy"])
    for adult in adults {
      adult.send(Server.my_part.add_home(id, home_at("1 Oak", "2024-01")))
    }

    anns = adults[0].open_tab("/apply/{id}")
    expect anns.is_visible("rita asks for 1 year of addresses: Feb 2026 – Jan 2027")

    // No time passes from here on, so her screen doesn't hear of changes by itself.
    rita.send(removing(rita, id, 2))
    expect statuses(anns).size == 3
    anns.click("I've finished")
    expect who_has_finished(rita, id).is_empty()
    expect anns.screen().contains("The property or the adults have changed")
    expect statuses(anns).size == 2 and not anns.screen().contains("Cy")

    adults[1].send(finishing(adults[1], id))
    expect statuses(anns) == ["Not finished", "Not finished"]
    anns.click("I've finished")
    expect who_has_finished(rita, id) == ["Ann", "Bo"]
  })
}

test "a screen that changes as they watch stops a press once, unless that brought the button" {
  set_time_limit(2m)
  play(() => {
    (id, rita, [ann, bo]) = open_elm_street(["Ann", "Bo"]) else panic("there are two")
    ann.send(Server.my_part.add_home(id, home_at("1 Oak", "2024-01")))
    finish_at(bo, id, "2 Ash")
    tabs = [ann.open_tab("/apply/{id}"), bo.open_tab("/apply/{id}")]
    _ = rita.send(Server.managing.change_terms(id, Edit.of(elm_street, dock_road)))
    expect becomes_true(15s, () => tabs.all(tab => tab.is_visible("90 Dock Rd")))
    for tab in tabs {
      wait(1s)
      tab.click("I've finished")
    }

    expect who_has_finished(rita, id) == ["Bo"]
    wait(5s)
    expect statuses(tabs[0]) == ["Not finished", "Finished"]
    tabs[0].click("I've finished")
    expect who_has_finished(rita, id) == ["Ann", "Bo"]
  })
}

test "if an adult finishes and submits while the property changes, it isn't for the new one" {
  play(() => {
    simulate(only: [], () => {
      (id, rita, [ann]) = open_elm_street(["Ann"]) else panic("there's one")
      ann.send(Server.my_part.add_home(id, home_at("1 Oak", "2024-01")))
      for_elm_street = finishing(ann, id)
      worked = tasks.map_index(
        3,
        i => 200 == match i {
          0 => ann.post_call(for_elm_street).status()
          1 => ann.post_call(Server.submitting.submit(id)).status()
          else => rita.post_call(Server.managing.change_terms(id, Edit.of(elm_street, dock_road)))
            .status()
        },
      )

      expect worked[1] != worked[2] and who_has_finished(rita, id).is_empty() == worked[2]
    })
  })
}

test "asking for fewer years, or saving with no change, reopens nobody" {
  play(() => {
    (id, rita, adults) = open_elm_street(["Ann", "Bo"])
    two_years = Terms { ..elm_street, years: 2 }
    _ = rita.send(Server.managing.change_terms(id, Edit.of(elm_street, two_years)))
    for adult in adults { finish_at(adult, id, "1 Oak") }
    for shown in [two_years, elm_street] {
      _ = rita.send(Server.managing.change_terms(id, Edit.of(shown, elm_street)))
      expect who_has_finished(rita, id) == ["Ann", "Bo"]
    }

    adults[0].send(Server.submitting.submit(id))
  })
}

// `needs_agreement` is whether it changes the property or the adults.
table Event        | needs_agreement: Bool {
  other_property   | true
  add_or_remove_cy | true
  other_di         | true
  more_years       | false
  fewer_years      | false
  same_terms       | false
  bo_finishes      | false
  bo_reopens       | false
}

type Events = List<Event> where 1 <= it.size <= 3

fn cause(event: Event, id: Str, rita: TestClient, bo: TestClient) {
  review = rita.send(Server.reviewing.get(id))
  var terms = copy review.overview.terms
  match event {
    :other_property => terms.property = if terms.property == "4 Elm St" {
      "4 Elm st"
    } else {
      "4 Elm St"
    }
    :more_years => terms.years = 3
    :fewer_years => terms.years = 1
    :same_terms => {}
    :add_or_remove_cy => return match review.contacts.find_where(it => it.name == "Cy") {
      some(position) => rita.send(removing(rita, id, position))
      none => rita.send(Server.managing.add_adult(id, invitee("Cy")))
    }
    :other_di => {
      // A housemate's screen reads just the same afterward.
      position = review.contacts.find_where(it => it.name == "Di") else panic("there's always one")
      namesake = invitee("x{review.contacts[position].email.cut('@').0}")
      rita.send(removing(rita, id, position))
      return rita.send(Server.managing.add_adult(id, Invitee { ..namesake, name: "Di" }))
    }
    :bo_finishes => return bo.send(finishing(bo, id))
    :bo_reopens => return bo.send(Server.submitting.reopen(id))
  }

  _ = rita.send(Server.managing.change_terms(id, Edit.of(review.overview.terms, terms)))
}

test "finishing is refused just if the property or the adults have changed since the screen" (
  events: Events,
) {
  set_time_limit(5m)
  play(() => {
    (id, rita, [ann, bo, _]) = open_elm_street(["Ann", "Bo", "Di"]) else panic("there are three")
    for adult in [copy ann, copy bo] {
      adult.send(Server.my_part.add_home(id, home_at("1 Oak", "2024-01")))
    }

    from_old_screen = finishing(ann, id)
    for event in events { cause(event, id, rita, bo) }
    if events.any(event => event.needs_agreement) {
      expect ann.send(from_old_screen) fails e and e.code == "changed_elsewhere"
      expect not who_has_finished(rita, id).has("Ann")
      ann.send(finishing(ann, id))
    } else {
      ann.send(from_old_screen)
    }

    expect who_has_finished(rita, id).has("Ann")
  })
}
