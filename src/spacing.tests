// Spaces that are added to an entry, or removed from it, are no change.
import calls { Edit, Seen }
import test_tabs { css }
import server/scenarios
import ../share/answers { never_my_tenant }
import ../share/entries { Home }
import ./correcting
import ./landlord { answer_by_link, ask, opens }
import ./main { play }
import ./my_part
import ./opening { Household }
import ./references {
  ash_in_bend, change, correct, findings, lane, shown, statuses, submit, submitted_with_owner,
}
import ./submitting { finishing }

test "spaces answer no note, end no link and set no answer aside, but a change of case does"
    with scenarios, test_tabs {
  set_time_limit(2m)
  play(() => {
    household = submitted_with_owner()
    Household { id, rita, ann, .. } = household
    answer_by_link(ask(household, "1300 Oak Lane", "lee"), never_my_tenant())
    maxs = ask(household, "2 Ash", "max")
    for title in ["1300 Oak Lane", "Overlap, May 2026 – Jun 2026"] {
      (adult, seen) = shown(household, title)
      rita.send(Server.correcting.return_entry(id, adult, seen, "Is this right?"))
    }

    spaced = Home { ..lane(), street: "1300  Oak Lane", city: "Salem " }
    change(household, lane(), spaced)
    change(household, ash_in_bend(), Home { ..ash_in_bend(), city: " Bend" })
    _ = ann.send(Server.my_part.change_explanation(id, 3, Edit.of("I was away.", "I was away. ")))
    anns = ann.open_tab("/apply/{id}")
    expect anns.texts(css("[aria-label='Returned entries'] .badge"))
      == ["Needs an answer", "Needs an answer"]
    expect anns.is_disabled("I've finished")
    anns.close()
    for returned in ann.send(Server.my_part.get(id)).returned {
      expect ann.send(finishing(ann, id)) fails e and e.message.contains("or reply first")
      ann.send(Server.correcting.reply(id, Seen.of(returned), "It is."))
    }

    submit(household)
    expect statuses(household) == [:denied, :waiting] and opens(maxs)
    expect findings(household)[0].set_aside.is_empty()
    office = rita.open_tab("/review/{id}")
    expect office.texts(css("[aria-label=Changes] .badge")) == ["Replied", "Replied"]
    expect office.count(css("[aria-label=Changes] .more")) == 0
    office.close()

    correct(household, spaced, Home { ..spaced, city: "SALEM" })
    expect statuses(household) == [:not_asked, :waiting]
    expect findings(household)[0].set_aside.map(it => (it.home, it.response.answer))
      == [(spaced, never_my_tenant())]
  })
}
