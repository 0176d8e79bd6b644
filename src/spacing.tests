// Spaces that are added to an entry, or removed from it, are no change.
import calls { Edit, Seen }
import test_tabs { css }
import server/scenarios
import ../share/corrections { all_revisions, Correction }
import ../share/entries { Explanation, Home, Street }
import ../share/samples { never_my_tenant }
import ./correcting
import ./helpers/homes { ash, oak }
import ./helpers/households { change, correct, Household, shown, submit, submitted_with_owner }
import ./helpers/landlords { answer_by_link, ask, findings, opens, statuses }
import ./helpers/rows { elm, history_of, submission_of }
import ./helpers/steps { finishing }
import ./history { History }
import ./landlord_homes { all_homes }
import ./main { play }
import ./my_part

test "spaces answer no note, end no link and set no answer aside, but a change of case does"
    with scenarios, test_tabs {
  set_time_limit(2m)
  play(() => {
    household = submitted_with_owner()
    Household { id, rita, ann, .. } = household
    answer_by_link(ask(household, "1 Oak", "lee"), never_my_tenant())
    maxs = ask(household, "2 Ash", "max")
    for title in ["1 Oak", "Overlap, May 2026 – Jun 2026"] {
      (adult, seen) = shown(household, title)
      rita.send(Server.correcting.return_entry(id, adult, seen, "Is this right?"))
    }

    spaced = Home { ..oak(), street: "1  Oak", city: "Salem " }
    change(household, oak(), spaced)
    change(household, ash(), Home { ..ash(), city: " Bend" })
    _ = ann.send(Server.my_part.change_explanation(id, 3, Edit.of("I was away.", "I was away. ")))
    anns = ann.open_tab("/apply/{id}")
    expect anns.texts(css("[aria-label='Returned entries'] .badge"))
      == ["Needs an answer", "Needs an answer"]
    expect anns.is_disabled("I've finished")
    anns.close()
    for returned in ann.send(Server.my_part.get(id)).returned {
      expect ann.send(finishing(ann, id)) fails e and e.message.contains("or reply first")
      ann.send(Server.correcting.reply(id, Seen.of(returned), "It is."))
    }

    submit(household)
    expect statuses(household) == [:denied, :waiting] and opens(maxs)
    expect findings(household)[0].set_aside.is_empty()
    office = rita.open_tab("/review/{id}")
    expect office.texts(css("[aria-label=Changes] .badge")) == ["Replied", "Replied"]
    expect office.count(css("[aria-label=Changes] .more")) == 0
    office.close()

    correct(household, spaced, Home { ..spaced, city: "SALEM" })
    expect statuses(household) == [:not_asked, :waiting]
    expect findings(household)[0].set_aside.map(it => (it.home, it.response.answer))
      == [(spaced, never_my_tenant())]
  })
}

// ## Any wording, with any spaces

table Space   | text: Str {
  plain       | " "
  tab         | "\t"
  no_break    | "\u{a0}"
  ideographic | "\u{3000}"
}

table Wording  | words: List<Text> {
  usual        | ["12", "Oak"]
  capitals     | ["12", "OAK"]
  run_together | ["12Oak"]
  split        | ["1", "2", "Oak"]
  two_lines    | ["12\nOak"]
}

type Spaces = List<Space> where it.size <= 3
data Typed { wording: Wording, before: Spaces, between: Spaces, after: Spaces }

fn Typed.text(self) -> Street {
  [before, between, after] = [@before, @between, @after].map(run => run.map(it => it.text).join(""))
    else panic("there are three")
  Street.of(before + @wording.words.join(" {between}") + after) else panic("that's short enough")
}

type Place = street | city | contact_line | explanation

fn history_with(place: Place, text: Street) -> History {
  var own = history_of(match place {
    :street => Home { ..oak(), street: text }
    :city => Home { ..oak(), city: text }
    :contact_line => Home { ..oak(), landlord: text }
    :explanation => oak()
  })

  if place is :explanation and own.entries[2].content is :explanation(was) {
    own.change(3, :explanation(Explanation { ..was, text }))
  }

  own
}

test "an edit counts as a change just if it's of more than spaces" (
  place: Place,
  first: Typed,
  edited: Typed,
  keeps_wording: Bool,
) {
  second = Typed { ..edited, wording: if keeps_wording { first.wording } else { edited.wording } }
  is_changed = first.wording != second.wording
  (was, own) = (history_with(place, first.text()), history_with(place, second.text()))
  entry = was.entry(if place is :explanation { 3 } else { 1 })

  note = Correction { round: 1, entry, note: "Is this right?" }
  expect own.revisions([note], elm().period())[0].needs_answer() != is_changed
  expect all_revisions([], was.entries, own.entries).map(it => it.id)
    == if is_changed { [entry.id] } else { [] }

  // A home's link and its answer are kept under the round since which it's unchanged.
  homes = all_homes(elm().adults[0], [submission_of(was), submission_of(own)])
  expect homes.filter(it => it.entry_id == 1).map(it => it.since)
    == if is_changed and place != :explanation { [1, 2] } else { [1] }
}
