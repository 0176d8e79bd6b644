import calls { Edit }
import tasks
import server/scenarios { TestClient }
import ../share/samples { home_at }
import ./helpers/households { finished_household, Household, open_elm_street, submitted_household }
import ./helpers/steps {
  entries_of, finish_at, finishing, parts_for, questions_for, replying, resubmit, returning,
  seen_by, stage_for,
}
import ./main { play }
import ./my_part
import ./reviewing
import ./submitting

test "a returned entry reopens only its adult's part, until they correct it" with scenarios {
  play(() => {
    Household { id, rita, ann, bo } = submitted_household()
    first_round = seen_by(rita, id)
    rita.send(returning(rita, id))
    expect rita.send(returning(rita, id)) fails e and e.message.contains("already returned")
    bos = bo.send(Server.my_part.get(id))
    expect bos.overview.adults.map(it => it.has_finished) == [false, true]
      and bos.returned.is_empty()
    expect ann.send(finishing(ann, id)) fails e and e.message.contains("“Elm St”")
    expect rita.send(Server.reviewing.accept(seen_by(rita, id))) fails e
      and e.message.contains("with the household")

    correction = Edit.of(home_at("Elm St", "2024-01"), home_at("12 Elm St", "2024-01"))
    _ = ann.send(Server.my_part.change_home(id, 1, correction))
    expect parts_for(rita, id)[0].entries[0].title() == "Elm St"
    late_return = returning(rita, id)
    resubmit(ann, id)
    expect parts_for(rita, id)[0].entries[0].title() == "12 Elm St"
    for late in [late_return, Server.reviewing.accept(first_round)] {
      expect rita.send(late) fails e and e.code == "changed_elsewhere"
    }

    rita.send(Server.reviewing.accept(seen_by(rita, id)))
    expect rita.send(returning(rita, id)) fails e and e.message.contains("has been accepted")
  })
}

test "a reply answers the note that it was written for, and not a later one" with scenarios {
  play(() => {
    Household { id, rita, ann, .. } = submitted_household()
    rita.send(returning(rita, id))
    other_entry = Revision { ..ann.send(Server.my_part.get(id)).returned[0], id: 2 }
    expect ann.send(Server.correcting.reply(id, Seen.of(other_entry), "Hello")) fails e
      and e.message.contains("hasn't asked")
    ann.send(replying(ann, id, "It has none."))
    resubmit(ann, id)
    expect parts_for(rita, id)[0].revisions[0].reply == "It has none."
    rita.send(returning(rita, id, "Are you sure?"))
    expect ann.send(finishing(ann, id)) fails e and e.message.contains("“Elm St”")
  })
}

test "a correction can't leave a gap, and the agent is shown everything that changed"
    with scenarios {
  play(() => {
    Household { id, rita, ann, bo } = submitted_household()
    rita.send(returning(rita, id))
    bo.send(Server.submitting.reopen(id))
    for adult in [copy ann, bo] {
      adult.send(Server.my_part.remove(id, Seen.of(entries_of(adult, id)[0])))
      expect adult.send(finishing(adult, id)) fails e and e.message.contains("24 months")
      finish_at(adult, id, "Fir St")
    }

    ann.send(Server.submitting.submit(id))
    changes = parts_for(rita, id)
      .flat_map(part => part.revisions.map(it => "{it.title()} {it.note else "-"}"))
    expect changes == ["Elm St Which number?", "Fir St -", "Oak St -", "Fir St -"]
  })
}

test "an explanation that was returned and replaced doesn't come back in a later round"
    with scenarios {
  play(() => {
    (id, rita, [ann]) = open_elm_street(["Ann"]) else panic("there's one")
    ann.send(Server.my_part.add_home(id, home_at("1 Oak", "2026-05")))
    ann.send(Server.my_part.explain(id, questions_for(ann, id)[0], "Travelling"))
    resubmit(ann, id)
    rita.send(Server.correcting.return_entry(id, "ann@example.com", newest(ann, id), "Where?"))

    adding_ash = Server.my_part.add_home(id, home_at("2 Ash", "2026-02", "2026-04"))
    ann.send(adding_ash)
    ann.send(Server.my_part.remove(id, newest(ann, id)))
    expect newest(ann, id).value.content is :explanation(back) and back.text == "Travelling"

    ann.send(adding_ash)
    resubmit(ann, id)
    rita.send(Server.correcting.return_entry(id, "ann@example.com", newest(ann, id), "Really?"))
    ann.send(Server.my_part.remove(id, newest(ann, id)))
    expect questions_for(ann, id).map(it => it.title()) == ["Gap, Feb 2026 – Apr 2026"]
    expect ann.send(finishing(ann, id)) fails e and e.message.contains("3 months to explain")
    ann.send(Server.my_part.explain(id, questions_for(ann, id)[0], "In hostels"))
    ann.send(finishing(ann, id))
  })
}

fn newest(adult: TestClient, id: Str) -> Seen<Entry> {
  Seen.of(entries_of(adult, id).last() else panic("they have an entry"))
}

test "only the agent returns an entry, and she can't use that to guess at a draft" with scenarios {
  play(() => {
    Household { id, rita, ann, bo } = finished_household()
    guess =
      Server.correcting.return_entry(id, "ann@example.com", Seen.of(entries_of(ann, id)[0]), "Why?")
    expect rita.send(guess) fails e and e.message == "The household hasn't submitted anything yet."
    ann.send(Server.submitting.submit(id))
    expect bo.send(guess) fails e and e.kind is :forbidden
  })
}

test "of an acceptance and a return at the same time, exactly one happens" with scenarios {
  play(() => {
    simulate(only: [], () => {
      Household { id, rita, ann, .. } = submitted_household()
      both = [Server.reviewing.accept(seen_by(rita, id)), returning(rita, id)]
      worked = tasks.map_index(2, i => rita.post_call(both[i]).status() == 200)
      expect worked[0] != worked[1] and (stage_for(ann, id) is :accepted) == worked[0]
    })
  })
}
