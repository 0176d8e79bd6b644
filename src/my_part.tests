import server/scenarios { anonymous, kill, start, wait }
import ../share/samples { home_at }
import ./helpers/accounts { invited, signed_in }
import ./helpers/households { Household, new_household }
import ./helpers/steps { entries_of, questions_for }
import ./main { play }

test "an adult's homes outlast a crash, and nobody else can open them" with scenarios {
  play(() => {
    Household { id, rita, ann, bo } = new_household()
    adding = Server.my_part.add_home(id, home_at("Elm St", "2020-01"))
    ann.send(adding)
    kill()
    start([])
    expect entries_of(ann, id).map(entry => entry.title()) == ["Elm St"]
    expect entries_of(bo, id).is_empty()
    expect bo.send(Server.my_part.remove(id, Seen.of(entries_of(ann, id)[0]))) fails _
    expect entries_of(rita, id) fails e and e.kind is :forbidden
    expect rita.send(adding) fails e and e.kind is :forbidden
    expect entries_of(anonymous(), id) fails e and e.kind is :signed_out
    for stranger in [invited("mal").0, signed_in("admin")] {
      expect entries_of(stranger, id) fails e and e.kind is :not_found
      expect stranger.send(adding) fails e and e.kind is :not_found
    }
  })
}

test "a move can't be in a month that hasn't begun anywhere" with scenarios {
  play(() => {
    Household { id, ann, .. } = new_household()
    ann.send(Server.my_part.add_home(id, home_at("Elm St", "2027-03", "2027-03")))
    april = [home_at("Oak St", "2027-04"), home_at("Oak St", "2026-01", "2027-04")]
    wait(24h * 30)  // It's now 23:00 on March 31 in Kiribati.
    later = signed_in("ann")
    for home in april {
      expect later.send(Server.my_part.add_home(id, home)) fails e and e.message.contains("future")
    }

    wait(1h)
    for home in april { later.send(Server.my_part.add_home(id, home)) }
  })
}

test "a screen that's out of date can't change, remove or explain" with scenarios {
  play(() => {
    Household { id, ann, .. } = new_household()
    (first, second) = (home_at("Elm St", "2026-01"), home_at("Elm St", "2026-06"))
    ann.send(Server.my_part.add_home(id, first))
    (entry, question) = (entries_of(ann, id)[0], questions_for(ann, id)[0])
    _ = ann.send(Server.my_part.change_home(id, entry.id, Edit.of(first, second)))

    late_edit = Edit.of(first, home_at("Oak St", "2026-01"))
    expect ann.send(Server.my_part.change_home(id, entry.id, late_edit)) fails e
      and e.code == "changed_elsewhere"
    expect ann.send(Server.my_part.remove(id, Seen.of(entry))) fails e
      and e.code == "changed_elsewhere"
    expect ann.send(Server.my_part.explain(id, question, "Abroad")) fails e
      and e.message.contains("timeline has changed")
  })
}

test "an explanation goes with its gap, and comes back if the date was a slip" with scenarios {
  play(() => {
    Household { id, ann, .. } = new_household()
    (right, slip) = (home_at("Elm St", "2026-01"), home_at("Elm St", "2016-01"))
    ann.send(Server.my_part.add_home(id, right))
    ann.send(Server.my_part.explain(id, questions_for(ann, id)[0], "Abroad"))
    _ = ann.send(Server.my_part.change_home(id, 1, Edit.of(right, slip)))
    expect entries_of(ann, id).size == 1
    _ = ann.send(Server.my_part.change_home(id, 1, Edit.of(slip, right)))
    expect entries_of(ann, id).size == 2 and questions_for(ann, id).is_empty()
  })
}
