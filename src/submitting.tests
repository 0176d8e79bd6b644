import tasks
import server/scenarios
import ../share/samples { home_at }
import ./helpers/accounts { invited }
import ./helpers/households { finished_household, Household, new_household }
import ./helpers/steps { finish_at, finishing, questions_for, stage_for }
import ./main { play }

test "an adult can't finish with a gap or an overlap unexplained" with scenarios {
  play(() => {
    Household { id, ann, .. } = new_household()
    ann.send(Server.my_part.add_home(id, home_at("Elm St", "2025-06", "2026-01")))
    ann.send(Server.my_part.add_home(id, home_at("Oak St", "2026-01")))
    for left in ["3 months", "1 month"] {
      expect ann.send(finishing(ann, id)) fails e
        and e.message == "You still have {left} to explain."
      ann.send(Server.my_part.explain(id, questions_for(ann, id)[0], "There's a reason."))
    }

    ann.send(finishing(ann, id))
  })
}

test "only the household submits, and only once everyone has finished" with scenarios {
  play(() => {
    Household { id, rita, ann, bo } = new_household()
    finish_at(ann, id, "Elm St")
    expect ann.send(Server.submitting.submit(id)) fails e and e.message == "Bo hasn't finished yet."
    finish_at(bo, id, "Oak St")
    expect rita.send(Server.submitting.submit(id)) fails e and e.kind is :forbidden
    expect invited("mal").0.send(Server.submitting.submit(id)) fails e and e.kind is :not_found
    ann.send(Server.submitting.submit(id))
    expect stage_for(bo, id) is :submitted
  })
}

test "a finished part has to be reopened to change it, and a submitted one can't be"
    with scenarios {
  play(() => {
    Household { id, ann, .. } = finished_household()
    adding = Server.my_part.add_home(id, home_at("Old St", "2010-01", "2011-01"))
    expect ann.send(adding) fails e and e.message.contains("Reopen it")
    ann.send(Server.submitting.reopen(id))
    ann.send(adding)
    ann.send(finishing(ann, id))
    ann.send(Server.submitting.submit(id))
    for call in [adding, Server.submitting.reopen(id), Server.submitting.submit(id)] {
      expect ann.send(call) fails e and e.message.contains("has been submitted")
    }
  })
}

test "if two submit while one reopens, exactly one of those happens" with scenarios {
  play(() => {
    simulate(only: [], () => {
      Household { id, ann, bo, .. } = finished_household()
      statuses = tasks.map_index(3, i => match i {
        0 => bo.post_call(Server.submitting.reopen(id)).status()
        1 => bo.post_call(Server.submitting.submit(id)).status()
        else => ann.post_call(Server.submitting.submit(id)).status()
      })

      expect statuses.count(status => status == 200) == 1
      expect (stage_for(ann, id) is :open) == (statuses[0] == 200)
    })
  })
}

test "a submission goes through once, even if the server crashes or its disk fails" with scenarios {
  play(() => {
    Household { id, ann, bo, .. } = finished_household()
    same_call = ann.with_header("idempotency-key", "k1")
    _ = simulate(() => same_call.post_call(Server.submitting.submit(id)))
    same_call.send(Server.submitting.submit(id))
    expect stage_for(bo, id) is :submitted
  })
}
