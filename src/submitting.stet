// Each adult finishes their part, and then any of them submits for the household.
import calls { Seen }
import server/backend { Tx, User }
import ../share/coverage
import ./access
import ./history
import ./my_part
import ./notices
import ./state { State }

// `seen` is the edition on their screen. The names wouldn't do, since two people may share one.
export mutation finish(user: User, edit db: State, edit tx: Tx, id: Text, seen: Seen<Int>) {
  // They agree only to the property and the adults that they were shown.
  spec is_current = (old db).applications.row(id)?.edition == seen.value
  claim if succeeds { is_current }

  // Apart from that, nothing but an unexplained month or an unanswered note stops them.
  claim if (old db).is_valid() and (old db).applications.row(id)?.is_open_to(user.id) == true {
    succeeds == (is_current and (old db).may_finish(id, user.id))
  }

  // It erases nothing that they were shown.
  claim if succeeds and (old db).applications.row(id) is some(asked) and asked.is_open_to(user.id) {
    db.draft(id, user.id) == (old db).draft(id, user.id).in_use(asked.required())
  }

  claim if succeeds { db.applications.row(id)?.is_open_to(user.id) == false }
  claim if succeeds and (old db).is_valid() { db.is_valid() }

  var saved = access.application_for(db, user, id, :household)
  saved.check_with_household()
  seen.check_unchanged(
    saved.edition,
    message: "The property or the adults have changed. Check them, and then finish again.",
  )
  if not saved.is_open_to(user.id) { return }

  own = access.own_history(db, user, id)
  unexplained = coverage.tally(own.entries, saved.period()).unexplained
  if unexplained > 0 {
    fail calls.invalid("You still have {unexplained.with_noun("month", "months")} to explain.")
  }

  if my_part.returned_entries(db, user, saved).first_where(it => it.needs_answer()) is some(open) {
    fail calls.invalid("The agent returned “{open.title()}”. Change it, remove it or reply first.")
  }

  prove own.is_numbered() or not db.is_valid()
  prove if db.is_valid() { db.may_finish(id, user.id) }
  prove if db.is_valid() { db.may_stay_finished(id, user.id) }
  proof history.stays_finished_when_in_use(
    own,
    db.notes(id, saved.round, user.id),
    saved.required(),
  )
  access.save_history(edit db, user, id, own.in_use(saved.period()))
  prove if (old db).is_valid() { db.is_valid() and db.may_stay_finished(id, user.id) }

  saved.set_finished(user.id, true)
  if saved.has_everyone_finished() { notices.tell_household(edit tx, saved, :ready) }
  db.applications.put(id, saved)
}

export mutation reopen(user: User, edit db: State, id: Text) {
  claim if succeeds and (old db).is_valid() { db.is_valid() }

  var saved = access.application_for(db, user, id, :household)
  saved.check_with_household()
  saved.set_finished(user.id, false)
  db.applications.put(id, saved)
}

export mutation submit(user: User, edit db: State, edit tx: Tx, id: Text) {
  // Once all have finished, nothing that a housemate entered can get it refused.
  claim if (old db).is_valid() {
    succeeds
      == ((old db).applications.row(id) is some(asked)
        and asked.has_adult(user.id)
        and asked.stage.is_with_household()
        and asked.is_attended(old tx.members)
        and asked.has_everyone_finished())
  }

  claim if succeeds { db.applications.row(id)?.stage == :submitted }
  claim if succeeds and (old db).is_valid() { db.is_valid() }

  var saved = access.application_for(db, user, id, :household)
  saved.check_with_household()
  if not saved.is_attended(tx.members) {
    fail calls.invalid(
      "Your agent isn't available, so this can't be submitted. Please contact the agency."
    )
  }

  // This comes before any entries are looked at, so that trying to submit tells nobody about them.
  if saved.adults.first_where(adult => not adult.has_finished) is some(adult) {
    fail calls.invalid("{adult.name} hasn't finished yet.")
  }

  sealed = access.seal_submission(db, saved, tx.now)
  saved.round += 1
  saved.move_to(:submitted, tx.now)
  notices.tell(edit tx, saved, saved.agent_id, :submitted)
  db.submissions.insert((saved.id, saved.round), sealed)
  db.applications.put(id, saved)
}
