// An agent changes an application's terms or its adults, while it's with the household.
import calls { Edit, Seen }
import server/backend { After, Staff, Tx, User }
import server/private_rows
import ./access
import ./account_mail
import ./application { Application, Terms }
import ./invitations { Invitee }
import ./notices
import ./reviewing { Contact }
import ./state { State }

fn application_to_change(db: State, user: User, id: Str) -> Application {
  saved = access.application_for(db, user, id, :agent)
  saved.check_with_household()
  saved
}

// For when the property or the adults have changed, since nobody has agreed to that yet.
fn ask_to_finish_again(edit tx: Tx, edit saved: Application) {
  for adult in saved.adults {
    if adult.has_finished { notices.tell(edit tx, saved, adult.id, :changed) }
  }

  saved.reopen_everyone()
  saved.edition += 1
}

export mutation change_terms(
  user: User,
  edit db: State,
  edit tx: Tx,
  id: Text,
  change: Edit<Terms>,
) -> Terms {
  claim if succeeds and (old db).is_valid() { db.is_valid() }

  var saved = application_to_change(db, user, id)
  terms = change.over(saved.terms)
  is_elsewhere = terms.property != saved.terms.property
  is_longer = terms.years > saved.terms.years
  for adult in saved.adults {
    // Whoever is about to hear of the new property gets only that mail.
    if is_longer and not (is_elsewhere and adult.has_finished) {
      notices.tell(edit tx, saved, adult.id, :more_years)
    }
  }

  if is_elsewhere { ask_to_finish_again(edit tx, edit saved) }
  if is_longer { saved.reopen_everyone() }
  saved.terms = terms
  db.applications.put(id, saved)
  terms
}

export mutation add_adult(_: Staff, id: Text, invitee: Invitee) -> After<Addition, ()> {
  account_mail.check_can_send()
  After(Addition { id, invitee })
}

data Addition { id: Text, invitee: Invitee }

Addition is backend.Change {
  fn save(self, staff: Staff, edit db: State, edit tx: Tx) {
    claim never uses private_rows.read_as

    // The rules are about `tx.user_id`, and a proof doesn't know that a Staff is that user.
    user = User.of_staff(staff)
    if user.id != tx.user_id { panic("a change is made for its caller") }

    var saved = application_to_change(db, user, @id)
    invitations.add_adult(staff, edit db, edit tx, edit saved, @invitee)
    ask_to_finish_again(edit tx, edit saved)
    db.applications.put(@id, saved)

    // If they were asked as a landlord, their links end.
    _ = db.links.remove_range(:under((@id, "{@invitee.email}")))
  }
}

export mutation remove_adult(
  user: User,
  edit db: State,
  edit tx: Tx,
  id: Text,
  seen: Seen<Contact>,
) {
  claim if succeeds and (old db).is_valid() { db.is_valid() }

  var saved = application_to_change(db, user, id)
  adult = saved.adult_with(seen.value.email)
  seen.check_unchanged(Contact(adult))
  saved.adults.retain(other => other.id != adult.id)
  if saved.adults.is_empty() {
    fail calls.invalid("An application needs an adult. Add another first, or withdraw it.")
  }

  db.histories.remove((id, adult.id))
  if saved.stage is :returned { db.corrections.remove((id, saved.round, adult.id)) }
  ask_to_finish_again(edit tx, edit saved)
  db.applications.put(id, saved)
  prove if (old db).is_valid() { db.ids_are_distinct() }
  prove if (old db).is_valid() { db.notes_follow_submissions() }
  prove if (old db).is_valid() { db.all_may_stay_finished() }
}

// This also renews their invitation, if they haven't used it.
export mutation remind(staff: Staff, edit db: State, edit tx: Tx, id: Text, email: Text) {
  claim never uses private_rows.read_as

  saved = application_to_change(db, User.of_staff(staff), id)
  adult = saved.adult_with(email)
  (_, link_follows) = invitations.account_for(staff, edit tx, adult.email)
  notices.tell(edit tx, saved, adult.id, :reminder, link_follows: link_follows)
}
