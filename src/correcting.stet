// An agent returns an entry with a note, and its adult may reply.
import calls { Seen }
import server/backend { Tx, User }
import server/private_rows { Private }
import ../share/corrections { Correction, Reply, Revision, revision_of }
import ../share/entries { Entry, EntryId, Remark }
import ./access
import ./notices
import ./state { State }
import ./wording { check_words }

// The first of these sends the application back. The agent can go on returning entries after that.
export mutation return_entry(
  user: User,
  edit db: State,
  edit tx: Tx,
  id: Text,
  email: Text,
  seen: Seen<Entry>,
  note: Remark,
) {
  // The note is saved for that adult, so they'll have to answer it.
  claim if succeeds {
    db.applications.row(id) is some(sent_back) and sent_back.adults.any(it => {
      it.email == email and db.notes(id, sent_back.round, it.id)
        .has(Correction { round: sent_back.round, entry: seen.value, note })
    })
  }

  claim if succeeds and (old db).is_valid() { db.is_valid() }

  var saved = access.application_for(db, user, id, :agent)
  saved.check_under_review()
  check_words(note, "remark")
  adult = saved.adult_with(email)
  latest = access.submission_for(db, user, id, saved.round)
  entry = latest?.history_of(adult)?.entry(seen.value.id)
    else fail calls.invalid("{adult.name} hasn't submitted anything yet.")
  seen.check_unchanged(entry)

  prove db.submitted(id, saved.round)?.history_of(adult)?.entries.has(entry) == true
  var returned = access.corrections_for(db, user, id, saved.round, adult.id)
  if returned.any(earlier => earlier.entry.id == entry.id) {
    fail calls.invalid("You've already returned that entry.")
  }

  returned.push(Correction { round: saved.round, entry, note })
  db.corrections.put((id, saved.round, adult.id), Private(adult.id, returned))
  if saved.stage != :returned { saved.move_to(:returned, tx.now) }

  // Several entries that are returned together make one mail.
  if adult.has_finished or returned.size == 1 { notices.tell(edit tx, saved, adult.id, :returned) }
  saved.set_finished(adult.id, false)
  prove saved.adults.any(it => {
    it.id == adult.id
      and db.submitted(id, saved.round)?.history_of(it)?.entries.has(seen.value) == true
  })

  db.applications.put(id, saved)
}

// A reply is part of the adult's draft, so the agent gets it with the next submission.
export mutation reply(user: User, edit db: State, id: Text, seen: Seen<Revision>, text: Remark) {
  // It's saved as the answer to the very words that they had read.
  claim if succeeds {
    db.draft(id, user.id).replies.last() is some(answer)
      and answer.text == text
      and db.notes(id, answer.round, user.id)
        .any(it => it.entry.id == answer.entry_id and seen.value.note == Text(it.note))
  }

  var own = access.history_to_change(db, user, id)
  saved = access.application_for(db, user, id, :household)
  note = access.corrections_for(db, user, id, saved.round, user.id)
      .first_where(it => it.entry.id == seen.value.id)
    else fail calls.invalid("The agent hasn't asked about that entry.")
  seen.check_unchanged(revision_of(note, own.in_use(saved.period()).entries, own.replies))
  check_words(text, "remark")
  own.set_reply(Reply { round: saved.round, entry_id: note.entry.id, text })
  access.save_history(edit db, user, id, own)
}
