// Checks that stored rows are valid. This reads them all, so it's for a start and not for a change.
part of rules

pub fn has_valid_rows(db: State) -> Bool {
  claim result == db.is_valid()

  ids_are_distinct(db) and notes_follow_submissions(db) and finished_are_ready(db)
}

fn ids_are_distinct(db: State) -> Bool {
  claim result == db.ids_are_distinct()

  db.applications.all().values().all(saved => saved.has_distinct_adults())
    and db.histories.all().keys().all(key => draft_of(db, key.0, key.1).is_numbered())
}

fn notes_follow_submissions(db: State) -> Bool {
  claim result == db.notes_follow_submissions()

  db.corrections.all()
    .keys()
    .all(key => db.applications.get(key.0) is some(saved) and key.1 <= saved.round)
}

fn finished_are_ready(db: State) -> Bool {
  claim result == db.finished_are_ready()

  db.applications.all().to_list().all(((id, saved)) => {
    saved.adults.all(adult => not adult.has_finished or is_ready(db, id, adult.id))
  })
}

fn is_ready(db: State, id: Text, adult_id: Text) -> Bool {
  claim result == db.is_ready(id, adult_id)

  saved = db.applications.get(id) else return false
  notes = inside(db.corrections.get((id, saved.round, adult_id)), adult_id) else []
  leaves_nothing_open(draft_of(db, id, adult_id), notes, saved.period())
}

fn leaves_nothing_open(draft: History, notes: [Correction], period: Span) -> Bool {
  claim result == draft.is_ready(notes, period)

  if not coverage.is_complete(draft.entries, period) { return false }
  if notes.is_empty() { return true }
  in_use = timeline.in_use(draft.entries, period)
  notes.all(
    note => not in_use.has(note.entry)
      or draft.replies.any(reply => reply.round == note.round and reply.entry_id == note.entry.id)
  )
}
