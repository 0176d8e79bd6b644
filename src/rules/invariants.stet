// Checks that stored rows are valid. This reads them all, so it's for a start and not for a change.
part of rules

import ../../share/corrections { Correction }
import ../../share/coverage
import ../../share/months { Span }
import ../old_data

pub fn has_valid_rows(db: State) -> Bool {
  claim result == db.is_valid()

  ids_are_distinct(db) and notes_follow_submissions(db) and all_may_stay_finished(db)
}

fn ids_are_distinct(db: State) -> Bool {
  claim result == db.ids_are_distinct()

  db.applications.all().values().all(saved => saved.has_distinct_adults())
    and db.histories.all().keys().all(key => draft_of(db, key.0, key.1).is_numbered())
}

fn notes_follow_submissions(db: State) -> Bool {
  claim result == db.notes_follow_submissions()

  db.corrections.all()
    .keys()
    .all(key => db.applications.get(key.0) is some(saved) and key.1 <= saved.round)
}

fn all_may_stay_finished(db: State) -> Bool {
  claim result == db.all_may_stay_finished()

  db.applications.all().to_list().all(((id, saved)) => {
    saved.adults.all(adult => not adult.has_finished or may_stay_finished(db, id, adult.id))
  })
}

fn may_stay_finished(db: State, id: Text, adult_id: Text) -> Bool {
  claim result == db.may_stay_finished(id, adult_id)

  saved = db.applications.get(id) else return false
  notes = inside(db.corrections.get((id, saved.round, adult_id)), adult_id) else []
  draft_may_stay_finished(draft_of(db, id, adult_id), notes, saved.period())
}

fn draft_may_stay_finished(draft: History, notes: [Correction], period: Span) -> Bool {
  claim result == draft.may_stay_finished(notes, period)

  coverage.is_complete(draft.entries, period) and old_data.were_all_answered(notes, draft, period)
}
