// What it takes to finish, and what reopens a part.
part of rules

import ../../share/corrections { revision_of }
import ../../share/timeline

pub fn keep_for_finishing(before: State, after: State, edit tx: Tx) {
  all_finish_first = tx.keeps_rule(
    "nothing is submitted until each adult has said that they've finished",
    everyone_has_finished(before, after)
      and finishing_comes_first(before, after)
      and finishes_only_for_self(before, after, tx.user_id),
  )
  proved require all_finish_first

  unneeded_explanations_go = tx.keeps_rule(
    "finishing erases the explanations that are no longer needed",
    finishing_leaves_nothing_hidden(before, after),
  )
  proved require unneeded_explanations_go

  notes_are_answered = tx.keeps_rule(
    "nobody finishes with a note unanswered, and spaces are no answer",
    finishing_answers_every_note(before, after),
  )
  proved require notes_are_answered

  housemates_stay_finished = tx.keeps_rule(
    "nobody reopens a housemate's part",
    reopens_only_own_part(before, after, tx.user_id),
  )
  proved require housemates_stay_finished

  change_reopens_all = tx.keeps_rule(
    "changing the property or the adults reopens everyone's part",
    a_change_reopens_everyone(before, after),
  )
  proved require change_reopens_all

  change_is_new_edition = tx.keeps_rule(
    "changing the property or the adults begins a new edition, and nothing else does",
    a_change_is_a_new_edition(before, after),
  )
  proved require change_is_new_edition
}

fn everyone_has_finished(before: State, after: State) -> Bool {
  after.applications.all_new_values(
    before.applications,
    saved => (saved.stage.is_handed_in(), copy saved.adults),
    ((is_handed_in, adults)) => not is_handed_in or adults.all(adult => adult.has_finished),
  )
}

// Notes are about one round, so finishing in the change that begins the next would skip them.
fn finishing_comes_first(before: State, after: State) -> Bool {
  all_edited_applications(before, after, (_, previous, saved) => {
    not is_submitting(previous, saved) or previous.adults.all(adult => adult.has_finished)
  })
}

fn finishes_only_for_self(before: State, after: State, user_id: Str) -> Bool {
  after.applications.all_changes(before.applications, (_, earlier, later) => {
    saved = later else return true
    saved.adults.all(adult => {
      not adult.has_finished or adult.id == user_id or earlier?.adults.has(adult) == true
    })
  })
}

// An entry that's out of sight when they finish could otherwise come back in a later round.
fn finishing_leaves_nothing_hidden(before: State, after: State) -> Bool {
  after.applications.all_changes(before.applications, (id, earlier, later) => {
    saved = later else return true
    saved.adults.all(adult => {
      if not adult.has_finished or earlier?.adults.has(adult) == true { return true }
      entered = draft_of(after, id, adult.id).entries
      shown = timeline.in_use(entered, saved.period())
      entered.all(entry => shown.has(entry))
    })
  })
}

// This is today's rule. `State.is_valid` asks less, as old_data.stet explains.
fn finishing_answers_every_note(before: State, after: State) -> Bool {
  all_edited_applications(before, after, (id, previous, saved) => {
    saved.adults.all(adult => {
      if not adult.has_finished or previous.adults.has(adult) { return true }
      draft = draft_of(after, id, adult.id)
      notes = inside(after.corrections.get((id, saved.round, adult.id)), adult.id) else []
      notes.all(note => not revision_of(note, draft.entries, draft.replies).needs_answer())
    })
  })
}

fn reopens_only_own_part(before: State, after: State, user_id: Str) -> Bool {
  all_edited_applications(before, after, (_, previous, saved) => {
    previous.agent_id == user_id or previous.adults.all(adult => {
      not adult.has_finished or adult.id == user_id or saved.adults.has(adult)
    })
  })
}

fn a_change_reopens_everyone(before: State, after: State) -> Bool {
  all_edited_applications(before, after, (_, previous, saved) => {
    not needs_agreement(previous, saved) or saved.adults.all(adult => not adult.has_finished)
  })
}

// Finishing is agreeing to apply for this property, with these people.
fn needs_agreement(previous: Application, saved: Application) -> Bool {
  saved.terms.property != previous.terms.property
    or not are_same_people(saved.adults, previous.adults)
}

// So a screen that has the current edition shows the current property and adults.
fn a_change_is_a_new_edition(before: State, after: State) -> Bool {
  all_edited_applications(before, after, (_, previous, saved) => {
    if needs_agreement(previous, saved) {
      saved.edition > previous.edition
    } else {
      saved.edition == previous.edition
    }
  })
}
