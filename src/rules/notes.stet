// The entries that an agent returns, and her notes on them.
part of rules

pub fn keep_for_notes(before: State, after: State, edit tx: Tx) {
  returned_by_agent = tx.keeps_rule(
    "only its agent returns an application's entries",
    only_the_agent_returns(before, after, tx.user_id),
  )
  proved require returned_by_agent

  note_quotes_own_entry = tx.keeps_rule(
    "a note quotes an entry of its own adult, from the latest submission",
    notes_quote_their_adult(before, after),
  )
  proved require note_quotes_own_entry

  note_stays_with_adult =
    tx.keeps_rule("a note stays for as long as its adult does", notes_stay(before, after))
  proved require note_stays_with_adult
}

fn only_the_agent_returns(before: State, after: State, user_id: Str) -> Bool {
  after.corrections.all_changes(before.corrections, (key, _, _) => {
    saved = after.applications.get(key.0) else return false
    saved.agent_id == user_id and saved.stage is :returned
  })
}

// A note has a copy of its entry, so one that's saved for the wrong adult would show them that.
fn notes_quote_their_adult(before: State, after: State) -> Bool {
  after.corrections.all_changes(before.corrections, (key, earlier, later) => {
    (id, round, adult_id) = key
    if later is none { return true }
    notes = inside(later, adult_id) else return false
    saved = after.applications.get(id) else return false
    submitted = inside(after.submissions.get((id, round)), id) else return false
    old_notes = inside(earlier, adult_id) else []
    saved.round == round and saved.adults.any(adult => {
      adult.id == adult_id
        and submitted.history_of(adult) is some(own)
        and notes.all(
          note => old_notes.has(note) or (note.round == round and own.entries.has(note.entry))
        )
    })
  })
}

// Otherwise an adult could finish by losing a note, and not by answering it.
fn notes_stay(before: State, after: State) -> Bool {
  after.corrections.all_changes(before.corrections, (key, earlier, later) => {
    (id, _, adult_id) = key
    if after.applications.get(id)?.has_adult(adult_id) == false { return true }
    notes = inside(later, adult_id) else []
    (inside(earlier, adult_id) else []).all(note => notes.has(note))
  })
}
