// Who changes a draft, and what may be written in a draft or a note.
part of rules

import ../../share/entries { Entry }
import ../wording { has_words }

pub fn keep_for_drafts(before: State, after: State, edit tx: Tx) {
  edited_by_its_adult = tx.keeps_rule(
    "only an adult changes their entries, while their part is open",
    changes_only_own_entries(before, after, tx.user_id),
  )
  proved require edited_by_its_adult

  erased_with_its_adult =
    tx.keeps_rule("removing an adult erases their draft", erases_a_leavers_draft(before, after))
  proved require erased_with_its_adult

  text_has_words = tx.keeps_rule(
    "a new or changed explanation, street, city, note or reply has a letter or a digit",
    new_text_has_words(before, after),
  )
  proved require text_has_words
}

fn changes_only_own_entries(before: State, after: State, user_id: Str) -> Bool {
  after.histories.all_changes(before.histories, (key, _, stored) => {
    (id, adult_id) = key

    // A draft is erased when the agent removes its adult.
    if stored is none {
      saved = after.applications.get(id) else return false
      return saved.agent_id == user_id and not saved.has_adult(adult_id)
    }

    adult_id == user_id
      and stored?.owner == adult_id
      and before.applications.get(id)?.is_open_to(adult_id) == true
  })
}

fn erases_a_leavers_draft(before: State, after: State) -> Bool {
  all_edited_applications(before, after, (id, previous, saved) => {
    previous.adults.all(
      adult => saved.has_adult(adult.id) or not after.histories.has((id, adult.id))
    )
  })
}

fn new_text_has_words(before: State, after: State) -> Bool {
  in_drafts = after.histories.all_changes(before.histories, (key, earlier, later) => {
    draft = inside(later, key.1) else return true
    adds_only_words(inside(earlier, key.1) else History {}, draft)
  })

  in_drafts and after.corrections.all_changes(before.corrections, (key, earlier, later) => {
    old_notes = inside(earlier, key.2) else []
    (inside(later, key.2) else []).all(it => has_words(it.note) or old_notes.has(it))
  })
}

pub fn adds_only_words(previous: History, draft: History) -> Bool {
  draft.entries.all(entry => previous.entries.has(entry) or is_worded(entry, previous.entries))
    and draft.replies.all(reply => has_words(reply.text) or previous.replies.has(reply))
}

// Old data: a home that's edited may keep the street or the city that it had.
fn is_worded(entry: Entry, earlier: [Entry]) -> Bool {
  match entry.content {
    :explanation(explanation) => has_words(explanation.text)
    :home(home) => (has_words(home.street) and has_words(home.city)) or earlier.any(it => {
      it.id == entry.id
        and it.content is :home(was)
        and (has_words(home.street) or home.street == was.street)
        and (has_words(home.city) or home.city == was.city)
    })
  }
}
