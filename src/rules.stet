// The tests that `State.rules` makes of every change. They read only the rows that it touched.
part invariants
part reference_rules

import server/members { Members }
import server/private_rows { Private }
import ../share/corrections { Correction, revision_of }
import ../share/coverage
import ../share/entries { Entry }
import ../share/months { Span }
import ../share/timeline
import ./application { Adult, Application, Stage }
import ./history { History }
import ./roles { Role }
import ./state { State }
import ./submission { Statement, Submission }
import ./wording { has_words }

// Nothing that this reads may leave the file, so every public function here returns a Bool.
fn inside<T: Copy + Owned>(stored: Private<T>?, owner: Str) -> T? {
  try (try stored).read(private_rows.read_as(owner))
}

fn draft_of(db: State, id: Str, adult_id: Str) -> History {
  inside(db.histories.get((id, adult_id)), adult_id) else History {}
}

// Tests each application that was there before and has changed: its id, what it was and what it is.
fn all_edited_applications(
  before: State,
  after: State,
  holds: fn(Text, Application, Application) -> Bool,
) -> Bool {
  after.applications.all_changes(before.applications, (id, earlier, later) => {
    (some(previous), some(saved)) = (earlier, later) else return true
    holds(id, previous, saved)
  })
}

pub fn stays_as_opened(before: State, after: State, now: Moment) -> Bool {
  after.applications.all_changes(before.applications, (id, earlier, later) => {
    saved = later else return true
    previous = earlier else return saved.id == id and saved.opened_in == months.month_at(now)
    saved.id == previous.id
      and saved.agent_id == previous.agent_id
      and saved.opened_in == previous.opened_in
  })
}

pub fn only_the_agent_manages(before: State, after: State, user_id: Str) -> Bool {
  all_edited_applications(before, after, (_, previous, saved) => {
    if saved.terms == previous.terms and are_same_people(saved.adults, previous.adults) {
      return true
    }

    previous.agent_id == user_id and previous.stage.is_with_household()
  })
}

fn are_same_people(these: [Adult], those: [Adult]) -> Bool { these.map(who) == those.map(who) }

fn who(adult: Adult) -> Adult { Adult { ..adult, has_finished: false } }

// With no adults, every rule about each of them would hold.
pub fn has_a_household(before: State, after: State) -> Bool {
  after.applications.all_changes(before.applications, (_, earlier, later) => {
    later?.adults.is_empty() != true or earlier?.adults.is_empty() == true
  })
}

pub fn no_month_is_unexplained(before: State, after: State) -> Bool {
  after.applications.all_new_values(
    before.applications,
    saved => (
      saved.stage.is_handed_in(),
      (saved.id, saved.round),
      copy saved.adults,
      saved.period(),
    ),
    ((is_handed_in, key, adults, period)) => {
      if not is_handed_in { return true }
      submitted = inside(after.submissions.get(key), key.0) else return false
      submitted.accounts_for(adults, period)
    },
  )
}

// So what the agent decides on is never an earlier submission.
pub fn each_submission_is_a_round(before: State, after: State) -> Bool {
  after.applications.all_changes(before.applications, (id, earlier, later) => {
    saved = later else return true
    previous = earlier else return saved.round == 0
    if not is_submitting(previous, saved) { return saved.round == previous.round }
    saved.round == previous.round + 1 and not before.submissions.has((id, saved.round))
  })
}

fn is_submitting(previous: Application, saved: Application) -> Bool {
  previous.stage.is_with_household() and saved.stage is :submitted
}

pub fn its_agent_can_read_it(before: State, after: State, accounts: Members) -> Bool {
  all_edited_applications(before, after, (_, previous, saved) => {
    if not is_submitting(previous, saved) { return true }
    agent = accounts.get(saved.agent_id) else return false
    not agent.disabled and agent.role >= Role.agent.rank()
  })
}

pub fn submits_just_the_drafts(before: State, after: State, user_id: Str) -> Bool {
  after.submissions.all_changes(before.submissions, (key, _, sealed) => {
    (id, round) = key
    previous = before.applications.get(id) else return false
    saved = after.applications.get(id) else return false
    submitted = inside(sealed, id) else return false
    previous.has_adult(user_id)
      and is_submitting(previous, saved)
      and round == saved.round
      and copies_the_drafts(submitted, before, previous)
  })
}

fn copies_the_drafts(submitted: Submission, db: State, saved: Application) -> Bool {
  period = saved.period()
  submitted.period == period
    and submitted.statements == saved.adults.map(adult => Statement {
      adult,
      history: draft_of(db, saved.id, adult.id).in_use(period),
    })
}

pub fn everyone_has_finished(before: State, after: State) -> Bool {
  after.applications.all_new_values(
    before.applications,
    saved => (saved.stage.is_handed_in(), copy saved.adults),
    ((is_handed_in, adults)) => not is_handed_in or adults.all(adult => adult.has_finished),
  )
}

// Notes are about one round, so finishing in the change that begins the next would skip them.
pub fn finishing_comes_first(before: State, after: State) -> Bool {
  all_edited_applications(before, after, (_, previous, saved) => {
    not is_submitting(previous, saved) or previous.adults.all(adult => adult.has_finished)
  })
}

// Finishing is agreeing to apply for this property, with these people.
fn needs_agreement(previous: Application, saved: Application) -> Bool {
  saved.terms.property != previous.terms.property
    or not are_same_people(saved.adults, previous.adults)
}

pub fn a_change_reopens_everyone(before: State, after: State) -> Bool {
  all_edited_applications(before, after, (_, previous, saved) => {
    not needs_agreement(previous, saved) or saved.adults.all(adult => not adult.has_finished)
  })
}

// So a screen that has the current edition shows the current property and adults.
pub fn a_change_is_a_new_edition(before: State, after: State) -> Bool {
  all_edited_applications(before, after, (_, previous, saved) => {
    if needs_agreement(previous, saved) {
      saved.edition > previous.edition
    } else {
      saved.edition == previous.edition
    }
  })
}

pub fn finishes_only_for_self(before: State, after: State, user_id: Str) -> Bool {
  after.applications.all_changes(before.applications, (_, earlier, later) => {
    saved = later else return true
    saved.adults.all(adult => {
      not adult.has_finished or adult.id == user_id or earlier?.adults.has(adult) == true
    })
  })
}

// An entry that's out of sight when they finish could otherwise come back in a later round.
pub fn finishing_leaves_nothing_hidden(before: State, after: State) -> Bool {
  after.applications.all_changes(before.applications, (id, earlier, later) => {
    saved = later else return true
    saved.adults.all(adult => {
      if not adult.has_finished or earlier?.adults.has(adult) == true { return true }
      entered = draft_of(after, id, adult.id).entries
      shown = timeline.in_use(entered, saved.period())
      entered.all(entry => shown.has(entry))
    })
  })
}

// This is today's rule. `State.is_valid` asks less, as old_data.stet explains.
pub fn finishing_answers_every_note(before: State, after: State) -> Bool {
  all_edited_applications(before, after, (id, previous, saved) => {
    saved.adults.all(adult => {
      if not adult.has_finished or previous.adults.has(adult) { return true }
      draft = draft_of(after, id, adult.id)
      notes = inside(after.corrections.get((id, saved.round, adult.id)), adult.id) else []
      notes.all(note => not revision_of(note, draft.entries, draft.replies).needs_answer())
    })
  })
}

pub fn reopens_only_own_part(before: State, after: State, user_id: Str) -> Bool {
  all_edited_applications(before, after, (_, previous, saved) => {
    previous.agent_id == user_id or previous.adults.all(adult => {
      not adult.has_finished or adult.id == user_id or saved.adults.has(adult)
    })
  })
}

pub fn changes_only_own_entries(before: State, after: State, user_id: Str) -> Bool {
  after.histories.all_changes(before.histories, (key, _, stored) => {
    (id, adult_id) = key

    // A draft is erased when the agent removes its adult.
    if stored is none {
      saved = after.applications.get(id) else return false
      return saved.agent_id == user_id and not saved.has_adult(adult_id)
    }

    adult_id == user_id
      and stored?.owner == adult_id
      and before.applications.get(id)?.is_open_to(adult_id) == true
  })
}

pub fn new_text_has_words(before: State, after: State) -> Bool {
  in_drafts = after.histories.all_changes(before.histories, (key, earlier, later) => {
    draft = inside(later, key.1) else return true
    adds_only_words(inside(earlier, key.1) else History {}, draft)
  })

  in_drafts and after.corrections.all_changes(before.corrections, (key, earlier, later) => {
    old_notes = inside(earlier, key.2) else []
    (inside(later, key.2) else []).all(it => has_words(it.note) or old_notes.has(it))
  })
}

pub fn adds_only_words(previous: History, draft: History) -> Bool {
  draft.entries.all(entry => previous.entries.has(entry) or is_worded(entry, previous.entries))
    and draft.replies.all(reply => has_words(reply.text) or previous.replies.has(reply))
}

// Old data: a home that's edited may keep the street or the city that it had.
fn is_worded(entry: Entry, earlier: [Entry]) -> Bool {
  match entry.content {
    :explanation(explanation) => has_words(explanation.text)
    :home(home) => (has_words(home.street) and has_words(home.city)) or earlier.any(it => {
      it.id == entry.id
        and it.content is :home(was)
        and (has_words(home.street) or home.street == was.street)
        and (has_words(home.city) or home.city == was.city)
    })
  }
}

pub fn erases_a_leavers_draft(before: State, after: State) -> Bool {
  all_edited_applications(before, after, (id, previous, saved) => {
    previous.adults.all(
      adult => saved.has_adult(adult.id) or not after.histories.has((id, adult.id))
    )
  })
}

pub fn follows_the_stages(before: State, after: State, user_id: Str) -> Bool {
  after.applications.all_changes(before.applications, (_, earlier, later) => {
    saved = later else return false
    previous = earlier else return saved.stage is :open
    may_move(
      previous.stage,
      saved.stage,
      is_agent: previous.agent_id == user_id,
      is_adult: previous.has_adult(user_id),
    )
  })
}

// A change that keeps the stage counts as a move too, so a closed application can't change at all.
table may_move(from: Stage, to: Stage, is_agent: Bool, is_adult: Bool) -> Bool {
  _                                | _                      | false | false => false
  :open                            | :open                  | _     | _     => true
  :returned                        | :returned              | _     | _     => true
  :open or :returned               | :submitted             | _     | true  => true
  :submitted                       | :accepted or :returned | true  | _     => true
  :open or :submitted or :returned | :withdrawn             | true  | _     => true
  _                                | _                      | _     | _     => false
}

// Housemates see this time, so it mustn't show when someone last worked on their draft.
pub fn dates_only_the_stage(before: State, after: State, now: Moment) -> Bool {
  all_edited_applications(before, after, (_, previous, saved) => {
    saved.stage_since == previous.stage_since
      or (saved.stage != previous.stage and saved.stage_since == now)
  })
}

pub fn only_the_agent_returns(before: State, after: State, user_id: Str) -> Bool {
  after.corrections.all_changes(before.corrections, (key, _, _) => {
    saved = after.applications.get(key.0) else return false
    saved.agent_id == user_id and saved.stage is :returned
  })
}

// A note has a copy of its entry, so one that's saved for the wrong adult would show them that.
pub fn notes_quote_their_adult(before: State, after: State) -> Bool {
  after.corrections.all_changes(before.corrections, (key, earlier, later) => {
    (id, round, adult_id) = key
    if later is none { return true }
    notes = inside(later, adult_id) else return false
    saved = after.applications.get(id) else return false
    submitted = inside(after.submissions.get((id, round)), id) else return false
    old_notes = inside(earlier, adult_id) else []
    saved.round == round and saved.adults.any(adult => {
      adult.id == adult_id
        and submitted.history_of(adult) is some(own)
        and notes.all(
          note => old_notes.has(note) or (note.round == round and own.entries.has(note.entry))
        )
    })
  })
}

// Otherwise an adult could finish by losing a note, and not by answering it.
pub fn notes_stay(before: State, after: State) -> Bool {
  after.corrections.all_changes(before.corrections, (key, earlier, later) => {
    (id, _, adult_id) = key
    if after.applications.get(id)?.has_adult(adult_id) == false { return true }
    notes = inside(later, adult_id) else []
    (inside(earlier, adult_id) else []).all(note => notes.has(note))
  })
}
