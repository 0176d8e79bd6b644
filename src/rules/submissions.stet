// What's submitted, and how an application moves from stage to stage.
part of rules

import server/members { Members }
import ../application { Stage }
import ../submission { Statement, Submission }

pub fn keep_for_submissions(before: State, after: State, edit tx: Tx) {
  months_are_explained = tx.keeps_rule(
    "nothing is submitted with a month unexplained",
    no_month_is_unexplained(before, after),
  )
  proved require months_are_explained

  agent_can_read = tx.keeps_rule(
    "nothing is submitted while its agent can't read it",
    its_agent_can_read_it(before, after, tx.members),
  )
  proved require agent_can_read

  submissions_are_fixed =
    tx.keeps_rule("what was submitted is never changed", submissions_stay(before, after))
  proved require submissions_are_fixed

  submission_copies_drafts = tx.keeps_rule(
    "a submission is saved only as the household submits, and is a copy of their drafts",
    submits_just_the_drafts(before, after, tx.user_id),
  )
  proved require submission_copies_drafts

  submission_begins_round = tx.keeps_rule(
    "each submission begins the next round, and nothing else does",
    each_submission_is_a_round(before, after),
  )
  proved require submission_begins_round

  stages_are_followed = tx.keeps_rule(
    "the household submits, its agent decides, and a closed application stays closed",
    follows_the_stages(before, after, tx.user_id),
  )
  proved require stages_are_followed

  time_follows_stage = tx.keeps_rule(
    "an application's time changes only with its stage",
    dates_only_the_stage(before, after, tx.now),
  )
  proved require time_follows_stage
}

fn no_month_is_unexplained(before: State, after: State) -> Bool {
  after.applications.all_new_values(
    before.applications,
    saved => (
      saved.stage.is_handed_in(),
      (saved.id, saved.round),
      copy saved.adults,
      saved.period(),
    ),
    ((is_handed_in, key, adults, period)) => {
      if not is_handed_in { return true }
      submitted = inside(after.submissions.get(key), key.0) else return false
      submitted.accounts_for(adults, period)
    },
  )
}

fn its_agent_can_read_it(before: State, after: State, accounts: Members) -> Bool {
  all_edited_applications(before, after, (_, previous, saved) => {
    if not is_submitting(previous, saved) { return true }
    agent = accounts.get(saved.agent_id) else return false
    not agent.disabled and agent.role >= Role.agent.rank()
  })
}

fn is_submitting(previous: Application, saved: Application) -> Bool {
  previous.stage.is_with_household() and saved.stage is :submitted
}

fn submissions_stay(before: State, after: State) -> Bool {
  after.submissions.all_old_rows(before.submissions, _ => false)
}

fn submits_just_the_drafts(before: State, after: State, user_id: Str) -> Bool {
  after.submissions.all_changes(before.submissions, (key, _, sealed) => {
    (id, round) = key
    previous = before.applications.get(id) else return false
    saved = after.applications.get(id) else return false
    submitted = inside(sealed, id) else return false
    previous.has_adult(user_id)
      and is_submitting(previous, saved)
      and round == saved.round
      and copies_the_drafts(submitted, before, previous)
  })
}

fn copies_the_drafts(submitted: Submission, db: State, saved: Application) -> Bool {
  period = saved.period()
  submitted.period == period
    and submitted.statements == saved.adults.map(adult => Statement {
      adult,
      history: draft_of(db, saved.id, adult.id).in_use(period),
    })
}

// So what the agent decides on is never an earlier submission.
fn each_submission_is_a_round(before: State, after: State) -> Bool {
  after.applications.all_changes(before.applications, (id, earlier, later) => {
    saved = later else return true
    previous = earlier else return saved.round == 0
    if not is_submitting(previous, saved) { return saved.round == previous.round }
    saved.round == previous.round + 1 and not before.submissions.has((id, saved.round))
  })
}

fn follows_the_stages(before: State, after: State, user_id: Str) -> Bool {
  after.applications.all_changes(before.applications, (_, earlier, later) => {
    saved = later else return false
    previous = earlier else return saved.stage is :open
    may_move(
      previous.stage,
      saved.stage,
      is_agent: previous.agent_id == user_id,
      is_adult: previous.has_adult(user_id),
    )
  })
}

// A change that keeps the stage counts as a move too, so a closed application can't change at all.
table may_move(from: Stage, to: Stage, is_agent: Bool, is_adult: Bool) -> Bool {
  _                                | _                      | false | false => false
  :open                            | :open                  | _     | _     => true
  :returned                        | :returned              | _     | _     => true
  :open or :returned               | :submitted             | _     | true  => true
  :submitted                       | :accepted or :returned | true  | _     => true
  :open or :submitted or :returned | :withdrawn             | true  | _     => true
  _                                | _                      | _     | _     => false
}

// Housemates see this time, so it mustn't show when someone last worked on their draft.
fn dates_only_the_stage(before: State, after: State, now: Moment) -> Bool {
  all_edited_applications(before, after, (_, previous, saved) => {
    saved.stage_since == previous.stage_since
      or (saved.stage != previous.stage and saved.stage_since == now)
  })
}
