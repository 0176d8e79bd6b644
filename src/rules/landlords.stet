// Who asks a landlord, and who answers for a home.
part of rules

import ../../share/entries { EntryId, Home }
import ../landlord_rows { LinkKey, Reference, ReferenceKey, Request }

pub fn keep_for_landlords(before: State, after: State, edit tx: Tx) {
  has_permission = tx.keeps_rule(
    "no landlord is asked, and no answer is saved, without submitted permission for that home",
    references_have_permission(before, after) and links_have_permission(before, after),
  )
  proved require has_permission

  links_avoid_adults = tx.keeps_rule(
    "an application has no link to the address of one of its adults",
    no_link_is_to_an_adult(before, after),
  )
  proved require links_avoid_adults

  asked_by_agent = tx.keeps_rule(
    "only its agent asks, about a home that isn't answered, and at most three times in a round",
    only_the_agent_asks(before, after, tx.user_id, tx.now),
  )
  proved require asked_by_agent

  recorded_by_agent = tx.keeps_rule(
    "only its agent records an answer, or removes one",
    only_the_agent_records(before, after, tx.user_id),
  )
  proved require recorded_by_agent

  landlord_answers_in_time = tx.keeps_rule(
    "a landlord answers only within 14 days of being asked, while the agent is available",
    landlords_answer_when_asked(before, after, tx.members, tx.now),
  )
  proved require landlord_answers_in_time

  landlords_answer_is_fixed =
    tx.keeps_rule("a landlord's own answer never changes", landlords_answers_stay(before, after))
  proved require landlords_answer_is_fixed

  ended_link_stays_ended = tx.keeps_rule(
    "a link that an answer has ended stays ended, even if that's removed",
    ended_links_stay_ended(before, after),
  )
  proved require ended_link_stays_ended
}

fn references_have_permission(before: State, after: State) -> Bool {
  after.references.all_changes(before.references, (stored, _, _) => {
    ReferenceKey { application_id: id, adult_id, entry_id, .. } = ReferenceKey(stored)
    has_submitted(before, id, adult_id, entry_id, home => home.may_contact)
  })
}

fn links_have_permission(before: State, after: State) -> Bool {
  after.links.all_changes(before.links, (stored, _, link) => {
    LinkKey { application_id: id, address, adult_id, entry_id } = LinkKey(stored)
    link is none or has_submitted(before, id, adult_id, entry_id, home => {
      home.may_contact and home.landlord_email is some(given) and "{given}" == address
    })
  })
}

// Whether the application is submitted or returned, and its latest submission has such a home for
// that adult, who is still applying.
fn has_submitted(
  db: State,
  id: Str,
  adult_id: Str,
  entry_id: EntryId,
  fits: fn(Home) -> Bool,
) -> Bool {
  saved = db.applications.get(id) else return false
  latest = inside(db.submissions.get((id, saved.round)), id) else return false
  saved.stage is :submitted | :returned
    and saved.adults.any(
      adult => adult.id == adult_id and latest.home_of(adult, entry_id) is some(home) and fits(home)
    )
}

// Otherwise a housemate could read where an adult lived, or an adult could vouch for themselves.
fn no_link_is_to_an_adult(before: State, after: State) -> Bool {
  new_links_are_fine = after.links.all_changes(before.links, (stored, earlier, later) => {
    if earlier is not none or later is none { return true }
    key = LinkKey(stored)
    after.applications.get(key.application_id)?.has_address(key.address) == false
  })

  new_links_are_fine and all_edited_applications(before, after, (id, previous, saved) => {
    saved.adults.all(
      adult => previous.has_address(adult.email) or after.links.count_under((id, adult.email)) == 0
    )
  })
}

fn only_the_agent_asks(before: State, after: State, user_id: Str, now: Moment) -> Bool {
  all_changed_references(before, after, (key, was, changed) => {
    if changed.request == was.request { return true }
    saved = before.applications.get(key.application_id) else return false
    number = was.times_asked_in(saved.round)
    saved.agent_id == user_id
      and was.response is none
      and number < 3
      and changed.request == Request { round: saved.round, number: number + 1, at: now }
  })
}

fn only_the_agent_records(before: State, after: State, user_id: Str) -> Bool {
  all_changed_references(before, after, (key, was, changed) => {
    changed.response == was.response
      or has_landlords_own_answer(changed)
      or before.applications.get(key.application_id)?.agent_id == user_id
  })
}

// A rule can't see the code, so this is what else it takes.
fn landlords_answer_when_asked(
  before: State,
  after: State,
  accounts: Members,
  now: Moment,
) -> Bool {
  all_changed_references(before, after, (key, was, changed) => {
    if changed.response == was.response or not has_landlords_own_answer(changed) { return true }
    request = was.request else return false
    not has_been_answered(was)
      and now - request.at < 24h * 14
      and before.applications.get(key.application_id)?.is_attended(accounts) == true
  })
}

fn landlords_answers_stay(before: State, after: State) -> Bool {
  all_changed_references(
    before,
    after,
    (_, was, changed) => not has_landlords_own_answer(was) or changed.response == was.response,
  )
}

// Only a new request, which has a new link, can follow an answer.
fn ended_links_stay_ended(before: State, after: State) -> Bool {
  all_changed_references(before, after, (_, was, changed) => {
    not has_been_answered(was) or has_been_answered(changed) or changed.request != was.request
  })
}

// Tests each reference that has changed, along with what it was. One that isn't there is blank.
fn all_changed_references(
  before: State,
  after: State,
  holds: fn(ReferenceKey, Reference, Reference) -> Bool,
) -> Bool {
  after.references.all_changes(before.references, (stored, earlier, later) => {
    key = ReferenceKey(stored)
    id = key.application_id
    holds(key, inside(earlier, id) else Reference {}, inside(later, id) else Reference {})
  })
}

// These two read the saved fields, and not `Reference.standing`, so that they check that too.
fn has_landlords_own_answer(saved: Reference) -> Bool {
  saved.response is some(response) and not response.is_by_phone
}

// Since its latest request, if it has one.
fn has_been_answered(saved: Reference) -> Bool {
  saved.response is not none or saved.is_record_removed
}
