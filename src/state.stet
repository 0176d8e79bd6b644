// What the server saves, and the rules that it follows. Rows are held in memory, and each change is
// synced to a log on disk before the reply is sent.
part validity

import server/members
import server/private_rows { Private }
import server/saved_state
import server/store
import ../share/corrections { Correction }
import ./application { Application, UserName }
import ./history { History }
import ./landlord_rows { Link, Reference, StoredLinkKey, StoredReferenceKey }
import ./roles { Role }
import ./rules
import ./submission { Submission }

pub data ApplicationIndexes { person: store.Index<Text> }

pub ApplicationIndexes is store.Indexes<Text, Application> {
  fn add_keys(edit self, _id: Text, saved: Application) {
    @person.add(saved.agent_id)
    for adult in saved.adults { @person.add(adult.id) }
  }
}

pub data LinkIndexes { code_hash: store.Index<Text> }

pub LinkIndexes is store.Indexes<StoredLinkKey, Link> {
  fn add_keys(edit self, _key: StoredLinkKey, link: Link) {
    if link.code_hash is some(hash) { @code_hash.add_unique(hash) }
  }
}

pub type State {
  pub names: store.Table<Text, UserName> = store.Table(),  // by user id
  pub applications: store.Table<Text, Application, store.InMemory, ApplicationIndexes> =
    store.Table(),

  // By application and adult. Each is private to its adult.
  pub histories: store.Table<(Text, Text), Private<History>> = store.Table(),

  // By application and round. Each is private to its application, and only the agent reads it.
  pub submissions: store.Table<(Text, Int), Private<Submission>> = store.Table(),

  // By application, round and adult. Each is private to its adult, and the agent reads it too.
  pub corrections: store.Table<(Text, Int, Text), Private<List<Correction>>> = store.Table(),

  // Each is private to its application, and only the agent reads it.
  pub references: store.Table<StoredReferenceKey, Private<Reference>> = store.Table(),

  // The latest for each home. One that has ended may still be here, so ask `access.open_link`.
  pub links: store.Table<StoredLinkKey, Link, store.InMemory, LinkIndexes> = store.Table(),
}

pub State is store.Tables

pub const database = saved_state.Database<State>.new()

// Users sign in with an email address that they've shown is theirs. Their session is in a cookie.
pub const store_options: saved_state.Options = saved_state.Options {
  members: members.Options {
    token_transport: :cookie,
    names: :confirmed_emails,
    // Any admin can demote or disable the rest, so that one who leaves can be removed.
    top_role: Role.admin.rank(),
  },
}

pub State is saved_state.Stored {
  keeps_members = true
  keeps_jobs = true
  staff_role = Role.agent.rank()  // The lowest rank for an export that takes `Staff`.

  // This runs after every change, whichever mutation or job made it. If a rule is broken,
  // nothing is saved. To add a rule, copy one of these, and test it in state.tests.
  fn rules(before: State, after: State, edit tx: saved_state.Tx) {
    // A new table won't compile until it's listed here. Give it a rule, or write `name: _`.
    State {
      names,
      applications,
      histories: _,
      submissions,
      corrections: _,
      references: _,
      links: _,
    } = after

    only_own_name = names.all_changes(before.names, (member_id, _, _) => member_id == tx.user_id)
    tx.guard_rule(
      "only an agent can set someone else's name",
      only_own_name or tx.role >= Role.agent.rank(),
    )

    is_by_agent = applications.all_new_values(
      before.applications,
      saved => saved.agent_id,
      id => id == tx.user_id and tx.role >= Role.agent.rank(),
    )
    kept_agents = tx.keeps_rule("only an agent opens an application, in her own name", is_by_agent)
    proved require kept_agents

    kept_origin = tx.keeps_rule(
      "an application keeps its id, its agent and the month in which it was opened",
      rules.stays_as_opened(before, after, tx.now),
    )
    proved require kept_origin

    kept_terms = tx.keeps_rule(
      "only its agent changes the terms or the adults, while it's with the household",
      rules.only_the_agent_manages(before, after, tx.user_id),
    )
    proved require kept_terms

    kept_household =
      tx.keeps_rule("an application has an adult", rules.has_a_household(before, after))
    proved require kept_household

    kept_housemates = tx.keeps_rule(
      "nobody reopens a housemate's part",
      rules.reopens_only_own_part(before, after, tx.user_id),
    )
    proved require kept_housemates

    kept_entries = tx.keeps_rule(
      "only an adult changes their entries, while their part is open",
      rules.changes_only_own_entries(before, after, tx.user_id),
    )
    proved require kept_entries

    kept_erasure = tx.keeps_rule(
      "removing an adult erases their draft",
      rules.erases_a_leavers_draft(before, after),
    )
    proved require kept_erasure

    kept_months = tx.keeps_rule(
      "nothing is submitted with a month unexplained",
      rules.no_month_is_unexplained(before, after),
    )
    proved require kept_months

    kept_finishing = tx.keeps_rule(
      "nothing is submitted until each adult has said that they've finished",
      rules.everyone_has_finished(before, after)
        and rules.finishing_comes_first(before, after)
        and rules.finishes_only_for_self(before, after, tx.user_id),
    )
    proved require kept_finishing

    kept_sight = tx.keeps_rule(
      "finishing erases the explanations that are no longer needed",
      rules.finishing_leaves_nothing_hidden(before, after),
    )
    proved require kept_sight

    kept_corrections = tx.keeps_rule(
      "nobody finishes with a note unanswered, and spaces are no answer",
      rules.finishing_answers_every_note(before, after),
    )
    proved require kept_corrections

    kept_agreement = tx.keeps_rule(
      "changing the property or the adults reopens everyone's part",
      rules.a_change_reopens_everyone(before, after),
    )
    proved require kept_agreement

    kept_editions = tx.keeps_rule(
      "changing the property or the adults begins a new edition, and nothing else does",
      rules.a_change_is_a_new_edition(before, after),
    )
    proved require kept_editions

    kept_reader = tx.keeps_rule(
      "nothing is submitted while its agent can't read it",
      rules.its_agent_can_read_it(before, after, tx.members),
    )
    proved require kept_reader

    kept_submissions = tx.keeps_rule(
      "what was submitted is never changed",
      submissions.all_old_rows(before.submissions, _ => false),
    )
    proved require kept_submissions

    kept_copies = tx.keeps_rule(
      "a submission is saved only as the household submits, and is a copy of their drafts",
      rules.submits_just_the_drafts(before, after, tx.user_id),
    )
    proved require kept_copies

    kept_rounds = tx.keeps_rule(
      "each submission begins the next round, and nothing else does",
      rules.each_submission_is_a_round(before, after),
    )
    proved require kept_rounds

    kept_stages = tx.keeps_rule(
      "the household submits, its agent decides, and a closed application stays closed",
      rules.follows_the_stages(before, after, tx.user_id),
    )
    proved require kept_stages

    kept_time = tx.keeps_rule(
      "an application's time changes only with its stage",
      rules.dates_only_the_stage(before, after, tx.now),
    )
    proved require kept_time

    kept_returns = tx.keeps_rule(
      "only its agent returns an application's entries",
      rules.only_the_agent_returns(before, after, tx.user_id),
    )
    proved require kept_returns

    kept_quotes = tx.keeps_rule(
      "a note quotes an entry of its own adult, from the latest submission",
      rules.notes_quote_their_adult(before, after),
    )
    proved require kept_quotes

    kept_notes =
      tx.keeps_rule("a note stays for as long as its adult does", rules.notes_stay(before, after))
    proved require kept_notes

    kept_words = tx.keeps_rule(
      "a new or changed explanation, street, city, note or reply has a letter or a digit",
      rules.new_text_has_words(before, after),
    )
    proved require kept_words

    kept_permission = tx.keeps_rule(
      "no landlord is asked, and no answer is saved, without submitted permission for that home",
      rules.references_have_permission(before, after)
        and rules.links_have_permission(before, after),
    )
    proved require kept_permission

    kept_outsiders = tx.keeps_rule(
      "an application has no link to the address of one of its adults",
      rules.no_link_is_to_an_adult(before, after),
    )
    proved require kept_outsiders

    kept_requests = tx.keeps_rule(
      "only its agent asks, about a home that isn't answered, and at most three times in a round",
      rules.only_the_agent_asks(before, after, tx.user_id, tx.now),
    )
    proved require kept_requests

    kept_records = tx.keeps_rule(
      "only its agent records an answer, or removes one",
      rules.only_the_agent_records(before, after, tx.user_id),
    )
    proved require kept_records

    kept_invitations = tx.keeps_rule(
      "a landlord answers only within 14 days of being asked, while the agent is available",
      rules.landlords_answer_when_asked(before, after, tx.members, tx.now),
    )
    proved require kept_invitations

    kept_answers = tx.keeps_rule(
      "a landlord's own answer never changes",
      rules.landlords_answers_stay(before, after),
    )
    proved require kept_answers

    kept_endings = tx.keeps_rule(
      "a link that an answer has ended stays ended, even if that's removed",
      rules.ended_links_stay_ended(before, after),
    )
    proved require kept_endings

    if not tx.skips_proof {
      proved require if before.is_valid() { after.is_valid() }
    }
  }

  // Every change is proved to keep the rows valid. This checks those that another release saved,
  // at a start, which is when `before` is empty.
  fn invariants(before: State, after: State, edit checks: saved_state.Checks) {
    passes = before.applications.size() > 0 or rules.has_valid_rows(after)
    checks.guard_rule("the rows are valid, and whoever has finished is ready to submit", passes)
    proved require if before.is_valid() and checks.have_passed() and passes { after.is_valid() }
  }
}
