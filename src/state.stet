// What the server saves, and the rules that it follows. Rows are held in memory, and each change is
// synced to a log on disk before the reply is sent.
part validity

import server/members
import server/private_rows { Private }
import server/saved_state
import server/store
import ../share/corrections { Correction }
import ./application { Application, UserName }
import ./history { History }
import ./landlord_rows { Link, Reference, StoredLinkKey, StoredReferenceKey }
import ./roles { Role }
import ./rules
import ./submission { Submission }

pub data ApplicationIndexes { person: store.Index<Text> }

pub ApplicationIndexes is store.Indexes<Text, Application> {
  fn add_keys(edit self, _id: Text, saved: Application) {
    @person.add(saved.agent_id)
    for adult in saved.adults { @person.add(adult.id) }
  }
}

pub data LinkIndexes { code_hash: store.Index<Text> }

pub LinkIndexes is store.Indexes<StoredLinkKey, Link> {
  fn add_keys(edit self, _key: StoredLinkKey, link: Link) {
    if link.code_hash is some(hash) { @code_hash.add_unique(hash) }
  }
}

pub type State {
  pub names: store.Table<Text, UserName> = store.Table(),  // by user id
  pub applications: store.Table<Text, Application, store.InMemory, ApplicationIndexes> =
    store.Table(),

  // By application and adult. Each is private to its adult.
  pub histories: store.Table<(Text, Text), Private<History>> = store.Table(),

  // By application and round. Each is private to its application, and only the agent reads it.
  pub submissions: store.Table<(Text, Int), Private<Submission>> = store.Table(),

  // By application, round and adult. Each is private to its adult, and the agent reads it too.
  pub corrections: store.Table<(Text, Int, Text), Private<List<Correction>>> = store.Table(),

  // Each is private to its application, and only the agent reads it.
  pub references: store.Table<StoredReferenceKey, Private<Reference>> = store.Table(),

  // The latest for each home. One that has ended may still be here, so ask `access.open_link`.
  pub links: store.Table<StoredLinkKey, Link, store.InMemory, LinkIndexes> = store.Table(),
}

pub State is store.Tables

pub const database = saved_state.Database<State>.new()

// Users sign in with an email address that they've shown is theirs. Their session is in a cookie.
pub const store_options: saved_state.Options = saved_state.Options {
  members: members.Options {
    token_transport: :cookie,
    names: :confirmed_emails,
    // Any admin can demote or disable the rest, so that one who leaves can be removed.
    top_role: Role.admin.rank(),
  },
}

pub State is saved_state.Stored {
  keeps_members = true
  keeps_jobs = true
  staff_role = Role.agent.rank()  // The lowest rank for an export that takes `Staff`.

  // This runs after every change, whichever mutation or job made it. If a rule is broken, nothing
  // is saved.
  fn rules(before: State, after: State, edit tx: saved_state.Tx) {
    // A new table won't compile until it's listed here. Give it rules in src/rules/.
    State {
      names,
      applications: _,
      histories: _,
      submissions: _,
      corrections: _,
      references: _,
      links: _,
    } = after

    only_own_name = names.all_changes(before.names, (member_id, _, _) => member_id == tx.user_id)
    tx.guard_rule(
      "only an agent can set someone else's name",
      only_own_name or tx.role >= Role.agent.rank(),
    )

    rules.keep_for_applications(before, after, edit tx)
    rules.keep_for_drafts(before, after, edit tx)
    rules.keep_for_finishing(before, after, edit tx)
    rules.keep_for_submissions(before, after, edit tx)
    rules.keep_for_notes(before, after, edit tx)
    rules.keep_for_landlords(before, after, edit tx)

    if not tx.skips_proof {
      proved require if before.is_valid() { after.is_valid() }
    }
  }

  // Every change is proved to keep the rows valid. This checks those that another release saved,
  // at a start, which is when `before` is empty.
  fn invariants(before: State, after: State, edit checks: saved_state.Checks) {
    passes = before.applications.size() > 0 or rules.has_valid_rows(after)
    checks.guard_rule("the rows are valid, and whoever has finished is ready to submit", passes)
    proved require if before.is_valid() and checks.have_passed() and passes { after.is_valid() }
  }
}
