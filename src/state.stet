// What the server saves, and the rules that it follows. Rows are held in memory, and each change is
// synced to a log on disk before the reply is sent.
import server/members
import server/private_rows { Private }
import server/saved_state
import server/store
import ./application { Application, UserName }
import ./history { History }
import ./roles { Role }

pub data ApplicationIndexes { person: store.Index<Text> }

pub ApplicationIndexes is store.Indexes<Text, Application> {
  fn add_keys(edit self, _id: Text, saved: Application) {
    @person.add(saved.agent_id)
    for adult in saved.adults { @person.add(adult.id) }
  }
}

pub type State {
  pub names: store.Table<Text, UserName> = store.Table(),  // by user id
  pub applications: store.Table<Text, Application, store.InMemory, ApplicationIndexes> =
    store.Table(),

  // By application and adult. Each is private to its adult.
  pub histories: store.Table<(Text, Text), Private<History>> = store.Table(),
}

pub State is store.Tables

pub const database = saved_state.Database<State>.new()

// Users sign in with an email address that they've shown is theirs. Their session is in a cookie.
pub const store_options: saved_state.Options = saved_state.Options {
  members: members.Options {
    token_transport: :cookie,
    names: :confirmed_emails,
    // So that an admin who leaves can be removed by another. Any admin can then demote or disable
    // the rest, so say that in your README.
    top_role: Role.admin.rank(),
  },
}

pub State is saved_state.Stored {
  keeps_members = true
  keeps_jobs = true
  staff_role = Role.agent.rank()  // The lowest rank for an export that takes `Staff`.

  // This runs after every change, whichever mutation, job or sign-up made it. If a rule is broken,
  // nothing is saved. To add a rule, copy one of these, and test it in state.tests.
  fn rules(before: State, after: State, edit tx: saved_state.Tx) {
    // A new table won't compile until it's listed here. Give it a rule, or write `name: _`.
    State { names, applications, histories } = after

    only_own_name = names.all_changes(before.names, (member_id, _, _) => member_id == tx.user_id)
    tx.guard_rule(
      "only an agent can set someone else's name",
      only_own_name or tx.role >= Role.agent.rank(),
    )

    is_by_agent = applications.all_new_values(
      before.applications,
      saved => saved.agent_id,
      id => id == tx.user_id and tx.role >= Role.agent.rank(),
    )
    tx.guard_rule("only an agent opens an application, in her own name", is_by_agent)

    only_own_entries = histories.all_changes(before.histories, (key, _, stored) => {
      (id, adult_id) = key
      adult_id == tx.user_id
        and stored?.owner == adult_id
        and before.applications.get(id)?.is_open_to(adult_id) == true
    })

    tx.guard_rule("only an adult changes their entries, while their part is open", only_own_entries)
  }
}
