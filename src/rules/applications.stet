// Who opens an application, and who changes its terms and its adults.
part of rules

import ../../share/months
import ../application { Adult }
import ../roles { Role }

pub fn keep_for_applications(before: State, after: State, edit tx: Tx) {
  opened_by_agent = tx.keeps_rule(
    "only an agent opens an application, in her own name",
    only_an_agent_opens(before, after, tx.user_id, tx.role),
  )
  proved require opened_by_agent

  origin_is_fixed = tx.keeps_rule(
    "an application keeps its id, its agent and the month in which it was opened",
    stays_as_opened(before, after, tx.now),
  )
  proved require origin_is_fixed

  managed_by_agent = tx.keeps_rule(
    "only its agent changes the terms or the adults, while it's with the household",
    only_the_agent_manages(before, after, tx.user_id),
  )
  proved require managed_by_agent

  has_an_adult = tx.keeps_rule("an application has an adult", has_a_household(before, after))
  proved require has_an_adult
}

fn only_an_agent_opens(before: State, after: State, user_id: Str, rank: Int) -> Bool {
  after.applications.all_new_values(
    before.applications,
    saved => saved.agent_id,
    id => id == user_id and rank >= Role.agent.rank(),
  )
}

fn stays_as_opened(before: State, after: State, now: Moment) -> Bool {
  after.applications.all_changes(before.applications, (id, earlier, later) => {
    saved = later else return true
    previous = earlier else return saved.id == id and saved.opened_in == months.month_at(now)
    saved.id == previous.id
      and saved.agent_id == previous.agent_id
      and saved.opened_in == previous.opened_in
  })
}

fn only_the_agent_manages(before: State, after: State, user_id: Str) -> Bool {
  all_edited_applications(before, after, (_, previous, saved) => {
    if saved.terms == previous.terms and are_same_people(saved.adults, previous.adults) {
      return true
    }

    previous.agent_id == user_id and previous.stage.is_with_household()
  })
}

fn are_same_people(these: [Adult], those: [Adult]) -> Bool { these.map(who) == those.map(who) }

fn who(adult: Adult) -> Adult { Adult { ..adult, has_finished: false } }

// With no adults, every rule about each of them would hold.
fn has_a_household(before: State, after: State) -> Bool {
  after.applications.all_changes(before.applications, (_, earlier, later) => {
    later?.adults.is_empty() != true or earlier?.adults.is_empty() == true
  })
}
