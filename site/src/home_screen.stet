// The first screen. An agent sees the applications that she manages, and anyone sees their own.
import locale
import ../../src/account
import ../../src/applications { Overview }
import ./desk { Desk }
import ./layout { Shell }
import ./stages { AgentUnavailable, StageBadge }

view HomeScreen() at "/" in Shell {
  live is_agent = await Server.account.is_staff()
  live managed = await Server.applications.list(:agent)
  live own = await Server.applications.list(:household)
  live unattended = await Server.applications.unattended()

  <title>"Applications"</title>
  if @is_agent { <Desk managed={@managed}/> }
  if not @is_agent or not @own.is_empty() {
    <h1>"Your applications"</h1>
    if @own.is_empty() {
      <p class="empty">"When an agent adds you to an application, it will be here."</p>
    }
    for overview in @own {
      <OwnApplication overview={overview} is_attended={not @unattended.has(overview.id)}/>
    }
  }
}

view OwnApplication(overview: Overview, is_attended: Bool) {
  live finished = overview.adults.count(adult => adult.has_finished)
  live is_my_turn = overview.stage is :open | :returned
    and ((is_attended and @finished == overview.adults.size)
      or overview.adults.any(it => it.is_me and not it.has_finished))

  <article class="card row">
    <hgroup>
      <h2>{overview.terms.property}</h2>
      <p>
        "{locale.list(overview.adults.map(adult => adult.name))} · {@finished} of {overview.adults.size} finished"
      </p>
    </hgroup>
    <span class="end"><StageBadge stage={overview.stage} side={:household}/></span>
    <a
      class="button"
      class.primary={@is_my_turn}
      href="/apply/{overview.id}"
      aria-label="Open {overview.terms.property}"
    >
      "Open"
    </a>
    if not is_attended { <AgentUnavailable agent={overview.agent}/> }
  </article>
}
