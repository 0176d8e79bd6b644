// Where an adult fills in their part of an application.
import icons { Icon }
import ../../share/coverage
import ../../share/entries { Question }
import ../../src/applications
import ../../src/my_part { Part }
import ./chart { Legend, Timeline }
import ./explanation_form { NewExplanationDialog }
import ./home_form { NewHomeDialog, Suggestion }
import ./layout { Shell }
import ./next_step { Housemates, NextStep }
import ./own_entries { OwnEntries }
import ./questions { Questions }
import ./returned_entries { ReturnedEntries }
import ./stages { StageBadge }

view ApplicantScreen(id: Text) at "/apply/{id}" in Shell {
  live part = await Server.my_part.get(id)
  live unattended = await Server.applications.unattended()
  live overview = @part.overview
  live has_current_home = @part.entries.any(entry => entry.houses(@overview.period.last))
  var new_home: Suggestion? = none
  var explaining: Question? = none

  <title>{@overview.terms.property}</title>
  <header>
    <hgroup>
      <h1>{@overview.terms.property}</h1>
      <p>
        "{@overview.agent} asks for {@overview.terms.years.with_noun("year", "years")} of addresses: {@overview.period.label()}"
      </p>
    </hgroup>
    <StageBadge stage={@overview.stage} side={:household}/>
  </header>
  <Coverage part={@part}/>
  <div class="with-aside" class.aside-first={not @part.may_change}>
    <div class="stack">
      if @overview.stage is :returned and not @part.returned.is_empty() {
        <ReturnedEntries part={@part}/>
      }
      if @part.may_change {
        <Questions
          part={@part}
          on.explain={@explaining = value}
          on.fill={@new_home = Suggestion.to_fill(value, @overview.period)}
        />
      }
      <div class="row">
        <h2>"Your history"</h2>
        if @part.may_change {
          <button
            class="end"
            class.primary={@part.entries.is_empty()}
            on.click={@new_home = Suggestion { is_current: not @has_current_home }}
          >
            <Icon name={icons.plus}/>"Add a home"
          </button>
        }
      </div>
      <OwnEntries part={@part}/>
    </div>
    <aside class="stack">
      <NextStep part={@part} is_attended={not @unattended.has(id)}/>
      <Housemates overview={@overview}/>
    </aside>
  </div>
  if @explaining is some(question) {
    <NewExplanationDialog
      id={id}
      question={question}
      entered={@part.entries}
      on.close={@explaining = none}
    />
  }
  if @new_home is some(suggestion) {
    <NewHomeDialog id={id} suggestion={suggestion} on.close={@new_home = none}/>
  }
}

view Coverage(part: Part) {
  live period = part.overview.period
  live tally = coverage.tally(part.entries, @period)

  <div class="card stack">
    <div class="row">
      <h2>"{@tally.settled} of {@period.size()} months accounted for"</h2>
      if @tally.unexplained == 0 {
        <span class="end status success">"Nothing is missing"</span>
      } else {
        <span class="end status warning">
          "{@tally.unexplained.with_noun("month", "months")} to go"
        </span>
      }
    </div>
    <Timeline entered={part.entries} period={@period} links_to_questions={part.may_change}/>
    <Legend standings={coverage.Standing.all}/>
  </div>
}
