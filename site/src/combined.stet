// The combined application: the household at a glance, and then each adult's part.
import avatar { Avatar }
import calls
import icons { Icon }
import locale
import ../../share/coverage
import ../../share/entries { Entry }
import ../../share/months { Span }
import ../../share/timeline { Stretch }
import ../../src/applications { Overview }
import ../../src/correcting
import ../../src/references { Check, Findings }
import ../../src/reviewing { Submitted, SubmittedPart }
import ./chart { HouseholdTimeline, Legend, Timeline }
import ./entry_card { EntryCard, latest_first }
import ./landlord_checks { AnswersSetAside, LandlordCheck }
import ./remarks { Quote, RemarkDialog }
import ./revisions { Revisions }

pub view Combined(overview: Overview, submitted: Submitted, findings: List<Findings>) {
  <div class="stack" style.gap="2rem">
    <div class="card stack">
      <div class="row">
        <h2>"At a glance"</h2>
        <span class="end muted">"As submitted on {locale.moment_date(submitted.at)}"</span>
      </div>
      <HouseholdTimeline parts={submitted.parts} period={submitted.period}/>
      <Legend standings={coverage.Standing.all.filter(standing => standing.is_settled)}/>
    </div>
    if submitted.parts.any(part => not part.revisions.is_empty()) {
      <Revisions parts={submitted.parts}/>
    }
    for part in submitted.parts {
      <AdultPart
        overview={overview}
        part={part}
        period={submitted.period}
        findings={findings.first_where(it => it.email == part.email)}
      />
    }
  </div>
}

view AdultPart(overview: Overview, part: SubmittedPart, period: Span, findings: read Findings?) {
  live tally = coverage.tally(part.entries, period)
  live stretches = timeline.stretches(part.entries, period)
  live away = period.size() - @tally.housed

  <article class="stack" aria-label={part.name}>
    <div class="row">
      <Avatar name={part.name}/>
      <h2>{part.name}</h2>
      <div class="end muted totals">
        <div class="tally">
          "{@tally.housed} of {period.size()} months at an address"
          if @away > 0 { ", {@away} explained without one" }
        </div>
        if findings is some(found) {
          <div class="backed">"{found.backed} of {period.size()} months backed by a landlord"</div>
        }
      </div>
    </div>
    <div class="card"><Timeline entered={part.entries} period={period}/></div>
    <ul class="entries">
      for entry in latest_first(part.entries) {
        <SubmittedEntry
          overview={overview}
          part={part}
          stretches={@stretches}
          entry={entry}
          check={findings?.checks.first_where(it => it.entry_id == entry.id)}
        />
      }
    </ul>
    if findings is some(found) { <AnswersSetAside set_aside={found.set_aside}/> }
  </article>
}

view SubmittedEntry(
  overview: Overview,
  part: SubmittedPart,
  stretches: List<Stretch>,
  entry: Entry,
  check: Check?,
) {
  live note = part.returned.first_where(it => it.entry_id == entry.id)?.text
  live decision = calls.deciding_on(entry)
  var is_returning = false

  <EntryCard entry={entry} others={part.entries} stretches={stretches}>
    view buttons() {
      if @note is not none {
        <span class="badge warning">"Returned"</span>
      } else if overview.stage is :submitted | :returned {
        <button
          class="ghost small"
          aria-label="Return {entry.title()} to {part.name}"
          on.click={@is_returning = true}
        >
          <Icon name={icons.undo_2}/>"Return"
        </button>
      }
    }
    <Quote author="You" text={@note}/>
    if check is some(found) {
      <LandlordCheck id={overview.id} part={part} entry={entry} check={found}/>
    }
    if @is_returning {
      <RemarkDialog
        title="Return “{entry.title()}”"
        hint="Only {part.name} sees your note. The household will have to submit again."
        label="What needs correcting?"
        accept="Return entry"
        on.save={
          await Server.correcting.return_entry(overview.id, part.email, @decision.seen, value)
        }
        on.close={@is_returning = false}
      />
    }
  </EntryCard>
}
