// The combined application: the household at a glance, and then each adult's part.
import avatar { Avatar }
import locale
import ../../share/coverage
import ../../share/months { Span }
import ../../src/reviewing { Submitted, SubmittedPart }
import ./chart { HouseholdTimeline, Legend, Timeline }
import ./entry_card { EntryCard, latest_first }

pub view Combined(submitted: Submitted) {
  <div class="stack" style.gap="2rem">
    <div class="card stack">
      <div class="row">
        <h2>"At a glance"</h2>
        <span class="end muted">"As submitted on {locale.moment_date(submitted.at)}"</span>
      </div>
      <HouseholdTimeline parts={submitted.parts} period={submitted.period}/>
      <Legend standings={coverage.Standing.all.filter(standing => standing.is_settled)}/>
    </div>
    for part in submitted.parts { <AdultPart part={part} period={submitted.period}/> }
  </div>
}

view AdultPart(part: SubmittedPart, period: Span) {
  live tally = coverage.tally(part.entries, period)
  live away = period.size() - @tally.housed

  <article class="stack" aria-label={part.name}>
    <div class="row">
      <Avatar name={part.name}/>
      <h2>{part.name}</h2>
      <span class="end muted tally">
        "{@tally.housed} of {period.size()} months at an address"
        if @away > 0 { ", {@away} explained without one" }
      </span>
    </div>
    <div class="card"><Timeline entered={part.entries} period={period}/></div>
    <ul class="entries">
      for entry in latest_first(part.entries) { <EntryCard entry={entry} others={part.entries}/> }
    </ul>
  </article>
}
