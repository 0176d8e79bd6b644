// Draws timelines. Each lane is a grid with one column for each required month.
import locale
import ../../share/coverage { Standing }
import ../../share/entries { Entry }
import ../../share/months { Span }
import ../../share/timeline { Stretch }
import ../../src/reviewing { SubmittedPart }
import ./entry_card { latest_first, streets_of }

// One adult's homes, above a strip that shows what those add up to. `links_to_questions` is for a
// screen that lists the open ones.
pub view Timeline(entered: List<Entry>, period: Span, links_to_questions: Bool = false) {
  live stretches = timeline.stretches(entered, period)

  <div class="chart" role="group" aria-label="Timeline">
    <Axis period={period}/>
    for entry in latest_first(entered).reversed() {
      span = timeline.span_within(entry, period) else continue
      <Lane label={entry.title()} period={period}>
        <Backdrop stretches={@stretches} period={period}/>
        <Block
          class="bar"
          span={span}
          period={period}
          role="img"
          aria-label="{entry.title()}: {span.label()}"
          data-tip="{entry.title()}: {span.label()}"
        />
      </Lane>
    }
    <Strip
      label="Every month"
      stretches={@stretches}
      period={period}
      links_to_questions={links_to_questions}
    />
  </div>
}

// A strip for each adult, on one axis.
pub view HouseholdTimeline(parts: List<SubmittedPart>, period: Span) {
  <div class="chart" role="group" aria-label="Household timeline">
    <Axis period={period}/>
    for part in parts {
      <Strip
        label={part.name}
        stretches={timeline.stretches(part.entries, period)}
        period={period}
        homes_to_name={part.entries}
      />
    }
  </div>
}

pub view Legend(standings: [Standing]) {
  <ul class="legend" aria-hidden="true">
    for standing in standings {
      <li><span class="swatch is-{standing.name}"></span>{standing.label}</li>
    }
  </ul>
}

view Axis(period: Span) {
  <Lane label="" period={period}>
    for year in period.by_year() key year.first {
      <Block class="year" span={year} period={period} aria-hidden="true">
        <span class.last={year.last == period.last} style.--months={year.size()}>
          {months.year_of(year.first)}
        </span>
        <div class="initials">
          for month in year.months() {
            name = months.name_of(month).label
            <small><abbr title={name}>{name.first_bytes(1)}</abbr></small>
          }
        </div>
      </Block>
    }
  </Lane>
}

// Carries the years' lines and the open questions through a lane, so that they read as columns.
view Backdrop(stretches: List<Stretch>, period: Span) {
  for stretch in stretches if not stretch.situation.standing.is_settled key stretch.span.first {
    <Block class="band-{stretch.situation.standing.name}" span={stretch.span} period={period}/>
  }
  for year in period.by_year() key year.first { <Block class="year" span={year} period={period}/> }
}

view Strip(
  label: Str,
  stretches: List<Stretch>,
  period: Span,
  links_to_questions: Bool = false,
  homes_to_name: List<Entry> = [],
) {
  <Lane label={label} period={period}>
    for stretch in stretches key stretch.span.first {
      standing = stretch.situation.standing
      streets = locale.list(streets_of(homes_to_name, stretch.situation.home_ids))
      place = if streets.is_empty() { "" } else { ", at {streets}" }
      description = "{standing.label}: {stretch.span.label()}{place}"
      <Block
        class="stretch is-{standing.name}"
        span={stretch.span}
        period={period}
        data-tip={description}
      >
        if standing.is_settled or not links_to_questions {
          <span class="sr-only">{description}</span>
          <span class="caption" aria-hidden="true">
            if standing != :home {
              <span class="sign">
                if standing.is_settled { "✓" } else { "?" }
              </span>
            }
            if not streets.is_empty() { <span class="streets">{streets}</span> }
          </span>
        } else {
          // This leads to the question's card in questions.stet.
          <button
            class="plain"
            aria-label={description}
            on.click={Window.focus("question-{stretch.span.first}")}
          >
            <span class="sign">"?"</span>
          </button>
        }
      </Block>
    }
  </Lane>
}

view Lane(label: Str, period: Span, children: view()) {
  <div class="lane">
    <span class="label">{label}</span>
    <div class="track" style.grid-template-columns="repeat({period.size()}, minmax(0, 1fr))">
      children()
    </div>
  </div>
}

view Block(span: Span, period: Span, children: view(), ...div) {
  <div style.grid-column="{span.first - period.first + 1} / span {span.size()}" ...>children()</div>
}
