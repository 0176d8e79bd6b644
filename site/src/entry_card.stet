// One entry, as both its adult and the agent read it.
import icons { Icon }
import locale
import ../../share/entries { Content, Entry, Home }
import ../../share/months { CalendarMonth, Month, month_label }
import ../../share/timeline { Stretch }

// The latest comes first, as on a paper form.
pub fn latest_first(entered: [Entry]) -> List<Entry> {
  entered.sorted_by(entry => -start_of(entry))
}

fn start_of(entry: Entry) -> Month {
  match entry.content {
    :home(home) => home.moved_in.month()
    :explanation(explanation) => explanation.question.span.first
  }
}

pub fn dates_of(home: Home) -> Text { dates_between(home.moved_in, home.moved_out, "present") }

pub fn dates_between(first: CalendarMonth, last: CalendarMonth?, no_end: Str) -> Text {
  "{month_label(first.month())} – {last.map(it => month_label(it.month())) else no_end}"
}

pub const permission_given = "The agent may contact this landlord."

pub fn streets_of(entered: [Entry], home_ids: [Int]) -> List<Text> {
  entered.filter(entry => home_ids.has(entry.id)).map(entry => entry.title())
}

// Says so if an entry counts for less on the timeline than its dates suggest.
fn caveat(entry: Entry, stretches: [Stretch]) -> Text? {
  :explanation(explanation) = entry.content else {
    if stretches.any(stretch => stretch.situation.home_ids.has(entry.id)) { return none }
    return "This is outside the months that are needed."
  }

  spans = stretches
    .filter(stretch => stretch.situation.explanation_id == entry.id)
    .map(stretch => stretch.span)
  if spans == [explanation.question.span] { return none }
  "This now applies only to {locale.list(spans.map(span => span.label()))}."
}

// `others` has all of the adult's entries, to name the homes in an overlap.
pub view EntryCard(
  entry: Entry,
  others: List<Entry>,
  stretches: List<Stretch>,
  buttons: view(),
  children: view(),
) {
  <li class="entry" tabindex="-1">
    match entry.content {
      :home(_) => <span class="mark"><Icon name={icons.house}/></span>
      :explanation(explanation) => {
        <span class="mark {if explanation.question.is_gap() { "gap" } else { "overlap" }}">
          <Icon name={icons.message_square_text}/>
        </span>
      }
    }
    <div class="words">
      <h3>{entry.title()}</h3>
      <Details content={entry.content} others={others}/>
      if caveat(entry, stretches) is some(words) { <p class="warning">{words}</p> }
    </div>
    <div class="row buttons">buttons()</div>
    <div class="stack more">children()</div>
  </li>
}

view Details(content: Content, others: List<Entry>) {
  match content {
    :home(home) => {
      <HomeDetails home={home}/>
      if home.may_contact { <p class="muted">{permission_given}</p> }
    }
    :explanation(explanation) => {
      <p class="remark">{explanation.text}</p>
      if not explanation.question.is_gap() {
        <p class="muted">{locale.list(streets_of(others, explanation.question.home_ids))}</p>
      }
    }
  }
}

pub view HomeDetails(home: Home) {
  <p>"{home.city} · {dates_of(home)}"</p>
  <p class="muted">
    {home.tenure.label}
    if not home.landlord.is_blank() { " · {home.landlord}" }
    if home.landlord_email is some(address) { " · {address}" }
  </p>
}
