// Cuts the required months into stretches, to draw them and to ask about each gap and overlap once.
import ./coverage { Standing }
import ./entries { Entry, EntryId, Question }
import ./months { Month, Span }

// All that's known about one month.
pub data Situation { standing: Standing, home_ids: List<EntryId>, explanation_id: EntryId? }

// As many months in a row as have the same situation.
pub data Stretch { span: Span, situation: Situation }

pub fn Stretch.question(self) -> Question {
  Question { span: @span, home_ids: @situation.home_ids }
}

fn situation_in(entered: [Entry], month: Month) -> Situation {
  Situation {
    standing: coverage.standing(entered, month),
    home_ids: coverage.homes_in(entered, month),
    explanation_id: coverage.explanation_of(entered, month),
  }
}

// The earliest comes first.
pub fn stretches(entered: [Entry], period: Span) -> List<Stretch> {
  var found = List<Stretch>()
  for month in period.first..=period.last {
    situation = situation_in(entered, month)
    if found.last()?.situation == situation {
      found[found.size - 1].span.last = month
    } else {
      found.push(Stretch { span: Span { first: month, last: month }, situation })
    }
  }

  found
}

pub fn open_questions(entered: [Entry], period: Span) -> List<Question> {
  stretches(entered, period)
    .filter(stretch => not stretch.situation.standing.is_settled)
    .map(stretch => stretch.question())
}

// Leaves out the explanations of gaps and overlaps that have since gone.
pub fn in_use(entered: [Entry], period: Span) -> List<Entry> {
  needed = period.months().filter_map(month => coverage.explanation_of(entered, month))
  entered.filter(entry => entry.content is :home(_) or needed.has(entry.id))
}

// The required months that a home covers, if there are any.
pub fn span_within(home: Entry, period: Span) -> Span? {
  housed = period.months().filter(month => home.houses(month))
  Span { first: try housed.first(), last: try housed.last() }
}

// Whether this is one month, in which one of two homes ended and the other began.
pub fn looks_like_a_move(entered: [Entry], question: Question) -> Bool {
  month = question.span.first
  [a, b] = entered.filter(entry => entry.houses(month)) else return false
  question.span.size() == 1 and (is_move(a, b, month) or is_move(b, a, month))
}

fn is_move(earlier: Entry, later: Entry, month: Month) -> Bool {
  not earlier.houses(month + 1) and not later.houses(month - 1)
}
