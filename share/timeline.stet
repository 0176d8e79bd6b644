// Cuts the required months into stretches, to draw them and to ask about each gap and overlap once.
import ./coverage { Standing }
import ./entries { Entry, EntryId, Question }
import ./months { Month, Span }

// All that's known about one month.
pub data Situation { standing: Standing, home_ids: List<EntryId>, explanation_id: EntryId? }

// As many months in a row as have the same situation.
pub data Stretch { span: Span, situation: Situation }

pub fn Stretch.question(self) -> Question {
  Question { span: @span, home_ids: @situation.home_ids }
}

fn situation_in(entered: [Entry], month: Month) -> Situation {
  Situation {
    standing: coverage.standing(entered, month),
    home_ids: coverage.homes_in(entered, month),
    explanation_id: coverage.explanation_of(entered, month),
  }
}

// The stretches have each month from `first` to `last` once, in order, and each is as long as it
// can be.
spec fn cuts_up(found: [Stretch], entered: [Entry], first: Month, last: Month) -> Bool {
  every month in first..=last { found.any(stretch => stretch.span.has(month)) }
    and every stretch in found {
      first <= stretch.span.first
        and stretch.span.last <= last
        and every month in stretch.span.first..=stretch.span.last {
          situation_in(entered, month) == stretch.situation
        }
    }
    and every j in 0..found.size {
      every i in 0..j { found[i].span.last < found[j].span.first }
    }
    and every i in 1..found.size { found[i - 1].situation != found[i].situation }
}

// The earliest comes first.
pub fn stretches(entered: [Entry], period: Span) -> List<Stretch> {
  claim cuts_up(result, entered, period.first, period.last)

  var found = List<Stretch>()
  for month in period.first..=period.last {
    invariant if month == period.first {
      found.is_empty()
    } else {
      cuts_up(found, entered, period.first, month - 1)
    }

    situation = situation_in(entered, month)
    if found.last()?.situation == situation {
      found[found.size - 1].span.last = month
    } else {
      found.push(Stretch { span: Span { first: month, last: month }, situation })
    }
  }

  found
}

pub fn open_questions(entered: [Entry], period: Span) -> List<Question> {
  // They're asked about just the months that stop them from finishing.
  claim every month: Month {
    result.any(question => question.span.has(month))
      == (period.has(month) and not coverage.is_accounted_for(entered, month))
  }

  // Nobody is stuck with nothing to answer, or asked about a month twice.
  claim result.is_empty() == coverage.is_complete(entered, period)
  claim every j in 0..result.size {
    every i in 0..j { result[i].span.last < result[j].span.first }
  }

  // A question names the homes of each of its months, so an answer explains them all.
  claim every question in result {
    every month in question.span.first..=question.span.last {
      question.home_ids == coverage.homes_in(entered, month)
    }
  }

  asked = stretches(entered, period)
    .filter(stretch => not stretch.situation.standing.is_settled)
    .map(stretch => stretch.question())
  prove if not asked.is_empty() {
    asked[0].span.has(asked[0].span.first)
      and period.has(asked[0].span.first)
      and not coverage.is_accounted_for(entered, asked[0].span.first)
  }

  asked
}

// Leaves out the explanations of gaps and overlaps that have since gone.
pub fn in_use(entered: [Entry], period: Span) -> List<Entry> {
  claim every month in period.first..=period.last { is_alike_in(month, result, entered) }

  // No home is hidden from the agent, and she gets no explanation that isn't needed.
  claim every entry in entered { result.has(entry) == is_needed(entry, entered, period) }
  claim every entry in result { entered.has(entry) }

  // Leaving some out doesn't put another out of use.
  claim every entry in result { is_needed(entry, result, period) }

  needed = period.months().filter_map(month => coverage.explanation_of(entered, month))
  prove every month in period.first..=period.last { period.months()[month - period.first] == month }
  kept = entered.filter(entry => entry.content is :home(_) or needed.has(entry.id))
  prove every month in period.first..=period.last {
    is_alike_in(month, kept, entered)
      and coverage.explanation_of(kept, month) == coverage.explanation_of(entered, month)
  } by {
    stays_alike(month, entered, entry => entry.content is :home(_) or needed.has(entry.id))
  }

  kept
}

pub spec fn is_needed(entry: Entry, entered: [Entry], period: Span) -> Bool {
  entry.content is :home(_) or any month in period.first..=period.last {
    coverage.explanation_of(entered, month) == entry.id
  }
}

// The month has the same homes in both, and is as well accounted for.
pub spec fn is_alike_in(month: Month, these: [Entry], those: [Entry]) -> Bool {
  coverage.homes_in(these, month) == coverage.homes_in(those, month)
    and coverage.is_accounted_for(these, month) == coverage.is_accounted_for(those, month)
}

proof fn stays_alike(month: Month, entered: [Entry], is_kept: fn(Entry) -> Bool) {
  require every entry in entered {
    if entry.houses(month) or coverage.explanation_of(entered, month) == entry.id { is_kept(entry) }
  }

  claim is_alike_in(month, entered.filter(is_kept), entered)
  claim coverage.explanation_of(entered.filter(is_kept), month)
    == coverage.explanation_of(entered, month)

  keeps_homes(month, entered, is_kept)
  prove identical(
    coverage.homes_in(entered.filter(is_kept), month),
    coverage.homes_in(entered, month),
  )
}

proof fn keeps_homes(month: Month, entered: [Entry], is_kept: fn(Entry) -> Bool) {
  require every entry in entered { is_kept(entry) or not entry.houses(month) }

  claim identical(
    entered.filter(is_kept).filter(entry => entry.houses(month)),
    entered.filter(entry => entry.houses(month)),
  )

  if entered.size > 0 { keeps_homes(month, entered[..entered.size - 1], is_kept) }
}

// The required months that a home covers, if there are any.
pub fn span_within(home: Entry, period: Span) -> Span? {
  housed = period.months().filter(month => home.houses(month))
  Span { first: try housed.first(), last: try housed.last() }
}

// Whether this is one month, in which one of two homes ended and the other began.
pub fn looks_like_a_move(entered: [Entry], question: Question) -> Bool {
  month = question.span.first
  [a, b] = entered.filter(entry => entry.houses(month)) else return false
  question.span.size() == 1 and (is_move(a, b, month) or is_move(b, a, month))
}

fn is_move(earlier: Entry, later: Entry, month: Month) -> Bool {
  not earlier.houses(month + 1) and not later.houses(month - 1)
}
