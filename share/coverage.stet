// Which months an adult has accounted for. Everything here goes month by month, and never adds up
// the lengths of homes, which is why overlapping homes can't count a month twice.
import ./entries { Entry, EntryId, Explanation }
import ./months { Month, Span }

pub table Standing  | label: Str           | has_home: Bool | is_settled: Bool {
  home              | "At one home"        | true           | true
  explained_gap     | "Gap, explained"     | false          | true
  explained_overlap | "Overlap, explained" | true           | true
  gap               | "Gap to explain"     | false          | false
  overlap           | "Overlap to explain" | true           | false
}

pub fn homes_in(entered: [Entry], month: Month) -> List<EntryId> {
  claim result.size == entered.count(entry => entry.houses(month))
  claim every id: EntryId {
    result.has(id) == entered.any(entry => entry.id == id and entry.houses(month))
  }

  entered.filter(entry => entry.houses(month)).map(entry => entry.id)
}

pub fn explanation_of(entered: [Entry], month: Month) -> EntryId? {
  home_ids = homes_in(entered, month)
  entered.first_where(entry => entry.explains(month, home_ids))?.id
}

pub fn standing(entered: [Entry], month: Month) -> Standing {
  claim result.has_home == entered.any(entry => entry.houses(month))
  claim result.is_settled == is_accounted_for(entered, month)

  standing_with(homes_in(entered, month).size, explanation_of(entered, month) is not none)
}

table standing_with(home_count: Int, is_explained: Bool) -> Standing {
  1 | _     => :home
  0 | true  => :explained_gap
  0 | false => :gap
  _ | true  => :explained_overlap
  _ | false => :overlap
}

// The month has exactly one home, or else an explanation of why it has none or several.
pub spec fn is_accounted_for(entered: [Entry], month: Month) -> Bool {
  entered.count(entry => entry.houses(month)) == 1
    or entered.any(entry => entry.explains(month, homes_in(entered, month)))
}

// Words about other months or other homes never excuse a gap or an overlap.
pub proof fn needs_its_own_explanation(entered: [Entry], month: Month) {
  require is_accounted_for(entered, month) and entered.count(entry => entry.houses(month)) != 1

  claim any answer in entered {
    answer.content is :explanation(Explanation { question, .. })
      and question.span.first <= month <= question.span.last
      and every id: EntryId {
        question.home_ids.has(id) == entered.any(entry => entry.id == id and entry.houses(month))
      }
  }
}

pub fn is_complete(entered: [Entry], period: Span) -> Bool {
  claim result == every month in period.first..=period.last { is_accounted_for(entered, month) }

  for month in period.first..=period.last {
    if not standing(entered, month).is_settled { return false }
  }

  true
}

// These are numbers of months. One in an overlap is `housed` whether it's `settled` or not.
pub data Tally { housed: Int, settled: Int, unexplained: Int }

pub fn tally(entered: [Entry], period: Span) -> Tally {
  // A month counts once, however many homes it has.
  claim result.housed == period.months().count(month => entered.any(entry => entry.houses(month)))
  claim result.settled == period.months().count(month => is_accounted_for(entered, month))

  // Nobody is credited with more months than there are, and no month goes missing.
  claim result.housed <= period.size() and result.settled + result.unexplained == period.size()
  claim (result.unexplained > 0)
    == any month in period.first..=period.last { not is_accounted_for(entered, month) }

  required = period.months()
  prove every month in period.first..=period.last { required[month - period.first] == month }
  settled = required.count(month => standing(entered, month).is_settled)
  Tally {
    housed: required.count(month => standing(entered, month).has_home),
    settled,
    unexplained: required.size - settled,
  }
}
