// What a landlord says about a home, and how that compares with what its adult entered.
import ./entries { Home, Remark }
import ./months { CalendarMonth, Month, Span }

pub table OnTime | label: Str {
  always         | "Always"
  mostly         | "Mostly"
  rarely         | "Rarely"
}

// This isn't a Bool, so that a form can't answer it for someone who skips it.
pub table RentAgain | label: Str {
  yes               | "Yes"
  no                | "No"
}

// `moved_out` is none if they're still there.
pub data Tenancy {
  moved_in: CalendarMonth,
  moved_out: CalendarMonth?,
  on_time: OnTime,
  rent_again: RentAgain,
}
  where moved_in.month() <= (moved_out else moved_in).month(),
    "They can't have moved out before they moved in."

// `tenancy` is none for "Never my tenant".
pub data Answer { tenancy: Tenancy?, comment: Remark? = none }

pub table Status | label: Str {
  no_permission  | "No permission"
  not_asked      | "Not asked"
  waiting        | "Waiting"
  not_delivered  | "Not delivered"
  no_answer      | "No answer"
  confirmed      | "Confirmed"
  differs        | "Differs"
  denied         | "Denied"
}

pub fn compare(home: Home, answer: Answer) -> Status {
  claim result is :confirmed | :differs | :denied
  claim (result is :denied) == (answer.tenancy is none)
  claim (result is :confirmed)
    == (answer.tenancy is some(said)
      and -1 <= said.moved_in.month() - home.moved_in.month() <= 1
      and match (said.moved_out, home.moved_out) {
        (some(his), some(theirs)) => -1 <= his.month() - theirs.month() <= 1
        (none, none) => true
        else => false
      })

  tenancy = answer.tenancy else return :denied
  agrees = is_near(home.moved_in, tenancy.moved_in) and is_near(home.moved_out, tenancy.moved_out)
  if agrees { :confirmed } else { :differs }
}

fn is_near(this: CalendarMonth?, that: CalendarMonth?) -> Bool {
  (some(one), some(other)) = (this, that) else return this == that
  (one.month() - other.month()).abs() <= 1
}

// A home with its own answer.
pub data Answered { home: Home, answer: Answer }

fn Answered.backs(self, month: Month) -> Bool {
  said = @answer.tenancy else return false
  month >= max(@home.moved_in.month(), said.moved_in.month())
    and month <= min(@home.moved_out?.month() else month, said.moved_out?.month() else month)
}

spec fn covers(moved_in: CalendarMonth, moved_out: CalendarMonth?, month: Month) -> Bool {
  moved_in.month() <= month and if moved_out is some(last) { month <= last.month() }
}

pub fn backed_months(homes: [Answered], period: Span) -> Int {
  // A month counts once, and only if the adult and the landlord both put them in one home then.
  claim result == period.months().count(month => homes.any(it => {
    covers(it.home.moved_in, it.home.moved_out, month)
      and it.answer.tenancy is some(said)
      and covers(said.moved_in, said.moved_out, month)
  }))

  // Nobody is credited with more months than there are, or by landlords who never had them.
  claim 0 <= result <= period.size()
  claim if homes.all(it => it.answer.tenancy is none) { result == 0 }

  period.months().count(month => homes.any(it => it.backs(month)))
}
