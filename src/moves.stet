// The rule for the months of moving in and out, whether an adult gives them or a landlord does.
import calls
import ../share/months { CalendarMonth }

// How a refusal speaks of whoever moved.
pub table Mover | pronoun: Str | staying: Str {
  caller        | "you"        | "you still live there"
  tenant        | "they"       | "they're still there"
}

pub fn check_not_in_future(
  mover: Mover,
  moved_in: CalendarMonth,
  moved_out: CalendarMonth?,
  now: Moment,
) {
  this_month = months.latest_begun(now)
  if moved_in.month() > this_month {
    fail calls.invalid("The month that {mover.pronoun} moved in is in the future.")
  }

  if moved_out is some(last) and last.month() > this_month {
    fail calls.invalid(
      "The month that {mover.pronoun} moved out is in the future. Say that {mover.staying}."
    )
  }
}
