// An application as it's saved. Everyone on it may know all that's here, so it has no entries.
import calls
import server/members { Members }
import ../share/months { Month, Span }
import ./roles { Role }

pub const max_adults = 12

// A form shows the message that follows each `where`.
pub type UserName = Text
  where not it.is_blank() and it.char_count() <= 100, "Enter a name of up to 100 characters."

pub type Property = Text
  where not it.is_blank() and it.char_count() <= 200, "Name the property, in up to 200 characters."

pub type Years = Int where 1 <= it <= 10, "Ask for 1 to 10 years."

// What the agent asks for.
pub data Terms { property: Property, years: Years }

pub type Stage = open | submitted | returned | accepted | withdrawn

// Whether the adults are still working on it.
pub fn Stage.is_with_household(self) -> Bool { self is :open | :returned }

// Whether the household has submitted it, and it hasn't come back.
pub fn Stage.is_handed_in(self) -> Bool { self is :submitted | :accepted }

pub fn Stage.is_closed(self) -> Bool { self is :accepted | :withdrawn }

// `id` is their account's. The name is the one that the agent typed.
pub data Adult {
  id: Text,
  name: UserName,
  email: Text,
  has_finished: Bool = false,
  added_in: Int = 0,  // the application's round at the time
}

// Someone who is removed and added again is a newcomer. Their new draft reuses the old one's ids,
// so what they submitted before says nothing about it.
pub fn Adult.continues(self, earlier: Adult) -> Bool {
  @id == earlier.id and @added_in == earlier.added_in
}

pub data Application {
  id: Text,
  agent_id: Text,
  terms: Terms,
  opened_in: Month,
  adults: List<Adult>,
  stage: Stage = :open,
  stage_since: Moment,
  round: Int = 0,    // how many times it has been submitted
  edition: Int = 0,  // how many times its property or its adults have changed
}
  // An agent reads everyone's entries, so she can't also be their housemate.
  where adults.all(adult => adult.id != agent_id)

// The months that each adult has to account for.
pub fn Application.period(self) -> Span {
  claim result.last == @opened_in and result.last - result.first + 1 == @terms.years * 12
  claim identical(result, @required())

  Span { first: @opened_in - @terms.years * 12 + 1, last: @opened_in }
}

// The period, for claims about all the rows. Unlike `period`, it can't overflow for any of them.
pub spec fn Application.required(self) -> Span {
  Span { first: max(@opened_in - @terms.years * 12 + 1, Int.min_value()), last: @opened_in }
}

pub fn Application.has_adult(self, id: Str) -> Bool { @adults.any(adult => adult.id == id) }

pub fn Application.has_address(self, email: Str) -> Bool {
  @adults.any(adult => adult.email == email)
}

pub fn Application.still_has(self, earlier: Adult) -> Bool {
  @adults.any(adult => adult.continues(earlier))
}

pub fn Application.has_distinct_adults(self) -> Bool {
  claim result == every j in 0..@adults.size {
    every i in 0..j { @adults[i].id != @adults[j].id }
  }

  for j, adult in @adults {
    if @adults[..j].any(earlier => earlier.id == adult.id) { return false }
  }

  true
}

// An agent who has been demoted loses her applications.
pub fn Application.is_managed_by(self, user_id: Str, rank: Int) -> Bool {
  @agent_id == user_id and rank >= Role.agent.rank()
}

// Whether its agent can still sign in and read it.
pub fn Application.is_attended(self, accounts: Members) -> Bool {
  agent = accounts.get(@agent_id) else return false
  not agent.disabled and @is_managed_by(@agent_id, agent.role)
}

pub fn Application.has_everyone_finished(self) -> Bool { @adults.all(adult => adult.has_finished) }

pub fn Application.adult_with(self, email: Str) -> Adult {
  @adults.first_where(adult => adult.email == email)
    else fail calls.invalid("They're no longer on this application.")
}

// Whether this adult may change their entries now.
pub fn Application.is_open_to(self, adult_id: Str) -> Bool {
  @stage.is_with_household()
    and @adults.any(adult => adult.id == adult_id and not adult.has_finished)
}

pub fn Application.check_not_closed(self) {
  if @stage.is_closed() {
    fail calls.invalid("This application has been {@stage.name}, so it can't be changed.")
  }
}

pub fn Application.check_with_household(self) {
  @check_not_closed()
  if @stage is :submitted {
    fail calls.invalid("This application has been submitted, and is with the agent.")
  }
}

// Fails unless it has been submitted, even if it's been returned since, and is still to be decided.
pub fn Application.check_under_review(self) {
  @check_not_closed()
  if @stage is :open {
    fail calls.invalid("The household hasn't submitted anything yet.")
  }
}

pub fn Application.set_finished(edit self, adult_id: Str, has_finished: Bool) {
  @adults =
    @adults.map(adult => if adult.id == adult_id { Adult { ..adult, has_finished } } else { adult })
}

pub fn Application.reopen_everyone(edit self) {
  @adults = @adults.map(adult => Adult { ..adult, has_finished: false })
}

pub fn Application.move_to(edit self, stage: Stage, now: Moment) {
  @stage = stage
  @stage_since = now
}
