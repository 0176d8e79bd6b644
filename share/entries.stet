// What an adult enters: their homes, and explanations of the gaps and overlaps between them.
import email { Email }
import ./months { CalendarMonth, Month, Span }
import ./spacing { reads_the_same }

pub type Street = Text
  where not it.is_blank() and it.char_count() <= 200, "Enter the street, in up to 200 characters."

pub type City = Text
  where not it.is_blank() and it.char_count() <= 200, "Enter the city, in up to 200 characters."

pub type Landlord = Text where it.char_count() <= 200, "Keep this to 200 characters."

pub type Remark = Text
  where not it.is_blank() and it.char_count() <= 1_000, "Write a few words, up to 1,000 characters."

pub table Tenure | label: Str {
  rented         | "Rented"
  owned          | "Owned"
  family         | "With family or friends"
  provided       | "Through school or work"
  other          | "Other"
}

// `moved_out` is none while they still live there.
pub data Home {
  street: Street,
  city: City,
  moved_in: CalendarMonth,
  moved_out: CalendarMonth?,
  tenure: Tenure = :rented,
  landlord: Landlord = "",
  landlord_email: Email? = none,
  may_contact: Bool = false,  // whether the agent may contact the landlord
}
  where moved_in.month() <= (moved_out else moved_in).month(),
    "You can't move out before you move in.",
    not may_contact or landlord_email is not none or not landlord.is_blank(),
    "To let your agent contact this landlord, give their email or another way to reach them.",
    tenure is :rented or (landlord_email is none and not may_contact),
    "Only a rented home has a landlord to contact."

// Whether it's the same place with the same landlord. Only its dates and spaces may differ.
pub fn Home.has_same_details(self, other: Home) -> Bool {
  // A new field won't compile until it's listed here.
  Home { street, city, moved_in: _, moved_out: _, tenure, landlord, landlord_email, may_contact } =
    other
  reads_the_same(@street, street)
    and reads_the_same(@city, city)
    and reads_the_same(@landlord, landlord)
    and (@tenure, @landlord_email, @may_contact) == (tenure, landlord_email, may_contact)
}

// Something to explain: a gap if it has no homes, or else an overlap of those homes.
pub data Question { span: Span, home_ids: List<EntryId> }

pub fn Question.is_gap(self) -> Bool { @home_ids.is_empty() }

pub data Explanation { question: Question, text: Remark }

// Each adult's are numbered apart, since a shared counter would show how much others had entered.
pub type EntryId = Int
pub type Content = home(Home) | explanation(Explanation)
pub data Entry { key id: EntryId, content: Content }

pub fn Entry.home(self) -> Home? {
  if @content is :home(home) { home } else { none }
}

pub fn Entry.rented_home(self) -> Home? {
  if @content is :home(home) and home.tenure is :rented { home } else { none }
}

// Whether it's the same entry, with no change but of spaces.
pub fn Entry.reads_as(self, other: Entry) -> Bool {
  @id == other.id and match (@content, other.content) {
    (:home(this), :home(that)) => this.has_same_details(that)
      and (this.moved_in, this.moved_out) == (that.moved_in, that.moved_out)
    (:explanation(this), :explanation(that)) =>
      this.question == that.question and reads_the_same(this.text, that.text)
    else => false
  }
}

// Whether this is a home that they lived in for any part of the month.
pub fn Entry.houses(self, month: Month) -> Bool {
  claim result == match @content {
    :home(Home { moved_in, moved_out: some(moved_out), .. }) =>
      moved_in.month() <= month <= moved_out.month()
    :home(Home { moved_in, moved_out: none, .. }) => moved_in.month() <= month
    :explanation(_) => false
  }

  :home(home) = @content else return false
  home.moved_in.month() <= month and month <= (home.moved_out?.month() else month)
}

// Whether this says why they had exactly these homes in the month.
pub fn Entry.explains(self, month: Month, home_ids: [EntryId]) -> Bool {
  claim result == match @content {
    :explanation(Explanation { question, .. }) =>
      question.span.first <= month <= question.span.last and question.home_ids == home_ids
    :home(_) => false
  }

  :explanation(explanation) = @content else return false
  explanation.question.span.has(month) and explanation.question.home_ids == home_ids
}

pub fn Entry.title(self) -> Text {
  match @content {
    :home(home) => home.street
    :explanation(Explanation { question, .. }) => question.title()
  }
}

pub fn Question.title(self) -> Text {
  "{if @is_gap() { "Gap" } else { "Overlap" }}, {@span.label()}"
}
