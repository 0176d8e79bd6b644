// What an agent has asked and been told about one rented home.
import calls
import ../share/answers { Answer }
import ../share/entries { EntryId, Home }
import ../share/months
import ./application { Adult, Application }
import ./submission { Submission }
import ./wording { check_words }

pub const max_requests = 3  // for one home, in one round
const link_lifetime = 24h * 14

// `number` counts the home's requests in that round, from 1.
pub data Request { round: Int, number: Int, at: Moment }

pub data Response { answer: Answer, at: Moment, is_by_phone: Bool }

// It's about the home that had this id in the round `since`. Nothing is written when that home
// changes. The submissions are never changed, so they tell whether it's still the same one.
pub data Reference {
  entry_id: EntryId,
  since: Int,
  request: Request? = none,  // the latest
  response: Response? = none,
}

pub fn Reference.times_asked_in(self, round: Int) -> Int {
  if @request is some(request) and request.round == round { request.number } else { 0 }
}

// The application, the landlord's address, the adult and the home.
pub type LinkKey = (Text, Text, Text, EntryId)

// It has no code until its mail is sent.
pub data Link { request: Request, code_hash: Text? = none }

// For a reference that's current, this says whether `link` is its own and hasn't ended.
pub fn Reference.is_waiting(self, link: Link, saved: Application, now: Moment) -> Bool {
  @request == link.request
    and @response is none
    and now - link.request.at < link_lifetime
    and saved.stage is :submitted | :returned
}

// Only the dates may differ.
pub fn is_same_home(home: Home, later: Home?) -> Bool {
  claim result
    == (later is some(it)
      and (it.street, it.city, it.tenure) == (home.street, home.city, home.tenure)
      and (it.landlord, it.landlord_email) == (home.landlord, home.landlord_email)
      and it.may_contact == home.may_contact)

  that = later else return false
  (home.street, home.city, home.tenure, home.landlord, home.landlord_email, home.may_contact)
    == (that.street, that.city, that.tenure, that.landlord, that.landlord_email, that.may_contact)
}

// In these, `rounds` is all of the application's submissions, in order. This is none if its adult
// has been removed and added again.
fn Reference.first_home(self, adult: Adult, rounds: [Submission]) -> Home? {
  try rounds.get(@since - 1)?.home_of(adult, @entry_id)
}

// Whether every submission since it began has had its home.
pub fn Reference.is_current(self, adult: Adult, rounds: [Submission]) -> Bool {
  home = @first_home(adult, rounds) else return false
  rounds[@since - 1..].all(round => is_same_home(home, round.home_of(adult, @entry_id)))
}

// Its home as it was last submitted, if a submission has since changed or removed that.
pub fn Reference.former_home(self, adult: Adult, rounds: [Submission]) -> Home? {
  home = try @first_home(adult, rounds)
  later = rounds[@since..].map(round => round.home_of(adult, @entry_id))
  changed = try later.find_where(it => not is_same_home(home, it))
  if changed == 0 { home } else { later[changed - 1] }
}

// Returns its position among the adult's references.
pub fn find_current(
  references: [Reference],
  adult: Adult,
  entry_id: EntryId,
  rounds: [Submission],
) -> Int? {
  references.find_where(it => it.entry_id == entry_id and it.is_current(adult, rounds))
}

// Its dates follow a home's rules, and its comment a note's.
pub fn check_answer(answer: Answer, now: Moment) {
  if answer.comment is some(comment) { check_words(comment, "comment") }
  tenancy = answer.tenancy else return
  this_month = months.latest_begun(now)
  if tenancy.moved_in.month() > this_month {
    fail calls.invalid("The month that they moved in is in the future.")
  }

  if tenancy.moved_out is some(moved_out) and moved_out.month() > this_month {
    fail calls.invalid(
      "The month that they moved out is in the future. Say that they're still there."
    )
  }
}
