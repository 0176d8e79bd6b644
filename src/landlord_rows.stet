// What's saved about checking a home with its landlord. Start here, and go on to these:
// - landlord_homes.stet says whether a later submission still has the same home.
// - references.stet has the agent's calls, which ask, record and list.
// - landlord_mail.stet sends the landlord his link.
// - landlord.stet has his calls, and landlord_access.stet says what his link opens.
// - reference_rules.stet has the store's rules about these rows.
import calls
import json { Json }
import ../share/answers { Answer }
import ../share/entries { EntryId }
import ../share/months
import ./application { Application }
import ./wording { check_words }

pub const max_requests = 3  // for one home, in one round
const link_lifetime = 24h * 14

// `number` counts the home's requests in that round, from 1.
pub data Request { round: Int, number: Int, at: Moment }

// This tells a request from the home's others.
pub data RequestId { round: Int, number: Int }

pub RequestId is Json

pub fn Request.id(self) -> RequestId { RequestId { round: @round, number: @number } }

pub data Response { answer: Answer, at: Moment, is_by_phone: Bool }

// `request` is the latest, and the rest is what has happened since.
pub data Reference {
  request: Request? = none,
  response: Response? = none,
  is_undelivered: Bool = false,     // Its mail was refused or given up.
  is_record_removed: Bool = false,  // The link that it ended stays ended.
}

pub fn Reference.times_asked_in(self, round: Int) -> Int {
  if @request is some(request) and request.round == round { request.number } else { 0 }
}

// It has no code until its mail is sent.
pub data Link { request: Request, code_hash: Text? = none }

// For a reference that's current, this says whether `link` is its own and hasn't ended.
pub fn Reference.is_waiting(self, link: Link, saved: Application, now: Moment) -> Bool {
  @request == link.request
    and @response is none
    and not @is_record_removed
    and now - link.request.at < link_lifetime
    and saved.stage is :submitted | :returned
}

// Its dates follow a home's rules, and its comment a note's.
pub fn check_answer(answer: Answer, now: Moment) {
  if answer.comment is some(comment) { check_words(comment, "comment") }
  tenancy = answer.tenancy else return
  this_month = months.latest_begun(now)
  if tenancy.moved_in.month() > this_month {
    fail calls.invalid("The month that they moved in is in the future.")
  }

  if tenancy.moved_out is some(moved_out) and moved_out.month() > this_month {
    fail calls.invalid(
      "The month that they moved out is in the future. Say that they're still there."
    )
  }
}

// ## Keys

// `since` is the round since which it has been the same home. So nothing is written when a
// submission changes a home: it just has a new key, with no reference yet.
pub data ReferenceKey { application_id: Text, adult_id: Text, entry_id: EntryId, since: Int }

// `address` is the landlord's email.
pub data LinkKey { application_id: Text, address: Text, adult_id: Text, entry_id: EntryId }

// Keys are stored as tuples, since the store finds a range only by a tuple's first parts. The order
// is in the saved data, so it has to stay.
pub type StoredReferenceKey = (Text, Text, EntryId, Int)
pub type StoredLinkKey = (Text, Text, Text, EntryId)

pub fn ReferenceKey.new(stored: StoredReferenceKey) -> ReferenceKey {
  (application_id, adult_id, entry_id, since) = stored
  ReferenceKey { application_id, adult_id, entry_id, since }
}

pub fn ReferenceKey.stored(self) -> StoredReferenceKey {
  (@application_id, @adult_id, @entry_id, @since)
}

pub fn LinkKey.new(stored: StoredLinkKey) -> LinkKey {
  (application_id, address, adult_id, entry_id) = stored
  LinkKey { application_id, address, adult_id, entry_id }
}

pub fn LinkKey.stored(self) -> StoredLinkKey { (@application_id, @address, @adult_id, @entry_id) }
