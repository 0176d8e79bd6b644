// What's saved about checking a home with its landlord. Start here, and go on to these:
// - landlord_homes.stet says whether a later submission still has the same home.
// - references.stet has the agent's calls, which ask, record and list.
// - landlord_mail.stet sends the landlord his link.
// - landlord.stet has his calls, and landlord_access.stet says what his link opens.
// - rules/landlords.stet has the store's rules about these rows.
import json { Json }
import ../share/answers { Answer }
import ../share/entries { EntryId }
import ./application { Application }
import ./moves { check_not_in_future }
import ./wording { check_words }

pub const max_requests = 3  // for one home, in one round
const link_lifetime = 24h * 14

// `number` counts the home's requests in that round, from 1.
pub data Request { round: Int, number: Int, at: Moment }

// This tells a request from the home's others.
pub data RequestId { round: Int, number: Int }

pub RequestId is Json

pub fn Request.id(self) -> RequestId { RequestId { round: @round, number: @number } }

// `is_by_phone` is true of the agent's record, and false of the landlord's own answer.
pub data Response { answer: Answer, at: Moment, is_by_phone: Bool }

// Its dates follow a home's rules, and its comment a note's.
pub fn check_answer(answer: Answer, now: Moment) {
  if answer.comment is some(comment) { check_words(comment, "comment") }
  tenancy = answer.tenancy else return
  check_not_in_future(:tenant, tenancy.moved_in, tenancy.moved_out, now)
}

// ## References

// All that has happened about one home. `request` is the latest, and the rest is what has happened
// since. The two flags are only how that's saved, so ask `standing`.
pub data Reference {
  request: Request? = none,
  response: Response? = none,
  is_undelivered: Bool = false,
  is_record_removed: Bool = false,
}

// The states of a Reference.
pub type Standing =
  | not_asked                   // There's no request and no answer, even if a record was removed.
  | asked                       // Its mail has gone, or is still to go.
  | undelivered                 // Its mail was refused or given up.
  | recorded(Answer)            // The agent was told this by phone.
  | record_removed              // She took that back, and the link that it ended stays ended.
  | undelivered_record_removed  // The same, where the mail wasn't delivered.
  | answered(Answer)            // The landlord said this himself, which is final.

pub fn Reference.standing(self) -> Standing {
  if @response is some(Response { answer, is_by_phone, .. }) {
    return if is_by_phone { :recorded(answer) } else { :answered(answer) }
  }

  if @request is none { return :not_asked }
  match (@is_undelivered, @is_record_removed) {
    (false, false) => :asked
    (true, false) => :undelivered
    (false, true) => :record_removed
    (true, true) => :undelivered_record_removed
  }
}

pub fn Standing.may_ask(self) -> Bool { self is not :recorded(_) | :answered(_) }
pub fn Standing.may_record(self) -> Bool { self is not :answered(_) }

// A mail that was given up may have arrived all the same, so its link is left open.
fn Standing.keeps_link(self) -> Bool { self is :asked | :undelivered }

// These four are the only changes to a Reference. A new request starts it afresh.
pub fn Reference.asked(request: Request) -> Reference { Reference { request } }

pub fn Reference.undelivered(self) -> Reference { Reference { ..self, is_undelivered: true } }

pub fn Reference.with_response(self, take response: Response) -> Reference {
  Reference { ..self, response }
}

pub fn Reference.without_record(self) -> Reference {
  Reference { ..self, response: none, is_record_removed: true }
}

pub fn Reference.times_asked_in(self, round: Int) -> Int {
  if @request is some(request) and request.round == round { request.number } else { 0 }
}

// ## Links

// It has no code until its mail is sent.
pub data Link { request: Request, code_hash: Text? = none }

// `reference` is that of the link's home, as it's now submitted. An open link may still be
// suspended.
pub fn Link.is_open(self, reference: Reference, saved: Application, now: Moment) -> Bool {
  reference.request == @request
    and reference.standing().keeps_link()
    and now - @request.at < link_lifetime
    and saved.stage is :submitted | :returned
}

// ## Keys

// `since` is the round since which it has been the same home. So nothing is written when a
// submission changes a home: it just has a new key, with no reference yet.
pub data ReferenceKey { application_id: Text, adult_id: Text, entry_id: EntryId, since: Int }

// `address` is the landlord's email.
pub data LinkKey { application_id: Text, address: Text, adult_id: Text, entry_id: EntryId }

// Keys are stored as tuples, since the store finds a range only by a tuple's first parts. The order
// is in the saved data, so it has to stay.
pub type StoredReferenceKey = (Text, Text, EntryId, Int)
pub type StoredLinkKey = (Text, Text, Text, EntryId)

pub fn ReferenceKey.new(stored: StoredReferenceKey) -> ReferenceKey {
  (application_id, adult_id, entry_id, since) = stored
  ReferenceKey { application_id, adult_id, entry_id, since }
}

pub fn ReferenceKey.stored(self) -> StoredReferenceKey {
  (@application_id, @adult_id, @entry_id, @since)
}

pub fn LinkKey.new(stored: StoredLinkKey) -> LinkKey {
  (application_id, address, adult_id, entry_id) = stored
  LinkKey { application_id, address, adult_id, entry_id }
}

pub fn LinkKey.stored(self) -> StoredLinkKey { (@application_id, @address, @adult_id, @entry_id) }
