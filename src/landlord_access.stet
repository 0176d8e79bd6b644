// What a landlord's link gives access to. He has no account, so its code stands in for one.
part of access

import codec
import sha256
import server/members { Members }
import ./application { Adult }
import ./landlord_homes { current_home, SubmittedHome }
import ./landlord_rows { LinkKey, RequestId, Response }

// Nothing that this reads leaves the file, apart from what's in an OpenLink.
fn unsealed<T: Copy + Owned>(stored: Private<T>?, id: Str) -> T? {
  try (try stored).read(private_rows.read_as(id))
}

// A link that hasn't ended.
pub type OpenLink {
  pub readonly saved: Application,
  pub readonly adult: Adult,
  pub readonly street: Text,
  pub readonly city: Text,
  key: ReferenceKey,
  reference: Reference,
}

// The home in the latest submission that a link with this key would be for, with its reference.
fn asked_about(db: State, saved: Application, key: LinkKey) -> (SubmittedHome, Reference)? {
  LinkKey { application_id: id, adult_id, entry_id, .. } = key
  adult = try saved.adults.first_where(it => it.id == adult_id)
  rounds = List.filled_by(
    saved.round,
    i => unsealed(db.submissions.get((id, i + 1)), id) else panic("each round has a submission"),
  )
  found = try current_home(adult, entry_id, rounds)
  if found.link_key(id) != key { return none }
  (found, try unsealed(db.references.get(found.key(id).stored()), id))
}

// Returns none if it has ended. It may still be suspended.
pub fn open_link(db: State, key: LinkKey, now: Moment) -> OpenLink? {
  link = try db.links.get(key.stored())
  saved = try db.applications.get(key.application_id)
  (found, reference) = try asked_about(db, saved, key)
  if not link.is_open(reference, saved, now) { return none }
  OpenLink {
    saved,
    adult: found.adult,
    street: found.home.street,
    city: found.home.city,
    key: found.key(key.application_id),
    reference,
  }
}

pub fn hash_of(code: Str) -> Text { codec.hex(sha256.sha256(code)) }

// One that has ended or is suspended is refused just as a made-up one is.
pub fn link_for(db: State, accounts: Members, now: Moment, code: Str) -> OpenLink {
  (stored, _) = db.links.find(it => it.code_hash, hash_of(code)) else fail no_such_link()
  link = open_link(db, LinkKey(stored), now) else fail no_such_link()
  if not link.saved.is_attended(accounts) { fail no_such_link() }
  link
}

fn no_such_link() -> calls.CallError { calls.not_found("This link doesn't work.") }

// `link` has to have been opened in this change.
pub fn save_response(edit db: State, link: OpenLink, take response: Response) {
  save_reference(edit db, link.key, link.reference.with_response(response))
}

// Does nothing unless that's still its home's latest request, and the application is undecided.
pub fn mark_undelivered(edit db: State, key: LinkKey, request: RequestId) {
  saved = db.applications.get(key.application_id) else return
  if saved.stage is not :submitted | :returned { return }
  (found, reference) = asked_about(db, saved, key) else return
  if reference.request?.id() != request { return }
  save_reference(edit db, found.key(key.application_id), reference.undelivered())
}
