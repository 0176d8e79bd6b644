// What a landlord's link gives access to. He has no account, so its code stands in for one.
part of access

import codec
import sha256
import server/members { Members }
import ../share/entries { Home }
import ./application { Adult }
import ./reference { find_current, LinkKey, Response }

// Nothing that this reads leaves the file, apart from what's in an OpenLink.
fn unsealed<T: Copy + Owned>(stored: Private<T>?, id: Str) -> T? {
  try (try stored).read(private_rows.read_as(id))
}

// A link that hasn't ended. `position` is its reference's, among its adult's.
pub type OpenLink {
  pub readonly saved: Application,
  pub readonly adult: Adult,
  pub readonly street: Text,
  pub readonly city: Text,
  position: Int,
}

// Returns none if it has ended. It may still be suspended.
pub fn open_link(db: State, key: LinkKey, now: Moment) -> OpenLink? {
  (id, address, adult_id, entry_id) = key
  link = try db.links.get(key)
  saved = try db.applications.get(id)
  adult = try saved.adults.first_where(it => it.id == adult_id)
  rounds = List.filled_by(
    saved.round,
    i => unsealed(db.submissions.get((id, i + 1)), id) else panic("each round has a submission"),
  )
  home = try rounds.last()?.home_of(adult, entry_id)
  if home.address_to_ask() != address { return none }

  references = unsealed(db.references.get((id, adult_id)), id) else []
  position = try find_current(references, adult, entry_id, rounds)
  if not references[position].is_waiting(link, saved, now) { return none }
  OpenLink { saved, adult, street: home.street, city: home.city, position }
}

pub fn hash_of(code: Str) -> Text { codec.hex(sha256.sha256(code)) }

// One that has ended or is suspended is refused just as a made-up one is.
pub fn link_for(db: State, accounts: Members, now: Moment, code: Str) -> OpenLink {
  (key, _) = db.links.find(it => it.code_hash, hash_of(code)) else fail no_such_link()
  link = open_link(db, key, now) else fail no_such_link()
  if not link.saved.is_attended(accounts) { fail no_such_link() }
  link
}

fn no_such_link() -> calls.CallError { calls.not_found("This link doesn't work.") }

// `link` has to have been opened in this change.
pub fn save_response(edit db: State, link: OpenLink, take response: Response) {
  key = (link.saved.id, link.adult.id)
  var references = unsealed(db.references.get(key), key.0) else panic("a link has a reference")
  references[link.position].response = response
  db.references.put(key, Private(key.0, references))
}
