// Proofs that what someone is sent doesn't depend on what's hidden from them. Each makes one call
// in two worlds that differ only in such things. Nothing calls this code.
part mutation_privacy

import server/backend { Now, User }
import server/members { Members }
import ./access
import ./applications { Side }
import ./landlord
import ./my_part
import ./landlord_homes { SubmittedHome }
import ./landlord_rows { LinkKey, ReferenceKey, StoredLinkKey, StoredReferenceKey }
import ./references { Filed }
import ./reviewing
import ./search
import ./state { State }

// A refusal could give something away too, so it's compared like a reply.
type Outcome<T, E> = replied(T) | refused(E)

fn outcome<T, E>(ask: fn() -> T fails E) -> Outcome<T, E> {
  :replied(ask() catch refusal { return :refused(refusal) })
}

// The two agree on all that this user may know. Any other row may differ, or be in only one of
// them. This doesn't use access.stet, or a mistake there would change the rule along with the code.
spec fn look_alike(this: State, that: State, user_id: Text) -> Bool {
  identical(this.names, that.names)
    and identical(this.applications, that.applications)
    and every key: (Text, Text) {
      if key.1 == user_id { identical(this.histories.row(key), that.histories.row(key)) }
    }
    and every key: (Text, Int) {
      if this.applications.row(key.0)?.agent_id == user_id {
        identical(this.submissions.row(key), that.submissions.row(key))
      }
    }
    and every key: (Text, Int, Text) {
      if key.2 == user_id or this.applications.row(key.0)?.agent_id == user_id {
        identical(this.corrections.row(key), that.corrections.row(key))
      }
    }
    and every key: StoredReferenceKey {
      if this.applications.row(ReferenceKey(key).application_id)?.agent_id == user_id {
        identical(this.references.row(key), that.references.row(key))
      }
    }
    and every key: StoredLinkKey {
      if this.applications.row(LinkKey(key).application_id)?.agent_id == user_id {
        identical(this.links.row(key), that.links.row(key))
      }
    }
}

pub fn own_part_hides_the_rest(this: State, that: State, user: User, id: Text) -> ProofOnly<Bool>
    fails nothing {
  proved require look_alike(this, that, user.id)
  claim result

  here = outcome(() => my_part.get(user, this, id))
  there = outcome(() => my_part.get(user, that, id))
  proof_only(identical(here, there))
}

pub fn review_hides_the_rest(this: State, that: State, user: User, id: Text) -> ProofOnly<Bool>
    fails nothing {
  proved require look_alike(this, that, user.id)
  claim result

  here = outcome(() => reviewing.get(user, this, id))
  there = outcome(() => reviewing.get(user, that, id))
  proof_only(identical(here, there))
}

// A step in the proofs of the calls about landlords.
fn same_submissions(this: State, that: State, user: User, id: Text) -> ProofOnly<Bool> {
  proved require look_alike(this, that, user.id)
  claim result

  saved = access.application_for(this, user, id, :agent) catch _ { return proof_only(true) }
  here = access.submissions_for(this, user, saved)
  there = access.submissions_for(that, user, saved)
  prove every i in 0..here.size { identical(here[i], there[i]) }
  prove identical(here, there)
  proof_only(identical(here, there))
}

pub fn findings_hide_the_rest(
  this: State,
  that: State,
  user: User,
  now: Now,
  id: Text,
) -> ProofOnly<Bool> fails nothing {
  proved require look_alike(this, that, user.id)
  claim result

  _ = same_submissions(this, that, user, id)
  prove if this.applications.row(id)?.agent_id == user.id {
    every home: SubmittedHome {
      identical(Filed(this, user, id, home), Filed(that, user, id, home))
    }
  }

  here = outcome(() => references.list(user, now, this, id))
  there = outcome(() => references.list(user, now, that, id))
  proof_only(identical(here, there))
}

pub fn list_hides_the_rest(this: State, that: State, user: User, side: Side) -> ProofOnly<Bool>
    fails nothing {
  proved require look_alike(this, that, user.id)
  claim result

  here = outcome(() => applications.list(user, this, side))
  there = outcome(() => applications.list(user, that, side))
  proof_only(identical(here, there))
}

pub fn search_hides_the_rest(this: State, that: State, user: User, typed: Text) -> ProofOnly<Bool>
    fails nothing {
  proved require look_alike(this, that, user.id)
  claim result

  (managed, words) = (access.applications_of(this, user, :agent), search.words_in(typed))
  prove identical(managed, access.applications_of(that, user, :agent))
  prove every saved in managed {
    identical(search.find(this, user, saved, words), search.find(that, user, saved, words))
  }

  prove identical(
    managed.filter_map(saved => search.find(this, user, saved, words)),
    managed.filter_map(saved => search.find(that, user, saved, words)),
  )

  here = outcome(() => search.homes(user, this, typed))
  there = outcome(() => search.homes(user, that, typed))
  proof_only(identical(here, there))
}

pub fn unattended_hides_the_rest(
  this: State,
  that: State,
  user: User,
  accounts: Members,
) -> ProofOnly<Bool> fails nothing {
  proved require look_alike(this, that, user.id)
  claim result

  here = applications.find_unattended(user, this, accounts)
  there = applications.find_unattended(user, that, accounts)
  proof_only(identical(here, there))
}

// All the drafts and notes may differ.
spec fn differ_only_in_drafts(this: State, that: State) -> Bool {
  identical(this.names, that.names)
    and identical(this.applications, that.applications)
    and identical(this.submissions, that.submissions)
    and identical(this.references, that.references)
    and identical(this.links, that.links)
}

// A landlord knows only his code.
pub fn link_hides_the_rest(
  this: State,
  that: State,
  accounts: Members,
  now: Moment,
  code: Text,
) -> ProofOnly<Bool> fails nothing {
  proved require differ_only_in_drafts(this, that)
  claim result

  here = outcome(() => landlord.find_inquiry(this, accounts, now, code))
  there = outcome(() => landlord.find_inquiry(that, accounts, now, code))
  proof_only(identical(here, there))
}

// Every call about one application begins by asking for it here.
pub fn strangers_cant_tell_it_exists(
  edit db: State,
  user: User,
  id: Text,
  side: Side,
) -> ProofOnly<Bool> fails nothing {
  claim result

  saved = db.applications.get(id) else return proof_only(true)
  if saved.agent_id == user.id or saved.adults.any(adult => adult.id == user.id) {
    return proof_only(true)
  }

  with_it = outcome(() => access.application_for(db, user, id, side))
  db.applications.remove(id)
  without_it = outcome(() => access.application_for(db, user, id, side))
  proof_only(identical(with_it, without_it))
}
