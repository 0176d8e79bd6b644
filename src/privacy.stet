// Proofs that what someone is sent doesn't depend on what's hidden from them. Each makes one call
// in two worlds that differ only in such things. Nothing calls this code.
part mutation_privacy

import server/backend { User }
import ./applications { Side }
import ./my_part
import ./reviewing
import ./state { State }

// A refusal could give something away too, so it's compared like a reply.
type Outcome<T, E> = replied(T) | refused(E)

fn outcome<T, E>(ask: fn() -> T fails E) -> Outcome<T, E> {
  :replied(ask() catch refusal { return :refused(refusal) })
}

// The two agree on all that this user may know. Any other row may differ, or be in only one of
// them. This doesn't use access.stet, or a mistake there would change the rule along with the code.
spec fn look_alike(this: State, that: State, user_id: Text) -> Bool {
  identical(this.names, that.names)
    and identical(this.applications, that.applications)
    and every key: (Text, Text) {
      if key.1 == user_id { identical(this.histories.row(key), that.histories.row(key)) }
    }
    and every key: (Text, Int) {
      if this.applications.row(key.0)?.agent_id == user_id {
        identical(this.submissions.row(key), that.submissions.row(key))
      }
    }
    and every key: (Text, Int, Text) {
      if key.2 == user_id or this.applications.row(key.0)?.agent_id == user_id {
        identical(this.corrections.row(key), that.corrections.row(key))
      }
    }
}

pub fn own_part_hides_the_rest(this: State, that: State, user: User, id: Text) -> ProofOnly<Bool>
    fails nothing {
  proved require look_alike(this, that, user.id)
  claim result

  here = outcome(() => my_part.get(user, this, id))
  there = outcome(() => my_part.get(user, that, id))
  proof_only(identical(here, there))
}

pub fn review_hides_the_rest(this: State, that: State, user: User, id: Text) -> ProofOnly<Bool>
    fails nothing {
  proved require look_alike(this, that, user.id)
  claim result

  here = outcome(() => reviewing.get(user, this, id))
  there = outcome(() => reviewing.get(user, that, id))
  proof_only(identical(here, there))
}

pub fn list_hides_the_rest(this: State, that: State, user: User, side: Side) -> ProofOnly<Bool>
    fails nothing {
  proved require look_alike(this, that, user.id)
  claim result

  here = outcome(() => applications.list(user, this, side))
  there = outcome(() => applications.list(user, that, side))
  proof_only(identical(here, there))
}
