// A proof that an applicant's screen doesn't depend on anyone else's draft. Nothing calls this.
import server/backend { User }
import server/private_rows { Private }
import ./history { History }
import ./my_part
import ./state { State }

// A refusal could give something away too, so it's compared like a reply.
type Outcome<T, E> = replied(T) | refused(E)

fn outcome<T, E>(ask: fn() -> T fails E) -> Outcome<T, E> {
  :replied(ask() catch refusal { return :refused(refusal) })
}

// `key` is any application and adult, and `draft` is anything that they might save.
pub fn drafts_stay_private(
  edit db: State,
  user: User,
  asked_id: Text,
  key: (Text, Text),
  draft: Private<History>,
) -> ProofOnly<Bool> fails nothing {
  claim result

  if key.1 == user.id { return proof_only(true) }
  before = outcome(() => my_part.get(user, db, asked_id))
  db.histories.put(key, draft)
  after = outcome(() => my_part.get(user, db, asked_id))
  proof_only(identical(before, after))
}
