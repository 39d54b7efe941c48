// Proofs that a thread's screen gives nothing of the seal away, whether by a reply or by a refusal.
// Nothing calls them. access.tests tries every other route.
import server/backend { User }
import server/private_rows { Private }
import ./state { Seal, State }
import ./threads

// Whatever a silent painter has sealed, anyone else is sent the same thread.
pub fn seal_stays_secret(
  edit db: State,
  user: User,
  asked_id: Text,
  id: Text,
  other: Seal,
) -> ProofOnly<Bool> fails nothing {
  claim result

  painter_id = db.seals.get(id)?.owner else return proof_only(true)
  if painter_id == user.id or db.threads.get(id)?.is_silent() != true { return proof_only(true) }

  before = outcome(() => threads.one(user, db, asked_id))
  db.seals.put(id, Private(painter_id, other))
  after = outcome(() => threads.one(user, db, asked_id))
  proof_only(identical(before, after))
}

type Outcome<T, E> = replied(T) | refused(E)

fn outcome<T, E>(call: fn() -> T fails E) -> Outcome<T, E> {
  :replied(call() catch failure { return :refused(failure) })
}
