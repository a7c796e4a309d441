// Proofs that a seller's pickup details and email address make no difference to what another seller
// is sent. Nothing calls these.
import server/backend { User }
import server/members { Members }
import server/private_rows { Private }
import ./access
import ./records { Pickup }
import ./roles { Role }
import ./shipments
import ./state { State }

// This covers the only function that can read pickup details, whichever load it's asked about.
pub fn pickup_keeps_secret(
  edit db: State,
  user: User,
  asked_id: Str,
  load_id: Text,
  other: Pickup,
) -> Bool fails nothing {
  claim result

  before = access.pickup(db, user, asked_id)
  change_hidden_pickup(edit db, user, load_id, other)
  before == access.pickup(db, user, asked_id)
}

// A statement is the one reply to a seller that has a place for their partner's details.
pub fn statement_keeps_secret(
  edit db: State,
  accounts: Members,
  user: User,
  number: Int,
  load_id: Text,
  other: Pickup,
) -> ProofOnly<Bool> fails nothing {
  claim result

  before = outcome(() => shipments.statement(db, accounts, user, number))
  change_hidden_pickup(edit db, user, load_id, other)
  after = outcome(() => shipments.statement(db, accounts, user, number))
  proof_only(identical(before, after))
}

// It's also the one with a place for email addresses, which are in the accounts.
pub fn statement_hides_emails(
  db: State,
  accounts: Members,
  others: Members,
  user: User,
  number: Int,
) -> ProofOnly<Bool> fails nothing {
  claim if user.role < Role.agent.rank() { result }

  one = outcome(() => shipments.statement(db, accounts, user, number))
  other = outcome(() => shipments.statement(db, others, user, number))
  proof_only(identical(one, other))
}

// This leaves the details alone if they're the user's own, or the user is an agent.
fn change_hidden_pickup(edit db: State, user: User, load_id: Str, other: Pickup) {
  owner = db.pickups.get(load_id)?.owner else return
  if owner != user.id and user.role < Role.agent.rank() {
    db.pickups.put(load_id, Private(owner, other))
  }
}

// A refusal could give a secret away too.
type Outcome<T, E> = replied(T) | refused(E)

fn outcome<T, E>(ask: fn() -> T fails E) -> Outcome<T, E> {
  :replied(ask() catch refusal { return :refused(refusal) })
}
