// Who may see and do what. Queries and mutations get their rows from these functions, and don't
// test the user themselves. An export that takes `Staff` is for agents alone.
import calls
import time { Date }
import server/backend { Tx, User }
import server/members { Members }
import server/private_rows { Private }
import ../share/freight { Side }
import ./records { Load, Note, PairKey, Pairing, Route, Shipment, Terms, Update }
import ./roles { Role }
import ./state { State }

pub fn is_agent(user: User) -> Bool { user.role >= Role.agent.rank() }

// Agents decide on sellers' shipments, so they have none of their own.
pub fn require_seller(user: User) {
  if is_agent(user) { fail calls.forbidden("Only a seller can do that.") }
}

fn require_agent(user: User) {
  if not is_agent(user) { fail calls.forbidden("Only an agent can do that.") }
}

// Everyone who is signed in may see every route.
pub fn route(db: State, id: Str) -> Route {
  db.routes.get(id) else fail calls.not_found("There's no such route.")
}

// Someone else's load gets the same answer as one that doesn't exist.
pub fn own_load(db: State, user: User, id: Str) -> Load {
  claim if succeeds { result.seller_id == user.id and db.loads.row(id) == result }

  if db.loads.get(id) is some(load) and load.seller_id == user.id { return load }
  fail calls.not_found("You have no such load.")
}

pub fn own_loads(db: State, user: User) -> List<(Text, Load)> {
  db.loads.all_with_key(it => it.seller, user.id).to_list()
}

// The load that this user answers for, even if they've since been made an agent.
pub fn own_side(terms: Terms, user_id: Str) -> Side? {
  if terms.heavy.seller_id == user_id { return :heavy }
  if terms.bulky.seller_id == user_id { :bulky } else { none }
}

// What has been accepted for a pair, if the seller who is making this change is one of its two.
pub fn own_pairing(db: State, tx: Tx, key: PairKey) -> Pairing? {
  saved = try db.pairing(key)
  if own_side(saved.terms, tx.user_id) is none { none } else { saved }
}

// The loads on a route that are still looking for a partner. A seller is only shown those that
// could pair with one of theirs.
pub fn market(db: State, route_id: Str, day: Date) -> List<(Text, Load)> {
  claim every (id, load) in result { db.loads.row(id) == load }

  // A proof can't follow a range of dates in an index.
  tested claim every (id, load) in db.loads.all().to_list() {
    result.has((id, load))
      == (load.status == :open and load.route_id == route_id and day <= load.days.last)
  }

  db.loads.all_by(it => it.market).under(route_id).from((route_id, day)).to_list()
}

// A load's pickup details are for its seller and the agents. Anyone else gets none.
pub fn pickup(db: State, user: User, load_id: Str) -> Note? {
  claim if result is not none {
    user.role >= Role.agent.rank() or db.pickups.row(load_id)?.owner == user.id
  }

  stored = try db.pickups.get(load_id)
  reader = private_rows.read_as(if is_agent(user) { stored.owner } else { user.id })
  stored.read(reader)?.details
}

pub data Emails { heavy: Text, bulky: Text }

// The addresses of a pair's sellers are for the agents. Anyone else gets none.
pub fn emails(accounts: Members, user: User, terms: Terms) -> Emails? {
  claim (result is not none) == (user.role >= Role.agent.rank())

  if not is_agent(user) { return none }
  Emails {
    heavy: email(accounts, terms.heavy.seller_id),
    bulky: email(accounts, terms.bulky.seller_id),
  }
}

fn email(accounts: Members, seller_id: Str) -> Text {
  accounts.get(seller_id)?.name else panic("a seller's account is never removed")
}

// The whole market, which only agents see.
pub fn waiting_loads(db: State, user: User, day: Date) -> List<(Text, Load)> {
  require_agent(user)
  db.routes.all().keys().flat_map(route_id => market(db, route_id, day))
}

// What both sellers have accepted, with the most urgent first.
pub fn agreed_pairings(db: State, user: User, day: Date) -> List<Pairing> {
  require_agent(user)
  db.pairings.all_by(it => it.agreed).from(day).values()
}

// The shipments that are neither final nor called off, by number.
pub fn unfinished_shipments(db: State, user: User) -> List<(Int, Shipment)> {
  require_agent(user)
  db.weighings
    .all_by(it => it.unfinished)
    .keys()
    .map(number => (number, shipment(db, user, number)))
}

// A shipment is for its two sellers and the agents.
pub fn shipment(db: State, user: User, number: Int) -> Shipment {
  claim if succeeds {
    user.role >= Role.agent.rank()
      or result.terms.heavy.seller_id == user.id
      or result.terms.bulky.seller_id == user.id
  }

  if db.shipments.get(number) is some(found) {
    if is_agent(user) or own_side(found.terms, user.id) is not none { return found }
  }

  fail calls.not_found("You have no such shipment.")
}

// Gives the newest first.
pub fn shipments(db: State, user: User) -> List<(Int, Shipment)> {
  if is_agent(user) { return db.shipments.all().reversed().to_list() }
  db.shipments.all_with_key(it => it.seller, user.id).reversed().to_list()
}

// Returns none if the update is someone else's.
pub fn own_update(user: User, stored: Private<Update>) -> Update? {
  claim if result is not none { stored.owner == user.id }

  stored.read(private_rows.read_as(user.id))
}
