// The server's tables, and the rules that every change to them has to pass.
import time { Date }
import server/members
import server/private_rows { Private }
import server/saved_state
import server/store
import ./records { Load, Pickup, Route, UserName }
import ./roles { Role }

pub type State {
  // By user id. Show these to others, and not email addresses.
  pub names: store.Table<Text, UserName> = store.Table(),
  pub routes: store.Table<Text, Route> = store.Table(),
  pub loads: store.Table<Text, Load, store.InMemory, LoadIndexes> = store.Table(),
  pub pickups: store.Table<Text, Private<Pickup>> = store.Table(),  // by load id
}

pub State is store.Tables

pub data LoadIndexes {
  seller: store.Index<Text>,
  route: store.Index<Text>,

  // Open loads, by route and last day, so that a search can skip those whose days have passed.
  market: store.Index<(Text, Date)>,
}

pub LoadIndexes is store.Indexes<Text, Load> {
  fn add_keys(edit self, _id: Text, load: Load) {
    @seller.add(load.seller_id)
    @route.add(load.route_id)
    if load.status is :open { @market.add((load.route_id, load.days.last)) }
  }
}

pub const database = saved_state.Database<State>.new()

// Users sign in with an email address that they've shown is theirs. Their session is in a cookie.
pub const store_options: saved_state.Options = saved_state.Options {
  members: members.Options {
    token_transport: :cookie,
    names: :confirmed_emails,
    top_role: Role.admin.rank(),  // So that an admin who leaves can be removed by another.
  },
}

pub State is saved_state.Stored {
  keeps_members = true
  keeps_jobs = true
  staff_role = Role.agent.rank()  // The lowest rank for an export that takes `Staff`.

  // This runs after every change, whichever mutation, job or sign-up made it. If a rule is broken,
  // nothing is saved. state.tests breaks each one on purpose.
  fn rules(before: State, after: State, edit tx: saved_state.Tx) {
    // A new table won't compile until it's listed here.
    State { names, routes, loads, pickups } = after
    is_agent = tx.role >= Role.agent.rank()

    only_own_name = names.all_changes(before.names, (member_id, _, _) => member_id == tx.user_id)
    tx.guard_rule("only an agent can set someone else's name", only_own_name or is_agent)

    agents_set_routes =
      routes.all_changes(before.routes, (_, _, route) => { is_agent and route is not none })
    tx.guard_rule("only an agent can add or edit a route, and none is removed", agents_set_routes)

    lanes_stay = routes.all_changes(before.routes, (id, was, route) => {
      was?.lane == route?.lane or before.loads.count_by(it => it.route, id) == 0
    })

    tx.guard_rule("a route that has loads keeps its places and its mode", lanes_stay)

    own_loads = loads.all_changes(before.loads, (_, was, load) => {
      may_change_load(tx.user_id, is_agent, was, load)
    })

    tx.guard_rule("only its seller posts or edits a load", own_loads)

    own_pickups = pickups.all_changes(before.pickups, (id, _, pickup) => {
      pickup?.owner == tx.user_id and loads.get(id)?.seller_id == tx.user_id
    })

    tx.guard_rule("only its seller gives a load's pickup details", own_pickups)
  }
}

// `was` is none for a new load. An agent can only change an open load's status.
fn may_change_load(user_id: Str, is_agent: Bool, was: Load?, changed: Load?) -> Bool {
  load = changed else return false
  previous = was else return load.seller_id == user_id and not is_agent and load.status is :open
  if previous.status is not :open or load.seller_id != previous.seller_id { return false }
  if is_agent {
    load == Load { ..previous, status: load.status }
  } else {
    load.seller_id == user_id
  }
}
