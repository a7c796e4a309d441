// The server's tables, and the rules that every change to them has to pass.
import server/members
import server/saved_state
import server/store
import ./records { Route, UserName }
import ./roles { Role }

pub type State {
  // By user id. Show these to others, and not email addresses.
  pub names: store.Table<Text, UserName> = store.Table(),
  pub routes: store.Table<Text, Route> = store.Table(),
}

pub State is store.Tables

pub const database = saved_state.Database<State>.new()

// Users sign in with an email address that they've shown is theirs. Their session is in a cookie.
pub const store_options: saved_state.Options = saved_state.Options {
  members: members.Options {
    token_transport: :cookie,
    names: :confirmed_emails,
    top_role: Role.admin.rank(),  // So that an admin who leaves can be removed by another.
  },
}

pub State is saved_state.Stored {
  keeps_members = true
  keeps_jobs = true
  staff_role = Role.agent.rank()  // The lowest rank for an export that takes `Staff`.

  // This runs after every change, whichever mutation, job or sign-up made it. If a rule is broken,
  // nothing is saved. state.tests breaks each one on purpose.
  fn rules(before: State, after: State, edit tx: saved_state.Tx) {
    State { names, routes } = after  // A new table won't compile until it's listed here.
    is_agent = tx.role >= Role.agent.rank()

    only_own_name = names.all_changes(before.names, (member_id, _, _) => member_id == tx.user_id)
    tx.guard_rule("only an agent can set someone else's name", only_own_name or is_agent)

    agents_set_routes =
      routes.all_changes(before.routes, (_, _, route) => { is_agent and route is not none })
    tx.guard_rule("only an agent can add or edit a route, and none is removed", agents_set_routes)
  }
}
