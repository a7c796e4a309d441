// Who may see and do what. Queries and mutations get their rows from these functions, and don't
// test the user themselves. An export that takes `Staff` is for agents alone.
import calls
import ./records { Route }
import ./state { State }

// Everyone who is signed in may see every route.
pub fn route(db: State, id: Str) -> Route {
  db.routes.get(id) else fail calls.not_found("There's no such route.")
}
