// Who may see and do what. Queries and mutations get their rows from these functions.
import calls
import server/backend { User }
import ./state { Discussion, State }

// Every member may read every discussion.
pub fn discussion(db: State, _user: User, id: Str) -> Discussion {
  db.discussions.get(id) else fail calls.not_found("There's no such discussion.")
}
