// Who may see and do what. Queries and mutations get their rows from these functions, and the page
// is sent their answers, so that it offers only what the server would allow.
import calls
import server/backend { User }
import ./state { Discussion, State }

// To take part is to line up, sit, stand or post. The floor then says whose turn it is.
pub type Action = read | take_part | skip

// Gives the reason for refusing, if there is one. The first row that matches wins.
table refusals(action: Action, is_host: Bool) -> Str? {
  :skip | false => "Only the host can skip someone."
  _     | _     => none
}

fn refusal(user: User, saved: Discussion, action: Action) -> Str? {
  refusals(action, is_host: saved.host_id == user.id)
}

pub fn may(user: User, saved: Discussion, action: Action) -> Bool {
  refusal(user, saved, action) is none
}

// Returns the discussion if `user` may do `action` in it. Otherwise the page shows why not.
pub fn discussion(db: State, user: User, id: Str, action: Action) -> Discussion {
  saved = db.discussions.get(id) else fail calls.not_found("There's no such discussion.")
  if refusal(user, saved, action) is some(reason) { fail calls.forbidden(reason) }
  saved
}
