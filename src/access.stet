// Who may see and do what. Queries and mutations get their rows from these functions, and don't
// test the user themselves. An export that takes `Staff` is only for wardens.
import calls
import server/backend { Staff, User }
import ./roles { Role }
import ./state { Season, State }

// ## Seasons

fn may_see(user: User, saved: Season) -> Bool {
  saved.is_published or user.role >= Role.warden.rank()
}

// The seasons that `user` may see, each with its id.
pub fn seasons(db: State, user: User) -> List<(Text, Season)> {
  db.seasons.all().to_list().filter(((_, saved)) => may_see(user, saved))
}

pub fn season(db: State, user: User, id: Str) -> Season {
  if db.seasons.get(id) is some(saved) and may_see(user, saved) { return saved }
  fail calls.not_found("There's no such season.")
}

pub fn managed_season(db: State, _warden: Staff, id: Str) -> Season {
  db.seasons.get(id) else fail calls.not_found("There's no such season.")
}
