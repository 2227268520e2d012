// Who may see and do what. Queries and mutations get their rows from these functions, and don't
// test the user themselves. An export that takes `Staff` is only for wardens.
import server/backend { User }
import ./state { Season, State }

// The seasons that `user` may see, each with its id.
pub fn seasons(db: State, _user: User) -> List<(Text, Season)> { db.seasons.all().to_list() }
