// Who may see and do what. Queries and mutations get their rows from these functions, and don't
// test the user themselves. An export that takes `Staff` is only for wardens.
import calls
import time { Date }
import server/backend { Staff, User }
import server/private_rows { Private }
import ../share/hiking { Party }
import ./draws { Draw }
import ./roles { Role }
import ./standings { Standing }
import ./state { Season, State, opened }

// ## Seasons

fn may_see(user: User, saved: Season) -> Bool {
  saved.is_published or user.role >= Role.warden.rank()
}

// The seasons that `user` may see, each with its id.
pub fn seasons(db: State, user: User) -> List<(Text, Season)> {
  db.seasons.all().to_list().filter(((_, saved)) => may_see(user, saved))
}

pub fn season(db: State, user: User, id: Str) -> Season {
  if db.seasons.get(id) is some(saved) and may_see(user, saved) { return saved }
  fail calls.not_found("There's no such season.")
}

pub fn managed_season(db: State, _warden: Staff, id: Str) -> Season {
  db.seasons.get(id) else fail calls.not_found("There's no such season.")
}

// ## Private rows
// main.stet lists the only functions that can look inside one.

pub fn read_own<T>(user: User, stored: Private<T>) -> read T? {
  from stored

  claim if result is not none { stored.owner == user.id }

  stored.read(private_rows.read_as(user.id))
}

pub fn read_as_warden<T>(_warden: Staff, stored: Private<T>) -> read T {
  from stored

  opened(stored)
}

// ## Parties

pub fn own_party(db: State, user: User, season_id: Str) -> Party? {
  stored = try db.parties.get((season_id, user.id))
  read_own(user, stored)
}

// All of a season's parties, each with its leader's id.
pub fn parties(db: State, warden: Staff, season_id: Str) -> List<(Text, Party)> {
  claim every entry in result { db.has_entry(season_id, entry.0, entry.1) }

  db.parties.all()
    .under(season_id)
    .values()
    .map(stored => (copy stored.owner, copy read_as_warden(warden, stored)))
}

// ## Draws

pub fn whole_draw(db: State, warden: Staff, season_id: Str) -> Draw? {
  stored = try db.draws.get(season_id)
  read_as_warden(warden, stored)
}

// A leader never gets the draw itself, but only what it means for them.
pub fn own_standing(db: State, user: User, season_id: Str, today: Date) -> Standing? {
  claim (result is not none) == db.places_in(season_id).any(place => place.leader_id == user.id)
  claim standings.describes(result, db.places_in(season_id), user.id, today)

  // Every open page keeps asking for this, so it reads the draw in place, where `get` would copy
  // it.
  try db.draws.read(
    season_id,
    stored => standings.standing_of(opened(stored).places, user.id, today),
  )
}
