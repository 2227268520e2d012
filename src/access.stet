// Who may see and do what. Queries and mutations get their rows from these functions, and don't
// test the user themselves. An export that takes `Staff` is only for wardens.
import calls
import time { Date }
import server/backend { Staff, User }
import server/private_rows { Private }
import ../share/hiking { Party, PartySize }
import ./draws { Draw, has_changed_size, has_changed_trips, has_entered_late, has_given_up }
import ./letters { Notice, notices_between, notices_due }
import ./roles { Role }
import ./standings { Standing }
import ./state { Season, State, is_served_on, saves_only_huts_and_outcomes, saves_own_party }

// ## Seasons

fn may_see(user: User, saved: Season) -> Bool {
  saved.is_published or user.role >= Role.warden.rank()
}

// The seasons that `user` may see, each with its id.
pub fn seasons(db: State, user: User) -> List<(Text, Season)> {
  db.seasons.all().to_list().filter(((_, saved)) => may_see(user, saved))
}

pub fn season(db: State, user: User, id: Str) -> Season {
  if db.seasons.get(id) is some(saved) and may_see(user, saved) { return saved }
  fail calls.not_found("There's no such season.")
}

pub fn managed_season(db: State, _warden: Staff, id: Str) -> Season {
  db.seasons.get(id) else fail calls.not_found("There's no such season.")
}

// ## Private rows
// main.stet claims that no other code can look inside one.

pub fn read_own<T>(user: User, stored: Private<T>) -> read T? {
  from stored

  claim if result is not none { stored.owner == user.id }

  stored.read(private_rows.read_as(user.id))
}

pub fn read_as_warden<T>(_warden: Staff, stored: Private<T>) -> read T {
  from stored

  stored.read(private_rows.read_as(stored.owner)) else panic("its owner can read a row")
}

// ## Parties

pub fn own_party(db: State, user: User, season_id: Str) -> Party? {
  stored = try db.parties.get((season_id, user.id))
  read_own(user, stored)
}

// All of a season's parties, each with its leader's id.
pub fn parties(db: State, warden: Staff, season_id: Str) -> List<(Text, Party)> {
  claim every entry in result { db.has_entry(season_id, entry.0, entry.1) }

  db.parties.all()
    .under(season_id)
    .values()
    .map(stored => (copy stored.owner, copy read_as_warden(warden, stored)))
}

// ## Draws

pub fn whole_draw(db: State, warden: Staff, season_id: Str) -> Draw? {
  stored = try db.draws.get(season_id)
  read_as_warden(warden, stored)
}

// A leader never gets the draw itself, but only what it means for them.
pub fn own_standing(db: State, user: User, season_id: Str, today: Date) -> Standing? {
  claim (result is not none) == db.places_in(season_id).any(place => place.leader_id == user.id)
  claim standings.describes(result, db.places_in(season_id), user.id, today)

  // Every open page keeps asking for this, so it reads the draw in place, where `get` would copy
  // it.
  try db.draws.read(
    season_id,
    stored => standings.standing_of(open_draw(stored).places, user.id, today),
  )
}

// Returns what the leaders who got a trip as a result have to be told.
pub fn give_up_own_place(edit db: State, user: User, season_id: Str, today: Date) -> List<Notice> {
  claim if season(old db, user, season_id) succeeds { succeeds }
  claim identical(db.seasons, old db.seasons)
  claim state.removes_nobody((old db).places_in(season_id), db.places_in(season_id))
  claim if succeeds { saves_only_huts_and_outcomes(old db, db, season_id, user.id) }
  claim if succeeds and (old db).is_within_bunks(season_id) { db.is_within_bunks(season_id) }
  claim if succeeds and (old db).places_in(season_id).any(place => place.leader_id == user.id) {
    has_given_up((old db).places_in(season_id), db.places_in(season_id), user.id)
      and is_served_on(today, old db, db, season_id)
  }

  claim if succeeds {
    result == notices_due((old db).places_in(season_id), db.places_in(season_id))
  }

  stored = db.draws.get(season_id) else return []
  var draw = copy open_draw(stored)
  draw.give_up(user.id, season(db, user, season_id).huts, today)
  notices = notices_between(open_draw(stored).places, draw.places)
  db.draws.put(season_id, Private(season_id, draw))
  notices
}

// Saves new trips for the leader's waiting party, in its entry and in its place. Returns what has
// to be told.
pub fn change_own_trips(
  edit db: State,
  user: User,
  season_id: Str,
  party: Party,
  today: Date,
) -> List<Notice> {
  spec before = (old db).places_in(season_id)
  claim if season(old db, user, season_id) succeeds { succeeds }
  claim identical(db.seasons, old db.seasons)
  claim if succeeds and (old db).is_within_bunks(season_id) { db.is_within_bunks(season_id) }
  claim if succeeds {
    saves_own_party(old db, db, season_id, user.id, party)
      and has_changed_trips(before, db.places_in(season_id), user.id, party)
      and is_served_on(today, old db, db, season_id)
      and result == notices_due(before, db.places_in(season_id))
  }

  stored = db.draws.get(season_id) else panic("a waiting party is in a draw")
  var draw = copy open_draw(stored)
  draw.change_trips(user.id, party, season(db, user, season_id).huts, today)
  notices = notices_between(open_draw(stored).places, draw.places)
  db.parties.put((season_id, user.id), Private(user.id, party))
  db.draws.put(season_id, Private(season_id, draw))
  notices
}

// Gives the leader's `saved` party a new size, in its entry and in its place. Returns what has to
// be told, or none if its trip has no room.
pub fn change_own_size(
  edit db: State,
  user: User,
  season_id: Str,
  saved: Party,
  size: PartySize,
  today: Date,
) -> List<Notice>? {
  spec before = (old db).places_in(season_id)
  claim if season(old db, user, season_id) succeeds { succeeds }
  claim if succeeds {
    (result is not none) == (old db).has_room_for(season_id, user.id, size)
  }

  claim if fails or result is none { identical(db, old db) }
  claim identical(db.seasons, old db.seasons)
  claim if succeeds and (old db).is_within_bunks(season_id) { db.is_within_bunks(season_id) }
  claim if succeeds and result is some(told) {
    saves_own_party(old db, db, season_id, user.id, Party { ..saved, size })
      and has_changed_size(before, db.places_in(season_id), user.id, size)
      and is_served_on(today, old db, db, season_id)
      and told == notices_due(before, db.places_in(season_id))
      and before.find_where(place => place.leader_id == user.id) is some(own)
      and before[own].party == saved
      and every i in 0..before.size { i == own or before[i].leader_id != user.id }
  }

  stored = db.draws.get(season_id) else panic("a party that has a place is in a draw")
  var draw = copy open_draw(stored)
  huts = season(db, user, season_id).huts
  at = draw.places.find_where(place => place.leader_id == user.id) else panic("it has a place")
  if draw.places[at].party != saved { panic("a place agrees with its entry") }
  if not draw.places[at].finds_room_for(size, draw.places, huts) { return none }
  draw.change_size(at, size, huts, today)
  notices = notices_between(open_draw(stored).places, draw.places)
  db.parties.put((season_id, user.id), Private(user.id, Party { ..saved, size }))
  db.draws.put(season_id, Private(season_id, draw))
  notices
}

// Saves the entry of a leader who has no party in the season, and gives it the next place. Returns
// what has to be told.
pub fn add_own_late_party(
  edit db: State,
  user: User,
  season_id: Str,
  party: Party,
  today: Date,
) -> List<Notice> {
  claim if succeeds { not (old db).parties.has((season_id, user.id)) }
  spec before = (old db).places_in(season_id)
  claim if season(old db, user, season_id) succeeds { succeeds }
  claim identical(db.seasons, old db.seasons)
  claim if succeeds and (old db).is_within_bunks(season_id) { db.is_within_bunks(season_id) }
  claim if succeeds {
    saves_own_party(old db, db, season_id, user.id, party)
      and has_entered_late(before, db.places_in(season_id), user.id, party)
      and is_served_on(today, old db, db, season_id)
      and result == notices_due(before, db.places_in(season_id))
  }

  stored = db.draws.get(season_id) else panic("late entries only open after the draw")
  var draw = copy open_draw(stored)
  draw.add_late(user.id, party, season(db, user, season_id).huts, today)
  notices = notices_between(open_draw(stored).places, draw.places)
  db.parties.insert((season_id, user.id), Private(user.id, party))
  db.draws.put(season_id, Private(season_id, draw))
  notices
}

fn open_draw(stored: Private<Draw>) -> read Draw {
  from stored

  stored.read(private_rows.read_as(stored.owner)) else panic("its owner can read a row")
}
