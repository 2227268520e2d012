// Every change to a draw that has been saved. Each ends in `revise`, and returns what the leaders
// have to be told, for its mutation to queue. draws.stet says what each does to the places.
import calls
import time { Date }
import server/backend { Staff, User }
import server/private_rows { Private }
import ../share/hiking { Hut, Party, PartySize, hut_name }
import ./access
import ./allotment
import ./draws {
  Draw, changes_only_outcomes, has_changed_size, has_changed_trips, has_entered_late, has_given_up,
  has_removed,
}
import ./news { Notice, notices_between, notices_due }
import ./standings { is_in_time }
import ./state {
  Season, State, is_served_on, keeps_each_place, loses_only_for_cause, opened, removes_nobody,
}

// Saves a changed copy of the season's draw, which is `earlier`, and returns what has to be told.
// It opens no row itself, so passing it a closure shows nobody a draw that they didn't have.
inline fn revise(
  edit db: State,
  season_id: Str,
  earlier: Draw,
  change: fn(edit Draw),
) -> List<Notice> {
  var draw = copy earlier
  change(edit draw)
  notices = notices_between(earlier.places, draw.places)
  db.draws.put(season_id, Private(season_id, draw))
  notices
}

// ## A leader's changes
// These need the whole draw, which a leader may not see, so main.stet lists each of them.

fn saved_draw(db: State, season_id: Str) -> Draw {
  db.draws.read(season_id, stored => copy opened(stored)) else panic("the order has been drawn")
}

pub fn give_up(edit db: State, user: User, season_id: Str, today: Date) -> List<Notice> {
  proved require db.places_in(season_id).any(place => place.leader_id == user.id)
  spec before = (old db).places_in(season_id)
  claim if access.season(old db, user, season_id) succeeds { succeeds }
  claim identical(db.seasons, old db.seasons) and removes_nobody(before, db.places_in(season_id))
  claim if succeeds {
    is_sound(old db, db, season_id, today, result)
      and saves_only_huts_and_outcomes(old db, db, season_id, user.id)
      and has_given_up(before, db.places_in(season_id), user.id)
  }

  huts = access.season(db, user, season_id).huts
  revise(edit db, season_id, saved_draw(db, season_id), draw => draw.give_up(user.id, huts, today))
}

// Saves new trips for the leader's waiting party, in its entry and in its place.
pub fn change_trips(
  edit db: State,
  user: User,
  season_id: Str,
  party: Party,
  today: Date,
) -> List<Notice> {
  claim if access.season(old db, user, season_id) succeeds { succeeds }
  claim identical(db.seasons, old db.seasons)
  claim if succeeds {
    is_sound(old db, db, season_id, today, result)
      and saves_own_party(old db, db, season_id, user.id, party)
      and has_changed_trips((old db).places_in(season_id), db.places_in(season_id), user.id, party)
  }

  (earlier, huts) = (saved_draw(db, season_id), access.season(db, user, season_id).huts)
  db.parties.put((season_id, user.id), Private(user.id, party))
  revise(edit db, season_id, earlier, draw => draw.change_trips(user.id, party, huts, today))
}

// Gives the leader's `saved` party a new size, in its entry and in its place. Returns none if its
// trip has no room.
pub fn change_size(
  edit db: State,
  user: User,
  season_id: Str,
  saved: Party,
  size: PartySize,
  today: Date,
) -> List<Notice>? {
  spec before = (old db).places_in(season_id)
  claim if access.season(old db, user, season_id) succeeds { succeeds }
  claim if succeeds {
    (result is not none) == (old db).has_room_for(season_id, user.id, size)
  }

  claim if fails or result is none { identical(db, old db) }
  claim identical(db.seasons, old db.seasons)
  claim if succeeds and result is some(told) {
    is_sound(old db, db, season_id, today, told)
      and saves_own_party(old db, db, season_id, user.id, Party { ..saved, size })
      and has_changed_size(before, db.places_in(season_id), user.id, size)
      and before.find_where(place => place.leader_id == user.id) is some(own)
      and before[own].party == saved
      and every i in 0..before.size { i == own or before[i].leader_id != user.id }
  }

  (earlier, huts) = (saved_draw(db, season_id), access.season(db, user, season_id).huts)
  at = earlier.places.find_where(place => place.leader_id == user.id) else panic("it has a place")
  if earlier.places[at].party != saved { panic("a place agrees with its entry") }
  if not earlier.places[at].finds_room_for(size, earlier.places, huts) { return none }
  db.parties.put((season_id, user.id), Private(user.id, Party { ..saved, size }))
  revise(edit db, season_id, earlier, draw => draw.change_size(at, size, huts, today))
}

// Saves the entry of a leader who has no party in the season, and gives it the next place.
pub fn enter_late(
  edit db: State,
  user: User,
  season_id: Str,
  party: Party,
  today: Date,
) -> List<Notice> {
  claim if succeeds { not (old db).parties.has((season_id, user.id)) }
  claim if access.season(old db, user, season_id) succeeds { succeeds }
  claim identical(db.seasons, old db.seasons)
  claim if succeeds {
    is_sound(old db, db, season_id, today, result)
      and saves_own_party(old db, db, season_id, user.id, party)
      and has_entered_late((old db).places_in(season_id), db.places_in(season_id), user.id, party)
  }

  (earlier, huts) = (saved_draw(db, season_id), access.season(db, user, season_id).huts)
  db.parties.insert((season_id, user.id), Private(user.id, party))
  revise(edit db, season_id, earlier, draw => draw.add_late(user.id, party, huts, today))
}

// ## A warden's changes

pub fn remove(
  edit db: State,
  warden: Staff,
  season_id: Str,
  leader_id: Str,
  today: Date,
) -> List<Notice> {
  claim identical(db.seasons, old db.seasons)
  claim if succeeds {
    is_sound(old db, db, season_id, today, result)
      and has_removed((old db).places_in(season_id), db.places_in(season_id), leader_id, today)
      and every user_id: Text { saves_only_huts_and_outcomes(old db, db, season_id, user_id) }
  }

  earlier = access.whole_draw(db, warden, season_id) else fail calls.not_found()
  at = earlier.places.find_where(place => place.leader_id == leader_id) else fail calls.not_found()
  if not is_in_time(earlier.places[at], today) {
    fail calls.invalid("It's too late for that, since its leader could no longer give it up.")
  }

  huts = access.managed_season(db, warden, season_id).huts
  revise(edit db, season_id, earlier, draw => draw.remove(at, huts, today))
}

// Saves the season's huts. If it has a draw, this refuses to take away bunks that are in use.
pub fn set_huts(
  edit db: State,
  warden: Staff,
  season_id: Str,
  huts: List<Hut>,
  today: Date,
) -> List<Notice> {
  claim if succeeds {
    is_sound(old db, db, season_id, today, result)
      and db.huts_in(season_id) == huts
      and db.is_within_bunks(season_id)
      and removes_nobody((old db).places_in(season_id), db.places_in(season_id))
      and every user_id: Text { saves_only_huts_and_outcomes(old db, db, season_id, user_id) }
  }

  season = access.managed_season(db, warden, season_id)
  db.seasons.put(season_id, Season { ..season, huts })
  earlier = access.whole_draw(db, warden, season_id) else return []
  check_bunks_suffice(earlier, huts)
  revise(edit db, season_id, earlier, draw => draw.follow_huts(season.huts, huts, today))
}

fn check_bunks_suffice(draw: Draw, huts: [Hut]) {
  claim succeeds == allotment.is_within_bunks(draw.places, huts)

  stay = allotment.occupancy_of(draw.places).overfilled_stay(huts) else return
  name = hut_name(huts, stay.hut_id)
  fail calls.invalid(
    "On some nights, more bunks than that have been awarded at {name}.",
    field: "bunks",
  )
}

// ## What the claims above say

// What every change has to do: overfill no hut, serve the waiting parties in order, and return just
// the notices that are due.
pub spec fn is_sound(
  before: State,
  after: State,
  season_id: Str,
  today: Date,
  notices: [Notice],
) -> Bool {
  (if before.is_within_bunks(season_id) { after.is_within_bunks(season_id) })
    and is_served_on(today, before, after, season_id)
    and notices == notices_due(before.places_in(season_id), after.places_in(season_id))
}

// Whether nothing has changed but this season's huts and the outcomes in its draw, and each loss
// has its cause.
pub spec fn saves_only_huts_and_outcomes(
  before: State,
  after: State,
  season_id: Str,
  user_id: Str,
) -> Bool {
  (earlier, huts) = (before.huts_in(season_id), after.huts_in(season_id))
  identical(after.names, before.names)
    and identical(after.parties, before.parties)
    and after.seasons.differs_only_at(before.seasons, season_id)
    and after.seasons.row(season_id)?.schedule == before.seasons.row(season_id)?.schedule
    and after.draws.differs_only_at(before.draws, season_id)
    and match (before.draws.row(season_id), after.draws.row(season_id)) {
      (some(first), some(later)) => changes_only_outcomes(opened(first), opened(later))
        and loses_only_for_cause(opened(first), opened(later), user_id, earlier, huts)
      (none, none) => true
      else => false
    }
}

// Whether nothing has changed but this season's draw, in which each party has kept its place, and
// the user's own entry, which is now `party`.
pub spec fn saves_own_party(
  before: State,
  after: State,
  season_id: Str,
  user_id: Str,
  party: Party,
) -> Bool {
  key: (Text, Text) = (season_id, user_id)
  identical(after.names, before.names)
    and after.parties.differs_only_at(before.parties, key)
    and after.parties.row(key) is some(entry)
    and entry.owner == user_id
    and opened(entry) == party
    and after.draws.differs_only_at(before.draws, season_id)
    and (before.draws.row(season_id), after.draws.row(season_id)) is (some(first), some(later))
    and keeps_each_place(opened(first), opened(later))
}
