// What `State.rules` and `State.invariants` ask of a draw. These only answer yes or no, and the
// mutations only use them in claims.
part of state

import ./fairness

// Whether each party still has its place and its name.
pub fn keeps_each_place(before: Draw, after: Draw) -> Bool {
  if after.drawn_at != before.drawn_at or after.places.size < before.places.size { return false }
  every i in 0..before.places.size {
    (earlier, place) = (before.places[i], after.places[i])
    place.leader_id == earlier.leader_id
      and place.party.name == earlier.party.name
      and place.is_late == earlier.is_late
  }
}

// Whether any place that's new at the back is this user's, and is marked as late.
fn adds_only_own_party(before: [Place], after: [Place], user_id: Str) -> Bool {
  every i in before.size..after.size { after[i].leader_id == user_id and after[i].is_late }
}

pub fn changes_only_own_trips(before: [Place], after: [Place], user_id: Str) -> Bool {
  every i in 0..min(before.size, after.size) {
    after[i].party.trips == before[i].party.trips
      or (before[i].leader_id == user_id and before[i].outcome is :waiting)
  }
}

pub fn changes_only_own_size(before: [Place], after: [Place], user_id: Str) -> Bool {
  every i in 0..min(before.size, after.size) {
    after[i].party.size == before[i].party.size
      or (before[i].leader_id == user_id and not before[i].outcome.is_final())
  }
}

// A trip that has begun keeps a night that's then closed, so a party can hold one.
pub fn grows_only_on_open_nights(before: [Place], after: [Place], huts: [Hut]) -> Bool {
  every i in 0..min(before.size, after.size) {
    after[i].party.size <= before[i].party.size
      or not (before[i].held_walk() is some(walk) and walk.closed_night(huts) is not none)
  }
}

// Whether each party that lost its trip or its place gave it up, was removed, or had one of its
// nights closed. `earlier` is the huts before the change.
pub fn loses_only_for_cause(
  before: Draw,
  after: Draw,
  user_id: Str,
  earlier: [Hut],
  huts: [Hut],
) -> Bool {
  every i in 0..min(before.places.size, after.places.size) {
    (place, outcome) = (before.places[i], after.places[i].outcome)
    outcome == place.outcome
      or may_become(place.outcome, outcome, is_own: place.leader_id == user_id)
      or (outcome is :waiting | :awarded(_, _)
        and place.held_walk() is some(walk)
        and walk.has_newly_closed_night(earlier, huts))
  }
}

table may_become(before: Outcome, after: Outcome, is_own: Bool) -> Bool {
  :waiting                   | :awarded(_, _)  | _    => true
  :waiting                   | :left           | true => true
  :awarded(_, _)             | :declined(_, _) | true => true
  :waiting or :awarded(_, _) | :removed        | _    => true
  _                          | _               | _    => false
}

// Whether each party that the change removed has a leader who's disabled.
fn removes_only_absent(before: [Place], after: [Place], accounts: members.Members) -> Bool {
  every i in 0..min(before.size, after.size) {
    after[i].outcome is not :removed
      or before[i].outcome is :removed
      or is_disabled(accounts, before[i].leader_id)
  }
}

pub fn removes_nobody(before: [Place], after: [Place]) -> Bool {
  every i in 0..min(before.size, after.size) {
    after[i].outcome is not :removed or before[i].outcome is :removed
  }
}

fn State.has_each_entry_once(self, season_id: Str, draw: Draw) -> Bool {
  leaders = Set.of(draw.places.map(place => copy place.leader_id))
  leaders.size == draw.places.size
    and leaders.size == @parties.count_under(season_id)
    and draw.places.all(place => {
      @parties.get((season_id, place.leader_id)) is some(entry) and opened(entry) == place.party
    })
}

// Whether no hut is overfilled on any night of the season.
pub spec fn State.is_within_bunks(self, season_id: Str) -> Bool {
  draw = @draws.row(season_id) else return true
  @seasons.row(season_id) is some(season)
    and allotment.is_within_bunks(opened(draw).places, season.huts)
}

// Whether the leader's party could have that size without overfilling a hut.
pub spec fn State.has_room_for(self, season_id: Str, leader_id: Str, size: Int) -> Bool {
  opaque

  places = @places_in(season_id)
  at = places.find_where(place => place.leader_id == leader_id) else return true
  places[at].has_room_for(size, places, @huts_in(season_id))
}

fn State.has_enough_bunks(self, season_id: Str) -> Bool {
  claim result == @is_within_bunks(season_id)

  draw = @draws.get(season_id) else return true
  season = @seasons.get(season_id) else return false
  allotment.occupancy_of(opened(draw).places).overfilled_stay(season.huts) is none
}

fn keeps_enough_bunks(before: State, after: State, season_id: Str) -> Bool {
  after.has_enough_bunks(season_id) or not before.has_enough_bunks(season_id)
}

// Whether a change on this day has served the season's waiting parties in order.
pub spec fn is_served_on(today: Date, before: State, after: State, season_id: Str) -> Bool {
  opaque

  season = after.seasons.row(season_id) else return true
  draw = after.draws.row(season_id) else return true
  if before.draws.row(season_id) is some(earlier) {
    fairness.is_fair_change(
      opened(earlier).places,
      opened(draw).places,
      before.huts_in(season_id),
      season.huts,
      today,
    )
  } else {
    fairness.is_fair_start(opened(draw).places, season.huts, today)
  }
}

fn serves_on(today: Date, before: State, after: State, season_id: Str) -> Bool {
  claim result == is_served_on(today, before, after, season_id)

  season = after.seasons.get(season_id) else return true
  draw = after.draws.get(season_id) else return true
  if before.draws.get(season_id) is some(earlier) {
    fairness.changes_fairly(
      opened(earlier).places,
      opened(draw).places,
      before.huts_in(season_id),
      season.huts,
      today,
    )
  } else {
    fairness.starts_fairly(opened(draw).places, season.huts, today)
  }
}

// The same for a change at this time, in whichever time zone.
pub spec fn is_served_at(now: Moment, before: State, after: State, season_id: Str) -> Bool {
  any today: Date {
    local_date.is_possible(today, now) and is_served_on(today, before, after, season_id)
  }
}

fn serves_in_order(now: Moment, before: State, after: State, season_id: Str) -> Bool {
  claim result == is_served_at(now, before, after, season_id)

  (yesterday, today, tomorrow) = (time.date(now - 24h), time.date(now), time.date(now + 24h))
  prove local_date.is_possible(today, now)
    and local_date.is_possible(tomorrow, now)
    and local_date.is_possible(yesterday, now)
  serves_on(today, before, after, season_id)
    or serves_on(tomorrow, before, after, season_id)
    or serves_on(yesterday, before, after, season_id)
}

// `State.rules` asks the first two requirements of every change to a draw or to its huts. So
// whoever has a closed night afterward had that same trip before, for at least as many people, and
// if the change closed that night, they had already set out.
pub proof fn nobody_is_sent_to_a_closed_hut(
  today: Date,
  before: State,
  after: State,
  season_id: Text,
  at: Size,
  stay: Stay,
) {
  require is_served_on(today, before, after, season_id)
  require grows_only_on_open_nights(
    before.places_in(season_id),
    after.places_in(season_id),
    after.huts_in(season_id),
  )
  require is_closed(after.huts_in(season_id), stay)
  claim if after.places_in(season_id).get(at) is some(place)
      and place.held_walk() is some(walk)
      and walk.includes(stay) {
    before.places_in(season_id).get(at) is some(earlier)
      and earlier.with_size(place.party.size) == place
      and place.party.size <= earlier.party.size
      and (walk.first_night <= today.day_number() or is_closed(before.huts_in(season_id), stay))
  }
}
