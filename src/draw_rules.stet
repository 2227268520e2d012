// The rules in `State.rules` and `State.invariants` on draws, each with what it's built from. They
// only say whether a change keeps a rule, and other modules only use them in claims.
part of state

import ./fairness

// Whether `holds` is true of each draw that the change edits. It's given the season's id, and the
// draw as it was and as it is.
inline fn all_edited_draws(
  before: State,
  after: State,
  holds: fn(Str, Draw, Draw) -> Bool,
) -> Bool {
  after.draws.all_changes(before.draws, (id, old_draw, new_draw) => {
    (some(earlier), some(later)) = (old_draw, new_draw) else return true
    holds(id, opened(earlier), opened(later))
  })
}

// ## Places

fn order_is_drawn_once(before: State, after: State, is_warden: Bool) -> Bool {
  after.draws.all_changes(before.draws, (_, old_draw, new_draw) => {
    earlier = old_draw else return is_warden
    new_draw is some(later) and keeps_each_place(opened(earlier), opened(later))
  })
}

// Whether each party still has its place and its name.
pub fn keeps_each_place(before: Draw, after: Draw) -> Bool {
  if after.drawn_at != before.drawn_at or after.places.size < before.places.size { return false }
  every i in 0..before.places.size {
    (earlier, place) = (before.places[i], after.places[i])
    place.leader_id == earlier.leader_id
      and place.party.name == earlier.party.name
      and place.is_late == earlier.is_late
  }
}

fn only_leaders_enter_late(before: State, after: State, user_id: Str) -> Bool {
  all_edited_draws(before, after, (id, earlier, later) => {
    later.places.size <= earlier.places.size
      or (before.seasons.get(id)?.takes_late_entries == true
        and every i in earlier.places.size..later.places.size {
          later.places[i].leader_id == user_id and later.places[i].is_late
        })
  })
}

fn State.has_each_entry_once(self, season_id: Str, draw: Draw) -> Bool {
  leaders = Set.of(draw.places.map(place => copy place.leader_id))
  leaders.size == draw.places.size
    and leaders.size == @parties.count_under(season_id)
    and draw.places.all(place => {
      @parties.get((season_id, place.leader_id)) is some(entry) and opened(entry) == place.party
    })
}

// ## Trips and sizes

fn only_leaders_change_trips(before: State, after: State, user_id: Str) -> Bool {
  all_edited_draws(before, after, (_, earlier, later) => {
    every i in 0..min(earlier.places.size, later.places.size) {
      place = earlier.places[i]
      later.places[i].party.trips == place.party.trips
        or (place.leader_id == user_id and place.outcome is :waiting)
    }
  })
}

fn only_leaders_change_sizes(before: State, after: State, user_id: Str) -> Bool {
  all_edited_draws(before, after, (_, earlier, later) => {
    every i in 0..min(earlier.places.size, later.places.size) {
      place = earlier.places[i]
      later.places[i].party.size == place.party.size
        or (place.leader_id == user_id and not place.outcome.is_final())
    }
  })
}

fn growth_is_on_open_nights(before: State, after: State) -> Bool {
  all_edited_draws(before, after, (id, earlier, later) => {
    grows_only_on_open_nights(earlier.places, later.places, after.huts_in(id))
  })
}

// A trip that has begun keeps a night that's then closed, so a party can hold one.
pub fn grows_only_on_open_nights(before: [Place], after: [Place], huts: [Hut]) -> Bool {
  every i in 0..min(before.size, after.size) {
    after[i].party.size <= before[i].party.size
      or not (before[i].held_walk() is some(walk) and walk.closed_night(huts) is not none)
  }
}

// ## Losing a trip or a place

fn losses_have_a_cause(before: State, after: State, user_id: Str) -> Bool {
  all_edited_draws(before, after, (id, earlier, later) => {
    loses_only_for_cause(earlier, later, user_id, before.huts_in(id), after.huts_in(id))
  })
}

// Whether each party that lost its trip or its place gave it up, was removed, or had one of its
// nights closed. `earlier` is the huts before the change.
pub fn loses_only_for_cause(
  before: Draw,
  after: Draw,
  user_id: Str,
  earlier: [Hut],
  huts: [Hut],
) -> Bool {
  every i in 0..min(before.places.size, after.places.size) {
    (place, outcome) = (before.places[i], after.places[i].outcome)
    outcome == place.outcome
      or may_become(place.outcome, outcome, is_own: place.leader_id == user_id)
      or (outcome is :waiting | :awarded(_, _)
        and place.held_walk() is some(walk)
        and walk.has_newly_closed_night(earlier, huts))
  }
}

table may_become(before: Outcome, after: Outcome, is_own: Bool) -> Bool {
  :waiting                   | :awarded(_, _)  | _    => true
  :waiting                   | :left           | true => true
  :awarded(_, _)             | :declined(_, _) | true => true
  :waiting or :awarded(_, _) | :removed        | _    => true
  _                          | _               | _    => false
}

fn only_the_absent_are_removed(
  before: State,
  after: State,
  is_warden: Bool,
  accounts: members.Members,
) -> Bool {
  all_edited_draws(before, after, (_, earlier, later) => {
    removes_nobody(earlier.places, later.places)
      or (is_warden and removes_only_absent(earlier.places, later.places, accounts))
  })
}

pub fn removes_nobody(before: [Place], after: [Place]) -> Bool {
  every i in 0..min(before.size, after.size) {
    after[i].outcome is not :removed or before[i].outcome is :removed
  }
}

// Whether each party that the change removed has a leader who's disabled.
fn removes_only_absent(before: [Place], after: [Place], accounts: members.Members) -> Bool {
  every i in 0..min(before.size, after.size) {
    after[i].outcome is not :removed
      or before[i].outcome is :removed
      or is_disabled(accounts, before[i].leader_id)
  }
}

// ## Bunks

// A proof starts from any rows at all, so this lets off a season that was overfilled already.
// `State.invariants` doesn't.
fn no_hut_is_overfilled(before: State, after: State) -> Bool {
  after.draws.all_changes(before.draws, (id, _, _) => keeps_enough_bunks(before, after, id))
    and after.seasons.all_changes(
      before.seasons,
      (id, _, _) => keeps_enough_bunks(before, after, id),
    )
}

fn keeps_enough_bunks(before: State, after: State, season_id: Str) -> Bool {
  after.has_enough_bunks(season_id) or not before.has_enough_bunks(season_id)
}

fn State.has_enough_bunks(self, season_id: Str) -> Bool {
  claim result == @is_within_bunks(season_id)

  draw = @draws.get(season_id) else return true
  season = @seasons.get(season_id) else return false
  allotment.occupancy_of(opened(draw).places).overfilled_stay(season.huts) is none
}

// Whether no hut is overfilled on any night of the season.
pub spec fn State.is_within_bunks(self, season_id: Str) -> Bool {
  draw = @draws.row(season_id) else return true
  @seasons.row(season_id) is some(season)
    and allotment.is_within_bunks(opened(draw).places, season.huts)
}

// ## Serving the waiting parties

// Added bunks have to be offered too, and closed nights taken back, so a change to the huts counts
// even if the draw is left alone.
fn parties_are_served_in_order(before: State, after: State, now: Moment) -> Bool {
  after.draws.all_changes(before.draws, (id, _, _) => serves_in_order(now, before, after, id))
    and after.seasons.all_changes(before.seasons, (id, old_season, season) => {
      old_season is none
        or season?.huts == old_season?.huts
        or serves_in_order(now, before, after, id)
    })
}

// Whether a change on this day has served the season's waiting parties in order.
pub spec fn is_served_on(today: Date, before: State, after: State, season_id: Str) -> Bool {
  opaque

  season = after.seasons.row(season_id) else return true
  draw = after.draws.row(season_id) else return true
  if before.draws.row(season_id) is some(earlier) {
    fairness.is_fair_change(
      opened(earlier).places,
      opened(draw).places,
      before.huts_in(season_id),
      season.huts,
      today,
    )
  } else {
    fairness.is_fair_start(opened(draw).places, season.huts, today)
  }
}

fn serves_on(today: Date, before: State, after: State, season_id: Str) -> Bool {
  claim result == is_served_on(today, before, after, season_id)

  season = after.seasons.get(season_id) else return true
  draw = after.draws.get(season_id) else return true
  if before.draws.get(season_id) is some(earlier) {
    fairness.changes_fairly(
      opened(earlier).places,
      opened(draw).places,
      before.huts_in(season_id),
      season.huts,
      today,
    )
  } else {
    fairness.starts_fairly(opened(draw).places, season.huts, today)
  }
}

// The same for a change at this time, in whichever time zone, since `State.rules` isn't told the
// zone. A mutation knows the date, and claims `is_served_on`. The prover doesn't get from that to
// this by itself, so each mutation that can award a trip ends with a step that proves this.
pub spec fn is_served_at(now: Moment, before: State, after: State, season_id: Str) -> Bool {
  opaque

  any today: Date {
    local_date.is_possible(today, now) and is_served_on(today, before, after, season_id)
  }
}

fn serves_in_order(now: Moment, before: State, after: State, season_id: Str) -> Bool {
  claim result == is_served_at(now, before, after, season_id)

  (yesterday, today, tomorrow) = (time.date(now - 24h), time.date(now), time.date(now + 24h))
  prove local_date.is_possible(today, now)
    and local_date.is_possible(tomorrow, now)
    and local_date.is_possible(yesterday, now)
  serves_on(today, before, after, season_id)
    or serves_on(tomorrow, before, after, season_id)
    or serves_on(yesterday, before, after, season_id)
}

// `State.rules` asks the first two requirements of every change to a draw or to its huts. So
// whoever has a closed night afterward had that same trip before, for at least as many people, and
// if the change closed that night, they had already set out.
pub proof fn nobody_is_sent_to_a_closed_hut(
  today: Date,
  before: State,
  after: State,
  season_id: Text,
  at: Size,
  stay: Stay,
) {
  require is_served_on(today, before, after, season_id)
  require grows_only_on_open_nights(
    before.places_in(season_id),
    after.places_in(season_id),
    after.huts_in(season_id),
  )
  require is_closed(after.huts_in(season_id), stay)
  claim if after.places_in(season_id).get(at) is some(place)
      and place.held_walk() is some(walk)
      and walk.includes(stay) {
    before.places_in(season_id).get(at) is some(earlier)
      and earlier.with_size(place.party.size) == place
      and place.party.size <= earlier.party.size
      and (walk.first_night <= today.day_number() or is_closed(before.huts_in(season_id), stay))
  }
}
