// Huts, and the parties and trips that need their bunks.
import json { Json }
import time { Date }
import ./calendar { Name, Schedule }

pub const max_trips = 5
pub const max_trip_nights = 30
pub const max_start_dates = 31

pub type Bunks = Int where 1 <= it <= 999, "Enter from 1 to 999 bunks."
pub type Altitude = Int where 0 <= it <= 9_000, "Enter from 0 to 9,000 meters."

pub data HutDetails { name: Name, bunks: Bunks, altitude: Altitude? = none }

// A hut is closed on both of these nights, and on those between.
pub data Closure { first_night: Date, last_night: Date }

// `night` is a date's `day_number`.
pub fn Closure.has_night(self, night: Int) -> Bool {
  @first_night.day_number() <= night <= @last_night.day_number()
}

// Says why a hut can't be closed on those nights.
pub fn closure_problem(closure: Closure, schedule: Schedule) -> Text? {
  if closure.last_night < closure.first_night {
    return "The last night can't come before the first."
  }

  if closure.first_night < schedule.first_night or schedule.last_night < closure.last_night {
    return "Not all of those nights are in the season."
  }

  none
}

// The id tells a hut from the others in its season. Its closures may overlap.
pub data Hut { key id: Int, details: HutDetails, closures: List<Closure> = [] }

// One line of the form that changes several huts' bunks at once.
pub data HutBunks { key hut_id: Int, bunks: Bunks }

pub fn bunks_by_hut(huts: [Hut]) -> List<HutBunks> {
  huts.map(hut => HutBunks { hut_id: hut.id, bunks: hut.details.bunks })
}

pub fn find_hut(huts: [Hut], id: Int) -> HutDetails? {
  huts.first_where(hut => hut.id == id)?.details
}

pub fn hut_name(huts: [Hut], id: Int) -> Text { find_hut(huts, id)?.name else "A removed hut" }

pub fn bunks_in(huts: [Hut], id: Int) -> Int {
  // Both the code and its claims call this, so only this claim would notice a mistake in it.
  claim if result == 0 {
    every hut in huts { hut.id != id }
  } else {
    any hut in huts { hut.id == id and hut.details.bunks == result }
  }

  find_hut(huts, id)?.bunks else 0
}

// The id of the hut for each night, in order.
pub type Route = List<Int> where 1 <= it.size <= max_trip_nights, "A trip has from 1 to 30 nights."

// How many days after a trip's first start date another one comes.
pub type Delay = Int where 0 <= it < max_start_dates, "A trip has from 1 to 31 start dates."

// What a party asks for. Its first night can be on `start`, or up to `max_delay` days later.
pub data Trip { start: Date, huts: Route, max_delay: Delay = 0 }

// A trip from one of its start dates, which is what a party is awarded. `first_night` is a date's
// `day_number`.
pub data Walk { first_night: Int, huts: Route }

pub Walk is Json

pub fn Trip.walk(self, delay: Delay) -> Walk {
  // Both the code and its claims call this, so only this claim would notice a mistake in it.
  claim result.first_night - @start.day_number() == delay and result.huts == @huts

  Walk { first_night: @start.day_number() + delay, huts: @huts }
}

pub fn Trip.starts_after(self, today: Date) -> Bool {
  today.day_number() < @start.day_number() + @max_delay
}

// The date of one of its nights, counting from 0. One that's being typed may run past the year
// 9999.
pub fn Walk.date(self, at: Int) -> Date? {
  Date.from_day_number(try time.DayNumber.of(@first_night + at))
}

// One night at one hut. `night` is a date's `day_number`.
pub data Stay { hut_id: Int, night: Int }

pub spec fn is_closed(huts: [Hut], stay: Stay) -> Bool {
  any hut in huts {
    hut.id == stay.hut_id and any closure in hut.closures {
      closure.first_night.day_number() <= stay.night <= closure.last_night.day_number()
    }
  }
}

fn Stay.is_closed_in(self, huts: [Hut]) -> Bool {
  claim result == is_closed(huts, self)

  huts.any(hut => hut.id == @hut_id and hut.closures.any(closure => closure.has_night(@night)))
}

pub fn closures_at(huts: [Hut], hut_id: Int) -> List<Closure> {
  claim every night: Int {
    result.any(closure => closure.has_night(night)) == is_closed(huts, Stay { hut_id, night })
  }

  var found = List<Closure>()
  for hut in huts {
    if hut.id == hut_id { found.extend(hut.closures) }
  }

  found
}

// A quick test, which saves looking through every party's trip when only bunks have changed.
pub fn adds_a_closure(earlier: [Hut], huts: [Hut]) -> Bool {
  claim if not result {
    every stay: Stay {
      if is_closed(huts, stay) { is_closed(earlier, stay) }
    }
  }

  huts.any(hut => hut.closures.any(closure => {
    not earlier.any(other => other.id == hut.id and other.closures.has(closure))
  }))
}

// Where the walk spends one of its nights, counting from 0.
pub fn Walk.stay(self, at: Int) -> Stay {
  require 0 <= at < @huts.size

  Stay { hut_id: @huts[at], night: @first_night + at }
}

// The claims go by this, and the code by `stay`, so that a slip in either is caught.
pub spec fn Walk.includes(self, stay: Stay) -> Bool {
  @first_night <= stay.night < @first_night + @huts.size
    and @huts[stay.night - @first_night] == stay.hut_id
}

pub spec fn Walk.is_open(self, huts: [Hut]) -> Bool {
  every stay: Stay {
    if @includes(stay) { not is_closed(huts, stay) }
  }
}

// Finds the first of the walk's nights on which its hut is closed, counting from 0.
pub fn Walk.closed_night(self, huts: [Hut]) -> Size? {
  claim (result is none) == @is_open(huts)
  claim if result is some(at) { at < @huts.size }

  for at in 0..@huts.size {
    if @stay(at).is_closed_in(huts) { return at }
  }

  none
}

// Whether a change from the `earlier` huts has closed one of the walk's nights.
pub spec fn Walk.is_hit(self, earlier: [Hut], huts: [Hut]) -> Bool {
  any stay: Stay {
    @includes(stay) and is_closed(huts, stay) and not is_closed(earlier, stay)
  }
}

pub fn Walk.has_newly_closed_night(self, earlier: [Hut], huts: [Hut]) -> Bool {
  claim result == @is_hit(earlier, huts)

  for at in 0..@huts.size {
    if @stay(at).is_closed_in(huts) and not @stay(at).is_closed_in(earlier) { return true }
  }

  false
}

pub fn Trip.is_within(self, schedule: Schedule) -> Bool {
  // Both the code and the rules call this, so only this claim would notice a mistake in it.
  claim result == every delay in 0..=@max_delay {
    every at in 0..@huts.size { schedule.has_night(@start.day_number() + delay + at) }
  }

  schedule.first_night <= @start
    and @start.day_number() + @max_delay + @huts.size - 1 <= schedule.last_night.day_number()
}

pub type PartySize = Int where 1 <= it <= 99, "Enter from 1 to 99 people."

// The best trip comes first.
pub type Ranking = List<Trip> where 1 <= it.size <= max_trips, "Add from 1 to 5 trips."

// A leader may see and set all of this. Whose it is, and what it has won, are saved elsewhere.
pub data Party { name: Name, size: PartySize, trips: Ranking }

pub Party is Json

pub fn Party.is_within(self, schedule: Schedule) -> Bool {
  @trips.all(trip => trip.is_within(schedule))
}

// Says why a party of this size could never be given the trip, even with the huts empty.
pub fn trip_problem(trip: Trip, size: Int, schedule: Schedule, huts: [Hut]) -> Text? {
  if not trip.is_within(schedule) { return "Not all of its nights are in the season." }
  for id in trip.huts {
    hut = find_hut(huts, id) else return "One of its huts has been removed."
    if hut.bunks < size {
      return "{hut.name} has only {hut.bunks.with_noun("bunk", "bunks")}."
    }
  }

  none
}

// Whether one of the trip's start dates gives it no closed night.
pub fn Trip.has_open_start(self, huts: [Hut]) -> Bool {
  claim result == any delay in 0..=@max_delay { @walk(delay).is_open(huts) }

  for delay in 0..=@max_delay {
    if @walk(delay).closed_night(huts) is none { return true }
  }

  false
}

// Says why the trip can't be newly entered, if each of its start dates would be skipped.
pub fn start_problem(trip: Trip, huts: [Hut], today: Date) -> Text? {
  claim (result is none) == any delay in 0..=trip.max_delay {
    today.day_number() < trip.walk(delay).first_night and trip.walk(delay).is_open(huts)
  }

  if not trip.starts_after(today) { return "It has to start tomorrow or later." }
  for delay in 0..=trip.max_delay {
    walk = trip.walk(delay)
    if walk.first_night <= today.day_number() { continue }
    at = walk.closed_night(huts) else return none
    if trip.max_delay == 0 {
      return "{hut_name(huts, trip.huts[at])} is closed on night {at + 1}."
    }
  }

  "Each start date from tomorrow on gives it a closed night."
}

// Where a party stands after the draw. `choice` is a position in its list of trips, and `delay`
// picks one of that trip's start dates. `left` is for one that gave up waiting, and `removed` for
// one that a warden took out.
pub type Outcome =
  | waiting
  | awarded(choice: Size, delay: Delay)
  | declined(choice: Size, delay: Delay)
  | left
  | removed

pub fn Outcome.is_among(self, trips: [Trip]) -> Bool {
  match self {
    :awarded(choice, delay) | :declined(choice, delay) =>
      choice < trips.size and delay <= trips[choice].max_delay
    :waiting | :left | :removed => true
  }
}

// Whether the party is out of the lottery for good.
pub fn Outcome.is_final(self) -> Bool { self is :declined(_, _) | :left | :removed }
