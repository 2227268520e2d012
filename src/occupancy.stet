// How many people sleep at each hut on each night.
import time { Date }
import ../share/hiking { Delay, Hut, PartySize, Stay, Trip, Walk, bunks_in, closures_at, is_closed }

pub type Occupancy { guests: Map<Stay, Int> = Map() }

pub fn Occupancy.new() -> Occupancy { Occupancy {} }

pub fn Occupancy.at(self, stay: Stay) -> Int { @guests.get(stay) else 0 }

pub fn Occupancy.add(edit self, walk: Walk, size: PartySize) {
  // Every member gets a bunk on every night of the walk, and nowhere else.
  claim every stay: Stay {
    @at(stay) == (old self).at(stay) + if walk.includes(stay) { size } else { 0 }
  }

  for at in 0..walk.huts.size {
    invariant every other: Stay {
      is_added = walk.includes(other) and other.night < walk.first_night + at
      @at(other) == (old self).at(other) + if is_added { size } else { 0 }
    }

    stay = walk.stay(at)
    @guests[stay] = @at(stay) + size
  }
}

// Whether the walk is still ahead, and each of its nights is open and has room for that many more.
pub spec fn Occupancy.admits(self, walk: Walk, size: Int, huts: [Hut], today: Date) -> Bool {
  today.day_number() < walk.first_night and every stay: Stay {
    if walk.includes(stay) {
      not is_closed(huts, stay) and @at(stay) + size <= bunks_in(huts, stay.hut_id)
    }
  }
}

// This tries all the start dates together, night by night, so that each hut is only looked up once.
pub fn Occupancy.earliest_start(
  self,
  trip: Trip,
  size: PartySize,
  huts: [Hut],
  today: Date,
) -> Delay? {
  claim if result is some(delay) {
    delay <= trip.max_delay and @admits(trip.walk(delay), size, huts, today)
  }

  claim every delay in 0..=trip.max_delay {
    if @admits(trip.walk(delay), size, huts, today) { result is some(found) and found <= delay }
  }

  start = trip.start.day_number()
  var delays = List<Delay>()
  for delay in 0..=trip.max_delay {
    if today.day_number() < start + delay { delays.push(delay) }
  }

  for at, hut_id in trip.huts {
    if delays.is_empty() { return none }
    (bunks, closures) = (bunks_in(huts, hut_id), closures_at(huts, hut_id))
    delays.retain(delay => {
      night = start + delay + at
      @at(Stay { hut_id, night }) <= bunks - size and not closures.any(it => it.has_night(night))
    })
  }

  delays.min()
}

// Finds a night on which a hut has more guests than bunks.
pub fn Occupancy.overfilled_stay(self, huts: [Hut]) -> Stay? {
  claim (result is none) == every stay: Stay { @at(stay) <= bunks_in(huts, stay.hut_id) }

  for stay, count in @guests {
    if count > bunks_in(huts, stay.hut_id) { return stay }
  }

  none
}
