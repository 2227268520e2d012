// How many people sleep at each hut on each night.
import time { Date }
import ../share/hiking { Delay, Hut, PartySize, Stay, Trip, Walk, bunks_in, closures_at, is_closed }

pub type Occupancy { guests: Map<Stay, Int> = Map() }

pub fn Occupancy.new() -> Occupancy { Occupancy {} }

pub fn Occupancy.at(self, stay: Stay) -> Int { @guests.get(stay) else 0 }

pub fn Occupancy.add(edit self, walk: Walk, size: PartySize) {
  // Every member gets a bunk on every night of the walk, and nowhere else.
  claim every stay: Stay {
    @at(stay) == (old self).at(stay) + if walk.includes(stay) { size } else { 0 }
  }

  for at in 0..walk.huts.size {
    invariant every other: Stay {
      is_added = walk.includes(other) and other.night < walk.first_night + at
      @at(other) == (old self).at(other) + if is_added { size } else { 0 }
    }

    stay = walk.stay(at)
    @guests[stay] = @at(stay) + size
  }
}

// Whether the walk is still ahead, and each of its nights is open and has room for that many more.
pub spec fn Occupancy.admits(self, walk: Walk, size: Int, huts: [Hut], today: Date) -> Bool {
  today.day_number() < walk.first_night and every stay: Stay {
    if walk.includes(stay) {
      not is_closed(huts, stay) and @at(stay) + size <= bunks_in(huts, stay.hut_id)
    }
  }
}

pub fn Occupancy.earliest_start(
  self,
  trip: Trip,
  size: PartySize,
  huts: [Hut],
  today: Date,
) -> Delay? {
  claim if result is some(delay) {
    delay <= trip.max_delay and @admits(trip.walk(delay), size, huts, today)
  }

  claim every delay in 0..=trip.max_delay {
    if @admits(trip.walk(delay), size, huts, today) { result is some(found) and found <= delay }
  }

  var delays = List<Delay>()
  for delay in 0..=trip.max_delay {
    invariant every other: Delay {
      delays.has(other) == (other < delay and today.day_number() < trip.walk(other).first_night)
    }

    if today.day_number() < trip.start.day_number() + delay { delays.push(delay) }
  }

  @keep_starts_with_room(edit delays, trip, size, huts)
  keep_open_starts(edit delays, trip, huts)
  delays.min()
}

// These two try all the start dates together, night by night, so that each hut is looked up once.
fn Occupancy.keep_starts_with_room(
  self,
  edit delays: List<Delay>,
  trip: Trip,
  size: PartySize,
  huts: [Hut],
) {
  claim every delay: Delay {
    delays.has(delay)
      == ((old delays).has(delay) and every stay: Stay {
        if trip.walk(delay).includes(stay) { @at(stay) + size <= bunks_in(huts, stay.hut_id) }
      })
  }

  start = trip.start.day_number()
  for at, hut_id in trip.huts {
    invariant every delay: Delay {
      delays.has(delay)
        == ((old delays).has(delay) and every stay: Stay {
          if trip.walk(delay).includes(stay) and stay.night < start + delay + at {
            @at(stay) + size <= bunks_in(huts, stay.hut_id)
          }
        })
    }

    if delays.is_empty() { return }
    bunks = bunks_in(huts, hut_id)
    delays.retain(delay => @at(Stay { hut_id, night: start + delay + at }) <= bunks - size)
  }
}

fn keep_open_starts(edit delays: List<Delay>, trip: Trip, huts: [Hut]) {
  claim every delay: Delay {
    delays.has(delay) == ((old delays).has(delay) and trip.walk(delay).is_open(huts))
  }

  start = trip.start.day_number()
  for at, hut_id in trip.huts {
    invariant every delay: Delay {
      delays.has(delay)
        == ((old delays).has(delay) and every stay: Stay {
          if trip.walk(delay).includes(stay) and stay.night < start + delay + at {
            not is_closed(huts, stay)
          }
        })
    }

    if delays.is_empty() { return }
    closures = closures_at(huts, hut_id)
    delays.retain(delay => not closures.any(closure => closure.has_night(start + delay + at)))
  }
}

pub fn Occupancy.has_spare_bunks(self, walk: Walk, count: Int, huts: [Hut]) -> Bool {
  claim result == every stay: Stay {
    if walk.includes(stay) { @at(stay) + count <= bunks_in(huts, stay.hut_id) }
  }

  for at, hut_id in walk.huts {
    if @at(walk.stay(at)) + count > bunks_in(huts, hut_id) { return false }
  }

  true
}

// Finds a night on which a hut has more guests than bunks.
pub fn Occupancy.overfilled_stay(self, huts: [Hut]) -> Stay? {
  claim (result is none) == every stay: Stay { @at(stay) <= bunks_in(huts, stay.hut_id) }

  for stay, count in @guests {
    if count > bunks_in(huts, stay.hut_id) { return stay }
  }

  none
}
