// How many people sleep at each hut on each night.
import ../share/hiking { Hut, PartySize, Stay, Trip, bunks_in }

pub type Occupancy { guests: Map<Stay, Int> = Map() }

pub fn Occupancy.new() -> Occupancy { Occupancy {} }

pub fn Occupancy.at(self, stay: Stay) -> Int { @guests.get(stay) else 0 }

pub fn Occupancy.add(edit self, trip: Trip, size: PartySize) {
  // Every member gets a bunk on every night of the trip, and nowhere else.
  claim every stay: Stay {
    @at(stay) == (old self).at(stay) + if trip.includes(stay) { size } else { 0 }
  }

  for at in 0..trip.huts.size {
    invariant every other: Stay {
      is_added = trip.includes(other) and other.night < trip.start.day_number() + at
      @at(other) == (old self).at(other) + if is_added { size } else { 0 }
    }

    stay = trip.stay(at)
    @guests[stay] = @at(stay) + size
  }
}

fn Occupancy.has_room_at(self, stay: Stay, size: PartySize, huts: [Hut]) -> Bool {
  @at(stay) <= bunks_in(huts, stay.hut_id) - size
}

pub fn Occupancy.has_room_for(self, trip: Trip, size: PartySize, huts: [Hut]) -> Bool {
  claim result == every stay: Stay {
    if trip.includes(stay) { @at(stay) + size <= bunks_in(huts, stay.hut_id) }
  }

  for at in 0..trip.huts.size {
    if not @has_room_at(trip.stay(at), size, huts) { return false }
  }

  true
}

// Finds a night on which a hut has more guests than bunks.
pub fn Occupancy.overfilled_stay(self, huts: [Hut]) -> Stay? {
  claim (result is none) == every stay: Stay { @at(stay) <= bunks_in(huts, stay.hut_id) }

  for stay, count in @guests {
    if count > bunks_in(huts, stay.hut_id) { return stay }
  }

  none
}
