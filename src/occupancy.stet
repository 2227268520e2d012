// How many people sleep at each hut on each night.
import ../share/hiking { Hut, PartySize, Stay, Trip, bunks_in }

pub type Occupancy { guests: Map<Stay, Int> = Map() }

pub fn Occupancy.new() -> Occupancy { Occupancy {} }

pub fn Occupancy.at(self, stay: Stay) -> Int { @guests.get(stay) else 0 }

pub fn Occupancy.add(edit self, trip: Trip, size: PartySize) {
  for at in 0..trip.huts.size {
    stay = trip.stay(at)
    @guests[stay] = @at(stay) + size
  }
}

pub fn Occupancy.has_room_at(self, stay: Stay, size: PartySize, huts: [Hut]) -> Bool {
  @at(stay) <= bunks_in(huts, stay.hut_id) - size
}

pub fn Occupancy.has_room_for(self, trip: Trip, size: PartySize, huts: [Hut]) -> Bool {
  for at in 0..trip.huts.size {
    if not @has_room_at(trip.stay(at), size, huts) { return false }
  }

  true
}

pub fn Occupancy.is_within_bunks(self, huts: [Hut]) -> Bool {
  @guests.all((stay, count) => count <= bunks_in(huts, stay.hut_id))
}
