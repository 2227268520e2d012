// The heart of the lottery: given an order, who gets which trip. The draw, a decline and added
// bunks all end in the same call of `allot`.
import time { Date }
import ../share/hiking { Hut, Outcome, Party, Trip }
import ./occupancy { Occupancy }

// A party's place in the order. An award is only a position in the party's own list of trips, so
// there's no way to write down part of a trip, or bunks for part of a party.
pub data Place { leader_id: Text, party: Party, outcome: Outcome = :waiting }
  where outcome.is_among(party.trips.size)

pub fn Place.held_trip(self) -> Trip? {
  if @outcome is :awarded(choice) { @party.trips[choice] } else { none }
}

pub fn occupancy_of(places: [Place]) -> Occupancy {
  var taken = Occupancy()
  for place in places {
    if place.held_trip() is some(trip) { taken.add(trip, place.party.size) }
  }

  taken
}

// Goes down the order, and gives each waiting party its best trip that still fits.
pub fn allot(places: [Place], huts: [Hut], today: Date) -> List<Place> {
  var taken = occupancy_of(places), served = List<Place>()
  for place in places {
    if place.outcome is :waiting and best_choice(place.party, taken, huts, today) is some(choice) {
      taken.add(place.party.trips[choice], place.party.size)
      served.push(Place { ..place, outcome: :awarded(choice) })
    } else {
      served.push(place)
    }
  }

  served
}

fn best_choice(party: Party, taken: Occupancy, huts: [Hut], today: Date) -> Size? {
  party.trips.find_where(trip => today < trip.start and taken.has_room_for(trip, party.size, huts))
}
