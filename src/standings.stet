// All that a leader is told about a draw. None of it names another party.
import time { Date }
import ../share/hiking { Hut, Outcome, Party, PartySize, Stay, Trip, bunks_in }
import ./allotment { Place, guests }
import ./occupancy { Occupancy }

pub data Standing {
  position: Int,  // The first party's is 1.
  outcome: Outcome,

  // This is 0 unless the party is still waiting. Otherwise a leader could decline, and see from the
  // count that a party ahead had asked for one of their nights.
  waiting_ahead: Int,
  may_give_up: Bool,
  obstacles: List<Obstacle>,  // There's one for each trip, while the party is waiting.
}

// Why a waiting party can't have a trip now. A trip's nights count from 0.
pub type Obstacle = too_late | full_on(nights: List<Int>)

// Whether the standing is the truth about this leader's place, and is none only if they have none.
pub spec fn describes(
  standing: Standing?,
  places: [Place],
  leader_id: Str,
  huts: [Hut],
  today: Date,
) -> Bool {
  opaque

  at = places.find_where(place => place.leader_id == leader_id) else return standing is none
  told = standing else return false
  own = places[at]
  told.position == at + 1
    and told.outcome == own.outcome
    and told.waiting_ahead
      == (if still_waits(own, today) { waiting_count(places[..at], today) } else { 0 })
    and told.may_give_up == can_give_up(own, today)
    and if own.outcome is :waiting {
      explains(told.obstacles, own.party, places, huts, today)
    } else {
      told.obstacles.is_empty()
    }
}

pub spec fn still_waits(place: Place, today: Date) -> Bool {
  place.outcome is :waiting and any trip in place.party.trips { today < trip.start }
}

pub spec fn waiting_count(places: [Place], today: Date) -> Int {
  places.count(place => still_waits(place, today))
}

pub spec fn can_give_up(place: Place, today: Date) -> Bool {
  if place.outcome is :awarded(choice) {
    today <= place.party.trips[choice].start
  } else {
    still_waits(place, today)
  }
}

spec fn explains(
  obstacles: [Obstacle],
  party: Party,
  places: [Place],
  huts: [Hut],
  today: Date,
) -> Bool {
  obstacles.size == party.trips.size and every i, trip in party.trips {
    match obstacles[i] {
      :too_late => trip.start <= today
      :full_on(nights) =>
        today < trip.start and nights == full_nights(trip, party.size, places, huts)
    }
  }
}

// The trip's nights that have no room for a party of this size.
pub spec fn full_nights(trip: Trip, size: Int, places: [Place], huts: [Hut]) -> [Int] {
  range_list(0, trip.huts.size).filter(at => {
    0 <= at < trip.huts.size
      and guests(places, trip.stay(at)) + size > bunks_in(huts, trip.huts[at])
  })
}

pub fn standing_of(places: [Place], leader_id: Str, huts: [Hut], today: Date) -> Standing? {
  claim describes(result, places, leader_id, huts, today)

  at = try places.find_where(place => place.leader_id == leader_id)
  own = places[at]
  Standing {
    position: at + 1,
    outcome: own.outcome,
    waiting_ahead: if has_hope(own, today) {
      places[..at].count(place => has_hope(place, today))
    } else {
      0
    },
    may_give_up: has_hope(own, today) or (own.held_trip() is some(trip) and today <= trip.start),
    obstacles: if own.outcome is :waiting {
      obstacles_for(own.party, places, huts, today)
    } else {
      []
    },
  }
}

fn has_hope(place: Place, today: Date) -> Bool {
  claim result == still_waits(place, today)

  place.outcome is :waiting and place.party.trips.any(trip => today < trip.start)
}

fn obstacles_for(party: Party, places: [Place], huts: [Hut], today: Date) -> List<Obstacle> {
  claim explains(result, party, places, huts, today)

  taken = allotment.occupancy_of(places)
  party.trips.map(trip => {
    if trip.start <= today { return Obstacle.too_late }
    Obstacle.full_on(nights_without_room(trip, party.size, taken, huts))
  })
}

fn nights_without_room(trip: Trip, size: PartySize, taken: Occupancy, huts: [Hut]) -> List<Int> {
  claim every places: List<Place> {
    if every stay: Stay { taken.at(stay) == guests(places, stay) } {
      result == full_nights(trip, size, places, huts)
    }
  }

  var nights = List<Int>()
  for at in 0..trip.huts.size {
    if not taken.has_room_at(trip.stay(at), size, huts) { nights.push(at) }
  }

  nights
}
