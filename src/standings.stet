// All that a leader is told about a draw. None of it names another party.
import time { Date }
import ../share/hiking { Hut, Outcome, Party }
import ./allotment { Place }

pub data Standing {
  position: Int,  // The first party's is 1.
  outcome: Outcome,

  // This is 0 unless the party is still waiting. Otherwise a leader could decline, and see from the
  // count that a party ahead had asked for one of their nights.
  waiting_ahead: Int,
  may_give_up: Bool,
  obstacles: List<Obstacle>,  // There's one for each trip, while the party is waiting.
}

// Why a waiting party can't have a trip now. A trip's nights count from 0.
pub type Obstacle = too_late | full_on(nights: List<Int>)

pub fn standing_of(places: [Place], leader_id: Str, huts: [Hut], today: Date) -> Standing? {
  at = try places.find_where(place => place.leader_id == leader_id)
  own = places[at]
  Standing {
    position: at + 1,
    outcome: own.outcome,
    waiting_ahead: if has_hope(own, today) {
      places[..at].count(place => has_hope(place, today))
    } else {
      0
    },
    may_give_up: has_hope(own, today) or (own.held_trip() is some(trip) and today <= trip.start),
    obstacles: if own.outcome is :waiting {
      obstacles_for(own.party, places, huts, today)
    } else {
      []
    },
  }
}

fn has_hope(place: Place, today: Date) -> Bool {
  place.outcome is :waiting and place.party.trips.any(trip => today < trip.start)
}

fn obstacles_for(party: Party, places: [Place], huts: [Hut], today: Date) -> List<Obstacle> {
  taken = allotment.occupancy_of(places)
  party.trips.map(trip => {
    if trip.start <= today { return Obstacle.too_late }
    nights = List.filled_by(trip.huts.size, at => Int(at))
    Obstacle.full_on(nights.filter(at => not taken.has_room_at(trip.stay(at), party.size, huts)))
  })
}
