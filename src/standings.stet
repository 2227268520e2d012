// All that a leader is told about a draw. None of it comes from another party's trips. Even the
// nights that are full would show where and when the others sleep.
import time { Date }
import ../share/hiking { Outcome, Trip, Walk }
import ./allotment { Place }

pub data Standing {
  position: Int,  // The first party's is 1.
  outcome: Outcome,
  walk: Walk?,  // This is the trip that the party holds.

  // This is 0 unless the party is still waiting. Otherwise a leader could decline, and see from the
  // count that a party ahead had asked for one of their nights. It includes parties whose trips
  // have all begun, or it would fall on their dates.
  waiting_ahead: Int,
  may_give_up: Bool,
  obstacles: List<Obstacle>,  // There's one for each trip, while the party is waiting.
}

// Why a waiting party can't have a trip now. `no_room` only means that a start is still ahead.
pub type Obstacle = too_late | no_room

// Whether the standing is the truth about this leader's place, and is none only if they have none.
pub spec fn describes(standing: Standing?, places: [Place], leader_id: Str, today: Date) -> Bool {
  opaque

  at = places.find_where(place => place.leader_id == leader_id) else return standing is none
  told = standing else return false
  own = places[at]
  told.position == at + 1
    and told.outcome == own.outcome
    and told.walk == own.held_walk()
    and told.waiting_ahead
      == (if still_waits(own, today) { waiting_count(places[..at]) } else { 0 })
    and told.may_give_up == can_give_up(own, today)
    and if own.outcome is :waiting {
      explains(told.obstacles, own.party.trips, today)
    } else {
      told.obstacles.is_empty()
    }
}

spec fn has_start_ahead(trip: Trip, today: Date) -> Bool {
  today.day_number() < trip.walk(trip.max_delay).first_night
}

pub spec fn still_waits(place: Place, today: Date) -> Bool {
  place.outcome is :waiting and any trip in place.party.trips { has_start_ahead(trip, today) }
}

spec fn waiting_count(places: [Place]) -> Int { places.count(place => place.outcome is :waiting) }

pub spec fn can_give_up(place: Place, today: Date) -> Bool {
  if place.outcome is :awarded(choice, delay) {
    today.day_number() <= place.party.trips[choice].start.day_number() + delay
  } else {
    still_waits(place, today)
  }
}

spec fn explains(obstacles: [Obstacle], trips: [Trip], today: Date) -> Bool {
  obstacles.size == trips.size
    and every i, trip in trips { (obstacles[i] is :no_room) == has_start_ahead(trip, today) }
}

pub fn standing_of(places: [Place], leader_id: Str, today: Date) -> Standing? {
  claim describes(result, places, leader_id, today)

  at = try places.find_where(place => place.leader_id == leader_id)
  own = places[at]
  Standing {
    position: at + 1,
    outcome: own.outcome,
    walk: own.held_walk(),
    waiting_ahead: if has_hope(own, today) {
      places[..at].count(place => place.outcome is :waiting)
    } else {
      0
    },
    may_give_up: is_in_time(own, today),
    obstacles: if own.outcome is :waiting {
      own.party.trips.map(trip => obstacle_to(trip, today))
    } else {
      []
    },
  }
}

// Whether the party still has a trip or a place that it could give up.
pub fn is_in_time(place: Place, today: Date) -> Bool {
  claim result == can_give_up(place, today)

  has_hope(place, today)
    or (place.held_walk() is some(walk) and today.day_number() <= walk.first_night)
}

fn has_hope(place: Place, today: Date) -> Bool {
  claim result == still_waits(place, today)

  place.outcome is :waiting and place.party.trips.any(trip => trip.starts_after(today))
}

// No party is left waiting beside free bunks, so a start that's still ahead can only have a night
// that's full or closed, or a hut that's too small. The page's `holdups_of` tells those apart,
// since anyone may see the huts and their closures.
fn obstacle_to(trip: Trip, today: Date) -> Obstacle {
  if trip.starts_after(today) { :no_room } else { :too_late }
}
