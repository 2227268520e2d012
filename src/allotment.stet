// The heart of the lottery: given an order, who gets which trip. The draw, a decline and a change
// to the huts all end in the same call of `allot`.
part allotment_proofs

import time { Date }
import ../share/hiking { Hut, Outcome, Party, Stay, Trip, bunks_in, is_closed }
import ./occupancy { Occupancy }

// A party's place in the order. An award is only a position in the party's own list of trips, so
// there's no way to write down part of a trip, or bunks for part of a party.
pub data Place { leader_id: Text, party: Party, outcome: Outcome = :waiting }
  where outcome.is_among(party.trips.size)

pub fn Place.held_trip(self) -> Trip? {
  if @outcome is :awarded(choice) { @party.trips[choice] } else { none }
}

// How many of the party's people sleep at that hut on that night.
pub spec fn Place.guests_at(self, stay: Stay) -> Int {
  if @outcome is :awarded(choice) and @party.trips[choice].includes(stay) { @party.size } else { 0 }
}

pub spec fn guests(places: [Place], stay: Stay) -> Int {
  places.sum(place => place.guests_at(stay))
}

pub spec fn is_within_bunks(places: [Place], huts: [Hut]) -> Bool {
  every stay: Stay { guests(places, stay) <= bunks_in(huts, stay.hut_id) }
}

// Whether a party could still take this trip, beside the parties ahead of it and behind it.
spec fn fits(
  trip: Trip,
  size: Int,
  ahead: [Place],
  behind: [Place],
  huts: [Hut],
  today: Date,
) -> Bool {
  today < trip.start and every stay: Stay {
    if trip.includes(stay) {
      not is_closed(huts, stay)
        and guests(ahead, stay) + guests(behind, stay) + size <= bunks_in(huts, stay.hut_id)
    }
  }
}

// Whether a waiting party got the best of its trips that fit, or still waits because none did.
spec fn got_its_best(
  place: Place,
  ahead: [Place],
  behind: [Place],
  huts: [Hut],
  today: Date,
) -> Bool {
  party = place.party
  match place.outcome {
    :awarded(choice) => fits(party.trips[choice], party.size, ahead, behind, huts, today)
      and every better in 0..choice {
        not fits(party.trips[better], party.size, ahead, behind, huts, today)
      }
    :waiting => every trip in party.trips { not fits(trip, party.size, ahead, behind, huts, today) }
    else => false
  }
}

// Whether it's the same party, and nothing has happened to it but that it may have got a trip.
pub spec fn is_kept(before: Place, after: Place) -> Bool {
  after.leader_id == before.leader_id
    and after.party == before.party
    and (after.outcome == before.outcome
      or (before.outcome is :waiting and after.outcome is :awarded(_)))
}

// Whether, going down the order, each waiting party got its best trip that still fit, and nothing
// else changed. A party only has to fit around those ahead of it, and the trips that were held
// already.
pub spec fn is_served_in_order(before: [Place], after: [Place], huts: [Hut], today: Date) -> Bool {
  after.size == before.size
    and every i in 0..before.size { is_kept(before[i], after[i]) }
    and every i in 0..before.size {
      if before[i].outcome is :waiting {
        got_its_best(after[i], after[..i], before[i..], huts, today)
      }
    }
}

// Whether each trip that a waiting party could still set out on has a night that's closed or has
// too few bunks.
pub spec fn nobody_waits_needlessly(places: [Place], huts: [Hut], today: Date) -> Bool {
  every place in places {
    every trip in place.party.trips {
      if place.outcome is :waiting and today < trip.start {
        any stay: Stay {
          trip.includes(stay)
            and (is_closed(huts, stay)
              or bunks_in(huts, stay.hut_id) - guests(places, stay) < place.party.size)
        }
      }
    }
  }
}

// Whether a change from the `earlier` huts takes back the party's trip. One that has begun is left
// alone.
pub spec fn Place.is_shut_out(self, earlier: [Hut], huts: [Hut], today: Date) -> Bool {
  @outcome is :awarded(choice)
    and today < @party.trips[choice].start
    and @party.trips[choice].is_hit(earlier, huts)
}

pub fn Place.loses_its_trip(self, earlier: [Hut], huts: [Hut], today: Date) -> Bool {
  claim result == @is_shut_out(earlier, huts, today)

  @held_trip() is some(trip) and today < trip.start and trip.has_newly_closed_night(earlier, huts)
}

pub fn occupancy_of(places: [Place]) -> Occupancy {
  claim every stay: Stay { result.at(stay) == guests(places, stay) }

  var taken = Occupancy()
  for done, place in places {
    invariant every stay: Stay { taken.at(stay) == guests(places[..done], stay) }

    if place.held_trip() is some(trip) { taken.add(trip, place.party.size) }
  }

  taken
}

// Goes down the order, and gives each waiting party its best trip that still fits.
pub fn allot(places: [Place], huts: [Hut], today: Date) -> List<Place> {
  // No hut is overfilled.
  claim if is_within_bunks(places, huts) { is_within_bunks(result, huts) }
  claim is_served_in_order(places, result, huts, today)

  var taken = occupancy_of(places), served = List<Place>()
  for turn, place in places {
    invariant served.size == turn
    invariant every stay: Stay {
      taken.at(stay) == guests(served, stay) + guests(places[turn..], stay)
    }

    invariant if is_within_bunks(places, huts) {
      every stay: Stay { taken.at(stay) <= bunks_in(huts, stay.hut_id) }
    }

    invariant every i in 0..turn { is_kept(places[i], served[i]) }
    invariant every i in 0..turn {
      if places[i].outcome is :waiting {
        got_its_best(served[i], served[..i], places[i..], huts, today)
      }
    }

    if place.outcome is :waiting and best_choice(place.party, taken, huts, today) is some(choice) {
      taken.add(place.party.trips[choice], place.party.size)
      served.push(Place { ..place, outcome: :awarded(choice) })
    } else {
      served.push(place)
    }
  }

  served
}

// Tests `is_served_in_order`, for the rules on saved data.
pub fn follows_the_order(before: [Place], after: [Place], huts: [Hut], today: Date) -> Bool {
  claim result == is_served_in_order(before, after, huts, today)

  fair = allot(before, huts, today)
  prove if is_served_in_order(before, after, huts, today) { after == fair } by {
    serving_has_one_result(before, after, fair, huts, today, before.size)
  }

  after == fair
}

fn best_choice(party: Party, taken: Occupancy, huts: [Hut], today: Date) -> Size? {
  party.trips.find_where(trip => {
    today < trip.start
      and taken.has_room_for(trip, party.size, huts)
      and trip.closed_night(huts) is none
  })
}
