// The heart of the lottery: given an order, who gets which trip. Only `allot` awards one, and the
// draw and every later change to it, in draws.stet, end by calling that.
part allotment_proofs

import time { Date }
import server/store
import ../share/hiking { Hut, Outcome, Party, PartySize, Stay, Trip, Walk, bunks_in, is_closed }
import ./occupancy { Occupancy }

// A party's place in the order. An award is only a position in the party's own list of trips, and
// one in that trip's range. So there's no way to write down part of a trip, a date that wasn't
// asked for, or bunks for part of a party.
pub data Place { leader_id: Text, party: Party, outcome: Outcome = :waiting, is_late: Bool = false }
  where outcome.is_among(party.trips)

pub Place is store.Row {
  version = 2

  fn upgrade(take old: PlaceV1) -> Place {
    Place { leader_id: old.leader_id, party: old.party, outcome: old.outcome.on_first_date() }
  }
}

// This is how a place was saved while each trip had one start date.
data PlaceV1 { leader_id: Text, party: Party, outcome: OutcomeV1 = :waiting }
  where outcome.on_first_date().is_among(party.trips)

pub PlaceV1 is store.Row

type OutcomeV1 = waiting | awarded(choice: Size) | declined(choice: Size) | left | removed

fn OutcomeV1.on_first_date(self) -> Outcome {
  match self {
    :waiting => :waiting
    :awarded(choice) => :awarded(choice, 0)
    :declined(choice) => :declined(choice, 0)
    :left => :left
    :removed => :removed
  }
}

pub fn Place.held_walk(self) -> Walk? {
  // Nobody is sent on a route, or from a date, that they didn't ask for.
  claim if result is some(walk) {
    any trip in @party.trips {
      walk.huts == trip.huts and 0 <= walk.first_night - trip.start.day_number() <= trip.max_delay
    }
  }

  if @outcome is :awarded(choice, delay) { @party.trips[choice].walk(delay) } else { none }
}

pub fn Place.with_size(self, size: PartySize) -> Place {
  // Both the code and its claims call this, so only this claim would notice a mistake in it.
  claim result.party.size == size
    and Place { ..result, party: Party { ..result.party, size: @party.size } } == self

  Place { ..self, party: Party { ..@party, size } }
}

// How many of the party's people sleep at that hut on that night.
pub spec fn Place.guests_at(self, stay: Stay) -> Int {
  :awarded(choice, delay) = @outcome else return 0
  if @party.trips[choice].walk(delay).includes(stay) { @party.size } else { 0 }
}

pub spec fn guests(places: [Place], stay: Stay) -> Int {
  places.sum(place => place.guests_at(stay))
}

pub spec fn is_within_bunks(places: [Place], huts: [Hut]) -> Bool {
  opaque

  every stay: Stay { guests(places, stay) <= bunks_in(huts, stay.hut_id) }
}

// Whether a party could still take this walk, beside the parties ahead of it and behind it.
spec fn fits(
  walk: Walk,
  size: Int,
  ahead: [Place],
  behind: [Place],
  huts: [Hut],
  today: Date,
) -> Bool {
  today.day_number() < walk.first_night and every stay: Stay {
    if walk.includes(stay) {
      not is_closed(huts, stay)
        and guests(ahead, stay) + guests(behind, stay) + size <= bunks_in(huts, stay.hut_id)
    }
  }
}

spec fn fits_on_no_date(
  trip: Trip,
  size: Int,
  ahead: [Place],
  behind: [Place],
  huts: [Hut],
  today: Date,
) -> Bool {
  every delay in 0..=trip.max_delay { not fits(trip.walk(delay), size, ahead, behind, huts, today) }
}

// Whether a waiting party got the best of its trips that fit, on the earliest date that did, or
// still waits because none did.
spec fn got_its_best(
  place: Place,
  ahead: [Place],
  behind: [Place],
  huts: [Hut],
  today: Date,
) -> Bool {
  (trips, size) = (place.party.trips, place.party.size)
  match place.outcome {
    :awarded(choice, delay) => fits(trips[choice].walk(delay), size, ahead, behind, huts, today)
      and every sooner in 0..delay {
        not fits(trips[choice].walk(sooner), size, ahead, behind, huts, today)
      }
      and every better in 0..choice {
        fits_on_no_date(trips[better], size, ahead, behind, huts, today)
      }
    :waiting => every trip in trips { fits_on_no_date(trip, size, ahead, behind, huts, today) }
    else => false
  }
}

// Whether it's the same party, and nothing has happened to it but that it may have got a trip.
pub spec fn is_kept(before: Place, after: Place) -> Bool {
  after.leader_id == before.leader_id
    and after.party == before.party
    and after.is_late == before.is_late
    and (after.outcome == before.outcome
      or (before.outcome is :waiting and after.outcome is :awarded(_, _)))
}

// Whether, going down the order, each waiting party got its best trip that still fit, and nothing
// else changed. A party only has to fit around those ahead of it, and the trips that were held
// already.
pub spec fn is_served_in_order(before: [Place], after: [Place], huts: [Hut], today: Date) -> Bool {
  after.size == before.size
    and every i in 0..before.size { is_kept(before[i], after[i]) }
    and every i in 0..before.size {
      if before[i].outcome is :waiting {
        got_its_best(after[i], after[..i], before[i..], huts, today)
      }
    }
}

// Whether each walk that a waiting party could still set out on has a night that's closed or has
// too few bunks.
pub spec fn nobody_waits_needlessly(places: [Place], huts: [Hut], today: Date) -> Bool {
  every place in places {
    every trip in place.party.trips {
      every delay in 0..=trip.max_delay {
        if place.outcome is :waiting and today.day_number() < trip.walk(delay).first_night {
          any stay: Stay {
            trip.walk(delay).includes(stay)
              and (is_closed(huts, stay)
                or bunks_in(huts, stay.hut_id) - guests(places, stay) < place.party.size)
          }
        }
      }
    }
  }
}

// Whether a change from the `earlier` huts takes back the party's trip. One that has begun is left
// alone.
pub spec fn Place.is_shut_out(self, earlier: [Hut], huts: [Hut], today: Date) -> Bool {
  :awarded(choice, delay) = @outcome else return false
  walk = @party.trips[choice].walk(delay)
  today.day_number() < walk.first_night and walk.is_hit(earlier, huts)
}

pub fn Place.loses_its_trip(self, earlier: [Hut], huts: [Hut], today: Date) -> Bool {
  claim result == @is_shut_out(earlier, huts, today)

  walk = @held_walk() else return false
  today.day_number() < walk.first_night and walk.has_newly_closed_night(earlier, huts)
}

// Whether the trip that this party holds, if any, has bunks for it at that size. The party is one
// of the `places`.
pub spec fn Place.has_room_for(self, size: Int, places: [Place], huts: [Hut]) -> Bool {
  walk = @held_walk() else return true
  size <= @party.size or every stay: Stay {
    if walk.includes(stay) {
      guests(places, stay) - @party.size + size <= bunks_in(huts, stay.hut_id)
    }
  }
}

pub fn Place.finds_room_for(self, size: PartySize, places: [Place], huts: [Hut]) -> Bool {
  claim result == @has_room_for(size, places, huts)

  walk = @held_walk() else return true
  size <= @party.size or occupancy_of(places).has_spare_bunks(walk, size - @party.size, huts)
}

pub fn occupancy_of(places: [Place]) -> Occupancy {
  claim every stay: Stay { result.at(stay) == guests(places, stay) }

  var taken = Occupancy()
  for done, place in places {
    invariant every stay: Stay { taken.at(stay) == guests(places[..done], stay) }

    if place.held_walk() is some(walk) { taken.add(walk, place.party.size) }
  }

  taken
}

// Goes down the order, and gives each waiting party its best trip that still fits.
pub fn allot(places: [Place], huts: [Hut], today: Date) -> List<Place> {
  // No hut is overfilled.
  claim if is_within_bunks(places, huts) { is_within_bunks(result, huts) }
  claim is_served_in_order(places, result, huts, today)

  var taken = occupancy_of(places), served = List<Place>()
  for turn, place in places {
    invariant served.size == turn
    invariant every stay: Stay {
      taken.at(stay) == guests(served, stay) + guests(places[turn..], stay)
    }

    invariant if is_within_bunks(places, huts) {
      every stay: Stay { taken.at(stay) <= bunks_in(huts, stay.hut_id) }
    }

    invariant every i in 0..turn { is_kept(places[i], served[i]) }
    invariant every i in 0..turn {
      if places[i].outcome is :waiting {
        got_its_best(served[i], served[..i], places[i..], huts, today)
      }
    }

    if place.outcome is :waiting
        and best_outcome(place.party, taken, huts, today) is :awarded(choice, delay) {
      taken.add(place.party.trips[choice].walk(delay), place.party.size)
      served.push(Place { ..place, outcome: :awarded(choice, delay) })
    } else {
      served.push(place)
    }
  }

  served
}

// Tests `is_served_in_order`, for the rules on saved data.
pub fn follows_the_order(before: [Place], after: [Place], huts: [Hut], today: Date) -> Bool {
  claim result == is_served_in_order(before, after, huts, today)

  fair = allot(before, huts, today)
  prove if is_served_in_order(before, after, huts, today) { after == fair } by {
    serving_has_one_result(before, after, fair, huts, today, before.size)
  }

  after == fair
}

fn best_outcome(party: Party, taken: Occupancy, huts: [Hut], today: Date) -> Outcome {
  claim result is :waiting | :awarded(_, _) and result.is_among(party.trips)
  claim if result is :awarded(choice, delay) {
    taken.admits(party.trips[choice].walk(delay), party.size, huts, today)
  }

  // Nothing better would have fitted.
  claim every other, trip in party.trips {
    every sooner in 0..=trip.max_delay {
      if taken.admits(trip.walk(sooner), party.size, huts, today) {
        result is :awarded(choice, delay)
          and (choice < other or (choice == other and delay <= sooner))
      }
    }
  }

  for choice, trip in party.trips {
    if taken.earliest_start(trip, party.size, huts, today) is some(delay) {
      return :awarded(choice, delay)
    }
  }

  :waiting
}
