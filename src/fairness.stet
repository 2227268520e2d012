// What a fair draw is, and a fair change to one. The claims use the spec functions, and
// `State.rules` runs the tests below them before it saves a draw. A spec function is never built,
// so each test has to repeat one, and is proved to agree with it.
import time { Date }
import ../share/hiking { Hut, adds_a_closure }
import ./allotment { Place, follows_the_order, is_served_in_order }

// In a new draw every party starts out waiting, so none has given up or been removed.
pub spec fn is_fair_start(places: [Place], huts: [Hut], today: Date) -> Bool {
  opaque

  is_served_in_order(all_waiting(places), places, huts, today)
}

// Later, the waiting parties are served with the bunks that are free once those who are out are
// gone, and those who are shut out are waiting again. `earlier` is the huts before the change.
pub spec fn is_fair_change(
  before: [Place],
  after: [Place],
  earlier: [Hut],
  huts: [Hut],
  today: Date,
) -> Bool {
  opaque

  is_served_in_order(with_bunks_freed(before, after, earlier, huts, today), after, huts, today)
}

pub spec fn all_waiting(places: [Place]) -> [Place] {
  places.map(place => Place { ..place, outcome: :waiting })
}

// The places as they were `before`, except that those who are out `after` or are shut out hold
// nothing, those who are waiting have the trips that they ask for `after`, each party has the size
// that it has `after`, and any who have entered late are waiting at the back.
pub spec fn with_bunks_freed(
  before: [Place],
  after: [Place],
  earlier: [Hut],
  huts: [Hut],
  today: Date,
) -> [Place] {
  range_list(0, max(before.size, after.size)).map(i => {
    if i >= before.size {
      Place { ..after[i], outcome: :waiting }
    } else if i < after.size and after[i].outcome is :declined(_, _) | :left | :removed {
      after[i]
    } else if before[i].is_shut_out(earlier, huts, today) {
      Place { ..before[i], outcome: :waiting }
    } else if i < after.size and before[i].outcome is :waiting {
      Place { ..before[i], party: after[i].party }
    } else if i < after.size {
      before[i].with_size(after[i].party.size)
    } else {
      before[i]
    }
  })
}

pub fn starts_fairly(places: [Place], huts: [Hut], today: Date) -> Bool {
  claim result == is_fair_start(places, huts, today)

  follows_the_order(places.map(place => Place { ..place, outcome: :waiting }), places, huts, today)
}

pub fn changes_fairly(
  before: [Place],
  after: [Place],
  earlier: [Hut],
  huts: [Hut],
  today: Date,
) -> Bool {
  claim result == is_fair_change(before, after, earlier, huts, today)

  is_closing = adds_a_closure(earlier, huts)
  released = List.filled_by(max(before.size, after.size), at => {
    if at >= before.size {
      Place { ..after[at], outcome: :waiting }
    } else if after.get(at) is some(place) and place.outcome.is_final() {
      after[at]
    } else if is_closing and before[at].loses_its_trip(earlier, huts, today) {
      Place { ..before[at], outcome: :waiting }
    } else if at < after.size and before[at].outcome is :waiting {
      Place { ..before[at], party: after[at].party }
    } else if at < after.size {
      before[at].with_size(after[at].party.size)
    } else {
      before[at]
    }
  })

  follows_the_order(released, after, huts, today)
}
