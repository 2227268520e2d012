// A season's drawn order, and what happens to it afterward.
import sha256
import time { Date }
import ../share/hiking { Hut, Outcome, Party, PartySize, Stay, adds_a_closure }
import ./allotment { Place, allot, guests, is_kept, is_within_bunks }
import ./fairness { all_waiting, is_fair_change, is_fair_start }
import ./standings { can_give_up }
import ./state { keeps_each_place, loses_only_for_cause, removes_nobody }

pub data Draw { drawn_at: Moment, places: List<Place> }

// Whether the same parties are in the same places, so that only their outcomes can differ.
pub spec fn changes_only_outcomes(before: Draw, after: Draw) -> Bool {
  if after.drawn_at != before.drawn_at or after.places.size != before.places.size { return false }
  every i in 0..before.places.size {
    after.places[i].leader_id == before.places[i].leader_id
      and after.places[i].party == before.places[i].party
      and after.places[i].is_late == before.places[i].is_late
  }
}

// Whether the leader has the same position, but has declined their trip or left the waiting list.
pub spec fn has_given_up(before: [Place], after: [Place], leader_id: Str) -> Bool {
  own = before.find_where(place => place.leader_id == leader_id) else return false
  after.find_where(place => place.leader_id == leader_id) == own and match before[own].outcome {
    :awarded(choice, delay) => after[own].outcome == :declined(choice, delay)
    :waiting => after[own].outcome is :left
    else => after[own].outcome == before[own].outcome
  }
}

// Whether this leader's party was removed while they could still have given up, and no other was.
pub spec fn has_removed(before: [Place], after: [Place], leader_id: Str, today: Date) -> Bool {
  own = before.find_where(place => place.leader_id == leader_id) else return false
  after.size == before.size and can_give_up(before[own], today) and every i in 0..before.size {
    (after[i].outcome is :removed) == (i == own or before[i].outcome is :removed)
  }
}

// Whether this leader's party has become `party` in its own place. Every other is as it was, though
// one that was waiting may have got a trip.
pub spec fn has_changed_trips(
  before: [Place],
  after: [Place],
  leader_id: Str,
  party: Party,
) -> Bool {
  after.size == before.size and every i in 0..before.size {
    if before[i].leader_id == leader_id {
      before[i].outcome is :waiting
        and before[i].party.size == party.size
        and is_kept(Place { ..before[i], party, outcome: :waiting }, after[i])
    } else {
      is_kept(before[i], after[i])
    }
  }
}

// The same for a party that has joined the back.
pub spec fn has_entered_late(
  before: [Place],
  after: [Place],
  leader_id: Str,
  party: Party,
) -> Bool {
  after.size == before.size + 1
    and is_kept(Place { leader_id, party, is_late: true }, after[before.size])
    and every i in 0..before.size { is_kept(before[i], after[i]) }
}

// The same for a party that now has that size, and has kept any trip that it held.
pub spec fn has_changed_size(
  before: [Place],
  after: [Place],
  leader_id: Str,
  size: PartySize,
) -> Bool {
  after.size == before.size and every i in 0..before.size {
    if before[i].leader_id == leader_id {
      is_kept(before[i].with_size(size), after[i])
    } else {
      is_kept(before[i], after[i])
    }
  }
}

// Whether the order comes from the seed and the leaders' ids, and from nothing that a party
// entered.
pub spec fn follows_seed(places: [Place], seed: [u8]) -> Bool {
  opaque

  every i in 1..places.size {
    sha256.hmac_bytes(seed, places[i - 1].leader_id) <= sha256.hmac_bytes(seed, places[i].leader_id)
  }
}

// Draws an order for the parties, each of which comes with its leader's id, and awards the trips.
pub fn Draw.new(
  entries: [(Text, Party)],
  seed: [u8],
  huts: [Hut],
  now: Moment,
  today: Date,
) -> Draw {
  claim is_within_bunks(result.places, huts)

  // Every party gets exactly one place.
  claim is_permutation(
    all_waiting(result.places),
    entries.map(((leader_id, party)) => Place { leader_id, party, outcome: :waiting }),
  )
  claim every place in result.places { entries.has((place.leader_id, place.party)) }
  claim is_fair_start(result.places, huts, today)
  claim follows_seed(result.places, seed)

  waiting = entries.map(((leader_id, party)) => Place { leader_id, party })
  order = shuffled(waiting, seed)
  prove every place in order { place.outcome is :waiting }
  prove every stay: Stay { guests(order, stay) == 0 }
  places = allot(order, huts, today)
  prove all_waiting(places) == order
  Draw { drawn_at: now, places }
}

// Sorts by a hash of fresh random bytes and the leader's id. So every order is equally likely,
// and neither a party's details nor when it entered make a difference.
fn shuffled(places: [Place], seed: [u8]) -> List<Place> {
  claim is_permutation(result, places)

  places.sorted_by(place => sha256.hmac_bytes(seed, place.leader_id))
}

// Takes back the trips that a change from the `earlier` huts has closed, and then offers the bunks
// that are free.
pub fn Draw.follow_huts(edit self, earlier: [Hut], huts: [Hut], today: Date) {
  claim if is_within_bunks(old @places, huts) { is_within_bunks(@places, huts) }
  claim changes_only_outcomes(old self, self) and removes_nobody(old @places, @places)
  claim every user_id: Text { loses_only_for_cause(old self, self, user_id, earlier, huts) }
  claim is_fair_change(old @places, @places, earlier, huts, today)

  is_closing = adds_a_closure(earlier, huts)
  freed = @places.map(place => {
    if is_closing and place.loses_its_trip(earlier, huts, today) {
      Place { ..place, outcome: :waiting }
    } else {
      copy place
    }
  })

  @places = allot(freed, huts, today)
}

// Takes the leader's party out of the lottery, and offers any bunks that it had.
pub fn Draw.give_up(edit self, leader_id: Str, huts: [Hut], today: Date) {
  claim if is_within_bunks(old @places, huts) { is_within_bunks(@places, huts) }
  claim changes_only_outcomes(old self, self)
    and loses_only_for_cause(old self, self, leader_id, huts, huts)
  claim removes_nobody(old @places, @places)

  // The leader's party is out, and then the waiting parties are served.
  claim if (old @places).any(place => place.leader_id == leader_id) {
    has_given_up(old @places, @places, leader_id)
      and is_fair_change(old @places, @places, huts, huts, today)
  } else {
    self == old self
  }

  at = @places.find_where(place => place.leader_id == leader_id) else return
  @take_out(at, given_up(@places[at].outcome), huts, today)
}

// Takes out the party in that position for a warden, just as if its leader had given up.
pub fn Draw.remove(edit self, at: Size, huts: [Hut], today: Date) {
  require at < @places.size and not @places[at].outcome.is_final()
  claim if is_within_bunks(old @places, huts) { is_within_bunks(@places, huts) }
  claim changes_only_outcomes(old self, self)
    and is_fair_change(old @places, @places, huts, huts, today)
  claim every user_id: Text { loses_only_for_cause(old self, self, user_id, huts, huts) }
  claim every i in 0..@places.size {
    (@places[i].outcome is :removed) == (i == at or (old @places)[i].outcome is :removed)
  }

  @take_out(at, :removed, huts, today)
}

// Gives the leader's waiting party other trips, and offers them at its turn.
pub fn Draw.change_trips(edit self, leader_id: Str, party: Party, huts: [Hut], today: Date) {
  require @places.all(place => {
    place.leader_id != leader_id
      or (place.outcome is :waiting
        and place.party.name == party.name
        and place.party.size == party.size)
  })

  claim if is_within_bunks(old @places, huts) { is_within_bunks(@places, huts) }
  claim keeps_each_place(old self, self)
    and has_changed_trips(old @places, @places, leader_id, party)
  claim is_fair_change(old @places, @places, huts, huts, today)

  asking = @places.map(place => if place.leader_id == leader_id {
    Place { ..place, party }
  } else {
    copy place
  })

  @places = allot(asking, huts, today)
}

// Gives the party in that position another size, and then offers the bunks that are free.
pub fn Draw.change_size(edit self, at: Size, size: PartySize, huts: [Hut], today: Date) {
  require at < @places.size and not @places[at].outcome.is_final()
  require every i in 0..@places.size { i == at or @places[i].leader_id != @places[at].leader_id }
  proved require @places[at].has_room_for(size, @places, huts)
  claim if is_within_bunks(old @places, huts) { is_within_bunks(@places, huts) }
  claim keeps_each_place(old self, self)
    and has_changed_size(old @places, @places, (old @places)[at].leader_id, size)
  claim is_fair_change(old @places, @places, huts, huts, today)

  @places[at].party.size = size
  @places = allot(@places, huts, today)
}

// Puts a party at the back of the order, and offers it the bunks that are left.
pub fn Draw.add_late(edit self, leader_id: Str, party: Party, huts: [Hut], today: Date) {
  claim if is_within_bunks(old @places, huts) { is_within_bunks(@places, huts) }
  claim keeps_each_place(old self, self)
    and has_entered_late(old @places, @places, leader_id, party)
  claim is_fair_change(old @places, @places, huts, huts, today)

  @places.push(Place { leader_id, party, is_late: true })
  @places = allot(@places, huts, today)
}

fn Draw.take_out(edit self, at: Size, outcome: Outcome, huts: [Hut], today: Date) {
  @places[at].outcome = outcome
  @places = allot(@places, huts, today)
}

fn given_up(outcome: Outcome) -> Outcome {
  match outcome {
    :awarded(choice, delay) | :declined(choice, delay) => :declined(choice, delay)
    :waiting | :left => :left
    :removed => :removed
  }
}
