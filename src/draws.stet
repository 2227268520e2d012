// A season's drawn order, and what happens to it afterward.
import sha256
import time { Date }
import ../share/hiking { Hut, Outcome }
import ./allotment { Place, allot }

pub data Draw { drawn_at: Moment, places: List<Place> }

// Sorts by a hash of fresh random bytes and the leader's id. So every order is equally likely,
// and neither a party's details nor when it entered make a difference.
pub fn shuffled(places: [Place], seed: [u8]) -> List<Place> {
  places.sorted_by(place => sha256.hmac_bytes(seed, place.leader_id))
}

// Gives whatever bunks are free to the waiting parties, and returns the leaders who got a trip.
pub fn Draw.offer_bunks(edit self, huts: [Hut], today: Date) -> List<Text> {
  served = allot(@places, huts, today)
  var winners = List<Text>()
  for at, place in served {
    if place.outcome != @places[at].outcome { winners.push(place.leader_id) }
  }

  @places = served
  winners
}

// Takes the leader's party out of the lottery, and offers any bunks that it had.
pub fn Draw.give_up(edit self, leader_id: Str, huts: [Hut], today: Date) -> List<Text> {
  at = @places.find_where(place => place.leader_id == leader_id) else return []
  @places[at].outcome = given_up(@places[at].outcome)
  @offer_bunks(huts, today)
}

fn given_up(outcome: Outcome) -> Outcome {
  match outcome {
    :awarded(choice) | :declined(choice) => :declined(choice)
    :waiting | :left => :left
  }
}
