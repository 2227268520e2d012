// A season's drawn order, and what happens to it afterward.
import sha256
import time { Date }
import ../share/hiking { Hut, Outcome }
import ./allotment { Place, allot }

pub data Draw { drawn_at: Moment, places: List<Place> }

// Sorts by a hash of fresh random bytes and the leader's id. So every order is equally likely,
// and neither a party's details nor when it entered make a difference.
pub fn shuffled(places: [Place], seed: [u8]) -> List<Place> {
  places.sorted_by(place => sha256.hmac_bytes(seed, place.leader_id))
}

// Gives whatever bunks are free to the waiting parties.
pub fn Draw.offer_bunks(edit self, huts: [Hut], today: Date) {
  @places = allot(@places, huts, today)
}

// Takes the leader's party out of the lottery, and passes on any bunks that it had.
pub fn Draw.give_up(edit self, leader_id: Str, huts: [Hut], today: Date) {
  at = @places.find_where(place => place.leader_id == leader_id) else return
  @places[at].outcome = given_up(@places[at].outcome)
  @offer_bunks(huts, today)
}

fn given_up(outcome: Outcome) -> Outcome {
  match outcome {
    :awarded(choice) | :declined(choice) => :declined(choice)
    :waiting | :left => :left
  }
}
