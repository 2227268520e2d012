// A season's drawn order, and what happens to it afterward.
import sha256
import time { Date }
import ../share/hiking { Hut }
import ./allotment { Place, allot }

pub data Draw { drawn_at: Moment, places: List<Place> }

// Sorts by a hash of fresh random bytes and the leader's id. So every order is equally likely,
// and neither a party's details nor when it entered make a difference.
pub fn shuffled(places: [Place], seed: [u8]) -> List<Place> {
  places.sorted_by(place => sha256.hmac_bytes(seed, place.leader_id))
}

// Gives whatever bunks are free to the waiting parties.
pub fn Draw.offer_bunks(edit self, huts: [Hut], today: Date) {
  @places = allot(@places, huts, today)
}
