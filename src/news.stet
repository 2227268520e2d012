// Chooses what each leader has to be told. letters.stet gets it to them.
import ../share/hiking { Walk }
import ./allotment { Place }

// mailing.stet has the words for each. This file chooses all but `restored`, which letters.stet
// makes of two others. A warden who removes an entry before the draw also sends `removed`.
pub type News =
  | won
  | waitlisted
  | promoted
  | removed
  | rerouted
  | displaced
  | restored
  | refitted
  | won_late
  | waits_late
  | resized

// ## At the draw

pub fn result_of(place: Place) -> News {
  if place.outcome is :awarded(_, _) { :won } else { :waitlisted }
}

// ## After a change to the draw

pub data Notice { leader_id: Text, news: News, walk: Walk? }

// What the leaders have to be told of a change to a draw, in the drawn order.
pub spec fn notices_due(before: [Place], after: [Place]) -> [Notice] {
  opaque

  range_list(0, after.size).flat_map(i => {
    if news_at(before, after, i) is some(news) {
      [Notice { leader_id: after[i].leader_id, news, walk: after[i].held_walk() }]
    } else {
      []
    }
  })
}

pub fn notices_between(before: [Place], after: [Place]) -> List<Notice> {
  claim result == notices_due(before, after)

  var notices = List<Notice>()
  for at, place in after {
    if news_at(before, after, at) is some(news) {
      notices.push(Notice { leader_id: place.leader_id, news, walk: place.held_walk() })
    }
  }

  notices
}

// A party that had no place before has just entered late, and is told either way.
fn news_at(before: [Place], after: [Place], at: Int) -> News? {
  require 0 <= at < after.size
  claim (result is some(:won_late | :waits_late)) == (at >= before.size)
  claim (result == :won_late) == (at >= before.size and after[at].outcome is :awarded(_, _))

  if at < before.size { return news_of(before[at], after[at]) }
  if after[at].outcome is :awarded(_, _) { :won_late } else { :waits_late }
}

fn news_of(earlier: Place, place: Place) -> News? {
  // Both the code and its claims call this, so only these claims would notice a mistake in it.
  spec before = earlier.outcome
  spec after = place.outcome
  claim (result is some(:promoted | :refitted | :resized))
    == (before is :waiting and after is :awarded(_, _))
  claim if result == :promoted { place.party == earlier.party }
  claim if result == :refitted {
    place.party != earlier.party and place.party.size == earlier.party.size
  }

  claim if result == :resized { place.party.size != earlier.party.size }
  claim (result == :rerouted)
    == (before is :awarded(_, _) and after is :awarded(_, _) and after != before)
  claim (result == :displaced) == (before is :awarded(_, _) and after is :waiting)
  claim (result == :removed) == (after is :removed and after != before)
  claim result is none | some(:promoted | :refitted | :resized | :rerouted | :displaced | :removed)

  if place.outcome == earlier.outcome { return none }
  match (earlier.outcome, place.outcome) {
    (:waiting, :awarded(_, _)) if place.party.size != earlier.party.size => :resized
    (:waiting, :awarded(_, _)) => if place.party == earlier.party { :promoted } else { :refitted }
    (:awarded(_, _), :awarded(_, _)) => :rerouted
    (:awarded(_, _), :waiting) => :displaced
    (_, :removed) => :removed
    else => none
  }
}
