import ../share/hiking { Delay, HutDetails, Ranking, Route }
import ./fixtures {
  closed, date, july, lake, party_of, pass, ridge, three_huts, trip_between, trip_on,
}

fn in_order(parties: [Party]) -> List<Place> {
  parties.map(party => Place { leader_id: "", party })
}

fn outcomes(places: [Place], today: Str = "2027-03-01") -> List<Outcome> {
  allot(places, three_huts(), date(today)).map(place => place.outcome)
}

expect outcomes([]).is_empty()

test "one full night loses the whole trip, and leaves its other nights free" {
  places = in_order([
    party_of(1, [trip_on(6, [pass])]),
    party_of(4, [trip_on(5, [lake, pass, ridge])]),
    party_of(10, [trip_on(5, [lake])]),
  ])
  expect outcomes(places) == [:awarded(0, 0), :waiting, :awarded(0, 0)]
}

test "an earlier party's fallback comes before a later party's first choice" {
  places = in_order([
    party_of(4, [trip_on(5, [pass])]),
    party_of(4, [trip_on(5, [pass]), trip_on(6, [pass]), trip_on(7, [pass])]),
    party_of(4, [trip_on(6, [pass])]),
  ])
  expect outcomes(places) == [:awarded(0, 0), :awarded(1, 0), :waiting]
}

test "freed bunks pass over a party that has a trip, has left or is too large" {
  (wanted, fallback) = (trip_on(5, [pass]), trip_on(6, [pass]))
  places = [
    Place { leader_id: "a", party: party_of(2, [wanted]), outcome: :declined(0, 0) },
    Place { leader_id: "b", party: party_of(2, [wanted, fallback]), outcome: :awarded(1, 0) },
    Place { leader_id: "c", party: party_of(2, [wanted]), outcome: :left },
    Place { leader_id: "d", party: party_of(3, [wanted]) },
    Place { leader_id: "e", party: party_of(2, [wanted]) },
    Place { leader_id: "f", party: party_of(2, [wanted]) },
    Place { leader_id: "g", party: party_of(2, [wanted]), outcome: :awarded(0, 0) },
  ]
  expect outcomes(places)
    == [:declined(0, 0), :awarded(1, 0), :left, :waiting, :awarded(0, 0), :waiting, :awarded(0, 0)]
}

test "a trip is only awarded before the day that it starts" {
  places = in_order([party_of(2, [trip_on(5, [lake]), trip_on(6, [lake])])])
  expect outcomes(places, today: "2027-07-04") == [:awarded(0, 0)]
  expect outcomes(places, today: "2027-07-05") == [:awarded(1, 0)]
  expect outcomes(places, today: "9999-12-31") == [:waiting]
}

test "a party gets the earliest date that's ahead, and the last of its first choice before its second" {
  places = in_order([party_of(2, [trip_between(1, 31, [lake]), trip_on(2, [pass])])])
  for (today, delay) in [("2027-06-30", 0), ("2027-07-01", 1), ("2027-07-30", 30)] {
    expect outcomes(places, today: today) == [:awarded(0, Delay(delay))]
  }

  expect outcomes(places, today: "2027-07-31") == [:waiting]
}

test "a party isn't given some nights from one date and some from another" {
  places = in_order([
    party_of(4, [trip_on(5, [pass])]),
    party_of(6, [trip_on(7, [ridge])]),
    party_of(1, [trip_between(5, 6, [pass, ridge])]),
  ])
  expect outcomes(places)[2] == :waiting
}

test "a place that was saved before trips had ranges keeps its result" {
  party = party_of(2, [trip_on(5, [lake]), trip_on(9, [lake])])
  saved: List<OutcomeV1> = [:waiting, :awarded(1), :declined(1), :left, :removed]
  expect saved.map(outcome => Place.upgrade(PlaceV1 { leader_id: "ann", party, outcome }).outcome)
    == [:waiting, :awarded(1, 0), :declined(1, 0), :left, :removed]
}

// ## A plain model
// Parties crowd into a few nights of three small huts, so that most of them clash.

type Few = Int where 1 <= it <= 3
type Short<T> = List<T> where 1 <= it.size <= 3
data Wish { day: Few, date_count: Few, huts: Short<Few> }
data Entrant { size: Few, wishes: Short<Wish> }

// The model writes a (hut, day) slip for each person on each night, and counts the slips.
fn is_overfull(entrants: [Entrant], results: [Outcome], huts: [Hut]) -> Bool {
  var slips = List<(Int, Int)>()
  for i, entrant in entrants {
    :awarded(choice, delay) = results[i] else continue
    for night, hut in entrant.wishes[choice].huts {
      for _ in 0..entrant.size {
        slips.push((hut, entrant.wishes[choice].day + delay + night))
      }
    }
  }

  slips.any(slip => slips.count(other => other == slip) > huts[slip.0 - 1].details.bunks)
}

fn allot_by_trial(entrants: [Entrant], edit results: List<Outcome>, huts: [Hut]) {
  for i, entrant in entrants {
    for choice in 0..entrant.wishes.size {
      for delay in 0..entrant.wishes[choice].date_count {
        if results[i] is not :waiting { break }
        results[i] = :awarded(choice, delay)
        if is_overfull(entrants, results, huts) { results[i] = :waiting }
      }
    }
  }
}

fn as_party(entrant: Entrant) -> Party {
  trips = entrant.wishes.map(
    wish => trip_between(
      wish.day,
      wish.day + wish.date_count - 1,
      Route(wish.huts.map(id => Int(id))),
    )
  )
  party_of(entrant.size, Ranking(trips))
}

test "a draw and its declines match the model" (
  entrants: List<Entrant>,
  spare: Few,
  decliners: List<u8>,
) {
  huts = three_huts()
    .map(hut => Hut { ..hut, details: HutDetails { ..hut.details, bunks: hut.id + spare } })
  var places = allot(in_order(entrants.map(as_party)), huts, date("2027-03-01"))
  var expected = entrants.map(_ => Outcome.waiting)
  allot_by_trial(entrants, edit expected, huts)
  expect places.map(place => place.outcome) == expected

  for decliner in decliners {
    if places.is_empty() { return }
    at = Int(decliner) % places.size
    :awarded(choice, delay) = copy expected[at] else continue
    places[at].outcome = :declined(choice, delay)
    expected[at] = :declined(choice, delay)
    places = allot(places, huts, date("2027-03-01"))
    allot_by_trial(entrants, edit expected, huts)
    expect places.map(place => place.outcome) == expected
  }
}

// ## Closures

test "a trip is passed over just if one of its nights is closed at that night's hut" {
  places = in_order([party_of(2, [trip_on(5, [lake, pass, ridge]), trip_on(20, [lake])])])
  for (first, last, choice) in [(1, 5, 0), (1, 6, 1), (6, 6, 1), (6, 31, 1), (7, 31, 0)] {
    var huts = three_huts()
    huts[1].closures = [closed(30, 30), closed(first, last)]
    expect allot(places, huts, july(1))[0].outcome == :awarded(choice, 0)
  }
}
