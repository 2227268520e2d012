import ../share/hiking { Route }
import ./fixtures { july, lake, party_of, pass, trip_on }

// Bo asks for every bunk at Pass on 30 nights, so any other guest there leaves him waiting.
fn bo_behind(anns_trip: Trip, anns_outcome: Outcome, today: Date) -> Standing? {
  whole_month = trip_on(2, Route(List.filled(30, pass)))
  later = trip_on(20, [pass])
  places = [
    Place { leader_id: "ann", party: party_of(1, [anns_trip]), outcome: anns_outcome },
    Place { leader_id: "bo", party: party_of(4, [whole_month, later]) },
  ]
  standing_of(places, "bo", today)
}

test "a waiting leader can't read off where and when another party sleeps" {
  expect bo_behind(trip_on(20, [pass, lake]), :awarded(0, 0), july(1))
    == bo_behind(trip_on(17, [lake, pass, pass, pass]), :awarded(0, 0), july(1))
}

test "a waiting leader can't tell on which day another party wanted to start" {
  expect bo_behind(trip_on(5, [pass]), :waiting, july(7))
    == bo_behind(trip_on(9, [pass]), :waiting, july(7))
}
