import ./fixtures { lake, party_of, trip_on }

test "each order of three parties comes up about as often" {
  names: List<Text> = ["a", "b", "c"]
  places = names.map(leader_id => Place { leader_id, party: party_of(2, [trip_on(5, [lake])]) })
  var counts = Map<Text, Int>()
  for seed in 0..3_000 {
    order = shuffled(places, "{seed}").map(place => copy place.leader_id).join("")
    counts.get_or_insert(order, 0) += 1
  }

  // Each is expected 500 times, and this allows four standard deviations.
  expect counts.size == 6 and counts.all((_, count) => 420 <= count <= 580)
}
