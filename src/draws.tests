import ./fixtures { july, lake, party_of, pass, three_huts, trip_on }

test "each order of three parties comes up about as often" {
  names: List<Text> = ["a", "b", "c"]
  places = names.map(leader_id => Place { leader_id, party: party_of(2, [trip_on(5, [lake])]) })
  var counts = Map<Text, Int>()
  for seed in 0..3_000 {
    order = shuffled(places, "{seed}").map(place => copy place.leader_id).join("")
    counts.get_or_insert(order, 0) += 1
  }

  // Each is expected 500 times, and this allows four standard deviations.
  expect counts.size == 6 and counts.all((_, count) => 420 <= count <= 580)
}

// Pass has room for two of these pairs.
fn four_pairs() -> Draw {
  entries = ["a", "b", "c", "d"].map(id => (Text(id), party_of(2, [trip_on(5, [pass])])))
  Draw(entries, "seed", three_huts(), Moment.epoch(), july(1))
}

fn Draw.outcomes(self) -> List<Outcome> { @places.map(place => place.outcome) }

test "giving up twice, or with no place in the draw, changes nothing more" {
  var draw = four_pairs()
  expect draw.outcomes() == [:awarded(0, 0), :awarded(0, 0), :waiting, :waiting]
  (first, third) = (copy draw.places[0].leader_id, copy draw.places[2].leader_id)
  for leader_id in [third, first, third, first, "stranger"] {
    draw.give_up(leader_id, three_huts(), july(1))
  }

  expect draw.outcomes() == [:declined(0, 0), :awarded(0, 0), :left, :awarded(0, 0)]
}
