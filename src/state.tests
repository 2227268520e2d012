// These tests break each rule on purpose. The mutations never do, so nothing else would notice if a
// rule were weakened or removed.
import ./fixtures { lake, party_of, summer, three_huts, trip_on }

fn with_season() -> State {
  var db = State {}
  db.seasons.insert("summer", Season { schedule: summer(), huts: three_huts() })
  db
}

// Lake has room for one of these.
fn six_at_lake() -> Party { party_of(6, [trip_on(5, [lake])]) }

fn with_parties() -> State {
  var db = with_season()
  for leader in ["ann", "bo"] {
    db.parties.insert(("summer", leader), Private(leader, six_at_lake()))
  }

  db
}

// Returns the name of the rule that this edit breaks, if any. The user "warden" has that role.
fn broken_rule(before: State, user_id: Str, make_edit: fn(edit State)) -> Text? {
  role = if user_id == "warden" { Role.warden } else { Role.leader }
  var after = copy before, tx = saved_state.fake_tx(user_id, Moment.epoch(), role.rank())
  make_edit(edit after)
  saved_state.run_rules(before, after, edit tx)
  tx.broken_rule.map(rule => "{rule.text()}")
}

test "only a warden can set someone else's name" {
  expect broken_rule(State {}, each("ann", "warden"), db => db.names.put("ann", "Ann")) is none
  expect broken_rule(State {}, "bo", db => db.names.put("ann", "Ann"))
    == "only a warden can set someone else's name"
}

test "only a warden can change a season" {
  expect broken_rule(with_season(), "warden", db => db.seasons.remove("summer")) is none
  expect broken_rule(with_season(), "ann", db => db.seasons.remove("summer"))
    == "only a warden can change a season"
}

test "no two seasons share a night" {
  again = Season { schedule: summer() }
  expect broken_rule(with_season(), "warden", db => db.seasons.put("again", again))
    == "no two seasons share a night"
}

test "only its leader changes a party, though a warden can remove it" {
  rule = "only its leader changes a party, though a warden can remove it"
  (before, smaller) = (with_parties(), party_of(2, [trip_on(5, [lake])]))
  anns: (Text, Text) = ("summer", "ann")
  expect broken_rule(before, "ann", db => db.parties.put(anns, Private("ann", smaller))) is none
  expect broken_rule(before, "ann", db => db.parties.put(anns, Private("bo", smaller))) == rule
  other = each("bo", "warden")
  expect broken_rule(before, other, db => db.parties.put(anns, Private(other, smaller))) == rule
  expect broken_rule(before, "warden", db => db.parties.remove(anns)) is none
  expect broken_rule(before, "bo", db => db.parties.remove(anns)) == rule
}
