// These tests break each rule on purpose. The mutations never do, so nothing else would notice if a
// rule were weakened or removed.
import ../share/hiking { Delay, PartySize, Trip }
import ./fixtures { closed, date, july, lake, party_of, summer, three_huts, trip_between, trip_on }

fn with_season() -> State {
  var db = State {}
  db.seasons.insert("summer", Season { schedule: summer(), huts: three_huts() })
  db
}

// Lake has room for one of these.
fn six_at_lake() -> Party { party_of(6, [trip_on(5, [lake])]) }

fn with_parties(party: Party = six_at_lake()) -> State {
  var db = with_season()
  for leader in ["ann", "bo"] {
    db.parties.insert(("summer", leader), Private(leader, party))
  }

  db
}

fn set_order(edit db: State, order: [(Str, Outcome)], party: Party = six_at_lake()) {
  places = order.map(((leader_id, outcome)) => Place { leader_id, party, outcome })
  db.draws.put("summer", Private("summer", Draw { drawn_at: Moment.epoch(), places }))
}

fn draw_fairly(edit db: State) {
  set_order(edit db, [("ann", :awarded(0, 0)), ("bo", :waiting)])
}

fn with_draw() -> State {
  var db = with_parties()
  draw_fairly(edit db)
  db
}

// Returns the name of the rule that this edit breaks, if any. The user "warden" has that role.
fn broken_rule(
  before: State,
  user_id: Str,
  make_edit: fn(edit State),
  now: Moment = Moment.epoch(),
) -> Text? {
  role = if user_id == "warden" { Role.warden } else { Role.leader }
  var after = copy before, tx = saved_state.fake_tx(user_id, now, role.rank())
  make_edit(edit after)
  saved_state.run_rules(before, after, edit tx)
  tx.broken_rule.map(rule => "{rule.text()}")
}

test "only a warden can set someone else's name" {
  expect broken_rule(State {}, each("ann", "warden"), db => db.names.put("ann", "Ann")) is none
  expect broken_rule(State {}, "bo", db => db.names.put("ann", "Ann"))
    == "only a warden can set someone else's name"
}

test "only a warden can change a season" {
  expect broken_rule(with_season(), "warden", db => db.seasons.remove("summer")) is none
  expect broken_rule(with_season(), "ann", db => db.seasons.remove("summer"))
    == "only a warden can change a season"
}

test "no two seasons share a night" {
  again = Season { schedule: summer() }
  expect broken_rule(with_season(), "warden", db => db.seasons.put("again", again))
    == "no two seasons share a night"
}

test "every entered trip lies within its season" {
  rule = "every entered trip lies within its season"
  cases: List<(Str, Trip, Str?)> = [
    ("summer", trip_on(1, [lake]), none),
    ("summer", trip_on(30, [lake, lake]), none),
    ("summer", trip_on(31, [lake, lake]), rule),
    ("summer", trip_between(28, 30, [lake, lake]), none),
    ("summer", trip_between(28, 31, [lake, lake]), rule),
    ("summer", Trip { start: date("2027-06-30"), huts: [lake, lake] }, rule),
    ("summer", Trip { start: date("9999-12-31"), huts: [lake, lake] }, rule),
    ("no such season", trip_on(1, [lake]), rule),
  ]
  for (season_id, fallback, broken) in cases {
    entry = Private("ann", party_of(2, [trip_on(5, [lake]), fallback]))
    expect broken_rule(with_season(), "ann", db => db.parties.put((season_id, "ann"), entry))
      == broken
  }

  before = each(with_parties(), with_draw())
  expect broken_rule(before, "warden", db => set_nights(edit db, 5, 5)) is none
  expect broken_rule(before, "warden", db => set_nights(edit db, 1, 4)) == rule
  expect broken_rule(before, "warden", db => set_nights(edit db, 6, 31)) == rule
  expect broken_rule(with_parties(), "warden", db => db.seasons.remove("summer")) == rule
}

fn set_nights(edit db: State, first: Int, last: Int) {
  _ = db.seasons.update("summer", season => {
    season.schedule.first_night = july(first)
    season.schedule.last_night = july(last)
  })
}

test "only its leader changes a party, though a warden can remove it" {
  rule = "only its leader changes a party, though a warden can remove it"
  (before, smaller) = (with_parties(), party_of(2, [trip_on(5, [lake])]))
  anns: (Text, Text) = ("summer", "ann")
  expect broken_rule(before, "ann", db => db.parties.put(anns, Private("ann", smaller))) is none
  expect broken_rule(before, "ann", db => db.parties.put(anns, Private("bo", smaller))) == rule
  other = each("bo", "warden")
  expect broken_rule(before, other, db => db.parties.put(anns, Private(other, smaller))) == rule
  expect broken_rule(before, "warden", db => db.parties.remove(anns)) is none
  expect broken_rule(before, "bo", db => db.parties.remove(anns)) == rule
}

test "after the draw, an entry only changes along with its place" {
  rule = "after the draw, an entry only changes along with its place"
  bos: (Text, Text) = ("summer", "bo")
  other = Private("bo", party_of(6, [trip_on(9, [lake])]))
  expect broken_rule(with_draw(), "bo", db => db.parties.put(bos, other)) == rule
  expect broken_rule(with_draw(), each("bo", "warden"), db => db.parties.remove(bos)) == rule
  expect broken_rule(
    with_draw(),
    "cy",
    db => db.parties.put(("summer", "cy"), Private("cy", six_at_lake())),
  ) == rule
}

test "a warden draws the order once, and no place ever changes" {
  rule = "a warden draws the order once, and no place ever changes"
  expect broken_rule(with_parties(), "warden", draw_fairly) is none
  expect broken_rule(with_parties(), "ann", draw_fairly) == rule
  expect broken_rule(with_draw(), "warden", db => db.draws.remove("summer")) == rule
  expect broken_rule(with_draw(), "warden", db => set_order(edit db, [
    ("bo", :awarded(0, 0)), ("ann", :waiting),
  ])) == rule
}

test "every party that entered has one place in the order" {
  rule = "every party that entered has one place in the order"
  second = each("ann", "cy")
  expect broken_rule(with_parties(), "warden", db => set_order(edit db, [("ann", :awarded(0, 0))]))
    == rule
  expect broken_rule(with_parties(), "warden", db => set_order(edit db, [
    ("ann", :awarded(0, 0)),
    (second, :waiting),
  ])) == rule
}

test "no hut has more guests than bunks" {
  rule = "no hut has more guests than bunks"
  both: List<(Str, Outcome)> = [("ann", :awarded(0, 0)), ("bo", :awarded(0, 0))]
  expect broken_rule(each(with_parties(), with_draw()), "warden", db => set_order(edit db, both))
    == rule
  expect broken_rule(with_draw(), "warden", db => db.seasons.remove("summer")) == rule

  var shrunk = Season { schedule: summer(), huts: three_huts() }
  shrunk.huts[0].details.bunks = 6
  expect broken_rule(with_draw(), "warden", db => db.seasons.put("summer", shrunk)) is none
  shrunk.huts[0].details.bunks = 5
  expect broken_rule(with_draw(), "warden", db => db.seasons.put("summer", shrunk)) == rule
}

const for_cause = "a trip or a place is only lost to its leader's choice, a closure or a removal"

test "only its leader gives up a trip or a place, and that's for good" {
  rule = for_cause
  passed_on: List<(Str, Outcome)> = [("ann", :declined(0, 0)), ("bo", :awarded(0, 0))]
  expect broken_rule(with_draw(), "ann", db => set_order(edit db, passed_on)) is none
  expect broken_rule(with_draw(), each("bo", "warden"), db => set_order(edit db, passed_on)) == rule

  without_bo: List<(Str, Outcome)> = [("ann", :awarded(0, 0)), ("bo", :left)]
  expect broken_rule(with_draw(), "bo", db => set_order(edit db, without_bo)) is none
  expect broken_rule(with_draw(), "ann", db => set_order(edit db, without_bo)) == rule

  var later = with_draw()
  set_order(edit later, without_bo)
  expect broken_rule(later, "bo", draw_fairly) == rule
}

test "a party isn't removed from the order while its leader has an account that works" {
  removal: List<(Str, Outcome)> = [("ann", :removed), ("bo", :awarded(0, 0))]
  expect broken_rule(with_draw(), each("ann", "bo", "warden"), db => set_order(edit db, removal))
    == "only a warden removes a party, and only while its leader is disabled"
}

test "only a warden removes a disabled leader's party" {
  role = each(Role.leader, Role.warden)
  var tx = saved_state.fake_tx("bo", Moment.epoch(), role.rank())
  ann = members.add_account(edit tx, "ann@example.com", members.no_password(), database).to_member()
  members.disable(edit tx, ann.id, members.allowed_by_app(), database)
  var before = with_season()
  before.parties.insert(("summer", ann.id), Private(ann.id, six_at_lake()))
  set_order(edit before, [(ann.id, :awarded(0, 0))])
  var after = copy before
  set_order(edit after, [(ann.id, :removed)])
  saved_state.run_rules(before, after, edit tx)
  expect (tx.broken_rule is none) == (role is :warden)
}

test "a removal is for good" {
  var before = with_parties()
  set_order(edit before, [("ann", :awarded(0, 0)), ("bo", :removed)])
  expect broken_rule(before, each("bo", "warden"), draw_fairly) == for_cause
}

const in_order = "in the drawn order, each waiting party gets its best trip that fits"

fn with_fallback() -> Party { party_of(6, [trip_on(5, [lake]), trip_on(9, [lake])]) }

test "of all the outcomes that a new draw could have, only the fair one is accepted" {
  outcomes: List<Outcome> = [
    :waiting, :awarded(0, 0), :awarded(1, 0), :declined(0, 0), :declined(1, 0), :left, :removed,
  ]
  for first in outcomes {
    for second in outcomes {
      order: List<(Str, Outcome)> = [("ann", first), ("bo", second)]
      broken = broken_rule(
        with_parties(party: with_fallback()),
        "warden",
        db => set_order(edit db, order, party: with_fallback()),
      )
      match (first, second) {
        (:awarded(0, 0), :awarded(1, 0)) => expect broken is none
        (:awarded(a, _), :awarded(b, _)) if a == b =>
          expect broken == "no hut has more guests than bunks"
        else => expect broken == in_order
      }
    }
  }
}

test "a party has to be given the earliest date that fits, and can't be moved to another" {
  flexible = party_of(6, [trip_between(5, 7, [lake])])
  var db = with_parties(party: flexible)
  for (first, second) in [(0, 2), (1, 0), (1, 2)] {
    order: List<(Str, Outcome)> = [
      ("ann", :awarded(0, Delay(first))),
      ("bo", :awarded(0, Delay(second))),
    ]
    expect broken_rule(db, "warden", it => set_order(edit it, order, party: flexible)) == in_order
  }

  set_order(edit db, [("ann", :awarded(0, 0)), ("bo", :awarded(0, 1))], party: flexible)
  expect broken_rule(db, "ann", it => {
    set_order(edit it, [("ann", :declined(0, 0)), ("bo", :awarded(0, 0))], party: flexible)
  }) == for_cause
}

test "declined bunks have to go to the first waiting party" {
  var before = with_parties()
  before.parties.insert(("summer", "cy"), Private("cy", six_at_lake()))
  set_order(edit before, [("ann", :awarded(0, 0)), ("bo", :waiting), ("cy", :waiting)])
  cases: List<(Outcome, Outcome, Str?)> = [
    (:awarded(0, 0), :waiting, none),
    (:waiting, :awarded(0, 0), in_order),
    (:waiting, :waiting, in_order),
  ]
  for (second, third, rule) in cases {
    order: List<(Str, Outcome)> = [("ann", :declined(0, 0)), ("bo", second), ("cy", third)]
    expect broken_rule(before, "ann", db => set_order(edit db, order)) == rule
  }
}

// Gives the place at that position another party, both in the order and in its entry.
fn replace_party(edit db: State, at: Int, party: Party, outcome: Outcome) {
  var draw = copy opened(db.draws.get("summer") else panic("it's drawn"))
  leader_id = copy draw.places[at].leader_id
  draw.places[at] = Place { ..draw.places[at], party, outcome }
  db.parties.put(("summer", leader_id), Private(leader_id, party))
  db.draws.put("summer", Private("summer", draw))
}

test "a waiting party's leader can change its trips but not its name, and gets one that fits" {
  free = party_of(6, [trip_on(9, [lake])])
  fixed = "a warden draws the order once, and no place ever changes"
  cases: List<(Party, Outcome, Str?)> = [
    (free, :awarded(0, 0), none),
    (free, :waiting, in_order),
    (Party { ..free, size: 4 }, :awarded(0, 0), none),
    (Party { ..free, name: "Goats" }, :awarded(0, 0), fixed),
  ]
  for (party, outcome, rule) in cases {
    expect broken_rule(with_draw(), "bo", db => replace_party(edit db, 1, party, outcome)) == rule
  }
}

test "only its leader changes a party's trips, while it's waiting" {
  rule = "only its leader changes a party's trips, while it's waiting"
  (before, free) = (with_draw(), party_of(6, [trip_on(9, [lake])]))
  expect broken_rule(before, "ann", db => replace_party(edit db, 0, free, :awarded(0, 0))) == rule

  // Bo's entry already has the new trips, so that it's only his place that someone else changes.
  var prepared = with_draw()
  prepared.parties.put(("summer", "bo"), Private("bo", free))
  other = each("ann", "warden")
  expect broken_rule(prepared, other, db => replace_party(edit db, 1, free, :awarded(0, 0))) == rule
}

fn with_late_entries() -> State {
  var db = with_draw()
  _ = db.seasons.update("summer", season => { season.takes_late_entries = true })
  db
}

fn add_place(edit db: State, at: Int, place: Place) {
  var draw = copy opened(db.draws.get("summer") else panic("it's drawn"))
  draw.places.insert(at, place)
  db.parties.put(("summer", place.leader_id), Private(place.leader_id, place.party))
  db.draws.put("summer", Private("summer", draw))
}

fn late_cy() -> Place {
  Place { leader_id: "cy", party: six_at_lake(), is_late: true }
}

test "only its leader enters a party late, while late entries are open" {
  rule = "only its leader enters a party late, while late entries are open"
  (open, unmarked) = (with_late_entries(), Place { ..late_cy(), is_late: false })
  expect broken_rule(open, "cy", db => add_place(edit db, 2, late_cy())) is none
  expect broken_rule(with_draw(), "cy", db => add_place(edit db, 2, late_cy())) == rule
  expect broken_rule(open, "cy", db => add_place(edit db, 2, unmarked)) == rule

  // Cy's entry is there already, so that it's only the place that someone else adds.
  var prepared = with_late_entries()
  prepared.parties.put(("summer", "cy"), Private("cy", six_at_lake()))
  expect broken_rule(prepared, each("bo", "warden"), db => add_place(edit db, 2, late_cy())) == rule
}

test "a late party joins the back, once, and has to be given a trip that fits" {
  before = with_late_entries()
  expect broken_rule(before, "cy", db => add_place(edit db, each(0, 1), late_cy()))
    == "a warden draws the order once, and no place ever changes"
  expect broken_rule(before, "bo", db => add_place(edit db, 2, Place {
    ..late_cy(),
    leader_id: "bo",
  })) == "every party that entered has one place in the order"

  fitting = Place { ..late_cy(), party: party_of(4, [trip_on(5, [lake])]) }
  expect broken_rule(before, "cy", db => add_place(edit db, 2, fitting)) == in_order
}

fn enlarge_lake(edit db: State) {
  _ = db.seasons.update("summer", season => { season.huts[0].details.bunks = 12 })
}

fn enlarge_and_offer(edit db: State) {
  enlarge_lake(edit db)
  set_order(edit db, [("ann", :awarded(0, 0)), ("bo", :awarded(0, 0))])
}

test "added bunks have to be offered, unless the trip's day has come in every time zone" {
  (early, late) = (july(4).start_of_day() - 1s, july(6).start_of_day())
  expect broken_rule(with_draw(), "warden", enlarge_and_offer, now: early) is none
  expect broken_rule(with_draw(), "warden", enlarge_lake, now: early) == in_order
  expect broken_rule(with_draw(), "warden", enlarge_and_offer, now: late) == in_order
  expect broken_rule(with_draw(), "warden", enlarge_lake, now: late) is none
}

fn close_lake(edit db: State, day_in_july: Int) {
  _ = db.seasons.update("summer", season => {
    season.huts[0].closures.push(closed(day_in_july, day_in_july))
  })
}

// Returns the rule that's broken if Lake is closed on that day, and Ann and Bo end up like this.
fn broken_by_closing(day_in_july: Int, ann: Outcome, bo: Outcome, now: Moment) -> Text? {
  broken_rule(with_draw(), "warden", db => {
    close_lake(edit db, day_in_july)
    set_order(edit db, [("ann", ann), ("bo", bo)])
  }, now: now)
}

test "a closure has to take back the trips that it hits and that haven't begun, and no others" {
  (early, late) = (july(4).start_of_day() - 1s, july(6).start_of_day())
  expect broken_by_closing(5, :waiting, :waiting, early) is none
  expect broken_by_closing(5, :awarded(0, 0), :waiting, early) == in_order
  expect broken_by_closing(5, :waiting, :awarded(0, 0), early) == in_order
  expect broken_by_closing(5, :declined(0, 0), :waiting, early) == for_cause
  expect broken_by_closing(6, :waiting, :awarded(0, 0), early) == for_cause
  expect broken_by_closing(5, :awarded(0, 0), :waiting, late) is none
  expect broken_by_closing(5, :waiting, :waiting, late) == in_order
}

test "a new trip has a start with no closed night" {
  var before = with_parties()
  close_lake(edit before, 5)
  smaller = party_of(2, [trip_on(5, [lake])])
  expect broken_rule(
    before,
    "ann",
    db => db.parties.put(("summer", "ann"), Private("ann", smaller)),
  ) is none
  expect broken_rule(before, "cy", db => db.parties.put(("summer", "cy"), Private("cy", smaller)))
    == "a new trip has a start with no closed night"
  flexible = party_of(2, [trip_between(5, 6, [lake])])
  expect broken_rule(before, "cy", db => db.parties.put(("summer", "cy"), Private("cy", flexible)))
    is none
}

fn at_lake(size: PartySize) -> Party { Party { ..six_at_lake(), size } }

test "only its leader changes a party's size, while it's waiting or holds a trip" {
  rule = "only its leader changes a party's size, while it's waiting or holds a trip"
  (at, leader, outcome) = each((0, "ann", Outcome.awarded(0, 0)), (1, "bo", Outcome.waiting))
  expect broken_rule(with_draw(), leader, db => replace_party(edit db, at, at_lake(5), outcome))
    is none

  // The entry already has the new size, so that it's only the place that someone else changes.
  var prepared = with_draw()
  prepared.parties.put(("summer", leader), Private(leader, at_lake(5)))
  other = each("cy", "warden")
  expect broken_rule(prepared, other, db => replace_party(edit db, at, at_lake(5), outcome)) == rule

  for ending in [Outcome.declined(0, 0), Outcome.left, Outcome.removed] {
    var out = with_parties()
    set_order(edit out, [("ann", ending), ("bo", :awarded(0, 0))])
    expect broken_rule(out, "ann", db => replace_party(edit db, 0, at_lake(5), ending)) == rule
  }
}

test "a new size can't overfill a hut or cost a trip, and whoever then fits has to be served" {
  cases: List<(PartySize, Outcome, Outcome, Str?)> = [
    (10, :awarded(0, 0), :waiting, none),
    (11, :awarded(0, 0), :waiting, "no hut has more guests than bunks"),
    (11, :waiting, :awarded(0, 0), for_cause),
    (4, :awarded(0, 0), :awarded(0, 0), none),
    (4, :awarded(0, 0), :waiting, in_order),
  ]
  for (size, ann, bo, rule) in cases {
    expect broken_rule(with_draw(), "ann", db => {
      replace_party(edit db, 0, at_lake(size), ann)
      set_outcome(edit db, 1, bo)
    }) == rule
  }

  expect broken_rule(with_draw(), "bo", db => replace_party(edit db, 1, at_lake(4), :waiting))
    == in_order
}

fn set_outcome(edit db: State, at: Int, outcome: Outcome) {
  var draw = copy opened(db.draws.get("summer") else panic("it's drawn"))
  draw.places[at].outcome = outcome
  db.draws.put("summer", Private("summer", draw))
}

test "no party grows on a closed night" {
  var before = with_draw()
  close_lake(edit before, 5)
  cases: List<(PartySize, Str?)> = [(5, none), (7, "no party grows on a closed night")]
  for (size, rule) in cases {
    expect broken_rule(
      before,
      "ann",
      db => replace_party(edit db, 0, at_lake(size), :awarded(0, 0)),
    ) == rule
  }
}
