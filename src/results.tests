import sim
import tasks
import test_tabs { becomes_true, css }
import server/backend
import server/private_rows { Private }
import server/scenarios { PeerResponse, TestClient, day, kill, set_peer, start, wait }
import ../share/hiking { Bunks, Party }
import ./account { joined, signed_in }
import ./allotment { Place }
import ./draws { Draw }
import ./fixtures { july, lake, party_of, pass, ridge, trip_on }
import ./main { play }
import ./steps { draw_order, enter, give_up_seeing, open_summer, resize, standing }

// A season after its draw. `names` and `leaders` are in the drawn order.
pub data Drawn { id: Text, warden: TestClient, names: List<Text>, leaders: List<TestClient> }

// Four parties of three all want the same two trips. Pass only has room for one party a night, so
// whatever the order, the first two get a trip each and the others wait. `relay` is how the
// mail relay behaves from the draw on.
pub fn drawn_summer(relay: PeerResponse = :ok) -> Drawn {
  warden = signed_in("admin")
  id = open_summer(warden)
  var entered = ["ann", "bo", "cy", "di"].map(name => (Text(name), joined(name)))
  for (name, leader) in entered { enter(leader, id, rival(name)) }
  set_peer("smtp", relay)
  draw_order(warden, id)
  positions = Map.of(entered, ((name, leader)) => (copy name, standing(leader, id).position))
  entered.sort_by(((name, _)) => positions.get(name) else panic("everyone has a place"))
  Drawn { id, warden, names: entered.map(it => copy it.0), leaders: entered.map(it => copy it.1) }
}

fn rival(leader_name: Str) -> Party {
  party_of(
    3,
    [trip_on(5, [lake, pass, ridge]), trip_on(7, [lake, pass])],
    name: "Team {leader_name}",
  )
}

pub fn Drawn.outcomes(self) -> List<Outcome> {
  @leaders.map(leader => standing(leader, @id).outcome)
}

pub fn Drawn.give_up(self, at: Int, seen: Outcome) { give_up_seeing(@leaders[at], @id, seen) }

pub fn Drawn.resize_pass(self, bunks: Bunks) { resize(@warden, @id, pass, bunks) }

pub fn Drawn.wait_days(edit self, count: Int) {
  wait(day * count)
  @sign_in_again()
}

// Sessions end during a long wait.
pub fn Drawn.sign_in_again(edit self) {
  @warden = signed_in("admin")
  @leaders = @names.map(name => signed_in(name))
}

test "a declined trip goes to the first waiting party, and lasts through a restart" with scenarios {
  play(() => {
    drawn = drawn_summer()
    expect drawn.outcomes() == [:awarded(0, 0), :awarded(1, 0), :waiting, :waiting]
    drawn.give_up(0, :awarded(0, 0))
    kill()
    start([])
    drawn.give_up(0, :awarded(0, 0))
    expect drawn.outcomes() == [:declined(0, 0), :awarded(1, 0), :awarded(0, 0), :waiting]
  })
}

test "a party that has left the waiting list is passed over" with scenarios {
  play(() => {
    drawn = drawn_summer()
    drawn.give_up(2, :waiting)
    expect standing(drawn.leaders[3], drawn.id).waiting_ahead == 0
    drawn.give_up(1, :awarded(1, 0))
    expect drawn.outcomes() == [:awarded(0, 0), :declined(1, 0), :left, :awarded(1, 0)]
  })
}

test "when two leaders decline at once, each trip is passed on once" with scenarios {
  play(() => {
    drawn = drawn_summer()
    tasks.all(() => drawn.give_up(0, :awarded(0, 0)), () => drawn.give_up(1, :awarded(1, 0)))
    outcomes = drawn.outcomes()
    expect outcomes[..2] == [:declined(0, 0), :declined(1, 0)]
    expect outcomes[2..].has(:awarded(0, 0)) and outcomes[2..].has(:awarded(1, 0))
  })
}

test "an old screen's wish to stop waiting doesn't decline a new trip" with scenarios {
  play(() => {
    drawn = drawn_summer()
    drawn.give_up(0, :awarded(0, 0))
    expect drawn.give_up(2, :waiting) fails e and e.message.contains("Your result has changed")
    expect drawn.outcomes()[2] == :awarded(0, 0)
  })
}

test "neither a stranger nor a warden has a trip to see or decline" with scenarios {
  play(() => {
    drawn = drawn_summer()
    for other in [joined("eve"), copy drawn.warden] {
      expect other.send(Server.results.mine(drawn.id)) is none
      expect give_up_seeing(other, drawn.id, :awarded(0, 0)) fails e and e.kind is :not_found
    }

    expect drawn.outcomes() == [:awarded(0, 0), :awarded(1, 0), :waiting, :waiting]
  })
}

test "added bunks go to the waiting parties, and awarded ones can't be taken away" with scenarios {
  play(() => {
    drawn = drawn_summer()
    expect drawn.resize_pass(2) fails e and e.message.contains("have been awarded")
    drawn.resize_pass(3)
    drawn.resize_pass(5)
    expect drawn.outcomes() == [:awarded(0, 0), :awarded(1, 0), :waiting, :waiting]
    drawn.resize_pass(6)
    expect drawn.outcomes() == [:awarded(0, 0), :awarded(1, 0), :awarded(0, 0), :awarded(1, 0)]
  })
}

test "a trip can be declined on its first day, too late to pass on, but not after that"
    with scenarios {
  play(() => {
    var drawn = drawn_summer()
    drawn.wait_days(128)  // It's now July 7.
    expect drawn.give_up(0, :awarded(0, 0)) fails e and e.message.contains("too late")
    drawn.give_up(1, :awarded(1, 0))
    expect drawn.outcomes() == [:awarded(0, 0), :declined(1, 0), :waiting, :waiting]
  })
}

// The bytes that it takes to answer the last leader in a draw of this size.
fn cost_of_standing(party_count: Int) -> Int {
  places = List.filled_by(party_count, at => Place { leader_id: "{at}", party: rival("ann") })
  var db = State {}
  db.draws.insert("summer", Private("summer", Draw { drawn_at: Moment.epoch(), places }))
  leader = backend.fake_user("{party_count - 1}")
  sim.bytes_allocated(() => {
    expect access.own_standing(db, leader, "summer", july(1))?.position == party_count
  })
}

// Each open page asks for this every two seconds, and the draw's letters bring every leader at
// once.
test "looking up one leader's result doesn't copy the other parties" {
  expect cost_of_standing(5_000) < cost_of_standing(5) + 5_000
}

// ## Through the page

test "a leader sees the fallback that they won, and declines it though the reply is lost"
    with scenarios, test_tabs {
  play(() => {
    drawn = drawn_summer()
    tab = drawn.leaders[1].open_tab("/")
    expect tab.is_visible("Has 2nd choice")
    tab.click("Summer")
    expect tab.is_visible("You're going! You have your 2nd choice")
    expect tab.is_visible("2 nights from Wed, Jul 7, with 3 bunks on every night")
    expect tab.texts(css(".stats dd")) == ["3 people", "2 of 4"]
    expect tab.texts(css(".trip .badge")) == ["Didn't fit at your turn", "Yours"]

    tab.click("Decline this trip")
    tab.set_network(:lost_reply(1))
    tab.click("Give it up")
    expect becomes_true(30s, () => tab.is_visible("You declined your trip"))
    expect drawn.outcomes() == [:awarded(0, 0), :declined(1, 0), :awarded(1, 0), :waiting]
  })
}

test "a waiting leader sees that they wait for bunks, and then the trip that comes free"
    with scenarios, test_tabs {
  play(() => {
    drawn = drawn_summer()
    tab = drawn.leaders[2].open_tab("/seasons/{drawn.id}")
    expect tab.texts(css(".stats dd")) == ["3 people", "3 of 4", "0 parties"]
    expect tab.texts(css(".trip .badge")) == ["Waiting for bunks", "Waiting for bunks"]

    drawn.give_up(0, :awarded(0, 0))
    expect becomes_true(10s, () => tab.is_visible("You're going! You have your 1st choice"))
    expect tab.texts(css(".trip .badge")) == ["Yours", "Not needed"]
    expect tab.texts(css(".profile strong")) == ["Lake", "Pass", "Ridge"]
    expect tab.texts(css(".profile small")) == ["Mon, Jul 5", "Tue, Jul 6", "Wed, Jul 7"]
    expect tab.texts(css(".profile text")) == ["1,800 m", "2,600 m", "2,200 m"]
    expect tab.attribute(css(".profile polyline"), "points") == "100,135 300,55 500,95"
  })
}

test "a leader can leave the waiting list, and is told when waiting is over"
    with scenarios, test_tabs {
  play(() => {
    var drawn = drawn_summer()
    tab = drawn.leaders[3].open_tab("/seasons/{drawn.id}")
    expect tab.texts(css(".stats dd")) == ["3 people", "4 of 4", "1 party"]
    tab.click("Leave the waiting list")
    tab.click("Give it up")
    expect tab.is_visible("You left the waiting list")
    tab.close()

    drawn.wait_days(128)
    late = drawn.leaders[2].open_tab("/seasons/{drawn.id}")
    expect late.is_visible("No trip came free in time")
      and not late.is_visible("Leave the waiting list")
    expect late.texts(css(".trip .badge")) == ["Too late now", "Too late now"]
  })
}

test "a trip that comes free while a leader is asked about leaving isn't given up"
    with scenarios, test_tabs {
  play(() => {
    drawn = drawn_summer()
    tab = drawn.leaders[2].open_tab("/seasons/{drawn.id}")
    tab.click("Leave the waiting list")
    drawn.give_up(0, :awarded(0, 0))
    wait(5s)
    tab.click("Give it up")
    expect drawn.outcomes() == [:declined(0, 0), :awarded(1, 0), :awarded(0, 0), :waiting]
  })
}
