import sim
import tasks
import test_tabs { becomes_true, css }
import server/backend
import server/private_rows { Private }
import server/scenarios { day, kill, start, wait }
import ./account { joined, signed_in }
import ./allotment { Place }
import ./draws { Draw }
import ./fixtures { a_on, hut_b, july, party_of, pass, trip_between }
import ./main { play }
import ./staged { drawn_with, rival, rival_draw }
import ./steps { give_up_seeing }

test "a declined trip goes to the first waiting party, and lasts through a restart" with scenarios {
  play(() => {
    season = rival_draw()
    expect season.outcomes() == [:awarded(0, 0), :awarded(1, 0), :waiting, :waiting]
    season.give_up("ann")
    kill()
    start([])
    season.give_up("ann", seen: :awarded(0, 0))
    expect season.outcomes() == [:declined(0, 0), :awarded(1, 0), :awarded(0, 0), :waiting]
  })
}

test "a party that has left the waiting list is passed over" with scenarios {
  play(() => {
    season = rival_draw()
    season.give_up("cy")
    expect season.standing("di").waiting_ahead == 0
    season.give_up("bo")
    expect season.outcomes() == [:awarded(0, 0), :declined(1, 0), :left, :awarded(1, 0)]
  })
}

test "when two leaders decline at once, each trip is passed on once" with scenarios {
  play(() => {
    season = rival_draw()
    (ann, bo) = (signed_in("ann"), signed_in("bo"))
    tasks.all(
      () => give_up_seeing(ann, season.id, :awarded(0, 0)),
      () => give_up_seeing(bo, season.id, :awarded(1, 0)),
    )
    outcomes = season.outcomes()
    expect outcomes[..2] == [:declined(0, 0), :declined(1, 0)]
    expect outcomes[2..].has(:awarded(0, 0)) and outcomes[2..].has(:awarded(1, 0))
  })
}

test "an old screen's wish to stop waiting doesn't decline a new trip" with scenarios {
  play(() => {
    season = rival_draw()
    season.give_up("ann")
    expect season.give_up("cy", seen: :waiting) fails e
      and e.message.contains("Your result has changed")
    expect season.outcomes()[2] == :awarded(0, 0)
  })
}

test "neither a stranger nor a warden has a trip to see or decline" with scenarios {
  play(() => {
    season = rival_draw()
    for other in [joined("eve"), copy season.warden] {
      expect other.send(Server.results.mine(season.id)) is none
      expect give_up_seeing(other, season.id, :awarded(0, 0)) fails e and e.kind is :not_found
    }

    expect season.outcomes() == [:awarded(0, 0), :awarded(1, 0), :waiting, :waiting]
  })
}

test "added bunks go to the waiting parties, and awarded ones can't be taken away" with scenarios {
  play(() => {
    season = rival_draw()
    expect season.resize(pass, 2) fails e and e.message.contains("have been awarded")
    season.resize(pass, 3)
    season.resize(pass, 5)
    expect season.outcomes() == [:awarded(0, 0), :awarded(1, 0), :waiting, :waiting]
    season.resize(pass, 6)
    expect season.outcomes() == [:awarded(0, 0), :awarded(1, 0), :awarded(0, 0), :awarded(1, 0)]
  })
}

test "a trip can be declined on its first day, too late to pass on, but not after that"
    with scenarios {
  play(() => {
    var season = rival_draw()
    season.go_to(7)
    expect season.give_up("ann") fails e and e.message.contains("too late")
    season.give_up("bo")
    expect season.outcomes() == [:awarded(0, 0), :declined(1, 0), :waiting, :waiting]
  })
}

// The bytes that it takes to answer the last leader in a draw of this size.
fn cost_of_standing(party_count: Int) -> Int {
  places = List.filled_by(party_count, at => Place { leader_id: "{at}", party: rival("ann") })
  var db = State {}
  db.draws.insert("summer", Private("summer", Draw { drawn_at: Moment.epoch(), places }))
  leader = backend.fake_user("{party_count - 1}")
  sim.bytes_allocated(() => {
    expect access.own_standing(db, leader, "summer", july(1))?.position == party_count
  })
}

// Each open page asks for this every two seconds, and the draw's letters bring every leader at
// once.
test "looking up one leader's result doesn't copy the other parties" {
  expect cost_of_standing(5_000) < cost_of_standing(5) + 5_000
}

// ## Through the page

test "a leader sees the fallback that they won, and declines it though the reply is lost"
    with scenarios, test_tabs {
  play(() => {
    season = rival_draw()
    tab = signed_in("bo").open_tab("/")
    expect tab.is_visible("Has 2nd choice")
    tab.click("Summer")
    expect tab.is_visible("You're going! You have your 2nd choice")
    expect tab.is_visible("2 nights from Wed, Jul 7, with 3 bunks on every night")
    expect tab.texts(css(".stats dd")) == ["3 people", "2 of 4"]
    expect tab.texts(css(".trip .badge")) == ["Didn't fit at your turn", "Yours"]

    tab.click("Decline this trip")
    tab.set_network(:lost_reply(1))
    tab.click("Give it up")
    expect becomes_true(30s, () => tab.is_visible("You declined your trip"))
    expect season.outcomes() == [:awarded(0, 0), :declined(1, 0), :awarded(1, 0), :waiting]
  })
}

test "a waiting leader sees that they wait for bunks, and then the trip that comes free"
    with scenarios, test_tabs {
  play(() => {
    season = rival_draw()
    tab = season.open_tab("cy")
    expect tab.texts(css(".stats dd")) == ["3 people", "3 of 4", "0 parties"]
    expect tab.texts(css(".trip .badge")) == ["Waiting for bunks", "Waiting for bunks"]

    season.give_up("ann")
    expect becomes_true(10s, () => tab.is_visible("You're going! You have your 1st choice"))
    expect tab.texts(css(".trip .badge")) == ["Yours", "Not needed"]
    expect tab.texts(css(".profile strong")) == ["Lake", "Pass", "Ridge"]
    expect tab.texts(css(".profile small")) == ["Mon, Jul 5", "Tue, Jul 6", "Wed, Jul 7"]
    expect tab.texts(css(".profile text")) == ["1,800 m", "2,600 m", "2,200 m"]
    expect tab.attribute(css(".profile polyline"), "points") == "100,135 300,55 500,95"
  })
}

test "a leader can leave the waiting list, and is told when waiting is over"
    with scenarios, test_tabs {
  play(() => {
    var season = rival_draw()
    tab = season.open_tab("di")
    expect tab.texts(css(".stats dd")) == ["3 people", "4 of 4", "1 party"]
    tab.click("Leave the waiting list")
    tab.click("Give it up")
    expect tab.is_visible("You left the waiting list")
    tab.close()

    season.go_to(7)
    late = season.open_tab("cy")
    expect late.is_visible("No trip came free in time")
      and not late.is_visible("Leave the waiting list")
    expect late.texts(css(".trip .badge")) == ["Too late now", "Too late now"]
  })
}

test "a trip that comes free while a leader is asked about leaving isn't given up"
    with scenarios, test_tabs {
  play(() => {
    season = rival_draw()
    tab = season.open_tab("cy")
    tab.click("Leave the waiting list")
    season.give_up("ann")
    wait(5s)
    tab.click("Give it up")
    expect season.outcomes() == [:declined(0, 0), :awarded(1, 0), :awarded(0, 0), :waiting]
  })
}

test "leaders who have given up still see what became of each trip, and so do the wardens"
    with scenarios, test_tabs {
  play(() => {
    var season = drawn_with([
      party_of(6, [a_on(10)], name: "p"),
      party_of(2, [a_on(10), trip_between(11, 13, [hut_b]), a_on(20)], name: "q"),
      party_of(2, [a_on(10)], name: "r"),
    ])
    season.go_to_date("2027-06-15")
    for name in ["q", "r"] { season.give_up(name) }

    q = season.open_tab("q")
    expect q.texts(css(".trip .badge")) == ["Didn't fit at your turn", "Declined", "Not needed"]
    expect q.texts(css(".trip > strong")) == ["Awarded from Sun, Jul 11"]
    expect q.texts(css(".trip"))[1].contains("Awarded from") and q.count(css(".trip .success")) == 0
    expect season.open_tab("r").texts(css(".trip .badge")) == ["Given up"]

    desk = season.warden.open_tab("/seasons/{season.id}/parties")
    expect desk.texts(css("tbody td:nth-child(7)"))
      == ["Has 1st choice", "Declined", "Stopped waiting"]
    expect desk.texts(css("tbody tr:nth-child(2) td:nth-child(8) > *"))
      == ["Jul 11, 2027", "Asked for Jul 11 – Jul 13, 2027"]

    // Only a trip that's still held is marked as awarded.
    for (name, badges) in [("p", 1), ("q", 0)] {
      desk.click(css("tbody button", text: name))
      expect desk.count(css("dialog .trip .badge")) == badges
      desk.click("Close")
    }
  })
}

test "after the season, a waiting leader is told that it's over, but still counts as waiting"
    with scenarios, test_tabs {
  play(() => {
    var season =
      drawn_with([party_of(6, [a_on(10)], name: "p"), party_of(2, [a_on(10)], name: "q")])
    season.go_to_date("2027-08-02")
    tab = season.open_tab("q")
    expect tab.is_visible("No trip came free in time")
    expect tab.is_visible("We're sorry, and hope to see you another season.")
    expect not tab.is_visible("Change trips") and not tab.is_visible("Waiting ahead of you")

    desk = season.warden.open_tab("/seasons/{season.id}/parties")
    expect desk.texts(css("tbody td:nth-child(7)")) == ["Has 1st choice", "Waiting"]
    desk.click("Overview")
    expect desk.texts(css(".stats dt")).last() == "Waiting"
    expect desk.texts(css(".stats dd")).last() == "1"
  })
}
