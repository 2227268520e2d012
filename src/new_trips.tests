// A waiting party's change of trips.
import calls { Edit }
import tasks
import test_tabs { becomes_true, css }
import server/scenarios { checkpoint, kill, set_peer, start, wait }
import ../share/hiking { Outcome, Party }
import ./account { joined, signed_in }
import ./fixtures { a_on, b_on, hut_a, hut_b, party_of, trip_between, trip_on }
import ./inbox { details, details_for }
import ./main { play }
import ./parties
import ./staged { July, july_with }

// All three ask for A on July 10, which P wins.
fn three_rivals() -> July {
  season = july_with([("p", [a_on(10)]), ("q", [a_on(10)]), ("r", [a_on(10)])])
  season.draw()
  season
}

const has_a_trip = "Your party has a trip now. It keeps that one, and its trips can't be changed."

test "new trips are awarded at once if they fit, and otherwise wait in the same place"
    with scenarios {
  play(() => {
    (season, since) = (three_rivals(), checkpoint())
    expect season.change_trips("p", [a_on(20)]) fails e and e.message == has_a_trip
    season.change_trips("r", [trip_between(10, 15, [hut_a])])
    expect season.outcomes() == [:awarded(0, 0), :waiting, :awarded(0, 1)]
    season.change_trips("q", [a_on(11)])
    kill()
    start([])
    expect season.outcomes() == [:awarded(0, 0), :waiting, :awarded(0, 1)]
    expect season.entries().map(it => copy it.leader) == ["p", "q", "r"]
    expect season.news(since) == [[], [], [:refitted]]
    expect details_for("r", since) == details("Sunday 11", "A")
    expect signed_in("q").send(Server.parties.mine(season.id))?.trips == [a_on(11)]

    season.give_up("p")
    expect season.outcomes()[1] == :waiting
    season.give_up("r")
    expect season.outcomes()[1] == :awarded(0, 0)
    expect details_for("q", since) == details("Sunday 11", "A")
  })
}

test "a trip that came free is kept, and a party whose trips have passed can ask for later ones"
    with scenarios {
  play(() => {
    var season = three_rivals()
    season.give_up("p")
    expect season.change_trips("q", [a_on(20)]) fails e and e.message == has_a_trip
    expect season.entry("q").party.trips == [a_on(10)] and season.outcomes()[1] == :awarded(0, 0)

    season.go_to(12)
    expect season.change_trips("r", [a_on(12)]) fails e
      and e.message == "Trip 1: It has to start tomorrow or later."
    season.change_trips("r", [trip_between(12, 14, [hut_a])])
    expect season.outcomes()[2] == :awarded(0, 1)
  })
}

test "new trips follow the rules for entering, though a passed or closed one may stay"
    with scenarios {
  play(() => {
    var season = three_rivals()
    season.go_to(12)
    season.close(hut_b, 13, 14)
    for (trip, reason) in [
      (b_on(13), "Trip 2: B is closed on night 1."),
      (
        trip_between(11, 14, [hut_b]),
        "Trip 2: Each start date from tomorrow on gives it a closed night.",
      ),
      (trip_on(31, [hut_a, hut_a]), "Trip 2: Not all of its nights are in the season."),
      (trip_on(20, [9]), "Trip 2: One of its huts has been removed."),
      (a_on(10), "Trip 2 is on your list twice."),
    ] {
      expect season.change_trips("q", [a_on(10), trip]) fails e and e.message == reason
    }

    season.change_trips("q", [a_on(10), trip_between(11, 15, [hut_b])])
    expect season.outcomes()[1] == :awarded(1, 4)
  })
}

test "new trips can't bring another name or size, and an old screen can't undo a newer change"
    with scenarios {
  play(() => {
    (season, q, saved) = (three_rivals(), signed_in("q"), party_of(2, [a_on(10)], name: "q"))
    for (wanted, reason) in [
      (Party { ..saved, size: 1 }, "Change the number of people by itself"),
      (Party { ..saved, name: "Goats" }, "your party's name is fixed"),
    ] {
      expect q.send(Server.parties.change_trips(season.id, Edit<Party?>.of(saved, wanted))) fails e
        and e.message.contains(reason)
    }

    season.change_trips("q", [trip_on(10, [hut_a, hut_b])])
    stale = Edit<Party?>.of(saved, Party { ..saved, trips: [a_on(20)] })
    expect q.send(Server.parties.change_trips(season.id, stale)) fails e
      and e.message.contains("changed")
    expect joined("eve").send(Server.parties.change_trips(season.id, stale)) fails e
      and e.kind is :not_found
  })
}

test "a party that has declined, stopped waiting or been removed can't change its trips"
    with scenarios {
  play(() => {
    season = three_rivals()
    season.set_disabled("r", true)
    season.remove("r")
    season.set_disabled("r", false)
    for name in ["q", "p"] { season.give_up(name) }
    expect season.outcomes() == [:declined(0, 0), :left, :removed]
    for name in season.names {
      expect season.change_trips(name, [a_on(20)]) fails e
        and e.message == "Your party is out of this season's lottery."
    }
  })
}

test "when two leaders ask for the last bunks at once, one gets them and the other waits"
    with scenarios {
  play(() => {
    season = three_rivals()
    tasks.all(
      () => season.change_trips("q", [a_on(20)]),
      () => season.change_trips("r", [a_on(20)]),
    )
    outcomes = season.outcomes()
    expect outcomes[0] == :awarded(0, 0)
    expect outcomes[1..].has(:awarded(0, 0)) and outcomes[1..].has(:waiting)
  })
}

test "a change that races a decline either keeps the freed trip or leaves it to the next party"
    with scenarios {
  delay = each(0ms, 1s)
  play(() => {
    season = three_rivals()
    (is_saved, _) = tasks.all(
      () => {
        wait(delay)
        season.change_trips("q", [a_on(20)]) succeeds
      },
      () => {
        wait(500ms - delay / 2)
        season.give_up("p")
      },
    )

    expect is_saved == (delay == 0ms)
    expect season.entry("q").party.trips == [a_on(if is_saved { 20 } else { 10 })]
    last: Outcome = if is_saved { :awarded(0, 0) } else { :waiting }
    expect season.outcomes() == [:declined(0, 0), :awarded(0, 0), last]
  })
}

test "a letter about new trips that replaces held-up news of a closure still gives that news"
    with scenarios {
  play(() => {
    (season, since) = (three_rivals(), checkpoint())
    set_peer("smtp", :down)
    season.close(hut_a, 10, 10)
    wait(1m)
    season.change_trips("p", [a_on(20)])
    set_peer("smtp", :ok)
    wait(10m)
    expect season.news(since) == [[:restored], [], []]
    expect details_for("p", since) == details("Tuesday 20", "A")
  })
}

// ## Through the page

test "a leader who is asked about declining one trip doesn't decline a later one in its place"
    with scenarios, test_tabs {
  play(() => {
    season = three_rivals()
    tab = season.open_tab("p")
    tab.click("Decline this trip")
    tab.set_network(:offline)
    season.close(hut_a, 10, 10)
    season.change_trips("p", [a_on(20)])
    tab.set_network(:ok)
    tab.click("Give it up")
    wait(1m)
    expect season.outcomes()[0] == :awarded(0, 0)
  })
}

test "a waiting leader is told to try wider dates, and gets a trip by doing so"
    with scenarios, test_tabs {
  play(() => {
    season = three_rivals()
    tab = season.open_tab("r")
    expect tab.has_text(css(".next-step"), "Wider dates give you a better chance.")
    tab.click("Change trips")
    expect not tab.is_visible("Party's name") and not tab.is_visible("People, including you")
    tab.click("Change 1st choice")
    tab.type("Latest first night", "2027-07-15")
    tab.click("Keep trip")
    tab.click("Save trips")
    expect tab.is_visible("1 night from Sun, Jul 11, with 2 bunks on every night")
    expect tab.texts(css(".stats dd")) == ["2 people", "3 of 3"]
    expect not tab.is_visible("Change trips")
    tab.visit("/seasons/{season.id}/trips")
    expect tab.is_visible("Only a party that's waiting can change its trips.")
  })
}

test "a leader who is editing when a trip comes free is told, and can't save"
    with scenarios, test_tabs {
  play(() => {
    season = three_rivals()
    tab = signed_in("q").open_tab("/seasons/{season.id}/trips")
    tab.click("Copy 1st choice")
    tab.click("Keep trip")
    tab.click("Remove 1st choice")
    season.give_up("p")
    expect becomes_true(10s, () => tab.is_visible("See your trip"))
    tab.click("Save trips")
    expect tab.is_visible(has_a_trip)
    tab.click("See your trip")
    expect tab.is_visible("1 night from Sat, Jul 10, with 2 bunks on every night")
  })
}

test "a leader whose trips have passed can plan later ones, until the season's last night"
    with scenarios, test_tabs {
  play(() => {
    var season = three_rivals()
    season.go_to(12)
    tab = season.open_tab("r")
    expect tab.is_visible("No trip came free in time")
    tab.click("Change trips")
    tab.click("Change 1st choice")
    tab.type("First night", "2027-07-12")
    expect tab.is_visible("It has to start tomorrow or later.") and tab.is_disabled("Keep trip")
    tab.type("Latest first night", "2027-07-14")
    tab.click("Keep trip")
    tab.click("Save trips")
    expect tab.is_visible("Awarded from Tue, Jul 13")
    tab.close()

    season.go_to(31)
    last = season.open_tab("q")
    expect last.is_visible("No trip came free in time") and not last.is_visible("Change trips")
  })
}
