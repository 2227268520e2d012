// Trips that have a range of start dates.
import calls { Edit }
import test_tabs { css }
import server/scenarios { checkpoint, kill, start }
import ../share/calendar { Schedule }
import ../share/hiking { Party, Trip }
import ./account { joined }
import ./closures { Impact }
import ./fixtures { a_on, date, hut_a, hut_b, july, party_of, summer, trip_between, trip_on }
import ./main { play }
import ./nights
import ./parties
import ./seasons
import ./staged { July, flexible_entries, july_with }
import ./steps { enter, plan }

// P gets July 10 and Q July 11, which leaves R waiting.
fn flexible_draw() -> July {
  season = flexible_entries()
  season.draw()
  expect season.outcomes() == [:awarded(0, 0), :awarded(0, 1), :waiting]
  season
}

// The parties at that hut, for each night from July 10 through 13.
fn party_names_at(season: July, hut_id: Int) -> List<Text> {
  [10, 11, 12, 13].map(day => {
    guests = season.warden.send(Server.nights.guest_list(season.id, hut_id, july(day)))
    guests.map(guest => copy guest.party).join(" ")
  })
}

test "a party gets the earliest date that fits, and keeps it when an earlier one comes free"
    with scenarios {
  play(() => {
    season = flexible_draw()
    expect party_names_at(season, hut_b) == ["", "p", "q", ""]
    season.give_up("p")
    kill()
    start([])
    expect season.outcomes() == [:declined(0, 0), :awarded(0, 1), :awarded(0, 0)]
    expect party_names_at(season, hut_a) == ["r", "q", "", ""]
  })
}

test "the chart counts first dates before the draw, and awarded ones after it" with scenarios {
  play(() => {
    season = flexible_entries()
    before = season.warden.send(Server.nights.chart(season.id))
    expect before.nights[9..13].map(night => copy night.guests) == [[6, 0], [0, 4], [0, 0], [0, 0]]
    season.draw()
    after = season.warden.send(Server.nights.chart(season.id))
    expect after.nights[9..13].map(night => copy night.guests) == [[2, 0], [2, 2], [0, 2], [0, 0]]
  })
}

test "a closure goes by the awarded date, and can move a party to another in its range"
    with scenarios {
  play(() => {
    (season, since) = (flexible_draw(), checkpoint())
    expect season.close(hut_b, 13, 13) == Impact {}
    season.lift(hut_b, 13, 13)
    expect season.outcomes() == [:awarded(0, 0), :awarded(0, 1), :waiting]
    expect season.close(hut_b, 12, 12) == Impact { losing: [2] }
    expect season.outcomes() == [:awarded(0, 0), :awarded(0, 2), :awarded(0, 1)]
    expect season.news(since) == [[], [:rerouted], [:promoted]]
  })
}

test "a trip hasn't begun until its awarded date, for a closure or a removal" with scenarios {
  play(() => {
    var season = flexible_draw()
    season.go_to(10)
    expect season.close(hut_b, 11, 12) == Impact { losing: [2], walking: [1] }
    season.go_to(12)
    for name in ["p", "q"] { season.set_disabled(name, true) }
    expect season.remove("p") fails e and e.message.contains("too late")
    season.remove("q")
  })
}

test "a new range has to lie within the season, and have a start that's open" with scenarios {
  play(() => {
    (season, p, route) = (july_with([]), joined("p"), [hut_a, hut_b])
    enter(joined("q"), season.id, party_of(2, [trip_between(28, 30, route)]))
    season.remove("q")
    season.close(hut_b, 11, 12)
    for (trip, reason) in [
      (trip_between(28, 31, route), "Not all of its nights are in the season."),
      (
        Trip { start: date("2027-06-30"), huts: route, max_delay: 3 },
        "Not all of its nights are in the season.",
      ),
      (trip_between(10, 11, route), "Each start date from tomorrow on gives it a closed night."),
    ] {
      expect enter(p, season.id, party_of(2, [trip])) fails e and e.message == "Trip 1: {reason}"
    }

    enter(p, season.id, party_of(2, [trip_between(10, 12, route)]))
    July { ..season, names: ["p"] }.draw()
    expect season.outcomes() == [:awarded(0, 2)]
  })
}

test "the server refuses a range that's backward or has 32 dates, whatever the page does"
    with scenarios {
  (max_delay, status) = each((-1, 400), (31, 400), (30, 200))
  play(() => {
    (season, p) = (july_with([]), joined("p"))
    trip = `{"start":"2027-07-01","huts":[1],"max_delay":DELAY}`.replace("DELAY", "{max_delay}")
    body = `{"season_id":"ID","change":{"was":null,"now":{"name":"p","size":2,"trips":[TRIP]}}}`
    reply = p.post("/_calls/parties/save", body.replace("TRIP", trip).replace("ID", season.id))
    expect reply.status() == status
  })
}

test "two trips may overlap, but not be identical" with scenarios {
  play(() => {
    (season, p, wide) = (july_with([]), joined("p"), trip_between(10, 12, [hut_a]))
    expect enter(p, season.id, party_of(2, [wide, wide])) fails e
      and e.message == "Trip 2 is on your list twice."
    enter(p, season.id, party_of(2, [a_on(10), wide, trip_between(10, 13, [hut_a])]))
  })
}

test "a warden can't shorten the season so that a later start falls outside it" with scenarios {
  play(() => {
    season = july_with([("p", [trip_between(10, 20, [hut_a])])])
    shorter = Edit.of(summer(), Schedule { ..summer(), last_night: july(19) })
    expect season.warden.send(Server.seasons.update(season.id, shorter)) fails e
      and e.message.contains("leave out a trip")
  })
}

test "a party waits while one start is ahead, and can decline through its awarded date"
    with scenarios {
  declined_on = each(11, 12)
  play(() => {
    var season = july_with([
      ("p", [trip_on(10, [hut_a, hut_a, hut_a])]),
      ("q", [trip_between(10, 12, [hut_a])]),
    ])
    season.draw()
    season.go_to(10)
    told = season.standing("q")
    expect told.outcome is :waiting and told.may_give_up and told.obstacles == [:no_room]
    season.give_up("p")
    expect season.outcomes()[1] == :awarded(0, 1)
    season.go_to(declined_on)
    expect (season.give_up("q") succeeds) == (declined_on == 11)
    expect season.outcomes()[1] == if declined_on == 11 { :declined(0, 1) } else { :awarded(0, 1) }
  })
}

// ## Through the page

const latest = "Latest first night"

test "a leader plans a range, which can't be backward, run past the season or have 32 dates"
    with scenarios, test_tabs {
  play(() => {
    (season, p) = (july_with([]), joined("p"))
    tab = p.open_tab("/seasons/{season.id}/entry")
    tab.type("Party's name", "p")
    tab.type("People, including you", "2")
    plan(tab, "2027-07-12", ["A", "B"])
    tab.type(latest, "2027-07-11")
    expect tab.is_visible("The latest first night can't come before the earliest.")
    expect tab.is_disabled("Keep trip")
    tab.type("First night", "2027-07-28")
    tab.type(latest, "2027-07-31")
    expect tab.is_visible("Not all of its nights are in the season.")
    tab.type(latest, "2027-07-30")
    tab.click("Keep trip")

    longer = Schedule { ..summer(), last_night: date("2027-08-31") }
    _ = season.warden.send(Server.seasons.update(season.id, Edit.of(summer(), longer)))
    tab.reload()
    plan(tab, "2027-07-01", ["A"])
    tab.type(latest, "2027-08-01")
    expect tab.is_visible("A trip can have up to 31 start dates.") and tab.is_disabled("Keep trip")
    tab.type(latest, "2027-07-31")
    tab.click("Keep trip")
    tab.click("Change 1st choice")
    expect tab.value(latest) == "2027-07-30"
    tab.click("Keep trip")
    tab.click("Save entry")

    expect p.send(Server.parties.mine(season.id))?.trips
      == some([trip_between(28, 30, [hut_a, hut_b]), trip_between(1, 31, [hut_a])])
    expect tab.texts(css(".trip .muted")) == [
      "2 nights from Wed, Jul 28 or any day through Fri, Jul 30",
      "1 night from Thu, Jul 1 or any day through Sat, Jul 31",
    ]
    expect tab.texts(css(".trail small")) == ["Night 1", "Night 2", "Night 1"]
  })
}

test "a leader can only plan a range with an open start, and sees how many are closed"
    with scenarios, test_tabs {
  play(() => {
    season = july_with([])
    season.close(hut_b, 11, 12)
    tab = joined("p").open_tab("/seasons/{season.id}/entry")
    plan(tab, "2027-07-10", ["A", "B"])
    tab.type(latest, "2027-07-11")
    expect tab.is_visible("Each start date from tomorrow on gives it a closed night.")
    tab.type(latest, "2027-07-12")
    tab.click("Keep trip")
    expect tab.texts(css(".trip .warning"))
      == ["Closures rule out 2 of its 3 start dates. B is closed on Sun, Jul 11."]
  })
}

test "a leader sees their range and the awarded date" with scenarios, test_tabs {
  play(() => {
    season = flexible_draw()
    season.close(hut_b, 13, 13)
    tab = season.open_tab("q")
    expect tab.is_visible("2 nights from Sun, Jul 11, with 2 bunks on every night")
    expect tab.is_visible("2 nights from Sat, Jul 10 or any day through Mon, Jul 12")
    expect tab.is_visible("Awarded from Sun, Jul 11") and tab.count(css(".trip .warning")) == 0
    expect tab.texts(css(".trip .trail small")) == ["Sun, Jul 11", "Mon, Jul 12", "Tue, Jul 20"]
  })
}

test "a waiting leader's range is only called closed once every start that's ahead is"
    with scenarios, test_tabs {
  (closed_on, verdict) = each((10, "Waiting for bunks"), (11, "Hut closed"))
  play(() => {
    var season = flexible_draw()
    season.go_to(10)
    season.close(hut_a, closed_on, closed_on)
    tab = season.open_tab("r")
    expect tab.is_visible("You're on the waiting list")
    expect tab.texts(css(".trip .badge")) == [verdict]
  })
}

test "a warden sees each range and awarded date, in the list, the closing dialog and the chart"
    with scenarios, test_tabs {
  play(() => {
    season = flexible_draw()
    tab = season.warden.open_tab("/seasons/{season.id}/parties")
    starts = tab.texts(css("tbody td:nth-child(8)"))
    expect starts[0] == "Jul 10, 2027" and starts[2] == "Jul 10 – Jul 11, 2027"
    expect tab.texts(css("tbody td:nth-child(8) > *"))
      == ["Jul 11, 2027", "Asked for Jul 10 – Jul 12, 2027"]
    tab.click(css("tbody button", text: "q"))
    expect tab.is_visible("Awarded from Sun, Jul 11")
    tab.click("Close")

    tab.click("Overview")
    tab.click("Close B")
    tab.type("First closed night", "2027-07-12")
    tab.type("Last closed night", "2027-07-12")
    expect tab.texts(css(".losing small"))
      == ["Led by q (q@example.com) · 2 nights from Sun, Jul 11"]
    tab.click("Close hut")
    tab.click("Nights")
    expect tab.texts(css("tbody td:nth-child(3)")) == ["–", "2 / 2", "Closed", "2 / 2"]
  })
}
