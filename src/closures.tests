import calls { Edit }
import tasks
import test_tabs { css }
import server/scenarios { checkpoint, kill, start, wait }
import ../share/calendar { Schedule }
import ../share/hiking { Party }
import ./account { joined, signed_in }
import ./fixtures { a_on, b_on, closed, date, hut_a, hut_b, july, party_of, summer, trip_on }
import ./main { play }
import ./parties
import ./seasons
import ./staged { July, july_with, p_trips, usual_draw }
import ./steps { close_huts, enter }

test "a closure moves a party to its fallback, where it stays when the closure is lifted"
    with scenarios {
  play(() => {
    season = usual_draw()
    before_closing = checkpoint()
    expect season.close(hut_b, 11, 12) == Impact { losing: [1] }
    expect season.news(before_closing) == [[:rerouted], [:promoted], []]
    kill()
    start([])
    expect season.outcomes() == [:awarded(1, 0), :awarded(0, 0), :waiting]

    before_lifting = checkpoint()
    season.lift(hut_b, 11, 12)
    expect season.outcomes() == [:awarded(1, 0), :awarded(0, 0), :awarded(0, 0)]
    expect season.news(before_lifting) == [[], [], [:promoted]]
  })
}

test "a party whose trips are all closed waits in its own place" with scenarios {
  play(() => {
    season = usual_draw()
    since = checkpoint()
    season.close(hut_b, 11, 21)
    expect season.outcomes() == [:waiting, :awarded(0, 0), :waiting]
    expect season.entry("p").position == 1
    expect season.news(since) == [[:displaced], [:promoted], []]
    season.lift(hut_b, 11, 21)
    expect season.outcomes() == [:awarded(1, 0), :awarded(0, 0), :awarded(0, 0)]
  })
}

test "a closure leaves alone a trip that it misses, and one that has begun" with scenarios {
  play(() => {
    var season = usual_draw()
    since = checkpoint()
    expect season.close(hut_b, 12, 13) == Impact {}
    season.go_to(10)
    expect season.close(hut_b, 11, 11) == Impact { walking: [1] }
    expect season.outcomes() == [:awarded(0, 0), :waiting, :waiting]
    season.give_up("p")
    expect season.outcomes() == [:declined(0, 0), :waiting, :waiting]
    expect season.news(since) == [[], [], []]
  })
}

test "a party is walking toward tonight's hut, but not toward last night's" with scenarios {
  play(() => {
    var season = usual_draw()
    season.go_to(11)
    expect season.close(hut_a, 1, 31) == Impact {}
    expect season.close(hut_b, 1, 31) == Impact { walking: [1] }
  })
}

test "a hut can be closed before the draw, by a warden, for nights of the season" with scenarios {
  play(() => {
    season = july_with([("p", p_trips())])
    try_closing = Server.closures.close(season.id, [hut_b], closed(11, 11), Seen.of(Impact {}))
    expect signed_in("p").send(try_closing) fails e and e.kind is :forbidden
    outside = "Not all of those nights are in the season."
    for (closure, reason) in [
      (closed(12, 11), "The last night can't come before the first."),
      (Closure { first_night: july(11), last_night: date("2027-08-01") }, outside),
      (Closure { first_night: date("2027-06-30"), last_night: july(1) }, outside),
    ] {
      closing = Server.closures.close(season.id, [hut_b], closure, Seen.of(Impact {}))
      expect season.warden.send(closing) fails e and e.message == reason
    }

    season.warden.send(try_closing)
    lifting =
      Server.closures.lift(season.id, [HutClosure { hut_id: hut_b, closure: closed(11, 11) }])
    expect signed_in("p").send(lifting) fails e and e.kind is :forbidden
    season.draw()
    expect season.outcomes() == [:awarded(1, 0)]
  })
}

test "a closed trip can't be newly entered, but one that's entered can stay" with scenarios {
  play(() => {
    season = july_with([("p", p_trips())])
    season.close(hut_b, 11, 11)
    expect enter(joined("r"), season.id, party_of(2, [b_on(11)])) fails e
      and e.message == "Trip 1: B is closed on night 1."

    (p, entered) = (signed_in("p"), copy season.entry("p").party)
    expect entered.trips == p_trips()
    longer = Party { ..entered, trips: [trip_on(9, [hut_a, hut_a, hut_b])] }
    expect p.send(Server.parties.save(season.id, Edit<Party?>.of(entered, longer))) fails e
      and e.message == "Trip 1: B is closed on night 3."
    renamed = Party { ..entered, name: "Marmots" }
    expect p.send(Server.parties.save(season.id, Edit<Party?>.of(entered, renamed))) == renamed
  })
}

test "a night stays closed until each closure on it is lifted" with scenarios {
  play(() => {
    season = usual_draw()
    for (first, last) in [(11, 12), (9, 11), (11, 12)] { season.close(hut_b, first, last) }
    season.lift(hut_b, 11, 12)
    expect season.outcomes()[2] == :waiting
    season.lift(hut_b, 9, 11)
    expect season.outcomes()[2] == :awarded(0, 0)
  })
}

test "a warden can't take a trip from a party that they weren't shown" with scenarios {
  play(() => {
    season = usual_draw()
    shown = season.warden.send(Server.closures.impact(season.id, [hut_b], closed(11, 11)))
    season.give_up("p")
    closing = Server.closures.close(season.id, [hut_b], closed(11, 11), Seen.of(shown))
    expect season.warden.send(closing) fails e and e.message.contains("Have another look")
    expect season.outcomes() == [:declined(0, 0), :awarded(0, 0), :awarded(0, 0)]
  })
}

test "if a leader declines while a warden closes the hut, nobody ends up going there"
    with scenarios {
  play(() => {
    season = usual_draw()
    tasks.all(
      () => {
        if season.give_up("p") fails _ { season.give_up("p") }
      },
      () => {
        if season.close(hut_b, 11, 11) fails _ { season.close(hut_b, 11, 11) }
      },
    )
    expect season.outcomes()[0] is :declined(_, _)
    expect season.outcomes()[1..] == [:awarded(0, 0), :waiting]
  })
}

test "a new season has the latest one's huts, but not its closures" with scenarios {
  play(() => {
    season = july_with([])
    season.close(hut_b, 11, 11)
    night = date("2028-07-01")
    schedule = Schedule { ..summer(), first_night: night, last_night: night }
    next_id = season.warden.send(Server.seasons.create(schedule))
    huts = season.warden.send(Server.seasons.get(next_id)).huts
    expect huts.map(hut => hut.closures.size) == [0, 0]
  })
}

// If A were closed by itself, P would get B for July 10, and Q would take July 20 ahead of it.
fn before_the_storm() -> July {
  season = july_with([("p", [a_on(10), b_on(10), a_on(20)]), ("q", [a_on(11), a_on(20)])])
  season.draw()
  expect season.outcomes() == [:awarded(0, 0), :awarded(0, 0)]
  season
}

test "huts that are closed together get one offer, and each leader one letter" with scenarios {
  play(() => {
    (season, since) = (before_the_storm(), checkpoint())
    expect close_huts(season.warden, season.id, [hut_a, hut_b], closed(10, 11))
      == Impact { losing: [1, 2] }
    expect season.outcomes() == [:awarded(2, 0), :waiting]
    expect season.news(since) == [[:rerouted], [:displaced]]
  })
}

test "nothing is closed unless the list of huts has some, and each is the season's" with scenarios {
  play(() => {
    season = july_with([])
    cases: List<(List<Int>, Text)> = [
      ([], "Pick at least one hut."),
      ([hut_a, 9], "That hut has been removed."),
    ]
    for (hut_ids, reason) in cases {
      closing = Server.closures.close(season.id, hut_ids, closed(10, 11), Seen.of(Impact {}))
      expect season.warden.send(closing) fails e and e.message == reason
    }

    _ = close_huts(season.warden, season.id, [hut_b, hut_b], closed(10, 11))
    huts = season.warden.send(Server.seasons.get(season.id)).huts
    expect huts.map(hut => hut.closures.size) == [0, 1]
  })
}

test "lifting a closure doesn't give a trip back if its bunks have gone to another" with scenarios {
  play(() => {
    season = july_with([("p", [trip_on(10, [hut_a, hut_b])]), ("q", [a_on(10)])])
    season.draw()
    season.close(hut_b, 11, 11)
    season.lift(hut_b, 11, 11)
    expect season.outcomes() == [:waiting, :awarded(0, 0)]
  })
}

// ## Through the page

test "a warden picks a second hut, is shown both parties, and closes the two"
    with scenarios, test_tabs {
  play(() => {
    season = before_the_storm()
    tab = season.warden.open_tab("/seasons/{season.id}/manage")
    tab.click("Close B")
    tab.type("First closed night", "2027-07-10")
    tab.type("Last closed night", "2027-07-11")
    expect tab.is_visible("Nobody will lose a trip.")
    tab.type("Huts to close", "A")
    tab.click(css("[role=option]", text: "A"))
    expect tab.texts(css(".losing strong")) == ["p", "q"]
    tab.click("Close 2 huts")
    expect season.outcomes() == [:awarded(2, 0), :waiting]
    expect tab.texts(css(".closure span"))
      == ["Closed Jul 10 – Jul 11, 2027", "Closed Jul 10 – Jul 11, 2027"]
  })
}

test "a warden sees who will lose a trip, closes the hut, and lifts the closure"
    with scenarios, test_tabs {
  play(() => {
    season = usual_draw()
    (tab, since) = (season.warden.open_tab("/seasons/{season.id}/manage"), checkpoint())
    tab.click("Close B")
    tab.type("First closed night", "2027-07-12")
    tab.type("Last closed night", "2027-07-11")
    expect tab.is_visible("The last night can't come before the first.")
    expect not tab.is_visible("Close hut")
    tab.type("Last closed night", "2027-07-12")
    expect tab.is_visible("Nobody will lose a trip.")
    tab.type("First closed night", "2027-07-11")
    expect tab.is_visible("1 party will lose its trip")
    expect tab.texts(css(".losing strong")) == ["p"] and tab.count(css(".walking")) == 0
    tab.click("Close hut")
    expect season.outcomes() == [:awarded(1, 0), :awarded(0, 0), :waiting]
    expect season.news(since) == [[:rerouted], [:promoted], []]

    expect tab.texts(css(".closure span")) == ["Closed Jul 11 – Jul 12, 2027"]
    tab.click("Lift B's closure for Jul 11 – Jul 12, 2027")
    tab.click("Lift the ticked closures")
    expect tab.count(css(".closure")) == 0 and season.outcomes()[2] == :awarded(0, 0)
  })
}

test "closures that are lifted together go to the first party that waits for them"
    with scenarios, test_tabs {
  play(() => {
    season = july_with([("p", [trip_on(10, [hut_a, hut_b])]), ("q", [a_on(10)])])
    season.close(hut_a, 10, 11)
    season.close(hut_b, 10, 11)
    season.close(hut_b, 30, 30)
    season.draw()
    tab = season.warden.open_tab("/seasons/{season.id}/manage")
    tab.click("Lift A's closure for Jul 10 – Jul 11, 2027")
    expect tab.has_text(css("dialog"), "Tick all that you mean to lift.")
    tab.click("B, Jul 10 – Jul 11, 2027")
    tab.click("Lift the ticked closures")
    expect season.outcomes() == [:awarded(0, 0), :waiting]
    expect tab.texts(css(".closure span")) == ["Closed Jul 30, 2027"]
  })
}

test "a warden sees who is already walking, and is stopped if the parties change"
    with scenarios, test_tabs {
  play(() => {
    var season = usual_draw()
    season.go_to(10)
    tab = season.warden.open_tab("/seasons/{season.id}/manage")
    tab.click("Close B")
    tab.type("First closed night", "2027-07-11")
    tab.type("Last closed night", "2027-07-11")
    expect tab.is_visible("Nobody will lose a trip.")
    expect tab.is_visible("1 party is already walking there")
    expect tab.texts(css(".walking small"))
      == ["Led by p (p@example.com) · 2 nights from Sat, Jul 10"]

    season.give_up("p")
    wait(5s)
    tab.click("Close hut")
    expect season.outcomes()[2] == :awarded(0, 0) and tab.texts(css(".losing strong")) == ["r"]
    tab.click("Close hut")
    expect season.outcomes()[2] == :waiting
  })
}

test "a leader sees the closures and their closed trips, and can't plan another"
    with scenarios, test_tabs {
  play(() => {
    season = july_with([("p", p_trips())])
    season.close(hut_b, 25, 25)
    season.close(hut_b, 11, 12)
    tab = season.open_tab("p")
    expect tab.texts(css(".closed-huts strong")) == ["B"]
    expect tab.texts(css(".closed-huts small")) == ["Jul 11 – Jul 12, 2027 · Jul 25, 2027"]
    expect tab.texts(css(".trip .warning")) == ["B is closed on Sun, Jul 11."]

    tab.click("Change entry")
    expect tab.texts(css(".trip .warning")) == ["B is closed on Sun, Jul 11."]
    tab.click("Change 1st choice")
    tab.click("Keep trip")
    tab.click("Copy 1st choice")
    expect tab.texts(css("dialog .alert")) == ["B is closed on Mon, Jul 12."]
    expect tab.is_disabled("Keep trip")
  })
}

test "a waiting leader sees that their hut is closed" with scenarios, test_tabs {
  play(() => {
    season = usual_draw()
    season.close(hut_b, 11, 12)
    tab = season.open_tab("r")
    expect tab.is_visible("You're on the waiting list")
    expect tab.texts(css(".trip .badge")) == ["Hut closed"]
    expect tab.texts(css(".trip .warning")) == ["B is closed on Sun, Jul 11."]
  })
}
