// Parties that enter after the draw.
import tasks
import test_tabs { becomes_true, css }
import server/scenarios { checkpoint, kill, start }
import ../share/calendar { Schedule }
import ./account { joined, signed_in }
import ./fixtures { a_on, b_on, date, hut_a, hut_b, party_of, summer, trip_between }
import ./inbox { details, details_for, news_for }
import ./main { play }
import ./seasons
import ./staged { July, july_with }
import ./steps { enter, plan }

// P wins A on July 10, and Q waits for it. The `latecomers` have accounts, but haven't entered.
fn two_rivals(latecomers: [Str]) -> July {
  season = july_with([("p", [a_on(10)]), ("q", [a_on(10)])])
  season.draw()
  for name in latecomers { _ = joined(name) }
  season
}

const shut = "Late entries are shut."
const once_only = "You've already entered a party in this season."

test "late parties join the back while a warden lets them, and are then like any other"
    with scenarios {
  play(() => {
    (season, since) = (two_rivals(["s", "t", "u"]), checkpoint())
    expect signed_in("s").send(Server.seasons.set_late_entries(season.id, true)) fails e
      and e.kind is :forbidden
    expect season.enter_late("s", [a_on(10)]) fails e and e.message == shut
    season.set_late_entries(true)
    season.enter_late("s", [a_on(10)])
    season.enter_late("t", [b_on(10)])
    (s, t) = (season.standing("s"), season.standing("t"))
    expect s.outcome is :waiting and s.position == 3 and s.waiting_ahead == 1
    expect t.outcome == :awarded(0, 0) and t.position == 4
    expect ["p", "q", "s", "t"].map(name => news_for(name, since))
      == [[], [], [:waits_late], [:won_late]]
    expect details_for("t", since) == details("Saturday 10", "B")

    season.give_up("p")
    expect season.outcomes() == [:declined(0, 0), :awarded(0, 0), :waiting, :awarded(0, 0)]
    expect season.enter_late("p", [a_on(20)]) fails e and e.message == once_only

    season.set_late_entries(false)
    expect season.enter_late("u", [a_on(20)]) fails e and e.message == shut
    season.change_trips("s", [a_on(20)])
    kill()
    start([])
    expect season.outcomes()[2] == :awarded(0, 0)
    expect season.entries().map(it => (copy it.leader, it.is_late))
      == [("p", false), ("q", false), ("s", true), ("t", true)]
  })
}

test "late entries can't open before the draw, or be made by the usual form" with scenarios {
  play(() => {
    (season, s) = (july_with([("p", [a_on(10)])]), joined("s"))
    expect season.set_late_entries(true) fails e
      and e.message == "Late entries come after the draw."
    expect season.enter_late("s", [b_on(10)]) fails e and e.message == shut
    season.draw()
    season.set_late_entries(true)
    expect enter(s, season.id, party_of(2, [b_on(10)])) fails e
      and e.message == "The order has been drawn, so entries are closed."
  })
}

test "a late entry follows the rules for entering trips" with scenarios {
  play(() => {
    var season = two_rivals(["s"])
    season.set_late_entries(true)
    season.go_to(12)
    season.close(hut_b, 13, 13)
    for (trip, reason) in [
      (b_on(12), "Trip 1: It has to start tomorrow or later."),
      (b_on(13), "Trip 1: B is closed on night 1."),
      (trip_between(29, 31, [hut_a, hut_a]), "Trip 1: Not all of its nights are in the season."),
    ] {
      expect season.enter_late("s", [trip]) fails e and e.message == reason
    }

    season.enter_late("s", [trip_between(11, 15, [hut_b])])
    expect season.outcomes() == [:awarded(0, 0), :waiting, :awarded(0, 3)]
  })
}

test "a late party's mailbox is checked, and a removed party's leader can't enter again"
    with scenarios {
  play(() => {
    season = two_rivals(["q+1"])
    season.set_late_entries(true)
    season.enter_late("q+1", [b_on(10)])
    expect season.entries().map(it => it.shares_mailbox) == [false, true, true]
    season.set_disabled("q+1", true)
    season.remove("q+1")
    season.set_disabled("q+1", false)
    for name in ["q", "q+1"] {
      expect season.enter_late(name, [b_on(10)]) fails e and e.message == once_only
    }
  })
}

test "leaders who enter late at once get a place each, and the first gets the last bunks"
    with scenarios {
  play(() => {
    season = two_rivals(["s", "t"])
    season.set_late_entries(true)
    refused = tasks.map(["s", "t", "s"], name => season.enter_late(name, [b_on(10)]) fails _)
    expect refused.count(it => it) == 1
    expect season.outcomes() == [:awarded(0, 0), :waiting, :awarded(0, 0), :waiting]
    expect season.entries().map(it => copy it.leader).sorted() == ["p", "q", "s", "t"]
  })
}

test "a new season's late entries are shut, though the latest one's are open" with scenarios {
  play(() => {
    (season, night) = (two_rivals([]), date("2028-07-01"))
    season.set_late_entries(true)
    schedule = Schedule { ..summer(), first_night: night, last_night: night }
    next_id = season.warden.send(Server.seasons.create(schedule))
    expect not season.warden.send(Server.seasons.get(next_id)).takes_late_entries
  })
}

// ## Through the page

test "a warden opens late entries, a leader is told that they join the back, and they're marked"
    with scenarios, test_tabs {
  play(() => {
    season = two_rivals(["q+1"])
    tab = signed_in("q+1").open_tab("/seasons/{season.id}/late")
    expect tab.is_visible("This season isn't taking late entries.")
    tab.click("Back to the season")
    expect not tab.is_visible("Enter late")

    desk = season.warden.open_tab("/seasons/{season.id}/manage")
    desk.click("Open late entries")
    expect becomes_true(10s, () => tab.is_visible("Enter late"))
    expect tab.texts(css(".stage")) == ["Taking late entries"]
    tab.click("Enter late")
    expect tab.has_text(css(".alert"), "your party joins the back, behind 2 parties.")
    tab.type("Party's name", "Owls")
    tab.type("People, including you", "2")
    plan(tab, "2027-07-10", ["A"])
    tab.click("Keep trip")
    tab.click("Join the back")
    expect tab.is_visible("You're on the waiting list")
    expect tab.texts(css(".stats dd")) == ["2 people", "3 of 3", "1 party"]
    tab.visit("/seasons/{season.id}/late")
    expect tab.is_visible(once_only)

    desk.click("Shut late entries")
    expect desk.texts(css(".stage")) == ["Drawn"] and desk.is_visible("Open late entries")
    desk.click("Parties")
    expect desk.texts(css("tbody td:nth-child(5)")) == ["", "Same mailbox", "Late, same mailbox"]
  })
}

test "a leader who is still typing when late entries are shut is refused"
    with scenarios, test_tabs {
  play(() => {
    season = two_rivals(["s"])
    season.set_late_entries(true)
    tab = signed_in("s").open_tab("/seasons/{season.id}/late")
    tab.type("Party's name", "Owls")
    tab.type("People, including you", "2")
    plan(tab, "2027-07-10", ["B"])
    tab.click("Keep trip")
    season.set_late_entries(false)
    tab.click("Join the back")
    expect tab.is_visible(shut) and season.entries().size == 2
  })
}
