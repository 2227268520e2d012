import test_tabs { css }
import server/scenarios { day, wait }
import ../share/hiking { Trip }
import ./account { joined, signed_in }
import ./fixtures { date, july, lake, party_of, pass, ridge, summer, three_huts, trip_on }
import ./huts
import ./main { play }
import ./seasons
import ./steps { enter, open_summer, plan }

fn pair() -> Party { party_of(2, [trip_on(5, [lake, pass])]) }

test "a leader sees and withdraws only their own party" with scenarios {
  play(() => {
    (id, ann, bo) = (open_summer(signed_in("admin")), joined("ann"), joined("bo"))
    enter(ann, id, pair())
    expect bo.send(Server.parties.mine(id)) is none
    bo.send(Server.parties.withdraw(id, Seen.of(pair())))
    expect ann.send(Server.parties.mine(id)) == pair()
    ann.send(Server.parties.withdraw(id, Seen.of(pair())))
    expect ann.send(Server.parties.mine(id)) is none
  })
}

test "an old screen can't enter a second party, or withdraw one that has changed" with scenarios {
  play(() => {
    (id, ann) = (open_summer(signed_in("admin")), joined("ann"))
    trio = Party { ..pair(), size: 3 }
    enter(ann, id, trio)
    expect enter(ann, id, pair()) fails e and e.message.contains("changed")
    expect ann.send(Server.parties.withdraw(id, Seen.of(pair()))) fails e
      and e.message.contains("changed")
    expect ann.send(Server.parties.mine(id)) == trio
  })
}

test "a trip that could never be awarded is refused, with the reason" with scenarios {
  play(() => {
    (id, ann) = (open_summer(signed_in("admin")), joined("ann"))
    outside = "Trip 2: Not all of its nights are in the season."
    for (trip, reason) in [
      (Trip { start: date("2027-06-30"), huts: [lake, lake] }, outside),
      (Trip { start: date("9999-12-31"), huts: [lake, lake] }, outside),
      (trip_on(31, [lake, lake]), outside),
      (trip_on(5, [lake, 9]), "Trip 2: One of its huts has been removed."),
      (trip_on(5, [lake, pass]), "Trip 2: Pass has only 4 bunks."),
      (trip_on(1, [lake]), "Trip 2 is on your list twice."),
    ] {
      expect enter(ann, id, party_of(5, [trip_on(1, [lake]), trip])) fails e and e.message == reason
    }

    enter(ann, id, party_of(4, [trip_on(1, [pass]), trip_on(30, [lake, pass])]))
  })
}

test "nobody enters before a season is published, or after its last day" with scenarios {
  play(() => {
    warden = signed_in("admin")
    id = warden.send(Server.seasons.create(summer()))
    for hut in three_huts() { warden.send(Server.huts.add(id, hut.details)) }
    expect enter(warden, id, pair()) fails e and e.message.contains("hasn't been published")
    warden.send(Server.seasons.publish(id))
    wait(day * 9)
    enter(joined("ann"), id, pair())
    wait(day)
    expect enter(joined("bo"), id, pair()) fails e and e.message.contains("has passed")
  })
}

test "a warden can't take away a hut, a night or a season that a party has asked for"
    with scenarios {
  play(() => {
    warden = signed_in("admin")
    id = open_summer(warden)
    enter(joined("ann"), id, pair())
    var shorter = summer()
    shorter.last_night = july(5)
    expect warden.send(Server.seasons.update(id, Edit.of(summer(), shorter))) fails e
      and e.message.contains("leave out a trip")
    expect warden.send(Server.huts.remove(id, Seen.of(three_huts()[1]))) fails e
      and e.message.contains("can't be removed")
    season = warden.send(Server.seasons.get(id))
    expect warden.send(Server.seasons.delete(Seen.of(season))) fails e
      and e.message.contains("can't be deleted")
  })
}

// ## Through the page

test "a leader plans a trip and a fallback, enters, and withdraws" with scenarios, test_tabs {
  play(() => {
    (id, ann) = (open_summer(signed_in("admin")), joined("ann"))
    tab = ann.open_tab("/")
    tab.click("Summer")
    tab.click("Enter a party")
    tab.type("Party's name", "Marmots")
    tab.type("People, including you", "5")
    tab.click("Save entry")
    expect tab.is_visible("Add from 1 to 5 trips.")

    plan(tab, "2027-07-05", ["Lake", "Ridge", "Pass"])
    expect tab.is_visible("Pass has only 4 bunks.") and tab.is_disabled("Keep trip")
    tab.click("Remove last night")
    tab.click("Keep trip")
    tab.click("Copy 1st choice")
    tab.click("Keep trip")
    tab.click("Copy 1st choice")
    expect tab.is_visible("That trip is already on your list.")
    tab.click("Discard")
    tab.click("Save entry")

    expect tab.is_visible("Marmots · 5 people")
    expect tab.texts(css(".trail span")) == ["Lake", "Ridge", "Lake", "Ridge"]
    expect tab.texts(css(".trail small"))
      == ["Mon, Jul 5", "Tue, Jul 6", "Tue, Jul 6", "Wed, Jul 7"]
    tab.click("Withdraw")
    tab.click("Withdraw party")
    expect tab.is_visible("Enter a party") and ann.send(Server.parties.mine(id)) is none
  })
}

test "a leader ranks, changes and removes trips" with scenarios, test_tabs {
  play(() => {
    (id, ann) = (open_summer(signed_in("admin")), joined("ann"))
    enter(ann, id, party_of(2, [trip_on(5, [lake]), trip_on(6, [pass]), trip_on(7, [ridge])]))
    tab = ann.open_tab("/seasons/{id}/entry")
    tab.press_in(css(".entry > ul > li:first-child > button"), "space")
    for key in ["down", "down", "space"] { tab.press(key) }
    tab.click("Remove 1st choice")
    tab.click("Change 2nd choice")
    tab.click("Sleep at Pass")
    tab.click("Keep trip")
    tab.click("Save entry")
    expect ann.send(Server.parties.mine(id))
      == party_of(2, [trip_on(7, [ridge]), trip_on(5, [lake, pass])])
  })
}

test "an entry that isn't saved yet lasts through a reload, or a look at another screen"
    with scenarios, test_tabs {
  is_reloaded = each(true, false)
  play(() => {
    (id, ann) = (open_summer(signed_in("admin")), joined("ann"))
    tab = ann.open_tab("/seasons/{id}/entry")
    tab.type("Party's name", "Marmots")
    tab.type("People, including you", "2")
    plan(tab, "2027-07-05", ["Lake", "Pass"])
    tab.click("Keep trip")
    if is_reloaded {
      tab.reload()
    } else {
      tab.click("Seasons")
      tab.back()
    }

    expect tab.texts(css(".trail span")) == ["Lake", "Pass"]
    tab.click("Save entry")
    expect ann.send(Server.parties.mine(id)) == pair()
  })
}

test "changes to an entry are kept until they're canceled or saved" with scenarios, test_tabs {
  play(() => {
    (id, ann) = (open_summer(signed_in("admin")), joined("ann"))
    enter(ann, id, party_of(2, [trip_on(5, [lake]), trip_on(6, [pass])]))
    tab = ann.open_tab("/seasons/{id}/entry")
    tab.click("Remove 1st choice")
    tab.reload()
    expect tab.texts(css(".trail span")) == ["Pass"]
    tab.click("Cancel")
    tab.click("Change entry")
    expect tab.texts(css(".trail span")) == ["Lake", "Pass"]

    tab.click("Remove 2nd choice")
    tab.click("Save entry")
    tab.click("Withdraw")
    tab.click("Withdraw party")
    tab.click("Enter a party")
    expect tab.value("Party's name") == "" and tab.count(css(".trail")) == 0
  })
}

test "a leader's screen follows the season until its entries close" with scenarios, test_tabs {
  play(() => {
    (warden, ann) = (signed_in("admin"), joined("ann"))
    id = open_summer(warden)
    tab = ann.open_tab("/seasons/{id}")
    expect tab.texts(css(".hut-cards p"))
      == ["10 bunks · 1,800 m", "4 bunks · 2,600 m", "6 bunks · 2,200 m"]

    for leader in [ann, joined("bo")] { enter(leader, id, pair()) }
    var shrunk = copy three_huts()[1].details
    shrunk.bunks = 1
    _ = warden.send(Server.huts.update(id, pass, Edit.of(three_huts()[1].details, shrunk)))
    tab.reload()
    expect tab.is_visible("This trip can't be awarded. Pass has only 1 bunk.")
    expect tab.is_visible("Change entry")
    tab.close()

    wait(day * 10)
    late = signed_in("ann").open_tab("/seasons/{id}")
    expect late.is_visible("2 parties have entered. The wardens will draw the order next.")
    expect not late.is_visible("Change entry")
    late.visit("/seasons/{id}/entry")
    expect late.is_visible("This season isn't taking entries.")
  })
}
