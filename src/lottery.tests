import tasks
import test_tabs { becomes_true, css }
import server/scenarios { kill, start }
import ../share/hiking { HutDetails, Party, Trip }
import ./account { joined, signed_in }
import ./fixtures { date, lake, party_of, pass, summer, summer_terms, three_huts, trip_on }
import ./huts
import ./main { play }
import ./parties
import ./people { invited }
import ./results
import ./seasons
import ./steps { draw_order, enter, open_summer }

fn trio() -> Party { party_of(3, [trip_on(5, [lake, pass])]) }

test "a draw takes a warden, a party, and the huts that the warden saw" with scenarios {
  play(() => {
    (warden, ann) = (signed_in("admin"), joined("ann"))
    id = open_summer(warden)
    expect draw_order(warden, id) fails e and e.message == "No party has entered yet."
    enter(ann, id, trio())
    expect draw_order(ann, id) fails e and e.kind is :forbidden
    warden.send(Server.huts.remove(id, Seen.of(three_huts()[2])))
    expect warden.send(Server.lottery.draw(id, summer_terms())) fails e
      and e.message.contains("changed")
  })
}

test "the order is drawn once, though two wardens try at once, and again after a restart"
    with scenarios {
  play(() => {
    wardens = [signed_in("admin"), invited("wu", :warden).0]
    id = open_summer(wardens[0])
    enter(joined("ann"), id, trio())
    drawing = Server.lottery.draw(id, summer_terms())
    refused = tasks.map(wardens, warden => warden.send(drawing) fails _)
    expect refused.count(it => it) == 1
    kill()
    start([])
    expect draw_order(wardens[0], id) fails e and e.message.contains("can't be drawn again")
  })
}

test "the same leader doesn't come first in every season" with scenarios {
  play(() => {
    (warden, leaders) = (signed_in("admin"), [joined("ann"), joined("bo")])
    _ = open_summer(warden)
    var positions = Set<Int>()
    for year in 2028..2058 {
      night = date("{year}-07-01")
      schedule = Schedule { ..summer(), first_night: night, last_night: night }
      id = warden.send(Server.seasons.create(schedule))
      warden.send(Server.seasons.publish(id))
      for leader in leaders {
        enter(leader, id, party_of(2, [Trip { start: night, huts: [lake] }]))
      }

      warden.send(Server.lottery.draw(id, Seen.of(Terms { schedule, huts: three_huts() })))
      positions.add(
        leaders[0].send(Server.results.mine(id))?.position else panic("Ann has a place")
      )
    }

    expect positions.size == 2
  })
}

test "the draw fixes the entries, the dates and the list of huts" with scenarios {
  play(() => {
    (warden, ann) = (signed_in("admin"), joined("ann"))
    id = open_summer(warden)
    enter(ann, id, trio())
    draw_order(warden, id)
    drawn = "The order has been drawn"
    growing = calls.Edit<Party?>.of(trio(), Party { ..trio(), size: 4 })
    renaming = calls.Edit.of(summer(), Schedule { ..summer(), name: "July" })
    barn = HutDetails { name: "Barn", bunks: 2 }
    expect enter(joined("bo"), id, trio()) fails e and e.message.contains(drawn)
    expect ann.send(Server.parties.save(id, growing)) fails e and e.message.contains(drawn)
    expect ann.send(Server.parties.withdraw(id, Seen.of(trio()))) fails e
      and e.message.contains(drawn)
    expect warden.send(Server.seasons.update(id, renaming)) fails e and e.message.contains(drawn)
    expect warden.send(Server.huts.add(id, barn)) fails e and e.message.contains(drawn)
    expect warden.send(Server.huts.remove(id, Seen.of(three_huts()[2]))) fails e
      and e.message.contains(drawn)
  })
}

test "a warden draws from the page, and is warned that it's early" with scenarios, test_tabs {
  play(() => {
    warden = signed_in("admin")
    id = open_summer(warden)
    tab = warden.open_tab("/seasons/{id}/manage")
    expect tab.is_disabled("Draw the order")
    enter(joined("ann"), id, trio())
    expect becomes_true(10s, () => not tab.is_disabled("Draw the order"))
    tab.click("Draw the order")
    expect tab.has_text(css("dialog"), "they can enter through Mar 10, 2027")
    tab.click("Draw now")
    expect tab.is_visible("The order is drawn") and not tab.is_visible("Draw the order")
  })
}
