import test_tabs { css }
import server/scenarios { anonymous, day, wait }
import ./account { joined, signed_in }
import ./fixtures { date, july, summer, three_huts }
import ./huts
import ./main { play }
import ./steps { open_summer }

fn autumn() -> Schedule {
  Schedule {
    ..summer(),
    name: "Autumn",
    first_night: date("2027-08-01"),
    last_night: date("2027-09-30"),
  }
}

test "only a warden adds a season, and a visitor sees none" with scenarios {
  play(() => {
    expect joined("ann").send(Server.seasons.create(summer())) fails e and e.kind is :forbidden
    expect anonymous().send(Server.seasons.list()) fails e and e.kind is :signed_out
  })
}

test "a season's dates have to make sense, and can't share a night with another's" with scenarios {
  play(() => {
    warden = signed_in("admin")
    _ = warden.send(Server.seasons.create(summer()))
    for (schedule, reason) in [
      (Schedule { ..autumn(), last_entry_day: date("2027-02-28") }, "already passed"),
      (Schedule { ..autumn(), last_entry_day: date("2027-08-01") }, "before the first night"),
      (Schedule { ..autumn(), last_night: july(31) }, "can't come before the first"),
      (Schedule { ..autumn(), last_night: date("9999-12-31") }, "longer than a year"),
      (Schedule { ..autumn(), first_night: july(31) }, "already belong to Summer"),
      (
        Schedule { ..autumn(), first_night: date("2027-06-01"), last_night: july(1) },
        "already belong to Summer",
      ),
    ] {
      expect warden.send(Server.seasons.create(schedule)) fails e and e.message.contains(reason)
    }

    _ = warden.send(Server.seasons.create(autumn()))
    expect warden.send(Server.seasons.list()).map(it => it.schedule.name) == ["Autumn", "Summer"]
  })
}

test "leaders see a season once it's published, which takes a hut" with scenarios {
  play(() => {
    (warden, ann) = (signed_in("admin"), joined("ann"))
    id = warden.send(Server.seasons.create(summer()))
    expect warden.send(Server.seasons.publish(id)) fails e and e.message.contains("Add a hut")
    warden.send(Server.huts.add(id, three_huts()[0].details))
    expect ann.send(Server.seasons.list()).is_empty()
    expect ann.send(Server.seasons.get(id)) fails e and e.kind is :not_found
    expect ann.send(Server.seasons.publish(id)) fails e and e.kind is :forbidden
    warden.send(Server.seasons.publish(id))
    expect ann.send(Server.seasons.list()).map(it => it.stage) == [:open]
  })
}

test "entries close when their last day ends in the server's time zone" with scenarios {
  play(() => {
    scenarios.start(["TZ=JST-9"])
    id = open_summer(signed_in("admin"))
    wait(day * 9 + 5h)  // It's now 23:00 on March 10 in Japan.
    expect signed_in("admin").send(Server.seasons.get(id)).stage == :open
    wait(1h)
    expect signed_in("admin").send(Server.seasons.get(id)).stage == :closed
  })
}

test "a new season has the latest one's huts, but isn't published" with scenarios {
  play(() => {
    warden = signed_in("admin")
    _ = open_summer(warden)
    next = warden.send(Server.seasons.get(warden.send(Server.seasons.create(autumn()))))
    expect next.huts == three_huts() and next.stage == :preparing
    warden.send(Server.seasons.delete(Seen.of(next)))
    expect warden.send(Server.seasons.list()).size == 1
  })
}

test "a warden adds a season, after mending its dates" with scenarios, test_tabs {
  play(() => {
    tab = signed_in("admin").open_tab("/")
    tab.click("New season")
    tab.type("Name", "Summer")
    tab.type("First night", "2027-07-01")
    tab.type("Last night", "2027-06-30")
    tab.type("Last day for entries", "2027-03-10")
    tab.click("Add season")
    expect tab.is_visible("The last night can't come before the first.")
    tab.type("Last night", "2027-07-31")
    tab.click("Add season")
    tab.visit("/")
    expect tab.texts(css(".season h2")) == ["Summer"]
    expect tab.has_text(css(".season"), "Jul 1 – Jul 31, 2027")
  })
}

test "a warden changes a season's dates, and then deletes it" with scenarios, test_tabs {
  play(() => {
    warden = signed_in("admin")
    address = "/seasons/{open_summer(warden)}/manage"
    expect joined("ann").open_tab(address).is_visible("You don't have permission to do that.")
    tab = warden.open_tab(address)
    tab.click("Change name or dates")
    tab.type("Last night", "2027-08-15")
    tab.click("Save")
    expect tab.is_visible("Jul 1 – Aug 15, 2027 · 3 huts · Enter by Mar 10, 2027")
    tab.click("Delete season")
    tab.click("Delete")
    expect tab.is_visible("Start by adding a season. You'll enter its huts next.")
  })
}
