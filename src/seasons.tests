import test_tabs { css }
import server/scenarios { anonymous }
import ./account { joined, signed_in }
import ./fixtures { date, july, summer }
import ./main { play }

fn autumn() -> Schedule {
  Schedule {
    ..summer(),
    name: "Autumn",
    first_night: date("2027-08-01"),
    last_night: date("2027-09-30"),
  }
}

test "only a warden adds a season, and a visitor sees none" with scenarios {
  play(() => {
    expect joined("ann").send(Server.seasons.create(summer())) fails e and e.kind is :forbidden
    expect anonymous().send(Server.seasons.list()) fails e and e.kind is :signed_out
  })
}

test "a season's dates have to make sense, and can't share a night with another's" with scenarios {
  play(() => {
    warden = signed_in("admin")
    _ = warden.send(Server.seasons.create(summer()))
    for (schedule, reason) in [
      (Schedule { ..autumn(), last_entry_day: date("2027-02-28") }, "already passed"),
      (Schedule { ..autumn(), last_entry_day: date("2027-08-01") }, "before the first night"),
      (Schedule { ..autumn(), last_night: july(31) }, "can't come before the first"),
      (Schedule { ..autumn(), last_night: date("9999-12-31") }, "longer than a year"),
      (Schedule { ..autumn(), first_night: july(31) }, "already belong to Summer"),
      (
        Schedule { ..autumn(), first_night: date("2027-06-01"), last_night: july(1) },
        "already belong to Summer",
      ),
    ] {
      expect warden.send(Server.seasons.create(schedule)) fails e and e.message.contains(reason)
    }

    _ = warden.send(Server.seasons.create(autumn()))
    expect warden.send(Server.seasons.list()).map(it => it.schedule.name) == ["Autumn", "Summer"]
  })
}

test "a warden adds a season, after mending its dates" with scenarios, test_tabs {
  play(() => {
    tab = signed_in("admin").open_tab("/")
    tab.click("New season")
    tab.type("Name", "Summer")
    tab.type("First night", "2027-07-01")
    tab.type("Last night", "2027-06-30")
    tab.type("Last day for entries", "2027-03-10")
    tab.click("Add season")
    expect tab.is_visible("The last night can't come before the first.")
    tab.type("Last night", "2027-07-31")
    tab.click("Add season")
    tab.visit("/")
    expect tab.texts(css(".season h2")) == ["Summer"]
    expect tab.has_text(css(".season"), "Jul 1 – Jul 31, 2027")
  })
}
