import test_tabs { css }
import server/scenarios { TestClient, checkpoint }
import ../share/hiking { Bunks, find_hut }
import ./account { signed_in }
import ./fixtures { lake, ridge, summer, three_huts, trip_on }
import ./main { play, play_staged }
import ./seasons { open_summer }
import ./staged { July, hut_a, hut_b, july_with }

pub fn resize(warden: TestClient, season_id: Str, hut_id: Int, bunks: Bunks) {
  season = warden.send(Server.seasons.get(season_id))
  details = find_hut(season.huts, hut_id) else panic("there's no such hut")
  change = Edit.of(details, HutDetails { ..details, bunks })
  _ = warden.send(Server.huts.update(season_id, hut_id, change))
}

// Sets the bunks of the season's first huts.
pub fn resize_together(warden: TestClient, season_id: Str, bunks: [Bunks]) {
  for at, count in bunks { resize(warden, season_id, at + 1, count) }
}

// S has both huts. P waits for both, and Q, behind it, for A alone.
fn two_waiting() -> July {
  both = trip_on(10, [hut_a, hut_b])
  season = july_with([("s", [both]), ("p", [both]), ("q", [trip_on(10, [hut_a])])])
  season.draw()
  season
}

test "bunks that are added at two huts go to the first party that waits for them" with scenarios {
  play_staged(() => {
    season = two_waiting()
    since = checkpoint()
    resize_together(season.warden, season.id, [4, 4])
    expect season.outcomes() == [:awarded(0), :awarded(0), :waiting]
    expect season.news(since) == [[], [:promoted], []]
  })
}

test "two huts can't have the same name" with scenarios {
  play(() => {
    warden = signed_in("admin")
    id = open_summer(warden)
    twin = HutDetails { name: " PASS", bunks: 2 }
    renaming = Server.huts.update(id, lake, Edit.of(three_huts()[0].details, twin))
    expect warden.send(Server.huts.add(id, twin)) fails e and e.message.contains("Another hut")
    expect warden.send(renaming) fails e and e.message.contains("Another hut")
  })
}

test "an old screen can't undo a change to a hut, or reach one that has replaced it"
    with scenarios {
  play(() => {
    warden = signed_in("admin")
    id = open_summer(warden)
    seen = copy three_huts()[2]
    resizing =
      Server.huts.update(id, ridge, Edit.of(seen.details, HutDetails { ..seen.details, bunks: 8 }))
    renamed = HutDetails { ..seen.details, name: "Crest" }
    _ = warden.send(Server.huts.update(id, ridge, Edit.of(seen.details, renamed)))
    expect warden.send(resizing) fails e and e.message.contains("changed")
    expect warden.send(Server.huts.remove(id, Seen.of(seen))) fails e
      and e.message.contains("changed")

    warden.send(Server.huts.remove(id, Seen.of(Hut { id: ridge, details: renamed })))
    warden.send(Server.huts.add(id, seen.details))
    expect warden.send(resizing) fails e and e.message == "That hut has been removed."
  })
}

test "a warden adds, edits and removes huts, and publishes the season" with scenarios, test_tabs {
  play(() => {
    warden = signed_in("admin")
    id = warden.send(Server.seasons.create(summer()))
    tab = warden.open_tab("/seasons/{id}/manage")
    expect tab.is_disabled("Publish")
    for (name, bunks, altitude) in [("Lake", "10", "1800"), ("Pass", "4", ""), ("Barn", "0", "")] {
      tab.type("Hut's name", name)
      tab.type("Bunks", bunks)
      tab.type("Altitude in meters", altitude)
      tab.click("Add hut")
    }

    expect tab.is_visible("Enter from 1 to 999 bunks.")
    expect tab.texts(css(".huts small")) == ["10 bunks · 1,800 m", "4 bunks"]
    expect tab.is_visible("14 bunks a night in all")

    tab.click("Edit Pass")
    tab.type(css("dialog input:not([type])"), "High Pass")
    tab.click("Save")
    tab.click("Remove Lake")
    tab.click("Remove hut")
    expect tab.texts(css(".huts strong")) == ["High Pass"]
    tab.click("Publish")
    expect tab.texts(css(".stage")) == ["Taking entries"]
  })
}
