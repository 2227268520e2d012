import test_tabs { css }
import server/scenarios { checkpoint }
import ../share/hiking { Bunks }
import ./account { signed_in }
import ./fixtures { a_on, hut_a, hut_b, lake, ridge, summer, three_huts, trip_on }
import ./main { play }
import ./seasons
import ./staged { July, july_with }
import ./steps { open_summer, resize, resize_together }

// S has both huts. P waits for both, and Q, behind it, for A alone.
fn two_waiting() -> July {
  both = trip_on(10, [hut_a, hut_b])
  season = july_with([("s", [both]), ("p", [both]), ("q", [a_on(10)])])
  season.draw()
  season
}

test "bunks that are added at two huts go to the first party that waits for them" with scenarios {
  play(() => {
    season = two_waiting()
    since = checkpoint()
    resize_together(season.warden, season.id, [4, 4])
    expect season.outcomes() == [:awarded(0, 0), :awarded(0, 0), :waiting]
    expect season.news(since) == [[], [:promoted], []]
  })
}

test "a warden is told why to change bunks together, and a refused number saves nothing"
    with scenarios, test_tabs {
  play(() => {
    season = two_waiting()
    tab = season.warden.open_tab("/seasons/{season.id}/manage")
    tab.click("Edit A")
    expect tab.has_text(css("dialog"), "use Change bunks. Added bunks are offered as soon as")
    tab.click("Cancel")
    tab.click("Change bunks")
    expect tab.has_text(css("dialog"), "can lose them to a later party that needs just one.")
    tab.type("Bunks at A", "4")
    tab.type("Bunks at B", "1")
    tab.click("Save")
    expect tab.is_visible("On some nights, more bunks than that have been awarded at B.")
    huts = season.warden.send(Server.seasons.get(season.id)).huts
    expect huts.map(hut => hut.details.bunks) == [2, 2]
    expect season.outcomes() == [:awarded(0, 0), :waiting, :waiting]

    tab.type("Bunks at B", "4")
    tab.click("Save")
    expect tab.texts(css(".huts small")) == ["4 bunks", "4 bunks"]
    expect season.outcomes() == [:awarded(0, 0), :awarded(0, 0), :waiting]
  })
}

test "a list of bunks can't undo a newer change, or name other huts" with scenarios {
  play(() => {
    warden = signed_in("admin")
    id = open_summer(warden)
    seen = bunks_by_hut(three_huts())
    for wrong in [[], seen.reversed(), seen + seen] {
      expect warden.send(Server.huts.set_bunks(id, Edit.of(seen, wrong))) fails e
        and e.message == "Give a number for each of the season's huts."
    }

    resize(warden, id, ridge, 8)
    expect warden.send(Server.huts.set_bunks(id, Edit.of(seen, seen))) fails e
      and e.message.contains("changed")
  })
}

test "two huts can't have the same name" with scenarios {
  play(() => {
    warden = signed_in("admin")
    id = open_summer(warden)
    twin = HutDetails { name: " PASS", bunks: 2 }
    renaming = Server.huts.update(id, lake, Edit.of(three_huts()[0].details, twin))
    expect warden.send(Server.huts.add(id, twin)) fails e and e.message.contains("Another hut")
    expect warden.send(renaming) fails e and e.message.contains("Another hut")
  })
}

test "an old screen can't undo a change to a hut, or reach one that has replaced it"
    with scenarios {
  play(() => {
    warden = signed_in("admin")
    id = open_summer(warden)
    seen = copy three_huts()[2]
    resizing =
      Server.huts.update(id, ridge, Edit.of(seen.details, HutDetails { ..seen.details, bunks: 8 }))
    renamed = HutDetails { ..seen.details, name: "Crest" }
    _ = warden.send(Server.huts.update(id, ridge, Edit.of(seen.details, renamed)))
    expect warden.send(resizing) fails e and e.message.contains("changed")
    expect warden.send(Server.huts.remove(id, Seen.of(seen))) fails e
      and e.message.contains("changed")

    warden.send(Server.huts.remove(id, Seen.of(Hut { id: ridge, details: renamed })))
    warden.send(Server.huts.add(id, seen.details))
    expect warden.send(resizing) fails e and e.message == "That hut has been removed."
  })
}

test "a warden adds, edits and removes huts, and publishes the season" with scenarios, test_tabs {
  play(() => {
    warden = signed_in("admin")
    id = warden.send(Server.seasons.create(summer()))
    tab = warden.open_tab("/seasons/{id}/manage")
    expect tab.is_disabled("Publish")
    for (name, bunks, altitude) in [("Lake", "10", "1800"), ("Pass", "4", ""), ("Barn", "0", "")] {
      tab.type("Hut's name", name)
      tab.type("Bunks", bunks)
      tab.type("Altitude in meters", altitude)
      tab.click("Add hut")
    }

    expect tab.is_visible("Enter from 1 to 999 bunks.")
    expect tab.texts(css(".huts small")) == ["10 bunks · 1,800 m", "4 bunks"]
    expect tab.is_visible("14 bunks a night in all")

    tab.click("Edit Pass")
    tab.type(css("dialog input:not([type])"), "High Pass")
    tab.click("Save")
    tab.click("Remove Lake")
    tab.click("Remove hut")
    expect tab.texts(css(".huts strong")) == ["High Pass"]
    tab.click("Publish")
    expect tab.texts(css(".stage")) == ["Taking entries"]
  })
}
