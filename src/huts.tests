import server/scenarios
import ./account { signed_in }
import ./fixtures { lake, ridge, three_huts }
import ./main { play }
import ./seasons { open_summer }

test "two huts can't have the same name" with scenarios {
  play(() => {
    warden = signed_in("admin")
    id = open_summer(warden)
    twin = HutDetails { name: " PASS", bunks: 2 }
    renaming = Server.huts.update(id, lake, Edit.of(three_huts()[0].details, twin))
    expect warden.send(Server.huts.add(id, twin)) fails e and e.message.contains("Another hut")
    expect warden.send(renaming) fails e and e.message.contains("Another hut")
  })
}

test "an old screen can't undo a change to a hut, or reach one that has replaced it"
    with scenarios {
  play(() => {
    warden = signed_in("admin")
    id = open_summer(warden)
    seen = copy three_huts()[2]
    resizing =
      Server.huts.update(id, ridge, Edit.of(seen.details, HutDetails { ..seen.details, bunks: 8 }))
    renamed = HutDetails { ..seen.details, name: "Crest" }
    _ = warden.send(Server.huts.update(id, ridge, Edit.of(seen.details, renamed)))
    expect warden.send(resizing) fails e and e.message.contains("changed")
    expect warden.send(Server.huts.remove(id, Seen.of(seen))) fails e
      and e.message.contains("changed")

    warden.send(Server.huts.remove(id, Seen.of(Hut { id: ridge, details: renamed })))
    warden.send(Server.huts.add(id, seen.details))
    expect warden.send(resizing) fails e and e.message == "That hut has been removed."
  })
}
