// What a leader can tell of other parties after the draw. Each scene is played in two worlds that
// differ only in Ann's party, and fails if any route then sends an outsider something different.
import calls { Edit }
import server/scenarios { TestClient, anonymous }
import server/two_worlds
import ../share/hiking { Bunks, Party, PartySize }
import ./account { joined, signed_in }
import ./fixtures { lake, party_of, pass, ridge, trip_between, trip_on }
import ./main { play }
import ./parties
import ./prying { growing, pry }
import ./seasons
import ./steps { draw_order, enter, give_up_seeing, open_summer, resize, standing }

test "a waiting leader can't tell which night is full, who fills it or by how much" with scenarios {
  set_time_limit(5m)
  two_worlds.run(
    play,
    worlds => {
      (warden, ann, bo) = (signed_in("admin"), joined("ann"), joined("bo"))
      id = open_summer(warden)
      marmots = Edit<Party?>.of(none, party_of(2, [trip_on(5, [lake, pass])]))
      goats = Edit<Party?>.of(
        none,
        party_of(3, [trip_on(7, [pass, lake]), trip_on(9, [ridge])], name: "Goats"),
      )
      _ = worlds.secretly_either(
        owner: ann,
        outsiders: [copy bo, anonymous()],
        () => ann.post_call(Server.parties.save(id, marmots)),
        () => ann.post_call(Server.parties.save(id, goats)),
      )
      enter(bo, id, party_of(4, [trip_on(5, [lake, pass, pass, ridge])], name: "Owls"))
      draw_with_small_pass(warden, id, 3)
      expect standing(bo, id).outcome is :waiting
      pry([copy bo, anonymous()], id)
      expect give_up_seeing(bo, id, :awarded(0, 0)) fails e and e.message.contains("changed")
    },
    except: [growing],
  )
}

// Whatever the order, a party that's larger than this has to wait.
fn draw_with_small_pass(warden: TestClient, season_id: Str, bunks: Bunks) {
  resize(warden, season_id, pass, bunks)
  draw_order(warden, season_id)
  resize(warden, season_id, pass, 4)
}

test "a leader who declines can't tell whether a party ahead was waiting for those bunks"
    with scenarios {
  set_time_limit(5m)
  two_worlds.run(play, worlds => {
    (warden, bo, ann, cy) = (signed_in("admin"), joined("bo"), joined("ann"), joined("cy"))
    id = open_summer(warden)
    wishes = [5, 9].map(day => Edit<Party?>.of(none, party_of(3, [trip_on(day, [pass])])))
    _ = worlds.secretly_either(
      owner: ann,
      outsiders: [copy bo, copy cy],
      () => ann.post_call(Server.parties.save(id, wishes[0])),
      () => ann.post_call(Server.parties.save(id, wishes[1])),
    )
    enter(bo, id, party_of(2, [trip_on(5, [pass])], name: "Owls"))
    enter(cy, id, party_of(2, [trip_on(9, [pass])], name: "Goats"))
    draw_with_small_pass(warden, id, 2)

    // A scene's draw is the same on every run. If a change to it puts Ann last, join in another
    // order.
    expect standing(ann, id).position < 3 and standing(ann, id).outcome is :waiting
    (last, freed_day) = if standing(bo, id).position == 3 { (copy bo, 5) } else { (copy cy, 9) }
    give_up_seeing(last, id, :awarded(0, 0))
    is_wanted = ann.send(Server.parties.mine(id))?.trips == some([trip_on(freed_day, [pass])])
    expect standing(ann, id).outcome == if is_wanted { :awarded(0, 0) } else { :waiting }
    pry([bo, cy], id)
  })
}

test "changing trips or entering late doesn't show who fills the nights that didn't fit"
    with scenarios {
  set_time_limit(5m)
  two_worlds.run(
    play,
    worlds => {
      (warden, ann, bo, cy) = (signed_in("admin"), joined("ann"), joined("bo"), joined("cy"))
      id = open_summer(warden)
      marmots = Edit<Party?>.of(none, party_of(2, [trip_on(5, [pass, pass])]))
      goats = Edit<Party?>.of(none, party_of(3, [trip_between(6, 9, [pass, lake])], name: "Goats"))
      _ = worlds.secretly_either(
        owner: ann,
        outsiders: [copy bo, copy cy],
        () => ann.post_call(Server.parties.save(id, marmots)),
        () => ann.post_call(Server.parties.save(id, goats)),
      )
      owls = party_of(4, [trip_on(6, [pass])], name: "Owls")
      enter(bo, id, owls)
      draw_with_small_pass(warden, id, 3)
      warden.send(Server.seasons.set_late_entries(id, true))

      wider = Party { ..owls, trips: [trip_between(5, 6, [pass, pass])] }
      _ = bo.send(Server.parties.change_trips(id, Edit<Party?>.of(owls, wider)))
      late = party_of(4, [trip_between(5, 9, [pass, pass])], name: "Hares")
      _ = cy.send(Server.parties.enter_late(id, Edit<Party?>.of(none, late)))
      expect standing(bo, id).outcome is :waiting and standing(cy, id).outcome == :awarded(0, 2)
      pry([bo, cy], id)
    },
    except: [growing],
  )
}

test "a leader whose party can't grow isn't told which night is full, or who fills it"
    with scenarios {
  set_time_limit(5m)
  two_worlds.run(play, worlds => {
    (warden, ann, bo) = (signed_in("admin"), joined("ann"), joined("bo"))
    id = open_summer(warden)

    // Either way, the fullest of Bo's nights has one bunk to spare.
    marmots = Edit<Party?>.of(none, party_of(1, [trip_on(5, [pass])]))
    goats = Edit<Party?>.of(none, party_of(3, [trip_on(6, [ridge, lake])], name: "Goats"))
    _ = worlds.secretly_either(
      owner: ann,
      outsiders: [copy bo, anonymous()],
      () => ann.post_call(Server.parties.save(id, marmots)),
      () => ann.post_call(Server.parties.save(id, goats)),
    )
    enter(bo, id, party_of(2, [trip_on(5, [pass, ridge])], name: "Owls"))
    draw_order(warden, id)
    expect bo.send(Server.parties.change_size(id, Edit<PartySize>.of(2, 4))) fails e
      and e.message.contains("doesn't have room")
    expect bo.send(Server.parties.change_size(id, Edit<PartySize>.of(2, 3))) == 3
    pry([bo, anonymous()], id)
  })
}
