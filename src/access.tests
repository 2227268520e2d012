import calls { Edit, Seen }
import server/access_test { Customer }
import server/scenarios { TestClient, anonymous }
import server/two_worlds
import ../share/calendar { Schedule }
import ../share/hiking { Closure, Party, PartySize, Trip }
import ./account { joined, signed_in }
import ./fixtures { date, lake, party_of, pass, ridge, summer, three_huts, trip_on }
import ./lottery { Terms }
import ./main { play }
import ./parties
import ./people { invited }
import ./prying { growing, pry }
import ./results { Stake }
import ./seasons
import ./steps { close_huts, draw_order, enter, open_summer }

// This fails if a leader can see or change what's another's, or use what's only for wardens. It
// finds each export by itself.
test "each route keeps users apart" with scenarios {
  set_time_limit(5m)
  access_test.run(play_with_summer, set_up_users, [
    :shared("/_calls/account/join"),
    :shared("/_calls/reset/*"),
    :shared("/_calls/seasons/list"),
    :shared("/_calls/seasons/get"),
    :shared_input("/_calls/parties/*", "season_id"),
    :shared_input("/_calls/results/*", "season_id"),
  ])
}

// The test above lets a `:shared` route send anything. This one plays a scene twice, changing only
// a secret, and fails if any route then sends an outsider something different.
test "only wardens can tell what a leader's email address is" with scenarios {
  set_time_limit(5m)
  two_worlds.run(play, worlds => {
    (admin, (bo, _)) = (signed_in("admin"), invited("bo"))
    id = open_summer(admin)
    enter(bo, id, party_of(2, [trip_on(5, [lake])]))
    _ = worlds.secretly_either(
      owner: admin,
      outsiders: [copy bo, anonymous()],
      () => admin.post_call(Server.people.invite("Ann", "ann@example.com", :leader)),
      () => admin.post_call(Server.people.invite("Ann", "amy@example.com", :leader)),
    )
    pry([bo, anonymous()], id)
  })
}

test "a leader can't tell what another party asked for, or what it won" with scenarios {
  set_time_limit(5m)
  is_drawn = each(false, true)
  two_worlds.run(
    play,
    worlds => {
      (warden, ann, bo) = (signed_in("admin"), joined("ann"), joined("bo"))
      id = open_summer(warden)
      marmots = Edit<Party?>.of(none, party_of(2, [trip_on(5, [lake, pass])]))
      goats = Edit<Party?>.of(none, party_of(5, [trip_on(9, [ridge])], name: "Goats"))
      _ = worlds.secretly_either(
        owner: ann,
        outsiders: [copy bo, anonymous()],
        () => ann.post_call(Server.parties.save(id, marmots)),
        () => ann.post_call(Server.parties.save(id, goats)),
      )
      enter(bo, id, party_of(2, [trip_on(5, [lake, pass])], name: "Owls"))
      if is_drawn { draw_order(warden, id) }
      pry([bo, anonymous()], id)
    },
    except: if is_drawn { [growing] } else { [] },
  )
}

// Publishes a season of one night, and returns its id and its schedule.
fn later_season(warden: TestClient) -> (Text, Schedule) {
  night = date("{2027 + warden.send(Server.seasons.list()).size}-07-01")
  schedule = Schedule { ..summer(), first_night: night, last_night: night }
  id = warden.send(Server.seasons.create(schedule))
  warden.send(Server.seasons.publish(id))
  (id, schedule)
}

fn party_at(hut_id: Int, schedule: Schedule, name: Str) -> Party {
  party_of(2, [Trip { start: schedule.first_night, huts: [hut_id] }], name: name)
}

fn win_and_decline(leader: TestClient, warden: TestClient, name: Str) {
  (id, schedule) = later_season(warden)
  party = party_at(lake, schedule, name)
  enter(leader, id, party)
  warden.send(Server.lottery.draw(id, Seen.of(Terms { schedule, huts: three_huts() })))
  won = Stake { outcome: :awarded(0, 0), walk: party.trips[0].walk(0) }
  leader.send(Server.results.give_up(id, Seen.of(won)))
}

// The leader waits at first, since the only hut that they asked for is closed.
fn change_trips_while_waiting(leader: TestClient, warden: TestClient, name: Str) {
  (id, schedule) = later_season(warden)
  enter(leader, id, party_at(lake, schedule, name))
  var huts = three_huts()
  huts[0].closures = [
    Closure { first_night: schedule.first_night, last_night: schedule.last_night },
  ]
  _ = close_huts(warden, id, [lake], huts[0].closures[0])
  warden.send(Server.lottery.draw(id, Seen.of(Terms { schedule, huts })))
  change = Edit<Party?>.of(party_at(lake, schedule, name), party_at(pass, schedule, name))
  _ = leader.send(Server.parties.change_trips(id, change))
}

fn enter_late_and_grow(leader: TestClient, warden: TestClient, name: Str) {
  (id, schedule) = later_season(warden)
  enter(joined("early-{name}"), id, party_at(lake, schedule, "Early"))
  warden.send(Server.lottery.draw(id, Seen.of(Terms { schedule, huts: three_huts() })))
  warden.send(Server.seasons.set_late_entries(id, true))
  _ = leader.send(
    Server.parties.enter_late(id, Edit<Party?>.of(none, party_at(lake, schedule, name)))
  )
  _ = leader.send(Server.parties.change_size(id, Edit<PartySize>.of(2, 3)))
}

fn play_with_summer(scene: fn()) {
  play(() => {
    _ = open_summer(signed_in("admin"))
    scene()
  })
}

// List what a lower role may use after `except`, so that a route that's added later is refused too.
const only_for_admins = """
  /_calls/people/* except /_calls/people/list /_calls/people/invite /_calls/people/withdraw
  /_calls/people/set_disabled
  """

// This is called for each of two users, on one server. If the test can't make an export work, it
// prints a line to add here, and a release waits for that.
fn set_up_users(name: Str) -> Customer {
  (user, signed_out, admin) = (joined(name), joined("old-{name}"), signed_in("admin"))
  expect signed_out.post("/_calls/sign_out", "").status() == 204
  ((clerk, _), (leaver, leaver_id)) =
    (invited("clerk-{name}", :warden), invited("left-{name}", :warden))
  win_and_decline(user, admin, name)
  change_trips_while_waiting(user, admin, name)
  enter_late_and_grow(user, admin, name)
  admin.send(Server.people.invite("new-{name}", "new-{name}@example.com", :leader))
  season_id = copy user.send(Server.seasons.list()).reversed()[0].id
  enter(user, season_id, party_of(2, [trip_on(5, [lake, pass]), trip_on(6, [lake])], name: name))
  Customer {
    people: [user],
    staff: [copy admin, copy clerk],  // They may see every user's data.
    staff_only: [
      "/_calls/people/*", "/_calls/huts/*", "/_calls/nights/*", "/_calls/roster/*",
      "/_calls/closures/*", "/_calls/lottery/*", "/_calls/seasons/managed",
      "/_calls/seasons/create", "/_calls/seasons/update", "/_calls/seasons/publish",
      "/_calls/seasons/delete", "/_calls/seasons/set_late_entries",
    ],
    refused: [(signed_out, "/_calls/account/my_name"), (clerk, only_for_admins)],
    leavers: [(leaver, admin.new_call(Server.people.set_disabled(leaver_id, true)))],
  }
}
