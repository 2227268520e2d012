// Whatever awards or takes back a trip goes by the date at the huts. These try each on both sides
// of a midnight, in one zone where UTC is still on the day before, and one where it's on the next.
import tasks
import server/scenarios { TestClient, day, set_disk_fault, start, wait }
import ../share/hiking { Outcome, Trip }
import ./account { joined, signed_in }
import ./closures { Impact }
import ./fixtures {
  a_on, hut_a, hut_b, july, lake, party_of, pass, summer_terms, trip_between, trip_on,
}
import ./lottery
import ./main { play }
import ./results
import ./staged { July, rival_draw, usual_draw, usual_entries }
import ./steps { draw_order, enter, open_summer, resize, resize_together }

table Region | setting: Str | hours_ahead: Int {
  japan      | "TZ=JST-9"   | 9
  hawaii     | "TZ=HST10"   | -10
}

// Call this within minutes of a scene's start, at 09:00 UTC on March 1. It waits until about half
// an hour before that day in July begins, or until half an hour after.
fn Region.wait_for_july(self, day_in_july: Int, has_begun: Bool) {
  midnight = day * (121 + day_in_july) - 1h * (9 + @hours_ahead)
  wait(if has_begun { midnight + 30m } else { midnight - 30m })
}

fn enter_with_fallback(leader: TestClient, season_id: Str) {
  enter(leader, season_id, party_of(2, [
    trip_on(2, [lake]),
    trip_on(5, [lake]),
    trip_on(6, [lake]),
  ]))
}

fn outcome_of(name: Str, season_id: Str) -> Outcome? {
  signed_in(name).send(Server.results.mine(season_id))?.outcome
}

test "a draw in mid-season only awards trips that start tomorrow or later" with scenarios {
  (region, has_begun) = (each(Region.japan, Region.hawaii), each(false, true))
  play(() => {
    start([Text(region.setting)])
    id = open_summer(signed_in("admin"))
    enter_with_fallback(joined("ann"), id)
    region.wait_for_july(5, has_begun)
    draw_order(signed_in("admin"), id)
    expect outcome_of("ann", id) == :awarded(if has_begun { 2 } else { 1 }, 0)
  })
}

test "a draw that's asked for before midnight and saved after it goes by the new day"
    with scenarios {
  play(() => {
    id = open_summer(signed_in("admin"))
    enter_with_fallback(joined("ann"), id)
    wait(day * 125)
    warden = signed_in("admin")
    wait(july(5).start_of_day() - Clock.now() - 1s)

    // The draw has to wait its turn behind another change.
    set_disk_fault(:slow(2s))
    tasks.all(
      () => resize(warden, id, lake, 10),
      () => {
        wait(200ms)
        warden.send(Server.lottery.draw(id, summer_terms()))
      },
    )
    set_disk_fault(:ok)
    expect outcome_of("ann", id) == :awarded(2, 0)
  })
}

test "a trip that's declined on its eve is passed on, and one declined on its day isn't"
    with scenarios {
  (region, has_begun) = (each(Region.japan, Region.hawaii), each(false, true))
  play(() => {
    start([Text(region.setting)])
    var season = rival_draw()
    region.wait_for_july(5, has_begun)
    season.sign_in_again()
    obstacles = season.standing("cy").obstacles
    expect obstacles == [if has_begun { :too_late } else { :no_room }, :no_room]
    season.give_up("ann")
    heir: Outcome = if has_begun { :waiting } else { :awarded(0, 0) }
    expect season.outcomes() == [:declined(0, 0), :awarded(1, 0), heir, :waiting]
  })
}

test "a trip can be declined until its first day ends" with scenarios {
  (region, has_begun) = (each(Region.japan, Region.hawaii), each(false, true))
  play(() => {
    start([Text(region.setting)])
    var season = rival_draw()
    region.wait_for_july(6, has_begun)
    season.sign_in_again()
    if has_begun {
      expect season.give_up("ann") fails e and e.message.contains("too late")
    } else {
      season.give_up("ann")
    }

    own: Outcome = if has_begun { :awarded(0, 0) } else { :declined(0, 0) }
    expect season.outcomes() == [own, :awarded(1, 0), :waiting, :waiting]
  })
}

test "bunks that are added in mid-season only go to trips that start tomorrow or later"
    with scenarios {
  (region, has_begun) = (each(Region.japan, Region.hawaii), each(false, true))
  play(() => {
    start([Text(region.setting)])
    var season = rival_draw()
    region.wait_for_july(5, has_begun)
    season.sign_in_again()
    season.resize(pass, 6)
    expect season.outcomes()[2..]
      == if has_begun { [:awarded(1, 0), :waiting] } else { [:awarded(0, 0), :awarded(1, 0)] }
  })
}

type Release = bunks_added | party_removed | hut_closed | closure_lifted

test "however bunks come free, a trip is awarded late on its eve, and not early on its day"
    with scenarios {
  set_time_limit(5m)
  release =
    each(Release.bunks_added, Release.party_removed, Release.hut_closed, Release.closure_lifted)
  (region, has_begun) = (each(Region.japan, Region.hawaii), each(false, true))
  play(() => {
    start([Text(region.setting)])
    var season = usual_entries()
    if release is :closure_lifted { season.close(hut_a, 10, 10) }
    season.draw()
    region.wait_for_july(10, has_begun)
    season.sign_in_again()
    expect season.entry("q").outcome == :waiting
    match release {
      :bunks_added => resize_together(season.warden, season.id, [4, 4])
      :party_removed => {
        season.set_disabled("p", true)
        season.remove("p")
      }
      :hut_closed => {
        shown = if has_begun { Impact { walking: [1] } } else { Impact { losing: [1] } }
        expect season.close(hut_b, 11, 11) == shown
        expect season.entry("p").outcome == :awarded(if has_begun { 0 } else { 1 }, 0)
      }
      :closure_lifted => season.lift(hut_a, 10, 10)
    }

    expect season.entry("q").outcome == if has_begun { :waiting } else { :awarded(0, 0) }
  })
}

test "an absent leader's party can be removed until its first day ends" with scenarios {
  (region, has_begun) = (each(Region.japan, Region.hawaii), each(false, true))
  play(() => {
    start([Text(region.setting)])
    var season = usual_draw()
    season.set_disabled("p", true)
    region.wait_for_july(11, has_begun)
    season.sign_in_again()
    expect season.entry("p").may_remove != has_begun
    if has_begun {
      expect season.remove("p") fails e and e.message.contains("too late")
    } else {
      season.remove("p")
    }

    expect season.entry("p").outcome == if has_begun { :awarded(0, 0) } else { :removed }
  })
}

test "a waiting or late party can ask for a trip late on its eve, and not early on its day"
    with scenarios {
  set_time_limit(5m)
  (region, has_begun, is_late) =
    (each(Region.japan, Region.hawaii), each(false, true), each(false, true))
  play(() => {
    start([Text(region.setting)])
    var season = usual_draw()
    season.set_late_entries(true)
    _ = joined("s")
    region.wait_for_july(20, has_begun)
    season.sign_in_again()
    if has_begun {
      expect ask_for(season, is_late, a_on(20)) fails e
        and e.message == "Trip 1: It has to start tomorrow or later."
    } else {
      ask_for(season, is_late, a_on(20))
      expect season.entry(if is_late { "s" } else { "q" }).outcome == :awarded(0, 0)
    }

    season.change_trips("r", [trip_between(19, 21, [hut_b])])
    expect season.entry("r").outcome == :awarded(0, if has_begun { 2 } else { 1 })
  })
}

fn ask_for(season: July, is_late: Bool, trip: Trip) {
  if is_late { season.enter_late("s", [trip]) } else { season.change_trips("q", [trip]) }
}

test "the number of people can be changed until the trip's first day ends" with scenarios {
  (region, has_begun) = (each(Region.japan, Region.hawaii), each(false, true))
  play(() => {
    start([Text(region.setting)])
    var season = usual_draw()
    region.wait_for_july(11, has_begun)
    season.sign_in_again()

    // R only needs B on July 11, where P's second night is.
    season.change_size("r", 1)
    if has_begun {
      expect season.change_size("p", 1) fails e and e.message.contains("too late")
    } else {
      season.change_size("p", 1)
    }

    expect season.entry("r").outcome == if has_begun { :waiting } else { :awarded(0, 0) }
  })
}
