// A leader changes one trip, while another of their devices saves the list.
import test_tabs { BrowserTab, css }
import server/scenarios { wait }
import ../share/hiking { Ranking, Route, Trip }
import ./account { joined, signed_in }
import ./fixtures { party_of, trip_on }
import ./lottery { draw_as_it_stands }
import ./main { play }
import ./staged { July, hut_a, hut_b, july_of }

fn a_on(day: Int) -> Trip { trip_on(day, [hut_a]) }

// P's trips are A on 10, 11 and 12 July. If it's waiting, that's because another party fills A.
fn with_three_trips(is_waiting: Bool) -> July {
  trips: Ranking = [a_on(10), a_on(11), a_on(12)]
  if not is_waiting { return july_of(6, [party_of(2, trips, name: "p")]) }
  season = july_of(6, [party_of(6, [trip_on(10, Route(List.filled(9, hut_a)))], name: "o")])
  draw_as_it_stands(season.warden, season.id)
  season.set_late_entries(true)
  _ = joined("p")
  season.enter_late("p", trips)
  season
}

fn open_form(season: July, is_waiting: Bool, device: Str) -> BrowserTab {
  screen = if is_waiting { "trips" } else { "entry" }
  signed_in("p").open_tab("/seasons/{season.id}/{screen}", browser: device)
}

fn save(tab: BrowserTab) {
  tab.click(css(".entry > footer .primary"))
  wait(5s)
}

test "a change goes to the trip that was opened, though another device has removed an earlier one"
    with scenarios, test_tabs {
  is_waiting = each(false, true)
  play(() => {
    season = with_three_trips(is_waiting)
    (first, second) = (open_form(season, is_waiting, "pc"), open_form(season, is_waiting, "phone"))
    first.click("Change 2nd choice")
    first.click("Sleep at B")
    second.click("Remove 1st choice")
    save(second)
    first.click("Keep trip")
    save(first)
    expect season.entry("p").party.trips == [trip_on(11, [hut_a, hut_b]), a_on(12)]
  })
}

test "a change to a trip that another device has removed is refused" with scenarios, test_tabs {
  is_waiting = each(false, true)
  play(() => {
    season = with_three_trips(is_waiting)
    (first, second) = (open_form(season, is_waiting, "pc"), open_form(season, is_waiting, "phone"))
    first.click("Change 2nd choice")
    first.click("Sleep at B")
    second.click("Remove 2nd choice")
    save(second)
    first.click(if first.is_enabled("Keep trip") { "Keep trip" } else { "Discard" })
    save(first)
    expect season.entry("p").party.trips == [a_on(10), a_on(12)]
  })
}
