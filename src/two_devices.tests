// A leader changes one trip, while another of their devices saves the list.
import calls { Edit }
import test_tabs { BrowserTab, css }
import server/scenarios { wait }
import ../share/calendar { Schedule }
import ../share/hiking { Party, Ranking, Route, Trip }
import ./account { joined, signed_in }
import ./fixtures { a_on, date, hut_a, hut_b, party_of, summer, trip_on }
import ./main { play }
import ./parties
import ./seasons
import ./staged { July, july_of }
import ./steps { draw_order }

// P's trips are A on 10, 11 and 12 July. If it's waiting, that's because another party fills A.
fn with_three_trips(is_waiting: Bool) -> July {
  trips: Ranking = [a_on(10), a_on(11), a_on(12)]
  if not is_waiting { return july_of(6, [party_of(2, trips, name: "p")]) }
  season = july_of(6, [party_of(6, [trip_on(10, Route(List.filled(9, hut_a)))], name: "o")])
  draw_order(season.warden, season.id)
  season.set_late_entries(true)
  _ = joined("p")
  season.enter_late("p", trips)
  season
}

fn open_form(season: July, is_waiting: Bool, device: Str) -> BrowserTab {
  screen = if is_waiting { "trips" } else { "entry" }
  signed_in("p").open_tab("/seasons/{season.id}/{screen}", browser: device)
}

fn save(tab: BrowserTab) {
  tab.click(css(".entry > footer .primary"))
  wait(5s)
}

test "a change goes to the trip that was opened, though another device has removed an earlier one"
    with scenarios, test_tabs {
  is_waiting = each(false, true)
  play(() => {
    season = with_three_trips(is_waiting)
    (first, second) = (open_form(season, is_waiting, "pc"), open_form(season, is_waiting, "phone"))
    first.click("Change 2nd choice")
    first.click("Sleep at B")
    second.click("Remove 1st choice")
    save(second)
    first.click("Keep trip")
    save(first)
    expect season.entry("p").party.trips == [trip_on(11, [hut_a, hut_b]), a_on(12)]
  })
}

test "a change to a trip that another device has removed is refused" with scenarios, test_tabs {
  is_waiting = each(false, true)
  play(() => {
    season = with_three_trips(is_waiting)
    (first, second) = (open_form(season, is_waiting, "pc"), open_form(season, is_waiting, "phone"))
    first.click("Change 2nd choice")
    first.click("Sleep at B")
    second.click("Remove 2nd choice")
    save(second)
    expect first.has_text(css("dialog [role=alert]"), "changed or removed on another device")
    expect first.is_disabled("Keep trip")
    first.click("Discard")
    save(first)
    expect season.entry("p").party.trips == [a_on(10), a_on(12)]
  })
}

test "when both devices have changed the list, Keep mine saves the whole list that's on the screen"
    with scenarios, test_tabs {
  play(() => {
    var season = with_three_trips(false)
    longer = Edit.of(summer(), Schedule { ..summer(), last_entry_day: date("2027-06-30") })
    _ = season.warden.send(Server.seasons.update(season.id, longer))
    season.go_to_date("2027-06-15")
    (first, second) = (open_form(season, false, "pc"), open_form(season, false, "phone"))
    first.click("Change 2nd choice")
    first.click("Sleep at B")
    first.click("Keep trip")
    second.click("Remove 1st choice")
    save(second)
    save(first)
    expect season.entry("p").party.trips == [a_on(11), a_on(12)]

    first.click("Keep mine")
    save(first)
    expect season.entry("p").party.trips == [a_on(10), trip_on(11, [hut_a, hut_b]), a_on(12)]
  })
}

type Position = Int where 0 <= it < 3
type Elsewhere = remove(Position) | move(Position) | change(Position) | add(Position)

// When the other device saves. The first hears of it at once, unless it's offline.
type Timing = while_open | while_open_offline | after_keeping | before_reload

fn Elsewhere.applied(self, saved: [Trip]) -> Ranking {
  var trips: List<Trip> = saved
  match self {
    :remove(at) => _ = trips.remove(at)
    :move(at) => {
      moved = trips.remove(at)
      trips.insert((at + 1) % 3, moved)
    }
    :change(at) => trips[at] = a_on(14)
    :add(at) => trips.insert(at, a_on(15))
  }

  Ranking(trips)
}

fn save_elsewhere(season: July, is_waiting: Bool, trips: Ranking) {
  if is_waiting { return season.change_trips("p", trips) }
  saved = copy season.entry("p").party
  change = Edit<Party?>.of(saved, Party { ..saved, trips })
  _ = signed_in("p").send(Server.parties.save(season.id, change))
}

test "whatever another device saves, a change goes to the trip that was opened, or is refused" (
  opened: Position,
  elsewhere: Elsewhere,
  timing: Timing,
) with scenarios, test_tabs {
  set_time_limit(5m)

  // Both screens have the same form, and each run needs Chromium, so they share the cases.
  is_waiting = opened == 1
  play(() => {
    season = with_three_trips(is_waiting)
    before = copy season.entry("p").party.trips
    theirs = elsewhere.applied(before)
    tab = open_form(season, is_waiting, "pc")
    tab.click("Change {["1st", "2nd", "3rd"][opened]} choice")
    tab.click("Sleep at B")
    if timing is :after_keeping | :before_reload { tab.click("Keep trip") }
    if timing is :while_open_offline { tab.set_network(:offline, optional: true) }
    save_elsewhere(season, is_waiting, theirs)
    wait(5s)

    var is_told = false
    match timing {
      :while_open | :while_open_offline => {
        is_told = tab.is_disabled("Keep trip") and tab.count(css("dialog [role=alert]")) == 1
        tab.click(if is_told { "Discard" } else { "Keep trip" })
        tab.set_network(:ok)
      }
      :after_keeping => {}
      :before_reload => tab.reload()
    }

    save(tab)
    is_told = is_told or tab.is_visible("Keep mine")

    // A list that was already changed here clashes with theirs. Otherwise only a trip that has gone
    // is refused.
    is_there = theirs.has(before[opened])
    expect is_told == (timing is not :while_open or not is_there)
    changed = Trip { ..before[opened], huts: [hut_a, hut_b] }
    expect season.entry("p").party.trips
      == theirs.map(trip => if trip == before[opened] and not is_told { changed } else { trip })
  })
}
