// What a waiting leader is told of a trip that has a hut with too few bunks for their party.
import test_tabs { BrowserTab, css }
import server/scenarios { checkpoint }
import ../share/hiking { Ranking, Route }
import ./fixtures { a_on, b_on, hut_a, hut_b, party_of, trip_between, trip_on }
import ./inbox { news_for }
import ./main { play }
import ./staged { drawn_with, july_of }
import ./steps { resize_together }

const other_huts = "Try other huts, or fewer people."

// What's said beside each trip.
fn verdicts(tab: BrowserTab) -> List<Text> { tab.texts(css(".trip .end")) }

test "a waiting party that has outgrown its only hut is told so, and keeps its place"
    with scenarios, test_tabs {
  play(() => {
    trips: Ranking = [a_on(10)]
    season = july_of(6, [party_of(6, trips, name: "p"), party_of(4, trips, name: "q")])
    season.draw()
    season.change_size("q", 7)
    season.give_up("p")
    tab = season.open_tab("q")
    expect verdicts(tab) == ["This trip can't be awarded. A has only 6 bunks."]
    expect tab.has_text(css(".next-step"), other_huts)
    for untrue in ["Waiting for bunks", "full or closed", "Wider dates"] {
      expect not tab.screen().contains(untrue)
    }

    expect tab.texts(css(".stats dd")) == ["7 people", "2 of 2", "0 parties"]
    expect tab.is_visible("Change trips") and tab.is_visible("Change number of people")

    since = checkpoint()
    season.resize(hut_a, 7)
    expect season.outcomes()[1] == :awarded(0, 0) and news_for("q", since) == [:promoted]
  })
}

test "when a warden lowers a hut's bunks, only the trips that it's too small for say so"
    with scenarios, test_tabs {
  play(() => {
    season = july_of(6, [
      party_of(3, [trip_on(10, [hut_a, hut_b])], name: "p"),
      party_of(4, [a_on(10), b_on(11)], name: "q"),
    ])

    season.draw()
    season.resize(hut_a, 3)
    tab = season.open_tab("q")
    expect verdicts(tab) == ["This trip can't be awarded. A has only 3 bunks.", "Waiting for bunks"]
    expect tab.has_text(css(".next-step"), "Wider dates") and not tab.screen().contains(other_huts)
  })
}

test "each of a waiting party's trips can have a different thing in its way"
    with scenarios, test_tabs {
  play(() => {
    var season = drawn_with([
      party_of(3, [trip_on(10, [hut_b, hut_a, hut_b, hut_b])], name: "p"),
      party_of(4, [b_on(10), a_on(11), b_on(12), b_on(13)], name: "q"),
    ])

    season.go_to(10)
    season.resize(hut_a, 3)
    season.close(hut_b, 12, 12)
    tab = season.open_tab("q")
    expect verdicts(tab) == [
      "Too late now",
      "This trip can't be awarded. A has only 3 bunks.",
      "Hut closed",
      "Waiting for bunks",
    ]
    expect tab.has_text(css(".next-step"), "Your party is too large for some of your trips.")
    expect tab.has_text(css(".next-step"), "Wider dates") and not tab.screen().contains(other_huts)
  })
}

// Others hold 3 bunks at both huts on all these nights, so the party never fits.
type HutId = Int where 1 <= it <= 2
type Day = Int where 11 <= it <= 13
type Capacity = Int where 3 <= it <= 6
type Headcount = Int where 4 <= it <= 7
type Today = Int where 10 <= it <= 13
data Wish { day: Day, has_two_dates: Bool, first_hut: HutId, second_hut: HutId? }
type Wishes = List<Wish> where 1 <= it.size <= 3

fn Wish.last_day(self) -> Int {
  if @has_two_dates { @day + 1 } else { @day }
}

fn Wish.route(self) -> Route {
  if @second_hut is some(second) { [@first_hut, second] } else { [@first_hut] }
}

test "a waiting leader is told what really stands in each trip's way, and what could help" (
  drawn_wishes: Wishes,
  bunks: [Capacity; 2],
  size: Headcount,
  today: Today,
  closed_hut: HutId?,
) with scenarios, test_tabs {
  set_time_limit(5m)
  play(() => {
    var wishes = List<Wish>()
    for wish in drawn_wishes {
      if not wishes.has(wish) { wishes.push(wish) }
    }

    trips = wishes.map(wish => trip_between(wish.day, wish.last_day(), wish.route()))
    var season = july_of(6, [
      party_of(3, [trip_on(10, Route(List.filled(6, hut_a)))], name: "p"),
      party_of(3, [trip_on(10, Route(List.filled(6, hut_b)))], name: "r"),
      party_of(4, Ranking(trips), name: "q"),
    ])

    season.draw()
    season.go_to(today)
    season.change_size("q", size)
    resize_together(season.warden, season.id, [bunks[0], bunks[1]])
    if closed_hut is some(hut) { season.close(hut, 11, 15) }

    expected: List<Text> = wishes.map(wish => {
      if wish.last_day() <= today { return Text("Too late now") }
      if wish.route().first_where(hut => bunks[hut - 1] < size) is some(hut) {
        return "This trip can't be awarded. {["A", "B"][hut - 1]} has only {bunks[hut - 1]} bunks."
      }

      if wish.route().any(hut => closed_hut == hut) { "Hut closed" } else { "Waiting for bunks" }
    })

    tab = season.open_tab("q")
    expect verdicts(tab) == expected

    ahead = expected.count(it => it != "Too late now")
    outgrown = expected.count(it => it.contains("has only"))
    advice = copy tab.texts(css(".next-step"))[0]
    expect advice.contains(other_huts) == (ahead > 0 and outgrown == ahead)
    expect advice.contains("Wider dates") != advice.contains(other_huts)
    expect advice.contains("full or closed") == (outgrown < ahead)
    expect advice.contains("each of your trips has a night") == (ahead > 0 and outgrown == 0)
  })
}
