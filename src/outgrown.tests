// What a waiting leader is told of a trip that has a hut with too few bunks for their party.
import test_tabs { BrowserTab, css }
import server/scenarios { checkpoint }
import ../share/hiking { Ranking }
import ./account { signed_in }
import ./fixtures { party_of, trip_on }
import ./huts { resize }
import ./letters { news_for }
import ./main { play_staged }
import ./staged { hut_a, hut_b, july_of }

const other_huts = "Try other huts, or fewer people."

// What's said beside each trip.
fn verdicts(tab: BrowserTab) -> List<Text> { tab.texts(css(".trip .end")) }

test "a waiting party that has outgrown its only hut is told so, and keeps its place"
    with scenarios, test_tabs {
  play_staged(() => {
    trips: Ranking = [trip_on(10, [hut_a])]
    season = july_of(6, [party_of(6, trips, name: "p"), party_of(4, trips, name: "q")])
    season.draw()
    season.change_size("q", 7)
    season.give_up("p")
    tab = signed_in("q").open_tab("/seasons/{season.id}")
    expect verdicts(tab) == ["This trip can't be awarded. A has only 6 bunks."]
    expect tab.has_text(css(".next-step"), other_huts)
    for untrue in ["Waiting for bunks", "full or closed", "Wider dates"] {
      expect not tab.screen().contains(untrue)
    }

    expect tab.texts(css(".stats dd")) == ["7 people", "2 of 2", "0 parties"]
    expect tab.is_visible("Change trips") and tab.is_visible("Change number of people")

    since = checkpoint()
    resize(season.warden, season.id, hut_a, 7)
    expect season.outcomes()[1] == :awarded(0, 0) and news_for("q", since) == [:promoted]
  })
}

test "when a warden lowers a hut's bunks, only the trips that it's too small for say so"
    with scenarios, test_tabs {
  play_staged(() => {
    season = july_of(6, [
      party_of(3, [trip_on(10, [hut_a, hut_b])], name: "p"),
      party_of(4, [trip_on(10, [hut_a]), trip_on(11, [hut_b])], name: "q"),
    ])

    season.draw()
    resize(season.warden, season.id, hut_a, 3)
    tab = signed_in("q").open_tab("/seasons/{season.id}")
    expect verdicts(tab) == ["This trip can't be awarded. A has only 3 bunks.", "Waiting for bunks"]
    expect tab.has_text(css(".next-step"), "Wider dates") and not tab.screen().contains(other_huts)
  })
}
