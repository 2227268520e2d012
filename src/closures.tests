import test_tabs { css }
import server/scenarios { checkpoint }
import ./main { play_staged }
import ./staged { usual_draw }

test "a warden sees who will lose a trip, and closes the hut" with scenarios, test_tabs {
  play_staged(() => {
    season = usual_draw()
    (tab, since) = (season.warden.open_tab("/seasons/{season.id}/manage"), checkpoint())
    tab.click("Close B")
    tab.type("First closed night", "2027-07-11")
    tab.type("Last closed night", "2027-07-12")
    expect tab.texts(css(".losing strong")) == ["p"]
    tab.click("Close hut")
    expect season.outcomes() == [:awarded(1), :awarded(0), :waiting]
    expect season.news(since).map(letters => letters.size) == [1, 1, 0]
  })
}
