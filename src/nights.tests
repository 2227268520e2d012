import test_tabs { css }
import server/scenarios
import ./account { joined, signed_in }
import ./fixtures { hut_a, hut_b, july, lake, party_of, pass, ridge, trip_on }
import ./main { play }
import ./staged { rival_draw, usual_draw }
import ./steps { enter, open_summer }

test "before the draw, the chart adds up first choices" with scenarios, test_tabs {
  play(() => {
    warden = signed_in("admin")
    id = open_summer(warden)
    enter(joined("ann"), id, party_of(2, [trip_on(30, [lake, pass]), trip_on(9, [ridge])]))
    enter(joined("bo"), id, party_of(3, [trip_on(31, [pass])]))
    tab = warden.open_tab("/seasons/{id}/nights")
    expect tab.texts(css("tbody td:first-child")) == ["Fri, Jul 30", "Sat, Jul 31"]
    expect tab.texts(css(".fill")) == ["2 / 10", "–", "–", "–", "5 / 4", "–"]
    expect tab.texts(css(".over")) == ["5 / 4"]
    expect (tab.attribute("Lake on Fri, Jul 30: 2 of 10", "style") else "").contains("20%")
    tab.click("Show empty nights")
    expect tab.texts(css("tbody td:first-child"))[0] == "Thu, Jul 1"
  })
}

test "after the draw, the chart and the guest lists have just the trips that are held"
    with scenarios, test_tabs {
  play(() => {
    season = rival_draw()
    season.give_up("ann")
    season.resize(pass, 3)
    tab = season.warden.open_tab("/seasons/{season.id}/nights")
    expect tab.texts(css("tbody td:nth-child(2)")) == ["3 / 10", "–", "3 / 10", "–"]
    expect tab.texts(css("tbody td:nth-child(3)")) == ["–", "3 / 3", "–", "3 / 3"]
    expect tab.texts(css("tbody td:nth-child(4)")) == ["–", "–", "3 / 6", "–"]
    expect tab.count(css(".full")) == 2

    tab.click("Pass on Tue, Jul 6: 3 of 3")
    expect tab.texts(css("dialog tbody td")) == ["Team cy", "cy", "3", "Lake", "Ridge"]
    tab.click("Close")
    tab.click("Lake on Mon, Jul 5: 3 of 10")
    expect tab.texts(css("dialog tbody td")) == ["Team cy", "cy", "3", "Starts here", "Pass"]
  })
}

test "the chart marks each closed night, with any guests who had set out"
    with scenarios, test_tabs {
  play(() => {
    var season = usual_draw()
    season.go_to(10)
    season.close(hut_b, 11, 12)
    season.close(hut_a, 31, 31)
    tab = season.warden.open_tab("/seasons/{season.id}/nights")
    expect tab.texts(css("tbody td")).chunks(3).map(row => row.join(" | ")) == [
      "Sat, Jul 10 | 2 / 2 | –",
      "Sun, Jul 11 | – | Closed · 2 / 2",
      "Mon, Jul 12 | – | Closed",
      "Sat, Jul 31 | Closed | –",
    ]

    tab.click("B on Sun, Jul 11: 2 of 2, closed")
    expect tab.texts(css("dialog tbody td"))[0] == "p"
    tab.click("Close")
    season.lift(hut_b, 11, 12)
    tab.reload()
    expect tab.texts(css(".closed")) == ["Closed"]
  })
}

test "a leader sees neither the chart nor a guest list" with scenarios {
  play(() => {
    (id, ann) = (open_summer(signed_in("admin")), joined("ann"))
    expect ann.send(Server.nights.chart(id)) fails e and e.kind is :forbidden
    expect ann.send(Server.nights.guest_list(id, lake, july(5))) fails e and e.kind is :forbidden
  })
}
