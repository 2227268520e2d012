import calls { Seen }
import server/scenarios { Checkpoint, checkpoint, kill, set_peer, start, wait }
import ./account { joined, signed_in }
import ./fixtures { lake, party_of, trip_on }
import ./main { play }
import ./parties { enter }
import ./results { drawn_summer }
import ./roster
import ./seasons { open_summer }

fn news_for(name: Str, since: Checkpoint) -> List<News> {
  wait(5s)
  since.outgoing_calls("MAIL {name}@example.com")
    .filter_map(sent => News.all.first_where(news => sent.body.contains(news.text)))
}

test "each leader hears their result, and only the lucky one hears of freed bunks" with scenarios {
  play(() => {
    before_draw = checkpoint()
    drawn = drawn_summer()
    expect drawn.names.map(name => news_for(name, before_draw))
      == [[:won], [:won], [:waitlisted], [:waitlisted]]

    before_decline = checkpoint()
    drawn.give_up(0, :awarded(0))
    expect drawn.names.map(name => news_for(name, before_decline)) == [[], [], [:promoted], []]

    before_growth = checkpoint()
    drawn.resize_pass(6)
    expect drawn.names.map(name => news_for(name, before_growth)) == [[], [], [], [:promoted]]
  })
}

test "a removed party's leader is told, even after an outage and a restart" with scenarios {
  play(() => {
    warden = signed_in("admin")
    id = open_summer(warden)
    enter(joined("ann"), id, party_of(2, [trip_on(5, [lake])]))
    set_peer("smtp", :down)
    warden.send(Server.roster.remove(id, Seen.of(warden.send(Server.roster.list(id))[0])))
    wait(1m)
    kill()
    since = checkpoint()
    set_peer("smtp", :ok)
    start([])
    wait(10m)
    expect news_for("ann", since) == [:removed]
    expect since.outgoing_calls("MAIL ann@example.com")[0].body
      .contains("https://app.example/seasons/{id}")
  })
}
