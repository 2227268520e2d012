import calls { Seen }
import server/scenarios { PeerResponse, checkpoint, day, kill, set_peer, start, wait }
import ../share/calendar { Schedule }
import ../share/hiking { Trip }
import ./account { joined, signed_in }
import ./fixtures { a_on, date, hut_b, lake, party_of, pass, ridge, summer, trip_on }
import ./inbox { details, details_for, news_for, subjects_since }
import ./main { play }
import ./roster
import ./seasons
import ./staged { July, drawn_with, flexible_entries, rival_draw, rival_entries, usual_draw }
import ./steps { draw_order, enter, give_up_seeing, open_summer, resize }

test "each letter that awards a trip names the season, the start date and the huts" with scenarios {
  play(() => {
    (season, before_draw) = (flexible_entries(), checkpoint())
    season.draw()
    expect season.names.map(name => details_for(name, before_draw))
      == [details("Saturday 10", "A, B"), details("Sunday 11", "A, B"), []]

    before_closing = checkpoint()
    season.close(hut_b, 12, 12)
    expect season.names.map(name => details_for(name, before_closing))
      == [[], details("Monday 12", "A, B"), details("Sunday 11", "A")]

    before_loss = checkpoint()
    season.close(hut_b, 11, 11)
    expect news_for("p", before_loss) == [:displaced] and details_for("p", before_loss).is_empty()
  })
}

test "a letter that an earlier release queued can still be read" {
  saved = `{"leader_id":"ann","season_id":"summer","news":"won"}`
  expect json.decode_saved<Letter>(saved)
    == Letter { leader_id: "ann", season_id: "summer", news: :won }
}

// A scene can't land a change between `send` and this.
test "a letter goes back in the queue if its leader was enabled just before it would be held" {
  letter = Letter { leader_id: "ann", season_id: "summer", news: :displaced }
  var db = State {}, tx = saved_state.fake_tx("", Moment.epoch(), 0)
  hold_if_needed(edit db, edit tx, letter, :leader_disabled)
  expect unsent_like(tx, letter) == letter and db.held_letters.size() == 0
}

test "each leader hears their result, and only the lucky one hears of freed bunks" with scenarios {
  play(() => {
    before_draw = checkpoint()
    season = rival_draw()
    expect season.news(before_draw) == [[:won], [:won], [:waitlisted], [:waitlisted]]

    before_decline = checkpoint()
    season.give_up("ann")
    expect season.news(before_decline) == [[], [], [:promoted], []]

    before_growth = checkpoint()
    season.resize(pass, 6)
    expect season.news(before_growth) == [[], [], [], [:promoted]]
  })
}

test "when one change gives several parties a trip, each hears once, even after an outage"
    with scenarios {
  play(() => {
    season = rival_draw()
    wait(5s)
    set_peer("smtp", :down)
    season.resize(pass, 6)
    season.resize(pass, 7)  // This gives nobody anything new.
    wait(1m)
    kill()
    since = checkpoint()
    set_peer("smtp", :ok)
    start([])
    wait(10m)
    expect season.news(since) == [[], [], [:promoted], [:promoted]]
  })
}

test "a large party's decline is news to each of the small ones that take its bunks"
    with scenarios {
  play(() => {
    (warden, ann) = (signed_in("admin"), joined("ann"))
    id = open_summer(warden)
    enter(ann, id, party_of(10, [trip_on(5, [lake])]))
    for name in ["bo", "cy"] {
      enter(joined(name), id, party_of(2, [trip_on(5, [lake, pass])]))
    }

    enter(joined("di"), id, party_of(6, [trip_on(5, [lake, ridge])]))

    // Whatever the order, Ann's party is the only one that fits at the draw.
    for hut_id in [pass, ridge] { resize(warden, id, hut_id, 1) }
    draw_order(warden, id)
    resize(warden, id, pass, 4)
    wait(5s)

    since = checkpoint()
    give_up_seeing(ann, id, :awarded(0, 0))
    expect ["ann", "bo", "cy", "di"].map(name => news_for(name, since))
      == [[], [:promoted], [:promoted], []]
  })
}

test "a removed party's leader is told, even after an outage and a restart" with scenarios {
  play(() => {
    warden = signed_in("admin")
    id = open_summer(warden)
    enter(joined("ann"), id, party_of(2, [trip_on(5, [lake])]))
    set_peer("smtp", :down)
    warden.send(Server.roster.remove(id, Seen.of(warden.send(Server.roster.list(id))[0])))
    wait(1m)
    kill()
    since = checkpoint()
    set_peer("smtp", :ok)
    start([])
    wait(10m)
    expect news_for("ann", since) == [:removed]
    expect since.outgoing_calls("MAIL ann@example.com")[0].body
      .contains("https://app.example/seasons/{id}")
  })
}

test "a leader hears of a freed trip, however long the relay is down or refuses mail"
    with scenarios {
  trouble = each(PeerResponse.down, PeerResponse.status(552))
  play(() => {
    season = rival_draw()
    wait(5s)
    set_peer("smtp", trouble)
    season.give_up("ann")
    wait(day * 4)
    since = checkpoint()
    set_peer("smtp", :ok)
    wait(1h)
    expect news_for("cy", since) == [:promoted]
  })
}

test "a letter that was held up doesn't tell a party with a trip that it's waiting" with scenarios {
  play(() => {
    since = checkpoint()
    season = rival_entries()
    set_peer("smtp", :down)
    draw_order(season.warden, season.id)
    order = season.order()
    wait(33m)
    set_peer("smtp", :ok)
    season.give_up(order[0])
    wait(1h)
    expect news_for(order[2], since).last() == :promoted
    expect news_for(order[3], since) == [:waitlisted]
  })
}

test "a letter that replaces held-up news of a closure still says that a hut closed"
    with scenarios {
  play(() => {
    season = usual_draw()
    since = checkpoint()
    set_peer("smtp", :down)
    season.close(hut_b, 11, 21)
    wait(1m)
    season.lift(hut_b, 11, 21)
    set_peer("smtp", :ok)
    wait(10m)
    expect season.news(since) == [[:restored], [:promoted], [:promoted]]
    expect details_for("p", since) == details("Tuesday 20", "A, B")
  })
}

test "a held-up letter still goes though its leader has since declined the trip" with scenarios {
  play(() => {
    var season = drawn_with(["p", "q"].map(name => party_of(6, [a_on(10)], name: Text(name))))
    season.go_to_date("2027-06-15")
    since = checkpoint()
    set_peer("smtp", :down)
    for name in season.names { season.give_up(name) }
    wait(1m)
    set_peer("smtp", :ok)
    wait(1h)
    expect subjects_since(since) == ["A trip has come free"]
    expect season.news(since) == [[], [:promoted]]
    expect details_for("q", since) == details("Saturday 10", "A")
    expect season.outcomes() == [:declined(0, 0), :declined(0, 0)]
  })
}

test "news of one season doesn't replace a held-up letter about another" with scenarios {
  play(() => {
    (warden, ann) = (signed_in("admin"), joined("ann"))
    summer_id = open_summer(warden)
    night = date("2028-07-01")
    schedule = Schedule { ..summer(), first_night: night, last_night: night }
    next_id = warden.send(Server.seasons.create(schedule))
    warden.send(Server.seasons.publish(next_id))
    enter(ann, summer_id, party_of(2, [trip_on(5, [lake])]))
    enter(ann, next_id, party_of(2, [Trip { start: night, huts: [lake] }]))
    since = checkpoint()
    set_peer("smtp", :down)
    for id in [summer_id, next_id] { draw_order(warden, id) }
    wait(1m)
    set_peer("smtp", :ok)
    wait(10m)
    expect news_for("ann", since) == [:won, :won]
  })
}

type Turn = Int where 0 <= it < 4
type RelayHealth = working | down | refusing
type Pause = minutes | half_hour | days
type Event = give_up(Turn) | add_bunks | crash
data Round { relay: RelayHealth, pause: Pause, event: Event }
type Rounds = List<Round> where 1 <= it.size <= 4

table RelayHealth.response(self) -> PeerResponse {
  :working  => :ok
  :down     => :down
  :refusing => :status(552)
}

fn play_round(season: July, round: Round) {
  wait(match round.pause {
    :minutes => 2m
    :half_hour => 33m
    :days => day * 4
  })

  set_peer("smtp", round.relay.response(), optional: true)
  match round.event {
    :give_up(turn) => season.give_up(season.order()[turn])
    :add_bunks => season.resize(pass, 6)
    :crash => {
      kill()
      start([])
    }
  }
}

test "once the relay works again, each leader's last letter says where they stand" (
  at_draw: RelayHealth,
  rounds: Rounds,
) with scenarios {
  set_time_limit(5m)
  play(() => {
    since = checkpoint()
    season = rival_entries()
    set_peer("smtp", at_draw.response())
    draw_order(season.warden, season.id)
    for round in rounds { play_round(season, round) }
    set_peer("smtp", :ok)
    wait(1h)
    for turn, outcome in season.outcomes() {
      heard = news_for(season.order()[turn], since)
      match outcome {
        :awarded(_, _) => expect heard.last() == if turn < 2 { :won } else { :promoted }
        :waiting => expect heard.last() == :waitlisted
        :declined(_, _) | :left | :removed => {}
      }
    }
  })
}
