// What reaches a leader, and in which order, when their letters are held up.
import server/scenarios { Checkpoint, checkpoint, now, set_peer, wait }
import ./account { joined }
import ./fixtures { party_of, trip_on }
import ./letters { News, news_in }
import ./lottery { draw_as_it_stands }
import ./main { play }
import ./staged { hut_a, hut_b, july_of }

// The fake relay lists a letter as soon as it's offered, so this keeps track of when it accepts.
data Relay { start: Checkpoint, delays: List<Delay> = [] }
data Delay { since: Int, time: Duration }

// From now on, the relay takes that long over each letter that it's offered.
fn Relay.take_time(edit self, time: Duration) {
  set_peer("smtp", if time == 0s { :ok } else { :slow(time) }, optional: true)
  @delays.push(Delay { since: now(), time })
}

// What the relay has accepted for this leader so far, in that order.
fn Relay.accepted(self, name: Str) -> List<News> {
  @start.outgoing_calls("MAIL {name}@example.com")
    .map(sent => {
      delay = @delays.last_where(it => it.since <= sent.at)?.time else 0s
      (sent.at + delay.ms(), news_in(sent))
    })
    .filter(((at, _)) => at <= now())
    .sorted_by(((at, _)) => at)
    .filter_map(((_, news)) => news)
}

// The fake relay can't be slow for one address, so R enters just after the draw.
test "news of a closure waits for its leader's slow letter, and nobody else's does" with scenarios {
  play(() => {
    season = july_of(6, [party_of(2, [trip_on(10, [hut_a])], name: "p")])
    _ = joined("r")
    var relay = Relay { start: checkpoint() }
    relay.take_time(20s)
    draw_as_it_stands(season.warden, season.id)
    wait(1s)
    relay.take_time(0s)
    season.set_late_entries(true)
    season.enter_late("r", [trip_on(15, [hut_b])])
    wait(9s)
    season.close(hut_a, 10, 10)
    season.close(hut_b, 15, 15)
    wait(2s)
    expect relay.accepted("r") == [:won_late, :displaced]
    wait(10s)
    expect relay.accepted("p") == [:won, :displaced]
  })
}
