// What reaches a leader, and in which order, when their letters are held up.
import calls { Edit, Seen }
import tasks
import server/scenarios {
  Checkpoint, OutgoingCall, checkpoint, day, kill, now, set_disk_fault, set_peer, start, wait,
}
import ../share/calendar { Schedule }
import ../share/hiking { HutDetails, Trip }
import ./account { joined, signed_in }
import ./fixtures { a_on, b_on, closed, date, hut_a, hut_b, july, party_of, summer }
import ./huts
import ./inbox { details, details_for, news_for, news_in, subjects_since }
import ./main { play }
import ./news { News }
import ./people
import ./seasons
import ./staged { July, july_of, usual_entries }
import ./steps { draw_order, enter }

// The fake relay lists a letter as soon as it's offered, so this keeps track of when it accepts.
data TimedRelay { start: Checkpoint, slowdowns: List<Slowdown> = [] }
data Slowdown { since: Int, time: Duration }

// From now on, the relay takes that long over each letter that it's offered.
fn TimedRelay.take_time(edit self, time: Duration) {
  set_peer("smtp", if time == 0s { :ok } else { :slow(time) }, optional: true)
  @slowdowns.push(Slowdown { since: now(), time })
}

// What the relay has accepted for this leader so far, in that order.
fn TimedRelay.accepted(self, name: Str) -> List<OutgoingCall> {
  @offered(name).filter(sent => @accepts_at(sent) <= now()).sorted_by(sent => @accepts_at(sent))
}

fn TimedRelay.offered(self, name: Str) -> List<OutgoingCall> {
  @start.outgoing_calls("MAIL {name}@example.com")
}

fn TimedRelay.accepts_at(self, sent: OutgoingCall) -> Int {
  sent.at + (@slowdowns.last_where(it => it.since <= sent.at)?.time else 0s).ms()
}

// The fake relay can't be slow for one address, so R enters just after the draw.
test "news of a closure waits for its leader's slow letter, and nobody else's does" with scenarios {
  play(() => {
    season = july_of(6, [party_of(2, [a_on(10)], name: "p")])
    _ = joined("r")
    var relay = TimedRelay { start: checkpoint() }
    relay.take_time(20s)
    draw_order(season.warden, season.id)
    wait(1s)
    relay.take_time(0s)
    season.set_late_entries(true)
    season.enter_late("r", [b_on(15)])
    wait(9s)
    season.close(hut_a, 10, 10)
    season.close(hut_b, 15, 15)
    wait(2s)
    expect relay.accepted("r").filter_map(news_in) == [:won_late, :displaced]
    wait(10s)
    expect relay.accepted("p").filter_map(news_in) == [:won, :displaced]
  })
}

// Between them, these nights can take each of the usual entries' trips.
table Night | hut_id: Int | day: Int {
  first     | hut_a       | 10
  second    | hut_b       | 11
  fallback  | hut_a       | 20
}

fn close_or_lift(season: July, night: Night) {
  hut = copy season.warden.send(Server.seasons.get(season.id)).huts[night.hut_id - 1]
  if hut.closures.has(closed(night.day, night.day)) {
    season.lift(night.hut_id, night.day, night.day)
  } else {
    season.close(night.hut_id, night.day, night.day)
  }
}

// The day in July on which the leader's party sets out, if it has a trip.
fn start_day(season: July, name: Str) -> Int? {
  entry = season.entry(name)
  some(:awarded(choice, delay)) = entry.outcome else return none
  entry.party.trips[choice].start.day + delay
}

fn start_day_in(sent: OutgoingCall) -> Int? {
  line = try sent.body.lines().first_where(it => it.starts_with("First night:"))
  line.words().list()[3].to_int()
}

// The slowest is longer than a job's usual limit of a minute.
table Pace | time: Duration {
  slow     | 20s
  quick    | 0s
  crawling | 4m
}

type Turn = Int where 0 <= it < 3
data Round { pace: Pace, night: Night, is_soon: Bool, disabled: Turn? }
type Rounds = List<Round> where 3 <= it.size <= 8

test "however long the relay takes, a leader's letters keep their order, and the last is true" (
  at_draw: Pace,
  rounds: Rounds,
) with scenarios {
  set_time_limit(5m)
  play(() => {
    season = usual_entries()
    var relay = TimedRelay { start: checkpoint() }
    relay.take_time(at_draw.time)
    draw_order(season.warden, season.id)
    for round in rounds {
      wait(if round.is_soon { 2s } else { 90s })
      relay.take_time(round.pace.time)
      for turn, name in season.names { season.set_disabled(name, round.disabled == turn) }
      close_or_lift(season, round.night)
    }

    for name in season.names { season.set_disabled(name, false) }
    wait(1s)
    relay.take_time(0s)
    wait(30m)
    for name in season.names {
      accepted = relay.accepted(name)
      expect accepted == relay.offered(name)
      expect start_day_in(accepted[accepted.size - 1]) == start_day(season, name)
    }
  })
}

// ## Disabled leaders

// P holds A on 10 July, has B on 20 July to fall back on, and is disabled.
fn with_p_disabled() -> July {
  season = july_of(6, [party_of(2, [a_on(10), b_on(20)], name: "p")])
  draw_order(season.warden, season.id)
  wait(5s)
  season.set_disabled("p", true)
  season
}

test "a leader hears of a closure once they're enabled again, and only once" with scenarios {
  play(() => {
    (season, since) = (with_p_disabled(), checkpoint())
    season.close(hut_a, 10, 10)
    wait(5s)
    kill()
    start([])
    wait(day)
    expect since.outgoing_calls("MAIL").is_empty()

    season.set_disabled("p", false)
    expect news_for("p", since) == [:rerouted]
    expect details_for("p", since) == details("Tuesday 20", "B")
    for is_disabled in [true, false] { season.set_disabled("p", is_disabled) }
    wait(1h)
    expect news_for("p", since) == [:rerouted]
  })
}

test "a held letter gives a hut the name that it has when the letter goes" with scenarios {
  play(() => {
    var season = with_p_disabled()
    season.go_to_date("2027-06-15")
    since = checkpoint()
    season.close(hut_a, 10, 10)
    wait(5s)
    b = HutDetails { name: "B", bunks: 6 }
    renaming = Edit.of(b, HutDetails { ..b, name: "Birch" })
    _ = season.warden.send(Server.huts.update(season.id, hut_b, renaming))
    season.set_disabled("p", false)
    expect subjects_since(since) == ["A hut has closed, and you have another trip"]
    expect news_for("p", since) == [:rerouted]
    expect details_for("p", since) == details("Tuesday 20", "Birch")
  })
}

test "a leader who missed several letters gets one, unless the season has ended" with scenarios {
  (days_after_july, is_sent) = each((-40, true), (0, true), (1, false))
  play(() => {
    var season = with_p_disabled()
    since = checkpoint()
    season.close(hut_b, 20, 20)
    season.close(hut_a, 10, 10)
    season.lift(hut_b, 20, 20)
    wait(july(31).start_of_day() + day * days_after_july + 12h - Clock.now())
    season.sign_in_again()
    season.set_disabled("p", false)
    wait(1h)
    expect news_for("p", since) == if is_sent { [:restored] } else { [] }
    expect details_for("p", since) == if is_sent { details("Tuesday 20", "B") } else { [] }
  })
}

test "a leader gets a letter for each season that they missed news of, and that hasn't ended"
    with scenarios {
  is_august = each(false, true)
  play(() => {
    var season = july_of(6, [party_of(2, [a_on(10)], name: "p")])
    night = date("2028-07-01")
    schedule = Schedule { ..summer(), first_night: night, last_night: night }
    next_id = season.warden.send(Server.seasons.create(schedule))
    season.warden.send(Server.seasons.publish(next_id))
    enter(signed_in("p"), next_id, party_of(2, [Trip { start: night, huts: [hut_a] }]))
    season.set_disabled("p", true)
    since = checkpoint()
    season.close(hut_a, 10, 10)
    for id in [season.id, next_id] { draw_order(season.warden, id) }
    if is_august { wait(date("2027-08-01").start_of_day() - Clock.now()) }
    season.sign_in_again()
    season.set_disabled("p", false)
    expect news_for("p", since).sorted_by(news => Int(news))
      == if is_august { [:won] } else { [:won, :waitlisted] }
  })
}

test "a leader whose entry was removed is told once they're enabled, unless the season is gone"
    with scenarios {
  is_deleted = each(false, true)
  play(() => {
    season = july_of(6, [party_of(2, [a_on(10)], name: "p")])
    (warden, since) = (season.warden, checkpoint())
    enabling = Server.people.set_disabled(season.entry("p").leader_id, false)
    season.set_disabled("p", true)
    season.remove("p")
    expect news_for("p", since).is_empty()
    if is_deleted {
      warden.send(Server.seasons.delete(Seen.of(warden.send(Server.seasons.get(season.id)))))
    }

    warden.send(enabling)
    expect news_for("p", since) == if is_deleted { [] } else { [:removed] }
  })
}

// A model of one leader's mail. `owed` is the news that they haven't had yet.
data Mailbox { name: Text, is_disabled: Bool, start_day: Int?, owed: News? }

fn Mailbox.follow(edit self, start_day: Int?) {
  if start_day == @start_day { return }
  @owed = match (@start_day, start_day) {
    (_, none) => :displaced
    (some(_), _) => :rerouted
    (none, _) => if @owed == :displaced { :restored } else { :promoted }
  }

  @start_day = start_day
}

type Step = change(Night) | switch_account(Turn) | switch_relay | crash
type Steps = List<Step> where 6 <= it.size <= 16

test "a leader is sent just their latest news, as soon as they're enabled and the relay is up" (
  disabled_at_draw: [Bool; 3],
  steps: Steps,
) with scenarios {
  set_time_limit(5m)
  play(() => {
    season = usual_entries()
    for turn, name in season.names { season.set_disabled(name, disabled_at_draw[turn]) }
    var since = checkpoint(), is_down = false
    draw_order(season.warden, season.id)
    var mailboxes = List.filled_by(3, turn => {
      (name, is_disabled) = (season.names[turn], disabled_at_draw[turn])
      won = start_day(season, name)
      Mailbox {
        name,
        is_disabled,
        start_day: won,
        owed: if won is none { :waitlisted } else { :won },
      }
    })

    check_mail(edit mailboxes, since, is_down)

    // Each account is switched twice at the end, so that every leader is enabled at some point.
    for step in steps + List.filled_by(6, at => Step.switch_account(Turn(at / 2))) {
      since = checkpoint()
      match step {
        :change(night) => close_or_lift(season, night)
        :switch_account(turn) => {
          edit mailbox = mailboxes[turn]
          mailbox.is_disabled = not mailbox.is_disabled
          season.set_disabled(mailbox.name, mailbox.is_disabled)
        }
        :switch_relay => {
          is_down = not is_down
          set_peer("smtp", if is_down { :down } else { :ok }, optional: true)
          if not is_down { wait(15m) }
        }
        :crash => {
          kill()
          start([])
        }
      }

      for edit mailbox in mailboxes { mailbox.follow(start_day(season, mailbox.name)) }
      check_mail(edit mailboxes, since, is_down)
    }
  })
}

fn check_mail(edit mailboxes: List<Mailbox>, since: Checkpoint, is_down: Bool) {
  wait(5s)
  for edit mailbox in mailboxes {
    sent = since.outgoing_calls("MAIL {mailbox.name}@example.com")
    if not is_down and not mailbox.is_disabled and mailbox.owed.take() is some(news) {
      expect sent.map(it => (news_in(it), start_day_in(it))) == [(news, mailbox.start_day)]
    } else {
      expect sent.is_empty()
    }
  }
}

// The slow disk leaves time for the enabling to come while the new letter is still in the queue.
test "a leader who's enabled just as a trip comes free gets one letter, with all that they missed"
    with scenarios {
  (delay, has_missed_loss) = (each(10ms, 40ms, 60ms, 90ms, 110ms, 300ms), each(true, false))
  play(() => {
    season = with_p_disabled()
    enabling = Server.people.set_disabled(season.entry("p").leader_id, false)
    season.set_disabled("p", has_missed_loss)
    season.close(hut_b, 20, 20)
    season.close(hut_a, 10, 10)
    wait(5s)
    season.set_disabled("p", true)
    since = checkpoint()
    set_disk_fault(:slow(50ms))
    _ = tasks.all(
      () => season.lift(hut_b, 20, 20),
      () => {
        wait(delay)
        season.warden.send(enabling)
      },
    )

    expect news_for("p", since) == if has_missed_loss { [:restored] } else { [:promoted] }
  })
}
