// Plays generated seasons on the real server and on a plain model, which shares no code with it.
// After each step, it compares what each leader is shown and who has been sent a letter.
import calls { Edit, Seen }
import server/scenarios { TestClient, checkpoint, day, kill, start, wait }
import ../share/hiking { Delay, Outcome, Party, PartySize, Ranking, Route, Walk }
import ./account { joined, signed_in }
import ./closures { HutClosure, Impact }
import ./fixtures { closed, july, party_of, trip_between }
import ./inbox { details, details_for, news_for }
import ./main { play }
import ./news { News }
import ./parties
import ./people
import ./roster
import ./seasons
import ./standings { Obstacle, Standing }
import ./steps {
  close_huts, draw_order, enter, give_up_seeing, open_summer, resize, resize_together, standing,
}

// Five parties crowd into two small huts on the first nights of July, so that most of them clash.
type Few = Int where 1 <= it <= 3
type HutId = Int where 1 <= it <= 2
type Short<T> = List<T> where 1 <= it.size <= 2
data Wish { day: Few, date_count: Few, huts: Short<HutId> }
data Entrant { size: Few, wishes: Short<Wish> }

// A turn wraps around the order, which can grow.
type Turn = Int where 0 <= it < 7
type Capacity = Int where 1 <= it <= 8

data Shutdown { hut: HutId, first: Few, is_two_nights: Bool }

type Step =
  | give_up(Turn)
  | resize(HutId, Capacity)
  | resize_both(Capacity, Capacity)
  | close(Shutdown, is_both_huts: Bool)
  | lift_oldest(count: Few)
  | remove(Turn, is_disabled: Bool)
  | change_trips(Turn, Short<Wish>, prefers_waiting: Bool)
  | change_size(Turn, Few)
  | enter_late(Entrant, is_open: Bool)
  | next_day
  | crash

type Steps = List<Step> where 6 <= it.size <= 12

data Walker { name: Text, entrant: Entrant, outcome: Outcome = :waiting }

// `today` is the day in July, and starts on June 30.
data Model {
  order: List<Walker>,
  bunks: List<Int> = [3, 3],
  shutdowns: List<Shutdown> = [],
  today: Int = 0,
  late_tries: Int = 0,
}

const nights: List<Int> = [1, 2, 3, 4, 5, 6]

data Booking { day: Int, huts: Short<HutId> }

// The earliest comes first.
fn Wish.bookings(self) -> List<Booking> {
  List.filled_by(@date_count, later => Booking { day: @day + later, huts: @huts })
}

fn Walker.booking(self) -> Booking? {
  :awarded(choice, delay) = @outcome else return none
  @entrant.wishes[choice].bookings()[delay]
}

// What a letter has to say of the trip.
fn Booking.details(self) -> List<Text> {
  weekday = ["Thursday", "Friday", "Saturday", "Sunday", "Monday"][@day - 1]
  details("{weekday} {@day}", @huts.map(hut => ["Lake", "Pass"][hut - 1]).join(", "))
}

fn Model.sleepers(self, hut: Int, night: Int) -> Int {
  @order.sum(walker => {
    booking = walker.booking() else return 0
    if booking.huts.get(night - booking.day) == hut { Int(walker.entrant.size) } else { 0 }
  })
}

fn Model.would_overfill(self, hut: Int, bunks: Int) -> Bool {
  nights.any(night => @sleepers(hut, night) > bunks)
}

fn Shutdown.last(self) -> Int {
  if @is_two_nights { @first + 1 } else { @first }
}

// The days on which the booking would bring a party to the closed hut.
fn Shutdown.days_in(self, booking: Booking) -> List<Int> {
  nights.filter(
    night => @first <= night <= @last() and booking.huts.get(night - booking.day) == @hut
  )
}

fn Model.close(edit self, shutdowns: [Shutdown]) -> Impact {
  for shutdown in shutdowns {
    if not @shutdowns.has(shutdown) { @shutdowns.push(shutdown) }
  }

  var impact = Impact {}
  for turn in 0..@order.size {
    booking = @order[turn].booking() else continue
    if not shutdowns.flat_map(it => it.days_in(booking)).any(night => night >= @today) { continue }
    if booking.day > @today {
      impact.losing.push(turn + 1)
      @order[turn].outcome = :waiting
    } else {
      impact.walking.push(turn + 1)
    }
  }

  impact
}

fn Model.skips(self, booking: Booking) -> Bool {
  booking.day <= @today or @shutdowns.any(it => not it.days_in(booking).is_empty())
}

fn Model.can_award(self, booking: Booking, size: Int) -> Bool {
  if @skips(booking) { return false }
  for night, hut in booking.huts {
    if @sleepers(hut, booking.day + night) + size > @bunks[hut - 1] { return false }
  }

  true
}

// Whether the rules for entering trips allow these, if the party has the `entered` ones already.
fn Model.accepts(self, entrant: Entrant, entered: [Wish]) -> Bool {
  entrant.wishes.all(wish => {
    wish.huts.all(hut => entrant.size <= @bunks[hut - 1])
      and (entered.has(wish) or not wish.bookings().all(it => @skips(it)))
  })
}

fn Model.may_change_size(self, walker: Walker, size: Int) -> Bool {
  booking = walker.booking() else return walker.outcome is :waiting
  if booking.day < @today { return false }
  added = size - walker.entrant.size
  if added <= 0 { return true }
  for night, hut in booking.huts {
    if @sleepers(hut, booking.day + night) + added > @bunks[hut - 1] { return false }
  }

  @shutdowns.all(it => it.days_in(booking).is_empty())
}

// Returns the names of those who got a trip.
fn Model.serve(edit self) -> List<Text> {
  var winners = List<Text>()
  for turn in 0..@order.size {
    walker = copy @order[turn]
    if walker.outcome is not :waiting { continue }
    size = walker.entrant.size
    fitting =
      walker.entrant.wishes.map(wish => wish.bookings().find_where(it => @can_award(it, size)))
    choice = fitting.find_where(delay => delay is not none) else continue
    @order[turn].outcome = :awarded(choice, Delay(fitting[choice] else panic("that one fits")))
    winners.push(walker.name)
  }

  winners
}

fn Model.is_ahead(self, wish: Wish) -> Bool { wish.bookings().any(it => it.day > @today) }

fn Model.is_hoping(self, walker: Walker) -> Bool {
  walker.outcome is :waiting and walker.entrant.wishes.any(wish => @is_ahead(wish))
}

fn Model.standing(self, turn: Int) -> Standing {
  walker = @order[turn]
  (wishes, is_hoping) = (walker.entrant.wishes, @is_hoping(walker))
  Standing {
    position: turn + 1,
    outcome: walker.outcome,
    walk: walker.booking()
      .map(it => Walk { first_night: july(it.day).day_number(), huts: as_route(it.huts) }),
    waiting_ahead: @order[..turn].count(other => is_hoping and other.outcome is :waiting),
    may_give_up: is_hoping or (walker.booking() is some(booking) and booking.day >= @today),
    obstacles: if walker.outcome is :waiting {
      wishes.map(wish => if @is_ahead(wish) { Obstacle.no_room } else { Obstacle.too_late })
    } else {
      []
    },
  }
}

// The server refuses a trip that's listed twice, which parties.tests tries.
fn without_repeat(entrant: Entrant) -> Entrant {
  if entrant.wishes.get(1) == entrant.wishes[0] {
    Entrant { ..entrant, wishes: [entrant.wishes[0]] }
  } else {
    entrant
  }
}

fn as_route(huts: [HutId]) -> Route { Route(huts.map(id => Int(id))) }

fn as_party(entrant: Entrant) -> Party {
  trips = entrant.wishes.map(
    wish => trip_between(wish.day, wish.day + wish.date_count - 1, as_route(wish.huts))
  )
  party_of(entrant.size, Ranking(trips))
}

// The leader is enabled again afterward, so that the test can go on asking what they see.
fn try_removing(warden: TestClient, id: Str, turn: Int, is_disabled: Bool) -> Bool {
  leader_id = copy warden.send(Server.roster.list(id))[turn].leader_id
  warden.send(Server.people.set_disabled(leader_id, is_disabled))
  seen = Seen.of(warden.send(Server.roster.list(id))[turn])
  is_accepted = warden.send(Server.roster.remove(id, seen)) succeeds
  wait(5s)
  warden.send(Server.people.set_disabled(leader_id, false))
  is_accepted
}

// Takes the step on both sides. The server has to refuse it just when the model does. Returns
// the places of those whose trips were taken back.
fn take_step(
  edit model: Model,
  step: Step,
  id: Str,
  warden: TestClient,
  edit leaders: List<TestClient>,
) -> List<Int> {
  match step {
    :give_up(chosen) => {
      turn = chosen % model.order.size
      (seen, may_give_up) = (copy model.order[turn].outcome, model.standing(turn).may_give_up)
      is_accepted = give_up_seeing(leaders[turn], id, seen) succeeds
      expect is_accepted == (may_give_up or seen is :declined(_, _) | :left | :removed)
      if may_give_up {
        model.order[turn].outcome = if seen is :awarded(choice, delay) {
          :declined(choice, delay)
        } else {
          :left
        }
      }
    }
    :resize(hut, bunks) => if model.would_overfill(hut, bunks) {
      expect resize(warden, id, hut, bunks) fails e and e.message.contains("have been awarded")
    } else {
      resize(warden, id, hut, bunks)
      model.bunks[hut - 1] = bunks
    }
    :resize_both(a, b) => if model.would_overfill(1, a) or model.would_overfill(2, b) {
      expect resize_together(warden, id, [a, b]) fails e and e.message.contains("have been awarded")
    } else {
      resize_together(warden, id, [a, b])
      model.bunks = [a, b]
    }
    :close(shutdown, is_both_huts) => {
      huts: List<Int> = if is_both_huts { [1, 2] } else { [shutdown.hut] }
      impact = model.close(huts.map(hut => Shutdown { ..shutdown, hut: HutId(hut) }))
      expect close_huts(warden, id, huts, closed(shutdown.first, shutdown.last())) == impact
      return impact.losing
    }
    :lift_oldest(most) => {
      count = min(Int(most), model.shutdowns.size)
      lifted = model.shutdowns[..count].map(it => HutClosure {
        hut_id: it.hut,
        closure: closed(it.first, it.last()),
      })

      warden.send(Server.closures.lift(id, lifted))
      model.shutdowns.remove_range(0, count)
    }
    :remove(chosen, is_disabled) => {
      turn = chosen % model.order.size
      may_remove = is_disabled and model.standing(turn).may_give_up
      expect try_removing(warden, id, turn, is_disabled) == may_remove
      if may_remove { model.order[turn].outcome = :removed }
      if is_disabled { leaders[turn] = signed_in(model.order[turn].name) }
    }
    :change_trips(chosen, wishes, prefers_waiting) => {
      waiting =
        List.filled_by(model.order.size, at => at).filter(at => model.order[at].outcome is :waiting)
      turn = if prefers_waiting and not waiting.is_empty() {
        waiting[chosen % waiting.size]
      } else {
        chosen % model.order.size
      }

      walker = copy model.order[turn]
      wanted = without_repeat(Entrant { ..walker.entrant, wishes })
      may_change = walker.outcome is :waiting and model.accepts(wanted, walker.entrant.wishes)
      change = Edit<Party?>.of(as_party(walker.entrant), as_party(wanted))
      expect (leaders[turn].send(Server.parties.change_trips(id, change)) succeeds) == may_change
      if may_change { model.order[turn].entrant = wanted }
    }
    :change_size(chosen, size) => {
      turn = chosen % model.order.size
      may_change = model.may_change_size(model.order[turn], size)
      change = Edit<PartySize>.of(model.order[turn].entrant.size, size)
      expect (leaders[turn].send(Server.parties.change_size(id, change)) succeeds) == may_change
      if may_change { model.order[turn].entrant.size = size }
    }
    :enter_late(entrant, is_open) => {
      warden.send(Server.seasons.set_late_entries(id, is_open))
      walker = Walker { name: "late{model.late_tries}", entrant: without_repeat(entrant) }
      model.late_tries += 1
      (leader, entry) = (joined(walker.name), Edit<Party?>.of(none, as_party(walker.entrant)))
      may_enter = is_open and model.accepts(walker.entrant, [])
      expect (leader.send(Server.parties.enter_late(id, entry)) succeeds) == may_enter
      if may_enter {
        model.order.push(walker)
        leaders.push(leader)
      }
    }
    :next_day => {
      wait(day)
      model.today += 1
    }
    :crash => {
      kill()
      start([])
    }
  }

  []
}

test "a season on the server agrees with a plain model" (entrants: [Entrant; 5], steps: Steps)
    with scenarios {
  set_time_limit(5m)
  play(() => {
    id = open_summer(signed_in("admin"))
    var entered = List<Walker>()
    for at, entrant in entrants {
      entered.push(Walker { name: "leader{at}", entrant: without_repeat(entrant) })
      enter(joined(entered[at].name), id, as_party(entered[at].entrant))
    }

    wait(day * 121)
    warden = signed_in("admin")
    for hut in 1..=2 { resize(warden, id, hut, 3) }
    before_draw = checkpoint()
    draw_order(warden, id)

    // The order is all that the model takes from the server.
    positions = Map.of(entered, it => (copy it.name, standing(signed_in(it.name), id).position))
    var model = Model { order: entered.sorted_by(it => positions.get(it.name) else 0) }
    var leaders = model.order.map(it => signed_in(it.name))
    winners = model.serve()
    for turn, walker in model.order {
      expect standing(leaders[turn], id) == model.standing(turn)
      news: News = if winners.has(walker.name) { :won } else { :waitlisted }
      expect news_for(walker.name, before_draw) == [news]
      expect details_for(walker.name, before_draw) == (walker.booking()?.details() else [])
    }

    // At the end the first five parties give up in turn, so that every run tries declines.
    for step in steps + List.filled_by(5, turn => Step.give_up(Turn(turn))) {
      (since, earlier) = (checkpoint(), copy model.order)
      shut_out = take_step(edit model, step, id, warden, edit leaders)
      promoted = model.serve()
      huts = warden.send(Server.seasons.get(id)).huts
      expect huts[..2].map(hut => Int(hut.details.bunks)) == model.bunks
      listed = warden.send(Server.roster.list(id))
      expect listed.map(it => copy it.party) == model.order.map(it => as_party(it.entrant))
      for turn, walker in model.order {
        expect standing(leaders[turn], id) == model.standing(turn)
        news: List<News> = match (shut_out.has(turn + 1), promoted.has(walker.name)) {
          (_, false) if turn >= earlier.size => [:waits_late]
          (_, true) if turn >= earlier.size => [:won_late]
          (false, false)
            if walker.outcome is :removed and earlier[turn].outcome is not :removed => [:removed]
          (false, false) => []
          (false, true) if walker.entrant.size != earlier[turn].entrant.size => [:resized]
          (false, true) if walker.entrant != earlier[turn].entrant => [:refitted]
          (false, true) => [:promoted]
          (true, false) => [:displaced]
          (true, true) => [:rerouted]
        }

        expect news_for(walker.name, since) == news
        if promoted.has(walker.name) {
          expect details_for(walker.name, since) == walker.booking()?.details()
        }
      }
    }
  })
}
