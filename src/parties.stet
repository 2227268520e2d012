// How a leader enters a party, and changes or withdraws it.
import calls { Edit, Seen }
import time { Date }
import server/backend { Now, ServerZone, Tx, User }
import server/private_rows { Private }
import ../share/hiking {
  Hut, Outcome, Party, PartySize, Trip, Walk, hut_name, start_problem, trip_problem,
}
import ./access
import ./draw_changes
import ./draws { has_changed_size, has_changed_trips, has_entered_late }
import ./letters
import ./local_date
import ./seasons { SeasonInfo }
import ./standings
import ./state { State, is_served_on }

export query mine(user: User, db: State, season_id: Text) -> Party? {
  access.own_party(db, user, season_id)
}

// The edit begins from none if the leader hasn't entered yet.
// allow(mass-assignment): every field of a Party is its leader's to set.
export mutation save(
  user: User,
  edit db: State,
  now: Now,
  zone: ServerZone,
  season_id: Text,
  change: Edit<Party?>,
) -> Party? {
  season = open_season(db, user, season_id, zone.to_local(now).date)
  saved = access.own_party(db, user, season_id)
  party = change.over(saved) else fail calls.invalid("Tell us about your party and its trips.")
  check_trips(season, party, saved?.trips else [])
  db.parties.put((season_id, user.id), Private(user.id, party))
  party
}

// allow(mass-assignment): `seen` is only compared.
export mutation withdraw(user: User, edit db: State, season_id: Text, seen: Seen<Party>) {
  party = access.own_party(db, user, season_id) else return
  db.check_not_drawn(season_id, "decline your trip or leave the waiting list instead")
  seen.check_unchanged(party)
  db.parties.remove((season_id, user.id))
}

// After the draw, this is how a waiting party asks for other trips.
// allow(mass-assignment): the name and the size are only compared.
export mutation change_trips(
  user: User,
  edit db: State,
  edit tx: Tx,
  zone: ServerZone,
  season_id: Text,
  change: Edit<Party?>,
) -> Party? {
  claim if succeeds {
    result is some(party)
      and has_changed_trips((old db).places_in(season_id), db.places_in(season_id), user.id, party)
  }

  claim if succeeds {
    is_served_on(zone.to_local(tx.now).date, old db, db, season_id)
  }

  claim if succeeds { letters.has_told_changes(old db, db, season_id) }

  today = local_date.at(tx.now, zone)
  standing = access.own_standing(db, user, season_id, today)
    else fail calls.not_found("You have no place in that draw.")
  check_is_waiting(standing.outcome)
  saved = access.own_party(db, user, season_id) else panic("each place has an entry")
  party = change.over(saved) else fail calls.invalid("Tell us about your party and its trips.")
  if party.name != saved.name {
    fail calls.invalid("The order has been drawn, so your party's name is fixed.")
  }

  if party.size != saved.size {
    fail calls.invalid("Change the number of people by itself, on your party's screen.")
  }

  season = seasons.describe(db, season_id, access.season(db, user, season_id), today)
  check_trips(season, party, saved.trips)
  notices = draw_changes.change_trips(edit db, user, season_id, party, today)
  letters.queue_all(edit tx, season_id, notices)

  prove state.is_served_at(tx.now, old db, db, season_id)
  party
}

// After the draw, this is how a leader corrects the number of people.
export mutation change_size(
  user: User,
  edit db: State,
  edit tx: Tx,
  zone: ServerZone,
  season_id: Text,
  change: Edit<PartySize>,
) -> PartySize {
  spec before = (old db).places_in(season_id)
  spec own = before.first_where(place => place.leader_id == user.id)
  spec day = zone.to_local((old tx).now).date

  // The party is still in time, and its leader was looking at the number that it had.
  claim if succeeds {
    own is some(place)
      and (place.outcome is :waiting or standings.can_give_up(place, day))
      and access.own_party(old db, user, season_id) is some(entry)
      and change.over(entry.size) succeeds
      and result == change.over(entry.size)
      and access.own_party(db, user, season_id) == Party { ..entry, size: result }
  }

  claim if fails { identical(db, old db) }
  claim if succeeds and own?.party.size == result { identical(db, old db) }
  claim if succeeds { letters.has_told_changes(old db, db, season_id) }
  claim if succeeds and not identical(db, old db) {
    has_changed_size(before, db.places_in(season_id), user.id, result)
      and is_served_on(day, old db, db, season_id)
  }

  today = local_date.at(tx.now, zone)
  standing = access.own_standing(db, user, season_id, today)
    else fail calls.not_found("You have no place in that draw.")
  if standing.outcome.is_final() { fail calls.invalid(is_out) }
  if standing.outcome is :awarded(_, _) and not standing.may_give_up {
    fail calls.invalid("It's too late for that, since the first night has passed.")
  }

  saved = access.own_party(db, user, season_id) else panic("each place has an entry")
  size = change.over(saved.size)
  if size == saved.size { return size }
  huts = access.season(db, user, season_id).huts
  if size > saved.size and standing.walk is some(walk) { check_is_open(walk, huts) }

  // Naming the night, the hut or the bunks that are left would show where the others sleep.
  notices = draw_changes.change_size(edit db, user, season_id, saved, size, today)
    else fail calls.invalid("Your trip doesn't have room for that many people on every night.")
  letters.queue_all(edit tx, season_id, notices)

  prove state.is_served_at(tx.now, old db, db, season_id)
  size
}

// A party keeps a night that's closed on its start date, but nobody more can have a bunk there.
fn check_is_open(walk: Walk, huts: [Hut]) {
  claim succeeds == walk.is_open(huts)

  at = walk.closed_night(huts) else return
  name = hut_name(huts, walk.huts[at])
  fail calls.invalid("{name} is closed on night {at + 1}, so nobody can be added to your trip.")
}

// This is apart from `save`, so that a form that was opened before the draw can't put a party at
// the back without its leader having been told.
// allow(mass-assignment): every field of a Party is its leader's to set.
export mutation enter_late(
  user: User,
  edit db: State,
  edit tx: Tx,
  zone: ServerZone,
  season_id: Text,
  change: Edit<Party?>,
) -> Party? {
  claim if succeeds {
    result is some(party)
      and has_entered_late((old db).places_in(season_id), db.places_in(season_id), user.id, party)
  }

  claim if succeeds {
    is_served_on(zone.to_local(tx.now).date, old db, db, season_id)
  }

  claim if succeeds { letters.has_told_changes(old db, db, season_id) }

  today = local_date.at(tx.now, zone)
  season = seasons.describe(db, season_id, access.season(db, user, season_id), today)
  if not season.takes_late_entries { fail calls.invalid("Late entries are shut.") }
  if access.own_party(db, user, season_id) is not none {
    fail calls.invalid("You've already entered a party in this season.")
  }

  party = change.over(none) else fail calls.invalid("Tell us about your party and its trips.")
  check_trips(season, party, [])
  notices = draw_changes.enter_late(edit db, user, season_id, party, today)
  letters.queue_all(edit tx, season_id, notices)

  prove state.is_served_at(tx.now, old db, db, season_id)
  party
}

const is_out = "Your party is out of this season's lottery."

fn check_is_waiting(outcome: Outcome) {
  match outcome {
    :waiting => {}
    :awarded(_, _) => fail calls.invalid(
      "Your party has a trip now. It keeps that one, and its trips can't be changed."
    )
    :declined(_, _) | :left | :removed => fail calls.invalid(is_out)
  }
}

fn open_season(db: State, user: User, id: Str, today: Date) -> SeasonInfo {
  season = seasons.describe(db, id, access.season(db, user, id), today)
  match season.stage {
    :open => season
    :preparing => fail calls.invalid("This season hasn't been published yet.")
    :closed => fail calls.invalid("The last day for entries has passed.")
    :drawn => fail calls.invalid("The order has been drawn, so entries are closed.")
  }
}

// A trip that was `entered` before its hut closed may stay, since the closure may be lifted. So may
// one that has passed.
fn check_trips(season: SeasonInfo, party: Party, entered: [Trip]) {
  claim if succeeds { party.is_within(season.schedule) }
  claim if succeeds { state.adds_no_closed_trip(party, entered, season.huts) }
  claim if succeeds {
    every trip in party.trips {
      entered.has(trip) or start_problem(trip, season.huts, season.today) is none
    }
  }

  for at, trip in party.trips {
    if trip_problem(trip, party.size, season.schedule, season.huts) is some(problem) {
      fail calls.invalid("Trip {at + 1}: {problem}")
    }

    if not entered.has(trip) and start_problem(trip, season.huts, season.today) is some(problem) {
      fail calls.invalid("Trip {at + 1}: {problem}")
    }

    if party.trips[..at].has(trip) { fail calls.invalid("Trip {at + 1} is on your list twice.") }
  }
}
