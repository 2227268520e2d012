// How a warden closes huts for some nights, and opens them again.
import calls { Seen }
import time { Date }
import server/backend { Now, ServerZone, Staff, Tx }
import ../share/hiking { Closure, Hut, closure_problem }
import ./access
import ./allotment { Place }
import ./huts { position_of, save_huts }
import ./letters
import ./state { Season, State, is_served_on }

// The parties that would lose their trips to a closure, and those that are already on their way to
// one of its nights. Each is given by its place in the order, where the first is 1.
pub data Impact { losing: List<Int> = [], walking: List<Int> = [] }

export query impact(
  warden: Staff,
  db: State,
  now: Now,
  zone: ServerZone,
  season_id: Text,
  hut_ids: List<Int>,
  closure: Closure,
) -> Impact {
  impact_on(db, warden, season_id, hut_ids, closure, zone.to_local(now).date)
}

// If each hut were closed by itself, closing the first could award a trip that closing the next
// takes back. `seen` keeps the warden from taking a trip from a party that they weren't shown.
export mutation close(
  warden: Staff,
  edit db: State,
  edit tx: Tx,
  zone: ServerZone,
  season_id: Text,
  hut_ids: List<Int>,
  closure: Closure,
  seen: Seen<Impact>,
) {
  claim if succeeds {
    is_served_on(zone.to_local(tx.now).date, old db, db, season_id)
  }

  claim if succeeds { letters.has_told_changes(old db, db, season_id) }

  claim if succeeds {
    every id in hut_ids {
      any hut in db.huts_in(season_id) { hut.id == id and hut.closures.has(closure) }
    }
  }

  closed = with_closure(access.managed_season(db, warden, season_id), hut_ids, closure)
  seen.check_unchanged(
    impact_on(db, warden, season_id, hut_ids, closure, zone.to_local(tx.now).date),
    message: "The parties that this affects have changed. Have another look first.",
  )
  save_huts(edit db, edit tx, warden, zone, season_id, closed)
}

pub data HutClosure { hut_id: Int, closure: Closure }

// This takes several for the reason that `huts.set_bunks` does. One that has been lifted already is
// passed over.
export mutation lift(
  warden: Staff,
  edit db: State,
  edit tx: Tx,
  zone: ServerZone,
  season_id: Text,
  lifted: List<HutClosure>,
) {
  claim if succeeds {
    is_served_on(zone.to_local(tx.now).date, old db, db, season_id)
  }

  claim if succeeds { letters.has_told_changes(old db, db, season_id) }
  claim if succeeds {
    every hut in db.huts_in(season_id) {
      every closure in hut.closures { not lifted.has(HutClosure { hut_id: hut.id, closure }) }
    }
  }

  opened = access.managed_season(db, warden, season_id).huts.map(hut => Hut {
    ..hut,
    closures: hut.closures.filter(closure => not lifted.has(HutClosure {
      hut_id: hut.id,
      closure,
    })),
  })

  save_huts(edit db, edit tx, warden, zone, season_id, opened)
}

fn with_closure(season: Season, hut_ids: [Int], closure: Closure) -> List<Hut> {
  if closure_problem(closure, season.schedule) is some(problem) { fail calls.invalid(problem) }
  if hut_ids.is_empty() { fail calls.invalid("Pick at least one hut.") }
  var closed = copy season.huts
  for id in hut_ids {
    at = position_of(season, id)
    if not closed[at].closures.has(closure) { closed[at].closures.push(closure) }
  }

  closed
}

fn impact_on(
  db: State,
  warden: Staff,
  season_id: Str,
  hut_ids: [Int],
  closure: Closure,
  today: Date,
) -> Impact {
  season = access.managed_season(db, warden, season_id)
  closed = with_closure(season, hut_ids, closure)
  draw = access.whole_draw(db, warden, season_id) else return Impact {}
  var found = Impact {}
  for at, place in draw.places {
    if place.loses_its_trip(season.huts, closed, today) { found.losing.push(at + 1) }
    if is_walking_toward(place, hut_ids, closure, today) { found.walking.push(at + 1) }
  }

  found
}

// Tonight still lies ahead, but a party that has passed the hut isn't affected.
fn is_walking_toward(place: Place, hut_ids: [Int], closure: Closure, today: Date) -> Bool {
  walk = place.held_walk() else return false
  walk.first_night <= today.day_number() and any at in 0..walk.huts.size {
    stay = walk.stay(at)
    hut_ids.has(stay.hut_id) and closure.has_night(stay.night) and today.day_number() <= stay.night
  }
}
