// How a warden draws a season's order.
import calls { Seen }
import time { Date }
import server/backend { After, ServerZone, Staff, Tx }
import server/private_rows { Private }
import ../share/calendar { Schedule }
import ../share/hiking { Hut }
import ./access
import ./allotment { Place }
import ./draws { Draw, follows_seed }
import ./letters
import ./local_date
import ./state { State, is_served_on }

// What the warden was looking at when they chose to draw. More parties may enter meanwhile.
pub data Terms { schedule: Schedule, huts: List<Hut> }

// A transaction can't use a port, so the random bytes are fetched before it. The date isn't, since
// the day may end while the change waits its turn.
export mutation draw(
  _: Staff,
  zone: ServerZone,
  season_id: Text,
  seen: Seen<Terms>,
) -> After<Drawing, ()> {
  // Nobody can choose the seed, or work it out beforehand.
  claim if succeeds {
    any Random.bytes(size) returned seed { size >= 32 and result.value.seed == seed }
  }

  After(Drawing { season_id, seen, seed: Random.bytes(32), zone })
}

data Drawing { season_id: Text, seen: Seen<Terms>, seed: List<u8>, zone: ServerZone }

Drawing is backend.Change {
  fn save(self, warden: Staff, edit db: State, edit tx: Tx) {
    claim if succeeds {
      db.draws.has(@season_id) and is_served_on(@zone.to_local(tx.now).date, old db, db, @season_id)
    }

    claim if succeeds { follows_seed(db.places_in(@season_id), @seed) }
    claim if succeeds {
      letters.has_told_results(db.places_in(@season_id), @season_id)
    }

    places = @add_order(edit db, warden, tx.now, local_date.at(tx.now, @zone))
    letters.queue_results(edit tx, @season_id, places)

    prove state.is_served_at(tx.now, old db, db, @season_id)
  }
}

fn Drawing.add_order(self, edit db: State, warden: Staff, now: Moment, today: Date) -> List<Place> {
  claim identical(db.seasons, old db.seasons) and identical(db.parties, old db.parties)
  claim db.draws.differs_only_at(old db.draws, @season_id)
  claim if succeeds {
    not (old db).draws.has(@season_id)
      and db.draws.has(@season_id)
      and result == db.places_in(@season_id)
      and follows_seed(result, @seed)
      and db.is_within_bunks(@season_id)
      and is_served_on(today, old db, db, @season_id)
      and every place in result { db.has_entry(@season_id, place.leader_id, place.party) }
  }

  season = access.managed_season(db, warden, @season_id)
  if db.draws.has(@season_id) {
    fail calls.invalid("The order has already been drawn, and can't be drawn again.")
  }

  @seen.check_unchanged(Terms { schedule: season.schedule, huts: season.huts })
  entries = access.parties(db, warden, @season_id)
  if entries.is_empty() { fail calls.invalid("No party has entered yet.") }

  drawn = Draw(entries, @seed, season.huts, now, today)
  db.draws.insert(@season_id, Private(@season_id, drawn))
  drawn.places
}
