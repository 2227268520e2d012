// How a warden draws a season's order.
import calls { Seen }
import time { Date }
import server/backend { After, Now, ServerZone, Staff, Tx }
import server/private_rows { Private }
import ../share/calendar { Schedule }
import ../share/hiking { Hut }
import ./access
import ./draws { Draw }
import ./letters
import ./state { State }

// What the warden was looking at when they chose to draw. More parties may enter meanwhile.
pub data Terms { schedule: Schedule, huts: List<Hut> }

// A transaction can't use a port, so the random bytes are fetched before it.
export mutation draw(
  _: Staff,
  now: Now,
  zone: ServerZone,
  season_id: Text,
  seen: Seen<Terms>,
) -> After<Drawing, ()> {
  After(Drawing { season_id, seen, seed: Random.bytes(32), today: zone.to_local(now).date })
}

data Drawing { season_id: Text, seen: Seen<Terms>, seed: List<u8>, today: Date }

Drawing is backend.Change {
  fn save(self, warden: Staff, edit db: State, edit tx: Tx) {
    season = access.managed_season(db, warden, @season_id)
    if db.draws.has(@season_id) {
      fail calls.invalid("The order has already been drawn, and can't be drawn again.")
    }

    @seen.check_unchanged(Terms { schedule: season.schedule, huts: season.huts })
    entries = access.parties(db, warden, @season_id)
    if entries.is_empty() { fail calls.invalid("No party has entered yet.") }

    drawn = Draw(entries, @seed, season.huts, tx.now, @today)
    db.draws.insert(@season_id, Private(@season_id, drawn))
    for place in drawn.places {
      news: letters.News = if place.outcome is :waiting { :waitlisted } else { :won }
      letters.queue(edit tx, @season_id, place.leader_id, news)
    }
  }
}
