// Seasons, each of which has a lottery of its own.
import calls
import time { Date }
import server/backend { Now, ServerZone, Staff, Tx, User }
import ../share/calendar { Schedule, max_season_nights }
import ./access
import ./state { Season, State }

pub data SeasonInfo { key id: Text, schedule: Schedule }

// Gives the latest season first.
export query list(user: User, db: State) -> List<SeasonInfo> {
  access.seasons(db, user)
    .map(((id, season)) => SeasonInfo { id, schedule: season.schedule })
    .sorted_by(season => -season.schedule.first_night.day_number())
}

export mutation create(
  _: Staff,
  edit db: State,
  edit tx: Tx,
  now: Now,
  zone: ServerZone,
  schedule: Schedule,
) -> Text {
  id = tx.new_id()
  check_not_past(schedule.last_entry_day, zone.to_local(now).date)
  check_schedule(db, id, schedule)
  db.seasons.insert(id, Season { schedule })
  id
}

fn check_not_past(last_entry_day: Date, today: Date) {
  if last_entry_day < today {
    fail calls.invalid("The last day for entries has already passed.", field: "last_entry_day")
  }
}

fn check_schedule(db: State, id: Str, schedule: Schedule) {
  if schedule.last_entry_day >= schedule.first_night {
    fail calls.invalid("Entries have to end before the first night.", field: "last_entry_day")
  }

  if schedule.last_night < schedule.first_night {
    fail calls.invalid("The last night can't come before the first.", field: "last_night")
  }

  if schedule.night_count() > max_season_nights {
    fail calls.invalid("A season can't be longer than a year.", field: "last_night")
  }

  if db.overlapping_season(id, schedule) is some(other) {
    fail calls.invalid("Some of those nights already belong to {other.schedule.name}.")
  }
}
