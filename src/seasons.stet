// Seasons, each of which has a lottery of its own.
import calls { Edit, Seen }
import time { Date }
import server/backend { Now, ServerZone, Staff, Tx, User }
import ../share/calendar { Schedule, Stage, max_season_nights }
import ../share/hiking { Hut }
import ./access
import ./state { Season, State }

pub data SeasonInfo {
  key id: Text,
  schedule: Schedule,
  huts: List<Hut>,
  stage: Stage,
  takes_late_entries: Bool,
  party_count: Int,
  today: Date,  // at the huts, which a leader's own clock may not agree with
}

pub fn describe(db: State, id: Str, season: Season, today: Date) -> SeasonInfo {
  SeasonInfo {
    id,
    schedule: season.schedule,
    huts: season.huts,
    stage: if db.draws.has(id) { :drawn } else { stage_before_draw(season, today) },
    takes_late_entries: season.takes_late_entries,
    party_count: db.parties.count_under(id),
    today,
  }
}

fn stage_before_draw(season: Season, today: Date) -> Stage {
  if not season.is_published { return :preparing }
  if today <= season.schedule.last_entry_day { :open } else { :closed }
}

// Gives the latest season first.
export query list(user: User, db: State, now: Now, zone: ServerZone) -> List<SeasonInfo> {
  access.seasons(db, user)
    .map(((id, season)) => describe(db, id, season, zone.to_local(now).date))
    .sorted_by(season => -season.schedule.first_night.day_number())
}

export query get(user: User, db: State, now: Now, zone: ServerZone, season_id: Text) -> SeasonInfo {
  describe(db, season_id, access.season(db, user, season_id), zone.to_local(now).date)
}

// The wardens' screens ask for this, so that a leader who opens one is turned away.
export query managed(
  warden: Staff,
  db: State,
  now: Now,
  zone: ServerZone,
  season_id: Text,
) -> SeasonInfo {
  describe(db, season_id, access.managed_season(db, warden, season_id), zone.to_local(now).date)
}

// Huts seldom change from year to year, so a season starts with those of the latest one.
export mutation create(
  _: Staff,
  edit db: State,
  edit tx: Tx,
  now: Now,
  zone: ServerZone,
  schedule: Schedule,
) -> Text {
  id = tx.new_id()
  check_not_past(schedule.last_entry_day, zone.to_local(now).date)
  check_schedule(db, id, schedule)
  latest = db.seasons.all().values().max_by(it => it.schedule.first_night) else Season { schedule }
  huts = latest.huts.map(hut => Hut { ..hut, closures: [] })
  db.seasons.insert(id, Season { schedule, huts, next_hut_id: latest.next_hut_id })
  id
}

export mutation update(
  warden: Staff,
  edit db: State,
  now: Now,
  zone: ServerZone,
  season_id: Text,
  change: Edit<Schedule>,
) -> Schedule {
  season = access.managed_season(db, warden, season_id)
  db.check_not_drawn(season_id, "the season's name and dates are fixed")
  schedule = change.over(season.schedule)
  if schedule.last_entry_day != season.schedule.last_entry_day {
    check_not_past(schedule.last_entry_day, zone.to_local(now).date)
  }

  check_schedule(db, season_id, schedule)
  for (_, party) in access.parties(db, warden, season_id) {
    if not party.is_within(schedule) {
      fail calls.invalid("Those dates leave out a trip that {party.name} asked for.")
    }
  }

  db.seasons.put(season_id, Season { ..season, schedule })
  schedule
}

export mutation publish(
  warden: Staff,
  edit db: State,
  now: Now,
  zone: ServerZone,
  season_id: Text,
) {
  season = access.managed_season(db, warden, season_id)
  if season.huts.is_empty() {
    fail calls.invalid("Add a hut before you publish the season.")
  }

  check_not_past(season.schedule.last_entry_day, zone.to_local(now).date)
  db.seasons.put(season_id, Season { ..season, is_published: true })
}

export mutation set_late_entries(warden: Staff, edit db: State, season_id: Text, are_open: Bool) {
  season = access.managed_season(db, warden, season_id)
  if not db.draws.has(season_id) { fail calls.invalid("Late entries come after the draw.") }
  db.seasons.put(season_id, Season { ..season, takes_late_entries: are_open })
}

export mutation delete(
  warden: Staff,
  edit db: State,
  now: Now,
  zone: ServerZone,
  seen: Seen<SeasonInfo>,
) {
  id = seen.value.id
  season = access.managed_season(db, warden, id)
  db.check_not_drawn(id, "the season can't be deleted")
  if db.parties.count_under(id) > 0 {
    fail calls.invalid("Parties have entered this season, so it can't be deleted.")
  }

  seen.check_unchanged(describe(db, id, season, zone.to_local(now).date))
  db.seasons.remove(id)
}

fn check_not_past(last_entry_day: Date, today: Date) {
  if last_entry_day < today {
    fail calls.invalid("The last day for entries has already passed.", field: "last_entry_day")
  }
}

fn check_schedule(db: State, id: Str, schedule: Schedule) {
  if schedule.last_entry_day >= schedule.first_night {
    fail calls.invalid("Entries have to end before the first night.", field: "last_entry_day")
  }

  if schedule.last_night < schedule.first_night {
    fail calls.invalid("The last night can't come before the first.", field: "last_night")
  }

  if schedule.night_count() > max_season_nights {
    fail calls.invalid("A season can't be longer than a year.", field: "last_night")
  }

  if db.overlapping_season(id, schedule) is some(other) {
    fail calls.invalid("Some of those nights already belong to {other.schedule.name}.")
  }
}
