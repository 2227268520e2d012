// The date at the huts. `State.rules` is given the time of a change but not the time zone, so it
// only knows that date to within a day.
import time { Date }
import server/backend { ServerZone }

// Whether that could be the date in some time zone.
pub spec fn is_possible(today: Date, now: Moment) -> Bool {
  opaque

  today == time.date(now - 24h) or today == time.date(now) or today == time.date(now + 24h)
}

pub fn at(now: Moment, zone: ServerZone) -> Date {
  claim result == zone.to_local(now).date and is_possible(result, now)

  today = zone.to_local(now).date
  if not [time.date(now - 24h), time.date(now), time.date(now + 24h)].has(today) {
    panic("no time zone is more than a day from UTC")
  }

  today
}
