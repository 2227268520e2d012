// The dates, huts and parties that the tests share. A scene starts on 2027-03-01.
import calls { Seen }
import time { Date }
import ../share/calendar { Name, Schedule }
import ../share/hiking { Closure, Delay, Hut, HutDetails, Party, PartySize, Ranking, Route, Trip }
import ./lottery { Terms }

pub fn date(text: Str) -> Date { Date.parse(text) else panic("that isn't a date") }
pub fn july(day: Int) -> Date { Date.of(2027, 7, day) else panic("that isn't in July") }

pub fn summer() -> Schedule {
  Schedule {
    name: "Summer",
    last_entry_day: date("2027-03-10"),
    first_night: july(1),
    last_night: july(31),
  }
}

pub const lake = 1
pub const pass = 2
pub const ridge = 3

pub fn three_huts() -> List<Hut> {
  [
    Hut { id: lake, details: HutDetails { name: "Lake", bunks: 10, altitude: 1_800 } },
    Hut { id: pass, details: HutDetails { name: "Pass", bunks: 4, altitude: 2_600 } },
    Hut { id: ridge, details: HutDetails { name: "Ridge", bunks: 6, altitude: 2_200 } },
  ]
}

// What a warden sees of Summer with those three huts.
pub fn summer_terms() -> Seen<Terms> { Seen.of(Terms { schedule: summer(), huts: three_huts() }) }

pub fn trip_on(day_in_july: Int, huts: Route) -> Trip { Trip { start: july(day_in_july), huts } }

// The trip can start on either of those days in July, or on any between.
pub fn trip_between(first: Int, last: Int, huts: Route) -> Trip {
  Trip { start: july(first), huts, max_delay: Delay(last - first) }
}

// The huts of a season from `july_of` in staged.tests.
pub const hut_a = 1
pub const hut_b = 2

// A trip of one night at that hut.
pub fn a_on(day_in_july: Int) -> Trip { trip_on(day_in_july, [hut_a]) }
pub fn b_on(day_in_july: Int) -> Trip { trip_on(day_in_july, [hut_b]) }

pub fn party_of(size: PartySize, trips: Ranking, name: Name = "Marmots") -> Party {
  Party { name, size, trips }
}

pub fn closed(first_in_july: Int, last_in_july: Int) -> Closure {
  Closure { first_night: july(first_in_july), last_night: july(last_in_july) }
}
