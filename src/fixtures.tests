// What the tests share. A scene starts on 2027-03-01.
import time { Date }
import ../share/calendar { Schedule }

pub fn date(text: Str) -> Date { Date.parse(text) else panic("that isn't a date") }
pub fn july(day: Int) -> Date { Date.of(2027, 7, day) else panic("that isn't in July") }

pub fn summer() -> Schedule {
  Schedule {
    name: "Summer",
    last_entry_day: date("2027-03-10"),
    first_night: july(1),
    last_night: july(31),
  }
}
