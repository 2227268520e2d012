// A season's dates, and how far along it is.
import time { Date }

pub const max_season_nights = 366

// A form shows the message that follows each `where`.
pub type Name = Text
  where not it.is_blank() and it.char_count() <= 60, "Enter a name of up to 60 characters."

pub data Schedule { name: Name, last_entry_day: Date, first_night: Date, last_night: Date }

pub fn Schedule.night_count(self) -> Int {
  @last_night.day_number() - @first_night.day_number() + 1
}

// `night` is a date's `day_number`.
pub spec fn Schedule.has_night(self, night: Int) -> Bool {
  @first_night.day_number() <= night <= @last_night.day_number()
}

pub fn Schedule.overlaps(self, other: Schedule) -> Bool {
  @first_night <= other.last_night and other.first_night <= @last_night
}

pub table Stage | label: Str {
  preparing     | "Not published"
  open          | "Taking entries"
  closed        | "Entries closed"
  drawn         | "Drawn"
}
