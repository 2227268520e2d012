// How the page writes dates.
import locale
import time { Date }
import ../../share/hiking { Closure, Walk }

// As in "Sat, Jul 10".
pub fn day(date: Date) -> Text {
  "{locale.date(date, :short_weekday)}, {locale.date(date, :month_and_day)}"
}

// As in "Jul 1 – Aug 31, 2027".
pub fn span(first: Date, last: Date) -> Text {
  start = locale.date(first, if first.year == last.year { :month_and_day } else { :medium })
  "{start} – {locale.date(last)}"
}

// As in "Jul 11 – Jul 12, 2027", or "Jul 11, 2027" for one night.
pub fn closed_nights(closure: Closure) -> Text {
  if closure.first_night == closure.last_night { return locale.date(closure.first_night) }
  span(closure.first_night, closure.last_night)
}

// The date of a walk's night, counting from 0.
pub fn night_of(walk: Walk, at: Int) -> Text { day(walk.date(at) else return "") }
