// How a trip is shown.
import ../../share/hiking { Hut, Trip, Walk, hut_name }
import ./dates

// `choice` counts from 0.
pub table choice_name(choice: Int) -> Text {
  0    => "1st choice"
  1    => "2nd choice"
  2    => "3rd choice"
  else => "{choice + 1}th choice"
}

// As in "3 nights from Sat, Jul 10".
pub fn walk_summary(walk: Walk) -> Text {
  "{walk.huts.size.with_noun("night", "nights")} from {dates.night_of(walk, 0)}"
}

pub fn trip_summary(trip: Trip) -> Text { walk_summary(trip.walk(0)) }

// Says so if one of the walk's nights is closed.
pub fn closed_notice(walk: Walk, huts: [Hut]) -> Text? {
  at = try walk.closed_night(huts)
  "{hut_name(huts, walk.huts[at])} is closed on {dates.night_of(walk, at)}."
}

// A line with a stop for each night.
pub view Trail(walk: Walk, huts: List<Hut>) {
  <ol class="trail">
    for at, id in walk.huts key at {
      <li>
        <span>{hut_name(huts, id)}</span>
        <small>{dates.night_of(walk, at)}</small>
      </li>
    }
  </ol>
}

// One of a party's trips. `children` go at the end of its heading.
pub view TripCard(trip: Trip, choice: Int, huts: List<Hut>, children: view()) {
  <article class="card stack trip">
    <div class="row">
      <h3>{choice_name(choice)}</h3>
      <span class="muted">{trip_summary(trip)}</span>
      <div class="row end">children()</div>
    </div>
    <Trail walk={trip.walk(0)} huts={huts}/>
    if closed_notice(trip.walk(0), huts) is some(notice) {
      <span class="status warning">{notice}</span>
    }
  </article>
}
