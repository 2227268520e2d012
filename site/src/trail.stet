// How a trip is shown.
import ../../share/hiking { Hut, Trip, Walk, hut_name }
import ./award { Award }
import ./dates

// `choice` counts from 0.
pub table choice_name(choice: Int) -> Text {
  0    => "1st choice"
  1    => "2nd choice"
  2    => "3rd choice"
  else => "{choice + 1}th choice"
}

// As in "3 nights from Sat, Jul 10".
pub fn walk_summary(walk: Walk) -> Text {
  "{walk.huts.size.with_noun("night", "nights")} from {dates.night_of(walk, 0)}"
}

// The same, or for a range, "3 nights from Sat, Jul 10 or any day through Mon, Jul 12".
pub fn trip_summary(trip: Trip) -> Text {
  first = walk_summary(trip.walk(0))
  if trip.max_delay == 0 { return first }
  "{first} or any day through {dates.night_of(trip.walk(trip.max_delay), 0)}"
}

// Says so if one of the walk's nights is closed.
fn closed_notice(walk: Walk, huts: [Hut]) -> Text? {
  at = try walk.closed_night(huts)
  "{hut_name(huts, walk.huts[at])} is closed on {dates.night_of(walk, at)}."
}

// Says so if some of the trip's start dates have a closed night.
pub fn closed_starts_notice(trip: Trip, huts: [Hut]) -> Text? {
  if trip.max_delay == 0 { return closed_notice(trip.walk(0), huts) }
  notices = List
    .filled_by(trip.max_delay + 1, delay => closed_notice(trip.walk(delay), huts))
    .filter_map(notice => copy notice)
  first = try notices.first()
  "Closures rule out {notices.size} of its {trip.max_delay + 1} start dates. {first}"
}

// A line with a stop for each night. They're only numbered if the date isn't settled.
pub view Trail(walk: Walk, huts: List<Hut>, has_dates: Bool = true) {
  <ol class="trail">
    for at, id in walk.huts key at {
      <li>
        <span>{hut_name(huts, id)}</span>
        <small>
          if has_dates { {dates.night_of(walk, at)} } else { "Night {at + 1}" }
        </small>
      </li>
    }
  </ol>
}

pub view CannotBeAwarded(problem: Str) {
  <span class="status warning">"This trip can't be awarded. {problem}"</span>
}

// One of a party's trips. `award` is the party's, which may be for another of them. `children` go
// at the end of its heading.
pub view TripCard(
  trip: Trip,
  choice: Int,
  huts: List<Hut>,
  award: Award? = none,
  children: view(),
) {
  live awarded = if award?.choice == choice { award?.walk } else { none }
  live notice = match @awarded {
    some(walk) => closed_notice(walk, huts)
    none => closed_starts_notice(trip, huts)
  }

  <article class="card stack trip">
    <div class="row">
      <h3>{choice_name(choice)}</h3>
      <span class="muted">{trip_summary(trip)}</span>
      <div class="row end">children()</div>
    </div>
    if trip.max_delay > 0 and @awarded is some(walk) {
      <strong>"Awarded from {dates.night_of(walk, 0)}"</strong>
    }
    <Trail
      walk={@awarded else trip.walk(0)}
      huts={huts}
      has_dates={trip.max_delay == 0 or @awarded is not none}
    />
    if @notice is some(notice) { <span class="status warning">{notice}</span> }
  </article>
}
