// Where a leader plans one trip, by picking its date and then its huts in order.
import icons { Icon }
import time { Date }
import widgets/dialog { AlertDialog }
import ../../share/hiking { Route, Trip, max_trip_nights, trip_problem }
import ../../src/seasons { SeasonInfo }
import ./dates
import ./trail { Trail, closed_notice }

// It starts as a copy of `model`, and can't end up the same as one of `others`. It can only have a
// closed night if it's one of those that are `entered` already.
pub view TripDialog(
  season: SeasonInfo,
  party_size: Int,
  model: Trip?,
  others: List<Trip>,
  entered: List<Trip>,
  on.keep: Trip,
  on.close,
) {
  var start: Date? = model?.start
  var route: List<Int> = model?.huts else []
  live trip = planned_trip(@start, @route)
  live problem = match @trip {
    some(planned) if others.has(planned) => some(Text("That trip is already on your list."))
    some(planned)
      if not entered.has(planned) and closed_notice(planned.walk(0), season.huts) is some(notice) =>
        some(notice)
    some(planned) => trip_problem(planned, party_size, season.schedule, season.huts)
    none => none
  }

  <AlertDialog aria-label="Plan a trip" class="wide-dialog" on.close={on.close()}>
    <form on.submit={if @trip is some(trip) { on.keep(trip) }}>
      <h2>"Plan a trip"</h2>
      <label>
        "First night"
        <input
          type="date"
          aria-label="First night"
          min="{season.schedule.first_night}"
          max="{season.schedule.last_night}"
          value={edit @start}
          required
        />
        <small>
          "The huts are open {dates.span(season.schedule.first_night, season.schedule.last_night)}."
        </small>
      </label>
      <div class="stack">
        <p>"Pick a hut for each night, in order. For a rest day, pick the same one twice."</p>
        <div class="hut-picker">
          for hut in season.huts {
            <button
              type="button"
              aria-label="Sleep at {hut.details.name}"
              disabled={@route.size >= max_trip_nights}
              on.click={@route.push(hut.id)}
            >
              <span>{hut.details.name}</span>
              <small class="muted">{hut.details.bunks.with_noun("bunk", "bunks")}</small>
            </button>
          }
        </div>
      </div>
      if @trip is some(trip) {
        <div class="card"><Trail walk={trip.walk(0)} huts={season.huts}/></div>
      } else {
        <p class="empty">"Your route will show here once it has a date and a hut."</p>
      }
      if @problem is some(problem) { <p class="alert warning" role="alert">{problem}</p> }
      <footer>
        <button
          type="button"
          class="ghost"
          disabled={@route.is_empty()}
          on.click={_ = @route.pop()}
        >
          <Icon name={icons.undo_2}/>"Remove last night"
        </button>
        <button type="button" on.click={on.close()}>"Discard"</button>
        <button class="primary" disabled={@trip is none or @problem is not none}>
          "Keep trip"
        </button>
      </footer>
    </form>
  </AlertDialog>
}

fn planned_trip(start: Date?, route: List<Int>) -> Trip? {
  Trip { start: try start, huts: try Route.of(route) }
}
