// Where a leader plans one trip, by picking its dates and then its huts in order.
import icons { Icon }
import time { Date }
import widgets/dialog { AlertDialog }
import ../../share/hiking {
  Delay, Route, Trip, max_start_dates, max_trip_nights, start_problem, trip_problem,
}
import ../../src/seasons { SeasonInfo }
import ./dates
import ./trail { Trail, closed_starts_notice }

const gone_notice = "This trip was changed or removed on another device, so your change can't be kept. Discard it to see your list."

// It starts as a copy of `model`, and can't end up the same as one of `others`. It needs a start
// that wouldn't be skipped, unless it's one of those that are `entered` already. `is_gone` says
// that the trip that it would replace is no longer listed.
pub view TripDialog(
  season: SeasonInfo,
  party_size: Int,
  model: Trip?,
  others: List<Trip>,
  entered: List<Trip>,
  is_gone: Bool,
  on.keep: Trip,
  on.close,
) {
  var start: Date? = model?.start
  var last_start: Date? = if model is some(it) and it.max_delay > 0 {
    it.start.plus_days(it.max_delay)
  } else {
    none
  }

  var route: List<Int> = model?.huts else []
  live max_delay = days_between(@start, @last_start)
  live trip = planned_trip(@start, @max_delay, @route)
  live problem: Text? = match @trip {
    _ if is_gone => some(Text(gone_notice))
    some(planned) if others.has(planned) => some(Text("That trip is already on your list."))
    some(planned) => problem_with(planned, party_size, season, is_new: not entered.has(planned))
    none => range_problem(@max_delay)
  }

  <AlertDialog aria-label="Plan a trip" class="wide-dialog" on.close={on.close()}>
    <form on.submit={if @trip is some(trip) { on.keep(trip) }}>
      <h2>"Plan a trip"</h2>
      <div class="field-pair">
        <label>
          "First night"
          <input
            type="date"
            aria-label="First night"
            min="{season.schedule.first_night}"
            max="{season.schedule.last_night}"
            value={edit @start}
            required
          />
          <small>
            "The huts are open {dates.span(season.schedule.first_night, season.schedule.last_night)}."
          </small>
        </label>
        <label>
          "Latest first night"
          <input
            type="date"
            aria-label="Latest first night"
            min="{season.schedule.first_night}"
            max="{season.schedule.last_night}"
            value={edit @last_start}
          />
          <small>"Optional. You'll get the earliest date that fits."</small>
        </label>
      </div>
      <div class="stack">
        <p>"Pick a hut for each night, in order. For a rest day, pick the same one twice."</p>
        <div class="hut-picker">
          for hut in season.huts {
            <button
              type="button"
              aria-label="Sleep at {hut.details.name}"
              disabled={@route.size >= max_trip_nights}
              on.click={@route.push(hut.id)}
            >
              <span>{hut.details.name}</span>
              <small class="muted">{hut.details.bunks.with_noun("bunk", "bunks")}</small>
            </button>
          }
        </div>
      </div>
      if @trip is some(trip) {
        <div class="card">
          <Trail walk={trip.walk(0)} huts={season.huts} has_dates={trip.max_delay == 0}/>
        </div>
      } else {
        <p class="empty">"Your route will show here once it has a date and a hut."</p>
      }
      if @problem is some(problem) { <p class="alert warning" role="alert">{problem}</p> }
      <footer>
        <button
          type="button"
          class="ghost"
          disabled={@route.is_empty()}
          on.click={_ = @route.pop()}
        >
          <Icon name={icons.undo_2}/>"Remove last night"
        </button>
        <button type="button" on.click={on.close()}>"Discard"</button>
        <button class="primary" disabled={@trip is none or @problem is not none}>
          "Keep trip"
        </button>
      </footer>
    </form>
  </AlertDialog>
}

fn days_between(first: Date?, last: Date?) -> Int {
  (some(from), some(to)) = (first, last) else return 0
  to.day_number() - from.day_number()
}

fn planned_trip(start: Date?, max_delay: Int, route: List<Int>) -> Trip? {
  Trip { start: try start, huts: try Route.of(route), max_delay: try Delay.of(max_delay) }
}

fn range_problem(max_delay: Int) -> Text? {
  if max_delay < 0 {
    return "The latest first night can't come before the earliest."
  }

  if max_delay >= max_start_dates {
    return "A trip can have up to {max_start_dates} start dates."
  }

  none
}

fn problem_with(trip: Trip, party_size: Int, season: SeasonInfo, is_new: Bool) -> Text? {
  if trip_problem(trip, party_size, season.schedule, season.huts) is some(problem) {
    return problem
  }

  if not is_new { return none }
  problem = try start_problem(trip, season.huts, season.today)

  // The page can name the date that's closed, where the server only numbers the night.
  if trip.max_delay == 0 and trip.starts_after(season.today) {
    return closed_starts_notice(trip, season.huts)
  }

  problem
}
