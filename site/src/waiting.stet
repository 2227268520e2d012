// Why a party is waiting, and what its leader could do about it.
import ../../share/hiking { Party, max_start_dates, start_problem, trip_problem }
import ../../src/seasons { SeasonInfo }
import ../../src/standings { Standing }
import ./trail { CannotBeAwarded }

// What keeps a waiting party from one of its trips. If several do, it's the first of these.
pub type Holdup = too_late | hut_too_small(problem: Text) | hut_closed | hut_full

// Gives one for each of the party's trips while it's waiting, and otherwise none. The server only
// says whether a start is still ahead, and the rest follows from the huts, which anyone may see.
pub fn holdups_of(season: SeasonInfo, party: Party, standing: Standing) -> List<Holdup> {
  if standing.outcome is not :waiting { return [] }
  List.filled_by(party.trips.size, choice => {
    trip = party.trips[choice]
    if standing.obstacles.get(choice) is some(:too_late) {
      Holdup.too_late
    } else if trip_problem(trip, party.size, season.schedule, season.huts) is some(problem) {
      :hut_too_small(problem)
    } else if start_problem(trip, season.huts, season.today) is not none {
      :hut_closed
    } else {
      :hut_full
    }
  })
}

pub fn has_start_ahead(holdups: [Holdup]) -> Bool { holdups.any(it => it is not :too_late) }

pub view HoldupBadge(holdup: Holdup) {
  match holdup {
    :too_late => <span class="badge">"Too late now"</span>
    :hut_too_small(problem) => <CannotBeAwarded problem={problem}/>
    :hut_closed => <span class="badge">"Hut closed"</span>
    :hut_full => <span class="badge">"Waiting for bunks"</span>
  }
}

pub view Waiting(season: SeasonInfo, holdups: List<Holdup>) {
  live has_nights_left = season.today < season.schedule.last_night
  live has_outgrown_any = holdups.any(it => it is :hut_too_small(_))
  live has_outgrown_all =
    @has_outgrown_any and holdups.all(it => it is :hut_too_small(_) | :too_late)

  <hgroup>
    if has_start_ahead(holdups) {
      <h2>"You're on the waiting list"</h2>
      <p>
        if @has_outgrown_all {
          "Each trip that you could still start has a hut with too few bunks for your party."
        } else {
          if @has_outgrown_any {
            "Your party is too large for some of your trips. On every date that you could start, each of the others has a night that's full or closed. "
          } else {
            "On every date that you could start, each of your trips has a night that's full or closed. "
          }
          "When bunks come free, the waiting parties get them in the drawn order, and we'll email you if one of yours fits."
        }
      </p>
    } else {
      <h2>"No trip came free in time"</h2>
      <p>
        if @has_nights_left {
          "It's too late for each of your start dates, but you still have your place in the order."
        } else {
          "We're sorry, and hope to see you another season."
        }
      </p>
    }
  </hgroup>
  if @has_nights_left {
    <p>
      if @has_outgrown_all {
        "Try other huts, or fewer people. You keep your place, and if a trip then fits, it's yours at once."
      } else {
        "Wider dates give you a better chance. A trip can have up to {max_start_dates} start dates, and if one fits, it's yours at once."
      }
    </p>
    <a class="button primary" href="/seasons/{season.id}/trips">"Change trips"</a>
  }
}
