// What a leader sees after the draw.
import calls
import icons { Icon }
import widgets/dialog
import ../../share/hiking { Outcome, Party, max_start_dates, start_problem, trip_problem }
import ../../src/results { Stake }
import ../../src/seasons { SeasonInfo }
import ../../src/standings { Standing }
import ./award { Award, award_of }
import ./party_size { ChangeSizeButton }
import ./profile { Profile }
import ./trail { CannotBeAwarded, TripCard, choice_name, walk_summary }

pub view Result(season: SeasonInfo, party: Party, standing: Standing) {
  live award = award_of(party, standing.outcome)

  <div class="card stack next-step" class.unlucky={standing.outcome is not :awarded(_, _)}>
    match standing.outcome {
      :awarded(_, _) => if @award is some(award) {
        <Awarded season={season} award={award} size={party.size}/>
      }
      :waiting => <Waiting season={season} party={party} standing={standing}/>
      :declined(_, _) => <hgroup>
        <h2>"You declined your trip"</h2><p>"Thank you for freeing its bunks."</p>
      </hgroup>
      :left => <hgroup>
        <h2>"You left the waiting list"</h2><p>"We hope to see you another season."</p>
      </hgroup>
      :removed => <hgroup>
        <h2>"A warden removed your party"</h2>
        <p>"It has no trip, and isn't on the waiting list."</p>
      </hgroup>
    }
    <ChangeSizeButton season_id={season.id} size={party.size} standing={standing}/>
    if standing.may_give_up {
      <GiveUpButton
        season_id={season.id}
        stake={Stake { outcome: standing.outcome, walk: standing.walk }}
      />
    }
  </div>
  <dl class="stats">
    <div><dt>{party.name}</dt><dd>{party.size.with_noun("person", "people")}</dd></div>
    <div><dt>"Place in the draw"</dt><dd>"{standing.position} of {season.party_count}"</dd></div>
    if standing.outcome is :waiting and standing.may_give_up {
      <div>
        <dt>"Waiting ahead of you"</dt>
        <dd>{standing.waiting_ahead.with_noun("party", "parties")}</dd>
      </div>
    }
  </dl>
  <h2>"What you asked for"</h2>
  for choice, trip in party.trips key choice {
    <TripCard trip={trip} choice={choice} huts={season.huts} award={@award}>
      if hut_problem(season, party, standing, choice) is some(problem) {
        <CannotBeAwarded problem={problem}/>
      } else {
        <span class="badge" class.success={@award?.holds(choice) == true}>
          {verdict(
            standing,
            choice,
            is_closed: start_problem(trip, season.huts, season.today) is not none,
          )}
        </span>
      }
    </TripCard>
  }
}

// Says so if the party is still waiting for this trip, but is too large for one of its huts.
fn hut_problem(season: SeasonInfo, party: Party, standing: Standing, choice: Int) -> Text? {
  if standing.obstacles.get(choice) is not some(:no_room) { return none }
  trip_problem(party.trips[choice], party.size, season.schedule, season.huts)
}

pub view OutcomeBadge(outcome: Outcome) {
  <span class="badge" class.success={outcome is :awarded(_, _)} class.warning={outcome is :waiting}>
    {outcome_label(outcome)}
  </span>
}

pub fn outcome_label(outcome: Outcome) -> Text {
  match outcome {
    :awarded(choice, _) => "Has {choice_name(choice)}"
    :waiting => "Waiting"
    :declined(_, _) => "Declined"
    :left => "Stopped waiting"
    :removed => "Removed by a warden"
  }
}

view Awarded(season: SeasonInfo, award: Award, size: Int) {
  <hgroup>
    <h2>"You're going! You have your {choice_name(award.choice)}"</h2>
    <p>"{walk_summary(award.walk)}, with {size.with_noun("bunk", "bunks")} on every night"</p>
  </hgroup>
  <Profile walk={award.walk} huts={season.huts}/>
}

view Waiting(season: SeasonInfo, party: Party, standing: Standing) {
  live has_nights_left = season.today < season.schedule.last_night
  live outgrown = List
    .filled_by(party.trips.size, choice => hut_problem(season, party, standing, choice))
    .count(problem => problem is not none)
  live has_outgrown_all =
    @outgrown > 0 and @outgrown == standing.obstacles.count(obstacle => obstacle is :no_room)

  <hgroup>
    if standing.may_give_up {
      <h2>"You're on the waiting list"</h2>
      <p>
        if @has_outgrown_all {
          "Each trip that you could still start has a hut with too few bunks for your party."
        } else {
          if @outgrown > 0 {
            "Your party is too large for some of your trips. On every date that you could start, each of the others has a night that's full or closed. "
          } else {
            "On every date that you could start, each of your trips has a night that's full or closed. "
          }
          "When bunks come free, the waiting parties get them in the drawn order, and we'll email you if one of yours fits."
        }
      </p>
    } else {
      <h2>"No trip came free in time"</h2>
      <p>
        if @has_nights_left {
          "It's too late for each of your start dates, but you still have your place in the order."
        } else {
          "We're sorry, and hope to see you another season."
        }
      </p>
    }
  </hgroup>
  if @has_nights_left {
    <p>
      if @has_outgrown_all {
        "Try other huts, or fewer people. You keep your place, and if a trip then fits, it's yours at once."
      } else {
        "Wider dates give you a better chance. A trip can have up to {max_start_dates} start dates, and if one fits, it's yours at once."
      }
    </p>
    <a class="button primary" href="/seasons/{season.id}/trips">"Change trips"</a>
  }
}

view GiveUpButton(season_id: Text, stake: Stake) {
  live decision = calls.deciding_on(stake)
  live label = if stake.outcome is :waiting {
    "Leave the waiting list"
  } else {
    "Decline this trip"
  }

  <button
    on.click={
      detail = "Your party will be out of this season's lottery, and you can't undo that."
      if await dialog.confirm(
        "{@label}?",
        detail: detail,
        accept: "Give it up",
        decline: "Keep it",
        is_destructive: true,
      ) {
        await Server.results.give_up(season_id, @decision.seen)
      }
    }
  >
    <Icon name={icons.door_open}/>{@label}
  </button>
}

fn verdict(standing: Standing, choice: Int, is_closed: Bool) -> Text {
  match standing.outcome {
    :awarded(won, _) if won == choice => "Yours"
    :declined(won, _) if won == choice => "Declined"
    :awarded(won, _) | :declined(won, _) => if choice < won {
      "Didn't fit at your turn"
    } else {
      "Not needed"
    }
    :waiting => if standing.obstacles.get(choice) is some(:too_late) {
      "Too late now"
    } else if is_closed {
      "Hut closed"
    } else {
      "Waiting for bunks"
    }
    :left => "Given up"
    :removed => "Removed"
  }
}
