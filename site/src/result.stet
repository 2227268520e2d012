// What a leader sees after the draw.
import calls
import icons { Icon }
import widgets/dialog
import ../../share/hiking { Outcome, Party }
import ../../src/results { Stake }
import ../../src/seasons { SeasonInfo }
import ../../src/standings { Standing }
import ./award { Award, award_of }
import ./party_size { ChangeSizeButton }
import ./profile { Profile }
import ./trail { TripCard, choice_name, walk_summary }
import ./waiting { HoldupBadge, Waiting, has_start_ahead, holdups_of }

pub view Result(season: SeasonInfo, party: Party, standing: Standing) {
  live award = award_of(party, standing.outcome)
  live holdups = holdups_of(season, party, standing)

  <div class="card stack next-step" class.unlucky={standing.outcome is not :awarded(_, _)}>
    match standing.outcome {
      :awarded(_, _) => if @award is some(award) {
        <Awarded season={season} award={award} size={party.size}/>
      }
      :waiting => <Waiting season={season} holdups={@holdups}/>
      :declined(_, _) => <hgroup>
        <h2>"You declined your trip"</h2><p>"Thank you for freeing its bunks."</p>
      </hgroup>
      :left => <hgroup>
        <h2>"You left the waiting list"</h2><p>"We hope to see you another season."</p>
      </hgroup>
      :removed => <hgroup>
        <h2>"A warden removed your party"</h2>
        <p>"It has no trip, and isn't on the waiting list."</p>
      </hgroup>
    }
    <ChangeSizeButton season={season} size={party.size} standing={standing}/>
    if standing.may_give_up {
      <GiveUpButton
        season_id={season.id}
        stake={Stake { outcome: standing.outcome, walk: standing.walk }}
      />
    }
  </div>
  <dl class="stats">
    <div><dt>{party.name}</dt><dd>{party.size.with_noun("person", "people")}</dd></div>
    <div><dt>"Place in the draw"</dt><dd>"{standing.position} of {season.party_count}"</dd></div>
    if has_start_ahead(@holdups) {
      <div>
        <dt>"Waiting ahead of you"</dt>
        <dd>{standing.waiting_ahead.with_noun("party", "parties")}</dd>
      </div>
    }
  </dl>
  <h2>"What you asked for"</h2>
  for choice, trip in party.trips key choice {
    <TripCard trip={trip} choice={choice} huts={season.huts} award={@award}>
      if @holdups.get(choice) is some(holdup) {
        <HoldupBadge holdup={holdup}/>
      } else {
        <span class="badge" class.success={@award?.holds(choice) == true}>
          {verdict(standing.outcome, @award, choice)}
        </span>
      }
    </TripCard>
  }
}

// What became of one of the trips of a party that isn't waiting.
fn verdict(outcome: Outcome, award: Award?, choice: Int) -> Text {
  won = award else return if outcome is :removed { "Removed" } else { "Given up" }
  if choice < won.choice { return "Didn't fit at your turn" }
  if choice > won.choice { return "Not needed" }
  if won.is_held { "Yours" } else { "Declined" }
}

pub view OutcomeBadge(outcome: Outcome) {
  <span class="badge" class.success={outcome is :awarded(_, _)} class.warning={outcome is :waiting}>
    {outcome_label(outcome)}
  </span>
}

pub fn outcome_label(outcome: Outcome) -> Text {
  match outcome {
    :awarded(choice, _) => "Has {choice_name(choice)}"
    :waiting => "Waiting"
    :declined(_, _) => "Declined"
    :left => "Stopped waiting"
    :removed => "Removed by a warden"
  }
}

view Awarded(season: SeasonInfo, award: Award, size: Int) {
  <hgroup>
    <h2>"You're going! You have your {choice_name(award.choice)}"</h2>
    <p>"{walk_summary(award.walk)}, with {size.with_noun("bunk", "bunks")} on every night"</p>
  </hgroup>
  <Profile walk={award.walk} huts={season.huts}/>
}

view GiveUpButton(season_id: Text, stake: Stake) {
  live decision = calls.deciding_on(stake)
  live label = if stake.outcome is :waiting {
    "Leave the waiting list"
  } else {
    "Decline this trip"
  }

  <button
    on.click={
      detail = "Your party will be out of this season's lottery, and you can't undo that."
      if await dialog.confirm(
        "{@label}?",
        detail: detail,
        accept: "Give it up",
        decline: "Keep it",
        is_destructive: true,
      ) {
        await Server.results.give_up(season_id, @decision.seen)
      }
    }
  >
    <Icon name={icons.door_open}/>{@label}
  </button>
}
