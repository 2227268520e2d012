// A leader's own party in a season.
import calls
import locale
import widgets/dialog
import ../../share/hiking { Party, trip_problem }
import ../../src/parties
import ../../src/results
import ../../src/seasons { SeasonInfo }
import ./hut_list { ClosedHuts, hut_facts }
import ./result { Result }
import ./season_layout { SeasonLayout }
import ./trail { CannotBeAwarded, TripCard }

view PartyScreen(id: Text) at "/seasons/{id}" in SeasonLayout {
  live season = await Server.seasons.get(id)
  live party = await Server.parties.mine(id)
  live standing = await Server.results.mine(id)

  if @party is some(party) {
    match @standing {
      some(standing) => <Result season={@season} party={party} standing={standing}/>
      none => <Entered season={@season} party={party}/>
    }
  } else {
    <NotEntered season={@season}/>
  }
  <ClosedHuts huts={@season.huts}/>
}

view NotEntered(season: SeasonInfo) {
  if season.stage is :open {
    <div class="card stack next-step">
      <h2>"Put your party in the draw"</h2>
      <p>
        "The order is random, so entering early makes no difference. You'll get every night of one of your trips, or a place on the waiting list."
      </p>
      <a class="button primary" href="/seasons/{season.id}/entry">"Enter a party"</a>
    </div>
  } else if season.takes_late_entries {
    <div class="card stack next-step">
      <h2>"Late entries are open"</h2>
      <p>
        "The order has been drawn, so your party would join the back. You'll get every night of one of your trips at once, or a place on the waiting list."
      </p>
      <a class="button primary" href="/seasons/{season.id}/late">"Enter late"</a>
    </div>
  } else {
    <p class="empty">"You have no party in this season, and it isn't taking entries."</p>
  }
  <h2>"The huts"</h2>
  <div class="hut-cards">
    for hut in season.huts {
      <hgroup class="card"><h3>{hut.details.name}</h3><p>{hut_facts(hut.details)}</p></hgroup>
    }
  </div>
}

view Entered(season: SeasonInfo, party: Party) {
  live decision = calls.deciding_on(party)

  <div class="card stack next-step">
    <hgroup>
      <h2>"Your party is in the draw"</h2>
      <p>"{party.name} · {party.size.with_noun("person", "people")}"</p>
    </hgroup>
    <p>
      "{season.party_count.with_noun("party has", "parties have")} entered. "
      if season.stage is :open {
        "You can change your entry through {locale.date(season.schedule.last_entry_day)}, unless the order is drawn sooner."
      } else {
        "The wardens will draw the order next."
      }
    </p>
    <div class="row">
      if season.stage is :open {
        <a class="button primary" href="/seasons/{season.id}/entry">"Change entry"</a>
      }
      <button
        on.click={
          if await dialog.confirm(
            "Take {party.name} out of the draw?",
            accept: "Withdraw party",
            is_destructive: true,
          ) {
            await Server.parties.withdraw(season.id, @decision.seen)
          }
        }
      >
        "Withdraw"
      </button>
    </div>
  </div>
  for choice, trip in party.trips key choice {
    <TripCard trip={trip} choice={choice} huts={season.huts}>
      // A warden may have taken bunks away since the party entered.
      if trip_problem(trip, party.size, season.schedule, season.huts) is some(problem) {
        <CannotBeAwarded problem={problem}/>
      }
    </TripCard>
  }
}
