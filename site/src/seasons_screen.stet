// The first screen, which lists the seasons.
import icons { Icon }
import ../../src/account
import ../../src/parties
import ../../src/results
import ../../src/seasons { SeasonInfo }
import ./layout { Shell }
import ./panorama { Panorama }
import ./result { OutcomeBadge }
import ./season_forms { NewSeasonDialog }
import ./season_layout { StageBadge, summary }

view SeasonsScreen() at "/" in Shell {
  live listed = await Server.seasons.list()
  live is_warden = await Server.account.is_warden()
  var is_adding = false

  <title>"Seasons · Hut to Hut"</title>
  <Panorama>
    <h1>"Seasons"</h1>
    <p>"A bunk for everyone in your party, on every night of the way."</p>
  </Panorama>
  if @listed.is_empty() {
    <p class="empty">
      if @is_warden {
        "Start by adding a season. You'll enter its huts next."
      } else {
        "No season is open yet. Come back when the wardens have published one."
      }
    </p>
  }
  for season in @listed { <SeasonCard season={season} is_warden={@is_warden}/> }
  if @is_warden {
    <div>
      <button class="primary" on.click={@is_adding = true}>
        <Icon name={icons.plus}/>"New season"
      </button>
    </div>
  }
  if @is_adding { <NewSeasonDialog on.close={@is_adding = false}/> }
}

view SeasonCard(season: SeasonInfo, is_warden: Bool) {
  live party = Server.parties.mine(season.id)
  live standing = Server.results.mine(season.id)

  <article class="card row season">
    <hgroup>
      <h2>
        if is_warden {
          <a href="/seasons/{season.id}/manage">{season.schedule.name}</a>
        } else {
          <a href="/seasons/{season.id}">{season.schedule.name}</a>
        }
      </h2>
      <p>{summary(season)}</p>
    </hgroup>
    if @party is some(some(party)) {
      <span>"Your party: " <strong>{party.name}</strong></span>
    }
    if @standing is some(some(standing)) { <OutcomeBadge outcome={standing.outcome}/> }
    <StageBadge season={season}/>
    <Icon name={icons.chevron_right}/>
  </article>
}
