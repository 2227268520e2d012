// Where a warden takes a season from its first hut to its draw.
import calls
import router
import widgets/dialog
import ../../src/seasons { SeasonInfo }
import ./hut_list { HutList }
import ./season_forms { EditSeasonDialog }
import ./season_layout { SeasonLayout }

view ManageScreen(id: Text) at "/seasons/{id}/manage" in SeasonLayout {
  live season = await Server.seasons.managed(id)

  <div class="card stack next-step">
    if @season.stage is :preparing { <Publishing season={@season}/> }
  </div>
  <HutList season={@season}/>
  <SeasonButtons season={@season}/>
}

view Publishing(season: SeasonInfo) {
  <h2>"Publish the season"</h2>
  <p>
    "Only wardens can see it so far. Once its huts are in, publish it so that parties can enter."
  </p>
  <button
    class="primary"
    disabled={season.huts.is_empty()}
    on.click={await Server.seasons.publish(season.id)}
  >
    "Publish"
  </button>
}

view SeasonButtons(season: SeasonInfo) {
  live decision = calls.deciding_on(season)
  var is_editing = false

  <div class="row">
    <button on.click={@is_editing = true}>"Change name or dates"</button>
    if season.party_count == 0 {
      <button
        class="ghost danger"
        on.click={
          if await dialog.confirm(
            "Delete {season.schedule.name}?",
            accept: "Delete",
            is_destructive: true,
          ) {
            await Server.seasons.delete(@decision.seen)
            router.push("/")
          }
        }
      >
        "Delete season"
      </button>
    }
  </div>
  if @is_editing {
    <EditSeasonDialog season={season} on.close={@is_editing = false}/>
  }
}
