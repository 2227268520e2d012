// What goes around a season's screens.
import locale
import router
import ../../src/account
import ../../src/seasons { SeasonInfo }
import ./dates
import ./layout { Shell }

pub view SeasonLayout(id: Text, children: view()) at "/seasons/{id}" in Shell {
  live season = await Server.seasons.get(id)
  live is_warden = await Server.account.is_warden()
  live screen = router.segments().get(2) else "entry"

  <title>"{@season.schedule.name} · Hut to Hut"</title>
  <header>
    <hgroup><h1>{@season.schedule.name}</h1><p>{summary(@season)}</p></hgroup>
    <StageBadge season={@season}/>
  </header>
  if @is_warden {
    <nav class="season-nav" aria-label="This season">
      <a href="/seasons/{id}/manage" aria-current={if @screen == "manage" { "page" }}>
        "Overview"
      </a>
      <a href="/seasons/{id}/parties" aria-current={if @screen == "parties" { "page" }}>
        "Parties"
      </a>
      <a href="/seasons/{id}/nights" aria-current={if @screen == "nights" { "page" }}>
        "Nights"
      </a>
      <a href="/seasons/{id}" aria-current={if @screen is "entry" | "late" | "trips" { "page" }}>
        "My party"
      </a>
    </nav>
  }
  children()
}

pub fn summary(season: SeasonInfo) -> Text {
  schedule = season.schedule
  nights = dates.span(schedule.first_night, schedule.last_night)
  facts = "{nights} · {season.huts.size.with_noun("hut", "huts")}"
  if season.stage is not :open | :preparing { return facts }
  "{facts} · Enter by {locale.date(schedule.last_entry_day)}"
}

pub view StageBadge(season: SeasonInfo) {
  <span
    class="badge stage"
    class.success={season.stage is :open or season.takes_late_entries}
    class.warning={season.stage is :closed}
  >
    if season.takes_late_entries { "Taking late entries" } else { {season.stage.label} }
  </span>
}
