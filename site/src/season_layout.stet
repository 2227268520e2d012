// What goes around a season's screens.
import locale
import ../../share/calendar { Stage }
import ../../src/seasons { SeasonInfo }
import ./dates
import ./layout { Shell }

pub view SeasonLayout(id: Text, children: view()) at "/seasons/{id}" in Shell {
  live season = await Server.seasons.get(id)

  <title>"{@season.schedule.name} · Hut to Hut"</title>
  <header>
    <hgroup><h1>{@season.schedule.name}</h1><p>{summary(@season)}</p></hgroup>
    <StageBadge stage={@season.stage}/>
  </header>
  children()
}

pub fn summary(season: SeasonInfo) -> Text {
  schedule = season.schedule
  nights = dates.span(schedule.first_night, schedule.last_night)
  facts = "{nights} · {season.huts.size.with_noun("hut", "huts")}"
  if season.stage is not :open | :preparing { return facts }
  "{facts} · Enter by {locale.date(schedule.last_entry_day)}"
}

pub view StageBadge(stage: Stage) {
  <span class="badge stage" class.success={stage is :open} class.warning={stage is :closed}>
    {stage.label}
  </span>
}
