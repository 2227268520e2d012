// Where a warden takes a season from its first hut to its draw.
import calls
import icons { Icon }
import locale
import router
import widgets/dialog
import ../../src/lottery { Terms }
import ../../src/roster { Entry }
import ../../src/seasons { SeasonInfo }
import ./hut_list { HutList }
import ./season_forms { EditSeasonDialog }
import ./season_layout { SeasonLayout }

view ManageScreen(id: Text) at "/seasons/{id}/manage" in SeasonLayout {
  live season = await Server.seasons.managed(id)
  live entries = await Server.roster.list(id)

  <div class="card stack next-step">
    match @season.stage {
      :preparing => <Publishing season={@season}/>
      :open | :closed => <Drawing
        season={@season}
        marked={@entries.count(entry => entry.shares_mailbox)}
      />
      :drawn => <Drawn season={@season}/>
    }
  </div>
  if not @entries.is_empty() {
    <Totals entries={@entries} is_drawn={@season.stage is :drawn}/>
  }
  <HutList season={@season} entries={@entries}/>
  if @season.stage is not :drawn { <SeasonButtons season={@season}/> }
}

view Publishing(season: SeasonInfo) {
  <h2>"Publish the season"</h2>
  <p>
    "Only wardens can see it so far. Once its huts are in, publish it so that parties can enter."
  </p>
  <button
    class="primary"
    disabled={season.huts.is_empty()}
    on.click={await Server.seasons.publish(season.id)}
  >
    "Publish"
  </button>
}

// `marked` is how many entries share a mailbox with another.
view Drawing(season: SeasonInfo, marked: Int) {
  live decision = calls.deciding_on(Terms { schedule: season.schedule, huts: season.huts })

  <h2>"{season.party_count.with_noun("party has", "parties have")} entered"</h2>
  <p>
    "The draw puts the parties in a random order, and gives each its best trip that still fits. Check the bunks first, because it only happens once."
  </p>
  <button
    class="primary"
    disabled={season.party_count == 0}
    on.click={
      detail: Text = "{marks_notice(marked)} {warning(season)}"
      if await dialog.confirm("Draw the order?", detail: detail, accept: "Draw now") {
        await Server.lottery.draw(season.id, @decision.seen)
      }
    }
  >
    <Icon name={icons.dices}/>"Draw the order"
  </button>
}

table marks_notice(marked: Int) -> Text {
  0    => "No entries are marked as sharing a mailbox."
  else => "{marked.with_commas()} entries are marked under Parties, because each shares a mailbox with another."
}

fn warning(season: SeasonInfo) -> Text {
  finality = "The order can never be drawn again."
  if season.stage is not :open { return finality }
  last_day = locale.date(season.schedule.last_entry_day)
  "Leaders have been told that they can enter through {last_day}, and drawing now ends that early. {finality}"
}

view Drawn(season: SeasonInfo) {
  <h2>"The order is drawn"</h2>
  <p>
    "When bunks come free, as when a leader declines or you add some, the waiting parties get them in that same order."
  </p>
  if season.takes_late_entries {
    <p>
      "Late entries are open. Each joins the back of the order, and gets a trip at once if one fits."
    </p>
    <button on.click={await Server.seasons.set_late_entries(season.id, false)}>
      "Shut late entries"
    </button>
  } else {
    <p>"Late entries are shut, so the waiting parties can try other trips first."</p>
    <button on.click={await Server.seasons.set_late_entries(season.id, true)}>
      "Open late entries"
    </button>
  }
}

view Totals(entries: List<Entry>, is_drawn: Bool) {
  live outcomes = entries.filter_map(entry => entry.outcome)

  <dl class="stats">
    <div><dt>"Parties"</dt><dd>{entries.size.with_commas()}</dd></div>
    <div><dt>"Hikers"</dt><dd>{entries.sum(entry => entry.party.size).with_commas()}</dd></div>
    if is_drawn {
      <div>
        <dt>"Have a trip"</dt>
        <dd>{@outcomes.count(it => it is :awarded(_, _)).with_commas()}</dd>
        <dd>"{@outcomes.count(it => it is :awarded(0, _)).with_commas()} with their 1st choice"</dd>
      </div>
      <div><dt>"Waiting"</dt><dd>{@outcomes.count(it => it is :waiting).with_commas()}</dd></div>
    }
  </dl>
}

view SeasonButtons(season: SeasonInfo) {
  live decision = calls.deciding_on(season)
  var is_editing = false

  <div class="row">
    <button on.click={@is_editing = true}>"Change name or dates"</button>
    if season.party_count == 0 {
      <button
        class="ghost danger"
        on.click={
          if await dialog.confirm(
            "Delete {season.schedule.name}?",
            accept: "Delete",
            is_destructive: true,
          ) {
            await Server.seasons.delete(@decision.seen)
            router.push("/")
          }
        }
      >
        "Delete season"
      </button>
    }
  </div>
  if @is_editing {
    <EditSeasonDialog season={season} on.close={@is_editing = false}/>
  }
}
