// A season's huts, and the wardens' forms that add and edit them.
import calls
import editing { Draft }
import icons { Icon }
import widgets/dialog { Dialog }
import ../../share/hiking { Closure, Hut, HutDetails, bunks_by_hut, hut_name }
import ../../src/closures { HutClosure }
import ../../src/huts
import ../../src/roster { Entry }
import ../../src/seasons { SeasonInfo }
import ./closing { ClosingDialog, LiftingDialog }
import ./dates
import ./layout { Field }

// As in "24 bunks · 2,310 m".
pub fn hut_facts(hut: HutDetails) -> Text {
  bunks = hut.bunks.with_noun("bunk", "bunks")
  if hut.altitude is some(meters) { "{bunks} · {meters.with_commas()} m" } else { bunks }
}

// What leaders see of the closures.
pub view ClosedHuts(huts: List<Hut>) {
  live closed = huts.filter(hut => not hut.closures.is_empty())

  if not @closed.is_empty() {
    <h2>"Closed huts"</h2>
    <ul class="list closed-huts">
      for hut in @closed {
        nights = hut.closures.sorted_by(it => it.first_night).map(dates.closed_nights)
        <li><div><strong>{hut.details.name}</strong><small>{nights.join(" · ")}</small></div></li>
      }
    </ul>
  }
}

pub view HutList(season: SeasonInfo, entries: List<Entry>) {
  live bunks = season.huts.sum(hut => hut.details.bunks)
  var is_changing_bunks = false

  <section>
    <header>
      <hgroup><h2>"Huts"</h2><p>"{@bunks.with_noun("bunk", "bunks")} a night in all"</p></hgroup>
      if not season.huts.is_empty() {
        <button on.click={@is_changing_bunks = true}>"Change bunks"</button>
      }
    </header>
    if season.huts.is_empty() {
      <p class="empty">"Add the huts in the order that hikers reach them."</p>
    }
    <ul class="list huts">
      for hut in season.huts { <HutRow season={season} hut={hut} entries={entries}/> }
    </ul>
    if season.stage is not :drawn { <NewHutForm season_id={season.id}/> }
  </section>
  if @is_changing_bunks {
    <BunksEditor season={season} on.close={@is_changing_bunks = false}/>
  }
}

view HutRow(season: SeasonInfo, hut: Hut, entries: List<Entry>) {
  live name = hut.details.name
  live decision = calls.deciding_on(hut)
  var is_editing = false
  var is_closing = false

  <li tabindex="-1">
    <Icon name={icons.house}/>
    <div>
      <strong>{@name}</strong>
      <small>{hut_facts(hut.details)}</small>
      for closure in hut.closures.sorted_by(it => it.first_night)
          key (closure.first_night, closure.last_night) {
        <ClosureRow season={season} hut={hut} closure={closure}/>
      }
    </div>
    <button class="ghost" aria-label="Edit {@name}" on.click={@is_editing = true}>"Edit"</button>
    <button class="ghost" aria-label="Close {@name}" on.click={@is_closing = true}>"Close"</button>
    if season.stage is not :drawn {
      <button
        class="ghost"
        aria-label="Remove {@name}"
        on.click={
          if await dialog.confirm("Remove {@name}?", accept: "Remove hut", is_destructive: true) {
            await Server.huts.remove(season.id, @decision.seen)
          }
        }
      >
        "Remove"
      </button>
    }
    if @is_editing {
      <HutEditor season={season} hut={hut} on.close={@is_editing = false}/>
    }
    if @is_closing {
      <ClosingDialog season={season} first={hut} entries={entries} on.close={@is_closing = false}/>
    }
  </li>
}

view ClosureRow(season: SeasonInfo, hut: Hut, closure: Closure) {
  live nights = dates.closed_nights(closure)
  var is_lifting = false

  <div class="row closure">
    <span class="status warning">"Closed {@nights}"</span>
    <button
      class="ghost small"
      aria-label="Lift {hut.details.name}'s closure for {@nights}"
      on.click={@is_lifting = true}
    >
      "Lift"
    </button>
  </div>
  if @is_lifting {
    <LiftingDialog
      season={season}
      first={HutClosure { hut_id: hut.id, closure }}
      on.close={@is_lifting = false}
    />
  }
}

view NewHutForm(season_id: Text) {
  var draft = Draft<HutDetails>.blank()

  <form
    class="card new-hut"
    edits={edit @draft}
    key={season_id}
    on.submit={
      await Server.huts.add(season_id, form)
      form.reset()
    }
  >
    <HutFields hut={edit @draft}/>
    <button>"Add hut"</button>
  </form>
}

view HutEditor(season: SeasonInfo, hut: Hut, on.close) {
  var draft = Draft.of(hut.details)

  <Dialog aria-label="Edit a hut" on.close={on.close()}>
    <form
      edits={edit @draft}
      key={hut.id}
      on.submit={
        await Server.huts.update(season.id, hut.id, form)
        on.close()
      }
    >
      <h2>"Edit {hut.details.name}"</h2>
      if season.stage is :drawn {
        <p class="alert">"To add bunks at several huts, use Change bunks. {why_together}"</p>
      }
      <HutFields hut={edit @draft}/>
      <footer>
        <button type="button" on.click={on.close()}>"Cancel"</button>
        <button class="primary">"Save"</button>
      </footer>
    </form>
  </Dialog>
}

const why_together = "Added bunks are offered as soon as you save. If you save one hut at a time, a party that needs several can lose them to a later party that needs just one."

view BunksEditor(season: SeasonInfo, on.close) {
  var draft = Draft.of(bunks_by_hut(season.huts))

  <Dialog aria-label="Change bunks" on.close={on.close()}>
    <form
      edits={edit @draft}
      key={season.id}
      on.submit={
        await Server.huts.set_bunks(season.id, form)
        on.close()
      }
    >
      <h2>"Change bunks"</h2>
      if season.stage is :drawn {
        <p class="alert">"Save all your changes together. {why_together}"</p>
      }
      <div class="field-pair">
        for at, line in @draft {
          name = hut_name(season.huts, line.hut_id.value() else continue)
          <Field label="Bunks at {name}" type="number" value={edit @draft[at].bunks} required/>
        }
      </div>
      <footer>
        <button type="button" on.click={on.close()}>"Cancel"</button>
        <button class="primary">"Save"</button>
      </footer>
    </form>
  </Dialog>
}

view HutFields(edit hut: Draft<HutDetails>) {
  <Field label="Hut's name" value={edit @hut.name} required/>
  <Field label="Bunks" type="number" value={edit @hut.bunks} required/>
  <Field
    label="Altitude in meters"
    type="number"
    placeholder="Optional"
    value={edit @hut.altitude}
  />
}
