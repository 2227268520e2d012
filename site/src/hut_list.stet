// A warden's list of a season's huts, and the forms that add and edit one.
import calls
import editing { Draft }
import icons { Icon }
import widgets/dialog { Dialog }
import ../../share/hiking { Hut, HutDetails }
import ../../src/huts
import ../../src/seasons { SeasonInfo }
import ./layout { Field }

// As in "24 bunks · 2,310 m".
pub fn hut_facts(hut: HutDetails) -> Text {
  bunks = hut.bunks.with_noun("bunk", "bunks")
  if hut.altitude is some(meters) { "{bunks} · {meters.with_commas()} m" } else { bunks }
}

pub view HutList(season: SeasonInfo) {
  live bunks = season.huts.sum(hut => hut.details.bunks)

  <section>
    <hgroup><h2>"Huts"</h2><p>"{@bunks.with_noun("bunk", "bunks")} a night in all"</p></hgroup>
    if season.huts.is_empty() {
      <p class="empty">"Add the huts in the order that hikers reach them."</p>
    }
    <ul class="list huts">
      for hut in season.huts { <HutRow season={season} hut={hut}/> }
    </ul>
    if season.stage is not :drawn { <NewHutForm season_id={season.id}/> }
  </section>
}

view HutRow(season: SeasonInfo, hut: Hut) {
  live name = hut.details.name
  live decision = calls.deciding_on(hut)
  var is_editing = false

  <li tabindex="-1">
    <Icon name={icons.house}/>
    <div><strong>{@name}</strong><small>{hut_facts(hut.details)}</small></div>
    <button class="ghost" aria-label="Edit {@name}" on.click={@is_editing = true}>"Edit"</button>
    if season.stage is not :drawn {
      <button
        class="ghost"
        aria-label="Remove {@name}"
        on.click={
          if await dialog.confirm("Remove {@name}?", accept: "Remove hut", is_destructive: true) {
            await Server.huts.remove(season.id, @decision.seen)
          }
        }
      >
        "Remove"
      </button>
    }
    if @is_editing {
      <HutEditor season_id={season.id} hut={hut} on.close={@is_editing = false}/>
    }
  </li>
}

view NewHutForm(season_id: Text) {
  var draft = Draft<HutDetails>.blank()

  <form
    class="card new-hut"
    edits={edit @draft}
    key={season_id}
    on.submit={
      await Server.huts.add(season_id, form)
      form.reset()
    }
  >
    <HutFields hut={edit @draft}/>
    <button>"Add hut"</button>
  </form>
}

view HutEditor(season_id: Text, hut: Hut, on.close) {
  var draft = Draft.of(hut.details)

  <Dialog aria-label="Edit a hut" on.close={on.close()}>
    <form
      edits={edit @draft}
      key={hut.id}
      on.submit={
        await Server.huts.update(season_id, hut.id, form)
        on.close()
      }
    >
      <h2>"Edit {hut.details.name}"</h2>
      <HutFields hut={edit @draft}/>
      <footer>
        <button type="button" on.click={on.close()}>"Cancel"</button>
        <button class="primary">"Save"</button>
      </footer>
    </form>
  </Dialog>
}

view HutFields(edit hut: Draft<HutDetails>) {
  <Field label="Hut's name" value={edit @hut.name} required/>
  <Field label="Bunks" type="number" value={edit @hut.bunks} required/>
  <Field
    label="Altitude in meters"
    type="number"
    placeholder="Optional"
    value={edit @hut.altitude}
  />
}
