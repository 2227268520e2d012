// The forms for a season's name and dates.
import editing { Draft }
import router
import widgets/dialog { Dialog }
import ../../share/calendar { Schedule }
import ../../src/seasons { SeasonInfo }
import ./layout { Field }

pub view NewSeasonDialog(on.close) {
  var draft = Draft<Schedule>.blank()

  <Dialog aria-label="Add a season" on.close={on.close()}>
    <form
      edits={edit @draft}
      key="new-season"
      on.submit={
        id = await Server.seasons.create(form)
        router.push("/seasons/{id}/manage")
      }
    >
      <h2>"Add a season"</h2>
      <ScheduleFields schedule={edit @draft}/>
      <footer>
        <button type="button" on.click={on.close()}>"Cancel"</button>
        <button class="primary">"Add season"</button>
      </footer>
    </form>
  </Dialog>
}

pub view EditSeasonDialog(season: SeasonInfo, on.close) {
  var draft = Draft.of(season.schedule)

  <Dialog aria-label="Change the season" on.close={on.close()}>
    <form
      edits={edit @draft}
      key={season.id}
      on.submit={
        await Server.seasons.update(season.id, form)
        on.close()
      }
    >
      <h2>"Change the season"</h2>
      <ScheduleFields schedule={edit @draft}/>
      <footer>
        <button type="button" on.click={on.close()}>"Cancel"</button>
        <button class="primary">"Save"</button>
      </footer>
    </form>
  </Dialog>
}

view ScheduleFields(edit schedule: Draft<Schedule>) {
  <Field label="Name" value={edit @schedule.name} placeholder="Summer on the High Route" required/>
  <div class="field-pair">
    <Field label="First night" type="date" value={edit @schedule.first_night} required/>
    <Field label="Last night" type="date" value={edit @schedule.last_night} required/>
  </div>
  <Field label="Last day for entries" type="date" value={edit @schedule.last_entry_day} required/>
}
