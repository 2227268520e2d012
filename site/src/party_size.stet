// Where a leader corrects the number of people after the draw.
import editing { Draft }
import icons { Icon }
import widgets/dialog { Dialog }
import widgets/toasts
import ../../share/hiking { PartySize }
import ../../src/parties
import ../../src/seasons { SeasonInfo }
import ../../src/standings { Standing }
import ./layout { Field }

pub view ChangeSizeButton(season: SeasonInfo, size: PartySize, standing: Standing) {
  live is_in_time = standing.walk is some(walk) and season.today.day_number() <= walk.first_night
  var is_editing = false

  if standing.outcome is :waiting or @is_in_time {
    <button on.click={@is_editing = true}>
      <Icon name={icons.users}/>"Change number of people"
    </button>
  }

  // The form stays if it becomes too late meanwhile, so that the leader is told why.
  if @is_editing {
    <SizeEditor
      season_id={season.id}
      size={size}
      has_trip={standing.walk is not none}
      on.close={@is_editing = false}
    />
  }
}

view SizeEditor(season_id: Text, size: PartySize, has_trip: Bool, on.close) {
  var draft = Draft.of(size)

  <Dialog aria-label="Number of people" on.close={on.close()}>
    <form
      edits={edit @draft}
      key={season_id}
      on.submit={
        await Server.parties.change_size(season_id, form)
        toasts.show("Your number of people is saved.", kind: :success)
        on.close()
      }
    >
      <h2>"How many of you are there?"</h2>
      <p>
        if has_trip {
          "You keep your trip. You can add people if every night has room. Bunks that you free go to waiting parties, so you may not get them back."
        } else {
          "You keep your place in the order. If one of your trips then fits, it's yours as soon as you save."
        }
      </p>
      <Field label="People, including you" type="number" value={edit @draft} required/>
      <footer>
        <button type="button" on.click={on.close()}>"Cancel"</button>
        <button class="primary">"Save"</button>
      </footer>
    </form>
  </Dialog>
}
