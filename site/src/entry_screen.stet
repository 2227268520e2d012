// Where a leader enters a party and ranks its trips.
import drafts
import editing { Draft }
import icons { Icon }
import router
import extra/sortable { Sortable }
import widgets/toasts
import ../../share/hiking { Hut, Party, Trip, max_trips }
import ../../src/parties
import ../../src/results
import ../../src/seasons { SeasonInfo }
import ./hut_list { ClosedHuts }
import ./layout { Field }
import ./season_layout { SeasonLayout }
import ./trail { TripCard, choice_name, trip_summary }
import ./trip_dialog { TripDialog }

view EntryScreen(id: Text) at "/seasons/{id}/entry" in SeasonLayout {
  live season = await Server.seasons.get(id)
  live party = await Server.parties.mine(id)

  if @season.stage is :open {
    <EntryForm season={@season} party={@party} purpose={:entering}/>
    <ClosedHuts huts={@season.huts}/>
  } else {
    <p class="empty">"This season isn't taking entries."</p>
    <a href="/seasons/{id}">"Back to the season"</a>
  }
}

view LateEntryScreen(id: Text) at "/seasons/{id}/late" in SeasonLayout {
  live season = await Server.seasons.get(id)
  live party = await Server.parties.mine(id)
  live may_enter = @season.takes_late_entries and @party is none

  // The form stays once the party is in, since its save has yet to lead on to the result.
  var could_enter = @may_enter

  if @may_enter or @could_enter {
    <p class="alert">
      "The order has been drawn, so your party joins the back, behind {@season.party_count.with_noun("party", "parties")}. If one of your trips fits, it's yours at once, and otherwise you wait. Your party's name can't be changed afterward."
    </p>
    <EntryForm season={@season} party={none} purpose={:entering_late}/>
    <ClosedHuts huts={@season.huts}/>
  } else {
    <p class="empty">
      if @party is none {
        "This season isn't taking late entries."
      } else {
        "You've already entered a party in this season."
      }
    </p>
    <a href="/seasons/{id}">"Back to the season"</a>
  }
}

view NewTripsScreen(id: Text) at "/seasons/{id}/trips" in SeasonLayout {
  live season = await Server.seasons.get(id)
  live party = await Server.parties.mine(id)
  live standing = await Server.results.mine(id)
  live is_waiting = @standing?.outcome is some(:waiting)

  // The form stays if a trip comes free meanwhile, so that the leader is told what has happened.
  var was_waiting = @is_waiting

  if @is_waiting or @was_waiting {
    if @standing?.outcome is some(:awarded(_, _)) {
      <p class="alert success" role="status">
        <span>"Your party has a trip now. " <a href="/seasons/{id}">"See your trip"</a></span>
      </p>
    } else if @is_waiting {
      <p class="alert">
        "You keep your place in the order, and stop waiting for any trip that you take off the list. If one that you list fits, it's yours as soon as you save."
      </p>
    }
    <EntryForm season={@season} party={@party} purpose={:changing_trips}/>
    <ClosedHuts huts={@season.huts}/>
  } else {
    <p class="empty">"Only a party that's waiting can change its trips."</p>
    <a href="/seasons/{id}">"Back to the season"</a>
  }
}

table Purpose    | button: Str     | toast: Str {
  entering       | "Save entry"    | "Your entry is saved."
  entering_late  | "Join the back" | "Your late entry is in."
  changing_trips | "Save trips"    | "Your trips are saved."
}

// The trip that's open in the dialog. It either replaces one, or is added last. A position wouldn't
// say which, since the list follows what another device saves.
data Planning { model: Trip? = none, replaces: Trip? = none }

view EntryForm(season: SeasonInfo, party: Party?, purpose: Purpose) {
  var draft = Draft.of(party)
  var planning: Planning? = none
  live trips = @draft.trips.filter_map(trip => trip.value())

  fn keep(trip: Trip, replaces: Trip?) {
    if replaces is some(opened) {
      // If it has gone, the dialog stays open and says so.
      at = @draft.trips.find_where(listed => listed.value() == opened) else return
      @draft.trips[at].set(trip)
    } else {
      @draft.trips.push(Draft.of(trip))
    }

    @planning = none
  }

  <form
    class="entry"
    aria-label="Your entry"
    edits={edit @draft}
    key={season.id}
    on.submit={
      match purpose {
        :entering => await Server.parties.save(season.id, form)
        :entering_late => await Server.parties.enter_late(season.id, form)
        :changing_trips => await Server.parties.change_trips(season.id, form)
      }

      toasts.show(purpose.toast, kind: :success)
      router.push("/seasons/{season.id}")
    }
  >
    if purpose is not :changing_trips {
      <div class="field-pair short-form">
        <Field label="Party's name" value={edit @draft.name} required/>
        <Field label="People, including you" type="number" value={edit @draft.size} required/>
      </div>
    }
    <hgroup>
      <h2>"Your trips, best first"</h2>
      <p>
        "List up to {max_trips}, and drag to rank them. You'll get the first that fits on any of its start dates, so only list trips that you'd gladly walk."
      </p>
    </hgroup>
    <Sortable
      items={@trips}
      id={trip => (trip.start.day_number(), Int(trip.max_delay), copy trip.huts)}
      name={trip => trip_summary(trip)}
      label="Your trips"
      on.move={
        moved = @draft.trips.remove(value.from.index)
        @draft.trips.insert(value.to.index, moved)
      }
    >
      view row(trip) {
        at = @trips.find(trip) else return
        <RankedTrip
          trip={trip}
          choice={at}
          huts={season.huts}
          may_copy={@trips.size < max_trips}
          on.change={@planning = Planning { model: trip, replaces: trip }}
          on.duplicate={@planning = Planning { model: a_day_later(trip) }}
          on.remove={_ = @draft.trips.remove(at)}
        />
      }
    </Sortable>
    <div form-part={edit @draft.trips}>
      <button type="button" disabled={@trips.size >= max_trips} on.click={@planning = Planning {}}>
        <Icon name={icons.plus}/>"Add a trip"
      </button>
    </div>
    <drafts.Autosave name="entry"/>
    <footer>
      <button
        type="button"
        on.click={
          form.reset()
          router.push("/seasons/{season.id}")
        }
      >
        "Cancel"
      </button>
      <button class="primary">{purpose.button}</button>
    </footer>
  </form>
  if @planning is some(planning) {
    <TripDialog
      season={season}
      party_size={@draft.size.value() else 1}
      model={planning.model}
      others={@trips.filter(trip => planning.replaces != trip)}
      entered={party?.trips else []}
      is_gone={planning.replaces is some(opened) and not @trips.has(opened)}
      on.keep={keep(value, planning.replaces)}
      on.close={@planning = none}
    />
  }
}

// The usual fallback is the same route on another date.
fn a_day_later(trip: Trip) -> Trip? { Trip { ..trip, start: try trip.start.plus_days(1) } }

view RankedTrip(
  trip: Trip,
  choice: Int,
  huts: List<Hut>,
  may_copy: Bool,
  on.change,
  on.duplicate,
  on.remove,
) {
  live name = choice_name(choice)

  <TripCard trip={trip} choice={choice} huts={huts}>
    <button type="button" class="ghost small" aria-label="Change {@name}" on.click={on.change()}>
      "Change"
    </button>
    <button
      type="button"
      class="ghost small"
      aria-label="Copy {@name}"
      disabled={not may_copy}
      on.click={on.duplicate()}
    >
      "Copy"
    </button>
    <button type="button" class="ghost small" aria-label="Remove {@name}" on.click={on.remove()}>
      "Remove"
    </button>
  </TripCard>
}
