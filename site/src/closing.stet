// Where a warden closes huts, after seeing whom that affects, and lifts closures.
import calls
import text_search
import time { Date }
import widgets/combobox { MultiSelect, Option }
import widgets/dialog { Dialog }
import ../../share/hiking { Closure, Hut, closure_problem }
import ../../src/closures { HutClosure, Impact }
import ../../src/roster { Entry }
import ../../src/seasons { SeasonInfo }
import ./award { award_of }
import ./dates
import ./trail { walk_summary }

// `first` starts out chosen.
pub view ClosingDialog(season: SeasonInfo, first: Hut, entries: List<Entry>, on.close) {
  var chosen: List<Option> = [option_for(first)]
  var search = ""
  var first_night: Date? = none
  var last_night: Date? = none
  live hut_ids = @chosen.filter_map(option => option.value.to_int())
  live options =
    season.huts.filter(hut => text_search.contains(hut.details.name, @search)).map(option_for)

  <Dialog aria-label="Close huts" on.close={on.close()}>
    <div class="stack">
      <h2>"Close huts"</h2>
      if season.stage is :drawn {
        <p class="alert">
          "Pick all the huts that close on these nights. If you close one at a time, a party can be given a trip that the next closure takes back."
        </p>
      }
      <div>
        <label for="huts-to-close">"Huts to close"</label>
        <MultiSelect
          id="huts-to-close"
          chosen={@chosen}
          options={@options}
          on.search={@search = value}
          on.change={@chosen = value}
        />
      </div>
      <div class="field-pair">
        <NightField label="First closed night" season={season} night={edit @first_night}/>
        <NightField label="Last closed night" season={season} night={edit @last_night}/>
      </div>
      if not @hut_ids.is_empty() and (@first_night, @last_night) is (some(start), some(end)) {
        closure = Closure { first_night: start, last_night: end }
        if closure_problem(closure, season.schedule) is some(problem) {
          <p class="alert warning" role="alert">{problem}</p>
          <Buttons on.cancel={on.close()}/>
        } else {
          <Preview
            key={(@hut_ids, start, end)}
            season={season}
            hut_ids={@hut_ids}
            closure={closure}
            entries={entries}
            on.close={on.close()}
          />
        }
      } else {
        <p class="empty">"Pick the huts and the nights, to see whom this affects."</p>
        <Buttons on.cancel={on.close()}/>
      }
    </div>
  </Dialog>
}

fn option_for(hut: Hut) -> Option { Option { value: "{hut.id}", label: hut.details.name } }

view NightField(label: Str, season: SeasonInfo, edit night: Date?) {
  <label>
    {label}
    <input
      type="date"
      min="{season.schedule.first_night}"
      max="{season.schedule.last_night}"
      value={edit @night}
    />
  </label>
}

view Preview(
  season: SeasonInfo,
  hut_ids: List<Int>,
  closure: Closure,
  entries: List<Entry>,
  on.close,
) {
  live impact = Server.closures.impact(season.id, hut_ids, closure)

  if @impact is some(impact) {
    if impact.losing.is_empty() {
      <p>"Nobody will lose a trip."</p>
    } else {
      <Parties class="losing" places={impact.losing} entries={entries}>
        <h3>
          "{impact.losing.size.with_noun("party will lose its trip", "parties will lose their trips")}"
        </h3>
        <p>"They'll wait again in their own places, and be told by email."</p>
      </Parties>
    }
    if not impact.walking.is_empty() {
      <Parties class="walking" places={impact.walking} entries={entries}>
        <h3>"{impact.walking.size.with_noun("party is", "parties are")} already walking there"</h3>
        <p>"They keep their trips and get no email, so you'll have to reach them yourself."</p>
      </Parties>
    }
  }
  <Buttons on.cancel={on.close()}>
    if @impact is some(impact) {
      <CloseButton
        impact={impact}
        hut_count={hut_ids.size}
        on.confirm={
          await Server.closures.close(season.id, hut_ids, closure, value)
          await on.close()
        }
      />
    }
  </Buttons>
}

view Buttons(children: view() = view() {}, on.cancel) {
  <footer class="row">
    <button class="end" on.click={on.cancel()}>"Cancel"</button>children()
  </footer>
}

// `places` count from 1. After the draw, `entries` are in the drawn order.
view Parties(places: List<Int>, entries: List<Entry>, children: view(), ...div) {
  <div ...>
    <hgroup>children()</hgroup>
    <ul class="list">
      for place in places {
        entry = entries.get(place - 1) else continue
        award = award_of(entry.party, entry.outcome) else continue
        if not award.is_held { continue }
        <li>
          <div>
            <strong>{entry.party.name}</strong>
            <small>"Led by {entry.leader} ({entry.email}) · {walk_summary(award.walk)}"</small>
          </div>
        </li>
      }
    </ul>
  </div>
}

view CloseButton(impact: Impact, hut_count: Int, on.confirm: calls.Seen<Impact>) {
  live decision = calls.deciding_on(impact)

  <button class="danger" on.click={await on.confirm(@decision.seen)}>
    if hut_count == 1 { "Close hut" } else { "Close {hut_count} huts" }
  </button>
}

// `first` starts out ticked.
pub view LiftingDialog(season: SeasonInfo, first: HutClosure, on.close) {
  var ticked: List<HutClosure> = [first]

  <Dialog aria-label="Lift closures" on.close={on.close()}>
    <div class="stack">
      <h2>"Lift closures"</h2>
      if season.stage is :drawn {
        <p class="alert">
          "Tick all that you mean to lift. Their bunks are offered at once, so if you lift one at a time, a party that needs several can lose them to a later party that needs just one."
        </p>
      }
      for hut in season.huts {
        for closure in hut.closures key (closure.first_night, closure.last_night) {
          own = HutClosure { hut_id: hut.id, closure }
          <label>
            <input
              type="checkbox"
              checked={@ticked.has(own)}
              on.change={if checked { @ticked.push(own) } else { @ticked.retain(it => it != own) }}
            />
            "{hut.details.name}, {dates.closed_nights(closure)}"
          </label>
        }
      }
      <Buttons on.cancel={on.close()}>
        <button
          class="primary"
          disabled={@ticked.is_empty()}
          on.click={
            await Server.closures.lift(season.id, @ticked)
            await on.close()
          }
        >
          "Lift the ticked closures"
        </button>
      </Buttons>
    </div>
  </Dialog>
}
