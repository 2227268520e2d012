// The wardens' table of parties.
import calls
import fields
import icons { Icon }
import locale
import time
import extra/data_table { Column, DataTable, column }
import widgets/dialog { Dialog }
import ../../share/hiking { Hut, Trip, Walk, hut_name }
import ../../src/roster { Entry }
import ../../src/seasons { SeasonInfo }
import ./award { award_of }
import ./dates
import ./result { OutcomeBadge, outcome_label }
import ./season_layout { SeasonLayout }
import ./trail { TripCard }

// The table sorts and searches by these fields. The trip is the party's own, or else its first
// choice, and `start` is the awarded date, or else that trip's first.
data Line {
  entry: Entry,
  marks: Text,
  status: Text,
  trip: Trip,
  start: time.Date,
  is_awarded: Bool,
  route: Text,
}

Line is fields.Fields

// As in "Late, same mailbox".
fn marks_for(is_late: Bool, is_disabled: Bool, shares_mailbox: Bool) -> Text {
  var marks = List<Text>()
  if is_late { marks.push("late") }
  if is_disabled { marks.push("leader disabled") }
  if shares_mailbox { marks.push("same mailbox") }
  text = marks.join(", ")
  if text.is_empty() { text } else { text[..1].upper_ascii() + text[1..] }
}

fn line_for(entry: Entry, huts: [Hut]) -> Line {
  award = award_of(entry.party, entry.outcome)
  trip = entry.party.trips[award?.choice else 0]
  Line {
    entry,
    marks: marks_for(entry.is_late, entry.is_disabled, entry.shares_mailbox),
    status: entry.outcome.map(outcome_label) else "",
    trip,
    start: if award is some(won) { start_of(won.walk) } else { trip.start },
    is_awarded: award is not none,
    route: trip.huts.map(id => hut_name(huts, id)).join(" → "),
  }
}

fn start_of(walk: Walk) -> time.Date {
  walk.date(0) else panic("an entered trip lies within its season")
}

fn columns_for(is_drawn: Bool) -> List<Column> {
  party: List<Column> = [
    column("entry.party.name", "Party"),
    column("entry.leader", "Leader"),
    column("entry.email", "Email"),
    column("marks", "Marks", filter: true),
    column("entry.party.size", "People"),
  ]
  trip: List<Column> = [
    column("start", "Starts"),
    column(
      "route",
      if is_drawn { "Trip, or 1st choice" } else { "1st choice" },
      cell_class: "wrap",
    ),
  ]
  if not is_drawn { return party + trip }
  [column("entry.position", "Place")] + party + [column("status", "Result", filter: true)] + trip
}

view RosterScreen(id: Text) at "/seasons/{id}/parties" in SeasonLayout {
  live season = await Server.seasons.managed(id)
  live entries = await Server.roster.list(id)
  live is_drawn = @season.stage is :drawn
  live lines = @entries.map(entry => line_for(entry, @season.huts))
  live columns = columns_for(@is_drawn)
  live table = data_table.table(
    @lines,
    line => line.entry.leader_id,
    @columns,
    default_sort: if @is_drawn { "entry.position" } else { "entry.party.name" },
  )
  var open_id: Text? = none

  <DataTable table={@table} label="Parties" empty="No party has entered yet.">
    view cell(line, field) {
      match field {
        "entry.party.name" => <button class="link" on.click={@open_id = line.entry.leader_id}>
          // The icon is there to click on even if the name is invisible.
          <Icon name={icons.users}/>{line.entry.party.name}
        </button>
        "marks" => if not line.marks.is_empty() { <span class="badge warning">{line.marks}</span> }
        "status" => if line.entry.outcome is some(outcome) { <OutcomeBadge outcome={outcome}/> }
        "start" => <Starts line={line}/>
        else => "{@table.cell_text(line, field)}"
      }
    }
  </DataTable>
  if @entries.first_where(entry => entry.leader_id == @open_id) is some(entry) {
    <EntryDialog season={@season} entry={entry} on.close={@open_id = none}/>
  }
}

view Starts(line: Line) {
  live range = dates.span(line.trip.start, start_of(line.trip.walk(line.trip.max_delay)))

  if line.trip.max_delay == 0 {
    {locale.date(line.start)}
  } else if line.is_awarded {
    <div>{locale.date(line.start)}</div>
    <small class="muted">"Asked for {@range}"</small>
  } else {
    {@range}
  }
}

view EntryDialog(season: SeasonInfo, entry: Entry, on.close) {
  live decision = calls.deciding_on(entry)
  live award = award_of(entry.party, entry.outcome)

  <Dialog aria-label="A party's entry" class="wide-dialog" on.close={on.close()}>
    <div class="stack">
      <hgroup>
        <h2>{entry.party.name}</h2>
        <p>
          "{entry.party.size.with_noun("person", "people")}, led by {entry.leader} ({entry.email})"
        </p>
      </hgroup>
      for choice, trip in entry.party.trips key choice {
        <TripCard trip={trip} choice={choice} huts={season.huts} award={@award}>
          if @award?.holds(choice) == true {
            <span class="badge success">"Awarded"</span>
          }
        </TripCard>
      }
      <footer class="row">
        if entry.may_remove {
          <button
            class="ghost danger"
            on.click={
              if await dialog.confirm(
                "Take {entry.party.name} out of the draw?",
                detail: if season.stage is :drawn {
                  "Its leader's account is disabled. Any bunks that it has go to the waiting parties, and you can't undo that."
                } else {
                  ""
                },
                accept: "Remove",
                is_destructive: true,
              ) {
                await Server.roster.remove(season.id, @decision.seen)
                await on.close()
              }
            }
          >
            "Remove entry"
          </button>
        }
        <button class="end" autofocus on.click={on.close()}>"Close"</button>
      </footer>
    </div>
  </Dialog>
}
