// Who sleeps at one hut on one night.
import fields
import locale
import time { Date }
import extra/data_table { Query, column }
import widgets/dialog { Dialog }
import ../../share/hiking { Hut, hut_name }
import ../../src/nights { Chart, Guest }

data Line { id: Text, guest: Guest, coming_from: Text, going_to: Text }

Line is fields.Fields

const headings: List<(Text, Text)> = [
  ("guest.party", "Party"), ("guest.leader", "Leader"), ("guest.size", "People"),
  ("coming_from", "Coming from"), ("going_to", "Going to"),
]

fn lines_for(guests: [Guest], huts: [Hut]) -> List<Line> {
  List.filled_by(guests.size, at => Line {
    id: "{at}",
    guest: guests[at],
    coming_from: guests[at].previous_hut.map(id => hut_name(huts, id)) else "Starts here",
    going_to: guests[at].next_hut.map(id => hut_name(huts, id)) else "Ends here",
  })
}

pub view GuestList(season_id: Text, hut: Hut, date: Date, chart: Chart, on.close) {
  live guests = Server.nights.guest_list(season_id, hut.id, date)
  live lines = @guests.map(loaded => lines_for(loaded, chart.huts))
  live columns = headings.map(((field, label)) => column(field, label, sortable: false))

  // One page holds them all, so that a printout is complete.
  live one_page = Query { page_size: max(1, @lines?.size else 0) }
  live table = data_table.table(@lines, line => line.id, @columns, @one_page)

  <Dialog aria-label="Guest list" class="wide-dialog guest-list" on.close={on.close()}>
    <div class="stack">
      <hgroup>
        <h2>{hut.details.name}</h2>
        <p>
          if chart.is_drawn { "Guests on " } else { "1st choices for " }
          {locale.date(date, :full)}
        </p>
      </hgroup>
      <data_table.Table table={@table} label="Guests" empty="Nobody sleeps here that night."/>
      <footer class="row">
        <button on.click={Window.print()}>"Print"</button>
        <button autofocus on.click={on.close()}>"Close"</button>
      </footer>
    </div>
  </Dialog>
}
