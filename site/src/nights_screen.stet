// The wardens' chart of how full each hut is, night by night.
import fields
import time { Date }
import extra/data_table { Column, column }
import ../../share/hiking { Hut }
import ../../src/nights { Night }
import ./dates
import ./guest_list { GuestList }
import ./season_layout { SeasonLayout }

data Line { night: Night }

Line is fields.Fields

fn columns_for(huts: [Hut]) -> List<Column> {
  [column("night.date", "Night")]
    + huts.map(hut => column("{hut.id}", hut.details.name, has_data: false))
}

fn is_closed_on(date: Date, hut: Hut) -> Bool {
  hut.closures.any(closure => closure.has_night(date.day_number()))
}

view NightsScreen(
  id: Text,
  edit all_nights: Bool = false,
) at "/seasons/{id}/nights" in SeasonLayout {
  live chart = await Server.nights.chart(id)
  live lines = @chart.nights
    .filter(
      night => @all_nights
        or night.guests.sum() > 0
        or @chart.huts.any(hut => is_closed_on(night.date, hut))
    )
    .map(night => Line { night })
  live columns = columns_for(@chart.huts)
  live table = data_table.table(@lines, line => "{line.night.date}", @columns)
  var opened: (Hut, Date)? = none

  <header>
    <hgroup>
      if @chart.is_drawn {
        <h2>"Bunks awarded"</h2>
        <p>"Pick a hut's night to see its guest list."</p>
      } else {
        <h2>"Bunks asked for"</h2>
        <p>
          "This counts each party's 1st choice, on its first start date. Red means more people than bunks."
        </p>
      }
    </hgroup>
    <label>
      <input type="checkbox" role="switch" checked={edit @all_nights}/>"Show empty nights"
    </label>
  </header>
  <data_table.Table
    table={@table}
    label="Nights"
    empty="No night has any guests."
    cards={false}
    class="pin-first"
  >
    view cell(line, field) {
      night = line.night
      if @chart.huts.find_where(hut => "{hut.id}" == field) is some(at) {
        <Fill
          hut={@chart.huts[at]}
          date={night.date}
          guests={night.guests[at]}
          on.open={@opened = (@chart.huts[at], night.date)}
        />
      } else {
        {dates.day(night.date)}
      }
    }
  </data_table.Table>
  <data_table.Footer table={@table}/>
  if @opened is some((hut, date)) {
    <GuestList season_id={id} hut={hut} date={date} chart={@chart} on.close={@opened = none}/>
  }
}

// A bar that's as long as the hut is full. A closed night can still have guests who had already set
// out, or before the draw, first choices.
view Fill(hut: Hut, date: Date, guests: Int, on.open) {
  live bunks = hut.details.bunks
  live is_closed = is_closed_on(date, hut)

  if guests == 0 and @is_closed {
    <span class="fill closed">"Closed"</span>
  } else if guests == 0 {
    <span class="fill vacant">"–"</span>
  } else {
    <button
      class="plain fill"
      class.full={guests == @bunks}
      class.over={guests > @bunks}
      class.closed={@is_closed}
      style.background-size="{min(100, guests * 100 / @bunks)}%"
      aria-label="{hut.details.name} on {dates.day(date)}: {guests} of {@bunks}{if @is_closed { ", closed" } else { "" }}"
      on.click={on.open()}
    >
      if @is_closed { "Closed · " }
      "{guests} / {@bunks}"
    </button>
  }
}
