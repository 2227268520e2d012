// Guest lists on paper.
import test_tabs { BrowserTab, css }
import server/scenarios
import ../share/calendar { Name }
import ../share/hiking { HutDetails }
import ./fixtures { a_on, hut_a, party_of, trip_on }
import ./huts
import ./main { play }
import ./people { invited }
import ./staged { july_of }
import ./steps { draw_order, enter }

// In pixels, between Chromium's usual margins.
const a4_width = 717

// Prints the list for A on 10 July. If `hut` is given, the second party comes from it and goes
// back.
fn check_printout(party: Name, leader: Text, hut: Name?) {
  season = july_of(6, [party_of(4, [a_on(10)], name: "Marmots")])
  season.warden.send(Server.huts.add(season.id, HutDetails { name: hut else "C", bunks: 6 }))
  trip = if hut is none { a_on(10) } else { trip_on(9, [3, hut_a, 3]) }
  enter(invited("zed", full_name: leader).0, season.id, party_of(1, [trip], name: party))
  draw_order(season.warden, season.id)

  tab = season.warden.open_tab("/seasons/{season.id}/nights")
  tab.click("A on Sat, Jul 10: 5 of 6")
  tab.resize(a4_width, 1_000)
  tab.set_printing(true)
  expect tab.texts(css("dialog th")) == ["Party", "Leader", "People", "Coming from", "Going to"]
  rows = tab.texts(css("dialog td")).chunks(5).map(row => row.join(" | "))
  expect rows.size == 2 and rows.has("Marmots | Marmots | 4 | Starts here | Ends here")
  expect rows.has(
    as_read("{party} | {leader} | 1 | {hut else "Starts here"} | {hut else "Ends here"}")
  )
  check_is_on_paper(tab)

  // That hut's own list has its name as the heading.
  name = hut else return
  tab.set_printing(false)
  tab.click("Close")
  tab.click(css("tbody tr:first-child button.fill"))
  tab.set_printing(true)
  expect tab.texts(css("dialog h2")) == [as_read(name)]
  check_is_on_paper(tab)
}

// A test's tab reads a no-break space as a plain one.
fn as_read(text: Str) -> Text { text.replace("\u{A0}", " ") }

fn check_is_on_paper(tab: BrowserTab) {
  parts = css("dialog h2, dialog th, dialog td")
  for box in tab.bounding_boxes(parts) { expect 0 <= box.x and box.x + box.width <= F64(a4_width) }
  expect not tab.overflows_horizontally(parts)

  // Otherwise a browser shrinks the printout to fit.
  expect not tab.overflows_horizontally(css("html"))
}

test "long names leave all five columns on a printed guest list" with scenarios, test_tabs {
  hut: Name? = each(none, some(Name("W" + "O".repeat(59))))
  play(() => check_printout("W" + "O".repeat(59), "Zed" + "o".repeat(97), hut))
}

// What a name can be made of. They differ in width, in direction and in where a line may break.
table Filler | text: Str {
  wide       | "W"
  words      | "Wide word"
  unbroken   | "W\u{A0}W\u{2060}"
  chinese    | "山"
  arabic     | "جبل"
  emoji      | "🏔"
  widest     | "\u{FDFD}"
}

fn Filler.name(self, length: Int) -> Text {
  @text.repeat(length).chars.list()[..length - 1].map(char => Text("{char}")).join("") + "x"
}

type LongOne = party | leader | hut | all

test "any names that are accepted print whole" (filler: Filler, long: LongOne)
    with scenarios, test_tabs {
  set_time_limit(5m)
  play(
    () => check_printout(
      Name(filler.name(if long is :party | :all { 60 } else { 2 })),
      filler.name(if long is :leader | :all { 100 } else { 2 }),
      Name(filler.name(if long is :hut | :all { 60 } else { 2 })),
    )
  )
}
