// A leader's change to the number of people after the draw.
import calls { Edit }
import tasks
import test_tabs { BrowserTab, becomes_true, css }
import server/scenarios { checkpoint, kill, set_peer, start, wait }
import ../share/hiking { Party, PartySize }
import ./account { joined, signed_in }
import ./fixtures { a_on, b_on, hut_a, hut_b, july, party_of, trip_on }
import ./inbox { details, details_for, subjects_since }
import ./main { play }
import ./nights
import ./parties
import ./staged { July, drawn_with, july_of }

fn four_on_two_nights() -> Party {
  party_of(4, [trip_on(10, [hut_a, hut_b]), b_on(20)], name: "p")
}

fn sizes(season: July) -> List<Int> { season.entries().map(it => Int(it.party.size)) }

// What the chart says of that night, and the size of each party on its guest list.
fn headcounts_at(season: July, hut_id: Int, day_in_july: Int) -> (Int, List<Int>) {
  chart = season.warden.send(Server.nights.chart(season.id))
  listed = season.warden.send(Server.nights.guest_list(season.id, hut_id, july(day_in_july)))
  (chart.nights[day_in_july - 1].guests[hut_id - 1], listed.map(guest => guest.size))
}

const too_late = "It's too late for that, since the first night has passed."
const is_out = "Your party is out of this season's lottery."

test "a smaller party keeps its trip and its place, and counts at its new size" with scenarios {
  play(() => {
    (season, since) = (drawn_with([four_on_two_nights()]), checkpoint())
    season.change_size("p", 3)
    for _ in 0..2 {
      smaller = Party { ..four_on_two_nights(), size: 3 }
      expect signed_in("p").send(Server.parties.mine(season.id)) == smaller
      entry = season.entry("p")
      expect entry.party == smaller and entry.position == 1 and entry.outcome == :awarded(0, 0)
      expect headcounts_at(season, hut_a, 10) == (3, [3])
        and headcounts_at(season, hut_b, 11) == (3, [3])
      expect season.news(since) == [[]]
      kill()
      start([])
    }
  })
}

test "a larger party counts at its new size, and takes that to its fallback" with scenarios {
  play(() => {
    (season, since) = (drawn_with([four_on_two_nights()]), checkpoint())
    season.change_size("p", 5)
    expect headcounts_at(season, hut_a, 10) == (5, [5])
      and headcounts_at(season, hut_b, 11) == (5, [5])
    before = season.entries()
    for size in [0, 100] {
      body = "\{\"season_id\":\"{season.id}\",\"change\":\{\"was\":5,\"now\":{size}}}"
      reply = signed_in("p").post("/_calls/parties/change_size", body)
      expect reply.status() == 400 and reply.body.contains("Enter from 1 to 99 people.")
    }

    season.change_size("p", 5)
    expect season.entries() == before and season.news(since) == [[]]

    season.close(hut_a, 10, 10)
    expect season.outcomes() == [:awarded(1, 0)] and headcounts_at(season, hut_b, 20) == (5, [5])
  })
}

test "the number can be changed through the trip's start date" with scenarios {
  play(() => {
    var season = drawn_with([four_on_two_nights()])
    season.go_to(10)
    season.change_size("p", 3)
    season.go_to(11)
    expect season.change_size("p", 2) fails e and e.message == too_late
    expect sizes(season) == [3]
  })
}

test "an old screen can't change the number, and nor can a warden or another leader"
    with scenarios {
  play(() => {
    season = drawn_with([four_on_two_nights()])
    season.change_size("p", 3)
    sizes_tried: List<PartySize> = [2, 3, 4]
    for size in sizes_tried {
      stale = Edit<PartySize>.of(4, size)
      expect signed_in("p").send(Server.parties.change_size(season.id, stale)) fails e
        and e.message.contains("has changed since you saw it")
    }

    for other in [copy season.warden, joined("eve")] {
      expect other.send(Server.parties.change_size(season.id, Edit<PartySize>.of(3, 2))) fails e
        and e.kind is :not_found
    }

    expect sizes(season) == [3]
  })
}

test "a waiting party keeps its place, and later gets a trip at its new size" with scenarios {
  play(() => {
    season = drawn_with([party_of(6, [a_on(10)], name: "p"), party_of(4, [a_on(10)], name: "q")])
    since = checkpoint()
    season.change_size("q", 2)
    expect season.entry("q").position == 2 and season.outcomes() == [:awarded(0, 0), :waiting]
    expect season.news(since) == [[], []]

    season.give_up("p")
    expect season.outcomes()[1] == :awarded(0, 0) and headcounts_at(season, hut_a, 10) == (2, [2])
    expect season.change_size("p", 5) fails e and e.message == is_out
    expect sizes(season) == [6, 2]
  })
}

test "a late party can change its number once late entries are shut, and is still marked as late"
    with scenarios {
  play(() => {
    season = drawn_with([party_of(4, [a_on(10)], name: "p")])
    season.set_late_entries(true)
    _ = joined("s")
    season.enter_late("s", [b_on(20)])
    season.set_late_entries(false)
    season.change_size("s", 3)
    entry = season.entry("s")
    expect entry.party.size == 3 and entry.position == 2 and entry.is_late
    expect entry.outcome == :awarded(0, 0) and sizes(season) == [4, 3]
  })
}

// ## Room on the trip, and the parties that wait

const no_room = "Your trip doesn't have room for that many people on every night."

test "a party can grow into the last bunk but no further, and a refusal changes nothing"
    with scenarios {
  play(() => {
    season = drawn_with([four_on_two_nights(), party_of(1, [b_on(11)], name: "q")])
    (before, since) = (season.entries(), checkpoint())

    // Its fallback has room for 6, and no hut has room for 7.
    expect season.change_size("p", 6) fails e and e.message == no_room
    expect season.change_size("p", 7) fails e and e.message == no_room
    expect season.entries() == before and season.news(since) == [[], []]
    expect signed_in("p").send(Server.parties.mine(season.id)) == four_on_two_nights()

    season.change_size("p", 5)
    expect headcounts_at(season, hut_b, 11) == (6, [5, 1])
  })
}

test "a party can't grow on a night that closed after it set out, but can shrink" with scenarios {
  play(() => {
    var season = drawn_with([four_on_two_nights()])
    season.go_to(10)
    season.close(hut_b, 11, 11)
    expect season.change_size("p", 5) fails e
      and e.message == "B is closed on night 2, so nobody can be added to your trip."
    season.change_size("p", 3)
    expect season.outcomes() == [:awarded(0, 0)] and sizes(season) == [3]
  })
}

// P fills A on July 10, and Q and then R wait for it.
fn full_with_two_waiting() -> July {
  drawn_with([
    party_of(6, [a_on(10)], name: "p"),
    party_of(3, [a_on(10)], name: "q"),
    party_of(2, [a_on(10)], name: "r"),
  ])
}

test "bunks that a party frees go to the waiting parties in order, and can't be taken back"
    with scenarios {
  play(() => {
    (season, since) = (full_with_two_waiting(), checkpoint())
    season.change_size("p", 3)
    expect season.outcomes() == [:awarded(0, 0), :awarded(0, 0), :waiting]
    expect season.news(since) == [[], [:promoted], []]
    expect season.change_size("p", 4) fails e and e.message == no_room
  })
}

test "a party can grow past one that waits ahead of it, which is only emailed once it fits"
    with scenarios {
  play(() => {
    var season = drawn_with([
      party_of(3, [a_on(10)], name: "p"),
      party_of(4, [a_on(10)], name: "q"),
      party_of(1, [a_on(10)], name: "r"),
    ])
    season.go_to_date("2027-06-15")
    since = checkpoint()
    season.change_size("r", 3)
    season.change_size("p", 1)
    expect sizes(season) == [1, 4, 3]
    expect season.outcomes() == [:awarded(0, 0), :waiting, :awarded(0, 0)]

    season.give_up("r")
    expect season.outcomes() == [:awarded(0, 0), :awarded(0, 0), :declined(0, 0)]
    expect season.news(since) == [[], [:promoted], []]
    expect subjects_since(since) == ["A trip has come free"]
  })
}

test "a waiting party that now fits gets its trip at once, and is told why" with scenarios {
  play(() => {
    (season, since) = (full_with_two_waiting(), checkpoint())
    season.change_size("p", 5)
    season.change_size("r", 1)
    expect season.outcomes() == [:awarded(0, 0), :waiting, :awarded(0, 0)]
    expect season.news(since) == [[], [], [:resized]]
    expect details_for("r", since) == details("Saturday 10", "A")
  })
}

test "a letter about a new size that replaces held-up news of a closure still gives that news"
    with scenarios {
  play(() => {
    season = drawn_with([four_on_two_nights(), party_of(3, [b_on(20)], name: "q")])
    since = checkpoint()
    set_peer("smtp", :down)
    season.close(hut_a, 10, 10)
    wait(1m)
    season.change_size("p", 3)
    set_peer("smtp", :ok)
    wait(10m)
    expect season.news(since) == [[:restored], []]
  })
}

test "trips that a party doesn't hold never block a change, and it doesn't move up to one"
    with scenarios {
  play(() => {
    var season = drawn_with([
      party_of(4, [a_on(10)], name: "p"),
      party_of(4, [a_on(10), b_on(20)], name: "q"),
      party_of(4, [a_on(10)], name: "r"),
    ])
    season.change_size("q", 2)
    season.change_size("r", 99)
    expect season.outcomes() == [:awarded(0, 0), :awarded(1, 0), :waiting]

    // Now Q's 1st choice and R's only trip have passed, and are closed too.
    season.go_to(12)
    season.close(hut_a, 10, 10)
    season.change_size("q", 6)
    season.change_size("r", 1)
    expect season.outcomes() == [:awarded(0, 0), :awarded(1, 0), :waiting]
    expect sizes(season) == [4, 6, 1]
  })
}

test "the number can't be changed this way before the draw, or once a party is out" with scenarios {
  play(() => {
    season = july_of(6, ["p", "q", "r"].map(name => party_of(6, [a_on(10)], name: Text(name))))
    expect season.change_size("p", 3) fails e and e.kind is :not_found
    season.draw()
    season.set_disabled("r", true)
    season.remove("r")
    season.set_disabled("r", false)
    for name in ["q", "p"] { season.give_up(name) }
    expect season.outcomes() == [:declined(0, 0), :left, :removed]
    for name in season.names {
      expect season.change_size(name, 3) fails e and e.message == is_out
    }
  })
}

test "when two leaders add people at once, only one gets the last bunks" with scenarios {
  play(() => {
    season = drawn_with([party_of(2, [a_on(10)], name: "p"), party_of(2, [a_on(10)], name: "q")])
    (p_grew, q_grew) = tasks.all(
      () => season.change_size("p", 4) succeeds,
      () => season.change_size("q", 4) succeeds,
    )
    expect p_grew != q_grew and sizes(season) == if p_grew { [4, 2] } else { [2, 4] }
  })
}

// ## Through the page

const change_button = "Change number of people"

fn start_typing(tab: BrowserTab, size: Str) {
  tab.click(change_button)
  tab.type("People, including you", size)
}

test "a leader saves a new number, and it shows on their screen and the wardens'"
    with scenarios, test_tabs {
  play(() => {
    season = drawn_with([four_on_two_nights()])
    tab = season.open_tab("p")
    tab.click(change_button)
    expect tab.value("People, including you") == "4"
    for (size, reason) in [
      ("0", "Enter from 1 to 99 people."),
      ("100", "Enter from 1 to 99 people."),
      ("7", no_room),
    ] {
      tab.type("People, including you", size)
      tab.click("Save")
      expect tab.has_text(css("dialog"), reason)
    }

    tab.type("People, including you", "3")
    tab.click("Save")
    expect tab.count(css("dialog")) == 0 and tab.texts(css(".stats dd")) == ["3 people", "1 of 1"]
    expect tab.is_visible("2 nights from Sat, Jul 10, with 3 bunks on every night")

    desk = season.warden.open_tab("/seasons/{season.id}/nights")
    expect desk.texts(css(".fill")) == ["3 / 6", "–", "–", "3 / 6"]
    desk.click("B on Sun, Jul 11: 3 of 6")
    expect desk.texts(css("dialog tbody td")) == ["p", "p", "3", "A", "Ends here"]
  })
}

test "a second screen that showed the old number is refused, whether or not it has caught up"
    with scenarios, test_tabs {
  is_behind = each(false, true)
  play(() => {
    (season, p) = (drawn_with([four_on_two_nights()]), signed_in("p"))
    first = p.open_tab("/seasons/{season.id}")
    second = p.open_tab("/seasons/{season.id}", browser: "phone")
    start_typing(second, "2")
    if is_behind { second.set_network(:offline) }
    start_typing(first, "3")
    first.click("Save")
    wait(2s)
    second.click("Save")
    second.set_network(:ok)
    wait(1m)
    expect sizes(season) == [3] and second.has_text(css("dialog"), "changed")
  })
}

test "a waiting leader gets a trip by saving a smaller number" with scenarios, test_tabs {
  play(() => {
    season = drawn_with([party_of(4, [a_on(10)], name: "p"), party_of(4, [a_on(10)], name: "q")])
    tab = season.open_tab("q")
    start_typing(tab, "2")
    tab.click("Save")
    expect tab.is_visible("1 night from Sat, Jul 10, with 2 bunks on every night")
  })
}

test "the button stays while a party waits, and goes once its trip has begun or it's out"
    with scenarios, test_tabs {
  play(() => {
    var season = full_with_two_waiting()
    tab = season.open_tab("r")
    start_typing(tab, "1")
    season.give_up("r")
    expect becomes_true(10s, () => tab.screen().contains("You left the waiting list"))
    tab.click("Save")
    expect tab.has_text(css("dialog"), is_out)
    tab.click("Cancel")
    expect not tab.is_visible(change_button)
    tab.close()

    for day_in_july in [10, 11] {
      season.go_to(day_in_july)
      for name in ["p", "q"] {
        later = season.open_tab(name)
        expect later.is_visible(change_button) == (name == "q" or day_in_july == 10)
        later.close()
      }
    }
  })
}

test "unsaved trips can still be saved once the number has changed" with scenarios, test_tabs {
  has_left = each(false, true)
  play(() => {
    season = full_with_two_waiting()
    tab = signed_in("q").open_tab("/seasons/{season.id}/trips")
    tab.click("Copy 1st choice")
    tab.click("Keep trip")
    wait(5s)
    if has_left { tab.visit("/seasons/{season.id}") }
    season.change_size("q", 4)
    if has_left { tab.visit("/seasons/{season.id}/trips") }
    wait(5s)
    tab.click("Save trips")
    if not has_left { tab.click("Save trips") }
    expect tab.is_visible("1 night from Sun, Jul 11, with 4 bunks on every night")
  })
}
