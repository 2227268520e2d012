// How a scene plays a season: `July` enters the parties, draws them in the order that the scene
// chose, and then acts as the warden or as any leader, by name.
import calls { Edit, Seen }
import sha256
import test_tabs { BrowserTab }
import server/scenarios { Checkpoint, TestClient, kill, start, wait }
import ../share/hiking { Bunks, HutDetails, Outcome, Party, PartySize, Ranking }
import ./account { joined, signed_in }
import ./closures { HutClosure, Impact }
import ./fixtures {
  a_on, b_on, closed, date, hut_a, hut_b, july, lake, party_of, pass, ridge, summer, trip_between,
  trip_on,
}
import ./huts
import ./inbox { news_for }
import ./news { News }
import ./parties
import ./people
import ./roster { Entry }
import ./seasons
import ./standings { Standing }
import ./steps { close_huts, draw_order, enter, give_up_seeing, open_summer, resize, standing }

// `names` are in the order that the draw will give them.
pub data July { id: Text, warden: TestClient, names: List<Text> }

// A season with two huts, A and B, which isn't drawn yet. Each party has its leader's name.
pub fn july_of(bunks: Bunks, entered: [Party]) -> July {
  warden = signed_in("admin")
  id = warden.send(Server.seasons.create(summer()))
  warden.send(Server.huts.add(id, HutDetails { name: "A", bunks }))
  warden.send(Server.huts.add(id, HutDetails { name: "B", bunks }))
  warden.send(Server.seasons.publish(id))
  for party in entered { enter(joined(party.name), id, party) }
  July { id, warden, names: entered.map(party => Text(party.name)) }
}

// The same, with 2 bunks in each hut and 2 people in each party.
pub fn july_with(entries: [(Text, Ranking)]) -> July {
  july_of(2, entries.map(((name, trips)) => party_of(2, trips, name: name)))
}

// The huts have 6 bunks each, and the parties are drawn in the order given.
pub fn drawn_with(entered: [Party]) -> July {
  season = july_of(6, entered)
  season.draw()
  season
}

// Finds a seed that gives the order, and restarts the server to use it for this one call. A scene
// that can't have a restart there calls `draw_order`, and takes whichever order comes.
pub fn July.draw(self) {
  ids = @names.map(name => copy @entry(name).leader_id)
  seed = List
      .filled_by(200, n => n.zero_pad(32))
      .first_where(tried => ids.sorted_by(id => sha256.hmac_bytes(tried, id)) == ids)
    else panic("no seed gives that order")
  restart_with("SEED={seed}")
  draw_order(@warden, @id)
  wait(5s)  // The results go out.
  restart_with("SEED=")
  expect @order() == @names
}

fn restart_with(setting: Text) {
  kill()
  start([setting])
}

// Moves the clock on to noon, UTC, on that day.
pub fn July.go_to(edit self, day_in_july: Int) { @go_to_date("{july(day_in_july)}") }

// The same for any date, such as "2027-06-15".
pub fn July.go_to_date(edit self, text: Str) {
  wait(date(text).start_of_day() + 12h - Clock.now())
  @sign_in_again()
}

// Sessions end during a long wait.
pub fn July.sign_in_again(edit self) { @warden = signed_in("admin") }

// The leader's screen shows the party's outcome, unless `seen` gives another.
pub fn July.give_up(self, name: Str, seen: Outcome? = none) {
  outcome = seen else @entry(name).outcome else panic("there's been no draw")
  give_up_seeing(signed_in(name), @id, outcome)
}

pub fn July.change_trips(self, name: Str, trips: Ranking) {
  saved = copy @entry(name).party
  change = Edit<Party?>.of(saved, Party { ..saved, trips })
  _ = signed_in(name).send(Server.parties.change_trips(@id, change))
}

pub fn July.change_size(self, name: Str, size: PartySize) {
  change = Edit<PartySize>.of(@entry(name).party.size, size)
  _ = signed_in(name).send(Server.parties.change_size(@id, change))
}

pub fn July.set_late_entries(self, are_open: Bool) {
  @warden.send(Server.seasons.set_late_entries(@id, are_open))
}

// The leader needs an account already.
pub fn July.enter_late(self, name: Str, trips: Ranking) {
  change = Edit<Party?>.of(none, party_of(2, trips, name: name))
  _ = signed_in(name).send(Server.parties.enter_late(@id, change))
}

pub fn July.resize(self, hut_id: Int, bunks: Bunks) { resize(@warden, @id, hut_id, bunks) }

// Returns what the warden was shown first.
pub fn July.close(self, hut_id: Int, first: Int, last: Int) -> ignorable Impact {
  close_huts(@warden, @id, [hut_id], closed(first, last))
}

pub fn July.lift(self, hut_id: Int, first: Int, last: Int) {
  @warden.send(Server.closures.lift(@id, [HutClosure { hut_id, closure: closed(first, last) }]))
}

pub fn July.set_disabled(self, name: Str, is_disabled: Bool) {
  @warden.send(Server.people.set_disabled(@entry(name).leader_id, is_disabled))
}

pub fn July.remove(self, name: Str) {
  @warden.send(Server.roster.remove(@id, Seen.of(@entry(name))))
}

pub fn July.entries(self) -> List<Entry> { @warden.send(Server.roster.list(@id)) }

pub fn July.entry(self, name: Str) -> Entry {
  @entries().first_where(it => it.leader == name) else panic("they haven't entered")
}

// The leaders' names, in the order that was drawn.
pub fn July.order(self) -> List<Text> { @entries().map(it => copy it.leader) }

// The outcomes on the wardens' list. Each leader who can sign in has to be told the same.
pub fn July.outcomes(self) -> List<Outcome> {
  listed = @entries()
  for entry in listed {
    if not entry.is_disabled { expect @standing(entry.leader).outcome == entry.outcome }
  }

  listed.filter_map(it => it.outcome)
}

pub fn July.standing(self, name: Str) -> Standing { standing(signed_in(name), @id) }

// The leader's own screen for the season.
pub fn July.open_tab(self, name: Str) -> BrowserTab { signed_in(name).open_tab("/seasons/{@id}") }

pub fn July.news(self, since: Checkpoint) -> List<List<News>> {
  @names.map(name => news_for(name, since))
}

// ## Seasons that several files use

pub fn p_trips() -> Ranking { [trip_on(10, [hut_a, hut_b]), trip_on(20, [hut_a, hut_b])] }

pub fn usual_entries() -> July {
  july_with([("p", p_trips()), ("q", [a_on(10)]), ("r", [b_on(11)])])
}

// P wins its first choice, which leaves Q waiting for A and R for B.
pub fn usual_draw() -> July {
  season = usual_entries()
  season.draw()
  expect season.outcomes() == [:awarded(0, 0), :waiting, :waiting]
  season
}

pub fn flexible_entries() -> July {
  july_with([
    ("p", [trip_on(10, [hut_a, hut_b])]),
    ("q", [trip_between(10, 12, [hut_a, hut_b]), a_on(20)]),
    ("r", [trip_between(10, 11, [hut_a])]),
  ])
}

pub fn rival(leader_name: Str) -> Party {
  party_of(
    3,
    [trip_on(5, [lake, pass, ridge]), trip_on(7, [lake, pass])],
    name: "Team {leader_name}",
  )
}

// Four parties of three all want the same two trips, through Lake, Pass and Ridge.
pub fn rival_entries() -> July {
  warden = signed_in("admin")
  season = July { id: open_summer(warden), warden, names: ["ann", "bo", "cy", "di"] }
  for name in season.names { enter(joined(name), season.id, rival(name)) }
  season
}

// Pass only has room for one party a night, so Ann and Bo get a trip each, and Cy and Di wait.
pub fn rival_draw() -> July {
  season = rival_entries()
  season.draw()
  season
}
