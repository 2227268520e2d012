// The steps that scenes share. Each takes whoever does it, and works on any season. To play a drawn
// season by its leaders' names, use `July` in staged.tests, which is built on these.
import calls { Edit, Seen }
import test_tabs { BrowserTab }
import server/scenarios { TestClient }
import ../share/hiking { Bunks, Closure, HutDetails, Outcome, Party, bunks_by_hut, find_hut }
import ./closures { Impact }
import ./fixtures { summer, three_huts }
import ./huts
import ./lottery { Terms }
import ./parties
import ./results { Stake }
import ./seasons
import ./standings { Standing }

// Publishes Summer with its three huts, and returns its id.
pub fn open_summer(warden: TestClient) -> Text {
  id = warden.send(Server.seasons.create(summer()))
  for hut in three_huts() { warden.send(Server.huts.add(id, hut.details)) }
  warden.send(Server.seasons.publish(id))
  id
}

pub fn enter(leader: TestClient, season_id: Str, party: Party) {
  _ = leader.send(Server.parties.save(season_id, Edit<Party?>.of(none, party)))
}

// Draws a random order, from a screen that shows the season as it stands.
pub fn draw_order(warden: TestClient, season_id: Str) {
  season = warden.send(Server.seasons.get(season_id))
  terms = Terms { schedule: season.schedule, huts: season.huts }
  warden.send(Server.lottery.draw(season_id, Seen.of(terms)))
}

pub fn standing(leader: TestClient, id: Str) -> Standing {
  leader.send(Server.results.mine(id)) else panic("they have no place")
}

// Gives up from a screen that shows that outcome, and if it's an award, the trip that's held now.
pub fn give_up_seeing(leader: TestClient, id: Str, outcome: Outcome) {
  walk = if outcome is :awarded(_, _) { leader.send(Server.results.mine(id))?.walk } else { none }
  leader.send(Server.results.give_up(id, Seen.of(Stake { outcome, walk })))
}

pub fn resize(warden: TestClient, season_id: Str, hut_id: Int, bunks: Bunks) {
  season = warden.send(Server.seasons.get(season_id))
  details = find_hut(season.huts, hut_id) else panic("there's no such hut")
  change = Edit.of(details, HutDetails { ..details, bunks })
  _ = warden.send(Server.huts.update(season_id, hut_id, change))
}

// Sets the bunks of the season's first huts.
pub fn resize_together(warden: TestClient, season_id: Str, bunks: [Bunks]) {
  saved = bunks_by_hut(warden.send(Server.seasons.get(season_id)).huts)
  var wanted = copy saved
  for at, count in bunks { wanted[at].bunks = count }
  _ = warden.send(Server.huts.set_bunks(season_id, Edit.of(saved, wanted)))
}

// Returns what the warden was shown first.
pub fn close_huts(warden: TestClient, season_id: Str, hut_ids: [Int], closure: Closure) -> Impact {
  shown = warden.send(Server.closures.impact(season_id, hut_ids, closure))
  warden.send(Server.closures.close(season_id, hut_ids, closure, Seen.of(shown)))
  shown
}

// Opens the dialog for a new trip and fills it in, but doesn't keep the trip.
pub fn plan(tab: BrowserTab, start: Str, hut_names: [Str]) {
  tab.click("Add a trip")
  tab.type("First night", start)
  for name in hut_names { tab.click("Sleep at {name}") }
}
