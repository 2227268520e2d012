// What the server saves, and the rules that it follows. Rows are held in memory, and each change is
// synced to a log on disk before the reply is sent.
part draw_rules
part season_rules

import calls
import time { Date }
import server/members
import server/private_rows { Private }
import server/saved_state
import server/store
import ../share/calendar { Schedule }
import ../share/hiking { Hut, Outcome, Party, Stay, Trip, bunks_in, is_closed }
import ./account { is_disabled }
import ./allotment { Place, guests }
import ./draws { Draw }
import ./letters { Letter }
import ./local_date
import ./roles { Role }

// A form shows the message that follows each `where`.
pub type UserName = Text
  where not it.is_blank() and it.char_count() <= 100, "Enter a name of up to 100 characters."

pub data Season {
  schedule: Schedule,
  huts: List<Hut> = [],
  next_hut_id: Int = 1,  // An id isn't used twice, since an open screen may still have it.
  is_published: Bool = false,
  takes_late_entries: Bool = false,
}

pub type State {
  // By user id. Show these to others, and not email addresses.
  pub names: store.Table<Text, UserName> = store.Table(),
  pub seasons: store.Table<Text, Season> = store.Table(),  // by id

  // By season and leader, who owns the row.
  pub parties: store.Table<(Text, Text), Private<Party>> = store.Table(),

  // By season. A draw holds every party's trips, so its owner is the season, and not any user.
  pub draws: store.Table<Text, Private<Draw>> = store.Table(),

  // By leader and season. Each is the latest letter that a disabled leader has missed.
  pub held_letters: store.Table<(Text, Text), Letter> = store.Table(),
}

pub State is store.Tables

pub const database = saved_state.Database<State>.new()

// Users sign in with an email address that they've shown is theirs. Their session is in a cookie.
pub const store_options: saved_state.Options = saved_state.Options {
  members: members.Options {
    token_transport: :cookie,
    names: :confirmed_emails,
    // So that an admin who leaves can be removed by another.
    top_role: Role.admin.rank(),
  },
}

pub State is saved_state.Stored {
  keeps_members = true
  keeps_jobs = true
  staff_role = Role.warden.rank()  // The lowest rank for an export that takes `Staff`.

  // This runs after every change, whichever mutation, job or sign-up made it. If a rule is broken,
  // nothing is saved. state.tests breaks each one on purpose.
  fn rules(before: State, after: State, edit tx: saved_state.Tx) {
    State { names, seasons, parties, draws: orders, held_letters: _ } = after
    is_warden = tx.role >= Role.warden.rank()

    only_own_name = names.all_changes(before.names, (member_id, _, _) => member_id == tx.user_id)
    tx.guard_rule("only a warden can set someone else's name", only_own_name or is_warden)

    only_wardens = seasons.all_changes(before.seasons, (_, _, _) => is_warden)
    kept_only_wardens = tx.keeps_rule("only a warden can change a season", only_wardens)
    proved require kept_only_wardens

    only_own_party = parties.all_changes(before.parties, (key, _, party) => {
      is_leader = key.1 == tx.user_id
      if party is some(saved) {
        is_leader and saved.owner == tx.user_id
      } else {
        is_leader or is_warden
      }
    })

    kept_only_own_party = tx.keeps_rule(
      "only its leader changes a party, though a warden can remove it",
      only_own_party,
    )
    proved require kept_only_own_party

    follow_places = parties.all_changes(before.parties, (key, _, entry) => {
      draw = orders.get(key.0) else return true
      party = opened(entry else return false)
      before.draws.has(key.0)
        and opened(draw).places.any(place => place.leader_id == key.1 and place.party == party)
    })

    kept_follow_places =
      tx.keeps_rule("after the draw, an entry only changes along with its place", follow_places)
    proved require kept_follow_places

    are_open = parties.all_changes(before.parties, (key, old_entry, entry) => {
      party = opened(entry else return true)
      entered: List<Trip> = if old_entry is some(earlier) { opened(earlier).trips } else { [] }
      adds_no_closed_trip(party, entered, after.huts_in(key.0))
    })

    kept_are_open = tx.keeps_rule("a new trip has a start with no closed night", are_open)
    proved require kept_are_open

    is_drawn_once = orders.all_changes(before.draws, (_, old_draw, new_draw) => {
      first = old_draw else return is_warden
      new_draw is some(later) and keeps_each_place(opened(first), opened(later))
    })

    kept_is_drawn_once =
      tx.keeps_rule("a warden draws the order once, and no place ever changes", is_drawn_once)
    proved require kept_is_drawn_once

    only_when_open = orders.all_changes(before.draws, (id, old_draw, new_draw) => {
      (some(first), some(later)) = (old_draw, new_draw) else return true
      (earlier, places) = (opened(first).places, opened(later).places)
      places.size <= earlier.size
        or (before.seasons.get(id)?.takes_late_entries == true
          and adds_only_own_party(earlier, places, tx.user_id))
    })

    kept_only_when_open = tx.keeps_rule(
      "only its leader enters a party late, while late entries are open",
      only_when_open,
    )
    proved require kept_only_when_open

    only_own_trips = orders.all_changes(before.draws, (_, old_draw, new_draw) => {
      (some(first), some(later)) = (old_draw, new_draw) else return true
      changes_only_own_trips(opened(first).places, opened(later).places, tx.user_id)
    })

    kept_only_own_trips =
      tx.keeps_rule("only its leader changes a party's trips, while it's waiting", only_own_trips)
    proved require kept_only_own_trips

    only_own_size = orders.all_changes(before.draws, (_, old_draw, new_draw) => {
      (some(first), some(later)) = (old_draw, new_draw) else return true
      changes_only_own_size(opened(first).places, opened(later).places, tx.user_id)
    })

    kept_only_own_size = tx.keeps_rule(
      "only its leader changes a party's size, while it's waiting or holds a trip",
      only_own_size,
    )
    proved require kept_only_own_size

    grows_if_open = orders.all_changes(before.draws, (id, old_draw, new_draw) => {
      (some(first), some(later)) = (old_draw, new_draw) else return true
      grows_only_on_open_nights(opened(first).places, opened(later).places, after.huts_in(id))
    })

    kept_grows_if_open = tx.keeps_rule("no party grows on a closed night", grows_if_open)
    proved require kept_grows_if_open

    has_cause = orders.all_changes(before.draws, (id, old_draw, new_draw) => {
      (some(first), some(later)) = (old_draw, new_draw) else return true
      loses_only_for_cause(
        opened(first),
        opened(later),
        tx.user_id,
        before.huts_in(id),
        after.huts_in(id),
      )
    })

    kept_has_cause = tx.keeps_rule(
      "a trip or a place is only lost to its leader's choice, a closure or a removal",
      has_cause,
    )
    proved require kept_has_cause

    only_absent = orders.all_changes(before.draws, (_, old_draw, new_draw) => {
      (some(first), some(later)) = (old_draw, new_draw) else return true
      (earlier, places) = (opened(first).places, opened(later).places)
      removes_nobody(earlier, places)
        or (is_warden and removes_only_absent(earlier, places, tx.members))
    })

    kept_only_absent = tx.keeps_rule(
      "only a warden removes a party, and only while its leader is disabled",
      only_absent,
    )
    proved require kept_only_absent

    // A proof starts from any rows at all, so this is the part of the invariant below that's
    // proved.
    never_overfills = orders.all_changes(
      before.draws,
      (id, _, _) => keeps_enough_bunks(before, after, id),
    ) and seasons.all_changes(before.seasons, (id, _, _) => keeps_enough_bunks(before, after, id))
    kept_never_overfills = tx.keeps_rule("no hut has more guests than bunks", never_overfills)
    proved require kept_never_overfills

    // Added bunks have to be offered too, and closed nights taken back, so a change to the huts
    // counts even if the draw is left alone.
    now = tx.now
    is_fair = orders.all_changes(
      before.draws,
      (id, _, _) => serves_in_order(now, before, after, id),
    )
      and seasons.all_changes(before.seasons, (id, old_season, season) => {
        old_season is none
          or season?.huts == old_season?.huts
          or serves_in_order(now, before, after, id)
      })

    kept_is_fair =
      tx.keeps_rule("in the drawn order, each waiting party gets its best trip that fits", is_fair)
    proved require kept_is_fair

    // `invariants` tests the rows that changed. These prove that all the rows stay valid.
    if not tx.skips_proof {
      proved require if before.seasons_are_apart() { after.seasons_are_apart() }
      proved require if before.entries_are_in_season() { after.entries_are_in_season() }
      proved require if before.places_are_entries() { after.places_are_entries() }
      proved require if before.no_season_overfills() { after.no_season_overfills() }
    }
  }

  // These run after every change too, and on all the rows when a new release starts.
  fn invariants(before: State, after: State, edit checks: saved_state.Checks) {
    are_apart = after.seasons.all_changes(before.seasons, (id, earlier, changed) => {
      season = changed else return true
      earlier?.schedule == season.schedule or after.overlapping_season(id, season.schedule) is none
    })

    kept_are_apart = checks.keeps_rule("no two seasons share a night", are_apart)
    proved require kept_are_apart

    // Either an entry or a change to its season could leave a trip outside.
    are_in_season = after.parties.all_changes(before.parties, (key, old_entry, entry) => {
      party = opened(entry else return true)
      (old_entry is some(earlier) and opened(earlier).trips == party.trips)
        or after.has_nights_for(key.0, party)
    })
      and after.seasons.all_changes(before.seasons, (id, earlier, changed) => {
        earlier is none
          or changed?.schedule == earlier?.schedule
          or after.has_nights_for_entries(id)
      })

    kept_are_in_season =
      checks.keeps_rule("every entered trip lies within its season", are_in_season)
    proved require kept_are_in_season

    is_complete = after.draws.all_changes(before.draws, (id, _, draw) => {
      after.has_each_entry_once(id, opened(draw else return true))
    })

    checks.guard_rule("every party that entered has one place in the order", is_complete)

    // Either a draw or a change to a hut could overfill it.
    has_bunks = after.draws.all_changes(before.draws, (id, _, _) => after.has_enough_bunks(id))
      and after.seasons.all_changes(before.seasons, (id, _, _) => after.has_enough_bunks(id))
    checks.guard_rule("no hut has more guests than bunks", has_bunks)
  }
}

pub fn adds_no_closed_trip(party: Party, entered: [Trip], huts: [Hut]) -> Bool {
  party.trips.all(trip => entered.has(trip) or trip.has_open_start(huts))
}

// ## Reading the rows

// Looks inside anyone's row. The compiler refuses any call that doesn't come by way of a function
// that main.stet lists.
pub fn opened<T>(stored: Private<T>) -> read T {
  from stored

  stored.read(private_rows.read_as(stored.owner)) else panic("its owner can read a row")
}

pub fn State.huts_in(self, season_id: Str) -> List<Hut> { @seasons.get(season_id)?.huts else [] }

// The season's order, which is empty until it's drawn.
pub spec fn State.places_in(self, season_id: Str) -> [Place] {
  if @draws.row(season_id) is some(draw) { opened(draw).places } else { [] }
}

// Finds a season, other than the one with this id, that has one of the schedule's nights.
pub fn State.overlapping_season(self, id: Str, schedule: Schedule) -> Season? {
  claim (result is none) == every other_id: Text {
    if other_id != id and @seasons.row(other_id) is some(other) {
      not other.schedule.overlaps(schedule)
    }
  }

  for row in @seasons.all() {
    if row.key() != id and row.value().schedule.overlaps(schedule) { return row.value() }
  }

  none
}

// Refuses a change that's only possible before the draw.
pub fn State.check_not_drawn(self, season_id: Str, consequence: Str) {
  if @draws.has(season_id) {
    fail calls.invalid("The order has been drawn, so {consequence}.")
  }
}
