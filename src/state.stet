// What the server saves, and the rules that it follows. Rows are held in memory, and each change is
// synced to a log on disk before the reply is sent.
part draw_rules
part entry_rules
part season_rules

import calls
import time { Date }
import server/members
import server/private_rows { Private }
import server/saved_state
import server/store
import ../share/calendar { Schedule }
import ../share/hiking { Hut, Outcome, Party, Stay, Trip, bunks_in, is_closed }
import ./account { is_disabled }
import ./allotment { Place, guests }
import ./draws { Draw }
import ./letters { Letter }
import ./local_date
import ./roles { Role }

// A form shows the message that follows each `where`.
pub type UserName = Text
  where not it.is_blank() and it.char_count() <= 100, "Enter a name of up to 100 characters."

pub data Season {
  schedule: Schedule,
  huts: List<Hut> = [],
  next_hut_id: Int = 1,  // An id isn't used twice, since an open screen may still have it.
  is_published: Bool = false,
  takes_late_entries: Bool = false,
}

pub type State {
  // By user id. Show these to others, and not email addresses.
  pub names: store.Table<Text, UserName> = store.Table(),
  pub seasons: store.Table<Text, Season> = store.Table(),  // by id

  // By season and leader, who owns the row.
  pub parties: store.Table<(Text, Text), Private<Party>> = store.Table(),

  // By season. A draw holds every party's trips, so its owner is the season, and not any user.
  pub draws: store.Table<Text, Private<Draw>> = store.Table(),

  // By leader and season. Each is the latest letter that a disabled leader has missed.
  pub held_letters: store.Table<(Text, Text), Letter> = store.Table(),
}

pub State is store.Tables

pub const database = saved_state.Database<State>.new()

// Users sign in with an email address that they've shown is theirs. Their session is in a cookie.
pub const store_options: saved_state.Options = saved_state.Options {
  members: members.Options {
    token_transport: :cookie,
    names: :confirmed_emails,
    // So that an admin who leaves can be removed by another.
    top_role: Role.admin.rank(),
  },
}

pub State is saved_state.Stored {
  keeps_members = true
  keeps_jobs = true
  staff_role = Role.warden.rank()  // The lowest rank for an export that takes `Staff`.

  // This runs after every change, whichever mutation, job or sign-up made it. If a rule is broken,
  // nothing is saved. entry_rules.stet and draw_rules.stet test the rules, in this order, and
  // state.tests breaks each one on purpose.
  //
  // A proved rule takes two statements, here and in `invariants`. `keeps_rule` tests it as the
  // server runs, and `proved require` has the prover show that no change can break it. They can't
  // be one, since what's inside a `proved require` never runs.
  fn rules(before: State, after: State, edit tx: saved_state.Tx) {
    // A new table won't compile until it's listed here, as a reminder to give it rules.
    State { names: _, seasons: _, parties: _, draws: _, held_letters: _ } = after
    (user_id, is_warden) = (copy tx.user_id, tx.role >= Role.warden.rank())

    tx.guard_rule(
      "only a warden can set someone else's name",
      is_warden or only_own_name_changes(before, after, user_id),
    )

    kept_seasons = tx.keeps_rule(
      "only a warden can change a season",
      only_wardens_change_seasons(before, after, is_warden),
    )
    proved require kept_seasons

    kept_parties = tx.keeps_rule(
      "only its leader changes a party, though a warden can remove it",
      only_leaders_change_entries(before, after, user_id, is_warden),
    )
    proved require kept_parties

    kept_entries = tx.keeps_rule(
      "after the draw, an entry only changes along with its place",
      entries_follow_places(before, after),
    )
    proved require kept_entries

    kept_new_trips = tx.keeps_rule(
      "a new trip has a start with no closed night",
      new_trips_are_open(before, after),
    )
    proved require kept_new_trips

    kept_order = tx.keeps_rule(
      "a warden draws the order once, and no place ever changes",
      order_is_drawn_once(before, after, is_warden),
    )
    proved require kept_order

    kept_late_entries = tx.keeps_rule(
      "only its leader enters a party late, while late entries are open",
      only_leaders_enter_late(before, after, user_id),
    )
    proved require kept_late_entries

    kept_trips = tx.keeps_rule(
      "only its leader changes a party's trips, while it's waiting",
      only_leaders_change_trips(before, after, user_id),
    )
    proved require kept_trips

    kept_sizes = tx.keeps_rule(
      "only its leader changes a party's size, while it's waiting or holds a trip",
      only_leaders_change_sizes(before, after, user_id),
    )
    proved require kept_sizes

    kept_growth =
      tx.keeps_rule("no party grows on a closed night", growth_is_on_open_nights(before, after))
    proved require kept_growth

    kept_losses = tx.keeps_rule(
      "a trip or a place is only lost to its leader's choice, a closure or a removal",
      losses_have_a_cause(before, after, user_id),
    )
    proved require kept_losses

    kept_removals = tx.keeps_rule(
      "only a warden removes a party, and only while its leader is disabled",
      only_the_absent_are_removed(before, after, is_warden, tx.members),
    )
    proved require kept_removals

    kept_bunks =
      tx.keeps_rule("no hut has more guests than bunks", no_hut_is_overfilled(before, after))
    proved require kept_bunks

    kept_turns = tx.keeps_rule(
      "in the drawn order, each waiting party gets its best trip that fits",
      parties_are_served_in_order(before, after, tx.now),
    )
    proved require kept_turns

    // `invariants` tests the rows that changed. These prove that all the rows stay valid.
    if not tx.skips_proof {
      proved require if before.seasons_are_apart() { after.seasons_are_apart() }
      proved require if before.entries_are_in_season() { after.entries_are_in_season() }
      proved require if before.places_are_entries() { after.places_are_entries() }
      proved require if before.no_season_overfills() { after.no_season_overfills() }
    }
  }

  // These run after every change too, and on all the rows when a new release starts.
  fn invariants(before: State, after: State, edit checks: saved_state.Checks) {
    are_apart = after.seasons.all_changes(before.seasons, (id, earlier, changed) => {
      season = changed else return true
      earlier?.schedule == season.schedule or after.overlapping_season(id, season.schedule) is none
    })

    kept_are_apart = checks.keeps_rule("no two seasons share a night", are_apart)
    proved require kept_are_apart

    // Either an entry or a change to its season could leave a trip outside.
    are_in_season = after.parties.all_changes(before.parties, (key, old_entry, entry) => {
      party = opened(entry else return true)
      (old_entry is some(earlier) and opened(earlier).trips == party.trips)
        or after.has_nights_for(key.0, party)
    })
      and after.seasons.all_changes(before.seasons, (id, earlier, changed) => {
        earlier is none
          or changed?.schedule == earlier?.schedule
          or after.has_nights_for_entries(id)
      })

    kept_are_in_season =
      checks.keeps_rule("every entered trip lies within its season", are_in_season)
    proved require kept_are_in_season

    is_complete = after.draws.all_changes(before.draws, (id, _, draw) => {
      after.has_each_entry_once(id, opened(draw else return true))
    })

    checks.guard_rule("every party that entered has one place in the order", is_complete)

    // Either a draw or a change to a hut could overfill it.
    has_bunks = after.draws.all_changes(before.draws, (id, _, _) => after.has_enough_bunks(id))
      and after.seasons.all_changes(before.seasons, (id, _, _) => after.has_enough_bunks(id))
    checks.guard_rule("no hut has more guests than bunks", has_bunks)
  }
}

// ## Reading the rows

// Looks inside anyone's row. The compiler refuses any call that doesn't come by way of a function
// that main.stet lists.
pub fn opened<T>(stored: Private<T>) -> read T {
  from stored

  stored.read(private_rows.read_as(stored.owner)) else panic("its owner can read a row")
}

pub fn State.huts_in(self, season_id: Str) -> List<Hut> { @seasons.get(season_id)?.huts else [] }

// The season's order, which is empty until it's drawn.
pub spec fn State.places_in(self, season_id: Str) -> [Place] {
  if @draws.row(season_id) is some(draw) { opened(draw).places } else { [] }
}

// Whether the leader's party could have that size without overfilling a hut.
pub spec fn State.has_room_for(self, season_id: Str, leader_id: Str, size: Int) -> Bool {
  opaque

  places = @places_in(season_id)
  at = places.find_where(place => place.leader_id == leader_id) else return true
  places[at].has_room_for(size, places, @huts_in(season_id))
}

// Finds a season, other than the one with this id, that has one of the schedule's nights.
pub fn State.overlapping_season(self, id: Str, schedule: Schedule) -> Season? {
  claim (result is none) == every other_id: Text {
    if other_id != id and @seasons.row(other_id) is some(other) {
      not other.schedule.overlaps(schedule)
    }
  }

  for row in @seasons.all() {
    if row.key() != id and row.value().schedule.overlaps(schedule) { return row.value() }
  }

  none
}

// Refuses a change that's only possible before the draw.
pub fn State.check_not_drawn(self, season_id: Str, consequence: Str) {
  if @draws.has(season_id) {
    fail calls.invalid("The order has been drawn, so {consequence}.")
  }
}
