// Bunks are counted season by season. That only keeps a hut from being overfilled if no two seasons
// have guests on the same night, which is what these rules are for.
part of state

// Whether the season exists, and has every night of each of the party's trips.
fn State.has_nights_for(self, season_id: Str, party: Party) -> Bool {
  @seasons.get(season_id) is some(season) and party.is_within(season.schedule)
}

fn State.has_nights_for_entries(self, season_id: Str) -> Bool {
  claim result == every key: (Text, Text) {
    if key.0 == season_id and @parties.row(key) is some(entry) {
      @has_nights_for(season_id, opened(entry))
    }
  }

  for key in @parties.keys_in(:under(season_id)) {
    if @parties.get(key) is some(entry) and not @has_nights_for(season_id, opened(entry)) {
      return false
    }
  }

  true
}

// ## All the rows

// What's true of all the saved rows, in a new store and after every change.
spec fn State.is_valid(self) -> Bool {
  @seasons_are_apart()
    and @entries_are_in_season()
    and @places_are_entries()
    and @no_season_overfills()
}

spec fn State.seasons_are_apart(self) -> Bool {
  every a: Text {
    every b: Text {
      if a != b and @seasons.row(a) is some(one) and @seasons.row(b) is some(other) {
        not one.schedule.overlaps(other.schedule)
      }
    }
  }
}

spec fn State.entries_are_in_season(self) -> Bool {
  every key: (Text, Text) {
    if @parties.row(key) is some(entry) { @has_nights_for(key.0, opened(entry)) }
  }
}

pub spec fn State.has_entry(self, season_id: Str, leader_id: Str, party: Party) -> Bool {
  any key: (Text, Text) {
    key.0 == season_id
      and @parties.row(key) is some(entry)
      and entry.owner == leader_id
      and opened(entry) == party
  }
}

pub spec fn State.places_are_entries(self) -> Bool {
  every id: Text {
    every place in @places_in(id) { @has_entry(id, place.leader_id, place.party) }
  }
}

spec fn State.no_season_overfills(self) -> Bool {
  every id: Text { @is_within_bunks(id) }
}

pub proof fn new_state_is_valid() { claim State {}.is_valid() }

// If anyone sleeps at a hut, it has a bunk for each of that season's guests, and no other season
// has a guest at any hut on that night.
pub proof fn no_bunk_is_given_twice(
  db: State,
  season_id: Text,
  stay: Stay,
  other_id: Text,
  hut_id: Int,
) {
  require db.is_valid() and guests(db.places_in(season_id), stay) > 0 and other_id != season_id
  claim db.seasons.row(season_id) is some(season)
    and guests(db.places_in(season_id), stay) <= bunks_in(season.huts, stay.hut_id)
  claim guests(db.places_in(other_id), Stay { hut_id, night: stay.night }) == 0

  // The night would have to be in both seasons.
  guests_come_in_season(db, season_id, stay)
  guests_come_in_season(db, other_id, Stay { hut_id, night: stay.night })
}

proof fn guests_come_in_season(db: State, season_id: Text, stay: Stay) {
  require db.entries_are_in_season() and db.places_are_entries()
  claim guests(db.places_in(season_id), stay) == 0
    or (db.seasons.row(season_id) is some(season) and season.schedule.has_night(stay.night))
}
