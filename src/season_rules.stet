// Bunks are counted season by season. That only keeps a hut from being overfilled if no two seasons
// have guests on the same night, which is what these rules are for.
part of state

// Whether the season exists, and has every night of each of the party's trips.
fn State.has_nights_for(self, season_id: Str, party: Party) -> Bool {
  @seasons.get(season_id) is some(season) and party.is_within(season.schedule)
}

fn State.has_nights_for_entries(self, season_id: Str) -> Bool {
  claim result == every key: (Text, Text) {
    if key.0 == season_id and @parties.row(key) is some(entry) {
      @has_nights_for(season_id, opened(entry))
    }
  }

  for key in @parties.keys_in(:under(season_id)) {
    if @parties.get(key) is some(entry) and not @has_nights_for(season_id, opened(entry)) {
      return false
    }
  }

  true
}
