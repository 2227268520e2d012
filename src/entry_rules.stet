// The rules in `State.rules` on names, seasons and entries. Each says whether a change keeps it.
part of state

fn only_own_name_changes(before: State, after: State, user_id: Str) -> Bool {
  after.names.all_changes(before.names, (member_id, _, _) => member_id == user_id)
}

fn only_wardens_change_seasons(before: State, after: State, is_warden: Bool) -> Bool {
  after.seasons.all_changes(before.seasons, (_, _, _) => is_warden)
}

fn only_leaders_change_entries(before: State, after: State, user_id: Str, is_warden: Bool) -> Bool {
  after.parties.all_changes(before.parties, (key, _, party) => {
    is_leader = key.1 == user_id
    if party is some(saved) { is_leader and saved.owner == user_id } else { is_leader or is_warden }
  })
}

fn entries_follow_places(before: State, after: State) -> Bool {
  after.parties.all_changes(before.parties, (key, _, entry) => {
    draw = after.draws.get(key.0) else return true
    party = opened(entry else return false)
    before.draws.has(key.0)
      and opened(draw).places.any(place => place.leader_id == key.1 and place.party == party)
  })
}

fn new_trips_are_open(before: State, after: State) -> Bool {
  after.parties.all_changes(before.parties, (key, old_entry, entry) => {
    party = opened(entry else return true)
    entered: List<Trip> = if old_entry is some(earlier) { opened(earlier).trips } else { [] }
    adds_no_closed_trip(party, entered, after.huts_in(key.0))
  })
}

pub fn adds_no_closed_trip(party: Party, entered: [Trip], huts: [Hut]) -> Bool {
  party.trips.all(trip => entered.has(trip) or trip.has_open_start(huts))
}
