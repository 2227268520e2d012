// How wardens keep a season's huts and bunks.
import calls { Edit, Seen }
import unicode
import server/backend { ServerZone, Staff, Tx }
import ../share/hiking { Hut, HutBunks, HutDetails, bunks_by_hut }
import ./access
import ./allotment
import ./draw_changes
import ./letters
import ./local_date
import ./state { Season, State, is_served_on }

const max_huts = 100

export mutation add(warden: Staff, edit db: State, season_id: Text, details: HutDetails) {
  var season = access.managed_season(db, warden, season_id)
  db.check_not_drawn(season_id, "no hut can be added")
  if season.huts.size >= max_huts {
    fail calls.invalid("A season can have up to {max_huts} huts.")
  }

  hut = Hut { id: season.next_hut_id, details }
  check_name_is_free(season, hut)
  season.huts.push(hut)
  season.next_hut_id += 1
  db.seasons.put(season_id, season)
}

export mutation update(
  warden: Staff,
  edit db: State,
  edit tx: Tx,
  zone: ServerZone,
  season_id: Text,
  hut_id: Int,
  change: Edit<HutDetails>,
) -> HutDetails {
  claim if succeeds {
    is_served_on(zone.to_local(tx.now).date, old db, db, season_id)
  }

  claim if succeeds { letters.has_told_changes(old db, db, season_id) }

  var season = access.managed_season(db, warden, season_id)
  details = edit_hut(edit season, hut_id, change)
  save_huts(edit db, edit tx, warden, zone, season_id, season.huts)
  details
}

// If each hut were saved by itself, its bunks could go to a party that only needs that hut, ahead
// of an earlier one that needs them all.
export mutation set_bunks(
  warden: Staff,
  edit db: State,
  edit tx: Tx,
  zone: ServerZone,
  season_id: Text,
  change: Edit<List<HutBunks>>,
) -> List<HutBunks> {
  claim if succeeds {
    is_served_on(zone.to_local(tx.now).date, old db, db, season_id)
  }

  claim if succeeds { letters.has_told_changes(old db, db, season_id) }

  claim if succeeds { bunks_by_hut(db.huts_in(season_id)) == result }

  huts = access.managed_season(db, warden, season_id).huts
  wanted = change.over(bunks_by_hut(huts))
  save_huts(edit db, edit tx, warden, zone, season_id, with_bunks(huts, wanted))
  wanted
}

fn with_bunks(huts: [Hut], wanted: [HutBunks]) -> List<Hut> {
  claim if succeeds { bunks_by_hut(result) == wanted }

  if wanted.map(line => line.hut_id) != huts.map(hut => hut.id) {
    fail calls.invalid("Give a number for each of the season's huts.")
  }

  List.filled_by(huts.size, at => {
    Hut { ..huts[at], details: HutDetails { ..huts[at].details, bunks: wanted[at].bunks } }
  })
}

// Every change to the huts that's possible after the draw ends here.
pub fn save_huts(
  edit db: State,
  edit tx: Tx,
  warden: Staff,
  zone: ServerZone,
  season_id: Text,
  huts: List<Hut>,
) {
  claim if succeeds {
    is_served_on(zone.to_local(tx.now).date, old db, db, season_id)
  }

  claim if succeeds { letters.has_told_changes(old db, db, season_id) }

  claim if succeeds { db.huts_in(season_id) == huts }

  notices = draw_changes.set_huts(edit db, warden, season_id, huts, local_date.at(tx.now, zone))
  letters.queue_all(edit tx, season_id, notices)

  prove state.is_served_at(tx.now, old db, db, season_id)
}

fn edit_hut(edit season: Season, hut_id: Int, change: Edit<HutDetails>) -> HutDetails {
  at = position_of(season, hut_id)
  details = change.over(season.huts[at].details)
  season.huts[at].details = details
  check_name_is_free(season, season.huts[at])
  details
}

export mutation remove(warden: Staff, edit db: State, season_id: Text, seen: Seen<Hut>) {
  var season = access.managed_season(db, warden, season_id)
  db.check_not_drawn(season_id, "no hut can be removed")
  hut = season.huts.remove(position_of(season, seen.value.id))
  seen.check_unchanged(hut)
  for (_, party) in access.parties(db, warden, season_id) {
    if party.trips.any(trip => trip.huts.has(hut.id)) {
      fail calls.invalid("{party.name} asked for a night at this hut, so it can't be removed.")
    }
  }

  db.seasons.put(season_id, season)
}

pub fn position_of(season: Season, hut_id: Int) -> Size {
  season.huts.find_where(hut => hut.id == hut_id)
    else fail calls.not_found("That hut has been removed.")
}

fn check_name_is_free(season: Season, hut: Hut) {
  name = unicode.name_key(hut.details.name)
  if season.huts.any(other => other.id != hut.id and unicode.name_key(other.details.name) == name) {
    fail calls.invalid("Another hut has that name.", field: "name")
  }
}
