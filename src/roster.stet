// The wardens' list of a season's parties.
import calls { Seen }
import server/backend { Staff, Tx }
import ../share/hiking { Outcome, Party }
import ./access
import ./account
import ./letters
import ./state { database, State }

// `position` and `outcome` are none until the draw.
pub data Entry {
  key leader_id: Text,
  leader: Text,
  party: Party,
  position: Int? = none,
  outcome: Outcome? = none,
}

fn entry(db: State, leader_id: Str, party: Party) -> Entry {
  Entry { leader_id, leader: account.name_of(db, leader_id), party }
}

export query list(warden: Staff, db: State, season_id: Text) -> List<Entry> {
  draw = access.whole_draw(db, warden, season_id)
    else return access.parties(db, warden, season_id).map(((id, party)) => entry(db, id, party))

  var entries = List<Entry>()
  for at, place in draw.places {
    entered = entry(db, place.leader_id, place.party)
    entries.push(Entry { ..entered, position: at + 1, outcome: place.outcome })
  }

  entries
}

export query email_of(_: Staff, leader_id: Text) -> Text {
  database.members().get(leader_id)?.name else fail calls.not_found("There's no such leader.")
}

// For an entry that shouldn't be in the draw, such as a party's second one.
// allow(mass-assignment): `seen` is only compared.
export mutation remove(
  warden: Staff,
  edit db: State,
  edit tx: Tx,
  season_id: Text,
  seen: Seen<Entry>,
) {
  leader_id = seen.value.leader_id
  party = access.party(db, warden, season_id, leader_id) else return
  db.check_not_drawn(season_id, "no entry can be removed")
  seen.check_unchanged(entry(db, leader_id, party))
  db.parties.remove((season_id, leader_id))
  letters.queue(edit tx, season_id, leader_id, :removed)
}
