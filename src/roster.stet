// The wardens' list of a season's parties.
import calls { Seen }
import time { Date }
import unicode
import server/backend { Now, ServerZone, Staff, Tx }
import server/http
import server/members { Members }
import ../share/hiking { Outcome, Party }
import ./access
import ./account { is_disabled }
import ./draw_changes
import ./draws { has_removed }
import ./letters
import ./local_date
import ./standings { is_in_time }
import ./state { database, State, is_served_on }

// `position` and `outcome` are none until the draw.
pub data Entry {
  key leader_id: Text,
  leader: Text,
  email: Text,
  is_disabled: Bool,
  shares_mailbox: Bool = false,
  party: Party,
  position: Int? = none,
  outcome: Outcome? = none,
  is_late: Bool = false,
  may_remove: Bool = true,
}

export query list(
  warden: Staff,
  request: http.Request,
  now: Now,
  zone: ServerZone,
  season_id: Text,
) -> List<Entry> {
  accounts = database.members()
  database.read(request, db => entries(db, accounts, warden, season_id, zone.to_local(now).date))
}

fn entries(
  db: State,
  accounts: Members,
  warden: Staff,
  season_id: Str,
  today: Date,
) -> List<Entry> {
  var listed = match access.whole_draw(db, warden, season_id) {
    none =>
      access.parties(db, warden, season_id).map(((id, party)) => entry(db, accounts, id, party))
    some(draw) => List.filled_by(draw.places.size, at => {
      place = draw.places[at]
      entered = entry(db, accounts, place.leader_id, place.party)
      may_remove = entered.is_disabled and is_in_time(place, today)
      Entry {
        ..entered,
        position: at + 1,
        outcome: place.outcome,
        is_late: place.is_late,
        may_remove,
      }
    })
  }

  mark_shared_mailboxes(edit listed)
  listed
}

fn entry(db: State, accounts: Members, leader_id: Str, party: Party) -> Entry {
  Entry {
    leader_id,
    leader: account.name_of(db, leader_id),
    email: accounts.get(leader_id)?.name
      else panic("an account that has been used is never deleted"),
    is_disabled: is_disabled(accounts, leader_id),
    party,
  }
}

// A party that a warden has removed no longer counts, before the draw or after it.
fn mark_shared_mailboxes(edit listed: List<Entry>) {
  var firsts = Map<Text, Size>()
  for at in 0..listed.size {
    if listed[at].outcome is some(:removed) { continue }
    first = firsts.get_or_insert(mailbox_of(listed[at].email), at)
    if first != at {
      listed[first].shares_mailbox = true
      listed[at].shares_mailbox = true
    }
  }
}

fn mailbox_of(address: Str) -> Text {
  (name, domain) = address.cut_last('@')
  unicode.fold_simple("{name.cut('+').0}@{domain else ""}")
}

// Before the draw, this is for an entry that shouldn't be in it, such as a party's second one.
// Afterward it's for a party whose leader is disabled, and so can't give up.
// allow(mass-assignment): `seen` is only compared.
export mutation remove(
  warden: Staff,
  edit db: State,
  edit tx: Tx,
  zone: ServerZone,
  season_id: Text,
  seen: Seen<Entry>,
) {
  spec was_drawn = (old db).draws.has(season_id)
  claim if succeeds and was_drawn and not identical(db, old db) {
    today = zone.to_local(tx.now).date
    has_removed((old db).places_in(season_id), db.places_in(season_id), seen.value.leader_id, today)
      and is_served_on(today, old db, db, season_id)
  }

  // This has three ways to end, so the proof of `State.rules` needs one claim that covers them all.
  claim identical(db.seasons, old db.seasons)
  claim if succeeds and not identical(db.draws, old db.draws) {
    db.draws.differs_only_at(old db.draws, season_id)
      and state.is_served_at(tx.now, old db, db, season_id)
  }

  claim if succeeds and was_drawn { letters.has_told_changes(old db, db, season_id) }

  (leader_id, today) = (seen.value.leader_id, local_date.at(tx.now, zone))
  listed = entries(db, tx.members, warden, season_id, today)
  seen.check_unchanged(listed.first_where(it => it.leader_id == leader_id) else return)
  if not db.draws.has(season_id) {
    db.parties.remove((season_id, leader_id))
    return letters.queue(edit tx, season_id, leader_id, :removed, none)
  }

  if not is_disabled(tx.members, leader_id) {
    fail calls.invalid("After the draw, a party can only be removed if its leader is disabled.")
  }

  notices = draw_changes.remove(edit db, warden, season_id, leader_id, today)
  letters.queue_all(edit tx, season_id, notices)

  prove state.is_served_at(tx.now, old db, db, season_id)
}
