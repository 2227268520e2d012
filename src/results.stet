// What a leader got in the draw, and how they give it up.
import calls { Seen }
import server/backend { Now, ServerZone, Tx, User }
import ../share/hiking { Outcome, Walk }
import ./access
import ./draw_changes
import ./draws { has_given_up }
import ./letters
import ./local_date
import ./standings { Standing }
import ./state { State, is_served_on }

export query mine(user: User, db: State, now: Now, zone: ServerZone, season_id: Text) -> Standing? {
  access.own_standing(db, user, season_id, zone.to_local(now).date)
}

// What a leader gives up. The outcome alone wouldn't say, since a party's trips can change.
pub data Stake { outcome: Outcome, walk: Walk? }

// Declines the leader's trip, or takes them off the waiting list. `seen` keeps someone who meant to
// stop waiting from declining a trip that has just come free.
// allow(mass-assignment): `seen` is only compared.
export mutation give_up(
  user: User,
  edit db: State,
  edit tx: Tx,
  zone: ServerZone,
  season_id: Text,
  seen: Seen<Stake>,
) {
  spec before = (old db).places_in(season_id)

  // A leader who asks in time is never refused, unless their screen is out of date.
  claim if before.first_where(place => place.leader_id == user.id) is some(own)
      and (old db).seasons.row(season_id)?.is_published == true
      and standings.can_give_up(own, zone.to_local(tx.now).date)
      and seen.check_unchanged(Stake { outcome: own.outcome, walk: own.held_walk() }) succeeds {
    succeeds
  }

  claim if succeeds { has_given_up(before, db.places_in(season_id), user.id) }
  claim if succeeds and not identical(db, old db) {
    is_served_on(zone.to_local(tx.now).date, old db, db, season_id)
  }

  claim if succeeds { letters.has_told_changes(old db, db, season_id) }

  today = local_date.at(tx.now, zone)
  standing = access.own_standing(db, user, season_id, today)
    else fail calls.not_found("You have no place in that draw.")
  if standing.outcome.is_final() { return }
  seen.check_unchanged(
    Stake { outcome: standing.outcome, walk: standing.walk },
    message: "Your result has changed. Have another look first.",
  )
  if not standing.may_give_up {
    fail calls.invalid("It's too late for that, since the first night has passed.")
  }

  notices = draw_changes.give_up(edit db, user, season_id, today)
  letters.queue_all(edit tx, season_id, notices)

  prove state.is_served_at(tx.now, old db, db, season_id)
}
