// Proves that a leader can't tell what another party asked for or won. Each function here makes a
// call twice, on data that differs only in what's hidden. Nothing runs this code.
import calls { CallError, Edit, Seen }
import error
import time { Date }
import server/backend { Now, ServerZone, Tx, User }
import server/private_rows { Private }
import ../share/hiking { Party, PartySize }
import ./access
import ./account
import ./allotment { Place }
import ./draws { Draw }
import ./parties
import ./results { Stake }
import ./seasons { SeasonInfo }
import ./standings { Standing, describes, still_waits }
import ./state { State }

// Every query that reads the store and doesn't take `Staff`. Add a case for each new one.
pub type Query =
  | my_name
  | seasons
  | season(id: Text)
  | party(season_id: Text)
  | standing(season_id: Text)

type Reply =
  | name(Text)
  | seasons(List<SeasonInfo>)
  | season(SeasonInfo)
  | party(Party?)
  | standing(Standing?)
  | size(PartySize)
  | done
  | refused(CallError)
  | broken(error.Error)

fn ask(db: State, user: User, now: Now, zone: ServerZone, query: Query) -> Reply {
  reply_of(() => match query {
    :my_name => Reply.name(account.my_name(user, db))
    :seasons => Reply.seasons(seasons.list(user, db, now, zone))
    :season(id) => Reply.season(seasons.get(user, db, now, zone, id))
    :party(id) => Reply.party(parties.mine(user, db, id))
    :standing(id) => Reply.standing(results.mine(user, db, now, zone, id))
  })
}

// A refusal can give something away too, so it's compared like any other reply.
fn reply_of(call: fn() -> Reply fails CallError | error.Error) -> Reply {
  call() catch failure {
    match failure {
      CallError(refusal) => Reply.refused(refusal)
      error.Error(problem) => Reply.broken(problem)
    }
  }
}

// Another party's name, size and trips make no difference to any query.
pub fn another_entry_changes_no_answer(
  edit db: State,
  user: User,
  now: Now,
  zone: ServerZone,
  query: Query,
  key: (Text, Text),
  other: Private<Party>,
) -> ProofOnly<Bool> fails nothing {
  claim result

  if key.1 == user.id or not db.parties.has(key) { return proof_only(true) }
  before = ask(db, user, now, zone, query)
  db.parties.put(key, other)
  after = ask(db, user, now, zone, query)
  proof_only(identical(before, after))
}

pub type EntryChange = save(Edit<Party?>) | withdraw(Seen<Party>)

// Returns the reply, and the party that the leader then sees.
fn change_entry(
  edit db: State,
  user: User,
  now: Now,
  zone: ServerZone,
  season_id: Text,
  change: EntryChange,
) -> (Reply, Reply) {
  reply = reply_of(() => match change {
    :save(party) => Reply.party(parties.save(user, edit db, now, zone, season_id, party))
    :withdraw(seen) => {
      parties.withdraw(user, edit db, season_id, seen)
      Reply.done
    }
  })

  (reply, reply_of(() => Reply.party(parties.mine(user, db, season_id))))
}

// Nor do they make a difference to entering a party, or to changing or withdrawing it.
pub fn another_entry_changes_no_refusal(
  edit db: State,
  user: User,
  now: Now,
  zone: ServerZone,
  season_id: Text,
  change: EntryChange,
  key: (Text, Text),
  other: Private<Party>,
) -> ProofOnly<Bool> fails nothing {
  claim result

  if key.1 == user.id or not db.parties.has(key) { return proof_only(true) }
  var altered = copy db

  // allow(lost-edit): the second world is only compared.
  altered.parties.put(key, other)
  first = change_entry(edit db, user, now, zone, season_id, change)
  second = change_entry(edit altered, user, now, zone, season_id, change)
  proof_only(identical(first, second))
}

// ## After the draw

// Whether two orders agree on all that this leader may know, as NOTES.md lists it. This never looks
// at another party's leader, name, size or trips, so those can differ in any way at all.
spec fn look_alike(a: [Place], b: [Place], leader_id: Str, today: Date) -> Bool {
  opaque

  position = a.find_where(place => place.leader_id == leader_id)
  if b.find_where(place => place.leader_id == leader_id) != position { return false }
  at = position else return true
  own = a[at]
  b[at] == own
    and if still_waits(own, today) {
      a[..at].count(place => place.outcome is :waiting)
        == b[..at].count(place => place.outcome is :waiting)
    }
}

proof fn alike_orders_give_one_standing(
  one: Standing?,
  other: Standing?,
  a: [Place],
  b: [Place],
  leader_id: Str,
  today: Date,
) {
  about describes(one, a, leader_id, today),
    describes(other, b, leader_id, today),
    look_alike(a, b, leader_id, today)
  claim if look_alike(a, b, leader_id, today)
      and describes(one, a, leader_id, today)
      and describes(other, b, leader_id, today) {
    one == other
  }
}

spec fn draws_look_alike(a: State, b: State, season_id: Str, user: User, today: Date) -> Bool {
  look_alike(a.places_in(season_id), b.places_in(season_id), user.id, today)
}

// Putting such a draw in place of the real one makes no difference to any query.
pub fn another_draw_changes_no_answer(
  edit db: State,
  user: User,
  now: Now,
  zone: ServerZone,
  query: Query,
  season_id: Text,
  other: Private<Draw>,
) -> ProofOnly<Bool> fails nothing {
  claim result

  if not db.draws.has(season_id) { return proof_only(true) }
  before = ask(db, user, now, zone, query)
  db.draws.put(season_id, other)
  after = ask(db, user, now, zone, query)
  proof_only(
    if draws_look_alike(old db, db, season_id, user, zone.to_local(now).date) { before == after }
  )
}

// Nor does it make a difference to whether the leader may give up, or to why not.
pub fn another_draw_changes_no_refusal(
  edit db: State,
  edit tx: Tx,
  edit other_tx: Tx,
  user: User,
  zone: ServerZone,
  season_id: Text,
  seen: Seen<Stake>,
  other: Private<Draw>,
) -> ProofOnly<Bool> fails nothing {
  claim result

  if not db.draws.has(season_id) or tx.now != other_tx.now { return proof_only(true) }
  var altered = copy db

  // allow(lost-edit): the second world is only compared.
  altered.draws.put(season_id, other)
  spec are_alike = draws_look_alike(db, altered, season_id, user, zone.to_local(tx.now).date)
  first = give_up(edit db, edit tx, user, zone, season_id, seen)
  second = give_up(edit altered, edit other_tx, user, zone, season_id, seen)
  proof_only(if are_alike { first == second })
}

// A leader who has given up learns nothing more at any later time, whoever gets their bunks.
pub fn giving_up_reveals_nothing(
  edit db: State,
  edit tx: Tx,
  edit other_tx: Tx,
  user: User,
  zone: ServerZone,
  season_id: Text,
  seen: Seen<Stake>,
  other: Private<Draw>,
  later: Now,
) -> ProofOnly<Bool> fails nothing {
  claim result

  if not db.draws.has(season_id) or tx.now != other_tx.now { return proof_only(true) }
  var altered = copy db

  // allow(lost-edit): the second world is only compared.
  altered.draws.put(season_id, other)
  spec are_alike = draws_look_alike(db, altered, season_id, user, zone.to_local(tx.now).date)
  first = give_up(edit db, edit tx, user, zone, season_id, seen)
  second = give_up(edit altered, edit other_tx, user, zone, season_id, seen)
  if first is not :done or second is not :done { return proof_only(true) }
  first_standing = ask(db, user, later, zone, :standing(season_id))
  second_standing = ask(altered, user, later, zone, :standing(season_id))
  proof_only(if are_alike { first_standing == second_standing })
}

fn give_up(
  edit db: State,
  edit tx: Tx,
  user: User,
  zone: ServerZone,
  season_id: Text,
  seen: Seen<Stake>,
) -> Reply {
  reply_of(() => {
    results.give_up(user, edit db, edit tx, zone, season_id, seen)
    Reply.done
  })
}

pub type Request = new_trips(Edit<Party?>) | late_entry(Edit<Party?>)

fn request_bunks(
  edit db: State,
  edit tx: Tx,
  user: User,
  zone: ServerZone,
  season_id: Text,
  request: Request,
) -> Reply {
  reply_of(() => Reply.party(match request {
    :new_trips(change) => parties.change_trips(user, edit db, edit tx, zone, season_id, change)
    :late_entry(change) => parties.enter_late(user, edit db, edit tx, zone, season_id, change)
  }))
}

// Changing trips or entering late gets the same reply, whatever another party entered and whichever
// bunks are free. So all that the leader learns by it comes from the queries above.
pub fn asking_for_bunks_reveals_nothing(
  edit db: State,
  edit tx: Tx,
  edit other_tx: Tx,
  user: User,
  zone: ServerZone,
  season_id: Text,
  request: Request,
  other_draw: Private<Draw>,
  key: (Text, Text),
  other_entry: Private<Party>,
) -> ProofOnly<Bool> fails nothing {
  claim result

  if not db.draws.has(season_id) or tx.now != other_tx.now { return proof_only(true) }
  var altered = copy db

  // allow(lost-edit): the second world is only compared.
  altered.draws.put(season_id, other_draw)
  if key.1 != user.id and db.parties.has(key) { altered.parties.put(key, other_entry) }
  spec are_alike = draws_look_alike(db, altered, season_id, user, zone.to_local(tx.now).date)
  first = request_bunks(edit db, edit tx, user, zone, season_id, request)
  second = request_bunks(edit altered, edit other_tx, user, zone, season_id, request)
  proof_only(if are_alike { first == second })
}

fn change_size(
  edit db: State,
  edit tx: Tx,
  user: User,
  zone: ServerZone,
  season_id: Text,
  change: Edit<PartySize>,
) -> Reply {
  reply_of(() => Reply.size(parties.change_size(user, edit db, edit tx, zone, season_id, change)))
}

// The reply to a new number of people shows whether the trip that the party holds has room for that
// number. It doesn't show which night is full, who fills it, or anything else about another party.
pub fn a_new_size_only_reveals_whether_it_fits(
  edit db: State,
  edit tx: Tx,
  edit other_tx: Tx,
  user: User,
  zone: ServerZone,
  season_id: Text,
  seen: PartySize,
  size: PartySize,
  other_draw: Private<Draw>,
  key: (Text, Text),
  other_entry: Private<Party>,
) -> ProofOnly<Bool> fails nothing {
  claim result

  if not db.draws.has(season_id) or tx.now != other_tx.now { return proof_only(true) }
  var altered = copy db

  // allow(lost-edit): the second world is only compared.
  altered.draws.put(season_id, other_draw)
  if key.1 != user.id and db.parties.has(key) { altered.parties.put(key, other_entry) }
  spec today = zone.to_local(tx.now).date
  spec are_alike = draws_look_alike(db, altered, season_id, user, today)
    and db.has_room_for(season_id, user.id, size) == altered.has_room_for(season_id, user.id, size)
  prove if are_alike {
    access.own_standing(db, user, season_id, today)
      == access.own_standing(altered, user, season_id, today)
  }

  prove access.own_party(db, user, season_id) == access.own_party(altered, user, season_id)
  first = change_size(edit db, edit tx, user, zone, season_id, Edit.of(seen, size))
  second = change_size(edit altered, edit other_tx, user, zone, season_id, Edit.of(seen, size))
  proof_only(if are_alike { first == second })
}
