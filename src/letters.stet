// Gets each leader their latest news of a season. news.stet chooses it, and mailing.stet words it.
//
// Which letter does a leader finally get?
// 1. A letter is queued in the change that causes it, so a crash or an outage can't lose it.
// 2. It's tried until the relay accepts it. If its leader is disabled, it's held instead.
// 3. When they're enabled, it's queued again, unless the season is over or gone.
//
// The queue and the held letters each have at most one for a leader and a season. Whenever two
// meet, in any of those steps, `Letter.replacing` gives the one that's left.
import json { Json }
import time { Date }
import server/jobs
import server/saved_state
import server/store
import ../share/hiking { Walk }
import ./account { is_disabled }
import ./allotment { Place }
import ./mailing
import ./news { News, Notice, notices_due, result_of }
import ./state { State, database }

// `walk` is the trip that the letter awards. Only this module can read one.
pub type Letter { leader_id: Text, season_id: Text, news: News, walk: Walk? = none }

Letter is Json { is_saved = true }
pub Letter is store.Row

// The newer letter wins, since old news mustn't arrive last. But a leader who never heard that
// their trip was taken back could still set out on it, so news of another trip then says both.
fn Letter.replacing(self, older: Letter?) -> Letter {
  if @news is :promoted | :refitted | :resized and older?.news == :displaced {
    Letter { ..self, news: :restored }
  } else {
    self
  }
}

// ## 1. Queuing

pub inline fn queue(
  edit tx: saved_state.Tx,
  season_id: Str,
  leader_id: Str,
  news: News,
  walk: Walk?,
) {
  letter = Letter { leader_id, season_id, news, walk }
  post(edit tx, letter.replacing(unsent_like(tx, letter)))
}

pub fn queue_results(edit tx: saved_state.Tx, season_id: Str, places: [Place]) {
  claim has_told_results(places, season_id)

  for place in places {
    queue(edit tx, season_id, place.leader_id, result_of(place), place.held_walk())
  }
}

pub fn queue_all(edit tx: saved_state.Tx, season_id: Str, notices: [Notice]) {
  claim has_told_just(notices, season_id)

  for notice in notices {
    queue(edit tx, season_id, notice.leader_id, notice.news, notice.walk)
  }
}

// ## 2. Sending or holding

// Sends what's queued until the server stops. It never gives up, since a refusal may only mean a
// full mailbox, and a party that isn't told would hold bunks without knowing it.
pub fn send_all() {
  // A letter that's on its way can't be called back, so the one that replaces it has to wait.
  options = jobs.Options { give_up: :not_ever, max_concurrent_per_owner: 1 }

  // allow(mass-assignment): the server wrote these letters.
  Outbox {}.run(database, :one_peer, job => send(job.value), hold_if_needed, options: options)
}

type Fate = done | leader_disabled

fn send(letter: Letter) -> Fate {
  leader = database.members().get(letter.leader_id) else return :done
  if leader.disabled { return :leader_disabled }
  mailing.send(leader.name, letter.season_id, letter.news, letter.walk)
  :done
}

// A disabled leader's letter waits outside the queue, so that nothing keeps trying it.
fn hold_if_needed(edit db: State, edit tx: saved_state.Tx, letter: Letter, fate: Fate) {
  if fate is :done { return }

  // They may have been enabled since `send` looked.
  if not is_disabled(tx.members, letter.leader_id) {
    return Outbox {}.add(edit tx, letter.owner(), letter)
  }

  key = (letter.leader_id, letter.season_id)
  db.held_letters.put(key, letter.replacing(db.held_letters.get(key)))
}

// ## 3. Releasing

// Queues what a leader missed while they were disabled. Call it in the change that enables them.
pub fn release_held(edit db: State, edit tx: saved_state.Tx, leader_id: Str, today: Date) {
  for held in db.held_letters.all().under(leader_id).values() {
    db.held_letters.remove((leader_id, held.season_id))
    season = db.seasons.get(held.season_id) else continue
    if season.schedule.last_night < today { continue }

    // One that's still in the queue is newer.
    post(edit tx, unsent_like(tx, held)?.replacing(held) else held)
  }
}

// ## The queue itself

data Outbox {}

Outbox is jobs.Queue {
  name = "letters"
  Value = Letter
}

fn Letter.owner(self) -> Text { "{@season_id}/{@leader_id}" }

inline fn post(edit tx: saved_state.Tx, letter: Letter) {
  Outbox {}.remove_for(edit tx, letter.owner())
  Outbox {}.add(edit tx, letter.owner(), letter)
}

// The queue's letter to the same leader about the same season.
fn unsent_like(tx: saved_state.Tx, letter: Letter) -> Letter? {
  // Only a later release could have saved a letter that can't be read, and it's replaced anyway.
  // allow(mass-assignment): the server wrote it.
  unsent = Outbox {}.first_for(tx, letter.owner()) catch _ { return none }
  unsent?.value
}

// ## What the mutations claim to have queued

pub spec fn has_queued(season_id: Str, leader_id: Str, news: News, walk: Walk?) -> Bool {
  any queue(_, season, leader, told, named) returned _ {
    season == season_id and leader == leader_id and told == news and named == walk
  }
}

// Whether each leader has been sent one letter, which says whether they won, and what.
pub spec fn has_told_results(places: [Place], season_id: Str) -> Bool {
  queue.calls.size == places.size and every place in places { has_told_result(place, season_id) }
}

spec fn has_told_result(place: Place, season_id: Str) -> Bool {
  news: News = if place.outcome is :awarded(_, _) { :won } else { :waitlisted }
  has_queued(season_id, place.leader_id, news, place.held_walk())
}

// Whether each of these notices has been queued, and nothing else has.
pub spec fn has_told_just(notices: [Notice], season_id: Str) -> Bool {
  queue.calls.size == notices.size and every notice in notices {
    has_queued(season_id, notice.leader_id, notice.news, notice.walk)
  }
}

// Whether each leader whose result changed has been told, and nobody else has.
pub spec fn has_told_changes(before: State, after: State, season_id: Str) -> Bool {
  has_told_just(notices_due(before.places_in(season_id), after.places_in(season_id)), season_id)
}
