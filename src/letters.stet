// The emails that tell a leader what has happened to their party. Each is queued in the change that
// causes it, so a crash or an outage can't lose it.
import error
import json { Json }
import smtp
import time { Date }
import zone
import server/jobs
import server/mail
import server/saved_state
import server/store
import ../share/hiking { Walk, hut_name }
import ./account { is_disabled }
import ./allotment { Place }
import ./mail_settings
import ./state { State, database }

pub table News | subject: Str                                  | text: Str {
  won          | "You have a trip"                             | "The order has been drawn, and your party has one of its trips."
  waitlisted   | "You're on the waiting list"                  | "None of your trips fitted in the draw."
  promoted     | "A trip has come free"                        | "Bunks came free, and one of your trips is now yours."
  removed      | "Your entry was removed"                      | "A warden has taken your party out of the draw."
  rerouted     | "A hut has closed, and you have another trip" | "A hut has closed on one of your nights, so your trip was taken back. You now have another of your trips or dates."
  displaced    | "A hut has closed, and you have no trip now"  | "A hut has closed on one of your nights, so your trip was taken back. You have no other trip now, and are waiting in your own place in the order."
  restored     | "A hut closed, but you have a trip again"     | "A hut closed on one of your nights, so your trip was taken back. One of your trips has since fitted, and is now yours."
  refitted     | "One of your new trips is yours"              | "You changed your trips, and one of them fits."
  won_late     | "You have a trip"                             | "Your late entry is in, and your party has one of its trips."
  waits_late   | "You're on the waiting list"                  | "Your late entry is in, but none of your trips fits at the moment."
  resized      | "One of your trips now fits"                  | "With your new number of people, one of your trips fits, and is now yours."
}

// `walk` is the trip that the letter awards. Only this module can read one.
pub type Letter { leader_id: Text, season_id: Text, news: News, walk: Walk? = none }

Letter is Json { is_saved = true }
pub Letter is store.Row

data Outbox {}

Outbox is jobs.Queue {
  name = "letters"
  Value = Letter
}

// This replaces any of the leader's letters about the season that's still unsent, since old news
// mustn't arrive last.
pub inline fn queue(
  edit tx: saved_state.Tx,
  season_id: Str,
  leader_id: Str,
  news: News,
  walk: Walk?,
) {
  letter = Letter { leader_id, season_id, news, walk }
  post(edit tx, letter.replacing(unsent_like(tx, letter)))
}

fn Letter.owner(self) -> Text { "{@season_id}/{@leader_id}" }

inline fn post(edit tx: saved_state.Tx, letter: Letter) {
  Outbox {}.remove_for(edit tx, letter.owner())
  Outbox {}.add(edit tx, letter.owner(), letter)
}

// The queue's letter to the same leader about the same season.
fn unsent_like(tx: saved_state.Tx, letter: Letter) -> Letter? {
  // Only a later release could have saved a letter that can't be read, and it's replaced anyway.
  // allow(mass-assignment): the server wrote it.
  unsent = Outbox {}.first_for(tx, letter.owner()) catch _ { return none }
  unsent?.value
}

// A leader who never heard that their trip was taken back could still set out on it.
fn Letter.replacing(self, unsent: Letter?) -> Letter {
  if @news is :promoted | :refitted | :resized and unsent?.news == :displaced {
    Letter { ..self, news: :restored }
  } else {
    self
  }
}

pub data Notice { leader_id: Text, news: News, walk: Walk? }

// What the leaders have to be told of a change to a draw, in the drawn order.
pub spec fn notices_due(before: [Place], after: [Place]) -> [Notice] {
  opaque

  range_list(0, after.size).flat_map(i => {
    if news_at(before, after, i) is some(news) {
      [Notice { leader_id: after[i].leader_id, news, walk: after[i].held_walk() }]
    } else {
      []
    }
  })
}

// A party that had no place before has just entered late, and is told either way.
fn news_at(before: [Place], after: [Place], at: Int) -> News? {
  require 0 <= at < after.size
  claim (result is some(:won_late | :waits_late)) == (at >= before.size)
  claim (result == :won_late) == (at >= before.size and after[at].outcome is :awarded(_, _))

  if at < before.size { return news_of(before[at], after[at]) }
  if after[at].outcome is :awarded(_, _) { :won_late } else { :waits_late }
}

fn news_of(earlier: Place, place: Place) -> News? {
  // Both the code and its claims call this, so only these claims would notice a mistake in it.
  spec before = earlier.outcome
  spec after = place.outcome
  claim (result is some(:promoted | :refitted | :resized))
    == (before is :waiting and after is :awarded(_, _))
  claim if result == :promoted { place.party == earlier.party }
  claim if result == :refitted {
    place.party != earlier.party and place.party.size == earlier.party.size
  }

  claim if result == :resized { place.party.size != earlier.party.size }
  claim (result == :rerouted)
    == (before is :awarded(_, _) and after is :awarded(_, _) and after != before)
  claim (result == :displaced) == (before is :awarded(_, _) and after is :waiting)
  claim (result == :removed) == (after is :removed and after != before)
  claim result is none | some(:promoted | :refitted | :resized | :rerouted | :displaced | :removed)

  if place.outcome == earlier.outcome { return none }
  match (earlier.outcome, place.outcome) {
    (:waiting, :awarded(_, _)) if place.party.size != earlier.party.size => :resized
    (:waiting, :awarded(_, _)) => if place.party == earlier.party { :promoted } else { :refitted }
    (:awarded(_, _), :awarded(_, _)) => :rerouted
    (:awarded(_, _), :waiting) => :displaced
    (_, :removed) => :removed
    else => none
  }
}

pub fn notices_between(before: [Place], after: [Place]) -> List<Notice> {
  claim result == notices_due(before, after)

  var notices = List<Notice>()
  for at, place in after {
    if news_at(before, after, at) is some(news) {
      notices.push(Notice { leader_id: place.leader_id, news, walk: place.held_walk() })
    }
  }

  notices
}

pub fn queue_all(edit tx: saved_state.Tx, season_id: Str, notices: [Notice]) {
  claim has_told_just(notices, season_id)

  for notice in notices {
    queue(edit tx, season_id, notice.leader_id, notice.news, notice.walk)
  }
}

pub spec fn has_queued(season_id: Str, leader_id: Str, news: News, walk: Walk?) -> Bool {
  any queue(_, season, leader, told, named) returned _ {
    season == season_id and leader == leader_id and told == news and named == walk
  }
}

// Whether each of these notices has been queued, and nothing else has.
pub spec fn has_told_just(notices: [Notice], season_id: Str) -> Bool {
  queue.calls.size == notices.size and every notice in notices {
    has_queued(season_id, notice.leader_id, notice.news, notice.walk)
  }
}

// Whether each leader whose result changed has been told, and nobody else has.
pub spec fn has_told_changes(before: State, after: State, season_id: Str) -> Bool {
  has_told_just(notices_due(before.places_in(season_id), after.places_in(season_id)), season_id)
}

// Sends what's queued until the server stops. It never gives up, since a refusal may only mean a
// full mailbox, and a party that isn't told would hold bunks without knowing it.
pub fn send_all() {
  // A letter that's on its way can't be called back, so the one that replaces it has to wait.
  options = jobs.Options { give_up: :not_ever, max_concurrent_per_owner: 1 }

  // allow(mass-assignment): the server wrote these letters.
  Outbox {}.run(database, :one_peer, job => send(job.value), hold_if_needed, options: options)
}

type Fate = done | leader_disabled

fn send(letter: Letter) -> Fate {
  leader = database.members().get(letter.leader_id) else return :done
  if leader.disabled { return :leader_disabled }
  address =
    smtp.Address.parse_international(leader.name) else fail jobs.give_up(error.other("bad address"))
  (mailer, site_url) = (mail_settings.mailer(), mail_settings.site_url())
  link: Href = "{site_url}/seasons/{letter.season_id}"
  details = if letter.walk is some(walk) { details_of(walk, letter.season_id) } else { Text("") }
  message = smtp.Mail {
    sender: smtp.Mailbox { name: "Hut to Hut", address: mailer.sender },
    to: [smtp.Mailbox { name: "", address }],
    subject: letter.news.subject,
    text: "{letter.news.text}\n\n{details}See where you stand:\n{link}\n",
  }

  with mail.Transport = mailer.relay { jobs.require_sent(mail.try_send("", message)) }
  :done
}

// A disabled leader's letter waits outside the queue, so that nothing keeps trying it.
fn hold_if_needed(edit db: State, edit tx: saved_state.Tx, letter: Letter, fate: Fate) {
  if fate is :done { return }

  // They may have been enabled since `send` looked.
  if not is_disabled(tx.members, letter.leader_id) {
    return Outbox {}.add(edit tx, letter.owner(), letter)
  }

  key = (letter.leader_id, letter.season_id)
  db.held_letters.put(key, letter.replacing(db.held_letters.get(key)))
}

// Queues what a leader missed while they were disabled. Call it in the change that enables them.
pub fn release_held(edit db: State, edit tx: saved_state.Tx, leader_id: Str, today: Date) {
  for held in db.held_letters.all().under(leader_id).values() {
    db.held_letters.remove((leader_id, held.season_id))
    season = db.seasons.get(held.season_id) else continue
    if season.schedule.last_night < today { continue }

    // One that's still in the queue is newer.
    post(edit tx, unsent_like(tx, held)?.replacing(held) else held)
  }
}

// The names are looked up as the letter goes, since a hut can be renamed while it's held up.
fn details_of(walk: Walk, season_id: Str) -> Text {
  season = database.state().seasons.get(season_id) else panic("a drawn season is never deleted")
  start = walk.date(0) else panic("an awarded trip lies within its season")
  day = zone.format("%A %-d %B %Y", start.start_of_day())
  huts = walk.huts.map(id => hut_name(season.huts, id)).join(", ")
  "Season: {season.schedule.name}\nFirst night: {day}\nHuts, night by night: {huts}\n\n"
}
