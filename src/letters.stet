// The emails that tell a leader what has happened to their party. Each is queued in the change that
// causes it, so a crash or an outage can't lose it. The details stay behind the link.
import error
import json { Json }
import smtp
import server/jobs
import server/mail
import server/saved_state
import ./mail_settings
import ./state { database }

pub table News | subject: Str                 | text: Str {
  won          | "You have a trip"            | "The order has been drawn, and your party has one of its trips."
  waitlisted   | "You're on the waiting list" | "None of your trips fitted in the draw."
  promoted     | "A trip has come free"       | "Bunks came free, and one of your trips is now yours."
  removed      | "Your entry was removed"     | "A warden has taken your party out of the draw."
}

data Letter { leader_id: Text, season_id: Text, news: News }

Letter is Json { is_saved = true }

data Outbox {}

Outbox is jobs.Queue {
  name = "letters"
  Value = Letter
}

// This replaces any of the leader's letters about the season that's still unsent, since jobs run in
// any order and old news mustn't arrive last.
pub inline fn queue(edit tx: saved_state.Tx, season_id: Str, leader_id: Str, news: News) {
  owner: Text = "{season_id}/{leader_id}"
  Outbox {}.remove_for(edit tx, owner)
  Outbox {}.add(edit tx, owner, Letter { leader_id, season_id, news })
}

pub fn queue_promotions(edit tx: saved_state.Tx, season_id: Str, winners: [Text]) {
  claim has_told_just(winners, season_id)

  for winner in winners { queue(edit tx, season_id, winner, :promoted) }
}

pub spec fn has_queued(season_id: Str, leader_id: Str, news: News) -> Bool {
  any queue(_, season, leader, told) returned _ {
    season == season_id and leader == leader_id and told == news
  }
}

// Whether these winners have been told that a trip has come free, and nobody else has.
pub spec fn has_told_just(winners: [Text], season_id: Str) -> Bool {
  queue.calls.size == winners.size
    and every winner in winners { has_queued(season_id, winner, :promoted) }
}

// Sends what's queued until the server stops. It never gives up, since a refusal may only mean a
// full mailbox, and a party that isn't told would hold bunks without knowing it.
pub fn send_all() {
  options = jobs.Options { give_up: :not_ever }
  Outbox {}.run_calls(database, :one_peer, job => send(job.value), options: options)
}

fn send(letter: Letter) {
  leader = database.members().get(letter.leader_id) else return
  if leader.disabled { return }
  address =
    smtp.Address.parse_international(leader.name) else fail jobs.give_up(error.other("bad address"))
  (mailer, site_url) = (mail_settings.mailer(), mail_settings.site_url())
  link: Href = "{site_url}/seasons/{letter.season_id}"
  message = smtp.Mail {
    sender: smtp.Mailbox { name: "Hut to Hut", address: mailer.sender },
    to: [smtp.Mailbox { name: "", address }],
    subject: letter.news.subject,
    text: "{letter.news.text}\n\nSee where you stand:\n{link}\n",
  }

  with mail.Transport = mailer.relay { jobs.require_sent(mail.try_send("", message)) }
}
