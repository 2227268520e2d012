// Puts a leader's news into words, and hands it to the mail relay.
import error
import smtp
import zone
import server/jobs
import server/mail
import ../share/hiking { Walk, hut_name }
import ./mail_settings
import ./news { News }
import ./state { database }

pub table subject_of(news: News) -> Str {
  :won        => "You have a trip"
  :waitlisted => "You're on the waiting list"
  :promoted   => "A trip has come free"
  :removed    => "Your entry was removed"
  :rerouted   => "A hut has closed, and you have another trip"
  :displaced  => "A hut has closed, and you have no trip now"
  :restored   => "A hut closed, but you have a trip again"
  :refitted   => "One of your new trips is yours"
  :won_late   => "You have a trip"
  :waits_late => "You're on the waiting list"
  :resized    => "One of your trips now fits"
}

pub table text_of(news: News) -> Str {
  :won        => "The order has been drawn, and your party has one of its trips."
  :waitlisted => "None of your trips fitted in the draw."
  :promoted   => "Bunks came free, and one of your trips is now yours."
  :removed    => "A warden has taken your party out of the draw."
  :rerouted   => "A hut has closed on one of your nights, so your trip was taken back. You now have another of your trips or dates."
  :displaced  => "A hut has closed on one of your nights, so your trip was taken back. You have no other trip now, and are waiting in your own place in the order."
  :restored   => "A hut closed on one of your nights, so your trip was taken back. One of your trips has since fitted, and is now yours."
  :refitted   => "You changed your trips, and one of them fits."
  :won_late   => "Your late entry is in, and your party has one of its trips."
  :waits_late => "Your late entry is in, but none of your trips fits at the moment."
  :resized    => "With your new number of people, one of your trips fits, and is now yours."
}

// Call this in a job, which fails unless the relay accepts the mail. `walk` is the trip that the
// news awards.
pub fn send(email: Str, season_id: Str, news: News, walk: Walk?) {
  address =
    smtp.Address.parse_international(email) else fail jobs.give_up(error.other("bad address"))
  (mailer, site_url) = (mail_settings.mailer(), mail_settings.site_url())
  link: Href = "{site_url}/seasons/{season_id}"
  details = if walk is some(awarded) { details_of(awarded, season_id) } else { Text("") }
  message = smtp.Mail {
    sender: smtp.Mailbox { name: "Hut to Hut", address: mailer.sender },
    to: [smtp.Mailbox { name: "", address }],
    subject: subject_of(news),
    text: "{text_of(news)}\n\n{details}See where you stand:\n{link}\n",
  }

  with mail.Transport = mailer.relay { jobs.require_sent(mail.try_send("", message)) }
}

// The names are looked up as the letter goes, since a hut can be renamed while it's held up.
fn details_of(walk: Walk, season_id: Str) -> Text {
  season = database.state().seasons.get(season_id) else panic("a drawn season is never deleted")
  start = walk.date(0) else panic("an awarded trip lies within its season")
  day = zone.format("%A %-d %B %Y", start.start_of_day())
  huts = walk.huts.map(id => hut_name(season.huts, id)).join(", ")
  "Season: {season.schedule.name}\nFirst night: {day}\nHuts, night by night: {huts}\n\n"
}
