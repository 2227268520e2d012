// Reads the letters that a scene's server has sent.
import server/scenarios { Checkpoint, OutgoingCall, wait }
import ./mailing { text_of }
import ./news { News }

pub fn news_for(name: Str, since: Checkpoint) -> List<News> {
  wait(5s)
  since.outgoing_calls("MAIL {name}@example.com").filter_map(news_in)
}

pub fn news_in(sent: OutgoingCall) -> News? {
  News.all.first_where(news => sent.body.contains(text_of(news)))
}

// The subject of every mail that has gone to anyone.
pub fn subjects_since(since: Checkpoint) -> List<Text> {
  wait(5s)
  since.outgoing_calls("MAIL").map(sent => sent.header("subject"))
}

// The lines of their letters that say which trip the party has.
pub fn details_for(name: Str, since: Checkpoint) -> List<Text> {
  wait(5s)
  since.outgoing_calls("MAIL {name}@example.com")
    .flat_map(sent => sent.body.lines().map(line => Text(line.trim())))
    .filter(line => ["Season:", "First night:", "Huts"].any(label => line.starts_with(label)))
}

pub fn details(day_in_july: Str, huts: Str) -> List<Text> {
  ["Season: Summer", "First night: {day_in_july} July 2027", "Huts, night by night: {huts}"]
}
