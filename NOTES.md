# Notes

## Open questions
Each says what the app does today.
- **Should a leader whose two devices have both changed the list of trips be shown the other list?** The later save is refused, and offers Keep mine or Use theirs. Keep mine saves the whole list that's on the screen, so it also undoes what the other device did to other trips. That's taken as the leader's own choice.
- **Should a newer email wait longer if the relay's answer to the last one was lost,** as in a crash? It doesn't wait, since nothing says when or whether the relay will accept the older one. So in that case alone the relay may accept old news last.

## Rules that always hold
### Who may see and do what
- A **visitor** can only join, sign in or reset a password.
- A **leader** is anyone with an account. They see the published seasons, with their huts and closures. Only they enter their party, change it, withdraw it or give up its trip or place.
- A leader never sees another party or its trips, or which nights are full. They learn how many parties there are, and their own place and result. While they wait, they also learn how many ahead of them are waiting, counting those who lost a trip to a closure and those whose trips have all begun. Changing the number of people also tells them whether the trip that they hold has room for it. No other reply tells them more.
- A **warden** also runs the seasons, and sees every party. Before the draw they can remove any entry, and afterward only a party whose leader is disabled. They're trusted, so they may lead a party, set the bunks after seeing the entries, and draw early after a warning.
- An **admin** is a warden who also gives out roles.

### The lottery
- A party gets every night of one of its trips, from one date in that trip's range, for all its members, or nothing.
- No hut has more guests than bunks on any night. No two seasons share a night, and an entered trip lies within its own season from each of its start dates, so a second season can't give out the same bunks.
- A season's order is drawn once, and a drawn season is never deleted. Every party that entered has exactly one place, which never changes, and a late party is behind all who entered before it.
- At the draw, and whenever bunks come free, each waiting party in that order gets the best of its trips that fits, on the earliest date that does. One that doesn't fit is passed over, so a smaller one behind it may get a trip first. Nobody moves up from a fallback, or to an earlier date.
- A party loses its trip only by its leader's decline, a closure on that trip, or removal while its leader is disabled. It stays on the waiting list until it gets a trip, its leader gives up, or it's removed in that same way. So another party's new trips, new size or late entry takes nothing from it.
- Giving up and being removed after the draw are final. The party doesn't wait for its other trips, and can't be changed or entered again.
- After the draw, a party's name is fixed. Its trips only change while it's waiting, and its size only while it's waiting or holds a trip.
- No party is awarded a closed night, grows on one, or keeps one in a trip that hadn't begun when the hut was closed.
- A refused change leaves everything as it was.
- Changing one trip never changes or drops another.

### Email
- The relay is given a leader's emails about a season one at a time, in order. A slow one doesn't hold up other leaders'.
- Once their emails have gone, an enabled leader's last one about a season never gives them a trip that a closure took back, unless the season ended while they were disabled. README.md's known limits say what's beyond our control.
- No email about a season is sent or tried while its leader is disabled, though one that's already with the relay can't be called back.

## Other rules
### Seasons and huts
- A season has up to 366 nights and 100 huts, and a hut has from 1 to 999 bunks. A new season starts with the huts of the latest one, but not their closures.
- Publishing takes at least one hut, and the draw at least one party.
- A season that has entries can't be deleted, a hut that an entry names can't be removed, and a season's dates can't leave out an entered trip.
- After the draw, a season's dates and its list of huts are fixed. A hut can still be edited, and its guests aren't told of a new name. Bunks that are in use can't be taken away, even on a night that has passed.
- When a warden changes several huts' bunks, closes several huts or lifts several closures together, that's one change, with one offer afterward.

### Entries
- A leader has one party in a season, of 1 to 99 people. It ranks up to 5 trips, each of up to 30 nights and from 1 to 31 consecutive start dates. A trip may stay at a hut twice. Two may overlap, but can't have both the same huts and the same range.
- Entries are taken through their last day, which comes before the season's first night, or until an earlier draw. An entry can be withdrawn until the draw.
- A list of trips is refused if it names a hut with fewer bunks than the party has people.
- Start dates before tomorrow, and those that would give a trip a closed night, are skipped. A new trip needs one that wouldn't be. A trip that's entered already may stay while its leader changes the rest, and changing its range makes it a new one.
- An unsaved entry is kept on the leader's device, for their account alone, until they save or cancel it. A trip is part of it once they've pressed Keep trip. Its trips can't be read back after the draw, or after a warden removes the entry.
- A change goes to the trip that was opened, wherever another device has since moved it in the list. If that trip was changed or removed there, the change is refused.

### After the draw
- A party can give up, or be removed, through its awarded start date, or while it waits for a start that's still ahead. A removal frees bunks as a decline does, and is shown as a warden's.
- Giving up is refused if the leader's screen shows another result, trip or date than the party has now, and a new size if it showed another number.
- Leaders and wardens see a trip's range and its awarded date. Closures, charts and guest lists go by the awarded date. Before the draw, the chart and its lists count each first choice on its first date, even if that's closed.
- A waiting party can change its trips or its size as often as its leader likes, even if its trips have all passed, and whether or not late entries are open. If a trip then fits, it's awarded at once. New trips follow the rules for entries, and are refused if a trip came free while they were being edited.
- A party that holds a trip can change its size through the awarded start date, and keeps that trip and date. It can always shrink. It can grow if each night has the extra bunks free, even while a party ahead of it waits for more than that, and a refusal doesn't say which night is full.
- A party counts at its new size everywhere, and saving the same number changes nothing. Trips that it doesn't hold never block a new size, so it can outgrow a hut on its list.
- A waiting party's trip that's still ahead says so if one of its huts is too small for the party, even if it's closed too. If that's true of every trip that's still ahead, the leader is advised to try other huts or fewer people, and not wider dates.
- Once the last start of all a waiting party's trips has come, its own screen says that no trip came free in time. Lists and counts still say "Waiting".
- Late entries start shut, and after the draw a warden can open and shut them any number of times. While they're open, a leader with no party in the season can enter, even one whose entry was removed before the draw, after being told that they join the back. The party is then like any other.

### Closures
- A closure runs from one night through another, within the season, and can be made before or after the draw. A hut may have several, and a night is closed while any of them covers it. They don't follow a change to the season's dates.
- Closing takes back every held trip that has a closed night and starts tomorrow or later. Those parties wait again, and then the free bunks are offered, so one may get another date in the same range.
- Before confirming, the warden sees who will lose a trip, and who is already walking toward one of those nights, counting tonight. If that changes before it's saved, they have to confirm again.
- Lifting a closure only offers its bunks to the waiting parties, so a mistaken closure can't always be undone.
- An entered trip's screens say if a closure rules out some or all of its start dates. The wardens' chart marks each closed night, even one with no guests.

### Which emails go
- A leader is emailed their result at the draw or after a late entry, and when their party later gets a trip, loses one to a closure or is removed by a warden. Nothing else about a season is emailed, and one change sends a leader at most one.
- An email that awards a trip names the season, the start date and the huts, as they're called when it goes, unless an earlier release queued it. One about a closure says whether the party now has another trip.
- An email that can't be sent is tried about every ten minutes, until it goes or newer news of that season replaces it. If it said that a closure left the party with no trip, and the party now has one, the new email says both. It still goes if its leader has since declined, or entered again before the draw.
- A disabled leader's party stays in and may still win. Once enabled, they get the one email for each season that they would have had after a mail outage, unless its last night has passed or it was deleted.

### What wardens see
- The list of parties shows each leader's address. It marks late parties, disabled leaders, and entries whose addresses match once case is ignored, along with any "+" and what follows it before the "@".
- A party that a warden has removed doesn't count as a match, but one that has given up does. Nothing is refused for a match, and leaders aren't told of it. The draw's confirmation says how many entries were marked that way when it opened.
- A guest list prints all five of its columns, whole, on upright A4, whatever the names. A long one runs on over several lines.
