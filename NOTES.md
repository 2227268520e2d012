# Notes

## Open questions
Each says what the app does today.
- **Should a leader whose two devices have both changed the list of trips be shown the other list?** The later save is refused, and offers Keep mine or Use theirs. Keep mine saves the list that's on the screen, so it also undoes what the other device did to other trips. That's taken as the leader's own choice.
- **Should a newer email wait longer if the relay's answer to the last one was lost,** as in a crash? It doesn't wait, since nothing says when or whether the relay will accept the older one. So in that case alone the relay may accept old news last.

## Rules that always hold
### Who may see and do what
- A **visitor** can only join, sign in or reset a password.
- A **leader** is anyone with an account. They see the published seasons, their huts and the huts' closures. They enter, change and withdraw their own party, and see and decline their own trip. Only they change its number of people.
- A leader never sees another party or its trips. They learn only how many parties there are, and their own place and result. While they wait, they also learn how many ahead of them are on the waiting list, counting those whose trips have all begun. They aren't told which nights are full. Changing trips or entering late tells them nothing more, though their result shows whether the trips that they tried fitted. Changing the number of people also tells them whether the trip that they hold has room for that number, and their result shows whether a waiting party fits at it. So they may learn by trying how far they could grow.
- A **warden** also sets up seasons and huts, closes huts, draws the order, opens and shuts late entries, and sees every party. Before the draw they can remove an entry, such as a duplicate. Afterward they can only remove a party whose leader is disabled. They can't change an entry.
- Wardens are trusted. They may lead a party, set the bunks after seeing the entries, and draw before the last day for entries after a warning. The draw ends the entries, apart from late ones.
- An **admin** is a warden who also gives out roles.

### The lottery
- A party gets every night of one of its trips, from one date in that trip's range, for all its members, or nothing.
- No hut has more guests than bunks on any night.
- A season's order is drawn once. No party's place ever changes, a late party is behind all who entered before it, and a drawn season is never deleted.
- Every party that entered has exactly one place in the order, and its name doesn't change after the draw. Nor do its trips, unless its own leader changes them while it's waiting, or its size, unless they change that while it's waiting or holds a trip.
- In that order, each party gets the best of its trips that still fits on any of its start dates, on the earliest that fits.
- However bunks come free, they're offered to the waiting parties in that same order. Nobody moves up from a fallback, or to an earlier date.
- Changing one trip never changes or drops another.
- Changing trips, changing the number of people or entering late takes nothing from another party.
- Changing the number of people never changes any party's place, and a refused change leaves everything as it was.
- Lifting a closure gives no trip back out of turn. A party that lost one only gets it again if it's still waiting, and the trip still fits at its turn. So a closure that's made by mistake can't always be undone.
- A decline is final. The party leaves that season's lottery, and doesn't wait for its other trips.
- No party is awarded a closed night, or keeps one in a trip that hadn't begun when the hut was closed.
- A party loses its trip only by its leader's decline, a closure on that trip, or removal while its leader is disabled. It never keeps part of one. It keeps its place on the waiting list until its leader gives it up, or it's removed in that same way.
- No two seasons share a night, and every entered trip lies within its own season, from each of its start dates. So a second season can't give out the same bunks again.

### Email
- The relay is given a leader's emails about a season one at a time, in order. A slow one doesn't hold up other leaders'.
- Once their emails have gone, an enabled leader's last one about a season never gives them a trip that a closure took back, unless the season ended while they were disabled. README.md lists what's beyond our control.
- No email about a season is sent or tried while its leader is disabled, though one that's already with the relay can't be called back.

## Other rules
- A leader has one party in a season, of up to 99 people. It ranks up to 5 different trips, each of up to 30 nights within the season. A trip may stay at a hut twice.
- An entry is refused if it names a hut with fewer bunks than the party has people.
- An unsaved entry is kept on the leader's device, for their account alone, until they save or cancel it. A trip is part of it once they've pressed Keep trip.
- A change goes to the trip that was opened, wherever another device has since moved it in the list. If that trip was changed or removed there, the change is refused. If both devices have changed the list, the later save is refused until the leader picks one of the two lists, whole.
- Entries are taken through their last day, which comes before the season's first night. An entry can be withdrawn until the draw.
- "Today" is the date in the server's time zone.
- A trip is only awarded from tomorrow or later. It can be declined through its awarded start date.
- Giving up is refused if the leader's screen shows another result, trip or date than the party has now.
- A waiting party that doesn't fit is passed over and keeps its place, so a smaller one behind it may get a trip first.
- A season has up to 366 nights and 100 huts, and a hut has from 1 to 999 bunks. A new season starts with the huts of the latest one, but not their closures.
- Only wardens see a season until it's published, which takes at least one hut. The draw takes at least one party.
- A season that has entries can't be deleted, a hut that an entry names can't be removed, and a season's dates can't leave out an entered trip.
- After the draw, a season's dates and its list of huts are fixed, but a hut can still be edited, and its guests aren't told of a new name. Added bunks go to the waiting parties, and bunks that are in use can't be taken away. Nights that have passed count for that too.
- A guest list prints all five of its columns, whole, on upright A4, whatever the names. A long one runs on over several lines.
- A warden can save several huts' bunks as one change, with one offer afterward. If any number is refused, nothing is saved.
- A leader gets an email with their result at the draw, when a trip comes free for them, and if a warden removes their entry. Each that awards a trip names the season, the start date and the huts, unless an earlier release queued it. If an email can't be sent, it's tried about every ten minutes until it goes, or until newer news of that season replaces it. It still goes if its leader has since declined, or entered again before the draw.

### Flexible dates
- A trip has from 1 to 31 consecutive start dates. Those before tomorrow, and those that would give it a closed night, are skipped.
- A new trip needs one start that wouldn't be skipped. One that's entered already may stay while its leader changes the rest, and changing its range makes it a new one.
- Two of a party's trips may overlap, but can't have both the same huts and the same range.
- Declines, removals, closures, charts and guest lists go by the awarded date. Before the draw, the chart and its lists count each first choice on its first date, even if that's closed.
- Leaders and wardens see the range, and the awarded date.
- Once the last start of all a waiting party's trips has come, its own screen says that no trip came free in time. Lists and counts still say "Waiting", since it keeps its place.

### New trips while waiting
- A waiting party's leader can change its trips as often as they like, with no limit, even if they have all passed, and whether or not late entries are open. The rules for entering trips apply.
- If one fits, it's awarded at once, with an email. Otherwise there's no email.
- A party that holds a trip, has given up or was removed can't change its trips. So if a trip comes free while its leader is editing, the save is refused and the party keeps that trip.

### The number of people after the draw
- A leader can set it to any number from 1 to 99, as often as they like, while the party is waiting, even if its trips have all passed, or while it holds a trip, through the awarded start date. That includes a late party, whether or not late entries are open. One that has given up or was removed can't.
- The party keeps its place, its name, its list of trips, and any trip and date that it holds. From then on it counts at its new size everywhere.
- A party that holds a trip can only grow if each of that trip's nights is open and has the extra bunks free. Otherwise it's refused and keeps its trip, and the refusal doesn't say which night is full. It can always shrink, even on a closed night, and the bunks that it frees are offered to the waiting parties. It doesn't move up from a fallback.
- It may grow into free bunks that fit no waiting party, even one that's ahead of it.
- Trips that it doesn't hold never block a change, so a waiting party can outgrow a hut on its list. It then has to drop that trip to save any new ones.
- A waiting party's trip that's still ahead says so if one of its huts has too few bunks for the party, even if it's closed too, whether the party grew or a warden lowered the bunks. If that's true of every trip that's still ahead, the leader is advised to try other huts or fewer people, and not wider dates.
- A waiting party that now fits gets its trip at once, at its turn. Whoever gets a trip is emailed, and there's no other email.
- A save is refused, with a reason, if the screen showed another number than the party has now. Saving the same number changes nothing.

### Late entries
- They start shut. After the draw, a warden can open and shut them any number of times, and nobody is emailed about that.
- While they're open, a leader with no party in the season can enter, after being told that they join the back. That includes one whose entry a warden removed before the draw. One whose party declined, stopped waiting or was removed after the draw still has a party.
- A late party takes the next place, gets a trip at once or waits, and is emailed either way. From then on it's like any other, so it can't be withdrawn. The wardens' list marks it as late.

### Closures
- A warden can close one or several huts from one night through another, within the season, before or after the draw, and can lift a closure. Several huts are closed as one change, with one offer afterward. A hut may have several, and a night is closed while any of them covers it. Changing the season's dates leaves them as they are.
- An entered trip's screens say if a closure rules out some or all of its start dates.
- The wardens' chart marks each closed night, and lists it even if it has no guests.
- Closing takes back every held trip that has a closed night and starts tomorrow or later. Those parties wait again in their own places, and then the free bunks are offered, so one may get another date in the same range. Each of their leaders gets one email, which says that a hut has closed and whether they now have another trip. If one comes free before that email has gone, the one that replaces it tells them both things.
- A trip that has begun is left alone, and its leader gets no email.
- A party that's waiting again counts toward how many wait ahead of others. So a leader can see that count rise when a hut closes, though not whose trip it was.
- Before confirming, the warden sees who will lose a trip, and who is already walking toward one of those nights, counting tonight. If that changes before it's saved, they have to confirm again.
- Lifting a closure offers its bunks as adding bunks does, and several can be lifted as one change. A party that it moved to another trip or date stays there.

### Disabled leaders
- A disabled leader's party stays in and may still win, and the wardens' list marks it.
- Their emails are held, so disabling an account is how to stop trying a dead address. Once enabled, they get one for each season in which they missed any, unless its last night has passed or it was deleted. It says what it would have said after a mail outage.
- After the draw, a warden can remove it for as long as its leader could have given up. That works as a decline does, is final, and is shown as a warden's removal.

### Second entries
- The wardens' list shows each leader's address. It marks entries whose addresses match once case is ignored, along with any "+" and what follows it before the "@". A warden is told how many are marked when they confirm the draw.
- Two spellings of one domain, such as bücher.example and xn--bcher-kva.example, aren't marked.
- Nothing is refused for that, and leaders are told nothing of it.
- A party that a warden has removed doesn't count as a match. One that has declined or stopped waiting does, since it had a place.
