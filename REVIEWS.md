# Reviews

## 2027-01-08, at e526f52
Two small bugs turned up, both in the form where a leader plans trips. None turned up in who gets which bunks, or in who may see or change what.

### What was tried
- **In scenes:** a new number of people with odd text, on two screens, and with lost, late and repeated requests. Unsaved trips through a reload, a new size, a draw and a save on another device. Declining and closing while the result changes, double clicks, invitations, odd hut names, the last night of 9999, and browsers far from UTC.
- **On the built server, with 5,000 parties:** strangers and leaders on the wardens' calls, a relay that refuses or defers one address in 20, one leader saving on 64 connections, and 200 changes of size, 8 at a time, followed by a kill. A separate count then agreed with the chart, and found no hut overfilled and nobody waiting beside free bunks.
- **Also:** the wardens' screens for that season in Chromium, printing a guest list of 150 parties, and changing a size in a season that was saved before trips had ranges.

### Bugs
In all the cases below, the season is July, and huts A and B have 6 bunks each.

**1. Changing one trip can overwrite another.**
- **Input:** a party's trips are A on 10, 11 and 12 July. On one device its leader presses Change on the 2nd choice, which is 11 July, and adds a night at B. With that dialog still open, they remove the 1st choice on another device, and save. Back on the first, they press Keep trip and then save.
- **Right answer:** A then B from 11 July, and A on 12 July, since they only changed the trip on the 11th. A refusal would do too, as the form gives when two devices' edits clash in other ways.
- **What it did:** it saved A on 11 July, and A then B from 11 July. The trip on the 12th is gone, and the one that they meant to replace is still entered. The form lists those two before the save, but gives no warning. It's the same before the draw and for a waiting party's new trips.

**2. An unsaved entry's trips can't be got back once the order is drawn.**
- **Input:** a leader types a name and a size, plans A then B from 15 July, and presses Keep trip, but doesn't save yet. A warden draws before the last day, and opens late entries.
- **Right answer:** the leader can still read the trip, to enter it late. NOTES.md says that an unsaved entry is kept until they save or cancel it, and that a trip is part of it once they've pressed Keep trip.
- **What it did:** the entry screen says "You typed this earlier, and it hasn't been saved", and lists the name, the size and the words "Add a trip", with no date or hut. The late entry form is blank.

### For the owner to decide
Each of these was seen, and follows NOTES.md as it stands.
1. **Should a leader be told when their party has outgrown a trip?** Q waits for A, and changes from 4 people to 7. The party that held A declines, which leaves it empty. Q's screen still says "Waiting for bunks", and that each trip has a night that's full or closed, though no decline can ever help. Before the draw, the screen does warn of a hut that's too small.
2. **Should a later party be able to grow past one that's waiting?** The order is P, Q, R. P holds 5 of A's bunks, and Q and R both wait with 3 people. R changes to 1 and gets the last bunk. P drops to 4 and then to 3, and each time R adds a person. R ends up with the 3 bunks that Q would have got if R had kept its true size.
3. **Should a night that has passed keep a hut's bunks from being lowered?** A was full on 2 July, and has no other guests. On 20 July a warden can't lower it to 4. So if a hut loses bunks in mid-season, the app goes on offering them, unless the whole hut is closed.
4. **Should a leader who's enabled again get the news that they missed?** P's leader is disabled, a closure moves P from 10 July to 20 July, and they're enabled a minute later. They never get an email, so their last one names the trip through the closed hut.
5. **Should entering again cancel an unsent "Your entry was removed"?** While mail is down, a warden removes an entry and its leader enters again. That letter then arrives, though the party is in the draw.
6. **Should a warden be able to undo a mistaken closure?** P holds A on 10 July and has a fallback, and Q waits for A. Closing that night and lifting it straight away leaves P on its fallback for good, and gives A to Q.
7. **Is it all right that trying numbers shows the spare bunks?** NOTES.md asks this already. A party of 4 was refused 6, got 5 and went back to 4, at no cost. So it learned that others hold just one bunk on its fullest night.

## 2027-01-08, a second review, at c228a49
This one looked where the first didn't, mainly at the wardens' forms, printing, many closures, mail and the disk. It found five bugs. The first two need unusual input, and the rest are small. None gives bunks to the wrong party or shows anyone what isn't theirs.

### What was tried
- **In scenes:** two wardens editing huts and bunks at once, closing a hut while offline or with lost and repeated requests, a warden demoted with a party open, an entry removed while its leader edits it, a second account on one device, an expired invitation, and a decline with a full disk, a failing disk or a power cut.
- **In Chromium, on the built server:** real double clicks and dragging, phones with 100 huts and long names, a session that ends under a dialog, and printing to PDF.
- **On the built server:** odd and international addresses, odd names in letters, a slow relay, a wrong TZ, two servers on one folder, and each of the store's files cut short, which either lost nothing or stopped it from starting.
- **With 10,000 parties:** trips of 2 to 8 nights, with a third of the huts closed one night a week. The draw took 1 s. After a closure and a kill with most letters unsent, each waiting or awarded leader's last letter agreed with their result.
- **Not tried:** the Dockerfile and out/backup, since `stet deploy` lacks a tool on this machine.

### Bugs
Unless a case says otherwise, the season is July, and huts A and B have 6 bunks each.

**1. One long name cuts every party's number of people off a printed guest list.**
- **Input:** Marmots, with 4 people, and Zebras, with 1, hold A on 10 July. The leader of Zebras joined under the name "Zed" followed by 97 o's, which is within the limit of 100. A warden opens that night's guest list, and prints it on A4 from Chromium.
- **Right answer:** each party and its number of people, since the huts cook from these lists.
- **What it did:** it printed only Party and Leader. People, Coming from and Going to were off the paper, for Marmots too. A party named "W" followed by 59 O's also cut off the numbers. Nobody can change a leader's name, or a party's after the draw.

**2. In the largest season, a few closures at each hut can make it impossible to close another, or to draw.**
- **Input:** 366 nights, 100 huts of 999 bunks, and 10,000 parties of 2 to 8 people. Each has 5 trips of 30 nights and 31 start dates, which begin on the season's first 5 days. A trip goes through 29 random huts and ends at hut 100. After the draw, all the huts are closed for one night a week, ten times, from night 81, which is after every trip has ended. A warden then closes hut 100 for the first 80 nights.
- **Right answer:** the hut is closed. NOTES.md lets a hut have several closures, and README.md gives 2 s for this in its slow case, and 3.6 s for the slowest change.
- **What it did:** a release build refused it after 10 s, with "this needs more CPU time than a request's limit of 10000 ms: nothing was saved, so ask for less at once". So about 7,000 parties kept their trips to that hut. With none, two and five of the weekly closures it took 4, 6 and 9 s, and after the last of those one decline took 5 s. With 40 of them and hut 100's all made before the draw, the draw itself was refused in the same way.

**3. The draw's confirmation can wrongly say that no entries share a mailbox.**
- **Input:** p@example.com has entered. Before the last day, a warden presses Draw the order. While the question is open, p+1@example.com enters. A minute later the warden presses Draw now.
- **Right answer:** they're told that 2 entries are marked, or are asked again. NOTES.md says that a warden is told how many are marked when they confirm the draw, which is their last chance to simply remove one.
- **What it did:** the question still said "No entries are marked as sharing a mailbox", and the order was drawn with both in it.

**4. Change bunks marks the wrong hut when it refuses a number.**
- **Input:** a party of 4 holds A then B from 10 July. In Change bunks, a warden enters 9 for A and 2 for B, and saves.
- **Right answer:** B's field is marked, since its number is the one that's too low.
- **What it did:** A's field turned red and got the cursor, with "On some nights, more bunks than that have been awarded at B" under its 9. B's field wasn't marked. Nothing was saved, which is right.

**5. A party is still shown as waiting once all its start dates have passed.**
- **Input:** Q waits for A on 10 July, its only trip. It's 12 July, or a day in August.
- **Right answer:** NOTES.md says that a party is shown as waiting until the last start of all its trips has come. Q's own screen follows that, with "No trip came free in time".
- **What it did:** Q's list of seasons and the wardens' list of parties both said "Waiting". After the season had ended, Q's list still did, and the wardens' overview counted Q as waiting. If that's meant, it's the line in NOTES.md that's wrong.

The first review's bug 2 can also happen before the draw. If a warden removes an entry while its leader has an unsaved trip, a reload gives a blank form and "These couldn't be put back: Add a trip".

### For the owner to decide
Each of these was seen, and README.md or NOTES.md allows it.
1. **Is it all right that "You have a trip" can be a leader's last letter after a closure took that trip?** README.md names this gap. The relay took 20 s over P's letter from the draw, and a warden closed P's hut 10 s after the draw. P got "A hut has closed, and you have no trip now", and then "You have a trip", with its date and hut.
2. **Should giving up cancel an unsent letter that awards a trip?** While mail was down, Q got a freed trip, saw it and declined it. "A trip has come free" arrived afterward, and said that the trip was now theirs.
3. **Should two spellings of one domain be marked as one mailbox?** bo@bücher.example and bo@xn--bcher-kva.example each joined and entered, and neither was marked, though the app sent both their letters to the very same address. It only works for a domain with such a letter in it.
4. **Should README.md say more about restoring a backup?** It only warns of one from before the draw. A copy from straight after it gave P back a trip that P had declined, and made Q wait again, though Q had been emailed that the trip was theirs. Neither was told.
