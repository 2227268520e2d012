# Reviews

## 2027-01-08, at e526f52
Two small bugs turned up, both in the form where a leader plans trips. None turned up in who gets which bunks, or in who may see or change what.

### What was tried
- **In scenes:** a new number of people with odd text, on two screens, and with lost, late and repeated requests. Unsaved trips through a reload, a new size, a draw and a save on another device. Declining and closing while the result changes, double clicks, invitations, odd hut names, the last night of 9999, and browsers far from UTC.
- **On the built server, with 5,000 parties:** strangers and leaders on the wardens' calls, a relay that refuses or defers one address in 20, one leader saving on 64 connections, and 200 changes of size, 8 at a time, followed by a kill. A separate count then agreed with the chart, and found no hut overfilled and nobody waiting beside free bunks.
- **Also:** the wardens' screens for that season in Chromium, printing a guest list of 150 parties, and changing a size in a season that was saved before trips had ranges.

### Bugs
In all the cases below, the season is July, and huts A and B have 6 bunks each.

**1. Changing one trip can overwrite another.**
- **Input:** a party's trips are A on 10, 11 and 12 July. On one device its leader presses Change on the 2nd choice, which is 11 July, and adds a night at B. With that dialog still open, they remove the 1st choice on another device, and save. Back on the first, they press Keep trip and then save.
- **Right answer:** A then B from 11 July, and A on 12 July, since they only changed the trip on the 11th. A refusal would do too, as the form gives when two devices' edits clash in other ways.
- **What it did:** it saved A on 11 July, and A then B from 11 July. The trip on the 12th is gone, and the one that they meant to replace is still entered. The form lists those two before the save, but gives no warning. It's the same before the draw and for a waiting party's new trips.

**2. An unsaved entry's trips can't be got back once the order is drawn.**
- **Input:** a leader types a name and a size, plans A then B from 15 July, and presses Keep trip, but doesn't save yet. A warden draws before the last day, and opens late entries.
- **Right answer:** the leader can still read the trip, to enter it late. NOTES.md says that an unsaved entry is kept until they save or cancel it, and that a trip is part of it once they've pressed Keep trip.
- **What it did:** the entry screen says "You typed this earlier, and it hasn't been saved", and lists the name, the size and the words "Add a trip", with no date or hut. The late entry form is blank.

### For the owner to decide
Each of these was seen, and follows NOTES.md as it stands.
1. **Should a leader be told when their party has outgrown a trip?** Q waits for A, and changes from 4 people to 7. The party that held A declines, which leaves it empty. Q's screen still says "Waiting for bunks", and that each trip has a night that's full or closed, though no decline can ever help. Before the draw, the screen does warn of a hut that's too small.
2. **Should a later party be able to grow past one that's waiting?** The order is P, Q, R. P holds 5 of A's bunks, and Q and R both wait with 3 people. R changes to 1 and gets the last bunk. P drops to 4 and then to 3, and each time R adds a person. R ends up with the 3 bunks that Q would have got if R had kept its true size.
3. **Should a night that has passed keep a hut's bunks from being lowered?** A was full on 2 July, and has no other guests. On 20 July a warden can't lower it to 4. So if a hut loses bunks in mid-season, the app goes on offering them, unless the whole hut is closed.
4. **Should a leader who's enabled again get the news that they missed?** P's leader is disabled, a closure moves P from 10 July to 20 July, and they're enabled a minute later. They never get an email, so their last one names the trip through the closed hut.
5. **Should entering again cancel an unsent "Your entry was removed"?** While mail is down, a warden removes an entry and its leader enters again. That letter then arrives, though the party is in the draw.
6. **Should a warden be able to undo a mistaken closure?** P holds A on 10 July and has a fallback, and Q waits for A. Closing that night and lifting it straight away leaves P on its fallback for good, and gives A to Q.
7. **Is it all right that trying numbers shows the spare bunks?** NOTES.md asks this already. A party of 4 was refused 6, got 5 and went back to 4, at no cost. So it learned that others hold just one bunk on its fullest night.
