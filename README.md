# Hut to Hut

A lottery for scarce mountain bunks that awards whole walking trips. Wardens set up a season's huts, and each party's leader ranks a few trips, each with up to 31 start dates. The order is drawn once, and each party gets its best trip that still fits, on the earliest date that does. Declined bunks go to the waiting parties in that same order, who are told by email. A waiting party can ask for other trips, and a leader can change the number of people after the draw. Wardens can open late entries, which join the back of the order, close huts for some nights, and remove a party whose leader is disabled. They also get a chart of each hut's nights, and guest lists to print.

Leaders aren't shown which bunks are free. But by trying trips, while waiting or in a late entry, a leader can learn that those didn't fit. By trying numbers of people, they can learn the largest that fits, and so how many bunks are spare on a trip's fullest night.

The wardens' list marks entries that come from one mailbox, such as ann@ and ann+1@example.com. One person's separate mailboxes can't be detected.

    ADMIN_EMAIL=you@example.com ADMIN_PASSWORD=a-long-password stet run --watch

Open http://127.0.0.1:8081, sign in with those, add a season and its huts, and publish it. Leaders create their own accounts, with a mailed code that `stet run` prints. Admins appoint wardens under People, and can demote or disable each other. Running and testing need Node 22.15 or later.

    stet prove --thorough && stet test --thorough --scripts

## What's proved and what's tested
NOTES.md has all the rules, and the open questions.

The proofs are about the server. All that the page shows and sends is only tested.

**Proved of every change that the server can make,** and checked again before each is saved:
- No hut gets more guests than bunks on any night. No two seasons share a night, and every entered trip lies within its own season, so a second season can't give out the same bunks.
- Going down the order, each waiting party gets the best of its trips that fits, on the earliest start date that does. A start fits if it's still ahead, and every night from it is open and has room for the whole party. So no change leaves a party waiting for a trip that fits.
- Closing a night takes back each awarded trip that has that night and hasn't begun. Its party waits again in its own place.
- A newly entered trip has a start date that gives it no closed night, and a party that holds a closed night doesn't grow.
- Only a warden draws an order, and it's never deleted. No party's place or name changes afterward. A party is only added at the back, marked as late, by its own leader while late entries are open.
- Nobody loses a trip, its date or a place on the waiting list, unless their own leader gives it up, one of that trip's nights is closed, or a warden removes the party while its leader is disabled. Giving up and being removed are final.
- Only its leader changes an entry, though a warden can delete it before the draw. After the draw its trips only change while the party is waiting, and its size only while it's waiting or holds a trip.
- Only a warden changes a season, its huts or their closures, or opens and shuts late entries.

In that list, "still ahead" and "hasn't begun" are only proved to within a day. The next list has the exact date.

**Proved of each kind of change that can award a trip,** but not of a kind that's added later. They are the draw, giving up, a removal after the draw, a change of trips or of size, a late entry, editing huts or their bunks, and closing or reopening them.
- Each goes by today's date in the server's time zone. It only awards trips that start tomorrow or later, and a closure takes back just those.
- A party is only removed while its leader could still have given up.
- When a warden changes, closes or reopens several huts together, the bunks are offered once, after all of it.
- A change of trips or a late entry leaves every other party its place, its list of trips and any trip and date that it holds.
- A change of size does the same for every party, including its own, and changes no other party's size. One that's refused, or that saves the same number, changes nothing.
- A change of size is only accepted while the party is waiting or through its trip's start date, and if the number that the leader started from is still the party's.
- The draw sorts the parties by a hash of fresh random bytes and each leader's id, and by nothing that they entered.
- The draw picks the right news for each leader's email: whether they won, and which trip and date. Sending it, and all other emails, are only tested.
- In a published season, a leader who gives up in time isn't refused, unless their screen is out of date. Their party is then out.

**Proved of what a leader is told,** by the calls that src/privacy.stet lists:
- No answer or refusal depends on another party's name, size or trips, except by way of the draw. A leader can tell how many parties there are.
- Of a draw, they learn only their own place and result, and while they wait, how many ahead of them are waiting too. Their own result still shows whether others took bunks that they wanted, and they can try as many trips as they like.
- Giving up tells them nothing more, whoever gets their bunks. Nor does the reply to a change of trips or a late entry.
- The reply to a change of size also shows whether the trip that the party holds has room for that number, and nothing else about the others.

Those don't cover who else has entered, or other people's own names and addresses. They also leave out timing, mail, the signal that refreshes a page, and the calls for joining and signing in.

The proofs trust sign-in to say who is calling, and Stet's store to work as documented. They don't cover rows that another release saved. As it starts, a new release checks those for overfilled huts, seasons that overlap, trips outside their season and parties without a place.

**Checked on every call, but not proved:** that each party that entered has exactly one place in the order, that its entry agrees with that place, and that the local date is within a day of UTC's.

**Only tested:**
- **Email.** That a leader is emailed when their party gets a trip after the draw, loses one to a closure, enters late or is removed, and that nobody else is. Also, for every email, that it's saved, worded rightly and accepted by the relay in order, and that newer news replaces an unsent one without losing word of a closure. That a disabled leader's emails are held, and sent once they're enabled.
- **Entries and changes.** That a valid one is accepted, and that an entry is saved as its leader sent it. That an entry after the last day, a decline after the start, a new trip with no start from tomorrow on and a closure outside its season are refused. That late entries start shut. That changing one trip leaves the others alone, whatever another device saves meanwhile, and that a waiting leader is told of a hut that's too small.
- **What wardens see.** The chart, the guest lists, the list of parties and its marks, and who will lose a trip to a closure. That a guest list fits on A4, in Chromium.
- **Access.** That leaders are refused the wardens' calls, and that the calls outside src/privacy.stet give nothing away. Parties and draws are private rows, and the compiler checks which functions can open them.
- **The rest.** That every order is equally likely, and the other rules in NOTES.md. Generated seasons are also played on the server, against a plain model and through trouble with the mail.

A leader's next email about a season waits until the relay has answered for the one before. These things stay beyond our control:
- Once the relay has accepted two emails, it or the leader's mailbox can still delay, lose or reorder them. Each links to the party's screen, which shows where it stands now.
- If the relay's answer is lost, it may still accept that email, twice or after a newer one. That takes a broken connection, ten minutes of silence, or the server stopping before the answer comes.
- Up to eight emails go at once. So one slow email holds up no other leader's, but eight do.

## Where things are
- src/allotment.stet decides who gets which trip. Start there.
- src/state.stet has the saved data and its rules, and src/access.stet says who may see what. The files that src/routes.stet lists export what the page calls.
- src/fairness.stet says what a fair change to a draw is, and src/privacy.stet proves what a leader can't tell.
- site/src/ is the page, and share/ has the types that both sides use.
- The .tests files are the tests. src/staged.tests lets a scene choose the drawn order. Run `stet accept` after changing a saved type.

The page uses Stet's look, data_table, sortable, dialog, combobox's MultiSelect, toasts, drafts and icons. It leaves out tabs, since each of a season's sections has an address and so is a link. MultiSelect only picks the huts to close, since a route is in order and can repeat a hut, and the closures to lift are a few checkboxes.

## Putting it online
A season has been tried with 366 nights, 100 huts and 10,000 parties, each with 5 trips of 30 nights and 31 start dates. In the slow case nearly all of them wait, and every start fails only on its last night. Other changes wait meanwhile.

| Change | All get a trip | The slow case |
|-|-|-|
| The draw | 0.6 s | 1.3 s |
| A decline, a removal or a change to the bunks | 0.5 s | 1.6 s |
| A late entry or a change of trips | 0.3 s | 1.7 s |
| A change of size | 0.4 s | 1.3 s |
| Closing or reopening from 1 to 100 huts | 0.7 s | 2 s |

Once the season has begun, a change can take longer in the hours when the huts' date isn't UTC's, since the rules may then test it against three dates. The slowest took 3.6 s.

**Many closures can make a season of that size too slow to change.** A change that needs over 10 s of CPU time is refused, and saves nothing. With ten closures at each hut, closing a hut that every trip used was refused in that way, so its parties kept their trips. With 40, so was the draw. With trips of 2 to 8 nights, both took about a second or less.

Seasons that were saved before trips had ranges open with the same results. Take a backup before upgrading, since an earlier release can't read all that this one saves.

Stet's pages are experimental, and `stet doc KNOWN.pages` lists their known bugs.

For a hosting service, run `stet release --verify --target x86_64-linux-gnu` and then `stet deploy docker`, which adds a Dockerfile and out/backup. Ship everything in out/, and give it these settings. `stet doc DEPLOY BACKUPS` has the rest.
- HOST=0.0.0.0 serves other machines, and PORT is 8080 by default. HOSTS lists the names that people call it by, separated by commas, such as notes.example.com or a router's nas.lan or nas.fritz.box. The server refuses any other, apart from an address or a local name such as localhost.
- STET_BEHIND_PROXY=https says that a proxy in front of it handles TLS. With no proxy, as on a local network, set it to `none`. Passwords and cookies then travel unencrypted.
- DATA is the folder that it saves in, which has to be on a disk that lasts. After the first start, set DATA_THERE=1, so that it won't start empty if that disk is missing. Back it up with `out/backup --from FOLDER --to NEW_FOLDER`, and never with cp. Take a backup straight after a draw, since restoring an earlier one would let the order be drawn again. **Restoring any backup silently undoes the declines and awards that came after it.** A party can get back a trip that it declined, while one that was emailed those bunks is waiting again, and neither is told. So back up often, and contact the leaders yourself after a restore.
- ADMIN_EMAIL and ADMIN_PASSWORD add an admin. Use an address that's yours, since its mail can reset the password. If no admin can sign in, a new address adds another.
- TZ is the huts' time zone, such as Europe/Zurich. It decides when a day ends.
- SMTP is the mail relay's HOST:PORT, and SMTP_LOGIN is user:password@HOST if it needs a login. MAIL_FROM is the sender's address, and SITE_URL is where a mail's links lead.
