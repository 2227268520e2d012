# Hut to Hut

Hut to Hut is a web app that shares out scarce bunks in mountain huts by lottery. Hikers who cross the mountains need a bunk every night, so it awards whole trips, and never single nights.

Wardens enter a season's huts and their bunks. Each party's leader says how many people it has, and ranks a few trips. The app draws one random order, and gives each party in turn its best trip that still fits. When someone declines, their bunks go to the waiting parties in that same order.

## An example
This takes a few minutes, and needs Stet and Node 22.15 or later. Start the server from this folder. It saves in data/, and prints each email in place of sending it.

    ADMIN_EMAIL=you@example.com ADMIN_PASSWORD=a-long-password stet run

1. Open http://127.0.0.1:8080, and sign in as `you@example.com` with `a-long-password`.
2. Press **New season**. Name it `Summer`, with its first night on 1 July 2040, its last night on 31 July 2040 and its last day for entries on 1 June 2040. Press **Add season**.
3. Add a hut named `Lake` with 4 bunks, and one named `Pass` with 4 bunks. Press **Publish**, and then **Sign out**.
4. Press **Create an account**, and fill in `ann@example.com`, the name `Ann` and the password `a-long-password`. Press **Join**, type the code that the server has printed, and press **Join** again.
5. Open **Summer**, and press **Enter a party**. Name it `Marmots`, with 3 people. Press **Add a trip**, make its first night 10 July 2040, and pick **Lake** and then **Pass**. Press **Keep trip**, **Save entry** and **Sign out**.
6. Repeat steps 4 and 5 as `bo@example.com`, with the name `Bo` and a party named `Owls`. Six people now want four bunks.
7. Sign in as `you@example.com`, open **Summer**, and press **Draw the order** and then **Draw now**. Under **Parties**, one party says "Has 1st choice" and the other says "Waiting". The server prints an email to each leader.
8. Sign out, and sign in as the leader who won. Open **Summer**, and press **Decline this trip** and then **Give it up**.
9. The server prints "A trip has come free", addressed to the other leader. Sign in as them and open **Summer**, which now says "You're going! You have your 1st choice".

## Running a season
**Set it up.** The first admin comes from the server's settings. Under People, admins appoint wardens, and can demote or disable each other. A warden adds a season and its huts, and then publishes it, which lets leaders see it.

**Take entries.** Leaders create their own accounts, with a code that's emailed to them. Each enters one party and ranks its trips. A trip is a hut for each night, with one start date or a range of them. Under Nights, wardens see how the first choices would fill each hut. Under Parties, they see every entry, with a mark on those that share a mailbox, such as ann@ and ann+1@example.com, and can remove a duplicate.

**Draw the order.** Check the bunks first, because the order can never be drawn again. Each leader is emailed their result, and a party that got no trip goes on the waiting list. Take a backup straight afterward.

**Keep it up to date.** A leader can decline their trip, leave the waiting list or change their number of people, and can ask for other trips while they wait. A warden can change a hut's bunks, close huts for some nights, and open late entries, which join the back of the order. If a leader can't be reached, a warden can disable their account under People, which also stops their emails, and can then remove their party. The app passes on any bunks that come free, and emails whoever gains or loses a trip.

**Tell the huts.** Under Nights, each hut has a guest list for each night, ready to print.

NOTES.md has the detailed rules, and the open questions.

## What's proved and what's tested
This command runs all the proofs and tests.

    stet prove --thorough && stet test --thorough --scripts

The proofs are about the server. All that the page shows and sends is only tested.

**These are proved of every change that the server can make,** and are checked again before each is saved:
- No hut gets more guests than bunks on any night. No two seasons share a night, and every entered trip lies within its own season, so a second season can't give out the same bunks.
- Going down the order, each waiting party gets the best of its trips that fits, on the earliest start date that does. A start fits if it's still ahead, and every night from it is open and has room for the whole party. So no change leaves a party waiting for a trip that fits.
- Closing a night takes back each awarded trip that has that night and hasn't begun. Its party waits again in its own place.
- A newly entered trip has a start date that gives it no closed night, and a party that holds a closed night doesn't grow.
- Only a warden draws an order, and it's never deleted. No party's place or name changes afterward. A party is only added at the back, marked as late, by its own leader while late entries are open.
- Nobody loses a trip, its date or a place on the waiting list, unless their own leader gives it up, one of that trip's nights is closed, or a warden removes the party while its leader is disabled. Giving up and being removed are final.
- Only its leader changes an entry, though a warden can delete it before the draw. After the draw its trips only change while the party is waiting, and its size only while it's waiting or holds a trip.
- Only a warden changes a season, its huts or their closures, or opens and shuts late entries.

In that list, "still ahead" and "hasn't begun" are only proved to within a day. The next list has the exact date.

**These are proved of each kind of change that can award a trip,** but not of a kind that's added later. Those kinds are the draw, giving up, a removal after the draw, a change of trips or of size, a late entry, editing huts or their bunks, and closing or reopening them.
- Each goes by today's date in the server's time zone. It only awards trips that start tomorrow or later, and a closure takes back just those.
- A party is only removed while its leader could still have given up.
- When a warden changes, closes or reopens several huts together, the bunks are offered once, after all of it.
- A change of trips or a late entry leaves every other party its place, its list of trips and any trip and date that it holds.
- A change of size does the same for every party, including its own, and changes no other party's size. One that's refused, or that saves the same number, changes nothing.
- A change of size is only accepted while the party is waiting or through its trip's start date, and if the number that the leader started from is still the party's.
- The draw sorts the parties by a hash of fresh random bytes and each leader's id, and by nothing that they entered.
- The draw picks the right news for each leader's email: whether they won, and which trip and date. Sending it, and all other emails, are only tested.
- In a published season, a leader who gives up in time isn't refused, unless their screen is out of date. Their party is then out.

**These are proved of what a leader is told,** by the calls that src/privacy.stet lists:
- No answer or refusal depends on another party's name, size or trips, except by way of the draw. A leader can tell how many parties there are.
- Of a draw, they learn only their own place and result, and while they wait, how many ahead of them are waiting too. Their own result still shows whether others took bunks that they wanted, and they can try as many trips as they like.
- Giving up tells them nothing more, whoever gets their bunks. Nor does the reply to a change of trips or a late entry.
- The reply to a change of size also shows whether the trip that the party holds has room for that number, and nothing else about the others.

Those don't cover who else has entered, or other people's own names and addresses. They also leave out timing, mail, the signal that refreshes a page, and the calls for joining and signing in.

The proofs trust sign-in to say who is calling, and Stet's store to work as documented. They don't cover rows that another release saved. As it starts, a new release checks those for overfilled huts, seasons that overlap, trips outside their season and parties without a place.

**Three things are checked on every call, but not proved.** Each party that entered has exactly one place in the order, its entry agrees with that place, and the local date is within a day of UTC's.

**The rest is only tested.**
- **Email.** Tests check that a leader is emailed when their party gets a trip after the draw, loses one to a closure, enters late or is removed, and that nobody else is. They check that every email is saved, worded rightly and accepted by the relay in order, and that newer news replaces an unsent one without losing word of a closure. They also check that a disabled leader's emails are held, and sent once they're enabled.
- **Entries and changes.** Tests check that a valid one is accepted, that an entry is saved as its leader sent it, and that late entries start shut. They check the refusal of an entry after the last day, a decline after the start, a new trip with no start from tomorrow on and a closure outside its season. They also check that changing one trip leaves the others alone, whatever another device saves meanwhile, and what a waiting leader is told of each trip.
- **What wardens see.** Tests read back the chart, the guest lists, the list of parties and its marks, and who will lose a trip to a closure. They check in Chromium that a guest list fits on A4.
- **Access.** Tests check that leaders are refused the wardens' calls, and that the calls outside src/privacy.stet give nothing away. Parties and draws are private rows, and the compiler checks which functions can open them.
- **Everything else.** Tests check that every order is equally likely, and the other rules in NOTES.md. They also play generated seasons on the server, against a plain model and through trouble with the mail.

## Known limits
**Leaders can learn a little about free bunks,** though they aren't shown any. By trying trips, while waiting or in a late entry, they can learn that those didn't fit. By trying numbers of people, they can learn the largest that fits, and so how many bunks are spare on their trip's fullest night.

**Not every second entry is marked.** The app can't detect one person's separate mailboxes, and doesn't match two spellings of one domain, such as bücher.example and xn--bcher-kva.example.

**Three screens have small faults.**
- The draw's confirmation keeps its count of shared mailboxes from when it opened.
- An unsaved entry's trips can't be read back after the draw, or after a warden removes the entry.
- Change bunks marks the first hut's field when it refuses to take away bunks, though its message names the right hut.

**Email can arrive late or out of order.** A leader's next email about a season waits until the relay has answered for the one before, but these things are beyond our control:
- Once the relay has accepted two emails, it or the leader's mailbox can still delay, lose or reorder them. Each links to the party's screen, which shows where it stands now.
- If the relay's answer is lost, it may still accept that email, twice or after a newer one. That takes a broken connection, ten minutes of silence, or the server stopping before the answer comes.
- Up to eight emails go at once. So one slow email holds up no other leader's, but eight do.

**Many closures can make the largest season too slow to change.** A change that needs over 10 s of CPU time is refused, and saves nothing. In the season under "How large a season can be", with ten closures at each hut, closing a hut that every trip used was refused in that way, so its parties kept their trips. With 40, so was the draw. With trips of 2 to 8 nights, both took about a second or less.

**Restoring any backup silently undoes the declines and awards that came after it.** A party can get back a trip that it declined, while one that was emailed those bunks is waiting again, and neither is told. So back up often, and contact the leaders yourself after a restore.

**Stet's pages are experimental,** and `stet doc KNOWN.pages` lists their known bugs.

## Putting it online
For a hosting service, run `stet release --verify --target x86_64-linux-gnu` and then `stet deploy docker`, which adds a Dockerfile and out/backup. Ship everything in out/, and give it these settings. `stet doc DEPLOY BACKUPS` has the rest.
- HOST=0.0.0.0 serves other machines, and PORT is 8080 by default. HOSTS lists the names that people call it by, separated by commas, such as notes.example.com or a router's nas.lan or nas.fritz.box. The server refuses any other, apart from an address or a local name such as localhost.
- STET_BEHIND_PROXY=https says that a proxy in front of it handles TLS. With no proxy, as on a local network, set it to `none`. Passwords and cookies then travel unencrypted.
- DATA is the folder that it saves in, which has to be on a disk that lasts. After the first start, set DATA_THERE=1, so that it won't start empty if that disk is missing. Back it up with `out/backup --from FOLDER --to NEW_FOLDER`, and never with cp. Take a backup straight after a draw, since restoring an earlier one would let the order be drawn again. Read the known limits before you restore one.
- ADMIN_EMAIL and ADMIN_PASSWORD add an admin. Use an address that's yours, since its mail can reset the password. If no admin can sign in, a new address adds another.
- TZ is the huts' time zone, such as Europe/Zurich. It decides when a day ends.
- SMTP is the mail relay's HOST:PORT, and SMTP_LOGIN is user:password@HOST if it needs a login. MAIL_FROM is the sender's address, and SITE_URL is where a mail's links lead.

Take a backup before upgrading, since an earlier release can't read all that this one saves. Seasons that were saved before trips had ranges open with the same results.

### How large a season can be
A season has been tried with 366 nights, 100 huts and 10,000 parties, each with 5 trips of 30 nights and 31 start dates. In the slow case nearly all of them wait, and every start fails only on its last night. While one of these changes runs, others have to wait.

| Change | All get a trip | The slow case |
|-|-|-|
| The draw | 0.6 s | 1.3 s |
| A decline, a removal or a change to the bunks | 0.5 s | 1.6 s |
| A late entry or a change of trips | 0.3 s | 1.7 s |
| A change of size | 0.4 s | 1.3 s |
| Closing or reopening from 1 to 100 huts | 0.7 s | 2 s |

Once the season has begun, a change can take longer in the hours when the huts' date isn't UTC's, since the rules may then test it against three dates. The slowest took 3.6 s.

## Where things are
The server is in src/, the page is in site/src/, and share/ has the types that both use. Start with src/allotment.stet, which decides who gets which trip. AGENTS.md is a guide to the rest of the code and to the tests.

The page uses Stet's look, data_table, sortable, dialog, combobox's MultiSelect, toasts, drafts and icons. It leaves out tabs, since each of a season's sections has an address and so is a link. MultiSelect only picks the huts to close, since a route is in order and can repeat a hut, and the closures to lift are a few checkboxes.
