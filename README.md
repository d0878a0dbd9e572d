# My Next Rest Break

An aid agency's staff portal, which works out when someone who moves between postings has earned a rest break.

- **Staff** see the date of their next break, and the fraction that each place has added toward it. They report stays, visits and leave, request breaks, and try out a transfer to see how it would move their dates.
- **Benefits officers** enter each location's cycle, decide on requests with their effects in view, and have a roster of whose break is next. The preview of a new break tells them who else is away from that place. Staff don't get that list, since they may see only their own records.

[NOTES.md](NOTES.md) has the rules, who may do what, and any open questions.

## Starting it
    ADMIN_EMAIL=you@example.com ADMIN_PASSWORD=choose-a-long-one stet run --watch

Open http://127.0.0.1:8081, sign in, add a location, and invite people under People. `stet run` prints each invitation's link in the terminal, and so does a built server with SMTP=log. It also starts with no settings, but then nobody can sign in.

**The first admin needs a second one to decide their requests.** Nobody decides for themselves or for a *sponsor*, which is anyone to whom they owe their role, and everyone whom the first admin appoints owes it to them. So restart the server with another person's address in ADMIN_EMAIL, and a password for them in ADMIN_PASSWORD, which they then change. That adds an admin who has no sponsors, and keeps the first. The address mustn't have an account yet. The new admin can decide the first one's requests, and so can an officer whom the new admin invites.

**Visits that were confirmed before this app kept visits as entries of their own remain ordinary stays.** Each still splits its posting in two, so every balance and date is as it was, and a transfer still stops at it. To turn one into a visit, remove it and the stay after it, correct the stay before it to run on, and report the visit again. A visit that was still waiting is decided by the new rules, so one of over 365 days can only be declined or withdrawn. Back up before upgrading, since an earlier build refuses data that has the new entries.

`stet test` runs the tests, and `stet prove` the proofs. The tests and `stet run --watch` need Node 22.15 or later, and the tests of layout need Chromium.

## What's proved, and what's only tested
**Proved, for every record**
- A balance is the sum of what each day earned, less one for each break that has begun. Nothing is rounded, except that a percentage is rounded down.
- A day earns nothing on a break, on leave, or with neither a visit nor a stay. Otherwise it earns one day of the cycle at its visit's location, or at its stay's if it has no visit, as that stood on the day, and nothing from anywhere else.
- The date of the next break is the first day, from today on, on which a week's break would be approved, unless an approved one is under way or comes first. There's no date only if there's no such day. A shorter break may fit sooner.
- Each possible break in the planner's comparison and on the timeline starts on the first such day, once the breaks before it are taken.
- No change puts a day in two stays, two visits, two spells of leave or two breaks, or in both leave and a break.
- A new stay takes the days from its first through its last, or until the next stay if it has no last day. A corrected stay takes only its own days. No other day moves to another posting. A day is only left in no stay if its stay was removed or corrected, or was cut short by a transfer that the person reported with a last day.
- A stay or its correction is accepted just when NOTES.md's rules for it allow. It touches no visit, leave or break, and no visit or leave makes a difference to it.
- A visit is accepted just when it's at a listed location, lasts 1 to 365 days and is clear of the other visits. Leave is accepted just when it lasts 1 to 365 days and is clear of other leave and of every break. The same goes for correcting either, which also has to change something.
- Adding, correcting or removing a visit or leave changes no other entry, nor what any day outside it earns. One that has just been added can always be removed, which gives back exactly the record that there was.
- A break is accepted just when it's at most 30 days long, is clear of the others and of leave, and it and each later one would be earned by their first days. Adding or canceling one leaves every other entry as it was, and puts nobody in debt on a day when they weren't.
- Whatever is accepted changes the record.
- A preview misses no stay that would go or come, and no break that would become unearned. It finds exactly the days that would lose their stay and have no visit.
- If a move has no last day, and a later stay would put the person back where they were, the preview finds the first day of that. It gives that warning for nothing else.
- A change to a stay, a visit or leave gets the warning to check its dates just when it would move what's in hand today by three whole breaks or more, either way. The warning's number is the size of the exact difference, rounded down.
- A new cycle holds from its day until the next setting, and no other day changes. Removing one gives its days to the cycle before it.

Here "accepted" means that the record allows it. The server also refuses an entry that begins over two years ahead, a 21st waiting request, and a request that clashes with a waiting one. Those limits are only tested.

These proofs are about the functions in share/. That the server and the page give them the right record, cycles and date, and show their answers, is only tested.

**Proved, about who else is away**
- A list is worked out just when the record allows the break, and the person has a visit or a stay on its first day. It's for the visit's place, or else the stay's.
- It has every colleague's entry that counts by NOTES.md's rules, each once, and nothing else. The colleagues are everyone else whose account isn't disabled, with their confirmed records.
- Nobody else's record makes a difference to whether and why sending a request, or approving one, is refused.

The order of the lines, and the name on each, are only tested. So is that the server starts from the right person, record and accounts, and that the page shows its answer to officers.

**Proved, for every change that the server saves**
- Only an officer changes a record, and never their own. So no account confirms its own stay, visit or leave, or approves its own break. Nothing shows that two accounts are two people.
- Nobody approves, declines or corrects anything in the record of one of their sponsors.
- No sponsor is ever removed. When someone gains sponsors, they gain just the giver and all that the giver then has.
- Nobody makes a request in someone else's name, or alters one. Only its sender can remove one without a decision going in their history.
- An approval or a refusal answers exactly one request that the person had waiting, with the same change and note, and that request goes. Unasked, an officer can only correct or remove a stay, a visit or leave, or cancel a break. A correction may give the entry any location and dates that its kind allows.
- A record changes when, and only when, an approval or a correction is added to its history, and then just as that line says, by the rules above.
- Only another officer adds to someone's history, the line has their name and the time, and nobody rewrites it.
- Only an officer sets a location, and none is removed. A new or altered cycle has the name of the officer who set it.
- Each later change to a location is kept, with what it was before, who made it and when, and nobody rewrites that.
- Only an officer sets someone else's name.

These are checked on every save too. They cover this build's changes, and not rows from a backup or an earlier release, and they trust Stet's store and its sign-in. They only say what can't be saved. That a valid request or decision goes through is only tested.

Raising someone's role is proved to record their sponsors, and lowering it to record none. Finding the role that they had before is only tested. An admin whom the settings add gets no sponsors.

**Proved, about what staff can learn**
- The one function through which queries can open a saved record, request or decision opens it only for its owner or an officer.
- A colleague's stays, visits, leave and breaks make no difference to your own file, your account's summary, the locations or whether anyone can decide for you, or to whether and why sending or withdrawing a request is refused.
- A colleague's requests and history make no difference to your account's summary, the locations, whether anyone can decide for you, or withdrawing a request. That they make none to your own file, or to sending a request, is only tested.

That covers the exports that src/privacy.stet lists, and not how long a reply takes. That staff are refused the officers' routes, and that no other route gives anything away, is only tested.

**Checked on every call**
- A cycle divides a break exactly. That's also tested for all 365 cycles.
- Nobody is given a name that another account has. The check ignores case and outer spaces, but misses names that only look alike, as with a doubled space or a letter from another alphabet. Names that were saved by an earlier release aren't checked.

**Only tested**
- The statement, the roster, the reason that's given for a refusal, the limits on requests, and all that the page shows. The sums and who else is away are compared with day-by-day models on generated records, and the screens with figures worked out by hand.
- That the server accepts what it should, by comparing it with a plain model on generated runs of requests and decisions.
- That a waiting request has a warning just when it can't be approved, by reading the page and then really approving generated requests in turn.
- Who may decide for whom, the Approvals count, and whether anyone can decide your requests, by comparing them with a model on generated runs of invitations and changes of role.
- Which invitations are withdrawn when an admin is disabled or demoted, and whose names are given, by comparing them with the same model.
- Roles, invitations, and that someone who is disabled or demoted loses their access.
- That older data opens as it was. The tests start the server on a store that the last release to split stays for visits wrote.
- That no date, reason or note is cut off. The tests fill the screens that have them with long ones, and measure them in Chromium at 15 widths from 360 to 1920 pixels.
- Lost replies, stale screens, crashes and restarts.
- Races. Seven are each run with every mix of five head starts, and two of those also in about ten shuffled orders of the server's tasks.

**What no rule stops.** The app can't know who holds an address, and the rule about sponsors only goes by who gave each role.
- An officer can invite a staff account that's secretly their own, and decide its requests. If an admin who doesn't owe them a role then promotes that account, it can decide theirs.
- Disabling or demoting an admin withdraws the unused invitations, as an officer or admin, that have them as a sponsor. Invitations as staff and accounts already in use stay, so a second address of theirs that has joined keeps its role. So does an invitation from an admin who was disabled or demoted under an earlier release, or from before sponsors were kept. Check People when an admin leaves.
- Whoever controls the server's settings can add a second admin that's their own.
- Two people who don't owe each other a role can do each other favors, such as appointing each other's second addresses.
- Accounts in older data start with no sponsors, so an officer who was appointed back then can still decide for the admin who appointed them.
- An officer can change the cycle where they're posted, though the other officers can see that they did.
- Any admin can demote or disable another. By demoting someone and raising them again, an admin becomes their sponsor for good.

## Finding your way
- share/ has the arithmetic and the rules for changing a record, which the server and the page both use. Start at ledger.stet. change_rules.stet says what each change has to do.
- src/ is the server. state.stet has what's saved and its rules, access.stet says who may see and do what, and privacy.stet proves what staff can't learn. absences.stet works out who else is away, and away.stet serves that to officers. src/screens/ has the tests that use the page.
- site/ is the page, which starts in site/src/app.stet.

The page uses Stet's look, data tables, dialogs, menus, tabs, toasts, tooltips and icons. It leaves out the combobox, since a plain select suits a few dozen locations and opens a phone's own picker. The timeline isn't a zoomable, since it always shows the same 200 days and has to keep its labels readable.

## Putting it online
Stet's pages are experimental.

For a hosting service, run `stet release --verify --target x86_64-linux-gnu` and then `stet deploy docker`, which adds a Dockerfile and out/backup. Ship everything in out/, and give it these settings. `stet doc DEPLOY BACKUPS` has the rest.
- HOST=0.0.0.0 serves other machines, and PORT is 8080 by default. HOSTS lists the names that people call it by, separated by commas, such as notes.example.com or a router's nas.lan or nas.fritz.box. The server refuses any other, apart from an address or a local name such as localhost.
- STET_BEHIND_PROXY=https says that a proxy in front of it handles TLS. With no proxy, as on a local network, set it to `none`. Passwords and cookies then travel unencrypted.
- DATA is the folder that it saves in, which has to be on a disk that lasts. After the first start, set DATA_THERE=1, so that it won't start empty if that disk is missing. Back it up with `out/backup --from FOLDER --to NEW_FOLDER`, and never with cp.
- ADMIN_EMAIL and ADMIN_PASSWORD add an admin. Use an address that's yours, since its mail can reset the password. A new address adds another, who has no sponsors. That's also the way back in if no admin can sign in.
- SMTP is the mail relay's HOST:PORT, and SMTP_LOGIN is user:password@HOST if it needs a login. MAIL_FROM is the sender's address, and SITE_URL is where a mail's links lead.
