# My Next Rest Break

This is an aid agency's staff portal. The agency grants a rest break after a set number of days in a hard posting, which is called that location's *cycle*. The app adds up the fraction that each day earns, so someone who moves between postings with different cycles can see when their next break is due.

- **Staff** see the date of their next break, and what each place has added toward it. They report stays, visits and leave, request breaks, and try out a transfer to see how it would move their dates.
- **Benefits officers** enter each location's cycle, decide on requests with their effects in view, and have a roster of whose break is next. Before they approve a break, they're told who else is away from that place.
- **Admins** are officers who can also give out roles.

[NOTES.md](NOTES.md) has the rules, and says who may do what.

## Starting it
Run this in the project's folder, with an address and a password for the first admin:

    ADMIN_EMAIL=you@example.com ADMIN_PASSWORD=choose-a-long-one stet run

Then open http://127.0.0.1:8080 and sign in. The server saves its data in the folder data/, and prints each mail in the terminal until you give it a mail relay.

Nobody decides their own requests, and nor does anyone who owes them a role, so the first admin needs a second one. Restart the server with another person's address in ADMIN_EMAIL, and a password for them to change in ADMIN_PASSWORD. The address mustn't have an account yet. That adds an admin and keeps the first, whose requests can then be decided by the new admin, or by an officer whom the new admin invites.

## An example
Ann works in Kabul, which earns a break in 28 days, and then in Juba, which takes 42. Her dates are all in the past, so you'll see the same figures whatever today's date is.

1. Start the server with a data folder of its own:

       DATA=tmp/example ADMIN_EMAIL=you@example.com ADMIN_PASSWORD=choose-a-long-one stet run

2. Open http://127.0.0.1:8080, and sign in with that address and password. Under Locations, add Kabul, Afghanistan, with 28 days, and Juba, South Sudan, with 42.
3. Under People, invite Ann as staff, at ann@example.com. The terminal prints a link that has `/reset#` in it. Open that in a private window, choose a password, and sign in there as Ann.
4. As Ann, use "Report a stay" to send Kabul for 1–14 January 2026, and then Juba for 15 January – 11 February 2026.
5. As the admin, open Approvals and confirm both stays.
6. Work out her date by hand. Her 14 days in Kabul earned 14/28, which is half a break. The other half takes 21 days in Juba, from 15 January through 4 February, so a break could start on 5 February. Ann's page agrees: "It's been available since 5 Feb 2026."
7. As Ann, choose "Request a break", and enter 4 February 2026 as the first day. That's a day too soon, and the form says "Only 97% of a break is earned by that day." Change the first day to 12 February. She worked 7 more days than she needed, which is 7/42, so it now says "It's earned by its first day, with 1/6 left over to carry forward." It also warns that the date has passed. Send it.
8. As the admin, approve it in Approvals. Ann's page now lists 12–18 Feb 2026 under "Approved breaks", and she has 1/6 of the next one in hand.

## What's proved, and what's only tested
`stet prove` checks the proofs, and `stet test` runs the tests. The tests need Node 22.15 or later, and Chromium.

**The arithmetic is proved for every record.**
- A balance is exactly what each day earned at its one location, less one for each break that has begun. Days on a break or on leave earn nothing. A percentage is rounded down.
- The next break's date is the first day, from today on, on which a week's break would be approved, unless an approved one is under way or comes first. A shorter break may fit sooner. The planner's and the timeline's dates are found in the same way.
- A record allows a change just when the rules in share/change_rules.stet do, and changes just as they say. So no break is allowed unless it's earned, and removing a visit or leave that was just added restores the record exactly. A change of cycle alters only its own days.
- A preview finds each stay that would change, each day that would lose its stay and have no visit, and each break that would become unearned. It finds when a move with no last day would go back to the old posting, and when a change to a stay, a visit or leave would move today's balance by three whole breaks or more.
- The list of who else is away has just the entries that count, each once. Its order and its names are only tested.

It's only tested that the server and the page give those functions the right record, cycles, accounts and date, and show their answers.

**The rules for saving are proved for every change that the server makes,** and are checked on each save too.
- Only an officer changes a record, and never their own or a sponsor's. A *sponsor* is someone to whom they owe their role, and is never removed.
- A request is made in its sender's name, is never altered, and only goes when it's withdrawn or decided. Unasked, an officer can only remove an entry or correct it, though to any location and dates that are allowed.
- A record changes just as its history says, and nobody rewrites that.
- Only an officer sets a location or someone else's name. Each later change to a location is kept, with who made it.
- Raising a role records its sponsors, and lowering one doesn't. Finding the role that someone had before is only tested.

These proofs trust Stet's store and its sign-in, and don't cover rows from a backup or an earlier release. They only say what can't be saved, so it's only tested that a valid request or decision goes through.

**Privacy is proved in part.** A query can only open a record, a request or a decision for its owner or an officer. A colleague's record makes no difference to what staff are told by the exports that src/privacy.stet lists, or to whether your request, or its approval, is refused. Nor do a colleague's requests and history change what staff are told there, though for your own file and for sending a request that's only tested. It's also only tested that staff are refused the officers' routes, and that no other route gives anything away. Nothing covers how long a reply takes.

**Two things are checked on every call:** that a cycle divides a break exactly, and that nobody is given a name that's taken.

**The rest is only tested,** against figures worked out by hand and against plain models.
- That includes the statement, the roster, the reasons for refusals, the warning on a request that can't be approved, and all that the page shows.
- So are the limits on requests: two years ahead, 20 waiting, and no clash with one that's waiting.
- So are roles, invitations and their withdrawal, the Approvals count, and losing access when disabled or demoted.
- The tests also try older data, lost replies, stale screens, crashes, restarts and races, though not every order of a race. They measure for cut-off text at 15 widths, in Chromium alone.

## Known limits
**The app can't tell whether two accounts are two people,** and the rule about sponsors only goes by who gave each role.
- An officer can invite a staff account that's secretly their own, and decide its requests. If an admin who doesn't owe them a role then promotes that account, it can decide theirs.
- Two people who don't owe each other a role can do each other favors, such as appointing each other's second addresses.
- Whoever controls the server's settings can add a second admin that's their own, and who has no sponsors.
- When an admin is disabled or demoted, their invitations to join as staff stay, and so does a second address of theirs that's already in use. Check People when an admin leaves.
- Any admin can demote or disable another. By demoting someone and raising them again, an admin becomes their sponsor for good.

**Some things get no refusal or warning.**
- An officer can change the cycle where they're posted, and so earn a break sooner. The other officers can see that they did.
- There's no warning of the size of a change of cycle, so a mistyped year can add or take several breaks.
- Moving or removing a visit that has no stay beneath it doesn't warn that its days will stop earning.
- A disabled person's waiting requests stay in Approvals, and can still be approved.

**Names are compared and shown imperfectly.**
- The check for a name that's taken ignores case and outer spaces, but misses names that only look alike, as with a doubled or invisible space, or a letter from another alphabet. So a doubled space lets a location be listed twice, or two people share a name.
- A name in Arabic script scrambles the date that follows it.
- A name that begins with a space is sorted first in the list of who else is away.

**Two screens are awkward.**
- "Request a break" overwrites a last day that was typed before the first, since moving the first day moves the whole break.
- Confirming someone's stays in turn may take a second click, because confirming one can change what the next would do.

**Data from an earlier release has gaps.**
- A visit that was confirmed before visits were entries of their own is an ordinary stay, which splits its posting in two. A transfer stops at it, and a move that begins during it goes back to the old posting with no warning of going back.
- Accounts from before sponsors were kept have none, so an officer who was appointed then can still decide for the admin who appointed them.
- An invitation from that time isn't withdrawn when its admin leaves. Nor was one whose admin was disabled or demoted under an earlier release.
- Names that an earlier release saved aren't checked for being taken.

Backups and the Dockerfile haven't been tried, and nor has any browser but Chromium.

## Finding your way
- share/ has the arithmetic and the rules for changing a record, which the server and the page both use. Start at ledger.stet. change_rules.stet says what each change has to do, and applying.stet does it. waiting.stet judges a person's waiting requests, and preview.stet works out what's shown of a change.
- src/ is the server. state.stet has what's saved and its rules, access.stet says who may see and do what, and privacy.stet proves what staff can't learn. src/screens/ has the tests that use the page, and src/helpers/ has what the tests share.
- site/ is the page, which starts in site/src/app.stet. With `stet run --watch`, it's at http://127.0.0.1:8081 and follows your edits.

The page uses Stet's look, data tables, dialogs, menus, tabs, toasts, tooltips and icons. It leaves out the combobox, since a plain select suits a few dozen locations and opens a phone's own picker. The timeline isn't a zoomable, since it always shows the same 200 days and has to keep its labels readable.

## Putting it online
Stet's pages are experimental.

For a hosting service, run `stet release --verify --target x86_64-linux-gnu` and then `stet deploy docker`, which adds a Dockerfile and out/backup. Ship everything in out/, and give it these settings. `stet doc DEPLOY BACKUPS` has the rest.
- HOST=0.0.0.0 serves other machines, and PORT is 8080 by default. HOSTS lists the names that people call it by, separated by commas, such as notes.example.com or a router's nas.lan or nas.fritz.box. The server refuses any other, apart from an address or a local name such as localhost.
- STET_BEHIND_PROXY=https says that a proxy in front of it handles TLS. With no proxy, as on a local network, set it to `none`. Passwords and cookies then travel unencrypted.
- DATA is the folder that it saves in, which has to be on a disk that lasts. After the first start, set DATA_THERE=1, so that it won't start empty if that disk is missing. Back it up with `out/backup --from FOLDER --to NEW_FOLDER`, and never with cp.
- ADMIN_EMAIL and ADMIN_PASSWORD add an admin. Use an address that's yours, since its mail can reset the password. A new address adds another, who has no sponsors. That's also the way back in if no admin can sign in.
- SMTP is the mail relay's HOST:PORT, and SMTP_LOGIN is user:password@HOST if it needs a login. MAIL_FROM is the sender's address, and SITE_URL is where a mail's links lead. With SMTP=log, mail is printed and isn't sent.

## Upgrading
Back up first, since an earlier build may refuse data that this one has written. Every balance and date stays as it was.

Afterward, look through People for invitations from admins who have left. An older release's visit that was still waiting is decided by today's rules, so one of over 365 days can only be declined or withdrawn.

To turn an older release's confirmed visit into a real one, remove it and the stay after it, correct the stay before it to run on, and report the visit again.
