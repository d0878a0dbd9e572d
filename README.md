# My Next Rest Break

An aid agency's staff portal, which works out when someone who moves between postings has earned a rest break.

- **Staff** see the date of their next break, and the fraction that each place has added toward it. They report stays, request breaks, and try out a transfer to see how it would move their dates.
- **Benefits officers** enter each location's cycle, decide on requests with their effects in view, and have a roster of whose break is next.

[NOTES.md](NOTES.md) has the rules, who may do what, and the open questions.

## Starting it
    ADMIN_EMAIL=you@example.com ADMIN_PASSWORD=choose-a-long-one stet run --watch

Open http://127.0.0.1:8081, sign in, add a location, and invite people under People. `stet run` prints each invitation's link in the terminal, and so does a built server with SMTP=log. Make at least one of them a benefits officer, since nobody decides on their own requests. It also starts with no settings, but then nobody can sign in.

`stet test` runs the tests, and `stet prove` the proofs. The tests and `stet run --watch` need Node 22.15 or later.

## What's proved, and what's only tested
**Proved, for every record**
- A balance is the sum of what each day earned, less one for each break that has begun. Nothing is rounded.
- A day earns nothing on a break or outside a stay. Otherwise it earns one day of its own location's cycle, as that stood on the day, and nothing from anywhere else.
- The day on which a number of breaks is said to be earned is the first on which they are. Choosing a start date from that, around the breaks that are already approved, is only tested.
- The function that adds a break only does so if that break, and each later one, is earned by its first day. That it accepts every such break is only tested.

**Proved, for every mutation**
- Only an officer changes a record, and never their own. So nobody confirms their own stay or approves their own break.
- Nobody makes a request in someone else's name, or alters one.
- Only another officer adds to someone's history, and nobody rewrites it.
- Only an officer sets a location, and none is removed.

It's also proved that the one function through which queries can open a saved record, request or decision opens it only for its owner or an officer. That no reply gives one away by some other means is only tested.

**Checked on every call**
- No record has a day in two stays, or in two breaks.
- A record changes just as a new line of its history says, by the functions above, and that line names the officer who made it.
- A cycle divides a break exactly. That's also tested for all 365 cycles.

**Only tested**
- How a transfer, a visit or a correction cuts the stays around it, the statement, the planner, the roster, and all that the page shows. The sums are compared with a day-by-day model on generated records, and the screens with figures worked out by hand.
- Races between officers, lost replies, stale screens, crashes and restarts.

**What no rule stops.** An admin can invite a second address of their own as an officer. An officer can change the cycle where they're posted, though the setting then shows their name. Any admin can demote or disable another.

## Finding your way
- share/ has the arithmetic and the rules for changing a record, which the server and the page both use. Start at ledger.stet.
- src/ is the server. state.stet has what's saved and its rules, and access.stet says who may see and do what. src/screens/ has the tests that use the page.
- site/ is the page, which starts in site/src/app.stet.

The page uses Stet's look, data tables, dialogs, menus, tabs, toasts, tooltips and icons. It leaves out the combobox, since a plain select suits a few dozen locations and opens a phone's own picker. The timeline isn't a zoomable, since it always shows the same 200 days and has to keep its labels readable.

## Putting it online
Stet's pages are experimental.

For a hosting service, run `stet release --verify --target x86_64-linux-gnu` and then `stet deploy docker`, which adds a Dockerfile and out/backup. Ship everything in out/, and give it these settings. `stet doc DEPLOY BACKUPS` has the rest.
- HOST=0.0.0.0 serves other machines, and PORT is 8080 by default. HOSTS lists the names that people call it by, separated by commas, such as notes.example.com or a router's nas.lan or nas.fritz.box. The server refuses any other, apart from an address or a local name such as localhost.
- STET_BEHIND_PROXY=https says that a proxy in front of it handles TLS. With no proxy, as on a local network, set it to `none`. Passwords and cookies then travel unencrypted.
- DATA is the folder that it saves in, which has to be on a disk that lasts. After the first start, set DATA_THERE=1, so that it won't start empty if that disk is missing. Back it up with `out/backup --from FOLDER --to NEW_FOLDER`, and never with cp.
- ADMIN_EMAIL and ADMIN_PASSWORD add an admin. Use an address that's yours, since its mail can reset the password. If no admin can sign in, a new address adds another.
- SMTP is the mail relay's HOST:PORT, and SMTP_LOGIN is user:password@HOST if it needs a login. MAIL_FROM is the sender's address, and SITE_URL is where a mail's links lead.
