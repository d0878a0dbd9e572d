# Reviews

## 9 January 2027, at 409549c
There are four bugs, all in how text is shown or compared. I found no wrong balance or date, no lost data, and no way for staff to read a colleague's record.

### Bugs, worst first
Each was seen on the built server, in Chromium. Juba's cycle is 42 days and Kabul's is 28.

**1. Approvals cuts off a correction's new dates, so the officer confirms it unseen.**
- Input: Bea has a confirmed stay in Juba for 1 Nov 2026 – 30 Jun 2027, and asks to correct its last day to 30 Jun 2028. An officer opens Approvals in a window 1280 pixels wide.
- Right: the row shows the new dates in full. They're what the officer is confirming (SPEC.md), and README.md says that officers decide with the effects in view.
- Seen: the row reads "1 Nov 2026 – 30 Jun 2027 becomes Juba, 1 No…", with no preview or warning beside it. Confirm saved the extra year. The line is also cut at 1920 and 390 pixels, and hovering shows nothing. The officer only sees the whole of it by pressing Decline.
- Likewise, extending a visit to Kabul from 5 to 26 March reads "22 Feb – 5 Mar 2027 becomes Kabul, 22 Feb –…". Corrections of leave are cut too, and so is each of these in Bea's own "Waiting for an officer". The whole text is in the document, so a test that reads the text passes.

**2. A person can't read why their request was declined.**
- Input: an officer declines Bea's break with "Bo and Cy are both away that week, so there is no cover. Please ask again for any week from 29 March, and book no flights until then." Bea opens her first screen, and then History.
- Right: she can read all of it. NOTES.md says that she sees the reason on her first screen for two weeks, and in her history for good. A reason may have 500 characters, and this has 133.
- Seen: on a phone (390 pixels), "From the benefits officer" shows `Admin, 9 Jan 2027: “Bo and Cy are both a…`, and History shows less. On her first screen it's also cut at 1280 and 1920 pixels, and in History at 1280. Her own note is cut in the same way.

**3. A doubled space gets a name past the check for one that's taken.**
- Input: "Mary Okello" has an account, and an admin invites "Mary  Okello", with two spaces, at another address. "Port Sudan, Sudan" is listed with a cycle of 42, and the admin adds "Port  Sudan, Sudan" with 28.
- Right: both are refused. NOTES.md says that nobody can be invited under a name that someone has, and that two locations share a name only if they're in different countries.
- Seen: both are accepted. The roster has two rows that read "Mary Okello". "Report a stay" offers "Port Sudan, Sudan" twice, with nothing to show which earns on which cycle. For people, a no-break space or a trailing zero-width space also gets past (seen in a scene).
- Also, someone who was invited as " Yusuf", with a space in front, is listed before "bo" and "Émile" under "Also away", on the same first day. The ticket sorts those by name.

**4. A name in Arabic script scrambles the date that follows it.**
- Input: a location is named "صنعاء". Di asks to correct her visit there from 9–30 March to 12–20 March, and an officer opens Approvals.
- Right: the name, and then "12–20 Mar 2027".
- Seen: from left to right, the line has "becomes", "20–12", the name, and "Mar 2027". So the days are reversed, and parted from their month. In History, a decision by an officer named "أحمد علي" has "9", then the name, then "Jan 2027". The lines under "Also away" are right.

### Gaps for the owner to decide
README.md or NOTES.md names each of these but the last, and each happened when I tried it.
- **One officer can decide for themselves with a second address.** An officer invited a staff account and confirmed its stay. Once an admin had promoted that account, it confirmed the officer's own stay.
- **An officer can get an unearned break by changing their own cycle.** One with 3 days at a 56-day location set its cycle to 1, had a break approved, and set it back. The break stands, and the roster just says "Booked". Their own page warns that it's no longer earned.
- **An admin can stop another from ever deciding for them,** by demoting and raising them. A new admin did that to the one who had invited them.
- **A letter from another alphabet passes the check for a taken name,** as in "Mаry Okello" with a Cyrillic а.
- **Staff aren't told who else is away** (open question 1), so they may still book flights before a clash shows.
- **Removing a visit that has no stay beneath it** gave an empty preview, though its 11 days would stop earning.
- **A disabled person's waiting break** stays in the officers' queue, and can still be approved.

### What else I tried, and found right
- About 500 random changes for 24 people, with cycles that change, each approved on the page in Chromium. Balances, statements' totals and next breaks, on the page and from the roster's query, agreed with a separate day-by-day model in exact fractions.
- A stranger and a staff member on the officers' queries and pages. An officer re-inviting or withdrawing an invited admin, and inviting an address that's in use.
- Sixteen copies of one request at once, two officers racing a withdrawal, 40 requests at once against the limit of 20, and a double click on Confirm. After `kill -9` and a restart, the roster was the same.
- Half-typed and impossible dates, years of 2 and 5 digits, the edges of 365 days and of two years ahead, odd text for a cycle, a device that's a day behind the server, and a reload with a form half filled.
- Who else is away while offline and with slow replies, and its order with accented names.
- With 400 people of ten years each, the roster's query took 0.15 s. With a record back to 2000 and 158 locations, the planner opened in 1.3 s.

## 9 January 2027, second review, at 4621894
This one looked where the first didn't, and found two more bugs, both in what the page shows. The code hasn't changed since the first review, so its four bugs stand. Again I found no wrong balance, no lost data and no leak to staff.

### Bugs, worst first
Each was seen on the built server, in Chromium, on 9 January 2027.

**5. A waiting break that can no longer be approved still has "Next break if approved", with a different date and no warning.**
- Input: Wa has been in Cox's Bazar since 1 Dec 2026, on a cycle of 56, and requests a break for 26 Jan – 1 Feb 2027, which is accepted. An officer then changes the cycle to 84 from 1 Jan. Wa opens her first screen.
- Right: she's told that the request can't be approved as it stands, or at least isn't given a date for its approval. Approvals says "Only 85% of a break is earned by that day" and disables Approve. If it were approved, her next break would be 26 Jan – 1 Feb.
- Seen: "Waiting for an officer" lists the break as before, and under it says "Next break if approved: 8 Feb 2027". That's her date if it *isn't* approved, as her banner rightly has it. Nothing says that the request is stuck until an officer declines it.
- A declined stay does the same. Di, in Juba (42) since 20 Dec 2026, reports Kabul (28) from 1 Jan and requests 21–27 Jan. Once the stay is declined, she reads "Next break if approved: 31 Jan 2027". Her form for another break says that 31 Jan is "exactly earned" and that "This assumes that your waiting requests are approved", which can't both be true.

**6. On larger phones, Record cuts off the dates of stays and visits.**
- Input: Ann has stays in Juba for 1 Oct 2026 – 31 Mar 2027 and in Kabul from 1 Apr 2027, and a visit to Kabul on 22 Feb – 5 Mar 2027. Her file is opened at 412 pixels wide, as on many Android phones.
- Right: each entry shows its dates, as it does at 390 and 402 pixels. Record is where staff and officers check what's confirmed.
- Seen: the lists are side by side, and the three read "1 Oct 2026…", "1 Apr 20…" and "22 Feb –…". So no last day shows, and a stay that ends looks like one that goes on. A person's own first screen is the same. Dates were cut at each width that I tried from 404 to 560 pixels, and a long one also from 800 to 844.
- On a tablet at 800 pixels, a coming break that's "Not fully earned" has its dates written downward, one character to a line. At 820 it's two to a line.

### Gaps for the owner to decide
Each happened when I tried it. README.md or NOTES.md names the first three, and not the rest.
- **A mistyped year in a change of cycle gets no warning of its size.** Juba's 42 became 28 from 2017, in place of 2027. That gave someone who had been there two years almost nine more breaks. A stay that did so would get "Check the dates".
- **In older data, an admin's appointee still decides for them.** After an upgrade, an officer confirmed the stay of the admin who had invited her.
- **A move that begins during an older release's visit goes back to the old posting with no such warning.** With Geneva on 1–10 Feb inside a posting in Juba, a transfer to Kabul from 5 Feb only said that it "ends on 10 Feb 2027, since another begins the next day". README.md's way of turning that stay into a visit worked, and kept the figures.
- **A disabled admin can come back through an invitation that they sent earlier.** One invited a second address as an admin, and was disabled. The link still worked, and gave an admin's account. People doesn't show who sent an invitation.
- **"Request a break" overwrites a last day that was entered first.** It opened on 9–15 Jan. Typing 31 Jan as the last day, and then 25 Jan as the first, gave 25 Jan – 16 Feb. That's 23 days, and the preview said that it was earned without giving its length.
- **Confirming someone's stays in turn takes an extra click.** After an officer confirmed a first stay, their click on that person's transfer got "That wasn't saved, because this has changed since you opened it", though nobody else had done anything. The next click worked.

### What else I tried, and found right
- Older data: I built three earlier releases (7d83b56, 4c73d39 and 8914969), made about 100 random decisions on each one's page, killed it, and started this build on its data. Stays, breaks, requests, history and the roster on 48 dates were the same. A tab that was left open asked for a reload once it met a new kind of entry.
- Admins from the settings, with a new address, a staff member's, an invited one and one in other capitals. Two admins demoting or disabling each other at once.
- Invitations that were repeated, withdrawn, disabled or used twice, odd addresses, and 150 in a row. A mail relay that was down across a `kill -9`, and that refused one address among good ones. Plain HTTP under a name in HOSTS.
- Back after signing out, changing accounts in a second tab, a session that ends under an open form, and an officer demoted with a file open. A reason that was typed for one person never turned up in another's form.
- Double taps and a held Enter in Approvals, two officers in one cycle's dialog, and dates typed key by key.
- Entries and cycles at both ends of 2000–2099, four locales and time zones, dark mode, a phone on its side with 14 people away, and a slow line.
- With 450 requests waiting from 150 people, Approvals opened in 1.9 s, and an approval took under 0.2 s.
- A log that was cut short, and a second server on the same data. Each refused to start, and said why.

Not tried: backups and the Dockerfile, since `stet deploy` needs a tool that this toolchain lacks, and any browser but Chromium.
