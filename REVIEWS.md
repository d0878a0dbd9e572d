# Reviews

## 9 January 2027, at 409549c
There are four bugs, all in how text is shown or compared. I found no wrong balance or date, no lost data, and no way for staff to read a colleague's record.

### Bugs, worst first
Each was seen on the built server, in Chromium. Juba's cycle is 42 days and Kabul's is 28.

**1. Approvals cuts off a correction's new dates, so the officer confirms it unseen.**
- Input: Bea has a confirmed stay in Juba for 1 Nov 2026 – 30 Jun 2027, and asks to correct its last day to 30 Jun 2028. An officer opens Approvals in a window 1280 pixels wide.
- Right: the row shows the new dates in full. They're what the officer is confirming (SPEC.md), and README.md says that officers decide with the effects in view.
- Seen: the row reads "1 Nov 2026 – 30 Jun 2027 becomes Juba, 1 No…", with no preview or warning beside it. Confirm saved the extra year. The line is also cut at 1920 and 390 pixels, and hovering shows nothing. The officer only sees the whole of it by pressing Decline.
- Likewise, extending a visit to Kabul from 5 to 26 March reads "22 Feb – 5 Mar 2027 becomes Kabul, 22 Feb –…". Corrections of leave are cut too, and so is each of these in Bea's own "Waiting for an officer". The whole text is in the document, so a test that reads the text passes.

**2. A person can't read why their request was declined.**
- Input: an officer declines Bea's break with "Bo and Cy are both away that week, so there is no cover. Please ask again for any week from 29 March, and book no flights until then." Bea opens her first screen, and then History.
- Right: she can read all of it. NOTES.md says that she sees the reason on her first screen for two weeks, and in her history for good. A reason may have 500 characters, and this has 133.
- Seen: on a phone (390 pixels), "From the benefits officer" shows `Admin, 9 Jan 2027: “Bo and Cy are both a…`, and History shows less. On her first screen it's also cut at 1280 and 1920 pixels, and in History at 1280. Her own note is cut in the same way.

**3. A doubled space gets a name past the check for one that's taken.**
- Input: "Mary Okello" has an account, and an admin invites "Mary  Okello", with two spaces, at another address. "Port Sudan, Sudan" is listed with a cycle of 42, and the admin adds "Port  Sudan, Sudan" with 28.
- Right: both are refused. NOTES.md says that nobody can be invited under a name that someone has, and that two locations share a name only if they're in different countries.
- Seen: both are accepted. The roster has two rows that read "Mary Okello". "Report a stay" offers "Port Sudan, Sudan" twice, with nothing to show which earns on which cycle. For people, a no-break space or a trailing zero-width space also gets past (seen in a scene).
- Also, someone who was invited as " Yusuf", with a space in front, is listed before "bo" and "Émile" under "Also away", on the same first day. The ticket sorts those by name.

**4. A name in Arabic script scrambles the date that follows it.**
- Input: a location is named "صنعاء". Di asks to correct her visit there from 9–30 March to 12–20 March, and an officer opens Approvals.
- Right: the name, and then "12–20 Mar 2027".
- Seen: from left to right, the line has "becomes", "20–12", the name, and "Mar 2027". So the days are reversed, and parted from their month. In History, a decision by an officer named "أحمد علي" has "9", then the name, then "Jan 2027". The lines under "Also away" are right.

### Gaps for the owner to decide
README.md or NOTES.md names each of these but the last, and each happened when I tried it.
- **One officer can decide for themselves with a second address.** An officer invited a staff account and confirmed its stay. Once an admin had promoted that account, it confirmed the officer's own stay.
- **An officer can get an unearned break by changing their own cycle.** One with 3 days at a 56-day location set its cycle to 1, had a break approved, and set it back. The break stands, and the roster just says "Booked". Their own page warns that it's no longer earned.
- **An admin can stop another from ever deciding for them,** by demoting and raising them. A new admin did that to the one who had invited them.
- **A letter from another alphabet passes the check for a taken name,** as in "Mаry Okello" with a Cyrillic а.
- **Staff aren't told who else is away** (open question 1), so they may still book flights before a clash shows.
- **Removing a visit that has no stay beneath it** gave an empty preview, though its 11 days would stop earning.
- **A disabled person's waiting break** stays in the officers' queue, and can still be approved.

### What else I tried, and found right
- About 500 random changes for 24 people, with cycles that change, each approved on the page in Chromium. Balances, statements' totals and next breaks, on the page and from the roster's query, agreed with a separate day-by-day model in exact fractions.
- A stranger and a staff member on the officers' queries and pages. An officer re-inviting or withdrawing an invited admin, and inviting an address that's in use.
- Sixteen copies of one request at once, two officers racing a withdrawal, 40 requests at once against the limit of 20, and a double click on Confirm. After `kill -9` and a restart, the roster was the same.
- Half-typed and impossible dates, years of 2 and 5 digits, the edges of 365 days and of two years ahead, odd text for a cycle, a device that's a day behind the server, and a reload with a form half filled.
- Who else is away while offline and with slow replies, and its order with accented names.
- With 400 people of ten years each, the roster's query took 0.15 s. With a record back to 2000 and 158 locations, the planner opened in 1.3 s.
