# Notes

## Open questions for the owner
None.

## Rules that must always hold
1. Each day earns toward a break at one location at most: its visit's if it has one, and otherwise its stay's. Nobody has two confirmed stays on the same day, or two visits.
2. Days on a break or on leave earn nothing. Nobody has two breaks on the same day, two spells of leave, or one of each.
3. A day at a location with a cycle of N days earns exactly 1/N of a break. Nothing is rounded, so leftover fractions carry forward exactly.
4. Stays, visits and leave count only once they're confirmed, and only approved breaks use up what's earned.
5. A break is only approved if it's fully earned by its first day, without taking from a break that's already approved.
6. Staff see only their own stays, visits, leave, breaks and requests.
7. Nobody confirms their own stay, visit or leave, or approves their own break. Only an officer changes someone's record, and never their own.
8. Nobody makes a request in someone else's name, and a request can't be altered once it's sent. It only goes when its sender withdraws it, or by one decision that's in their history.
9. Every change to a record goes in its history with who made it, and the history is never rewritten. Each approval there was asked for, and each approval or correction changed the record as it says.
10. Only an officer enters or changes a location, and a location is never removed. Each setting of a cycle names the officer who made it, and each later change to a location is kept for good.
11. Nobody decides on or changes the record of someone to whom they owe their role, directly or through others, and no change of roles undoes that.
12. Adding, correcting or removing a visit or leave changes no other entry, so adding one and then removing it restores every balance and date exactly.
13. Saved data opens with every balance and date as it was.
14. The list of who else is away has only entries that count, each once.
15. Who else is away never changes a balance or a date, or whether a break is accepted.
16. No date, reason or note is cut off, at any width from 360 to 1920 pixels.
17. Disabling or demoting an admin leaves no unused invitation, as an officer or admin, that has them as a sponsor.

| Who | May see | May do |
|-|-|-|
| Someone who isn't signed in | The sign-in form | Sign in, or ask for a link to reset their password |
| Staff | Their own record, and every location's cycle | Report a stay, a visit or leave, request a break, ask to correct or remove any of those, withdraw a request that's waiting, and plan a transfer |
| A benefits officer | Everyone's records, the list of accounts, and who changed a location | All that staff may. Enter locations and cycles. Decide the requests and correct the records of anyone but themselves and their sponsors. Invite and disable staff |
| An admin | The same as an officer | All that an officer may, and give out roles |

## Rules that the owner has settled
1. A travel day counts at the place where you arrive.
2. What you've earned never lapses, and has no limit. Someone who puts a break off keeps earning, and what they have also lasts through a gap between postings.
3. A break can't be taken before it's earned. It may be approved ahead of time, if it will have been earned by its first day.
4. If a correction, a transfer, a visit or leave leaves an approved break unearned, the break stands, both people are warned, and the shortfall is carried forward like any other fraction. An officer can cancel the break.
5. The person asks for a break of 1 to 30 days, and the officer judges it. The form suggests 7. Any break uses up exactly one whole.
6. An officer's own stays are confirmed by another officer or an admin who doesn't owe them their role, so an agency needs at least two such people.
7. An officer may change the cycle where they're posted, since it applies to everyone there. Each setting shows who made it, and officers can see every change to a location, even one that was undone.
8. If a transfer is put off, its days don't go back to the stay before it. They're in no stay until that stay is corrected too, and the preview warns that they earn nothing, leaving out any that a visit has.
9. One admin can make someone an officer, but nobody decides for someone to whom they owe their role.
   - Whoever invites someone as an officer or an admin, or raises their role, becomes their *sponsor*. So do all the sponsors that the giver has at that moment.
   - Sponsors are for good, whatever later happens to anyone's role or account. Lowering a role adds none, and nor does inviting someone as staff or enabling an account.
   - Inviting someone again as an officer or an admin counts as inviting them, even if they were first invited to a higher role. Withdrawing an invitation removes the account, so a later one for that address starts afresh.
   - Nobody approves, declines or corrects anything in a sponsor's record. They still see it, in Approvals and in that person's file, without the buttons and with the reason: "You owe your role to this person, so another officer has to decide." The Approvals count leaves those requests out. A sponsor may still decide for those they sponsored. Two people who sponsor each other can't decide for each other.
   - Someone whose requests no active officer or admin may decide can still send them. Beside those that are waiting, on their own page and in Approvals, they read "Nobody can decide your requests yet." The People screen tells them what it would take. An account that's disabled, or only invited, isn't active.
   - An admin whom the settings add starts with no sponsors, and so does every account in older data. Past decisions stand.
10. Unasked, an officer may correct a stay to any location and any dates, which comes to entering a new one. The person sees it with a reason, and doesn't have to agree.
11. A transfer ends when a later confirmed stay begins. When a new stay with no last day cuts short a stay at another location, and a later confirmed stay is at that same old location, the person's form and Approvals warn "From DATE the record goes back to PLACE. Correct that stay if the move carries on." DATE is the first day of the earliest such stay. The warning goes by stays alone, and doesn't cover corrections.
12. A stay may begin as far back as 2000. When adding, correcting or removing a stay, a visit or leave would move what's in hand today by three whole breaks or more, its preview warns "This adds N whole breaks to what's in hand today. Check the dates." For a loss, it's "This takes N whole breaks from what's in hand today. Check the dates." N is the size of the exact difference, rounded down. It shows on the person's form, in Approvals, and when an officer corrects unasked. Nothing is refused for it.
13. A visit and a spell of leave are entries of their own, and the posting goes on beneath them.
    - Each day of a visit earns at the visited location's cycle, and nothing at the posting's. Leave has no location and no kind. Its days earn nothing, it uses up no break, and what's in hand is kept.
    - Each has a first and a last day, and lasts 1 to 365 days. Neither needs a stay beneath it, and either may span a transfer.
    - An overlap that rule 1 or 2 at the top forbids is refused, whichever entry comes second, and the refusal names what's in the way. Back to back is fine. A break or leave may fall within a visit, and those days earn nothing.
    - Stays follow their rules as if no visit or leave were there. So a transfer can begin before or during either, and carries on afterward, in the planner too.
    - When one is moved, shortened or removed, the days that it gives up earn as they would have without it.
    - They're sent, withdrawn, confirmed, declined, corrected, removed and kept in the history as stays are. A correction can't turn one kind of entry into another.
    - Their previews show how the next break moves, and have the warnings of rules 4 and 12. No warning says that a day earns nothing when a visit has it earning.
    - The record lists them, and the timeline tells them apart from stays and breaks. The statement marks a visit's lines, and gives leave a line that adds nothing. "Earned so far" counts a visit's days under its location.
    - The roster shows a visitor at the place visited, and marks who is visiting or on leave today.
    - A visit that was confirmed before visits were entries of their own remains an ordinary stay. One that was still waiting is decided by these rules.
14. The preview of a new break tells an officer or an admin who else is away, in Approvals and on their own form. Staff are told nothing of it, neither names nor a count.
    - The place is where the person would be on the break's first day: at their visit, or else at their stay. It goes by the same record as the rest of the preview. With no place, or for a break that would be refused, nothing is added.
    - A colleague's approved break or confirmed leave counts if it shares a day with the new break on which they'd otherwise be at that place, by the same rule.
    - Their confirmed visit to somewhere else counts if it shares a day with the new break on which their stay is at that place.
    - Waiting requests, disabled accounts and the person's own entries don't count.
    - Under "Also away from Juba", each entry has one line with its whole dates, such as "Bo: break, 9–15 Mar 2027", "Cy: leave, 21–25 Mar 2027" or "Di: visit to Kabul, 9–30 Mar 2027". They're sorted by first day, then name, then last day. If none counts, it says "Nobody else is away from Juba on those days."
    - It follows the dates as they're typed, and each decision. It's only advice, so a change in it doesn't hold up an approval.
15. Disabling or demoting an admin withdraws the invitations that rule 17 at the top names, and tells whoever did it whose those were. Enabling or promoting them brings none back, but another admin can invite those people again. Invitations as staff and accounts already in use stay.
16. A person's waiting requests are judged in the order sent, as if the earlier ones that pass were approved.
    - Under one that fails, their page says "This can't be approved as it stands." and why, in Approvals' words. It keeps waiting and can be withdrawn, and the warning comes and goes with no reload.
    - While any fails, "Next break if approved" is left out, and the forms say "This leaves out waiting requests that can't be approved, and assumes that the rest are."
17. Nobody with a whole break in hand today is "Earning" on the roster. Even if it can't start today, they're "Earned, not booked", with the day that it can. The filter and the totals go by that, so they aren't in "Due within 14 days".

## Other rules that you'd notice
- Nobody joins by themselves, since where an agency works can be sensitive. An officer invites them.
- Nobody can be invited under a name that someone has, even someone who has left, so a namesake needs a middle name or a job title. The admins that the settings add are "Admin", "Admin 2" and so on.
- An unused invitation goes by the role that it has now, even if it has expired or been disabled. Demoting an admin who is already disabled withdraws invitations too, but disabling or demoting an officer withdraws none, even one who was once an admin.
- The date of your next break is the first day that it could start, which is the day after you finish earning it, or later if a week from then would run into confirmed leave.
- Forecasts assume that a stay with no last day goes on. A stay that's confirmed for the future counts in them too.
- A stay that begins during an earlier one is a transfer, and ends that one the day before. The earlier stay doesn't resume, so the days after a transfer's last day are in no stay.
- "Report a stay" offers "I go back to PLACE afterward" when one stay has both the day before and the day after. Ticking it sends a visit, so an absence of over 365 days has to be reported as two transfers.
- Moving or removing a visit has no warning of days in no stay, even if there's no stay beneath it.
- Someone who is on leave during a visit has both marks on the roster, and is shown at the place visited.
- A stay with no last day ends when your next confirmed stay begins. Any other overlap is refused.
- If a correction moves a stay into the middle of another, the other resumes afterward.
- A correction that would leave the record just as it is, is refused.
- A break is paid for on its first day, so one that's approved for later is still part of what's in hand today. Percentages are rounded down.
- Dates for breaks that aren't requested yet assume that each lasts a week, and is taken as soon as it can be. The timeline shows at most eight of them.
- The planner goes by the confirmed record, and sends nothing until the transfer is reported. If a stay is confirmed for later, even a short one, the move ends there, and the planner says so.
- An officer can correct or remove someone else's stay, visit or leave, or cancel their break, without being asked. A new entry of any kind has to come from the person.
- Disabling someone takes them off the roster and keeps their record. It doesn't end their stay.
- Two locations may have one name if they're in different countries. Each is then shown with its country.
- A change of cycle applies from a date, and the days before it keep the old cycle. A cycle is 1 to 365 days, and a location may have none. The date may be in the past, and everyone's figures then follow it.
- A break may be requested for dates that have passed, so that one that was already taken can be recorded. The officer is told so.
- A break can be canceled even after its first day, which gives it back and counts its days as worked. Both people are warned of that.
- A new request is checked as if your waiting ones had been approved, apart from any that can't be, and the form's warnings assume the same. A decision is checked against the confirmed record alone, and so are the warnings in Approvals.
- In the list of who else is away, names sort without regard to case or accents. The form leaves the list out whenever sending would be refused, even if that's for being over two years ahead or for having 20 requests waiting.
- Declining a request, or correcting someone's record unasked, takes a reason, which they see on their first screen for two weeks, and in their history for good.
- A person can have 20 requests waiting. A withdrawn request doesn't go in the history.
- Dates run from 2000 to 2099, and a new or corrected entry can't begin more than two years from now.
- "Today" is the date on the reader's device. It moves countdowns and progress, but never the day on which a break is earned.
