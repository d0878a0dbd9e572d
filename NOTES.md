# Notes

## Open questions for the owner
None.

## Rules that must always hold
An *entry* in someone's record is a stay, a visit, a spell of leave or a break.

1. Each day earns toward a break at one location at most: its visit's if it has one, and otherwise its stay's. Days on a break or on leave earn nothing.
2. Nobody has two entries of one kind on the same day, or both leave and a break.
3. A day at a location with a cycle of N days earns exactly 1/N of a break. Nothing is rounded, so leftover fractions carry forward exactly.
4. Stays, visits and leave count only once they're confirmed, and only approved breaks use up what's earned.
5. A break is only approved if it's fully earned by its first day, without taking from a break that's already approved.
6. Adding, correcting or removing a visit or leave changes no other entry, so adding one and then removing it restores every balance and date exactly.
7. Staff see only their own entries and requests. They're told nothing of who else is away, not even a count.
8. Only an officer changes someone's record, and never their own. So nobody confirms their own stay, visit or leave, or approves their own break.
9. Nobody decides on or changes the record of a *sponsor*, which is someone to whom they owe their role, directly or through others. No change of roles or accounts undoes that.
10. Disabling or demoting an admin leaves no unused invitation, as an officer or admin, that has them as a sponsor.
11. Nobody makes a request in someone else's name, and a request can't be altered once it's sent. It only goes when its sender withdraws it, or by one decision that's in their history.
12. Every change to a record goes in its history with who made it, and the history is never rewritten. Each approval there was asked for, and each approval or correction changed the record as it says.
13. Only an officer enters or changes a location, and a location is never removed. Each setting of a cycle names the officer who made it, and each later change to a location is kept for good, even one that was undone.
14. The list of who else is away has only entries that count, each once. It never changes a balance or a date, or whether a break is accepted.
15. Saved data opens with every balance and date as it was.
16. No date, reason or note is cut off, at any width from 360 to 1920 pixels.

## Other rules

### Earning
- What you've earned never lapses, and has no limit. Someone who puts a break off keeps earning, and what they have lasts through leave and through a gap between postings.
- A break is paid for on its first day, so one that's approved for later is still part of what's in hand today.
- Forecasts count a stay that's confirmed for the future, and assume that one with no last day goes on. They take each break that isn't approved yet to last a week, and to start as soon as it can. That's the day after it's earned, or later if the week would run into leave. The timeline shows at most eight.
- "Today" is the date on the reader's device. It moves countdowns and progress, but never the day on which a break is earned.

### Locations
- A cycle is 1 to 365 days, and a location may have none. A change of cycle applies from a date, and the days before it keep the old cycle. The date may be in the past, and everyone's figures then follow it.
- Two locations may have one name if they're in different countries. Each is then shown with its country.

### Stays
- A stay that begins during an earlier one is a transfer, and ends that one the day before, so a travel day counts where you arrive. The earlier stay doesn't resume, and the days after a transfer's last day are in no stay.
- A stay with no last day ends when the next confirmed stay begins. Any other overlap is refused.
- If a correction moves a stay into the middle of another, the other resumes afterward. The days that a corrected stay gives up, as when a transfer is put off, are in no stay until the stay before it is corrected too.
- The planner goes by the confirmed record, and sends nothing until the transfer is reported. If a stay is confirmed for later, even a short one, the move ends there, and the planner says so.

### Visits and leave
- Each has a first and a last day, and lasts 1 to 365 days. Leave has no location and no kind, and uses up no break.
- The posting goes on beneath them, and stays follow their rules as if neither were there. So neither needs a stay, either may span a transfer, and the days that one gives up earn as they would have without it. A break or leave may fall within a visit.
- "Report a stay" offers "I go back to PLACE afterward" when one stay has both the day before and the day after. Ticking it sends a visit, so an absence of over 365 days has to be reported as two transfers.
- The record lists them, and the timeline tells them apart from stays and breaks. The statement marks a visit's lines, and gives leave a line that adds nothing. "Earned so far" counts a visit's days under its location.

### Breaks
- The person asks for 1 to 30 days, and the officer judges it. The form suggests 7. Any break uses up exactly one whole.
- A break may be approved ahead of time, or for dates that have passed, so that one that was already taken can be recorded.
- If a later change leaves an approved break unearned, the break stands, and the shortfall is carried forward like any other fraction.
- A break can be canceled even after its first day, which gives it back and counts its days as worked.

### Requests and decisions
- Dates run from 2000 to 2099, and a new or corrected entry can't begin more than two years from now. A person can have 20 requests waiting.
- A forbidden overlap is refused whichever entry comes second, and the refusal names what's in the way. Back to back is fine.
- A correction has to change something, and can't turn one kind of entry into another.
- A new entry has to come from the person. Unasked, an officer may cancel a break, remove any other entry, or correct it to any location and dates that its kind allows. The person doesn't have to agree.
- Declining a request, or changing a record unasked, takes a reason. The person sees it on their first screen for two weeks, and in their history for good. A withdrawn request doesn't go in the history.
- A person's waiting requests are judged in the order sent, as if the earlier ones that pass were approved. A new request and its form's warnings assume the same. A decision and the warnings in Approvals go by the confirmed record alone.
- A waiting request that fails is *stuck*. Its sender reads "This can't be approved as it stands." and why, in Approvals' words, and that comes and goes with no reload. It keeps waiting, and can be withdrawn. While any is stuck, "Next break if approved" is left out, and the forms say "This leaves out waiting requests that can't be approved, and assumes that the rest are."

### Previews
A change's preview is on the person's form, in Approvals, and on the form of an officer who corrects unasked. Unless it's of a new break, it shows how the next break moves. It has these warnings, none of which refuses anything.
- It names each approved break that would become unearned, and the days that would lose their stay and have no visit.
- It warns of a new break whose first day has passed, and of canceling one whose first day has come.
- If a change to a stay, a visit or leave would move what's in hand today by three whole breaks or more, it says "This adds N whole breaks to what's in hand today. Check the dates.", or "This takes N whole breaks from what's in hand today. Check the dates." N is the size of the exact difference, rounded down.
- If a new stay with no last day cuts short a stay at another location, and a later confirmed stay is at that old location, it says "From DATE the record goes back to PLACE. Correct that stay if the move carries on." DATE is the first day of the earliest such stay. This goes by stays alone, and doesn't cover corrections.

### Who else is away
- The preview of a new break tells an officer who else is away, in Approvals and on their own form. The list follows the dates as they're typed, and each decision. A change in it doesn't hold up an approval.
- The place is where the person would be on the break's first day: at their visit, or else at their stay. It goes by the same record as the rest of the preview. There's no list if there's no place, or if the break or the request for it would be refused for any reason.
- A colleague's approved break or confirmed leave counts if it shares a day with the new break on which they'd otherwise be at that place. Their confirmed visit to somewhere else counts if it shares a day with it on which their stay is at that place. Waiting requests, disabled accounts and the person's own entries don't count.
- Under "Also away from Juba", each entry has one line with its whole dates, such as "Bo: break, 9–15 Mar 2027", "Cy: leave, 21–25 Mar 2027" or "Di: visit to Kabul, 9–30 Mar 2027". They're sorted by first day, then name without regard to case or accents, then last day. If none counts, it says "Nobody else is away from Juba on those days."

### The roster
- It shows a visitor at the place visited, and marks who is visiting or on leave today. Someone may have both marks.
- Anyone with a whole break in hand today who would otherwise be "Earning" is "Earned, not booked", with the day that it can start. The filter and the totals go by that, so they aren't in "Due within 14 days".
- Disabling someone takes them off the roster and keeps their record. It doesn't end their stay.

### Accounts
| Who | May see | May do |
|-|-|-|
| Someone who isn't signed in | The sign-in form | Sign in, or ask for a link to reset their password |
| Staff | Their own record, and every location's cycle | Ask to add, correct or remove their own entries, withdraw a request that's waiting, and plan a transfer |
| A benefits officer | Everyone's records, the list of accounts, and who changed a location | All that staff may. Enter locations and cycles. Decide the requests and correct the records of anyone but themselves and their sponsors. Invite and disable staff |
| An admin | The same as an officer | All that an officer may, and give out roles |

- Nobody joins by themselves, since where an agency works can be sensitive. An officer invites them.
- Nobody can be invited under a name that someone has, even someone who has left, so a namesake needs a middle name or a job title. The admins that the settings add are "Admin", "Admin 2" and so on.
- Withdrawing an invitation removes the account, so a later one for that address starts afresh.

### Sponsors
- Whoever invites someone as an officer or an admin, or raises their role, becomes their sponsor, and so do all the sponsors that the giver then has. Inviting them again counts, even if they were first invited to a higher role. Lowering a role adds none, and nor does inviting someone as staff or enabling an account.
- An officer sees a sponsor's requests and file without the buttons, and with the reason: "You owe your role to this person, so another officer has to decide." The Approvals count leaves those requests out. A sponsor may decide for those they sponsored, unless the two sponsor each other.
- Someone whose requests no active officer or admin may decide can still send them. Beside those that are waiting, on their own page and in Approvals, they read "Nobody can decide your requests yet." People tells them what it would take. An account that's disabled, or only invited, isn't active.
- Whoever disables or demotes an admin is told whose invitations that withdrew. Enabling or promoting the admin brings none back, but another admin can invite those people again.
- Such an invitation goes by the role that it has now, even if it has expired or been disabled. Demoting an admin who is already disabled withdraws invitations too. Disabling or demoting an officer withdraws none, even if they were once an admin.
