# Notes

## Open questions
None.

## Rules that must always hold

### Who may see and do what
- **A visitor** can only join, sign in or reset a password.
- **A student** sees the equipment, when each item is due back, how many people are waiting for each model, and the desk's calendar, its terms and the semester's last day. They see their own loans, recalls and fees. They can recall a model, cancel their own recall and renew their own loan.
- **Staff** can also list items, group them as models, set the calendar, the terms and the semester's last day, record checkouts and returns, cancel any recall, settle fees, and invite or disable students. They see who holds and who recalled each item, by name and email address.
- **An admin** can also give out roles, and see and change the list of the college's mail domains.

### Joining
- While mail domains are listed, no other address gets an account without an invitation.
- Once an admin is removed, no invitation that was waiting makes anyone staff or an admin, unless an admin gives the role again.

### Privacy
- A student never learns who holds an item, or who recalled one.

### Due dates
- Only a recall brings a due date forward, and a second recall never shortens the same checkout again.
- A recall always leaves the borrower their guaranteed period and their full notice. Notice runs from the recall, even if its letter is held up.
- A recall never gives more time. If the item was due before the notice would end, that date stays.
- Canceling a recall restores neither the due date nor the renewal. A checkout can only be shortened once, so a friend could otherwise protect it by recalling and canceling.
- Staff can't edit a due date or the day of a return.
- Only a closure or the borrower's own renewal puts off a due date.
- Until the semester's last day has passed, no renewal takes a loan past it.
- Setting, changing or clearing the last day moves no due date.
- Nothing falls due on a day when the desk is closed. Once a closure is saved, nothing that's out or has an unsettled fee is due on one of its days.
- A closure never raises a fee, changes a settled one, or brings a date forward.
- An overdue or returned loan's due date only moves when a closure that has that day is added. Changing the weekdays or the time zone, or removing a closure, moves no date that has passed.
- Whenever a due date moves, the borrower can see why.
- A checkout begins on the terms and the price of its day, and keeps them.
- The day of a return is final. So is the due date of a loan that came back on time, or whose fee is settled.

### Fees
- A late fee never exceeds the item's price. That's the lower of its price at checkout and its price now, until the fee is settled.
- Closed days count toward a fee, so something that's due on Friday and comes back on Monday is three days late.
- Nobody pays for something that came back on time, and nobody is charged twice.
- Nobody settles their own fee.

### Items
- An item is never out to two people at once.
- A model that has a line has a copy that's either recalled or held.
- While anyone in a model's line has no hold, none of its copies is on the shelf.
- A loan only becomes recalled at a moment when its model's line isn't covered without it. A line is *covered* when each person in it without a hold can be matched to a different recalled copy that's out, and is neither overdue nor retired.
- No line stays uncovered for over a quarter of an hour while a loan that could cover it is left, which is one that's neither recalled, overdue nor of a retired copy.
- A held copy is held for one person, and is lent to nobody else.
- While anyone in a model's line has no hold, a copy that comes back is only lent to the first of them, even in the change that records its return.
- An existing item isn't moved while its old or new model has a line.

## Other rules that a user would notice
- Until staff change them, the desk is open from Monday to Friday in UTC. A loan lasts 28 days, with 7 guaranteed, 3 of notice, 3 to pick up and one renewal, and a student may have 3 recalls.
- A day is a calendar day in the desk's time zone, and an item is on time until the end of its due day.
- A new time zone applies at once. If it's already tomorrow there, what was due today is a day late.
- A date is shown with its year unless that's the year in which it's being read, even in the reason for an old move. A letter goes by the year in which it was written.
- A mail domain is kept in lower case. It needs a dot, can't be an IP address, and is written in ASCII, so one with other letters is entered in its xn-- form.
- While any mail domain is listed, joining needs an address at exactly one of them, whatever its case. Any other is refused, with the domains named, and gets no code. A code from before the list changed doesn't get round that.
- ADMIN_EMAIL isn't an invitation. While domains are listed, a new one has to be at one of them. Otherwise no admin is added, and the server logs a warning and goes on.
- Staff can invite any address, and a change to the list leaves existing accounts as they are.
- An admin is removed when they're disabled or demoted while they can sign in, so not if they're only invited, or already disabled. Every invitation to be staff or an admin then becomes a student's, even one that's disabled or has expired. The admin who did it is told each address and the role that it had. Enabling or promoting the removed admin gives no role back.
- While no mail domain is listed, anyone may join, and the desk screen warns staff of that.
- No two items have the same tag, whatever its case.
- Staff choose each due date. It has to be an open day, no sooner than the guaranteed period ends and at most two years away.
- If the usual due date would be after the semester's last day, the checkout form suggests the last day, or the earliest day that staff may choose if that's later. They can still choose a later one.
- Staff can group items as copies of one named model, add a new copy, and take one out. Each keeps its own name, tag, price, fee and history. An ungrouped item, whatever its name, is a model of one.
- No two models have the same name, whatever its case. A model lasts for as long as it has a copy, even a retired one.
- The catalog has one card for each model, with how many copies are on the shelf, out and held, the soonest due date and the line's length. Retired copies are left out. If the copies' fees or prices differ, it gives the highest.
- While a copy is held for a student, their card says that it's ready and gives their own last day to pick it up, in place of any due date and their place.
- Those who recall a model form one line. A recall is refused while a copy is on the shelf, or if they have a copy, even a retired one, or are already in line. People who have a hold count in the line's length and its places.
- A student is first told their place, and the new due date if a loan would be shortened. The recall is refused if that date has since changed, or if it would now shorten a loan that they weren't told of. It isn't refused just because their place has changed.
- If a line isn't covered after someone joins it, or after a copy is checked out, retired or restored, one more loan is recalled, if any is left.
- Every quarter of an hour, even on a closed day, lapsed holds are passed on. Then loans are recalled for each line that isn't covered, one by one, until it is or none is left that could cover it. So that never recalls an overdue loan. Nothing else recalls one.
- The loan that's chosen is the unrecalled one, even if it's just beginning, that would then be due soonest. It's never of a retired copy, and is overdue only if there's no other. On a tie, it's the one that loses the fewest days, and then the one checked out first.
- It counts as the recall of whoever just joined, or else of the first person who wasn't covered. Its date stays, even if another copy serves the line or a late one comes back.
- A copy that comes back, is added or restored, or is freed from a hold, is held for the first in line who has no hold, or else goes on the shelf. Each hold has its own last day, and its letter gives the tag.
- Lending someone in line a copy from the shelf also ends their recall, and frees their hold.
- A model counts once toward a student's limit.
- If a student's recall was a checkout's first, it counts toward their limit until that item is due or back, even if they cancel it or another copy serves them, and staff can still see that it was theirs.
- Closing a day puts off the due dates and pickups that are still to come on it. Opening it again doesn't bring them back.
- A closure also puts off what was due in it and is overdue, or came back late and isn't settled, even if it has no fee. That moves to the next open day by today's calendar, even if that has passed too, and its fee runs from then.
- Staff may record a past closure that cuts their own fee, as it moves every loan that was due then. They still can't settle that fee, and the loan shows the closure as its reason.
- A closure in the past goes by today's weekdays, since no history of them is kept. If Saturdays were opened after a snowy Friday, its loans move to a Saturday on which the desk was still closed.
- A closure may begin up to 14 days before today, and staff see it listed until 14 days after it ends. It lasts at most 120 days, counting both ends, and a longer one can be entered in parts.
- A closure's form can't be saved until it has said how many loans would move, and to which day, or that none would.
- The desk has to keep at least one weekday open.
- A renewal adds the usual loan's length to the due date. A loan that's overdue, or has ever been recalled, can't be renewed. Nor can one whose item is retired, until that's restored, or whose model's line isn't covered, and its card says why.
- Staff can set, change or clear one last day for the semester, from today to two years (731 days) ahead. It isn't one of a checkout's terms, so it applies to loans that are already out. Once it has passed it has no effect, but stays on the calendar until staff change it.
- Clear clears the last day whatever is in its field, and leaves that empty. A half-erased date can't be saved.
- A renewal that would end after the last day ends on it instead, says so in its reason, and still uses up a renewal. If no open day is left between a loan's due date and the last day, it can't be renewed, and its card says why.
- If the desk is closed on the last day, a renewal ends on the last open day before it, and the checkout form suggests that day too.
- A loan that's due after the last day can't be renewed until that day has passed or is changed. Ending it on the last day would bring its date forward, which only a recall may do.
- The last day doesn't limit a recall, a hold or a closure, so a closure can still put a loan off past it.
- Staff mark a fee as paid or waived, in full, once the item is back. The app takes no payments, and its amounts are in dollars.
- The fees screen lists the settled fees of the latest 500 checkouts that had one. Older ones are in each item's history.
- An item is retired and not deleted. A checkout that it's on still has to be returned. Only retiring a model's last copy cancels the line.
- If a held copy is retired, its person keeps their place and is told. They get a copy from the shelf if there is one.
- A borrower is emailed at checkout, at the first recall and when a closure moves the date of something that they still have. Someone in line is emailed when a copy is held for them, if that copy is retired, and if the desk ends their recall.
- A letter that can't be sent is tried again until it's out of date, as when its due date has moved, its item is back or its hold has ended.
- A disabled account still gets every letter about an item that it has out, including reminders. It gets no other mail, not even a code to join, and can't sign in.
- A hold that isn't picked up by its last day ends that person's recall, and frees the copy.
- A borrower gets one reminder two days before the due date, and one when it has passed.
