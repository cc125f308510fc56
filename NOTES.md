# Notes

## Open questions
- **Does ADMIN_EMAIL count as an invitation?** Today it doesn't. While domains are listed, a new one has to be at one of them. Otherwise no admin is added, and the server logs a warning and goes on.
- **May staff record a past closure that cuts their own fee?** Today they may, as it moves every loan that was due then. They still can't settle that fee, and the loan shows the closure as its reason.
- **Which weekdays apply to a closure in the past?** Today's, since the app keeps no history of them. If Saturdays were opened after a snowy Friday, its loans move to a Saturday on which the desk was still closed.

## Rules that must always hold

### Who may see and do what
- **A visitor** can only join, sign in or reset a password.
- **A student** sees the equipment, when each item is due back, how many people are waiting for it, and the desk's calendar and terms. They see their own loans, recalls and fees. They can recall an item, cancel their own recall and renew their own loan.
- **Staff** can also list items, set the calendar and the terms, record checkouts and returns, cancel any recall, settle fees, and invite or disable students. They see who holds and who recalled each item, by name and email address.
- **An admin** can also give out roles, and see and change the list of the college's mail domains.

### Joining
- While mail domains are listed, no other address gets an account without an invitation.

### Privacy
- A student never learns who holds an item, or who recalled one.

### Due dates
- Only a recall brings a due date forward, and a second recall never shortens the same checkout again.
- A recall always leaves the borrower their guaranteed period and their full notice. Notice runs from the recall, even if its letter is held up.
- A recall never gives more time. If the item was due before the notice would end, that date stays.
- Canceling a recall restores neither the due date nor the renewal. A checkout can only be shortened once, so a friend could otherwise protect it by recalling and canceling.
- Staff can't edit a due date or the day of a return.
- Only a closure or the borrower's own renewal puts off a due date.
- Nothing falls due on a day when the desk is closed. Once a closure is saved, nothing that's out or has an unsettled fee is due on one of its days.
- A closure never raises a fee, changes a settled one, or brings a date forward.
- An overdue or returned loan's due date only moves when a closure that has that day is added. Changing the weekdays or the time zone, or removing a closure, moves no date that has passed.
- Whenever a due date moves, the borrower can see why.
- A checkout begins on the terms and the price of its day, and keeps them.
- The day of a return is final. So is the due date of a loan that came back on time, or whose fee is settled.

### Fees
- A late fee never exceeds the item's price. That's the lower of its price at checkout and its price now, until the fee is settled.
- Closed days count toward a fee, so something that's due on Friday and comes back on Monday is three days late.
- Nobody pays for something that came back on time, and nobody is charged twice.
- Nobody settles their own fee.

### Items
- An item is never out to two people at once.
- An item that has a line is either recalled or held, and is only lent to the first in that line.

## Other rules that a user would notice
- Until staff change them, the desk is open from Monday to Friday in UTC. A loan lasts 28 days, with 7 guaranteed, 3 of notice, 3 to pick up and one renewal, and a student may have 3 recalls.
- A day is a calendar day in the desk's time zone, and an item is on time until the end of its due day.
- A new time zone applies at once. If it's already tomorrow there, what was due today is a day late.
- A date is shown with its year unless that's the present one.
- A mail domain is kept in lower case. It needs a dot, can't be an IP address, and is written in ASCII, so one with other letters is entered in its xn-- form.
- While any mail domain is listed, joining needs an address at exactly one of them, whatever its case. Any other is refused, with the domains named, and gets no code. A code from before the list changed doesn't get round that.
- Staff can invite any address, and a change to the list leaves existing accounts as they are.
- While no mail domain is listed, anyone may join, and the desk screen warns staff of that.
- No two items have the same tag, whatever its case.
- Staff choose each due date. It has to be an open day, no sooner than the guaranteed period ends and at most two years away.
- Those who recall an item form a line. When it comes back, it's held for the first of them.
- If others are still in line when an item is picked up, the new checkout is recalled from the start.
- If a student's recall was a checkout's first, it counts toward their limit until that item is due or back, even if they cancel it, and staff can still see that it was theirs.
- Closing a day puts off the due dates and pickups that are still to come on it. Opening it again doesn't bring them back.
- A closure also puts off what was due in it and is overdue, or came back late and isn't settled, even if it has no fee. That moves to the next open day by today's calendar, even if that has passed too, and its fee runs from then.
- A closure may begin up to 14 days before today, and staff see it listed until 14 days after it ends. It lasts at most 120 days, counting both ends, and a longer one can be entered in parts.
- A closure's form can't be saved until it has said how many loans would move, and to which day, or that none would.
- The desk has to keep at least one weekday open.
- A renewal adds the usual loan's length to the due date. A loan that's overdue, or has ever been recalled, can't be renewed. Nor can one whose item is retired, until that's restored, and its card says so.
- Staff mark a fee as paid or waived, in full, once the item is back. The app takes no payments, and its amounts are in dollars.
- The fees screen lists the settled fees of the latest 500 checkouts that had one. Older ones are in each item's history.
- An item is retired and not deleted. That cancels its recalls, but a checkout that it's on still has to be returned.
- A borrower is emailed at checkout, at the first recall and when a closure moves the date of something that they still have. Someone in line is emailed when the item is held for them, and if the desk ends their recall.
- A letter that can't be sent is tried again until it's out of date, as when its due date has moved, its item is back or its hold has ended.
- A disabled account still gets every letter about an item that it has out, including reminders. It gets no other mail, not even a code to join, and can't sign in.
- A hold that isn't picked up by its last day passes to the next in line.
- A borrower gets one reminder two days before the due date, and one when it has passed.
