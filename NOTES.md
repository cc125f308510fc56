# Notes
README.md explains words such as *line*, *hold*, *covered* and *round*.

## Open questions
None.

## Rules that must always hold

### Who may see and do what
- **A visitor** can only join, sign in or reset a password.
- **A student** sees the equipment, when each item is due back, how many people are waiting for each model, and the desk's calendar, its terms and the semester's last day. They see their own loans, recalls and fees. They can recall a model, cancel their own recall and renew their own loan. They never learn who holds an item, or who recalled one.
- **Staff** can also list items, group them as models, set the calendar, the terms and the semester's last day, record checkouts and returns, cancel any recall, settle fees, and invite or disable students. They see who holds and who recalled each item, by name and email address.
- **An admin** can also give out roles, and see and change the list of the college's mail domains.

### Accounts
- While mail domains are listed, no other address gets an account without an invitation.
- Removing an admin, which is disabling or demoting one who can sign in, makes every waiting invitation a student's, whoever sent it, and even if it's disabled or has expired. It stays so until an admin gives the role again, even if the removed admin is brought back. The admin who did it is shown each address and the role that it had, until they dismiss that or reload.

### Due dates
- A checkout begins on the terms and the price of its day, and keeps them.
- Only a recall brings a due date forward, and a second recall never shortens the same checkout again.
- A recall always leaves the borrower their guaranteed period and their full notice. Notice runs from the recall, even if its letter is held up.
- A recall never gives more time. If the item was due before the notice would end, that date stays.
- Canceling a recall restores neither the due date nor the renewal. A checkout can only be shortened once, so a friend could otherwise protect it by recalling and canceling.
- Only a closure or the borrower's own renewal puts off a due date.
- Until the semester's last day has passed, no renewal takes a loan past it. Setting, changing or clearing that day moves no due date.
- Nothing falls due on a day when the desk is closed. Once a closure is saved, nothing that's out or has an unsettled fee is due on one of its days.
- A closure never raises a fee, changes a settled one, or brings a date forward.
- An overdue or returned loan's due date only moves when a closure that has that day is added. Changing the weekdays or the time zone, or removing a closure, moves no date that has passed.
- Staff can't edit a due date or the day of a return. That day is final, and so is the due date of a loan that came back on time, or whose fee is settled.
- Whenever a due date moves, the borrower can see why.

### Fees
- A late fee never exceeds the item's price. That's the lower of its price at checkout and its price now, until the fee is settled.
- Closed days count toward a fee, so something that's due on Friday and comes back on Monday is three days late.
- Nobody pays for something that came back on time, and nobody is charged twice.
- Nobody settles their own fee.

### Items and lines
- An item is never out to two people at once.
- A model that has a line has a copy that's either recalled or held.
- While anyone in a model's line has no hold, none of its copies is on the shelf, and one that comes back is only lent to the first of them, even in the change that records its return.
- A loan only becomes recalled at a moment when its model's line isn't covered without it.
- No line stays uncovered for over a quarter of an hour while a loan that could cover it is left, which is one that's neither recalled, overdue nor of a retired copy.
- A held copy is held for one person, and is lent to nobody else.
- An existing item isn't moved while its old or new model has a line.

## Other rules that a user would notice

### Days and terms
- Until staff change them, the desk is open from Monday to Friday in UTC. A loan lasts 28 days, with 7 guaranteed, 3 of notice, 3 to pick up and one renewal, and a student may have 3 recalls.
- A day is a calendar day in the desk's time zone, and an item is on time until the end of its due day. A new time zone applies at once, so if it's already tomorrow there, what was due today is a day late.
- A date is shown with its year unless that's the year in which it's being read, even in the reason for an old move. A letter goes by the year in which it was written.

### Joining
- A mail domain is kept in lower case. It needs a dot, can't be an IP address, and is written in ASCII, so one with other letters is entered in its xn-- form.
- An address has to be at exactly a listed domain, whatever its case, and a code from before the list changed doesn't get round that. The list only applies to new accounts. While it's empty, the desk screen warns staff.
- If a new ADMIN_EMAIL isn't at a listed domain, no admin is added, and the server logs a warning and goes on.

### Items and the catalog
- No two items have the same tag, and no two models the same name, whatever its case.
- Each copy keeps its own name, tag, price, fee and history. A model lasts for as long as it has a copy, even a retired one.
- A model's card gives how many copies are on the shelf, out and held, the soonest due date and the line's length. Retired copies are left out. If the copies' fees or prices differ, it gives the highest.
- While a copy is held for a student, their card says that it's ready and gives their own last day to pick it up, in place of any due date and their place.
- An item is retired and not deleted. A checkout that it's on still has to be returned. Only retiring a model's last copy cancels the line.

### Checkouts and renewals
- Staff choose each due date, which is at most two years away.
- A card says why its loan can't be renewed if that's because its item is retired, the last day leaves no open day to gain, or its line isn't covered. It gives one reason at most.
- The semester has one last day, which isn't one of a checkout's terms, so it applies to loans that are already out. A renewal that it cuts short still uses up a renewal. A loan can't be renewed if no open day is left between its due date and the last day, as when it's already due later. If the usual due date is after the last day, the checkout form suggests it, or the open day before it if the desk is closed, or else the earliest day that staff may choose if that's later. Once it has passed it has no effect, but stays on the calendar until staff change it.
- Clear clears the last day whatever is in its field, and leaves that empty. A half-erased date can't be saved.

### Recalls
- A recall is refused while a copy is on the shelf, or if the student has a copy, even a retired one, or is already in line. People who have a hold count in the line's length and its places.
- A student is first told their place, and the new due date if a loan would be shortened. The recall is refused if that date has since changed, or if it would now shorten a loan that they weren't told of. It isn't refused just because their place has changed.
- A model counts once toward a student's limit. If their recall was a checkout's first, it counts until that item is due or back, even if they cancel it or another copy serves them, and staff can still see that it was theirs.
- If a line isn't covered after someone joins it, or after a copy is checked out, retired or restored, one more loan is recalled, if any is left. A round, even on a closed day, recalls as many as the line needs, but never an overdue one. Nothing else recalls a loan.
- The loan that's chosen is the unrecalled one, even if it's just beginning, that would then be due soonest. It's never of a retired copy, and is overdue only if there's no other. On a tie, it's the one that loses the fewest days, and then the one checked out first.
- It counts as the recall of whoever just joined, or else of the first person who wasn't covered. Its date stays, even if another copy serves the line or a late one comes back.

### Holds
- A copy that comes back, is added or restored, or is freed from a hold, is held for the first in line who has no hold, or else goes on the shelf. Each hold has its own last day, and its letter gives the tag.
- A hold that lapses ends that person's recall, and frees the copy. So does lending them a copy from the shelf.
- If a held copy is retired, its person keeps their place. They get a copy from the shelf if there is one.

### Closures
- The desk has to keep at least one weekday open.
- Closing a day also puts off the pickups that are still to come on it. Opening it again brings no date back.
- A closure's form can't be saved until it has said how many loans would move, and to which day, or that none would. Its 120 days count both ends, and a longer one can be entered in parts. Staff see it listed until 14 days after it ends.
- A closure in the past puts off what was due in it and is overdue, or came back late and isn't settled, even if that has no fee. The loan moves to the next open day, even if that has passed too, and its fee runs from then. That goes by today's weekdays, since no history of them is kept. Staff may cut their own fee in this way, as it moves every loan that was due then, and each shows the closure as its reason.

### Fees
- Staff mark a fee as paid or waived once the item is back. The app takes no payments, and its amounts are in dollars.
- The fees screen lists the settled fees of the latest 500 checkouts that had one. Older ones are in each item's history.

### Mail
- A borrower is emailed at checkout, at the first recall, and when a closure moves the date of something that they still have. They get one reminder two days before the due date, and one when it has passed.
- Someone in line is emailed when a copy is held for them, if that copy is retired, and if the desk ends their recall.
- A letter that can't be sent is tried again until it's out of date, as when its due date has moved, its item is back or its hold has ended.
- A disabled account still gets every letter about an item that it has out, including reminders. It gets no other mail, not even a code to join, and can't sign in.
