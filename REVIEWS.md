# Reviews

## January 8, 2027, at 4e4c05b
I found one small bug, in how a date is worded. I saw no wrong due date or fee, lost data, leak of a name or panic.

### What I tried
- **The built server,** with 6,000 random steps by four callers at once: checkouts, returns, recalls, holds, renewals, grouping, retiring, closures, last days and time zones. Every refusal was an ordinary one, and loans and lines were the same after `kill -9`. So were those of a desk that the last release had saved, after 800 such steps.
- **Strangers and repeats:** a student and a visitor calling staff's exports, a repeated request, dates in the years 1 and 9999, and time zones that aren't real.
- **Mail, through an SMTP listener:** item names with tabs, line breaks, a header and emoji, and 60 addresses that bounce beside one that works. The good letters all arrived at once.
- **The page, in scenes:** a colleague's change while the checkout, last day or terms form is open, a lost reply to Clear, a screen left open overnight, odd prices, pickers with over 70 entries, and an expired invitation that has a loan.
- **Size:** 3,000 copies of one model on loan, 60 in line and 300 closures. No call took over 0.3 s.

### Bugs
**1. The reason for a move leaves out the year of a date in an earlier year.** This is minor, since the dates just before it have theirs.
- *Input:* On November 15, 2027, set December 17 as the last day, lend a camera until December 6, and renew it. On January 3, 2028, its borrower opens My loans.
- *Right answer:* "Renewed until the semester ends, on Fri, Dec 17, 2027." NOTES.md says that a date is shown with its year unless that's the present one.
- *What it did:* "Dec 6, 2027 → Dec 17, 2027. Renewed until the semester ends, on Fri, Dec 17." A closure in a reason is the same: a recall from March 2027, read in January 2028, says "The desk is closed on Mon, Mar 8 (Spring break)."

### For the owner to decide
Each of these follows the written rules, but could hurt someone. I saw each happen. Dates are in 2027, with the usual terms. In the first three, the last day is May 14, and the desk is closed from May 15 to August 22.
1. **Any checkout in the semester's last week is for the whole summer.** On May 10, the form suggests August 23, and May 14 is refused for being within the guaranteed period. Staff would have to shorten that period under Terms, or not lend.
2. **A snow day on the last day gives away the summer too.** A camera that was renewed to May 14 moves to August 23 when May 14 is closed. That's the day on which the renewed loans all fall due. The form does say where they'd move, but it can't be undone.
3. **A loan can still be due after the last day, and then be renewed.** One that was renewed to August 23 before the last day was set stays there. One that's due on August 23 renews on May 15 to September 20.
4. **A borrower can be charged for a recall that they were never mailed.** With the relay down, a recall on March 1 cut a loan from March 29 to March 8, and by March 11 it had a fee of $15. The server's log says that mail is stuck, but the desk screen doesn't. Staff can waive the fee if they find out.
5. **A second address gets round both the recall limit and being disabled.** With the college's domain listed, ann+2@ joined and shortened a loan, once when ann@ was at her limit and once when she was disabled. README.md mentions only the limit.
6. **Staff can cut their own fee by lowering the item's price.** Sam owed $50, and changed the price from $1,800 to $0.01. A colleague marked $0.01 as paid, and Sam put the price back. Unlike a closure, that leaves no reason on the loan.
7. **A snow day that's recorded afterward doesn't save a hold.** A student's hold ran from March 1 to March 4. On March 5, staff recorded that March 2 to 4 were closed. The camera stayed with the next in line, and the student had lost their place.

## January 8, 2027, a second look, at 85be30b
I looked where the review above didn't, and found one small bug, in a form. I saw no wrong due date or fee, lost data, leak of a name or panic. The code hasn't changed since that review, so its bug and its seven cases are still open.

### What I tried
- **The built page in Chromium:** dates typed by key or left half typed, prices in a German and a French browser, double clicks, addresses that make no sense, and long names at three widths. On a shared browser, no name was left after signing out and going Back, or after staff were disabled and a student signed in.
- **A change while a question is open, in scenes:** a closure or midnight during "Recall?", a closure or a new price during "Have you collected?", and a demotion during a return. Nothing was saved, and the page said why.
- **Accounts:** inviting someone twice, staff re-inviting an invited admin, an invited borrower who tries to join, odd addresses, two admins demoting each other at once (60 times), one request key used by two students, and an ADMIN_EMAIL that's disabled, a student's or invited.
- **Mail:** full mailboxes, a relay that defers or hangs on some addresses, and addresses that aren't ASCII. None held up anyone else's letters. A letter from before MAIL_FROM was set went out once it had been.
- **The data folder:** each file cut in half or removed, a link to the folder, and a second server on it. The server either had every loan or refused to start.
- **Size:** 8,000 people, 2,000 items and 30,000 checkouts. No list took the server over 0.1 s, and the slowest screen was the catalog, at 2.6 s.

### Bugs
**1. Clear doesn't clear the last day while its field is half erased.** This is minor, since the form complains, and Clear works after a reload.
- *Input:* In Chromium, with May 14, 2027 as the last day, staff open Calendar, click the month in "Semester's last day" and press Backspace, which erases only the month. They then click Clear.
- *Right answer:* The last day is cleared. The ticket says that staff can clear it, and that takes no date.
- *What it did:* On each of three clicks, it said "Please enter a valid value. The field is incomplete or has an invalid date." May 14 stayed as the last day.

### For the owner to decide
Each of these follows the written rules, but could hurt someone. I saw each happen. Dates are in 2027, with the usual terms, and the numbers go on from the list above.

8. **Missing the semester's last day costs the whole summer's fees.** A $5-a-day camera was due on May 14, and the desk was closed from May 15 to August 22. On August 23, the first day on which it could come back, its fee was $505. Staff can only collect or waive all of it.
9. **One overdue copy stalls a line, while other copies stay out.** On March 1, Bo's recall cut one of two copies to March 8. On March 29 that still wasn't back, and the other was still due on May 14. Bo then canceled and recalled again, which cut the other to April 1. Nothing tells a student to do that, and in a longer line it would cost them their place.
10. **The catalog doesn't tell a student that their copy is ready.** With one copy held for Bo until March 4 and another out, his card said "Due Mon, Mar 29" and "You're next", as if he were still waiting. Only My loans and the letter say to pick it up, so he could miss the hold.
11. **An admin's invitations still work after that admin is disabled.** One invited an outside address as an admin, and was then disabled. The link still made a working admin, who could disable the rest. Whoever removes an admin has to look for their invitations too.
12. **A return that's recorded by mistake can't be taken back.** Staff recorded Ann's recalled camera as back while she still had it. Bo was mailed that it was ready, Ann was mailed nothing, and lending it to her again was refused because it was held for Bo.
13. **Staff can lend to themselves, and record their own return.** Sam recorded his own loan as back on its due day, and lent himself the same camera for two years. So he need never have a fee for a colleague to settle.
14. **A mistyped invitation can't be corrected once it has a loan.** Staff invited di@exmaple.com, and lent to Di at once, as the People screen suggests. Withdrawing it was then refused, and nothing changes an address. Whoever got that mail could sign in as Di and see her loan, and her letters go there too.
