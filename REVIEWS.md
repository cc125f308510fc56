# Reviews

## January 8, 2027, at 4e4c05b
I found one small bug, in how a date is worded. I saw no wrong due date or fee, lost data, leak of a name or panic.

### What I tried
- **The built server,** with 6,000 random steps by four callers at once: checkouts, returns, recalls, holds, renewals, grouping, retiring, closures, last days and time zones. Every refusal was an ordinary one, and loans and lines were the same after `kill -9`. So were those of a desk that the last release had saved, after 800 such steps.
- **Strangers and repeats:** a student and a visitor calling staff's exports, a repeated request, dates in the years 1 and 9999, and time zones that aren't real.
- **Mail, through an SMTP listener:** item names with tabs, line breaks, a header and emoji, and 60 addresses that bounce beside one that works. The good letters all arrived at once.
- **The page, in scenes:** a colleague's change while the checkout, last day or terms form is open, a lost reply to Clear, a screen left open overnight, odd prices, pickers with over 70 entries, and an expired invitation that has a loan.
- **Size:** 3,000 copies of one model on loan, 60 in line and 300 closures. No call took over 0.3 s.

### Bugs
**1. The reason for a move leaves out the year of a date in an earlier year.** This is minor, since the dates just before it have theirs.
- *Input:* On November 15, 2027, set December 17 as the last day, lend a camera until December 6, and renew it. On January 3, 2028, its borrower opens My loans.
- *Right answer:* "Renewed until the semester ends, on Fri, Dec 17, 2027." NOTES.md says that a date is shown with its year unless that's the present one.
- *What it did:* "Dec 6, 2027 → Dec 17, 2027. Renewed until the semester ends, on Fri, Dec 17." A closure in a reason is the same: a recall from March 2027, read in January 2028, says "The desk is closed on Mon, Mar 8 (Spring break)."

### For the owner to decide
Each of these follows the written rules, but could hurt someone. I saw each happen. Dates are in 2027, with the usual terms. In the first three, the last day is May 14, and the desk is closed from May 15 to August 22.
1. **Any checkout in the semester's last week is for the whole summer.** On May 10, the form suggests August 23, and May 14 is refused for being within the guaranteed period. Staff would have to shorten that period under Terms, or not lend.
2. **A snow day on the last day gives away the summer too.** A camera that was renewed to May 14 moves to August 23 when May 14 is closed. That's the day on which the renewed loans all fall due. The form does say where they'd move, but it can't be undone.
3. **A loan can still be due after the last day, and then be renewed.** One that was renewed to August 23 before the last day was set stays there. One that's due on August 23 renews on May 15 to September 20.
4. **A borrower can be charged for a recall that they were never mailed.** With the relay down, a recall on March 1 cut a loan from March 29 to March 8, and by March 11 it had a fee of $15. The server's log says that mail is stuck, but the desk screen doesn't. Staff can waive the fee if they find out.
5. **A second address gets round both the recall limit and being disabled.** With the college's domain listed, ann+2@ joined and shortened a loan, once when ann@ was at her limit and once when she was disabled. README.md mentions only the limit.
6. **Staff can cut their own fee by lowering the item's price.** Sam owed $50, and changed the price from $1,800 to $0.01. A colleague marked $0.01 as paid, and Sam put the price back. Unlike a closure, that leaves no reason on the loan.
7. **A snow day that's recorded afterward doesn't save a hold.** A student's hold ran from March 1 to March 4. On March 5, staff recorded that March 2 to 4 were closed. The camera stayed with the next in line, and the student had lost their place.
