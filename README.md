# Equipment Desk

This is a web app for a college desk that lends cameras and tool kits for weeks at a time. A student who needs something that's out can *recall* it. That brings its due date forward, but always leaves its borrower a guaranteed period and a few days of notice. When the item comes back, the desk sets it aside for that student.

Borrowers see their due dates, why any moved, and their late fees, but never who has an item or who recalled one. Staff list the items, keep the calendar, record checkouts and returns, and settle fees. Admins also give out roles. SPEC.md is the owner's brief, and NOTES.md has the detailed rules.

## Try a recall
You need Stet, and Node 22.15 or later. In a fresh copy of this project, start the server:

    ADMIN_EMAIL=admin@example.com ADMIN_PASSWORD=a-long-password stet run --watch

Wait until it prints "Open http://127.0.0.1:8081", and open that address. The server prints its mail in the terminal until you give it a mail relay, so you don't need real addresses. Between the steps below, choose **Sign out** in the account menu.

1. **Ann joins.** Click **Create an account**, enter `ann@example.com`, the name `Ann` and the password `a-long-password`, and click **Join**. Copy the code from the terminal, where it follows "Your code to join", and click **Join** again.
2. **The desk lends her a camera.** Sign in as `admin@example.com`, with the same password. Under **Inventory**, click **Add an item**, enter the name `Canon R6`, the tag `CAM-1` and the price `1800`, and click **Add**. Under **Desk**, click **Check out**, and choose the camera and Ann. Keep the suggested date, which is four weeks away, and click **Record checkout**.
3. **Bo recalls it.** Create an account for `bo@example.com`, as you did for Ann. Under **Equipment**, click **Recall** on the camera's card. The page tells him what its due date would become. Click **Recall it**, and the terminal shows a letter to Ann.
4. **Ann sees why her date moved.** Sign in as Ann. **My loans** now has the camera due in one week, which is when her guaranteed period ends. If either date would fall on a weekend, it's the Monday after, since the desk is closed then.

If you do this on Monday, March 1, her card says this, and doesn't mention Bo:

    Mar 29 → Mar 8. Recalled, leaving the whole guaranteed period.

## Words that the rest of this page uses
- A *loan*, or *checkout*, is one item that's lent to one person.
- The *terms* say how long a usual loan lasts, how much of it is guaranteed, how much notice a recall gives, how long there is to pick something up, and how many renewals and recalls are allowed.
- A *model* is a group of identical items, which are its *copies*. An item that isn't grouped is a model of one.
- A model's *line* is the people who have recalled it, oldest first.
- A *hold* is a copy that's set aside for someone in line. It *lapses* if they don't pick it up in time.
- A line is *covered* when each person in it who has no hold can be matched to a different recalled copy that's out, and is neither overdue nor retired. Loans are only recalled for a line that isn't covered.
- A *round* is the work that the server does by itself every quarter of an hour. It passes on lapsed holds, recalls more loans for any line that isn't covered, and sends reminders.
- A *closure* is one or more days on which the desk is shut, besides the weekdays on which it never opens.
- The semester's *last day* is a date that renewals can't go past.
- A *retired* item is one that the desk no longer lends.
- A *change* is all that one request or one round saves. It's saved whole or not at all.

## Setting up a real desk
Set the desk's time zone under Terms. Set its open weekdays, its closures and the semester's last day under Calendar.

List the college's mail domains under People. Students then join by themselves with an address at one of those, and staff can invite any other address. Until a domain is listed, anyone may join. Admins give out roles on the same screen, and can demote or disable each other.

To group identical items as one model, open each under Inventory and give it the model's name. They then share one card in the catalog, and one line. That screen also shows the line and who each copy is held for, and adds or ungroups a copy.

## Known limits
**The end of the semester**
- The last day only limits renewals. Staff can still lend until later, and a closure can still put a loan off past it.
- If the desk closes for the summer after the last day, a checkout in the semester's last week lasts until the desk reopens, since any earlier date is within the guaranteed period. Staff have to shorten that period under Terms, or not lend.
- If the last day itself is then closed, as for snow, all that was due on it is put off until the desk reopens, and that can't be undone.
- A loan that was already due after the last day stays so when that day is set, and can be renewed again once it has passed.
- Closed days count toward a fee, so missing the last day can cost a whole summer's fees. Staff can only collect or waive all of it.

**Recalls and holds**
- A borrower can be charged for missing a recalled date that they were never mailed, since notice runs even while the relay is down. Only the server's log says that mail is stuck, and staff can waive the fee if they find out.
- A closure that's recorded afterward puts off the loans that were due then, but doesn't bring back a hold that has lapsed, or that student's place in line.
- A return that's recorded by mistake can't be taken back. If the copy is then held for someone, they're told that it's ready, and it can't be lent again to the person who still has it.

**Accounts**
- The app goes by address, so a second college address counts as another person, and gets round both the limit on recalls and being disabled. That includes ann@ and ann+2@, if the college delivers both.
- A mistyped invitation can't be corrected or withdrawn once it has a loan. Whoever gets that mail can sign in and see the loan, and its letters go there too.
- Removing an admin only takes the roles from invitations that are still waiting. **Accounts that have been accepted keep their roles,** even if that admin made them, so look through the staff and admins for any that you don't know.

**What staff are trusted with**
- Staff can cut their own fee by lowering the item's price until a colleague has settled it, and that leaves no reason on the loan.
- Staff can lend to themselves and record their own return, so they need never have a fee for a colleague to settle.
- Staff can give a name away to students by typing it in a description, or as the reason for a closure.

## What's proved
Stet's prover shows that each statement here is true for every input, within the bounds under "Where the proofs stop".

These hold for every change that the server saves (src/rules.stet).

**Recalls and holds**
- Only a loan's first recall brings its due date forward, and it leaves the full notice. That's so even for a loan that's recalled at checkout.
- A loan is only recalled for someone in its model's line, and only if the line isn't covered without it.
- A student only places or cancels their own recalls. A hold that has lapsed may be ended by any change. A change that nobody is signed in for, such as a round, may name someone for a loan that it recalls, unless that's overdue.
- A held copy is only lent to the person that it's held for.
- If one change records a copy's return and lends it again while anyone in its line has no hold, it goes to the first of them. No screen does both at once. That an ordinary return is held for that person is only tested.
- An existing item isn't moved into or out of a model that has a line.

**Renewals and the semester's last day**
- A due date is only put off by its own borrower's renewal, or because the desk is closed that day.
- A renewal adds the agreed length, and runs on to an open day. If that would pass a last day that's today or later, it ends on that day, or on the open day before it if the desk is closed.
- Until the last day has passed, no renewal takes a loan past it. A checkout or a closure still can.
- A loan is never renewed if it's overdue, returned or recalled, has no renewals left, is of a retired item, or has a line that isn't covered.
- Setting, changing or clearing the last day moves no due date.

**Closed days**
- A due date is only ever set to an open day. Closing a day that's still to come leaves nothing due on it, and moves loans just to the next open day.
- A new closure begins at most 14 days ago, and lasts at most 120 days. Nothing that's out or has an unsettled fee is left due in it.
- An overdue or returned loan is only put off by adding a closure that includes its due date. One that came back on time, or whose fee is settled, never moves.
- A change to the open weekdays or the closures never raises a fee, changes a settled one, or brings a due date forward.

**Records and fees**
- A checkout begins with a borrower, and with that day's terms, price and daily fee, and keeps them. A retired item isn't checked out.
- Each move of a due date adds one entry to its loan's history, and no entry is rewritten. It has the day, both dates, and whether a recall, a renewal or a closed day caused it, and the last day if that cut a renewal short. Putting an entry into words is only tested.
- A return is dated the day that it's recorded, and that day never changes.
- A fee is settled only once, only for a late return, and only by staff other than its borrower. It's the daily fee for each day late, up to the item's price at checkout or at settling, whichever is lower.
- Only staff change the items, the calendar, the terms or the last day, or record a checkout or a return. Only an admin changes the mail domains.

These hold for single functions.
- A first recall gives the earliest open day that leaves both the guaranteed period and the notice, unless the item is due by then anyway. A second changes nothing (src/loan.stet).
- Of the loans that haven't been recalled, a recall chooses the one that would then be due soonest, and an overdue one only if there's no other (src/loan.stet). Finding all of a model's loans, breaking ties and choosing among overdue ones are only tested.
- After a round, no line is left uncovered while one of its copies that isn't retired has a loan that's neither recalled nor overdue (src/rounds.stet). That a round comes every quarter of an hour, and passes lapsed holds on first, is only tested.
- A late fee is nothing for an item that's on time, and is never over the price (src/loan.stet).
- The server's reply for My loans has all of that person's loans and nobody else's, each with its saved due date and history, and the fee that has built up or was settled (src/borrowing.stet). Whether a card offers a renewal, the reason that it gives if not, and staff's lists are only tested.
- The due date that the server suggests for a checkout is an open day, and leaves the guaranteed period (src/desk.stet). That it keeps to the semester's last day where it can is only tested.
- A checkout saves the item, the borrower and the first due date that staff asked for (src/desk.stet).

The server's replies and refusals to a student are the same whoever else holds or recalled each item, and whatever those people are called (src/privacy.stet). That covers the catalog, their own loans and recalls, the calendar with its due dates and last day, the terms, and placing a recall, canceling one and renewing. That a student is refused staff's lists, which do name people, is only tested.

### Where the proofs stop
- They take as given who is calling and their role, today's date and each day's weekday, and they trust Stet's store.
- They don't say that a valid request is accepted. Apart from a checkout, they don't say that what's saved is what was asked for. So it's only tested that the last day or the closure that staff enter is the one that's saved, or that a fee they waive isn't marked as paid.
- They look up a copy's hold and its open loan in the same way as the code that they check, so only tests would notice a mistake there.
- They don't say that a recall shortens anything. It's only tested that joining, a checkout, retiring or restoring recalls one more loan for a line that isn't covered, and that any recall has the earliest date and is in the right person's name.
- They say nothing of a hold's last day, of who gets the next hold, or of which model a recall is for. A mistake could cut a hold short, end it on a closed day, give it out of turn or move someone to another line, and only tests would notice.
- They count notice from the day of the recall, and don't say that the borrower was told.
- They're about the changes that this release makes, and not about what an earlier one saved.
- The proofs of privacy say nothing of timing, mail, joining, signing in or a call that panics. They don't stop a job or a change by staff from copying a name to where students can read it. Each new call that a student can make needs a proof of its own.

## What's checked on every change
These aren't proved, but the server checks them as it runs, and wouldn't save a change that broke one.
- No loan is due before its guaranteed period ends, and no item is out twice.
- No copy is on the shelf while anyone in its line has no hold, and a model that has a line has a copy that's recalled or held.
- A held copy is held for one person, and is neither out nor retired.
- Each recall has its recaller, and only staff set someone else's name.
- While mail domains are listed, a new account is either invited or at one of them.

## What's only tested
Most tests are *scenes*, which run the real page and server with a simulated browser, network and clock. Some compare the server with a *plain model*, which is a slow and simple version of the rules that shares no logic with it.

- **The server as a whole never tells a student who holds or recalled an item.** Tests play a scene with two different people, through a recall, a round's recall, a hold, a lapsed hold, a pickup or a retired copy, and compare all that others are sent. Another looks for names in the mail.
- **Valid requests are accepted.** src/model.tests checks that against a plain model of two items and three students, while the terms, prices, calendar and last day change. It also compares each due date and fee, the order of the line, how long a hold lasts, who may recall what, what a closure's form says would move, the date that the checkout form suggests, and the fees screen's lists.
- **Copies share a line as NOTES.md says.** src/line_model.tests compares which loan is recalled, what a student is told first, each hold, what a waiting student's card says, renewals and the mail with a plain model of three or more copies and six students. src/line.tests has worked cases.
- **Mail is true and isn't lost.** Both of those play a term while the relay is down, and the first also while it's refusing. Each person then has to be sent their due dates and holds, and nothing that's out of date. One who is disabled has to be sent just their due dates.
- **A removed admin's invitations give no role.** src/people_model.tests compares everyone's role, and what the admin is told, with a plain model while people are invited, accept, and are promoted, demoted and disabled.
- A last day is from today to two years ahead, setting it mails nobody, and a loan can be renewed again once it has passed. src/semester.tests has worked cases.
- An address at another domain is told the domains and gets no code, and only a well-formed domain can be listed.
- A desk that was saved before there was a last day still opens (src/old_desk/), letters that an earlier release left waiting are still sent (src/waiting_letters/), and a recall from before models keeps its item and its hold.
- Today's date, accounts and reminders are only tested.
- So is all that the page shows, and what happens with stale screens, races, lost replies and crashes. src/readme.tests follows the example above.

## Finding your way
Start at src/loan.stet, and then read state.stet, stock.stet, line.stet, rules.stet and access.stet. The files that src/routes.stet lists export what the screens in site/src/ call, and share/ has what both sides use. privacy.stet and the two files whose names end in _proofs are only for the prover. AGENTS.md has advice on making a change.

To check a change, run `stet prove --thorough` and `stet test --thorough --scripts`. If a saved type has changed, run `stet accept` too.

The page uses Stet's look, data_table, dialog, toasts, tabs, menus, tooltips, combobox, avatar and icons. The catalog is cards, the calendar is a grid of days and a model's copies are a plain list of links, so none is a data_table. The time zone is a plain select, since it's set once from a fixed list. The invitations that lost their roles are listed in an alert, since a toast would cover the menus that give those back. There are no shortcuts, since each job is a click or two from the first screen.

## Putting it online
Stet's pages are experimental, and `stet doc KNOWN.pages` lists their known bugs.

For a hosting service, run `stet release --verify --target x86_64-linux-gnu` and then `stet deploy docker`, which adds a Dockerfile and out/backup. Ship everything in out/, and give it these settings. `stet doc DEPLOY BACKUPS` has the rest.
- HOST=0.0.0.0 serves other machines, and PORT is 8080 by default. HOSTS lists the names that people call it by, separated by commas, such as notes.example.com or a router's nas.lan or nas.fritz.box. The server refuses any other, apart from an address or a local name such as localhost.
- STET_BEHIND_PROXY=https says that a proxy in front of it handles TLS. With no proxy, as on a local network, set it to `none`. Passwords and cookies then travel unencrypted.
- DATA is the folder that it saves in, which has to be on a disk that lasts. After the first start, set DATA_THERE=1, so that it won't start empty if that disk is missing. Back it up with `out/backup --from FOLDER --to NEW_FOLDER`, and never with cp. Do that before an upgrade too, since a release from before the semester's last day can't open what this one saves.
- ADMIN_EMAIL and ADMIN_PASSWORD add an admin. Use an address that's yours, since its mail can reset the password. If no admin can sign in, a new address adds another. Once mail domains are listed, it has to be at one of them.
- SMTP is the mail relay's HOST:PORT, and SMTP_LOGIN is user:password@HOST if it needs a login. MAIL_FROM is the sender's address, and SITE_URL is where a mail's links lead.
