# Equipment Desk

A college desk lends cameras and tool kits for weeks at a time. A student can recall something that's out, which brings its due date forward as far as the guaranteed period and the notice allow, and it's held for them when it comes back. Borrowers see their due dates, why any moved, and their late fees. Staff list items, keep the calendar, record checkouts and returns, and settle fees. NOTES.md has the rules, and any open questions.

    ADMIN_EMAIL=you@example.com ADMIN_PASSWORD=a-long-password stet run --watch

Open http://127.0.0.1:8081, sign in as that admin, set the desk's time zone under Terms, and list the college's mail domains under People. Mail is printed until you set a relay. Admins give out roles under People, and can demote or disable each other. It needs Node 22.15 or later.

To group identical items as copies of one model, open each under Inventory and give it the model's name. They then share one card and one line. Only as many loans are recalled as the line needs, and whichever copy comes back first is held. If a recalled copy is late, another is recalled within a quarter of an hour. That screen also shows the line and who each copy is held for, and adds or ungroups a copy.

Students join by themselves, with an address at one of those domains, and staff can invite anyone else. Until a domain is listed, anyone may join. The app goes by address, so two college addresses count as two people, each with their own recalls. That includes ann@ and ann+2@, if the college delivers both.

When you disable or demote an admin who can sign in, every invitation to be staff or an admin that hasn't been accepted becomes a student's, whoever sent it. People then lists those addresses until you dismiss the list or reload, and you can give the roles back. **Accounts that have been accepted keep their roles,** even if the removed admin made them, so look through the staff and admins for any that you don't know.

Set the semester's last day under Calendar. Until it has passed, no renewal goes past it, and the checkout form suggests it. If the desk is closed that day, both use the open day before. Staff can still lend until later, and a closure can still put a loan off past it.

Staff can record a closure up to 14 days after it began, as for a snow day. That puts off the loans that were due then, but holds that have lapsed stay lapsed.

To check a change, run `stet prove --thorough` and `stet test --thorough --scripts`. If a saved type has changed, run `stet accept` too.

## What's proved
A model's line is *covered* when each person in it who has no hold can be matched to a different recalled copy that's out, and is neither overdue nor retired.

These hold for every change that the server saves (src/rules.stet).

**Recalls and holds**
- Only a loan's first recall brings its due date forward, and it leaves the full notice. That's so even for a loan that's recalled at checkout.
- A loan is only recalled for someone in its model's line, and only if the line isn't covered without it.
- A student only places or cancels their own recalls. A hold that has lapsed may be ended by any change. A change that nobody is signed in for, such as the server's own round, may name someone for a loan that it recalls, unless that's overdue.
- A held copy is only lent to the person that it's held for.
- If one change records a copy's return and lends it again while anyone in its line has no hold, it goes to the first of them. No screen does both at once. That an ordinary return is held for that person is only tested.
- An existing item isn't moved into or out of a model that has a line.

**Renewals and the semester's last day**
- A due date is only put off by its own borrower's renewal, or because the desk is closed that day.
- A renewal adds the agreed length, and runs on to an open day. If that would pass a last day that's today or later, it ends on that day, or on the open day before it if the desk is closed.
- Until the last day has passed, no renewal takes a loan past it. A checkout or a closure still can.
- A loan is never renewed if it's overdue, returned or recalled, has no renewals left, is of a retired item, or has a line that isn't covered.
- Setting, changing or clearing the last day moves no due date.

**Closed days**
- A due date is only ever set to an open day. Closing a day that's still to come leaves nothing due on it, and moves loans just to the next open day.
- A new closure begins at most 14 days ago, and lasts at most 120 days. Nothing that's out or has an unsettled fee is left due in it.
- An overdue or returned loan is only put off by adding a closure that includes its due date. One that came back on time, or whose fee is settled, never moves.
- A change to the open weekdays or the closures never raises a fee, changes a settled one, or brings a due date forward.

**Records and fees**
- A checkout begins with a borrower, and with that day's terms, price and daily fee, and keeps them. A retired item isn't checked out.
- Each move of a due date adds one entry to its loan's history, and no entry is rewritten. It has the day, both dates, and whether a recall, a renewal or a closed day caused it, and the last day if that cut a renewal short. Putting an entry into words is only tested.
- A return is dated the day that it's recorded, and that day never changes.
- A fee is settled only once, only for a late return, and only by staff other than its borrower. It's the daily fee for each day late, up to the item's price at checkout or at settling, whichever is lower. Any of the staff can lower a price, even while they owe a fee for that item.
- Only staff change the items, the calendar, the terms or the last day, or record a checkout or a return. Only an admin changes the mail domains.

These hold for single functions:
- A first recall gives the earliest open day that leaves both the guaranteed period and the notice, unless the item is due by then anyway. A second changes nothing (src/loan.stet).
- Of the loans that haven't been recalled, a recall chooses the one that would then be due soonest, and an overdue one only if there's no other (src/loan.stet). Finding all of a model's loans, breaking ties and choosing among overdue ones are only tested.
- After a round, no line is left uncovered while one of its copies that isn't retired has a loan that's neither recalled nor overdue (src/rounds.stet). That a round comes every quarter of an hour, and passes lapsed holds on first, is only tested.
- A late fee is nothing for an item that's on time, and is never over the price (src/loan.stet).
- The server's reply for My loans has all of that person's loans and nobody else's, each with its saved due date and history, and the fee that has built up or was settled (src/borrowing.stet). Whether a card offers a renewal, the reason that it gives if not, and staff's lists are only tested.
- The due date that the server suggests for a checkout is an open day, and leaves the guaranteed period (src/desk.stet). That it keeps to the semester's last day where it can is only tested.
- A checkout saves the item, the borrower and the first due date that staff asked for (src/desk.stet).

The server's replies and refusals to a student are the same whoever else holds or recalled each item, and whatever those people are called (src/privacy.stet). That covers the catalog, their own loans and recalls, the calendar with its due dates and last day, the terms, and placing a recall, canceling one and renewing. That a student is refused staff's lists, which do name people, is only tested.

### Where the proofs stop
- They take as given who is calling and their role, today's date and each day's weekday, and they trust Stet's store.
- They don't say that a valid request is accepted. Apart from a checkout, they don't say that what's saved is what was asked for. So it's only tested that the last day or the closure that staff enter is the one that's saved, or that a fee they waive isn't marked as paid.
- They look up a copy's hold and its open loan in the same way as the code that they check, so only tests would notice a mistake there.
- They don't say that a recall shortens anything. It's only tested that joining, a checkout, retiring or restoring recalls one more loan for a line that isn't covered, and that any recall has the earliest date and is in the right person's name.
- They say nothing of a hold's last day, of who gets the next hold, or of which model a recall is for. A mistake could cut a hold short, end it on a closed day, give it out of turn or move someone to another line, and only tests would notice.
- They count notice from the day of the recall, and don't say that the borrower was told.
- They're about the changes that this release makes, and not about what an earlier one saved.
- The proofs of privacy say nothing of timing, mail, joining, signing in or a call that panics. They don't stop a job or a change by staff from copying a name to where students can read it. Each new call that a student can make needs a proof of its own.

## What's checked on every change
No loan is due before its guaranteed period ends, no item is out twice, no copy is on the shelf while anyone in its line has no hold, a model that has a line has a copy that's recalled or held, a held copy is held for one person and is neither out nor retired, each recall has its recaller, only staff set someone else's name, and while domains are listed, a new account is either invited or at one of them. A change that broke one of these wouldn't be saved.

## What's only tested
- **That the server as a whole never tells a student who holds or recalled an item.** Tests play a scene with two different people, through a recall, a round's recall, a hold, a lapsed hold, a pickup or a retired copy, and compare all that others are sent. Another looks for names in the mail. Staff could still give a name away by typing it in a description, or as the reason for a closure.
- **That valid requests are accepted,** along with the order of the line, how long a hold lasts, who may recall what, what a closure's form says would move, the date that the checkout form suggests, and the fees screen's lists. src/model.tests compares those, and each due date and fee, with a plain model of two items and three students, while the terms, prices, calendar and last day change.
- **How copies share a line.** src/line_model.tests compares which loan is recalled, what a student is told first, each hold, what a waiting student's card says, renewals and the mail with a plain model of three or more copies and six students. src/line.tests has worked cases.
- **That mail is true and isn't lost.** The same model plays a term while the relay is down or refusing. Each person then has to be sent their due dates and holds, and nothing that's out of date. One who is disabled has to be sent just their due dates.
- **That a removed admin's invitations give no role.** src/people_model.tests compares everyone's role, and what the admin is told, with a plain model while people are invited, accept, and are promoted, demoted and disabled.
- That a last day is from today to two years ahead, that setting it mails nobody, and that a loan can be renewed again once it has passed. src/semester.tests has worked cases.
- That an address at another domain is told the domains and gets no code, and which entries count as domains.
- That a desk which was saved before there was a last day still opens (src/old_desk/), and that a recall from before models keeps its item and its hold.
- Working out today's date, accounts and reminders.
- All that the page shows, and what happens with stale screens, races, lost replies and crashes.

## Finding your way
Start at src/loan.stet, and then read state.stet, stock.stet, line.stet, rules.stet and access.stet. The files that src/routes.stet lists export what the screens in site/src/ call, and share/ has what both sides use.

The page uses Stet's look, data_table, dialog, toasts, tabs, menus, tooltips, combobox, avatar and icons. The catalog is cards, the calendar is a grid of days and a model's copies are a plain list of links, so none is a data_table. The time zone is a plain select, since it's set once from a fixed list. The invitations that lost their roles are listed in an alert, since a toast would cover the menus that give those back. There are no shortcuts, since each job is a click or two from the first screen.

## Putting it online
Stet's pages are experimental, and `stet doc KNOWN.pages` lists their known bugs.

For a hosting service, run `stet release --verify --target x86_64-linux-gnu` and then `stet deploy docker`, which adds a Dockerfile and out/backup. Ship everything in out/, and give it these settings. `stet doc DEPLOY BACKUPS` has the rest.
- HOST=0.0.0.0 serves other machines, and PORT is 8080 by default. HOSTS lists the names that people call it by, separated by commas, such as notes.example.com or a router's nas.lan or nas.fritz.box. The server refuses any other, apart from an address or a local name such as localhost.
- STET_BEHIND_PROXY=https says that a proxy in front of it handles TLS. With no proxy, as on a local network, set it to `none`. Passwords and cookies then travel unencrypted.
- DATA is the folder that it saves in, which has to be on a disk that lasts. After the first start, set DATA_THERE=1, so that it won't start empty if that disk is missing. Back it up with `out/backup --from FOLDER --to NEW_FOLDER`, and never with cp. Do that before an upgrade too, since a release from before the semester's last day can't open what this one saves.
- ADMIN_EMAIL and ADMIN_PASSWORD add an admin. Use an address that's yours, since its mail can reset the password. If no admin can sign in, a new address adds another. Once mail domains are listed, it has to be at one of them.
- SMTP is the mail relay's HOST:PORT, and SMTP_LOGIN is user:password@HOST if it needs a login. MAIL_FROM is the sender's address, and SITE_URL is where a mail's links lead.
