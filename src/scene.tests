// What most scenes start from: a desk that Sam runs, with two items and three students. Days are
// numbered from March 1, so 32 is April 1.
import calls { Edit, Seen }
import test_tabs { BrowserTab, css }
import server/scenarios { TestClient, move_clock }
import ../share/days { Day, date_of, march }
import ../share/equipment { ItemDetails }
import ./borrowing
import ./catalog
import ./desk
import ./inventory
import ./recalls { Offer }
import ./scene_accounts { invited }
import ./schedule
import ./summaries { LoanSummary }

pub const camera = ItemDetails { name: "Canon R6", tag: "CAM-1", price: 1800, daily_fee: 5 }

pub const drill = ItemDetails {
  name: "Drill kit",
  tag: "KIT-1",
  category: :tools,
  price: 24,
  daily_fee: 2.5,
}

pub data Student { client: TestClient, id: Text }

pub data Campus {
  sam: TestClient,
  sam_id: Text,
  ann: Student,
  bo: Student,
  cy: Student,
  camera: Text,
  drill: Text,
}

pub fn student(name: Str) -> Student {
  (client, id) = invited(name)
  Student { client, id }
}

pub fn Campus.new() -> Campus {
  (sam, sam_id) = invited("sam", :staff)
  Campus {
    sam,
    sam_id,
    ann: student("ann"),
    bo: student("bo"),
    cy: student("cy"),
    camera: sam.send(Server.inventory.add(camera)),
    drill: sam.send(Server.inventory.add(drill)),
  }
}

// Lends an item until that day of March, and returns the loan's id.
pub fn Campus.lend(self, item_id: Str, to: Student, until: Int = 29) -> Text {
  @sam.send(Server.desk.check_out(item_id, to.id, date_of(march(until)))).loan_id
}

pub fn Campus.take_back(self, loan_id: Str) { _ = @sam.send(Server.desk.take_back(loan_id)) }

pub fn Campus.open_loans(self) -> List<LoanSummary> {
  @sam.send(Server.desk.board()).loans.map(row => copy row.loan)
}

pub fn pass_days(count: Int) { move_clock(24h * count) }

// Reads one column of the table on the screen. The first is number 1.
pub fn column(tab: BrowserTab, number: Int) -> List<Text> {
  tab.texts(css("tbody td:nth-child({number})"))
}

// ## What students do
// A helper whose name ends in "ing" only makes the call, for a client to send.

// `due` is the date that the student was told.
pub fn recalling(model_id: Str, due: Int?) -> calls.ExportCall<Text> {
  Server.recalls.place(Seen.of(Offer { model_id, due: due.map(day => march(day)), shortens: true }))
}

// Recalls a model as the catalog offers it, and returns the recall's id.
pub fn recall(client: TestClient, model_id: Str) -> Text {
  listings = client.send(Server.catalog.list()).listings
  listing = listings.first_where(it => it.id == model_id) else panic("it isn't listed")
  client.send(Server.recalls.place(Seen.of(listing.offer)))
}

// `due` is the date that the borrower saw.
pub fn renewing(loan_id: Str, due: Int) -> calls.ExportCall<Day> {
  Server.borrowing.renew(loan_id, Seen.of(march(due)))
}

pub fn first_loan(borrower: Student) -> LoanSummary {
  copy borrower.client.send(Server.borrowing.mine()).loans[0]
}

// Renews their first loan as its card would, and returns the new due date.
pub fn renew(borrower: Student) -> Day {
  loan = first_loan(borrower)
  borrower.client.send(renewing(loan.id, loan.due - march(0)))
}

// ## What staff do to the calendar

pub fn closing(first: Int, last: Int) -> calls.ExportCall<()> {
  Server.schedule.add_closure("Spring break", date_of(march(first)), date_of(march(last)))
}

pub fn last_day_seen_by(client: TestClient) -> Day? {
  client.send(Server.schedule.current()).last_day
}

pub fn set_last_day(client: TestClient, day: Int?) {
  was = last_day_seen_by(client).map(date_of)
  _ = client.send(Server.schedule.set_last_day(Edit.of(was, day.map(it => date_of(march(it))))))
}
