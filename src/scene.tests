// What most scenes start from: a desk that Sam runs, with two items and three students.
import calls { Seen }
import test_tabs { BrowserTab, css }
import server/scenarios { TestClient, move_clock }
import ../share/days { date_of, march }
import ./catalog
import ./desk
import ./inventory { camera, drill }
import ./people { invited }
import ./recalls
import ./summaries { LoanSummary }

pub data Student { client: TestClient, id: Text }

pub data Campus {
  sam: TestClient,
  sam_id: Text,
  ann: Student,
  bo: Student,
  cy: Student,
  camera: Text,
  drill: Text,
}

pub fn student(name: Str) -> Student {
  (client, id) = invited(name)
  Student { client, id }
}

pub fn Campus.new() -> Campus {
  (sam, sam_id) = invited("sam", :staff)
  Campus {
    sam,
    sam_id,
    ann: student("ann"),
    bo: student("bo"),
    cy: student("cy"),
    camera: sam.send(Server.inventory.add(camera)),
    drill: sam.send(Server.inventory.add(drill)),
  }
}

// Lends an item until that day of March, and returns the loan's id.
pub fn Campus.lend(self, item_id: Str, to: Student, until: Int = 29) -> Text {
  @sam.send(Server.desk.check_out(item_id, to.id, date_of(march(until)))).loan_id
}

pub fn Campus.take_back(self, loan_id: Str) { _ = @sam.send(Server.desk.take_back(loan_id)) }

pub fn Campus.open_loans(self) -> List<LoanSummary> {
  @sam.send(Server.desk.board()).loans.map(row => copy row.loan)
}

// Recalls a model as the catalog offers it, and returns the recall's id.
pub fn recall(client: TestClient, model_id: Str) -> Text {
  listings = client.send(Server.catalog.list()).listings
  listing = listings.first_where(it => it.id == model_id) else panic("it isn't listed")
  client.send(Server.recalls.place(Seen.of(listing.offer)))
}

pub fn pass_days(count: Int) { move_clock(24h * count) }

// Reads one column of the table on the screen. The first is number 1.
pub fn column(tab: BrowserTab, number: Int) -> List<Text> {
  tab.texts(css("tbody td:nth-child({number})"))
}
