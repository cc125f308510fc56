// Scenes in which several cameras are copies of one model, and so share a line.
import calls { Edit, Seen }
import tasks
import test_tabs { css }
import server/scenarios { Checkpoint, checkpoint, set_peer }
import ../share/days { date_of, march }
import ../share/equipment { ItemDetails }
import ../share/terms { Terms }
import ./borrowing
import ./catalog
import ./desk
import ./inventory
import ./main { play }
import ./policy
import ./recalls
import ./scene { Campus, Student, camera, closing, pass_days, recall, recalling, renewing, student }
import ./scene_mail { mail_after, mail_to, subjects }

with scenarios

// Ann, Bo and Cy borrow the copies. The four others have borrowed nothing.
data Fleet {
  campus: Campus,
  model_id: Text,
  copies: List<Text>,
  loans: List<Text> = [],
  alma: Student,
  bert: Student,
  cleo: Student,
  dirk: Student,
}

// Groups CAM-1 and so on as one model, and lends the first of them until those days of March.
fn Fleet.new(size: Int, lent_until: [Int]) -> Fleet {
  campus = Campus()
  var copies: List<Text> = [campus.camera]
  for number in 2..=size { copies.push(add_camera(campus, number)) }
  for id in copies { campus.sam.send(Server.inventory.group(id, "R6 body")) }

  var fleet = Fleet {
    campus,
    model_id: campus.sam.send(Server.catalog.list()).listings[0].id,
    copies,
    alma: student("alma"),
    bert: student("bert"),
    cleo: student("cleo"),
    dirk: student("dirk"),
  }

  for at, until in lent_until {
    fleet.loans.push(campus.lend(copies[at], [campus.ann, campus.bo, campus.cy][at], until))
  }

  fleet
}

fn add_camera(campus: Campus, number: Int) -> Text {
  campus.sam.send(Server.inventory.add(ItemDetails { ..camera, tag: "CAM-{number}" }))
}

fn Fleet.recall(self, who: Student) -> Text { recall(who.client, @model_id) }

fn Fleet.edit_copy(self, at: Int, details: ItemDetails) {
  was = @campus.sam.send(Server.inventory.item_file(@copies[at])).stock.details
  _ = @campus.sam.send(Server.inventory.update(@copies[at], Edit.of(was, details)))
}

// The day of March on which each open loan is due, in the order of their checkouts.
fn Fleet.dues(self) -> List<Int> { @campus.open_loans().map(it => it.due - march(0)) }

// Whose recall each of those counts as.
fn Fleet.recallers(self) -> List<Text> {
  @campus.sam.send(Server.desk.board()).loans.map(it => Text(it.recalled_by?.name else "nobody"))
}

fn Fleet.holds(self) -> List<Text> {
  @campus.sam.send(Server.desk.board()).pickups
    .map(it => "{it.held.item.tag} for {it.person.name} until {it.held.until - march(0)}")
}

fn Fleet.shelf(self) -> List<Text> {
  file = @campus.sam.send(Server.inventory.item_file(@copies[0]))
  file.copies.filter(it => it.status is :on_shelf).map(it => Text(it.details.tag))
}

// Lets days pass, and stops before the last one's first round. It gets there by a new time zone, at
// just after 11:00 UTC.
fn Fleet.pass_days_but_no_round(self, days: Int) {
  scenarios.move_clock(24h * (days - 1) + 2h)
  scenarios.wait(5s)
  _ = @campus.sam.send(Server.policy.set_time_zone(Edit.of("UTC", "Pacific/Kiritimati")))
}

// No student's screens or mail have another's name or id. access.tests looks for subtler leaks.
fn Fleet.expect_no_names(self, since: Checkpoint) {
  names = ["ann", "bo", "cy", "alma", "bert", "cleo", "dirk"]
  students = [@campus.ann, @campus.bo, @campus.cy, @alma, @bert, @cleo, @dirk]
  scenarios.wait(10s)
  for at, name in names {
    tab = students[at].client.open_tab("/loans")
    tab.visit("/equipment")
    text = tab.received_text() + mail_to(name, since).map(it => " {it.text()}").join("")
    words = text.bytes.map(byte => if byte is 'a'..='z' | 'A'..='Z' { byte } else { ' ' })
    expect names.filter(other => words.contains(" {other} ")) == [name]
    expect students.all(it => it.id == students[at].id or not text.contains(it.id))
  }
}

test "a model has one card, and can't be recalled while a copy is on the shelf" with test_tabs {
  play(() => {
    fleet = Fleet(2, [29])
    _ = add_camera(fleet.campus, 9)
    tab = fleet.alma.client.open_tab("/equipment?category=camera")
    expect tab.texts(css(".item-label")) == ["Canon R6 CAM-9", "R6 body 2 copies"]
    expect tab.texts(css(".counts")) == ["1 on the shelf, 1 out, 0 held"]
    expect tab.is_visible("Another is due Mon, Mar 29") and not tab.is_visible("Recall R6 body")
    tab.type("Search", each("body", "cam-2"))
    expect tab.texts(css(".item-name")) == ["R6 body"]

    expect fleet.recall(fleet.alma) fails e and e.message.contains("on the shelf")
    expect fleet.alma.client.send(recalling(fleet.copies[0], 8)) fails e and e.kind is :not_found
    expect fleet.dues() == [29]
  })
}

test "a model's card gives the most that one of its copies could cost" with test_tabs {
  play(() => {
    fleet = Fleet(1, [])
    dearer = ItemDetails { ..camera, tag: "CAM-2", price: 900, daily_fee: 8 }
    _ = fleet.campus.sam.send(Server.inventory.add_copy("R6 body", dearer))
    expect fleet.alma.client.open_tab("/equipment")
      .is_visible("If late, at most $8.00 a day, up to $1,800.00")
  })
}

test "each recall shortens the one loan that would be back soonest, and loses least"
    with test_tabs {
  play(() => {
    fleet = Fleet(3, [29, 22])
    pass_days(3)
    _ = fleet.campus.lend(fleet.copies[2], fleet.campus.cy, until: 12)
    expect fleet.recall(fleet.campus.ann) fails e and e.message == "You have this item yourself."

    tab = fleet.alma.client.open_tab("/equipment")
    expect tab.is_visible("0 on the shelf, 3 out, 0 held") and tab.is_visible("Due Fri, Mar 12")
    scenarios.wait(10s)
    since = checkpoint()
    tab.click("Recall R6 body")
    expect tab.has_text(
      css("dialog"),
      "That brings one copy's due date forward to Mon, Mar 8. You'd be first in line.",
    )
    tab.click("Recall it")
    expect fleet.dues() == [29, 8, 12]
    expect ["ann", "bo", "cy"].map(name => subjects(since, name).join(", "))
      == ["", "Canon R6 is now due Mon, Mar 8", ""]
    expect fleet.recall(fleet.alma) fails e and e.message == "You've already recalled this item."

    _ = fleet.recall(fleet.bert)
    expect fleet.dues() == [8, 8, 12]
    _ = fleet.recall(fleet.cleo)
    expect fleet.dues() == [8, 8, 11]

    last = fleet.dirk.client.open_tab("/equipment")
    last.click("Recall R6 body")
    expect last.has_text(css("dialog"), "your recall wouldn't shorten any loan.")
    expect last.has_text(css("dialog"), "so you'd be no. 4.")
    last.click("Recall it")
    expect last.is_visible("You're no. 4") and last.is_visible("4 in line")
    expect fleet.dues() == [8, 8, 11] and fleet.recallers() == ["bert", "alma", "cleo"]
    fleet.expect_no_names(since)
  })
}

test "a recalled loan covers whoever is in line, and keeps its date if another copy serves them" {
  play(() => {
    fleet = Fleet(3, [29, 29, 29])
    fleet.alma.client.send(Server.recalls.cancel(fleet.recall(fleet.alma)))
    _ = fleet.recall(fleet.alma)
    expect fleet.dues() == [8, 29, 29]
    renewal = renewing(fleet.loans[1], 29)
    expect "{date_of(fleet.campus.bo.client.send(renewal))}" == "2027-04-26"

    pass_days(1)
    fleet.campus.take_back(fleet.loans[2])
    expect fleet.holds() == ["CAM-3 for alma until 5"] and fleet.dues() == [8, 57]
    fleet.campus.take_back(fleet.loans[0])
    expect fleet.shelf() == ["CAM-1"]
  })
}

test "each hold has its own copy and last day, and a pickup is recalled if someone isn't covered"
    with test_tabs {
  play(() => {
    fleet = Fleet(2, [29, 29])
    campus = fleet.campus
    for who in [fleet.alma, fleet.bert, fleet.cleo] { _ = fleet.recall(who) }
    expect fleet.dues() == [8, 8]
    for loan_id in fleet.loans.reversed() {
      pass_days(1)
      campus.take_back(loan_id)
    }

    expect fleet.holds() == ["CAM-2 for alma until 5", "CAM-1 for bert until 8"]
    expect campus.sam.open_tab("/inventory/{campus.camera}").texts(css("ol.list .status"))
      == ["CAM-2 is held until Mar 5, 2027", "CAM-1 is held until Mar 8, 2027"]
    expect fleet.bert.client.open_tab("/loans").texts(css(".holds li"))
      == ["Canon R6 CAM-1 Ready! Pick it up by Mon, Mar 8 Cancel"]
    expect fleet.cleo.client.open_tab("/loans").texts(css(".holds li"))
      == ["R6 body 2 copies Held until Fri, Mar 5 No. 3 in line Cancel"]
    expect fleet.dirk.client.open_tab("/equipment").is_visible("0 on the shelf, 0 out, 2 held")

    expect campus.lend(fleet.copies[1], fleet.bert) fails e and e.message.contains("held for alma")
    _ = campus.lend(fleet.copies[0], fleet.bert, until: 31)
    expect fleet.dues() == [10] and fleet.recallers() == ["cleo"]

    pass_days(3)
    scenarios.wait(5s)
    expect fleet.holds() == ["CAM-2 for cleo until 9"]
  })
}

test "every screen gives a held copy's present tag, and its present last day" with test_tabs {
  play(() => {
    fleet = Fleet(2, [29, 29])
    (sam, alma) = (fleet.campus.sam, fleet.alma.client)
    for who in [fleet.alma, fleet.bert] { _ = fleet.recall(who) }
    pass_days(1)
    fleet.campus.take_back(fleet.loans[1])
    fleet.edit_copy(1, ItemDetails { ..camera, tag: "CAM-9" })
    sam.send(closing(5, 8))

    expect sam.open_tab("/desk").texts(css(".holds li"))
      == ["Canon R6 CAM-9 For alma (alma@example.com) until Tue, Mar 9 Hand over"]
    expect sam.open_tab("/inventory/{fleet.copies[0]}").texts(css("ol.list li")) == [
      "alma (alma@example.com) Recalled it on Mar 1, 2027 CAM-9 is held until Mar 9, 2027 Remove",
      "bert (bert@example.com) Recalled it on Mar 1, 2027 Remove",
    ]
    expect alma.open_tab("/loans").texts(css(".holds li"))
      == ["Canon R6 CAM-9 Ready! Pick it up by Tue, Mar 9 Cancel"]
    cards = [fleet.alma, fleet.bert].map(
      who => who.client.open_tab("/equipment?category=camera").texts(css(".listing footer"))
    )
    expect cards
      == [["Ready! Pick it up by Tue, Mar 9 2 in line"], ["Due Tue, Mar 9 2 in line You're no. 2"]]
  })
}

test "a pickup recalls another loan in its place, if that would be back sooner" {
  play(() => {
    fleet = Fleet(3, [29, 29, 29])
    for who in [fleet.alma, fleet.bert] { _ = fleet.recall(who) }
    fleet.pass_days_but_no_round(8)
    fleet.campus.take_back(fleet.loans[0])
    scenarios.wait(10s)

    // CAM-2 is overdue, so it no longer covers Bert.
    since = checkpoint()
    _ = fleet.campus.lend(fleet.copies[0], fleet.alma)
    expect fleet.dues() == [8, 12, 29] and fleet.recallers() == ["bert", "bert", "nobody"]
    expect subjects(since, "cy") == ["Canon R6 is now due Fri, Mar 12"]
    expect subjects(since, "alma") == ["You've borrowed Canon R6"]
  })
}

test "an overdue loan covers nobody, is recalled last, and leaves the others unable to renew"
    with test_tabs {
  play(() => {
    fleet = Fleet(3, [8, 29, 29])
    cy = fleet.campus.cy.client
    pass_days(9)
    _ = fleet.recall(fleet.alma)
    expect fleet.dues() == [8, 15, 29]
    pass_days(5)
    tab = cy.open_tab("/loans")
    expect tab.is_visible("Renew CAM-3")

    fleet.pass_days_but_no_round(1)
    tab.reload()
    why = "Others are waiting for a copy of this, so it can't be renewed for now."
    expect tab.is_visible(why) and not tab.is_visible("Renew CAM-3")
    expect cy.send(renewing(fleet.loans[2], 29)) fails e and e.message == why
    expect fleet.dues() == [8, 15, 29]

    _ = fleet.recall(fleet.bert)
    expect fleet.dues() == [8, 15, 19] and fleet.recallers() == ["nobody", "alma", "bert"]
    _ = fleet.recall(fleet.cleo)
    expect fleet.dues() == [8, 15, 19] and fleet.recallers() == ["cleo", "alma", "bert"]
  })
}

test "an item can't be moved into or out of a model that has a line" with test_tabs {
  play(() => {
    fleet = Fleet(2, [29, 29])
    (sam, drill) = (fleet.campus.sam, fleet.campus.drill)
    recall_id = fleet.recall(fleet.alma)
    tab = sam.open_tab("/inventory/{fleet.copies[1]}")
    tab.click("Ungroup CAM-2")
    expect tab.has_text(css("body"), "This item can't be moved while people are in line for it.")
    expect tab.is_visible("Waiting for a copy") and tab.is_visible("Copies of R6 body")
    expect sam.send(Server.inventory.group(drill, "R6 body")) fails e and e.kind is :invalid

    // An ungrouped item is a model of one.
    _ = fleet.campus.lend(drill, fleet.campus.cy)
    _ = recall(fleet.bert.client, drill)
    expect sam.send(Server.inventory.group(drill, "Drills")) fails e and e.kind is :invalid

    sam.send(Server.recalls.cancel(recall_id))
    sam.send(Server.inventory.ungroup(fleet.copies[1]))
  })
}

test "a model counts once toward the limit, until the loan that was shortened is due" {
  play(() => {
    fleet = Fleet(2, [29, 29])
    (campus, alma) = (fleet.campus, fleet.alma.client)
    _ = campus.sam.send(Server.policy.set_terms(Edit.of(Terms {}, Terms { recall_limit: 1 })))
    _ = campus.lend(campus.drill, campus.cy)
    for _ in 0..2 {
      alma.send(Server.recalls.cancel(fleet.recall(fleet.alma)))
      expect recall(alma, campus.drill) fails e and e.message.contains("only have 1 recall")
    }

    pass_days(7)
    expect recall(alma, campus.drill) fails e and e.message.contains("only have 1 recall")
    pass_days(1)
    _ = recall(alma, campus.drill)
  })
}

test "a recall is refused if it would now shorten a loan, and its student was told it wouldn't" {
  play(() => {
    fleet = Fleet(2, [29, 29])
    fleet.alma.client.send(Server.recalls.cancel(fleet.recall(fleet.alma)))
    offer = copy fleet.cleo.client.send(Server.catalog.list()).listings[0].offer
    _ = fleet.recall(fleet.bert)
    expect fleet.cleo.client.send(Server.recalls.place(Seen.of(offer))) fails e
      and e.code == "changed_elsewhere"
    expect fleet.dues() == [8, 29]
  })
}

test "two recalls at the same time shorten two loans, and two returns then make two holds" {
  play(() => {
    fleet = Fleet(3, [29, 29, 29])
    replies = simulate(only: [], () => tasks.map_index(2, i => {
      [fleet.alma, fleet.bert][i].client.post_call(recalling(fleet.model_id, 8))
    }))

    expect replies.all(reply => reply.status() == 200) and fleet.dues() == [8, 8, 29]
    _ = tasks.map_index(2, i => fleet.campus.sam.post_call(Server.desk.take_back(fleet.loans[i])))
    pickups = fleet.campus.sam.send(Server.desk.board()).pickups
    expect pickups.map(it => Text(it.held.item.tag)).sorted() == ["CAM-1", "CAM-2"]
  })
}

// ## Adding, retiring and restoring copies

fn Fleet.retire(self, at: Int) {
  line = @campus.sam.send(Server.inventory.item_file(@copies[at])).line
  @campus.sam.send(Server.inventory.retire(@copies[at], Seen.of(line)))
}

fn Fleet.restore(self, at: Int) { @campus.sam.send(Server.inventory.restore(@copies[at])) }

fn place_of(who: Student) -> Int? {
  who.client.send(Server.borrowing.mine()).recalls.first()?.place.number
}

test "a new copy is held for the line, and is freed if its person takes one from the shelf"
    with test_tabs {
  play(() => {
    fleet = Fleet(2, [29, 29])
    campus = fleet.campus
    for who in [fleet.alma, fleet.bert] { _ = fleet.recall(who) }
    pass_days(1)
    campus.take_back(fleet.loans[0])
    _ = campus.lend(fleet.copies[0], fleet.alma, until: 30)
    expect fleet.dues() == [8, 30] and fleet.recallers() == ["bert", "nobody"]

    tab = campus.sam.open_tab("/inventory/{campus.camera}")
    tab.click("Add a copy")
    expect tab.value("Name") == "Canon R6" and tab.value("Tag") == ""
    tab.type("Tag", "CAM-3")
    tab.click("Add")
    expect tab.is_visible("Set it aside for bert (bert@example.com), who recalled it.")
    expect fleet.holds() == ["CAM-3 for bert until 5"]

    campus.take_back(fleet.loans[1])
    expect fleet.shelf() == ["CAM-2"]
    _ = campus.lend(fleet.copies[1], fleet.bert)
    expect place_of(fleet.bert) is none and fleet.shelf() == ["CAM-3"]
  })
}

test "retiring a held copy keeps its person's place, and only the last copy ends the line" {
  play(() => {
    fleet = Fleet(2, [29, 29])
    _ = fleet.recall(fleet.alma)
    expect fleet.dues() == [8, 29]
    pass_days(1)
    fleet.campus.take_back(fleet.loans[0])
    scenarios.wait(10s)

    var since = checkpoint()
    fleet.retire(0)
    expect subjects(since, "alma") == ["Canon R6 (CAM-1) is no longer held for you"]
    expect subjects(since, "bo") == ["Canon R6 is now due Mon, Mar 8"]
    expect place_of(fleet.alma) == 1 and fleet.holds().is_empty()
    expect fleet.dues() == [8] and fleet.recallers() == ["alma"]

    since = checkpoint()
    fleet.retire(1)
    expect subjects(since, "alma") == ["Your recall of R6 body has ended"]
    expect place_of(fleet.alma) is none and fleet.dues() == [8]
  })
}

test "someone whose held copy is retired gets one from the shelf, if there is one" {
  play(() => {
    fleet = Fleet(2, [29, 29])
    _ = fleet.recall(fleet.alma)
    for loan_id in fleet.loans { fleet.campus.take_back(loan_id) }
    pass_days(1)
    fleet.retire(0)
    expect fleet.holds() == ["CAM-2 for alma until 5"] and fleet.shelf().is_empty()
  })
}

test "a restored copy is held for the line, and a letter about its retirement is then dropped" {
  play(() => {
    fleet = Fleet(2, [29, 29])
    _ = fleet.recall(fleet.alma)
    set_peer("smtp", :down)
    fleet.campus.take_back(fleet.loans[0])
    fleet.retire(0)
    pass_days(1)
    fleet.restore(0)
    expect fleet.holds() == ["CAM-1 for alma until 5"]

    since = checkpoint()
    set_peer("smtp", :ok)
    scenarios.wait(20m)
    expect subjects(since, "alma") == ["Canon R6 is ready for you"]
  })
}

test "a retired copy's loan is only recalled once it's restored" {
  play(() => {
    fleet = Fleet(2, [29, 29])
    fleet.retire(0)
    expect fleet.recall(fleet.campus.ann) fails e and e.message == "You have this item yourself."
    for who in [fleet.alma, fleet.bert] { _ = fleet.recall(who) }
    expect fleet.dues() == [29, 8]
    fleet.restore(0)
    expect fleet.dues() == [8, 8] and fleet.recallers() == ["bert", "alma"]
  })
}

test "retiring is refused if a held copy's tag has changed since it was seen, but not its price" {
  play(() => {
    fleet = Fleet(2, [29, 29])
    sam = fleet.campus.sam
    _ = fleet.recall(fleet.alma)
    fleet.campus.take_back(fleet.loans[0])
    seen = Seen.of(sam.send(Server.inventory.item_file(fleet.copies[1])).line)
    tag = each("CAM-1", "CAM-9")
    fleet.edit_copy(0, ItemDetails { ..camera, tag, price: 900 })
    expect (sam.send(Server.inventory.retire(fleet.copies[1], seen)) fails _) == (tag == "CAM-9")
  })
}

test "retiring or restoring a copy a second time recalls nothing" {
  play(() => {
    fleet = Fleet(3, [29, 29, 29])
    fleet.retire(2)
    _ = fleet.recall(fleet.alma)
    fleet.pass_days_but_no_round(8)
    fleet.retire(2)
    fleet.restore(1)
    expect fleet.dues() == [8, 29, 29]
  })
}

// ## Lines that a late copy leaves uncovered

test "when a recalled copy is late, another is recalled without anyone asking" {
  play(() => {
    fleet = Fleet(2, [29, 75])
    _ = fleet.recall(fleet.alma)

    // A scene starts just after 09:00, so this is ten to midnight on the 8th.
    scenarios.move_clock(24h * 7 + 14h + 50m)
    scenarios.wait(10s)
    expect fleet.dues() == [8, 75]

    since = checkpoint()
    scenarios.wait(20m)
    expect fleet.dues() == [8, 12] and fleet.recallers() == ["alma", "alma"]
    expect fleet.campus.open_loans()[1].moves.map(it => it.cause) == [:recalled(:notice(3))]
    scenarios.wait(1h)
    expect subjects(since, "bo") == ["Canon R6 is now due Fri, Mar 12"]

    pass_days(1)
    fleet.campus.take_back(fleet.loans[0])
    expect fleet.holds() == ["CAM-1 for alma until 15"] and fleet.dues() == [12]
  })
}

test "a round's recall is mailed to its borrower once, even if it moves no date" with test_tabs {
  play(() => {
    fleet = Fleet(2, [8, 10])
    _ = fleet.recall(fleet.alma)
    expect fleet.dues_after(7) == [8, 10] and fleet.recallers() == ["alma", "nobody"]

    expect mail_after(1, "bo") == ["Someone is waiting for Canon R6"]
    expect fleet.dues() == [8, 10] and fleet.recallers() == ["alma", "alma"]
    expect fleet.campus.open_loans().all(it => it.moves.is_empty())
    expect fleet.campus.bo.client.open_tab("/loans").texts(css(".loan footer p"))
      == ["Someone recalled this on Mar 9. No other recall can shorten it."]
    expect mail_after(1, "bo").is_empty()
  })
}

fn Fleet.dues_after(self, days: Int) -> List<Int> {
  pass_days(days)
  scenarios.wait(5s)
  @dues()
}

test "as many more are recalled as the line needs, each for whoever isn't covered" with test_tabs {
  play(() => {
    fleet = Fleet(5, [29, 29, 29])
    for at, who in [fleet.cleo, fleet.dirk] { _ = fleet.campus.lend(fleet.copies[3 + at], who) }
    for who in [fleet.alma, fleet.bert] { _ = fleet.recall(who) }
    since = checkpoint()
    expect fleet.dues_after(7) == [8, 8, 29, 29, 29]
    expect fleet.dues_after(1) == [8, 8, 12, 12, 29]
    expect fleet.recallers() == ["alma", "bert", "alma", "bert", "nobody"]
    expect fleet.dues_after(3) == [8, 8, 12, 12, 29]

    // The 13th is a Saturday.
    expect fleet.dues_after(1) == [8, 8, 12, 12, 16] and fleet.recallers()[4] == "alma"
    expect fleet.dues_after(10) == [8, 8, 12, 12, 16]
    fleet.expect_no_names(since)
  })
}

test "a lapsed hold is passed on first, which may leave nothing to recall" {
  play(() => {
    fleet = Fleet(3, [29, 29, 29])
    for who in [fleet.alma, fleet.bert] { _ = fleet.recall(who) }
    pass_days(2)
    fleet.campus.take_back(fleet.loans[0])
    expect fleet.holds() == ["CAM-1 for alma until 8"]
    expect fleet.dues_after(6) == [8, 29] and fleet.recallers() == ["bert", "nobody"]
    expect fleet.holds() == ["CAM-1 for bert until 12"]
  })
}

test "an overdue loan isn't recalled unless someone asks" {
  play(() => {
    fleet = Fleet(3, [8, 29, 29])
    pass_days(9)
    _ = fleet.recall(fleet.alma)
    expect fleet.dues() == [8, 15, 29]
    expect fleet.dues_after(6) == [8, 15, 19]
    expect fleet.dues_after(6) == [8, 15, 19] and fleet.recallers() == ["nobody", "alma", "alma"]
  })
}

test "a line that a new time zone leaves uncovered waits no longer, even across a restart" {
  play(() => {
    fleet = Fleet(3, [29, 29, 29])
    _ = fleet.recall(fleet.alma)
    fleet.pass_days_but_no_round(8)
    expect fleet.dues() == [8, 29, 29]
    if each(false, true) {
      scenarios.kill()
      scenarios.start([])
    }

    scenarios.wait(15m)
    expect fleet.dues() == [8, 12, 29]
  })
}

// ## The catalog's card

test "a student's card says that their copy is ready, and until when" with test_tabs {
  play(() => {
    fleet = Fleet(3, [29, 29, 29])
    campus = fleet.campus
    drill_loan = campus.lend(campus.drill, fleet.dirk)
    _ = recall(fleet.alma.client, campus.drill)
    for who in [fleet.alma, fleet.bert, fleet.cleo] { _ = fleet.recall(who) }
    for loan_id in [fleet.loans[0], drill_loan] { campus.take_back(loan_id) }
    pass_days(1)
    campus.take_back(fleet.loans[1])

    // Each has the drill's card, and then the cameras'.
    cards = [fleet.alma, fleet.bert, fleet.cleo].map(
      who => who.client.open_tab("/equipment").texts(css(".listing footer"))
    )
    expect cards[0]
      == ["Ready! Pick it up by Thu, Mar 4 1 in line", "Ready! Pick it up by Thu, Mar 4 3 in line"]
    expect cards[1]
      == ["Held until Thu, Mar 4 1 in line Recall", "Ready! Pick it up by Fri, Mar 5 3 in line"]
    expect cards[2][1] == "Due Mon, Mar 8 3 in line You're no. 3"
  })
}
