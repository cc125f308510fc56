import tasks
import test_tabs { BrowserTab, css }
import server/scenarios { anonymous, becomes_true, kill, start }
import ../share/days { date_of, march }
import ./main { play }
import ./people
import ./scene { Campus, Student, column, pass_days, recall }
import ./scene_accounts { id_of }

with scenarios

test "a checkout needs a due date that's open, and that leaves the guaranteed period" {
  play(() => {
    campus = Campus()
    for (until, refusal) in [
      (-3, "A borrower is guaranteed the item until Mon, Mar 8."),
      (5, "A borrower is guaranteed the item until Mon, Mar 8."),
      (13, "The desk is closed on Saturdays. It next opens on Mon, Mar 15."),
      (2_900_000, "Choose a day within the next two years."),
    ] {
      expect campus.lend(campus.camera, campus.ann, until) fails e and e.message == refusal
    }

    _ = campus.lend(campus.camera, campus.ann, until: 8)
    expect campus.open_loans().map(it => it.due) == [march(8)]
  })
}

test "nothing is lent to someone whose account is disabled" {
  play(() => {
    campus = Campus()
    _ = campus.sam.send(Server.people.set_disabled(campus.ann.id, true))
    expect campus.lend(campus.camera, campus.ann) fails e
      and e.message == "That person has no active account."
  })
}

test "of three checkouts of one item at the same time, one succeeds" {
  play(() => {
    campus = Campus()
    people_ids = [campus.ann.id, campus.bo.id, campus.cy.id]
    replies = simulate(only: [], () => tasks.map_index(3, i => {
      campus.sam.post_call(Server.desk.check_out(campus.camera, people_ids[i], date_of(march(29))))
    }))

    expect replies.count(reply => reply.contains("That item is already checked out.")) == 2
    expect campus.open_loans().size == 1
  })
}

test "a checkout is made once, even if it's sent again after the server is killed" {
  play(() => {
    campus = Campus()
    retrying = campus.sam.with_header("idempotency-key", "first-checkout")
    checkout = Server.desk.check_out(campus.camera, campus.ann.id, date_of(march(29)))
    receipt = retrying.send(checkout)
    kill()
    start([])
    expect retrying.send(checkout) == receipt and campus.open_loans().size == 1
  })
}

test "a return from an old screen doesn't end the next person's checkout" {
  play(() => {
    campus = Campus()
    first = campus.lend(campus.drill, campus.ann, until: 8)
    pass_days(9)
    expect campus.sam.send(Server.desk.take_back(first)).fee == 5
    second = campus.lend(campus.drill, campus.bo)
    expect campus.take_back(first) fails e and e.message == "That return has already been recorded."
    expect campus.open_loans().map(it => it.id) == [second]
  })
}

test "a student can't lend to themselves, or record their own return" {
  play(() => {
    campus = Campus()
    (ann, loan_id) = (campus.ann.client, campus.lend(campus.camera, campus.ann))
    checkout = Server.desk.check_out(campus.drill, campus.ann.id, date_of(march(29)))
    expect ann.send(checkout) fails e and e.kind is :forbidden
    expect ann.send(Server.desk.take_back(loan_id)) fails e and e.kind is :forbidden
  })
}

// ## Through the page

fn fill_in_checkout(tab: BrowserTab) {
  tab.click("Check out")
  tab.type("Equipment", "cam-1")
  tab.click("Canon R6 (CAM-1)")
  tab.type("Lend to", "ann@")
  tab.click("ann (ann@example.com)")
}

test "staff check an item out, and take it back" with test_tabs {
  play(() => {
    tab = Campus().sam.open_tab("/desk")
    fill_in_checkout(tab)
    expect tab.value("Due back") == "2027-03-29"
    expect tab.is_visible("No recall can make it due before Mon, Mar 8.")
    tab.type("Due back", "2027-03-21")
    tab.click("Record checkout")
    expect tab.is_visible("The desk is closed on Sundays. It next opens on Mon, Mar 22.")
    tab.type("Due back", "2027-03-22")
    tab.click("Record checkout")
    expect column(tab, 2) == ["ann ann@example.com"] and column(tab, 3) == ["Mon, Mar 22"]

    tab.click("Return CAM-1")
    tab.click("Record return")
    expect tab.is_visible("Returned, with nothing to pay.")
    expect tab.is_visible("Nothing is checked out.")
  })
}

test "a checkout whose reply is lost still ends well" with test_tabs {
  play(() => {
    tab = Campus().sam.open_tab("/desk")
    fill_in_checkout(tab)
    tab.set_network(:lost_reply(1))
    tab.click("Record checkout")
    expect becomes_true(30s, () => tab.is_visible("Checked out until Mon, Mar 29."))
    expect column(tab, 2) == ["ann ann@example.com"]
  })
}

test "the desk lists what's out, soonest due first, with its fee" with test_tabs {
  play(() => {
    campus = Campus()
    _ = campus.lend(campus.camera, campus.ann, until: 11)
    _ = campus.lend(campus.drill, campus.bo, until: 8)
    pass_days(9)
    tab = campus.sam.open_tab("/desk")
    expect tab.texts(css(".stats dd")) == ["2", "0", "1", "0"]

    pass_days(1)
    tab.reload()
    expect tab.texts(css(".stats dd")) == ["2", "1", "1", "0"]
    expect column(tab, 2) == ["bo bo@example.com", "ann ann@example.com"]
      and column(tab, 4) == ["3 days late", "Due today"]
    expect column(tab, 5) == ["$7.50", "–"]
    tab.click("Return KIT-1")
    tab.click("Record return")
    expect tab.is_visible("Returned. bo (bo@example.com) owes $7.50.")
  })
}

test "staff set a recalled item aside, and hand it over" with test_tabs {
  play(() => {
    campus = Campus()
    _ = campus.lend(campus.camera, campus.ann)
    for student in [campus.bo, campus.cy] { _ = recall(student.client, campus.camera) }
    tab = campus.sam.open_tab("/desk")
    expect column(tab, 4) == ["Recalled"]
    tab.click("Return CAM-1")
    tab.click("Record return")
    expect tab.is_visible("Set it aside for bo (bo@example.com), who recalled it.")
    expect tab.is_visible("For bo (bo@example.com) until Thu, Mar 4")
    expect tab.texts(css(".stats dd")) == ["0", "0", "0", "1"]

    tab.click("Hand over CAM-1")
    tab.click("Record checkout")
    expect tab.is_visible("Checked out. Others are waiting, so it's due Mon, Mar 8.")
    expect column(tab, 2) == ["bo bo@example.com"] and not tab.is_visible("Held for pickup")
  })
}

test "staff can tell which of two people with the same name has an item" with test_tabs {
  play(() => {
    campus = Campus()
    campus.sam.send(Server.people.invite("ann", "other@example.com", :student))
    namesake = Student { client: anonymous(), id: id_of(campus.sam, "other") }
    _ = campus.lend(campus.camera, campus.ann, until: 8)
    _ = campus.lend(campus.drill, namesake, until: 9)
    tab = campus.sam.open_tab("/desk")
    expect column(tab, 2) == ["ann ann@example.com", "ann other@example.com"]
  })
}
