import calls { Seen }
import tasks
import test_tabs { css }
import server/scenarios
import ../share/days { date_of, march }
import ../share/equipment { ItemDetails }
import ../share/money { Money, dollars }
import ./desk
import ./fees
import ./inventory
import ./main { play }
import ./scene { Campus, Student, camera, closing, first_loan, pass_days, recall, student }
import ./scene_mail { subjects }

with scenarios

fn opening_only(weekdays: OpenWeekdays) -> calls.ExportCall<OpenWeekdays> {
  Server.schedule.set_weekdays(Edit.of(Calendar {}.open_weekdays, weekdays))
}

const spring_break = Closure { name: "Spring break", first: march(15), last: march(19) }

fn due_days(campus: Campus) -> List<Day> { campus.open_loans().map(it => it.due) }

test "a closure puts off what's due in it, and removing it doesn't take that back" {
  play(() => {
    campus = Campus()
    _ = campus.lend(campus.camera, campus.ann, until: each(15, 19))
    _ = campus.lend(campus.drill, campus.bo, until: 12)
    campus.sam.send(closing(15, 19))
    expect due_days(campus) == [march(22), march(12)]
    campus.sam.send(Server.schedule.remove_closure(spring_break))
    expect due_days(campus) == [march(22), march(12)]
  })
}

test "a second recall doesn't take back the days that a closure gave" {
  play(() => {
    campus = Campus()
    _ = campus.lend(campus.camera, campus.ann)
    pass_days(11)
    _ = recall(campus.bo.client, campus.camera)
    campus.sam.send(closing(15, 19))
    campus.sam.send(Server.schedule.remove_closure(spring_break))
    _ = recall(campus.cy.client, campus.camera)
    expect campus.open_loans()[0].moves.map(it => it.due) == [march(15), march(22)]
  })
}

test "new weekdays move what's still to come, but not what's overdue" {
  play(() => {
    campus = Campus()
    _ = campus.lend(campus.camera, campus.ann, until: 8)
    _ = campus.lend(campus.drill, campus.bo, until: 9)
    pass_days(8)
    _ = campus.sam.send(opening_only([:saturday]))
    expect due_days(campus) == [march(8), march(13)]
  })
}

test "a closure gives more time to pick up a held item" {
  play(() => {
    campus = Campus()
    loan_id = campus.lend(campus.camera, campus.ann)
    _ = recall(campus.bo.client, campus.camera)
    campus.take_back(loan_id)
    campus.sam.send(closing(2, 5))
    expect campus.sam.send(Server.desk.board()).pickups[0].held.until == march(8)
  })
}

test "a checkout that races with a closure isn't left due in it" {
  play(() => {
    campus = Campus()
    checkout = Server.desk.check_out(campus.camera, campus.ann.id, date_of(march(16)))
    _ = simulate(only: [], () => tasks.map_index(2, i => {
      if i == 0 { campus.sam.post_call(checkout) } else { campus.sam.post_call(closing(15, 19)) }
    }))

    expect due_days(campus).all(day => day == march(22))
  })
}

test "a closure that makes no sense is refused, with the reason" {
  play(() => {
    sam = Campus().sam
    expect sam.send(closing(-14, 3)) fails e
      and e.message == "A closure can't begin more than 14 days ago."
    expect sam.send(closing(9, 8)) fails e and e.message.contains("can't be before the first")
    expect sam.send(closing(9, 900)) fails e and e.message.contains("within the next two years")
  })
}

test "a closure of more than 120 days is refused, and moves nothing" {
  play(() => {
    campus = Campus()
    _ = campus.lend(campus.camera, campus.ann, until: 15)

    // The first ends on March 19, 2028, and the second is from May 3 to August 31.
    for (first, last) in [(15, 19 + 366), (64, 184)] {
      expect campus.sam.send(closing(first, last)) fails e and e.message.contains("120 days")
    }

    expect due_days(campus) == [march(15)]
    expect campus.sam.send(Server.schedule.current()).calendar.closures.is_empty()
    campus.sam.send(closing(64, 183))
  })
}

test "a student can't change the calendar" {
  play(() => {
    ann = Campus().ann.client
    expect ann.send(closing(15, 19)) fails e and e.kind is :forbidden
    expect ann.send(opening_only([:sunday])) fails e and e.kind is :forbidden
    expect ann.send(Server.schedule.remove_closure(spring_break)) fails e and e.kind is :forbidden
  })
}

// ## Closures that are recorded afterward

// The first three loans were due on the 9th, and Di's on the 8th. Bo's and Cy's came back on the
// 10th, and Cy has paid. It's now the 11th.
fn after_snow() -> (Campus, List<Student>) {
  campus = Campus()
  students: List<Student> = [campus.ann, campus.bo, campus.cy, student("di")]
  loan_ids = List.filled_by(4, at => {
    item_id = campus.sam.send(Server.inventory.add(ItemDetails { ..camera, tag: "C-{at}" }))
    campus.lend(item_id, students[at], until: [9, 9, 9, 8][at])
  })

  pass_days(9)
  for loan_id in loan_ids[1..3] { campus.take_back(loan_id) }
  campus.sam.send(Server.fees.settle(loan_ids[2], Seen.of(Money.units(500)), :paid))
  pass_days(1)
  scenarios.wait(10s)
  (campus, students)
}

fn dues_and_fees(students: [Student]) -> List<(Day, Text)> {
  students.map(first_loan).map(it => (it.due, dollars(it.fee)))
}

test "a snow day puts off what was due then and isn't settled, and removing it changes nothing"
    with test_tabs {
  play(() => {
    (campus, students) = after_snow()
    expect first_loan(campus.ann).fee == 10
    since = scenarios.checkpoint()
    tab = campus.sam.open_tab("/calendar")
    tab.click("Add a closure")
    tab.type("Reason", "Snow")
    tab.type("First day", "2027-03-09")
    expect tab.is_visible("2 loans would move to Wed, Mar 10.")
    tab.click("Close the desk")

    wanted: List<(Day, Text)> = [
      (march(10), "$5.00"), (march(10), "$0.00"), (march(9), "$5.00"), (march(8), "$15.00"),
    ]
    expect dues_and_fees(students) == wanted and first_loan(campus.cy).outcome is some(:paid)
    reason = "The calendar changed. The desk is closed on Tue, Mar 9 (Snow)."
    expect students.map(it => first_loan(it).moves.map(move => move.reason(march(1))).join(" "))
      == [reason, reason, "", ""]
    expect ["ann", "bo", "cy", "di"].map(name => subjects(since, name).join(" "))
      == ["Canon R6 is now due Wed, Mar 10", "", "", ""]

    tab.click("Remove Snow")
    tab.click("Remove closure")
    expect tab.is_visible("None are planned.") and dues_and_fees(students) == wanted
  })
}

test "a fee that's paid just as its snow day is recorded is either paid or put off, and not both" {
  play(() => {
    campus = Campus()
    loan_id = campus.lend(campus.camera, campus.ann, until: 8)
    pass_days(9)
    campus.take_back(loan_id)
    paying = Server.fees.settle(loan_id, Seen.of(Money.units(1000)), :paid)
    _ = simulate(only: [], () => tasks.map_index(2, i => {
      if i == 0 { campus.sam.post_call(paying) } else { campus.sam.post_call(closing(8, 8)) }
    }))

    is_paid = first_loan(campus.ann).outcome is not none
    expect dues_and_fees([campus.ann])
      == [if is_paid { (march(8), "$10.00") } else { (march(9), "$5.00") }]
  })
}

test "staff may record a snow day that cuts their own fee" {
  play(() => {
    campus = Campus()
    sam = Student { client: campus.sam, id: campus.sam_id }
    _ = campus.lend(campus.camera, sam, until: 8)
    pass_days(9)
    campus.sam.send(closing(8, 8))
    expect dues_and_fees([sam]) == [(march(9), "$5.00")]
  })
}

test "a closure may begin 14 days ago, and no earlier" {
  play(() => {
    sam = Campus().sam
    pass_days(21)
    expect sam.send(closing(7, 8)) fails e and e.message.contains("more than 14 days ago")
    sam.send(closing(8, 8))
  })
}

// ## Through the page

test "staff close a weekday and a break, and the borrower sees why their date moved"
    with test_tabs {
  play(() => {
    campus = Campus()
    _ = campus.lend(campus.camera, campus.ann, until: 12)
    tab = campus.sam.open_tab("/calendar")
    tab.click("Friday")
    tab.click("Save open days")
    tab.click("Add a closure")
    tab.type("Reason", "Stocktaking")
    tab.type("First day", "2027-03-15")
    tab.click("Close the desk")
    expect tab.texts(css(".closed b")).join(" ") == "5 6 7 12 13 14 15 19 20 21 26 27 28"
    tab.click("Remove Stocktaking")
    tab.click("Remove closure")
    expect tab.is_visible("None are planned.")

    expect campus.ann.client.open_tab("/loans").texts(css(".moves p")) == [
      "Mar 12 → Mar 15. The calendar changed. The desk is closed on Fridays.",
      "Mar 15 → Mar 16. The calendar changed. The desk is closed on Mon, Mar 15 (Stocktaking).",
    ]
  })
}

test "the form for a closure says what would move, and canceling it moves nothing" with test_tabs {
  play(() => {
    campus = Campus()
    lens = campus.sam.send(Server.inventory.add(ItemDetails { ..camera, tag: "LENS" }))
    for (item_id, due) in [(campus.camera, 15), (campus.drill, 17), (lens, 22)] {
      _ = campus.lend(item_id, campus.ann, until: due)
    }

    tab = campus.sam.open_tab("/calendar")
    tab.click("Add a closure")
    tab.type("Reason", "Spring break")
    tab.type("First day", "2027-03-23")
    expect tab.is_visible("No loans would move.")
    tab.type("First day", "2027-03-15")
    expect tab.is_visible("1 loan would move to Tue, Mar 16.")
    tab.type("Last day (optional)", "2028-03-19")
    expect tab.has_text(css("dialog"), "at most 120 days") and tab.is_disabled("Close the desk")
    tab.type("Last day (optional)", "2027-03-19")
    expect tab.is_visible("2 loans would move to Mon, Mar 22.")

    tab.click("Cancel")
    expect due_days(campus) == [march(15), march(17), march(22)]
  })
}

test "the form follows a colleague's checkout, and waits to hear what new dates would move"
    with test_tabs {
  play(() => {
    campus = Campus()
    tab = campus.sam.open_tab("/calendar")
    tab.click("Add a closure")
    tab.type("Reason", "Stocktaking")
    tab.type("First day", "2027-03-15")
    _ = campus.lend(campus.camera, campus.ann, until: 15)
    expect scenarios.becomes_true(15s, () => tab.is_visible("1 loan would move to Tue, Mar 16."))

    tab.set_network(:offline)
    tab.type("First day", "2027-03-16")
    expect tab.is_disabled("Close the desk") and not tab.has_text(css("dialog"), "would move")
  })
}

test "staff can't close every day of the week" with test_tabs {
  play(() => {
    tab = Campus().sam.open_tab("/calendar")
    for day in ["Monday", "Tuesday", "Wednesday", "Thursday", "Friday"] { tab.click(day) }
    tab.click("Save open days")
    expect tab.has_text(css("form"), "Choose at least one day.")
  })
}

test "a student's calendar has only their own due dates, and nothing to edit" with test_tabs {
  play(() => {
    campus = Campus()
    _ = campus.lend(campus.camera, campus.ann, until: 33)
    _ = campus.lend(campus.drill, campus.bo, until: 33)
    for (client, count) in [(campus.ann.client, "1 due"), (campus.sam, "2 due")] {
      tab = client.open_tab("/calendar")
      tab.click("Next month")
      expect tab.is_visible("April 2027") and tab.is_visible("Add a closure") == (count == "2 due")

      // April 2 is a Friday, so it's the fifth cell after the seven headings.
      expect tab.texts(css(".month > :nth-child(12) > *")) == ["2", count]
    }
  })
}

test "in the middle of a closure, a student is told when the desk opens again" with test_tabs {
  play(() => {
    campus = Campus()
    _ = campus.sam.send(opening_only([:thursday, :tuesday]))
    for (first, last) in [(30, 30), (15, 19), (2, 4)] { campus.sam.send(closing(first, last)) }
    pass_days(15)
    tab = campus.ann.client.open_tab("/calendar")
    expect tab.is_visible("The desk is closed today, and opens on Tue, Mar 23.")
    expect tab.is_visible("Tuesday and Thursday")
    expect tab.texts(css(".closure small")) == ["Mon, Mar 15 to Fri, Mar 19", "Tue, Mar 30"]
  })
}

test "the due date that a checkout suggests is an open day" {
  play(() => {
    sam = Campus().sam
    sam.send(closing(29, 30))
    expect sam.send(Server.desk.choices()).usual_due == march(31)
  })
}

test "a closure that's entered in parts adds up, and its dates in next year say so" with test_tabs {
  play(() => {
    campus = Campus()
    _ = campus.lend(campus.camera, campus.ann, until: 16)
    for (first, last) in [(15, 134), (135, 254), (255, 374), (375, 19 + 366)] {
      campus.sam.send(closing(first, last))
    }

    expect campus.sam.open_tab("/calendar").texts(css(".closure small")) == [
      "Mon, Mar 15 to Mon, Jul 12",
      "Tue, Jul 13 to Tue, Nov 9",
      "Wed, Nov 10 to Wed, Mar 8, 2028",
      "Thu, Mar 9, 2028 to Sun, Mar 19, 2028",
    ]
    expect campus.ann.client.open_tab("/loans").texts(css(".due strong")) == ["Mon, Mar 20, 2028"]
  })
}
