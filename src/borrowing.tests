import calls { Edit }
import test_tabs { css }
import server/scenarios { becomes_true }
import ../share/days { march }
import ../share/terms { Terms }
import ./inventory { Waiter }
import ./main { play }
import ./policy
import ./recalls
import ./scene { Campus, closing, column, pass_days, recall, renewing, set_last_day }

with scenarios, test_tabs

test "a student starts at their own loans, and staff at the desk" {
  play(() => {
    campus = Campus()
    _ = campus.lend(campus.camera, campus.bo)
    tab = campus.ann.client.open_tab("/")
    expect tab.is_visible("You have nothing checked out.")
    expect tab.texts(css(".stats dd")) == ["0", "–", "$0.00"]
    expect campus.sam.open_tab("/").address() == "/desk"
  })
}

test "a borrower sees their date move, and why, but not who moved it" {
  play(() => {
    campus = Campus()
    _ = campus.lend(campus.camera, campus.ann)
    pass_days(9)
    tab = campus.ann.client.open_tab("/loans")
    expect tab.texts(css(".due > *")) == ["Mon, Mar 29", "Due in 19 days"]
    expect tab.is_visible("A recall would give you at least 3 days of notice.")

    _ = recall(campus.bo.client, campus.camera)
    expect becomes_true(15s, () => tab.texts(css(".due > *")) == ["Mon, Mar 15", "Due in 5 days"])
    expect tab.texts(css(".moves p"))
      == ["Mar 29 → Mar 15. Recalled, with 3 days of notice. The desk is closed on Saturdays."]
    expect not tab.received_text().contains(campus.bo.id)
  })
}

test "a late fee builds up to the item's price, and stops when the item is back" {
  play(() => {
    campus = Campus()
    camera_loan = campus.lend(campus.camera, campus.ann, until: 10)
    _ = campus.lend(campus.drill, campus.ann, until: 8)
    pass_days(10)
    tab = campus.ann.client.open_tab("/loans")
    expect tab.texts(css(".stats dd")) == ["2", "Mon, Mar 8", "$12.50"]
    expect tab.texts(css(".fee p")) == [
      "$7.50 in late fees. It grows by $2.50 a day, and stops at $24.00.",
      "$5.00 in late fees. It grows by $5.00 a day, and stops at $1,800.00.",
    ]

    campus.take_back(camera_loan)
    tab.reload()
    expect tab.attribute(css(".meter div"), "style") == "width: 31%;"
    pass_days(10)
    tab.reload()
    expect tab.texts(css(".stats dd")) == ["1", "Mon, Mar 8", "$29.00"]
    expect tab.texts(css(".fee p"))
      == ["$24.00 in late fees. That's the item's price, so it won't grow any more."]
    expect column(tab, 3) == ["Mar 11, 2027"] and column(tab, 4) == ["$5.00"]
  })
}

test "a student follows their recall until it's ready, and can give it up" {
  play(() => {
    campus = Campus()
    loan_id = campus.lend(campus.camera, campus.ann)
    for student in [campus.bo, campus.cy] { _ = recall(student.client, campus.camera) }
    campus.take_back(loan_id)
    (bo, cy) = (campus.bo.client.open_tab("/loans"), campus.cy.client.open_tab("/loans"))
    expect bo.is_visible("Ready! Pick it up by Thu, Mar 4") and cy.is_visible("No. 2 in line")

    bo.click("Cancel your recall of CAM-1")
    bo.click("Cancel recall")
    expect not bo.is_visible("Your recalls")
    expect becomes_true(15s, () => cy.is_visible("Ready! Pick it up by Thu, Mar 4"))
  })
}

test "a borrower can still see why a date moved after the item is back" {
  play(() => {
    campus = Campus()
    loan_id = campus.lend(campus.camera, campus.ann)
    _ = recall(campus.bo.client, campus.camera)
    campus.take_back(loan_id)
    tab = campus.ann.client.open_tab("/loans")
    tab.click("Why CAM-1's date moved")
    expect tab.texts(css(".moves p"))
      == ["Mar 29 → Mar 8. Recalled, leaving the whole guaranteed period."]
  })
}

test "the timeline has a cell for each day, from the checkout to the first due date" {
  play(() => {
    campus = Campus()
    _ = campus.lend(campus.camera, campus.ann)
    pass_days(9)
    _ = recall(campus.bo.client, campus.camera)
    pass_days(7)
    tab = campus.ann.client.open_tab("/loans")

    // It's guaranteed from the 1st to the 8th, and was recalled to the 15th. Today is the 17th.
    periods: [Str] = ["guaranteed", "lent", "late", "recalled"]
    expect periods.map(name => tab.count(css(".strip .period-{name}"))) == [8, 7, 2, 12]
    expect tab.count(css(".strip .shut")) == 4
    expect tab.attribute(css(".strip .today"), "data-tip") == "Wed, Mar 17: Late"
  })
}

test "a borrower is told their guarantee, and no screen calls them late on their due day" {
  play(() => {
    campus = Campus()
    _ = campus.lend(campus.camera, campus.ann, until: 10)
    tab = campus.ann.client.open_tab("/loans")
    expect tab.has_text(css(".loan"), "It's yours until at least Mon, Mar 8.")

    pass_days(9)
    tab.reload()
    expect tab.texts(css(".due > *")) == ["Wed, Mar 10", "Due today"]
    expect campus.bo.client.open_tab("/equipment").is_visible("Due Wed, Mar 10")
    expect campus.sam.open_tab("/fees?group=growing").is_visible("Nothing is overdue.")
  })
}

// ## Renewals

test "a borrower renews once, to a day when the desk is open" {
  play(() => {
    campus = Campus()
    loan_id = campus.lend(campus.camera, campus.ann, until: 8)
    campus.sam.send(closing(36, 37))
    tab = campus.ann.client.open_tab("/loans")
    tab.click("Renew CAM-1")
    expect tab.is_visible("Renewed until Wed, Apr 7.") and not tab.is_visible("Renew CAM-1")
    expect campus.ann.client.send(renewing(loan_id, 38)) fails e
      and e.message == "It has no renewals left."
  })
}

test "a renewal can't undo a recall, wipe out a fee, or touch someone else's loan" {
  play(() => {
    campus = Campus()
    (ann, bo) = (campus.ann.client, campus.bo.client)
    recalled = campus.lend(campus.camera, campus.ann)
    late = campus.lend(campus.drill, campus.ann, until: 8)
    expect bo.send(renewing(late, 8)) fails e and e.kind is :not_found

    pass_days(8)
    bo.send(Server.recalls.cancel(recall(bo, campus.camera)))
    expect ann.open_tab("/loans").count(css(".loan button")) == 0
    expect ann.send(renewing(recalled, 12)) fails e and e.message.contains("has been recalled")
    expect ann.send(renewing(late, 8)) fails e and e.message.contains("overdue")
    campus.take_back(late)
    expect ann.send(renewing(late, 8)) fails e and e.message.contains("has been returned")
  })
}

const no_longer_lent = "The desk no longer lends this item, so it can't be renewed."

test "a retired item can't be renewed until it's restored, and its card says why" {
  play(() => {
    campus = Campus()
    loan_id = campus.lend(campus.camera, campus.ann)
    tab = campus.ann.client.open_tab("/loans")
    expect tab.is_visible("Renew CAM-1")
    campus.sam.send(Server.inventory.retire(campus.camera, Seen.of(List<Waiter>())))

    // This is what a screen that was already open would send.
    expect campus.ann.client.send(renewing(loan_id, 29)) fails e and e.message == no_longer_lent
    tab.reload()
    expect tab.is_visible(no_longer_lent) and not tab.is_visible("Renew CAM-1")
    expect tab.texts(css(".due strong")) == ["Mon, Mar 29"]

    campus.sam.send(Server.inventory.restore(campus.camera))
    tab.reload()
    tab.click("Renew CAM-1")
    expect tab.is_visible("Renewed until Mon, Apr 26.") and not tab.is_visible(no_longer_lent)
  })
}

// Ann's only card has no Renew button. This returns the reasons that it gives, and what she's told
// if she asks anyway.
fn reasons_against_renewing(campus: Campus, loan_id: Str, due: Int) -> (List<Text>, Text) {
  tab = campus.ann.client.open_tab("/loans")
  expect tab.count(css(".loan")) == 1 and tab.count(css(".loan button")) == 0
  _ = campus.ann.client.send(renewing(loan_id, due)) catch e {
    return (tab.texts(css(".loan > p")), "{e.message}")
  }

  panic("it was renewed")
}

test "a card gives at most one reason against renewing, and none for having no renewals left" {
  play(() => {
    campus = Campus()
    _ = campus.sam.send(Server.policy.set_terms(Edit.of(Terms {}, Terms { renewals: 0 })))
    loan_id = campus.lend(campus.drill, campus.ann)
    expect reasons_against_renewing(campus, loan_id, 29) == ([], "It has no renewals left.")

    set_last_day(campus.sam, 29)
    too_late = "A later due date would be past the semester's last day, so it can't be renewed."
    expect reasons_against_renewing(campus, loan_id, 29) == ([too_late], too_late)

    campus.sam.send(Server.inventory.retire(campus.drill, Seen.of(List<Waiter>())))
    expect reasons_against_renewing(campus, loan_id, 29) == ([no_longer_lent], no_longer_lent)
  })
}

test "an overdue loan's card only gives a reason against renewing while its item is retired" {
  play(() => {
    campus = Campus()
    loan_id = campus.lend(campus.drill, campus.ann, until: 8)
    campus.sam.send(Server.inventory.retire(campus.drill, Seen.of(List<Waiter>())))
    pass_days(8)
    expect reasons_against_renewing(campus, loan_id, 8) == ([no_longer_lent], no_longer_lent)

    campus.sam.send(Server.inventory.restore(campus.drill))
    expect reasons_against_renewing(campus, loan_id, 8)
      == ([], "It's overdue, so it can't be renewed.")
  })
}

test "a borrower whose item is due tomorrow isn't promised three days of notice" {
  play(() => {
    campus = Campus()
    _ = campus.lend(campus.camera, campus.ann, until: 11)
    pass_days(9)
    expect campus.ann.client.open_tab("/loans").texts(css(".loan footer p"))
      == ["A recall wouldn't change this date, but you couldn't renew after one."]
  })
}

test "on each day of a loan, a recall does what its card said that one would" {
  play(() => {
    campus = Campus()
    _ = campus.lend(campus.camera, campus.ann, until: 12)
    today = each(1..=12)
    pass_days(today - 1)
    promise = campus.ann.client.open_tab("/loans").texts(css(".loan footer p")).join(" ")
    _ = recall(campus.bo.client, campus.camera)

    due = campus.open_loans()[0].due
    expect promise.contains("at least 3 days of notice") == (due >= march(today + 3))
    expect promise.contains("at least 3 days of notice")
      or (promise.contains("wouldn't change this date") and due == march(12))
  })
}
