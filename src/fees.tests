import tasks
import test_tabs { css }
import server/scenarios
import ../share/equipment { ItemDetails }
import ./inventory
import ./main { play }
import ./scene { Campus, Student, column, drill, pass_days }

with scenarios

fn settling(loan_id: Str, fee: Money) -> calls.ExportCall<()> {
  Server.fees.settle(loan_id, Seen.of(fee), :paid)
}

// Returns a loan of the drill that came back two days late, so $5 is owed for it.
fn returned_late(campus: Campus, borrower: Student) -> Text {
  loan_id = campus.lend(campus.drill, borrower, until: 8)
  pass_days(9)
  campus.take_back(loan_id)
  loan_id
}

test "staff settle a fee, and the borrower no longer owes it" with test_tabs {
  play(() => {
    campus = Campus()
    _ = campus.lend(campus.camera, campus.ann, until: 8)
    _ = returned_late(campus, campus.ann)
    tab = campus.sam.open_tab("/fees")
    expect tab.texts(css(".stats dd")) == ["$5.00", "$10.00"] and column(tab, 4) == ["2"]

    (button, answer, outcome) =
      each(("Collect", "Mark as paid", "paid"), ("Waive", "Waive it", "waived"))
    tab.click("{button} $5.00 from ann (ann@example.com)")
    tab.click(answer)
    expect tab.texts(css(".stats dd")) == ["$0.00", "$10.00"]
    tab.click("Building up")
    expect column(tab, 5) == ["$10.00"]
    tab.click("Settled")
    expect column(tab, 5) == ["$5.00 {outcome}"]

    ann = campus.ann.client.open_tab("/loans")
    expect ann.texts(css(".stats dd"))[2] == "$10.00" and column(ann, 4) == ["$5.00 {outcome}"]
  })
}

test "a fee is settled once, even if two people collect it at the same time" {
  play(() => {
    campus = Campus()
    call = settling(returned_late(campus, campus.ann), 5)
    replies = simulate(only: [], () => tasks.map_index(2, _ => campus.sam.post_call(call)))
    expect replies.count(reply => reply.contains("That fee has already been settled.")) == 1
  })
}

test "nobody settles their own fee" {
  play(() => {
    campus = Campus()
    borrower = if each(true, false) {
      campus.ann
    } else {
      Student { client: campus.sam, id: campus.sam_id }
    }

    call = settling(returned_late(campus, borrower), 5)
    expect borrower.client.send(call) fails e and e.kind is :forbidden
  })
}

test "there's nothing to settle while an item is out, or if it came back on its due day" {
  play(() => {
    campus = Campus()
    loan_id = campus.lend(campus.drill, campus.ann, until: 8)
    expect campus.sam.send(settling(loan_id, 0)) fails e
      and e.message.contains("until the item is back")
    pass_days(7)
    campus.take_back(loan_id)
    expect campus.sam.send(settling(loan_id, 0)) fails e and e.message.contains("no fee")
  })
}

test "a fee isn't collected at an amount that a new price has changed" {
  play(() => {
    campus = Campus()
    loan_id = returned_late(campus, campus.ann)
    cheaper = calls.Edit.of(drill, ItemDetails { ..drill, price: 3 })
    _ = campus.sam.send(Server.inventory.update(campus.drill, cheaper))
    expect campus.sam.send(settling(loan_id, 5)) fails e and e.code == "changed_elsewhere"
    campus.sam.send(settling(loan_id, 3))
  })
}

test "a question about a fee goes away if a colleague settles it meanwhile" with test_tabs {
  play(() => {
    campus = Campus()
    anns = campus.lend(campus.camera, campus.ann, until: 9)
    _ = returned_late(campus, campus.bo)
    campus.take_back(anns)
    tab = campus.sam.open_tab("/fees")
    tab.click("Waive $5.00 from ann (ann@example.com)")
    campus.sam.send(settling(anns, 5))
    scenarios.wait(5s)

    // Ann's row has gone, and its question with it.
    expect not tab.is_visible("Waive it") and column(tab, 2) == ["bo bo@example.com"]
  })
}
