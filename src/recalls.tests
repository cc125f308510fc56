import tasks
import server/scenarios
import ../share/days { march }
import ./desk
import ./main { play }
import ./scene { Campus, pass_days, recalling, renewing }

with scenarios

fn held_for(campus: Campus) -> List<(Text, Day)> {
  campus.sam.send(Server.desk.board()).pickups.map(it => (copy it.person.name, it.held.until))
}

test "a recall brings the date forward, and a second one leaves it" {
  play(() => {
    campus = Campus()
    _ = campus.lend(campus.camera, campus.ann)
    pass_days(9)
    first = campus.bo.client.send(recalling(campus.camera, 15))
    if each(true, false) { campus.bo.client.send(Server.recalls.cancel(first)) }
    _ = campus.cy.client.send(recalling(campus.camera, 15))
    expect campus.open_loans().map(it => (it.due, it.moves.size)) == [(march(15), 1)]
  })
}

test "two recalls at the same time both join the line, and move the date once" {
  play(() => {
    campus = Campus()
    _ = campus.lend(campus.camera, campus.ann)
    students = [campus.bo.client, campus.cy.client]
    replies = simulate(only: [], () => {
      tasks.map_index(2, i => students[i].post_call(recalling(campus.camera, 8)))
    })

    expect replies.all(reply => reply.status() == 200)
    expect campus.open_loans().map(it => (it.due, it.moves.size)) == [(march(8), 1)]
    expect campus.sam.send(Server.desk.board()).waiting == 2
  })
}

test "a renewal that races with a recall doesn't outlast it" {
  play(() => {
    campus = Campus()
    renewal = renewing(campus.lend(campus.camera, campus.ann), 29)
    replies = simulate(only: [], () => {
      tasks.map_index(2, i => match i {
        0 => campus.bo.client.post_call(recalling(campus.camera, 8))
        else => campus.ann.client.post_call(renewal)
      })
    })

    expect replies[0].status() == 200
    was_renewed = replies[1].status() == 200
    expect was_renewed or replies[1].contains("It has been recalled")
    expect campus.open_loans().map(it => (it.due, it.moves.size))
      == [(march(8), if was_renewed { 2 } else { 1 })]
  })
}

test "a return that races with a canceled recall is held for the next in line" {
  play(() => {
    campus = Campus()
    returning = Server.desk.take_back(campus.lend(campus.camera, campus.ann))
    canceling = Server.recalls.cancel(campus.bo.client.send(recalling(campus.camera, 8)))
    _ = campus.cy.client.send(recalling(campus.camera, 8))
    replies = simulate(only: [], () => {
      tasks.map_index(2, i => match i {
        0 => campus.sam.post_call(returning)
        else => campus.bo.client.post_call(canceling)
      })
    })

    expect replies.all(reply => reply.status() == 200) and held_for(campus) == [("cy", march(4))]
  })
}

test "a recall that makes no sense is refused, with the reason" {
  play(() => {
    campus = Campus()
    (ann, bo, call) = (campus.ann.client, campus.bo.client, recalling(campus.camera, 8))
    expect bo.send(call) fails e and e.message.starts_with("This item is on the shelf")
    expect bo.send(recalling("nothing", 8)) fails e and e.kind is :not_found
    _ = campus.lend(campus.camera, campus.ann)
    expect ann.send(call) fails e and e.message == "You have this item yourself."
    _ = bo.send(call)
    expect bo.send(call) fails e and e.message == "You've already recalled this item."
  })
}

test "a recall from last week's screen is refused, since its date is no longer true" {
  play(() => {
    campus = Campus()
    _ = campus.lend(campus.camera, campus.ann)
    pass_days(7)
    expect campus.bo.client.send(recalling(campus.camera, 8)) fails e
      and e.code == "changed_elsewhere"
    expect campus.open_loans()[0].due == march(29)
  })
}

test "a returned item goes to the first in line, whose loan is short if others are waiting" {
  play(() => {
    campus = Campus()
    anns_loan = campus.lend(campus.camera, campus.ann)
    for student in [campus.bo, campus.cy] { _ = student.client.send(recalling(campus.camera, 8)) }
    pass_days(2)
    expect campus.sam.send(Server.desk.take_back(anns_loan)).hold_for?.name == "bo"
    expect held_for(campus) == [("bo", march(8))]  // Three days from Wednesday is a Saturday.

    expect campus.lend(campus.camera, campus.cy) fails e and e.message.contains("held for bo")
    _ = campus.lend(campus.camera, campus.bo)
    expect campus.open_loans()[0].due == march(10) and held_for(campus).is_empty()
  })
}

test "a canceled hold passes down the line, and only its owner or staff can cancel it" {
  play(() => {
    campus = Campus()
    anns_loan = campus.lend(campus.camera, campus.ann)
    cancel_bos = Server.recalls.cancel(campus.bo.client.send(recalling(campus.camera, 8)))
    campus.take_back(anns_loan)
    _ = campus.cy.client.send(recalling(campus.camera, none))

    expect campus.cy.client.send(cancel_bos) fails e and e.kind is :not_found
    (if each(true, false) { campus.bo.client } else { campus.sam }).send(cancel_bos)
    expect held_for(campus) == [("cy", march(4))]
  })
}

test "a recall is saved whole and once, even if the server crashes or its disk fails" {
  set_time_limit(5m)
  play(() => {
    campus = Campus()
    _ = campus.lend(campus.camera, campus.ann)
    retrying = campus.bo.client.with_header("idempotency-key", "first-recall")
    _ = simulate(() => retrying.post_call(recalling(campus.camera, 8)))
    _ = retrying.send(recalling(campus.camera, 8))
    expect campus.open_loans().map(it => (it.due, it.moves.size)) == [(march(8), 1)]
    expect campus.sam.send(Server.desk.board()).waiting == 1
  })
}
