import test_tabs { css }
import server/scenarios { move_clock }
import ../share/days { march }
import ./main { play }
import ./recalls
import ./scene { Campus, pass_days, recall }

with scenarios

test "new terms apply to new checkouts, and not to earlier ones" with test_tabs {
  play(() => {
    campus = Campus()
    _ = campus.lend(campus.camera, campus.ann)
    tab = campus.sam.open_tab("/terms")
    tab.type("Guaranteed", "40")
    tab.click("Save terms")
    expect tab.has_text(css("main"), "The guaranteed period can't be longer than the usual loan.")
    tab.type("Guaranteed", "2")
    tab.type("Notice", "1")
    tab.click("Save terms")

    _ = campus.lend(campus.drill, campus.ann)
    for item_id in [campus.camera, campus.drill] { _ = recall(campus.bo.client, item_id) }
    expect campus.open_loans().map(it => it.due) == [march(8), march(3)]

    bo = campus.bo.client.open_tab("/terms")
    expect bo.texts(css("h2"))[..4]
      == ["Borrow for 28 days", "2 days guaranteed", "1 day of notice", "3 days to pick up"]
    expect not bo.is_visible("Save terms")
  })
}

test "a student can't get round their limit on recalls by canceling each one" {
  play(() => {
    campus = Campus()
    bo = campus.bo.client
    _ = campus.sam.send(Server.policy.set_terms(Edit.of(Terms {}, Terms { recall_limit: 1 })))
    for item_id in [campus.camera, campus.drill] { _ = campus.lend(item_id, campus.ann) }
    first = recall(bo, campus.camera)
    expect recall(bo, campus.drill) fails e and e.message.contains("only have 1 recall at a time")
    bo.send(Server.recalls.cancel(first))
    pass_days(7)
    expect recall(bo, campus.drill) fails e and e.message.contains("until its item is due")
    pass_days(1)
    _ = recall(bo, campus.drill)
  })
}

test "an item is on time until midnight where the desk is" with test_tabs {
  play(() => {
    campus = Campus()
    tab = campus.sam.open_tab("/desk")
    tab.click("Set the desk's time zone")
    tab.type("Time zone", "America/Chicago")
    tab.click("Save time zone")

    _ = campus.lend(campus.camera, campus.ann, until: 8)
    pass_days(7)
    move_clock(20h)  // It's now 5:00 on the 9th in UTC, and 23:00 on the 8th in Chicago.
    expect campus.open_loans()[0].fee == 0
    move_clock(1h)
    expect campus.open_loans()[0].fee == 5
  })
}

test "a new time zone applies at once, even if it's already tomorrow there" {
  play(() => {
    campus = Campus()
    _ = campus.lend(campus.camera, campus.ann, until: 8)
    pass_days(7)
    move_clock(7h)  // It's now 16:00 on the 8th in UTC, and 1:00 on the 9th in Tokyo.
    expect campus.open_loans()[0].fee == 0
    _ = campus.sam.send(Server.policy.set_time_zone(Edit.of("UTC", "Asia/Tokyo")))
    expect campus.open_loans().map(it => (it.due, it.fee.units)) == [(march(8), 500)]
  })
}

test "only staff set the terms, and a time zone has to be a real one" {
  play(() => {
    campus = Campus()
    (ann, moving) = (campus.ann.client, Server.policy.set_time_zone(Edit.of("UTC", "Mars/Tharsis")))
    expect campus.sam.send(moving) fails e and e.message == "That isn't a time zone."
    expect ann.send(moving) fails e and e.kind is :forbidden
    expect ann.send(Server.policy.set_terms(Edit.of(Terms {}, Terms { renewals: 9 }))) fails e
      and e.kind is :forbidden
  })
}
