import calls { Seen }
import server/access_test { Customer }
import server/scenarios { TestClient, anonymous }
import server/two_worlds
import ../share/days { date_of, march }
import ../share/equipment { ItemDetails, Whereabouts }
import ./borrowing
import ./desk
import ./inventory
import ./main { play }
import ./people
import ./scene { Campus, camera, pass_days, recall, recalling, renewing, student }
import ./scene_accounts { id_of, invited, joined, signed_in }

// This fails if a user can see or change what's another's, or use what's only for staff. It finds
// each export by itself. What the app is meant to share is listed here.
test "each route keeps users apart" with scenarios {
  set_time_limit(5m)
  access_test.run(play, set_up_users, [
    :shared("/_calls/account/join"),
    :shared("/_calls/reset/*"),
    :shared("/_calls/catalog/list"),
    :shared("/_calls/policy/current"),
    :shared("/_calls/recalls/place"),
    :shared("/_calls/schedule/current"),
  ])
}

// The test above lets a `:shared` route send anything. Each of these plays a scene twice, changing
// only a secret, and fails if any route then sends an outsider something different.
test "only staff can tell what a member's email address is" with scenarios {
  set_time_limit(5m)
  two_worlds.run(play, worlds => {
    (admin, (bo, _)) = (signed_in("admin"), invited("bo"))
    _ = worlds.secretly_either(
      owner: admin,
      outsiders: [bo, anonymous()],
      () => admin.post_call(Server.people.invite("Ann", "ann@example.com", :student)),
      () => admin.post_call(Server.people.invite("Ann", "amy@example.com", :student)),
    )
  })
}

test "a student can't tell who holds an item, even by recalling it" with scenarios {
  set_time_limit(5m)
  two_worlds.run(play, worlds => {
    Campus { sam, ann, bo, cy, camera: item_id, .. } = Campus()
    due = date_of(march(29))
    _ = worlds.secretly_either(
      owner: sam,
      outsiders: [cy.client, anonymous()],
      () => sam.post_call(Server.desk.check_out(item_id, ann.id, due)),
      () => sam.post_call(Server.desk.check_out(item_id, bo.id, due)),
    )
    _ = recall(cy.client, item_id)
  })
}

test "neither the borrower nor the next in line can tell who recalled an item" with scenarios {
  set_time_limit(5m)
  two_worlds.run(play, worlds => {
    (campus, di) = (Campus(), joined("di"))
    _ = campus.lend(campus.camera, campus.ann)
    _ = worlds.secretly_either(
      owner: campus.sam,
      outsiders: [campus.ann.client, di],
      () => campus.bo.client.post_call(recalling(campus.camera, 8)),
      () => campus.cy.client.post_call(recalling(campus.camera, 8)),
    )
    _ = recall(di, campus.camera)
  })
}

// Either Bo or Cy recalls Ann's camera, and it's held for them. Di and then Ann line up behind.
fn hold_for_either(edit worlds: two_worlds.Worlds) -> (Campus, TestClient) {
  (campus, di) = (Campus(), joined("di"))
  loan_id = campus.lend(campus.camera, campus.ann)
  _ = worlds.secretly_either(
    owner: campus.sam,
    outsiders: [campus.ann.client, di],
    () => campus.bo.client.post_call(recalling(campus.camera, 8)),
    () => campus.cy.client.post_call(recalling(campus.camera, 8)),
  )
  _ = recall(di, campus.camera)
  campus.take_back(loan_id)
  _ = recall(campus.ann.client, campus.camera)
  (campus, di)
}

fn own_places(client: TestClient) -> List<(Int, Whereabouts)> {
  client.send(Server.borrowing.mine()).recalls.map(it => (it.place.number, it.lineup.whereabouts()))
}

test "those in line can't tell whom an item is held for" with scenarios {
  set_time_limit(5m)
  two_worlds.run(play, worlds => {
    (_, di) = hold_for_either(edit worlds)
    expect own_places(di) == [(2, :held(march(4)))]
  })
}

test "those in line can't tell whose hold lapsed" with scenarios {
  set_time_limit(5m)
  two_worlds.run(play, worlds => {
    (_, di) = hold_for_either(edit worlds)
    pass_days(4)
    scenarios.wait(5s)
    expect own_places(di) == [(1, :held(march(8)))]
  })
}

test "those in line can't tell who picked an item up" with scenarios {
  set_time_limit(5m)
  two_worlds.run(play, worlds => {
    (campus, di) = hold_for_either(edit worlds)
    person_id = copy campus.sam.send(Server.desk.board()).pickups[0].person_id
    _ = campus.sam.send(Server.desk.check_out(campus.camera, person_id, date_of(march(29))))
    expect own_places(di) == [(1, :out(march(8)))]
  })
}

test "someone whose pickup is recalled from the start can't tell who is behind them"
    with scenarios {
  set_time_limit(5m)
  two_worlds.run(play, worlds => {
    (campus, di) = (Campus(), student("di"))
    loan_id = campus.lend(campus.camera, campus.ann)
    _ = recall(di.client, campus.camera)
    _ = worlds.secretly_either(
      owner: campus.sam,
      outsiders: [di.client],
      () => campus.bo.client.post_call(recalling(campus.camera, 8)),
      () => campus.cy.client.post_call(recalling(campus.camera, 8)),
    )
    campus.take_back(loan_id)
    _ = campus.lend(campus.camera, di)
    expect di.client.send(Server.borrowing.mine()).loans[0].due == march(8)
  })
}

test "nobody can tell whom another copy is held for, or whose held copy was retired"
    with scenarios {
  set_time_limit(5m)
  is_retired = each(true, false)
  two_worlds.run(play, worlds => {
    (campus, di, ed) = (Campus(), student("di"), joined("ed"))
    campus.sam.send(Server.inventory.group(campus.camera, "R6"))
    twin = campus.sam.send(Server.inventory.add_copy("R6", ItemDetails { ..camera, tag: "CAM-2" }))
    loan_ids = [campus.lend(campus.camera, campus.ann), campus.lend(twin.item_id, di)]
    model_id = copy ed.send(Server.catalog.list()).listings[0].id
    _ = worlds.secretly_either(
      owner: campus.sam,
      outsiders: [di.client, ed],
      () => campus.bo.client.post_call(recalling(model_id, 8)),
      () => campus.cy.client.post_call(recalling(model_id, 8)),
    )
    _ = recall(ed, model_id)
    for loan_id in loan_ids { campus.take_back(loan_id) }
    if is_retired {
      line = campus.sam.send(Server.inventory.item_file(campus.camera)).line
      campus.sam.send(Server.inventory.retire(campus.camera, Seen.of(line)))
    }

    expect own_places(ed) == [(2, :held(march(4)))]
  })
}

test "neither borrower can tell whom a round recalled a second copy for" with scenarios {
  set_time_limit(5m)
  two_worlds.run(play, worlds => {
    (campus, di) = (Campus(), student("di"))
    campus.sam.send(Server.inventory.group(campus.camera, "R6"))
    twin = campus.sam.send(Server.inventory.add_copy("R6", ItemDetails { ..camera, tag: "CAM-2" }))
    for (item_id, who) in [(campus.camera, campus.ann), (twin.item_id, di)] {
      _ = who.client.send(renewing(campus.lend(item_id, who), 29))
    }

    model_id = copy di.client.send(Server.catalog.list()).listings[0].id
    _ = worlds.secretly_either(
      owner: campus.sam,
      outsiders: [campus.ann.client, di.client],
      () => campus.bo.client.post_call(recalling(model_id, 8)),
      () => campus.cy.client.post_call(recalling(model_id, 8)),
    )
    pass_days(8)
    scenarios.wait(5s)
    expect di.client.send(Server.borrowing.mine()).loans[0].due == march(12)
  })
}

// List what a lower role may use after `except`, so that a route that's added later is refused too.
const only_for_admins = """
  /_calls/people/* except /_calls/people/list /_calls/people/invite /_calls/people/withdraw
  /_calls/people/set_disabled
  """

// This is called for each of two users, on one server. If the test can't make an export work, it
// prints a line to add here, and a release waits for that.
fn set_up_users(name: Str) -> Customer {
  (user, signed_out, admin) = (joined(name), joined("old-{name}"), signed_in("admin"))
  expect signed_out.post("/_calls/sign_out", "").status() == 204
  ((clerk, _), (leaver, leaver_id)) =
    (invited("clerk-{name}", :staff), invited("left-{name}", :staff))

  _ = recall(leaver, lend_new_item(admin, "{name}-1", id_of(admin, name)))
  _ = recall(user, lend_new_item(admin, "{name}-2", leaver_id))
  _ = lend_new_item(admin, "{name}-3", id_of(admin, name))
  renewable = copy user.send(Server.borrowing.mine()).loans[1]
  _ = user.send(Server.borrowing.renew(renewable.id, Seen.of(renewable.due)))
  Customer {
    people: [user],
    staff: [copy admin, copy clerk],  // They may see every user's data.
    staff_only: [
      "/_calls/people/*",
      "/_calls/inventory/*",
      "/_calls/desk/*",
      "/_calls/domains/*",
      "/_calls/fees/*",
      "/_calls/policy/* except /_calls/policy/current",
      "/_calls/schedule/set_weekdays",
      "/_calls/schedule/set_last_day",
      "/_calls/schedule/forecast",
      "/_calls/schedule/add_closure",
      "/_calls/schedule/remove_closure",
    ],
    refused: [
      (signed_out, "/_calls/account/my_name"),
      (clerk, only_for_admins),
      (clerk, "/_calls/domains/*"),
    ],
    leavers: [(leaver, admin.new_call(Server.people.set_disabled(leaver_id, true)))],
  }
}

fn lend_new_item(staff: TestClient, tag: Str, borrower_id: Str) -> Text {
  item_id = staff.send(Server.inventory.add(ItemDetails { ..camera, tag }))
  _ = staff.send(Server.desk.check_out(item_id, borrower_id, date_of(march(29))))
  item_id
}
