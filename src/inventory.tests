import test_tabs { BrowserTab, css }
import server/scenarios
import ./catalog
import ./main { play }
import ./scene { Campus, camera, column, drill, pass_days, recall, recalling }
import ./scene_accounts { joined, signed_in }

fn fill_in_item(tab: BrowserTab, name: Str, tag: Str, price: Str) {
  tab.type("Name", name)
  tab.type("Tag", tag)
  tab.type("Price ($)", price)
}

test "staff list an item, and are told what's wrong with one" with scenarios, test_tabs {
  play(() => {
    desk = signed_in("admin")
    _ = desk.send(Server.inventory.add(camera))
    tab = desk.open_tab("/inventory")
    tab.click("Add an item")
    fill_in_item(tab, "Tripod", " cam-1", "0")
    tab.click("Add")
    expect tab.is_visible("Enter a price from 0.01 to 1,000,000.")
    tab.type("Price ($)", "89.50")
    tab.click("Add")
    expect tab.is_visible("Canon R6 already has that tag.")
    tab.type("Tag", "TRI-1")
    tab.click("Add")
    expect tab.texts(css("tbody .item-name")) == ["Canon R6", "Tripod"]
    expect tab.texts(css("td.price")) == ["$1,800.00", "$89.50"]
  })
}

test "a student can't list an item" with scenarios {
  play(() => {
    expect joined("ann").send(Server.inventory.add(drill)) fails e and e.kind is :forbidden
  })
}

test "staff see who has had an item and who wants it, and can shorten the line"
    with scenarios, test_tabs {
  play(() => {
    campus = Campus()
    campus.take_back(campus.lend(campus.camera, campus.cy))
    pass_days(1)
    _ = campus.lend(campus.camera, campus.ann)
    for student in [campus.cy, campus.bo] { _ = recall(student.client, campus.camera) }
    tab = campus.sam.open_tab("/inventory")
    expect column(tab, 4) == ["Checked out", "On the shelf"] and column(tab, 5) == ["2", "0"]

    tab.click("Canon R6 (CAM-1)")
    expect tab.texts(css(".stats dd")) == ["$1,800.00", "$5.00", "2"]
    expect column(tab, 1) == ["ann ann@example.com", "cy cy@example.com"]
      and column(tab, 2) == ["Mar 2, 2027", "Mar 1, 2027"]
    expect tab.texts(css("ol.list li")).map(text => Text(text.first_bytes(2))) == ["cy", "bo"]
    tab.click("Remove cy (cy@example.com)")
    tab.click("Take them out")
    expect tab.is_visible("Remove bo (bo@example.com)")
      and not tab.is_visible("Remove cy (cy@example.com)")
    expect column(tab, 6) == ["cy cy@example.com", "–"]
  })
}

test "a fee follows a price down, but not up" with scenarios, test_tabs {
  play(() => {
    campus = Campus()
    _ = campus.lend(campus.drill, campus.ann, until: 8)
    pass_days(20)
    tab = campus.sam.open_tab("/inventory/{campus.drill}")
    for (price, fee) in [("9.99", "$9.99"), ("500", "$24.00")] {
      tab.click("Edit")
      tab.type("Price ($)", price)
      tab.click("Save")
      expect column(tab, 5) == [fee]
    }
  })
}

test "a retired item can't be found, recalled or lent until it's restored"
    with scenarios, test_tabs {
  play(() => {
    campus = Campus()
    (bo, loan_id) = (campus.bo.client, campus.lend(campus.camera, campus.ann))
    _ = recall(bo, campus.camera)
    expect campus.sam.send(Server.inventory.retire(campus.camera, Seen.of(List<Waiter>()))) fails e
      and e.code == "changed_elsewhere"

    tab = campus.sam.open_tab("/inventory/{campus.camera}")
    tab.click("Retire")
    tab.click("Retire it")
    expect bo.send(Server.catalog.list()).listings.map(it => it.id) == [campus.drill]
    expect bo.send(recalling(campus.camera, 8)) fails e and e.message.contains("no longer lends")
    campus.take_back(loan_id)
    expect campus.lend(campus.camera, campus.cy) fails e and e.message.contains("retired")

    tab.click("Put back in service")
    _ = campus.lend(campus.camera, campus.cy)
  })
}

// ## Models

test "staff group items by a model's name, whatever its case, and take one out"
    with scenarios, test_tabs {
  play(() => {
    campus = Campus()
    twin = campus.sam.send(Server.inventory.add(ItemDetails { ..camera, tag: "CAM-2", price: 900 }))
    tab = campus.sam.open_tab("/inventory/{campus.camera}")
    tab.click("Group as a copy")
    expect tab.value("Model") == "Canon R6"
    tab.type("Model", "R6 body")
    tab.click("Group it")

    tab.visit("/inventory/{twin}")
    tab.click("Group as a copy")
    if each(true, false) {
      tab.type("Model", "r6 BODY")
    } else {
      tab.type("Model", "bod")
      tab.click("R6 body")
    }

    tab.click("Group it")
    expect tab.is_visible("Copies of R6 body")
      and tab.texts(css(".copies .tag")) == ["CAM-1", "CAM-2"]
    expect tab.texts(css(".stats dd"))[0] == "$900.00"

    tab.click("Ungroup CAM-2")
    tab.visit("/inventory")
    expect column(tab, 2) == ["R6 body", "–", "–"]
  })
}

test "a student can't group items, or take one out" with scenarios {
  play(() => {
    campus = Campus()
    call = each(
      Server.inventory.group(campus.camera, "Canon R6"),
      Server.inventory.ungroup(campus.camera),
    )
    expect campus.ann.client.send(call) fails e and e.kind is :forbidden
  })
}
