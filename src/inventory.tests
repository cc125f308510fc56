import test_tabs { BrowserTab, css }
import server/scenarios
import ./account { joined, signed_in }
import ./main { play }

pub const camera = ItemDetails { name: "Canon R6", tag: "CAM-1", price: 1800, daily_fee: 5 }

pub const drill = ItemDetails {
  name: "Drill kit",
  tag: "KIT-1",
  category: :tools,
  price: 24,
  daily_fee: 2.5,
}

fn fill_in_item(tab: BrowserTab, name: Str, tag: Str, price: Str) {
  tab.type("Name", name)
  tab.type("Tag", tag)
  tab.type("Price ($)", price)
}

test "staff list an item, and are told what's wrong with one" with scenarios, test_tabs {
  play(() => {
    desk = signed_in("admin")
    _ = desk.send(Server.inventory.add(camera))
    tab = desk.open_tab("/inventory")
    tab.click("Add an item")
    fill_in_item(tab, "Tripod", " cam-1", "0")
    tab.click("Add")
    expect tab.is_visible("Enter a price from 0.01 to 1,000,000.")
    tab.type("Price ($)", "89.50")
    tab.click("Add")
    expect tab.is_visible("Canon R6 already has that tag.")
    tab.type("Tag", "TRI-1")
    tab.click("Add")
    expect tab.texts(css("tbody .item-name")) == ["Canon R6", "Tripod"]
    expect tab.texts(css("td.price")) == ["$1,800.00", "$89.50"]
  })
}

test "a student can't list an item" with scenarios {
  play(() => {
    expect joined("ann").send(Server.inventory.add(drill)) fails e and e.kind is :forbidden
  })
}
