import test_tabs { css }
import server/scenarios { becomes_true }
import ./main { play }
import ./scene { Campus }

with scenarios, test_tabs

test "a student finds equipment by searching, or by its category" {
  play(() => {
    tab = Campus().ann.client.open_tab("/equipment")
    expect tab.texts(css(".item-name")) == ["Canon R6", "Drill kit"]
    expect tab.is_visible("If late, $2.50 a day, up to $24.00")
      and not tab.is_visible("Recall KIT-1")
    tab.type("Search", "canon")
    expect tab.texts(css(".item-name")) == ["Canon R6"]
    tab.click("Tool kits")
    expect tab.is_visible("Nothing here matches that search.")
  })
}

test "a student is told what a recall will do, and then their place in line" {
  play(() => {
    campus = Campus()
    _ = campus.lend(campus.camera, campus.ann)
    bo = campus.bo.client.open_tab("/equipment")
    expect bo.texts(css(".status")) == ["Due Mon, Mar 29", "On the shelf"]
    bo.click("Recall CAM-1")
    expect bo.has_text(css("dialog"), "That brings its due date forward to Mon, Mar 8.")
    bo.click("Recall it")
    expect bo.is_visible("Due Mon, Mar 8") and bo.is_visible("You're next")
    expect bo.is_visible("Recalled. You can follow it in My loans.")

    cy = campus.cy.client.open_tab("/equipment")
    cy.click("Recall CAM-1")
    expect cy.has_text(css("dialog"), "can't make that any sooner. There's a line, with 1 person")
    cy.click("Recall it")
    expect cy.is_visible("You're no. 2") and cy.is_visible("2 in line")

    ann = campus.ann.client.open_tab("/equipment")
    expect ann.is_visible("You have it") and not ann.is_visible("Recall CAM-1")
  })
}

test "a recall that crosses with the item's return says that it's on the shelf" {
  play(() => {
    campus = Campus()
    loan_id = campus.lend(campus.camera, campus.ann)
    tab = campus.bo.client.open_tab("/equipment")
    tab.click("Recall CAM-1")
    tab.set_network(:late_request(2s))
    tab.click("Recall it")
    campus.take_back(loan_id)
    expect becomes_true(10s, () => tab.has_text(css("body"), "This item is on the shelf"))
  })
}
