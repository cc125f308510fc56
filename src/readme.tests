// Follows "Try a recall" in README.md, step by step, from an empty desk.
import test_tabs { BrowserTab, css, open_tab }
import server/scenarios { checkpoint }
import ./main { play }
import ./scene_accounts { sign_in_by_form }
import ./scene_mail { mailed_code, subjects }

fn create_account(tab: BrowserTab, name: Str) {
  tab.click("Create an account")
  tab.type("Email", "{name.lower_ascii()}@example.com")
  tab.type("Name", name)
  tab.type("Password", "a-long-password")
  since = checkpoint()
  tab.click("Join")
  tab.type("Code", mailed_code(name, since))
  tab.click("Join")
}

fn sign_out(tab: BrowserTab) {
  tab.click("Account")
  tab.click("Sign out")
}

test "the README's example ends with a due date that a recall has moved" with scenarios, test_tabs {
  play(() => {
    tab = open_tab("/")
    create_account(tab, "Ann")
    sign_out(tab)

    sign_in_by_form(tab, "admin", "a-password")
    tab.click("Inventory")
    tab.click("Add an item")
    tab.type("Name", "Canon R6")
    tab.type("Tag", "CAM-1")
    tab.type("Price ($)", "1800")
    tab.click("Add")

    tab.click("Desk")
    tab.click("Check out")
    tab.type("Equipment", "CAM-1")
    tab.click("Canon R6 (CAM-1)")
    tab.type("Lend to", "Ann")
    tab.click("Ann (ann@example.com)")
    tab.click("Record checkout")
    expect tab.is_visible("Checked out until Mon, Mar 29.")
    sign_out(tab)

    create_account(tab, "Bo")
    since = checkpoint()
    tab.click("Equipment")
    tab.click("Recall CAM-1")
    expect tab.has_text(css("dialog"), "That brings its due date forward to Mon, Mar 8.")
    tab.click("Recall it")
    expect subjects(since, "ann") == ["Canon R6 is now due Mon, Mar 8"]
    sign_out(tab)

    sign_in_by_form(tab, "ann", "a-long-password")
    expect tab.texts(css(".moves p"))
      == ["Mar 29 → Mar 8. Recalled, leaving the whole guaranteed period."]
    expect not tab.screen().contains("bo@example.com")
  })
}
