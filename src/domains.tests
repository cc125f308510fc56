import test_tabs { css }
import server/scenarios { TestClient }
import ./account { signed_in }
import ./main { play }
import ./people { invited }

with scenarios

test read_domain {
  "college.example"       => some("college.example")
  " CS.College.Example "  => some("cs.college.example")
  "xn--mller-kva.example" => some("xn--mller-kva.example")
}

test "an entry that isn't a domain is refused" {
  entry = each(
    "",
    "not a domain",
    "college",
    "@college.example",
    "a@college.example",
    "*.college.example",
    ".college.example",
    "college.example.",
    "college..example",
    "-college.example",
    "10.0.0.1",
    "[10.0.0.1]",
    "https://college.example",
    "college.example:25",
    "college.example>",
  )
  expect read_domain(entry) is none
}

fn list_domains(client: TestClient, domains: List<Text>) {
  listed = signed_in("admin").send(Server.domains.list())
  _ = client.send(Server.domains.set(Edit.of(listed, domains)))
}

test "only an admin sees or changes the list" {
  play(() => {
    admin = signed_in("admin")
    list_domains(admin, ["College.Example", "college.example"])
    (client, _) = invited("sam", each(:staff, :student))
    expect client.send(Server.domains.list()) fails e and e.kind is :forbidden
    expect list_domains(client, []) fails e and e.kind is :forbidden
    expect admin.send(Server.domains.list()) == ["college.example"]
  })
}

const warning = "No mail domain is listed, so anyone can join and recall items."

test "the desk warns staff until an admin lists a domain, and again if it's removed"
    with test_tabs {
  play(() => {
    (admin, (sam, _)) = (signed_in("admin"), invited("sam", :staff))
    expect sam.open_tab("/desk").has_text(css("main"), warning)
    expect not sam.open_tab("/people").is_visible("Save domains")

    tab = admin.open_tab("/desk")
    tab.click("List the college's domains")
    tab.type("Mail domains", "not a domain")
    tab.click("Save domains")
    expect tab.has_text(css("main"), "\"not a domain\" isn't a domain.")
    expect admin.send(Server.domains.list()).is_empty()

    tab.click(css(".chip-remove"))
    tab.type("Mail domains", "College.Example")
    tab.click("Save domains")
    expect admin.send(Server.domains.list()) == ["college.example"]
    expect not sam.open_tab("/desk").has_text(css("main"), warning)

    tab.click(css(".chip-remove"))
    tab.click("Save domains")
    expect sam.open_tab("/desk").has_text(css("main"), warning)
  })
}
