import tasks
import test_tabs { css, open_tab }
import server/scenarios { TestClient, anonymous, checkpoint, start, wait }
import ../share/days { march }
import ./account
import ./main { play }
import ./people
import ./scene { Campus, recall }
import ./scene_accounts { accept, invite_to, invited, signed_in }
import ./scene_mail { mailed_code }

with scenarios

test read_domain {
  "college.example"       => some("college.example")
  " CS.College.Example "  => some("cs.college.example")
  "xn--mller-kva.example" => some("xn--mller-kva.example")
}

test "an entry that isn't a domain is refused" {
  entry = each(
    "",
    "not a domain",
    "college",
    "@college.example",
    "a@college.example",
    "*.college.example",
    ".college.example",
    "college.example.",
    "college..example",
    "-college.example",
    "10.0.0.1",
    "[10.0.0.1]",
    "https://college.example",
    "college.example:25",
    "college.example>",
  )
  expect read_domain(entry) is none
}

fn list_domains(client: TestClient, domains: List<Text>) {
  listed = signed_in("admin").send(Server.domains.list())
  _ = client.send(Server.domains.set(Edit.of(listed, domains)))
}

test "only an admin sees or changes the list" {
  play(() => {
    admin = signed_in("admin")
    list_domains(admin, ["College.Example", "college.example"])
    (client, _) = invited("sam", each(:staff, :student))
    expect client.send(Server.domains.list()) fails e and e.kind is :forbidden
    expect list_domains(client, []) fails e and e.kind is :forbidden
    expect admin.send(Server.domains.list()) == ["college.example"]
  })
}

const warning = "No mail domain is listed, so anyone can join and recall items."

test "the desk warns staff until an admin lists a domain, and again if it's removed"
    with test_tabs {
  play(() => {
    (admin, (sam, _)) = (signed_in("admin"), invited("sam", :staff))
    expect sam.open_tab("/desk").has_text(css("main"), warning)
    expect not sam.open_tab("/people").is_visible("Save domains")

    tab = admin.open_tab("/desk")
    tab.click("List the college's domains")
    tab.type("Mail domains", "not a domain")
    tab.click("Save domains")
    expect tab.has_text(css("main"), "\"not a domain\" isn't a domain.")
    expect admin.send(Server.domains.list()).is_empty()

    tab.click(css(".chip-remove"))
    tab.type("Mail domains", "College.Example")
    tab.click("Save domains")
    expect admin.send(Server.domains.list()) == ["college.example"]
    expect not sam.open_tab("/desk").has_text(css("main"), warning)

    tab.click(css(".chip-remove"))
    tab.click("Save domains")
    expect sam.open_tab("/desk").has_text(css("main"), warning)
  })
}

// ## Joining

fn joining(address: Str, code: Text? = none) -> calls.ExportCall<()> {
  Server.account.join("Someone", address, "a-password", code)
}

fn ask_for_code(name: Str, domain: Str) -> Text {
  since = checkpoint()
  anonymous().send(joining("{name}@{domain}"))
  mailed_code(name, since, domain.lower_ascii())
}

fn join_at(name: Str, domain: Str) {
  anonymous().send(joining("{name}@{domain}", ask_for_code(name, domain)))
}

test "a stranger is told the college's domains, and is mailed nothing" with test_tabs {
  play(() => {
    list_domains(signed_in("admin"), ["college.example", "alumni.example"])
    join_at("a", "College.Example")
    _ = signed_in("a", "college.example")

    (tab, since) = (open_tab("/"), checkpoint())
    tab.click("Create an account")
    tab.type("Email", each("a@mail.example", "a@notcollege.example", "a@cs.college.example"))
    tab.type("Name", "Stranger")
    tab.type("Password", "a-password")
    tab.click("Join")
    wait(1m)
    expect since.outgoing_calls("MAIL").is_empty()
    expect tab.is_visible(
      "To join, use an address at college.example or alumni.example, or ask the desk to invite you."
    )
  })
}

test "staff can still invite any address, and that guest can recall" {
  play(() => {
    campus = Campus()
    list_domains(signed_in("admin"), ["college.example"])
    _ = campus.lend(campus.camera, campus.ann)
    accept(invite_to(campus.sam, "guest", :student, "mail.example"))
    _ = recall(signed_in("guest", "mail.example"), campus.camera)
    expect campus.open_loans()[0].due == march(8)
  })
}

test "listing a domain ends a stranger's code, and leaves an earlier account as it is" {
  play(() => {
    campus = Campus()
    _ = campus.lend(campus.camera, campus.ann)
    join_at("b", "mail.example")
    code = ask_for_code("c", "mail.example")
    list_domains(signed_in("admin"), ["college.example"])

    expect anonymous().send(joining("c@mail.example", code)) fails e
      and e.message.contains("college.example")
    expect anonymous().send(Server.account.sign_in("c@mail.example", "a-password")) fails _
    _ = recall(signed_in("b", "mail.example"), campus.camera)
    expect campus.open_loans()[0].due == march(8)
  })
}

table Host | text: Str {
  college  | "college.example"
  capitals | "COLLEGE.Example"
  longer   | "notcollege.example"
  below    | "cs.college.example"
  above    | "college.example.mail.example"
  other    | "mail.example"
}

table Mailbox | text: Str {
  plain       | "a"
  tagged      | "a+b"
  disguised   | "college.example"
}

fn account_count() -> Int { signed_in("admin").send(Server.people.list()).size }

test "an address gets a code and an account just when its domain is listed, or none is" (
  listed: [Host?; 2],
  mailbox: Mailbox,
  host: Host,
  has_code_already: Bool,
) {
  play(() => {
    address: Text = "{mailbox.text}@{host.text}"
    code = if has_code_already { some(ask_for_code(mailbox.text, host.text)) } else { none }
    domains = listed.filter_map(it => it.map(listed_host => Text(listed_host.text)))
    list_domains(signed_in("admin"), domains)

    if domains.is_empty() or domains.any(it => it.equals_no_case_ascii(host.text)) {
      anonymous().send(joining(address, code else ask_for_code(mailbox.text, host.text)))
      expect account_count() == 2
    } else {
      since = checkpoint()
      expect anonymous().send(joining(address, code)) fails e
        and domains.all(it => e.message.contains(it.lower_ascii()))
      wait(1m)
      expect since.outgoing_calls("MAIL").is_empty() and account_count() == 1
    }
  })
}

test "an address that only seems to be the college's gets no code" {
  play(() => {
    list_domains(signed_in("admin"), ["college.example"])
    since = checkpoint()
    address = each(
      "college.example",
      "@college.example",
      "a@mail.example@college.example",
      "a@college.example@mail.example",
      "a%mail.example@college.example",
      "mail.example!a@college.example",
      "a@mail.example,b@college.example",
      "\"a@mail.example\"@college.example",
      "a@college.example.",
      "a@сollege.example",
    )
    _ = anonymous().post_call(joining(address))
    wait(1m)
    expect since.outgoing_calls("MAIL").is_empty()
  })
}

test "a stranger who joins just as a domain is listed either gets in first, or is told why not" {
  play(() => {
    (admin, code) = (signed_in("admin"), ask_for_code("c", "mail.example"))
    listing = Server.domains.set(Edit.of(List<Text>(), ["college.example"]))
    replies = simulate(only: [], () => tasks.map_index(2, i => {
      if i == 0 {
        anonymous().post_call(joining("c@mail.example", code))
      } else {
        admin.post_call(listing)
      }
    }))

    expect replies[1].status() == 200
    expect account_count() == if replies[0].contains("use an address at") { 1 } else { 2 }
  })
}

test "a new ADMIN_EMAIL has to be at a listed domain too" {
  play(() => {
    list_domains(signed_in("admin"), ["college.example"])
    start(["ADMIN_EMAIL=root@mail.example"])
    expect account_count() == 1
    start(["ADMIN_EMAIL=root@college.example"])
    expect signed_in("root", "college.example").send(Server.people.list()).size == 2
  })
}
