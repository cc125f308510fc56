import tasks
import test_tabs { css }
import server/scenarios { TestClient, anonymous, checkpoint }
import ./desk
import ./main { play }
import ./people
import ./reset
import ./scene { Campus, Student, pass_days, recall, student }
import ./scene_accounts { accept, id_of, invite_to, invited, signed_in }
import ./scene_mail { mailed_code }

test "an admin invites someone as staff, demotes them, and disables them"
    with scenarios, test_tabs {
  play(() => {
    (office, since) = (signed_in("admin").open_tab("/account"), checkpoint())
    office.click("People")
    office.click("Invite someone")
    office.type("Their name", "ann")
    office.type("Their email", "ann@example.com")
    office.type("Their role", "staff")
    office.click("Invite")
    accept(mailed_code("ann", since))

    ann = signed_in("ann")
    expect ann.send(Server.people.list()).size == 2
    office.click("Change ann@example.com")
    office.click("Make student")
    expect ann.send(Server.people.list()) fails e and e.kind is :forbidden
    office.click("Change ann@example.com")
    office.click("Disable")
    office.click("Disable them")
    expect ann.send(Server.people.list()) fails e and e.kind is :signed_out
  })
}

test "staff can't give a role, or change their equals or an admin" with scenarios {
  play(() => {
    ((ann, _), _) = (invited("ann", :staff), invited("bo", :staff))
    inviting = Server.people.invite("cy", "cy@example.com", :staff)
    expect ann.send(inviting) fails e and e.kind is :forbidden
    for person in ann.send(Server.people.list()) {
      expect ann.send(Server.people.set_disabled(person.id, true)) fails e and e.kind is :forbidden
    }
  })
}

test "an admin can disable another, even the first, but not themselves" with scenarios {
  play(() => {
    ((ann, ann_id), first) = (invited("ann", :admin), signed_in("admin"))
    _ = ann.send(Server.people.set_disabled(id_of(ann, "admin"), true))
    expect first.send(Server.people.list()) fails e and e.kind is :signed_out
    expect ann.send(Server.people.set_disabled(ann_id, true)) fails e and e.kind is :forbidden
  })
}

test "an item that's held for someone who is disabled passes to the next in line" with scenarios {
  play(() => {
    campus = Campus()
    loan_id = campus.lend(campus.camera, campus.ann)
    for student in [campus.bo, campus.cy] { _ = recall(student.client, campus.camera) }
    campus.take_back(loan_id)
    _ = campus.sam.send(Server.people.set_disabled(campus.bo.id, true))
    expect campus.sam.send(Server.desk.board()).pickups.map(it => it.person.name) == ["cy"]
  })
}

test "an invitation can be withdrawn, unless its person has borrowed something" with scenarios {
  play(() => {
    campus = Campus()
    for name in ["di", "ed"] {
      campus.sam.send(Server.people.invite(name, "{name}@example.com", :student))
    }

    di = Student { client: anonymous(), id: id_of(campus.sam, "di") }
    _ = campus.lend(campus.camera, di)
    expect campus.sam.send(Server.people.withdraw(di.id)) fails e
      and e.message.contains("Disable them instead")
    campus.sam.send(Server.people.withdraw(id_of(campus.sam, "ed")))
  })
}

// A name is also the first part of its address, so each mention of someone has it twice.
fn names_with_addresses(text: Str, names: [Str]) -> Bool {
  names.any(name => text.contains(name)) and names.all(name => {
    text.split_text(name).size - 1 == 2 * (text.split_text("{name}@example.com").size - 1)
  })
}

test "wherever staff are told who someone is, they're given the address too"
    with scenarios, test_tabs {
  play(() => {
    campus = Campus()
    names: [Str] = ["quentin", "ximena", "yusuf"]
    students = names.map(name => student(name))
    loan_ids = [campus.camera, campus.drill].map(id => campus.lend(id, students[0], until: 8))
    for waiting in students[1..] { _ = recall(waiting.client, campus.camera) }
    _ = recall(students[1].client, campus.drill)
    pass_days(9)
    campus.take_back(loan_ids[1])
    expect campus.lend(campus.drill, campus.ann) fails e and names_with_addresses(e.message, names)

    (address, clicks): (Text, List<Text>) = each(
      ("/desk", ["Return CAM-1", "Record return"]),
      ("/desk", ["Hand over KIT-1"]),
      ("/fees?group=growing", []),
      ("/fees", [css("tbody button", text: "Waive")]),
      ("/fees", [css("tbody button", text: "Collect"), "Mark as paid"]),
      ("/inventory/{campus.camera}", [css("ol.list li:first-child button")]),
    )
    tab = campus.sam.open_tab(address)
    expect names_with_addresses(tab.screen(), names)
    for target in clicks {
      tab.click(target)
      if target == "Mark as paid" {
        expect tab.is_visible("Nobody owes anything.")
        tab.click("Settled")
      }

      expect names_with_addresses(tab.screen(), names)
    }
  })
}

// ## Removing an admin

fn person_named(staff: TestClient, name: Str) -> Person {
  staff.send(Server.people.list()).first_where(it => it.name == name) else panic("not listed")
}

test "once an admin is removed, the invitations that were waiting only make students"
    with scenarios, test_tabs {
  play(() => {
    (p, (q, q_id)) = (signed_in("admin"), invited("q", :admin))
    x_code = invite_to(q, "x", :admin, "outside.example")
    y_code = invite_to(q, "y", :student, "outside.example")
    _ = q.send(Server.people.set_role(person_named(q, "y").id, :admin))
    z_code = invite_to(p, "z", :staff, "college.example")
    accept(invite_to(q, "w", :staff, "college.example"))

    tab = p.open_tab("/people")
    tab.click("Change q@example.com")
    for label in each<List<Text>>(["Disable", "Disable them"], ["Make staff"], ["Make student"]) {
      tab.click(label)
    }

    _ = p.send(Server.people.set_disabled(q_id, false))
    for (name, code) in [("x", x_code), ("y", y_code)] {
      accept(code)
      expect signed_in(name, "outside.example").send(Server.people.list()) fails e
        and e.kind is :forbidden
    }

    expect ["w", "z"].map(name => person_named(p, name).role) == [:staff, :student]
    expect tab.texts(css("[role=alert] li")) == [
      "x@outside.example (was admin)",
      "y@outside.example (was admin)",
      "z@college.example (was staff)",
    ]

    tab.click("Change z@college.example")
    tab.click("Make staff")
    accept(z_code)
    expect person_named(signed_in("z", "college.example"), "z").role is :staff
  })
}

test "disabling a student or one of the staff changes no invitation" with scenarios {
  play(() => {
    (admin, (_, id)) = (signed_in("admin"), invited("ann", each(:student, :staff)))
    _ = invite_to(admin, "x", :admin)
    _ = admin.send(Server.people.set_disabled(id, true))
    expect person_named(admin, "x").role is :admin
  })
}

test "the admin is still told if the reply is lost, or the person's row leaves the table"
    with scenarios, test_tabs {
  play(() => {
    (admin, (q, _)) = (signed_in("admin"), invited("q", :admin))
    _ = invite_to(q, "x", :admin)
    tab = admin.open_tab("/people")
    tab.type(css("input[type=search]"), "admin")
    tab.click("Change q@example.com")
    tab.set_network(each(:ok, :lost_reply(1)))
    tab.click("Make staff")
    scenarios.wait(1m)
    expect not tab.is_visible("Change q@example.com")
    expect tab.is_visible("x@example.com (was admin)") and tab.is_focused(css(".lost-roles"))
    tab.click("Dismiss")
    expect not tab.is_visible("x@example.com (was admin)")
  })
}

test "an invitation that's sent or accepted just as its admin is removed doesn't slip through"
    with scenarios {
  play(() => {
    (admin, (q, q_id)) = (signed_in("admin"), invited("q", :admin))
    code = invite_to(q, "x", :admin)
    removal = each(Server.people.set_disabled(q_id, true), Server.people.set_role(q_id, :staff))
    replies = simulate(only: [], () => tasks.map_index(3, i => match i {
      0 => admin.post_call(removal)
      1 => anonymous().post_call(Server.reset.set_password(code, "a-password"))
      else => q.post_call(Server.people.invite("y", "y@example.com", :admin))
    }))

    // If X accepted first, they're an admin. Otherwise they're a student, and the admin was told.
    x = person_named(admin, "x")
    expect replies[0].status() == 200 and not x.is_invited
    expect x.role == if replies[0].contains("x@example.com") { :student } else { :admin }
    expect admin.send(Server.people.list()).all(it => it.name != "y" or it.role is :student)
  })
}
