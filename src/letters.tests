import server/scenarios { anonymous, checkpoint, kill, set_peer, start, wait }
import ./account
import ./borrowing
import ./catalog
import ./desk
import ./inventory
import ./main { play, play_on }
import ./people
import ./recalls
import ./reset
import ./scene { Campus, closing, pass_days, recall, student }
import ./scene_accounts { id_of }
import ./scene_mail { last_mail_to, mail_after, mail_to, subjects }

with scenarios

test "each person is mailed about their own side of a recall" {
  play(() => {
    campus = Campus()
    since = checkpoint()
    loan_id = campus.lend(campus.camera, campus.ann)
    _ = recall(campus.bo.client, campus.camera)
    campus.sam.send(Server.recalls.cancel(recall(campus.cy.client, campus.camera)))
    campus.sam.send(closing(8, 8))
    campus.take_back(loan_id)

    expect subjects(since, "ann") == [
      "Canon R6 is now due Mon, Mar 8",
      "Canon R6 is now due Tue, Mar 9",
      "You've borrowed Canon R6",
    ]
    expect subjects(since, "bo") == ["Canon R6 is ready for you"]
    expect subjects(since, "cy") == ["Your recall of Canon R6 has ended"]
  })
}

// The tests that compare two worlds don't look at mail.
test "no letter names anyone else, from a recall through a lapsed hold to a pickup" {
  play(() => {
    campus = Campus()
    names = ["quentin", "ximena", "yusuf", "zelda"]
    students = names.map(name => student(name))
    since = checkpoint()
    loan_id = campus.lend(campus.camera, students[0])
    for waiting in students[1..] { _ = recall(waiting.client, campus.camera) }
    campus.take_back(loan_id)
    pass_days(4)
    wait(10s)
    _ = campus.lend(campus.camera, students[2])
    campus.sam.send(
      Server.recalls.cancel(students[3].client.send(Server.borrowing.mine()).recalls[0].id)
    )
    pass_days(8)
    wait(10s)

    for at, name in names {
      mails = mail_to(name, since)
      expect mails.size == [2, 2, 3, 1][at]
      text = mails.map(mail => "{mail.to} {mail.text()}").join(" ")
      expect names.filter(other => text.contains(other)) == [name]
      expect not students.any(it => text.contains(it.id))
    }
  })
}

test "a disabled borrower is told of a recall and reminded, and still can't sign in" {
  play(() => {
    campus = Campus()
    _ = campus.lend(campus.camera, campus.ann)
    wait(10s)
    _ = campus.sam.send(Server.people.set_disabled(campus.ann.id, true))
    since = checkpoint()
    _ = recall(campus.bo.client, campus.camera)
    expect subjects(since, "ann") == ["Canon R6 is now due Mon, Mar 8"]
    expect mail_after(4, "ann").is_empty()
    expect mail_after(1, "ann") == ["Canon R6 is due Mon, Mar 8"]
    expect mail_after(2, "ann").is_empty()
    expect mail_after(1, "ann") == ["Canon R6 is overdue"]

    signing_in = Server.account.sign_in("ann@example.com", "a-password")
    expect anonymous().send(signing_in) fails e and e.message == "That account has been disabled."
  })
}

test "a disabled account gets no mail about a hold, a password, an invitation or joining" {
  play(() => {
    campus = Campus()
    loan_id = campus.lend(campus.camera, campus.bo)
    _ = recall(campus.ann.client, campus.camera)
    set_peer("smtp", :down)
    campus.take_back(loan_id)
    campus.sam.send(Server.people.invite("di", "di@example.com", :student))
    for name in ["ann", "di"] {
      _ = campus.sam.send(Server.people.set_disabled(id_of(campus.sam, name), true))
      anonymous().send(Server.reset.send_link("{name}@example.com"))
      anonymous().send(Server.account.join(name, "{name}@example.com", "a-password", none))
    }

    since = checkpoint()
    set_peer("smtp", :ok)
    wait(20m)
    expect subjects(since, "ann") + subjects(since, "di") == []
  })
}

test "a borrower hears once of recalls that don't move their date" {
  play(() => {
    campus = Campus()
    since = checkpoint()
    _ = campus.lend(campus.camera, campus.ann, until: 8)
    for student in [campus.bo, campus.cy] { _ = recall(student.client, campus.camera) }
    expect subjects(since, "ann") == ["Someone is waiting for Canon R6", "You've borrowed Canon R6"]
  })
}

test "the notice of a recall outlasts a mail outage and a restart" {
  play(() => {
    campus = Campus()
    _ = campus.lend(campus.camera, campus.ann)
    wait(10s)
    set_peer("smtp", :down)
    _ = recall(campus.bo.client, campus.camera)
    wait(10s)
    kill()

    since = checkpoint()
    set_peer("smtp", :ok)
    start([])
    wait(1m)
    expect last_mail_to("ann", since).body.lines()[..3] == [
      "The due date for Canon R6 (CAM-1) is Mon, Mar 8. It had been due on Mon, Mar 29.",
      "",
      "Recalled, leaving the whole guaranteed period.",
    ]
  })
}

test "mail that was held up doesn't give a borrower the date that a recall has since replaced" {
  play(() => {
    campus = Campus()
    set_peer("smtp", :down)
    _ = campus.lend(campus.camera, campus.ann)
    wait(1h)
    _ = recall(campus.bo.client, campus.camera)

    since = checkpoint()
    set_peer("smtp", :ok)
    wait(20m)
    expect subjects(since, "ann") == ["Canon R6 is now due Mon, Mar 8"]
  })
}

test "a letter waits for the one before it, if the relay is slow to take that" {
  play(() => {
    campus = Campus()
    since = checkpoint()
    set_peer("smtp", :slow(30s))
    _ = campus.lend(campus.camera, campus.ann)
    wait(1s)
    _ = recall(campus.bo.client, campus.camera)
    expect subjects(since, "ann") == ["You've borrowed Canon R6"]
    wait(1m)
    expect subjects(since, "ann") == ["Canon R6 is now due Mon, Mar 8", "You've borrowed Canon R6"]
  })
}

test "the notice of a recall is sent, even if the relay refused it or was down for days" {
  play(() => {
    campus = Campus()
    _ = campus.lend(campus.camera, campus.ann)
    wait(10s)
    set_peer("smtp", each(:status(550), :down))
    _ = recall(campus.bo.client, campus.camera)
    wait(10s)
    pass_days(4)
    wait(20m)

    since = checkpoint()
    set_peer("smtp", :ok)
    wait(20m)
    expect subjects(since, "ann") == ["Canon R6 is now due Mon, Mar 8"]
  })
}

test "a pickup that's recalled at once gets one letter, which has the earlier date" {
  play(() => {
    campus = Campus()
    loan_id = campus.lend(campus.drill, campus.cy)
    for waiting in [campus.ann, campus.bo] { _ = recall(waiting.client, campus.drill) }
    campus.take_back(loan_id)
    wait(10s)

    since = checkpoint()
    _ = campus.lend(campus.drill, campus.ann)
    expect campus.sam.send(Server.desk.board()).loans.map(it => it.recalled_by?.name) == ["bo"]
    expect subjects(since, "ann") == ["You've borrowed Drill kit"]
    expect last_mail_to("ann", since).body.lines()[0]
      == "The due date for Drill kit (KIT-1) is Mon, Mar 8. Someone is already waiting for it."
  })
}

test "a letter that a recall has ended is dropped if they've since recalled the item's new model" {
  play(() => {
    campus = Campus()
    _ = campus.lend(campus.camera, campus.cy)
    set_peer("smtp", :down)
    recall_ids = [campus.ann, campus.bo].map(it => recall(it.client, campus.camera))
    for id in recall_ids { campus.sam.send(Server.recalls.cancel(id)) }
    campus.sam.send(Server.inventory.group(campus.camera, "R6"))
    _ = recall(campus.ann.client, campus.sam.send(Server.catalog.list()).listings[0].id)

    since = checkpoint()
    set_peer("smtp", :ok)
    wait(20m)
    expect subjects(since, "bo") == ["Your recall of Canon R6 has ended"]
    expect subjects(since, "ann").is_empty()
  })
}

// An earlier release saved these in a scene, with the relay down. Sam lent Ann the camera until
// March 29, Bo recalled it, and Sam canceled that recall.
const waiting_0: [u8] = embed "waiting_letters/state.0"
const waiting_1: [u8] = embed "waiting_letters/state.1"
const waiting_end: [u8] = embed "waiting_letters/state.end"

test "the letters that an earlier release left waiting are sent, unless they're out of date" {
  files: [(Str, [u8])] = [
    ("data/state.0", waiting_0),
    ("data/state.1", waiting_1),
    ("data/state.end", waiting_end),
  ]
  play_on(files, () => {
    since = checkpoint()
    wait(20m)
    expect subjects(since, "ann") == ["Canon R6 is now due Mon, Mar 8"]
    expect subjects(since, "bo") == ["Your recall of Canon R6 has ended"]
  })
}
