import server/scenarios { kill, start }
import ../share/days { march }
import ./desk
import ./main { play }
import ./scene { Campus, recall }
import ./scene_mail { mail_after }

with scenarios

test "a hold lasts through its last day, and then passes to the next in line" {
  play(() => {
    campus = Campus()
    loan_id = campus.lend(campus.camera, campus.ann)
    for student in [campus.bo, campus.cy] { _ = recall(student.client, campus.camera) }
    campus.take_back(loan_id)
    expect mail_after(3, "bo").is_empty()
    expect mail_after(1, "bo") == ["Your recall of Canon R6 has ended"]

    pickup = copy campus.sam.send(Server.desk.board()).pickups[0]
    expect pickup.person.name == "cy" and pickup.held.until == march(8)
  })
}

test "a borrower is reminded once before the due date and once after, even across a restart" {
  play(() => {
    campus = Campus()
    _ = campus.lend(campus.camera, campus.ann, until: 10)
    expect mail_after(6, "ann").is_empty()
    expect mail_after(1, "ann") == ["Canon R6 is due Wed, Mar 10"]
    kill()
    start([])
    expect mail_after(2, "ann").is_empty()
    expect mail_after(1, "ann") == ["Canon R6 is overdue"]
    expect mail_after(1, "ann").is_empty()
  })
}
