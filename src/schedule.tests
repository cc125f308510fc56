import tasks
import server/scenarios
import ../share/days { date_of, march }
import ./desk
import ./main { play }
import ./scene { Campus, pass_days, recall }

with scenarios

pub fn closing(first: Int, last: Int) -> calls.ExportCall<()> {
  Server.schedule.add_closure("Spring break", date_of(march(first)), date_of(march(last)))
}

fn opening_only(weekdays: OpenWeekdays) -> calls.ExportCall<OpenWeekdays> {
  Server.schedule.set_weekdays(Edit.of(Calendar {}.open_weekdays, weekdays))
}

const spring_break = Closure { name: "Spring break", first: march(15), last: march(19) }

fn due_days(campus: Campus) -> List<Day> { campus.open_loans().map(it => it.due) }

test "a closure puts off what's due in it, and removing it doesn't take that back" {
  play(() => {
    campus = Campus()
    _ = campus.lend(campus.camera, campus.ann, until: each(15, 19))
    _ = campus.lend(campus.drill, campus.bo, until: 12)
    campus.sam.send(closing(15, 19))
    expect due_days(campus) == [march(22), march(12)]
    campus.sam.send(Server.schedule.remove_closure(spring_break))
    expect due_days(campus) == [march(22), march(12)]
  })
}

test "a second recall doesn't take back the days that a closure gave" {
  play(() => {
    campus = Campus()
    _ = campus.lend(campus.camera, campus.ann)
    pass_days(11)
    _ = recall(campus.bo.client, campus.camera)
    campus.sam.send(closing(15, 19))
    campus.sam.send(Server.schedule.remove_closure(spring_break))
    _ = recall(campus.cy.client, campus.camera)
    expect campus.open_loans()[0].moves.map(it => it.due) == [march(15), march(22)]
  })
}

test "new weekdays move what's still to come, but not what's overdue" {
  play(() => {
    campus = Campus()
    _ = campus.lend(campus.camera, campus.ann, until: 8)
    _ = campus.lend(campus.drill, campus.bo, until: 9)
    pass_days(8)
    _ = campus.sam.send(opening_only([:saturday]))
    expect due_days(campus) == [march(8), march(13)]
  })
}

test "a closure gives more time to pick up a held item" {
  play(() => {
    campus = Campus()
    loan_id = campus.lend(campus.camera, campus.ann)
    _ = recall(campus.bo.client, campus.camera)
    campus.take_back(loan_id)
    campus.sam.send(closing(2, 5))
    expect campus.sam.send(Server.desk.board()).holds[0].until == march(8)
  })
}

test "a checkout that races with a closure isn't left due in it" {
  play(() => {
    campus = Campus()
    checkout = Server.desk.check_out(campus.camera, campus.ann.id, date_of(march(16)))
    _ = simulate(only: [], () => tasks.map_index(2, i => {
      if i == 0 { campus.sam.post_call(checkout) } else { campus.sam.post_call(closing(15, 19)) }
    }))

    expect due_days(campus).all(day => day == march(22))
  })
}

test "a closure that makes no sense is refused, with the reason" {
  play(() => {
    sam = Campus().sam
    expect sam.send(closing(0, 3)) fails e and e.message == "That day has already passed."
    expect sam.send(closing(9, 8)) fails e and e.message.contains("can't be before the first")
    expect sam.send(closing(9, 900)) fails e and e.message.contains("within the next two years")
  })
}

test "a student can't change the calendar" {
  play(() => {
    ann = Campus().ann.client
    expect ann.send(closing(15, 19)) fails e and e.kind is :forbidden
    expect ann.send(opening_only([:sunday])) fails e and e.kind is :forbidden
    expect ann.send(Server.schedule.remove_closure(spring_break)) fails e and e.kind is :forbidden
  })
}
