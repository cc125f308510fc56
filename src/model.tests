// Plays a generated term against the real server, and compares the drill's due date and fee after
// each event with a plain model that's written from the brief. The model shares no code with the
// server, and counts in days of March.
import calls { Edit, Seen }
import server/scenarios
import ../share/calendar { Closure }
import ../share/days { Weekday, march }
import ./account { signed_in }
import ./borrowing
import ./main { play }
import ./recalls
import ./scene { Campus, pass_days, recall }
import ./schedule { closing }

type Few = Int where 0 <= it <= 6

type Event =
  | days_pass(Few)
  | recall
  | renew
  | lend_again
  | close(days_before_due: Few, more_days: Few)
  | remove_closures
  | close_only(weekday: Few)

data Model {
  today: Int = 1,
  closed_weekdays: List<Int> = [5, 6],
  closed_days: List<Int> = [],
  out_on: Int = 1,
  due: Int = 15,
  is_recalled: Bool = false,
  is_renewed: Bool = false,
}

fn Model.open_from(self, first: Int) -> Int {
  var day = first
  while @closed_days.has(day) or @closed_weekdays.has((day - 1) % 7) { day += 1 }
  day
}

fn Model.fee_in_cents(self) -> Int { ((@today - @due) * 250).clamp(0, 2400) }

// Makes the event happen both in the model and at the desk.
fn Model.apply(edit self, event: Event, edit campus: Campus) {
  loan_id = copy campus.open_loans()[0].id
  calendar = campus.sam.send(Server.schedule.current()).calendar
  match event {
    :days_pass(count) => {
      @today += count
      pass_days(count)

      // A session only lasts for 30 days.
      campus.sam = signed_in("sam")
      campus.ann.client = signed_in("ann")
      campus.bo.client = signed_in("bo")
    }
    :recall => {
      if not @is_recalled { @due = min(@due, @open_from(max(@out_on + 7, @today + 3))) }
      @is_recalled = true
      campus.bo.client.send(Server.recalls.cancel(recall(campus.bo.client, campus.drill)))
    }
    :renew => {
      is_refused =
        campus.ann.client.send(Server.borrowing.renew(loan_id, Seen.of(march(@due)))) fails _
      expect is_refused == (@is_recalled or @is_renewed or @today > @due)
      if not is_refused { (@due, @is_renewed) = (@open_from(@due + 28), true) }
    }
    :lend_again => {
      (@out_on, @due, @is_recalled, @is_renewed) = (@today, @open_from(@today + 10), false, false)
      campus.take_back(loan_id)
      _ = campus.lend(campus.drill, campus.ann, until: @due)
    }
    :close(days_before_due, more_days) => {
      first = max(@today, @due - days_before_due)
      closure = Closure {
        name: "Spring break",
        first: march(first),
        last: march(first + more_days),
      }

      expect (campus.sam.send(closing(first, first + more_days)) fails _)
        == calendar.closures.has(closure)
      for day in first..=first + more_days { @closed_days.push(day) }
    }
    :remove_closures => {
      @closed_days.clear()
      for closure in calendar.closures { campus.sam.send(Server.schedule.remove_closure(closure)) }
    }
    :close_only(weekday) => {
      @closed_weekdays = [weekday]
      open = Weekday.all.filter(day => Int(day) != weekday)
      _ = campus.sam.send(Server.schedule.set_weekdays(Edit.of(calendar.open_weekdays, open)))
    }
  }

  if @due >= @today { @due = @open_from(@due) }
}

test "due dates and fees match a plain model" (events: [Event; 12]) with scenarios {
  set_time_limit(5m)
  play(() => {
    var campus = Campus()
    var model = Model {}
    _ = campus.lend(campus.drill, campus.ann, until: model.due)
    for event in events {
      model.apply(event, edit campus)
      shown = copy campus.open_loans()[0]
      expect shown.due == march(model.due) and shown.fee.units == model.fee_in_cents()
    }
  })
}
