// When the desk is open, and when the semester ends. Closing a day puts off whatever was due on it.
import calls { Edit }
import time
import server/backend { Now, Staff, Tx, User }
import ../share/calendar { Calendar, Closure, ClosureName, OpenWeekdays, furthest_back }
import ../share/days { Day, date_of }
import ./letters
import ./line
import ./loan { Loan }
import ./state { State }

pub data Schedule { today: Day, calendar: Calendar, last_day: Day? }

export query current(_: User, db: State, now: Now) -> Schedule {
  Schedule { today: db.today(now), calendar: db.calendar, last_day: db.last_day }
}

pub data DueDate { day: Day, item: Text }

export query due_dates(user: User, db: State) -> List<DueDate> {
  db.open_loans_seen_by(user)
    .map(it => DueDate { day: it.due, item: db.item(it.item_id).details.name })
}

export mutation set_weekdays(
  _: Staff,
  edit db: State,
  edit tx: Tx,
  weekdays: Edit<OpenWeekdays>,
) -> OpenWeekdays {
  db.calendar.open_weekdays = weekdays.over(db.calendar.open_weekdays)
  clear_closed_days(edit db, edit tx)
  db.calendar.open_weekdays
}

export mutation set_last_day(
  _: Staff,
  edit db: State,
  edit tx: Tx,
  change: Edit<time.Date?>,
) -> time.Date? {
  date = change.over(db.last_day.map(date_of))
  (last_day, today) = (date?.day_number(), db.today(tx.now))
  if last_day is some(day) and not (0 <= day - today <= days.furthest_ahead) {
    fail calls.invalid("Choose a day from today up to two years ahead.")
  }

  db.last_day = last_day
  date
}

// What a closure would do. All the loans that it puts off go to the same day.
pub data Forecast { today: Day, loan_count: Int, due: Day }

export query forecast(
  _: Staff,
  db: State,
  now: Now,
  first: time.Date,
  last: time.Date?,
) -> Forecast {
  (first_day, last_day, today) = (first.day_number(), (last else first).day_number(), db.today(now))
  check_closure_days(first_day, last_day, today)
  Forecast {
    today,
    loan_count: db.loan_ids_due_in(first_day, last_day).size,
    due: db.calendar.next_open(last_day + 1),
  }
}

export mutation add_closure(
  _: Staff,
  edit db: State,
  edit tx: Tx,
  name: ClosureName,
  first: time.Date,
  last: time.Date?,
) {
  (first_day, last_day) = (first.day_number(), (last else first).day_number())
  check_closure_days(first_day, last_day, db.today(tx.now))
  closure = Closure { name, first: first_day, last: last_day }
  if db.calendar.closures.has(closure) { fail calls.invalid("That closure is already listed.") }

  db.calendar.closures.push(closure)
  clear_closed_days(edit db, edit tx, added: closure)
}

// What a closure puts off never comes back, so this limits what a mistyped year can do.
const longest_closure = 120

fn check_closure_days(first: Day, last: Day, today: Day) {
  if today - first > furthest_back {
    fail calls.invalid("A closure can't begin more than {furthest_back} days ago.", field: "first")
  }

  if last < first {
    fail calls.invalid("The last day can't be before the first.", field: "last")
  }

  if last - today > days.furthest_ahead {
    fail calls.invalid("A closure has to end within the next two years.")
  }

  if last - first + 1 > longest_closure {
    fail calls.invalid(
      "A closure can last at most {longest_closure} days. Check the years, or enter a longer one in parts.",
      field: "last",
    )
  }
}

// The dates that it put off stay where they are, since their borrowers have been told.
export mutation remove_closure(_: Staff, edit db: State, edit tx: Tx, closure: Closure) {
  db.calendar.closures.retain(other => other != closure)
  clear_closed_days(edit db, edit tx)
}

// Moves every due date and pickup that's now on a closed day. Of those that have passed, it only
// moves the due dates in a closure that has just been `added`.
pub fn clear_closed_days(edit db: State, edit tx: Tx, added: Closure? = none) {
  claim if succeeds {
    every key: Text {
      is_same_or_put_off(
        (old db).loans.row(key),
        db.loans.row(key),
        db.calendar,
        db.today(tx.now),
        added,
      )
    }
  }

  // These are the forms in which rules.stet asks for it.
  claim if succeeds {
    every id in db.loan_ids(:out) {
      db.loans.row(id) is some(open)
        and (open.due < db.today(tx.now) or db.calendar.is_open(open.due))
    }
  }

  claim if succeeds and added is some(closure) and db.calendar.closures.has(closure) {
    db.has_none_due_in(:out, closure) and db.has_none_due_in(:owing, closure)
  }

  today = db.today(tx.now)
  line.fit_holds_to_calendar(edit db, edit tx, today)
  put_off_loans(edit db, edit tx, today, added)
}

fn put_off_loans(edit db: State, edit tx: Tx, today: Day, added: Closure?) {
  claim if succeeds {
    every key: Text {
      if db.loans.row(key) is some(loan) {
        not loan.falls_due_while_closed(db.calendar, today, added)
      }
    }
  }

  claim every key: Text {
    is_same_or_put_off((old db).loans.row(key), db.loans.row(key), db.calendar, today, added)
  }

  spec original = db.loans
  ids = db.loan_ids(:out) + (added.map(it => db.loan_ids_due_in(it.first, it.last)) else [])
  for done, id in ids {
    invariant every key: Text {
      is_same_or_put_off(original.row(key), db.loans.row(key), db.calendar, today, added)
    }

    invariant every key: Text {
      if db.loans.row(key) is some(other)
          and other.falls_due_while_closed(db.calendar, today, added) {
        ids[done..].has(key)
      }
    }

    current = db.loan(id)
    if current.falls_due_while_closed(db.calendar, today, added) {
      moved = current.put_off(db.calendar, today)
      db.loans.put(id, moved)
      if moved.is_out() {
        db.mail_borrower(edit tx, id, letters.due_date_moved(db.item(moved.item_id), moved, today))
      }
    }
  }
}

spec fn is_same_or_put_off(
  old_loan: Loan?,
  new_loan: Loan?,
  calendar: Calendar,
  today: Day,
  added: Closure?,
) -> Bool {
  (some(was), some(now)) = (old_loan, new_loan) else return old_loan == new_loan
  if now == was { return true }
  move = now.moves.last() else return false
  was.falls_due_while_closed(calendar, today, added)
    and now == Loan { ..was, due: now.due, moves: now.moves }
    and now.due > was.due
    and calendar.is_open(now.due)
    and (every day: Day {
      if was.due <= day < now.due { not calendar.is_open(day) }
    })
    and now.moves == was.moves + [move]
    and (move.on, move.was, move.due) == (today, was.due, now.due)
    and move.cause is :desk_closed
}
