// What staff do at the counter: they check items out, and take them back.
import calls
import time
import server/backend { Now, Staff, Tx }
import ../share/days { Day, day_name }
import ../share/money { Money }
import ./loan { Agreement, Loan }
import ./state { State, database }
import ./summaries { LoanRow, loan_row }

pub data Board { today: Day, loans: List<LoanRow> }

export query board(staff: Staff, db: State, now: Now) -> Board {
  today = db.today(now)
  Board { today, loans: db.open_loan_ids().map(id => loan_row(db, staff, id, today)) }
}

pub data Choice { id: Text, label: Text }

// What the form for a checkout offers.
pub data Choices { items: List<Choice>, usual_due: Day, guaranteed_until: Day }

export query choices(_: Staff, db: State, now: Now) -> Choices {
  today = db.today(now)
  free_items = db.items.all().to_list().filter(((id, _)) => db.open_loan_of(id) is none)
  Choices {
    items: free_items.map(((id, item)) => Choice { id, label: item.details.title() }),
    usual_due: db.calendar.next_open(today + db.terms.loan_days),
    guaranteed_until: today + db.terms.guaranteed_days,
  }
}

// Anyone can join under any name, so staff go by the confirmed address too.
export query borrowers(staff: Staff) -> List<Choice> {
  database.members().list().items.filter(member => not member.disabled).map(member => Choice {
    id: member.id,
    label: "{database.state().name_of(staff, member.id)} ({member.name})",
  })
}

pub data Receipt { loan_id: Text, due: Day }

export mutation check_out(
  _: Staff,
  edit db: State,
  edit tx: Tx,
  item_id: Text,
  borrower_id: Text,
  due: time.Date,
) -> Receipt {
  today = db.today(tx.now)
  agreed = Agreement(db.terms, db.item(item_id).details, today)
  check_is_free(db, item_id)
  check_may_borrow(tx, borrower_id)
  check_due_day(db, agreed, due.day_number())

  loan_id = tx.new_id()
  db.add_loan(loan_id, borrower_id, Loan { item_id, agreed, due: due.day_number() })
  Receipt { loan_id, due: due.day_number() }
}

fn check_is_free(db: State, item_id: Str) {
  if db.open_loan_of(item_id) is not none {
    fail calls.invalid("That item is already checked out.", field: "item_id")
  }
}

fn check_may_borrow(tx: Tx, person_id: Str) {
  if tx.members.get(person_id)?.disabled != false {
    fail calls.invalid("That person has no active account.", field: "borrower_id")
  }
}

fn check_due_day(db: State, agreed: Agreement, due: Day) {
  if due < agreed.guaranteed_until {
    until = day_name(agreed.guaranteed_until)
    fail calls.invalid("A borrower is guaranteed the item until {until}.", field: "due")
  }

  if due - agreed.out_on > days.furthest_ahead {
    fail calls.invalid("Choose a day within the next two years.", field: "due")
  }

  if db.calendar.why_closed(due) is some(closed) {
    next = day_name(db.calendar.next_open(due))
    fail calls.invalid("{closed.sentence()} It next opens on {next}.", field: "due")
  }
}

pub data Returned { fee: Money }

// This takes the loan's id and not the item's, so an old screen can't end a later checkout.
export mutation take_back(_: Staff, edit db: State, edit tx: Tx, loan_id: Text) -> Returned {
  today = db.today(tx.now)
  saved = db.loan(loan_id)
  if not saved.is_out() { fail calls.invalid("That return has already been recorded.") }

  db.loans.put(loan_id, Loan { ..saved, returned_on: today })
  Returned { fee: saved.late_fee(db.item(saved.item_id).details.price, today) }
}
