// What staff do at the counter: they check items out, and take them back.
import calls
import time
import server/backend { Now, Staff, Tx }
import server/members { Members }
import ../share/contact { Contact }
import ../share/days { Day, day_name }
import ../share/holds { HeldCopy }
import ../share/money { Money }
import ./letters
import ./line
import ./loan { Agreement, Loan }
import ./state { State }
import ./summaries { LoanRow, loan_rows }

// A held copy, and the person who is to come for it.
pub data Pickup { held: HeldCopy, person_id: Text, person: Contact }

// `waiting` counts the recalls that aren't holds yet.
pub data Board {
  today: Day,
  loans: List<LoanRow>,
  pickups: List<Pickup>,
  waiting: Int,
  has_domains: Bool,
}

export query board(staff: Staff, now: Now) -> Board {
  (db, accounts) = state.with_accounts()
  today = db.today(now)
  loans = loan_rows(db, staff, accounts, db.loan_ids(:out), today)
  pickups = db.recalls.all().keys().filter_map(id => pickup_for(db, staff, accounts, id))
  Board {
    today,
    loans,
    pickups,
    waiting: db.recalls.size() - pickups.size,
    has_domains: not db.mail_domains.is_empty(),
  }
}

fn pickup_for(db: State, staff: Staff, accounts: Members, recall_id: Str) -> Pickup? {
  held = try db.stock().held_copy(recall_id)
  person_id = db.recaller_of(staff, recall_id)
  Pickup { held, person_id, person: db.contact_of(staff, accounts, person_id) }
}

pub data Choice { id: Text, label: Text }

// What the form for a checkout offers. `usual_due` allows for the semester's last day.
pub data Choices { today: Day, items: List<Choice>, usual_due: Day, guaranteed_until: Day }

export query choices(_: Staff, db: State, now: Now) -> Choices {
  today = db.today(now)
  free_items = db.items.all()
    .to_list()
    .filter(((id, item)) => not item.is_retired and db.open_loan_of(id) is none)
  Choices {
    today,
    items: free_items.map(((id, item)) => Choice { id, label: item.details.title() }),
    usual_due: suggested_due(db, today),
    guaranteed_until: today + db.terms.guaranteed_days,
  }
}

fn suggested_due(db: State, today: Day) -> Day {
  // It's never a day that staff would be refused for being closed or too soon.
  claim db.calendar.is_open(result) and result >= today + db.terms.guaranteed_days

  usual = db.calendar.next_open(today + db.terms.loan_days)
  last = db.coming_last_day(today) else return usual
  if usual <= last { return usual }
  max(db.calendar.previous_open(last), db.calendar.next_open(today + db.terms.guaranteed_days))
}

export query borrowers(staff: Staff) -> List<Choice> {
  (db, accounts) = state.with_accounts()
  accounts.list().items.filter(member => not member.disabled).map(member => Choice {
    id: member.id,
    label: db.contact_of(staff, accounts, member.id).label(),
  })
}

pub data Receipt { loan_id: Text, due: Day, is_recalled: Bool }

export mutation check_out(
  staff: Staff,
  edit db: State,
  edit tx: Tx,
  item_id: Text,
  borrower_id: Text,
  due: time.Date,
) -> Receipt {
  // The rules can't see a request, so this ties the saved loan to what was asked for.
  claim if succeeds {
    db.loans.row(result.loan_id) is some(saved)
      and db.is_lent_to(result.loan_id, borrower_id)
      and saved.item_id == item_id
      and saved.first_due() == due.day_number()
      and saved.due == result.due
  }

  // These are the forms in which rules.stet asks for it.
  spec was = old db
  spec day = was.today(old tx.now)
  claim if succeeds { db.begins_loan(was, result.loan_id, item_id, day) }
  claim if succeeds {
    every id: Text {
      if id != result.loan_id { db.is_same_or_recalled(id, was.loans.row(id), day) }
    }
  }

  today = db.today(tx.now)
  agreed = Agreement(db.terms, db.item(item_id).details, today)
  check_is_free_for(db, tx, staff, item_id, borrower_id)
  check_may_borrow(tx, borrower_id)
  check_due_day(db, agreed, due.day_number())

  loan_id = tx.new_id()
  db.add_loan(loan_id, borrower_id, Loan { item_id, agreed, due: due.day_number() })

  // Whichever copy they get, the borrower is done waiting. The rest of the line may not be.
  model_id = db.model_of(item_id)
  own_id = db.line_for(model_id).first_where(id => db.recaller_of(staff, id) == borrower_id)
  if own_id is some(recall_id) { line.leave(edit db, edit tx, recall_id) }
  line.recall_after_copy_changes(edit db, edit tx, model_id, today, just_made: loan_id)

  granted = db.loan(loan_id)
  db.mail_borrower(edit tx, loan_id, letters.checked_out(db.item(item_id), granted, today))
  Receipt { loan_id, due: granted.due, is_recalled: granted.recalled_on is not none }
}

fn check_is_free_for(db: State, tx: Tx, staff: Staff, item_id: Str, borrower_id: Str) {
  if db.item(item_id).is_retired {
    fail calls.invalid("That item has been retired.", field: "item_id")
  }

  if db.open_loan_of(item_id) is not none {
    fail calls.invalid("That item is already checked out.", field: "item_id")
  }

  recall_id = db.recall_holding(item_id) else return
  person_id = db.recaller_of(staff, recall_id)
  if person_id != borrower_id {
    person = db.contact_of(staff, tx.members, person_id).label()
    fail calls.invalid("That item is held for {person}, who recalled it.", field: "item_id")
  }
}

fn check_may_borrow(tx: Tx, person_id: Str) {
  if tx.members.get(person_id)?.disabled != false {
    fail calls.invalid("That person has no active account.", field: "borrower_id")
  }
}

fn check_due_day(db: State, agreed: Agreement, due: Day) {
  if due < agreed.guaranteed_until {
    until = day_name(agreed.guaranteed_until, agreed.out_on)
    fail calls.invalid("A borrower is guaranteed the item until {until}.", field: "due")
  }

  if due - agreed.out_on > days.furthest_ahead {
    fail calls.invalid("Choose a day within the next two years.", field: "due")
  }

  if db.calendar.why_closed(due) is some(closed) {
    next = day_name(db.calendar.next_open(due), agreed.out_on)
    fail calls.invalid("{closed.sentence(agreed.out_on)} It next opens on {next}.", field: "due")
  }
}

pub data Returned { fee: Money, hold_for: Contact? }

// This takes the loan's id and not the item's, so an old screen can't end a later checkout.
export mutation take_back(staff: Staff, edit db: State, edit tx: Tx, loan_id: Text) -> Returned {
  today = db.today(tx.now)
  saved = db.loan(loan_id)
  if not saved.is_out() { fail calls.invalid("That return has already been recorded.") }

  db.loans.put(loan_id, Loan { ..saved, returned_on: today })
  line.offer_copy(edit db, edit tx, saved.item_id)
  Returned {
    fee: saved.late_fee(db.item(saved.item_id).details.price, today),
    hold_for: db.held_for(staff, tx.members, saved.item_id),
  }
}
