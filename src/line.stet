// The line for a model is its recalls, oldest first. Loans are recalled to cover it, and whichever
// copy comes back is held for the first person who has no hold.
import server/backend { Tx }
import ../share/days { Day }
import ./letters
import ./loan { Loan }
import ./state { Hold, Recall, State }
import ./stock { covers_as_needed, covers_no_more_without }

// ## Recalling loans
// A loan is recalled on three occasions, which each have a function here. None does anything if the
// line is covered. Each has `Stock.loan_to_recall` choose the loan, and `recall_loan` do the rest.

// When someone has just joined the line, this recalls one loan, in their name.
pub fn recall_for_newcomer(edit db: State, edit tx: Tx, model_id: Str, recall_id: Str, today: Day) {
  proved require db.recalls.row(recall_id)?.model_id == model_id
  claim db.is_signed_for(old db, recall_id)
  claim every id: Text { db.is_same_or_recalled(id, (old db).loans.row(id), today) }

  (loan_id, chosen) = db.stock().loan_to_recall(model_id, 0, today) else return
  recall_loan(edit db, edit tx, loan_id, chosen, recall_id, today)
}

// When a copy has been lent, retired or restored, this recalls one loan, in the name of the first
// person who isn't covered. That may be the loan that was `just_made`.
pub fn recall_after_copy_changes(
  edit db: State,
  edit tx: Tx,
  model_id: Str,
  today: Day,
  just_made: Str? = none,
) {
  claim every id: Text { db.is_same_or_recalled(id, (old db).loans.row(id), today) }

  recall_id = db.stock().first_uncovered(model_id, today) else return
  (loan_id, chosen) = db.stock().loan_to_recall(model_id, 0, today) else return
  recall_loan(edit db, edit tx, loan_id, chosen, recall_id, today, is_new: loan_id == just_made)
}

// In a round, this recalls as many loans as the line needs, each in the name of the first person
// who isn't covered. Unlike the two above, it never recalls an overdue loan.
pub fn recall_in_round(edit db: State, edit tx: Tx, model_id: Str, today: Day) {
  claim not db.stock().is_stalled(model_id, today)
  claim db.has_only_recalled_as_needed(old db, today)

  spec original = db
  loop {
    invariant db.has_only_recalled_as_needed(original, today)

    (loan_id, chosen) = db.stock().loan_to_recall(model_id, 0, today) else return
    if chosen.due < today { return }  // It's only chosen if all that are left are overdue.
    recall_id =
      db.stock().first_uncovered(model_id, today) else panic("a covered line needs no loan")

    spec was = db
    recall_loan(edit db, edit tx, loan_id, chosen, recall_id, today)
    proof covers_as_needed(was.stock(), db.stock(), loan_id, model_id, today)
    proof state.needed_recalls_combine(original, was, db, today)
  }
}

// Moves the due date, names whoever placed that recall, and tells the borrower. A loan that
// `is_new` gets no letter here, since its checkout's letter says that it's recalled.
fn recall_loan(
  edit db: State,
  edit tx: Tx,
  loan_id: Str,
  chosen: Loan,
  recall_id: Str,
  today: Day,
  is_new: Bool = false,
) {
  proved require db.may_recall(loan_id, chosen, recall_id)
  claim identical(db.loans, (old db).loans_with(loan_id, chosen.recalled(db.calendar, today)))
  claim db.is_signed_for(old db, recall_id)
  claim if (old db).stock().shortfall((old db).model_of(chosen.item_id), today) > 0 {
    every id: Text { db.is_same_or_recalled(id, (old db).loans.row(id), today) }
  }

  spec original = db.loans
  db.loans.put(loan_id, chosen.recalled(db.calendar, today))
  db.set_first_recaller(loan_id, recall_id)
  spec copies = db.stock().copies_in_service(db.model_of(chosen.item_id))
  proof covers_no_more_without(original, db.loans, copies, loan_id, chosen.item_id, today)
  if not is_new { tell_borrower(db, edit tx, loan_id, today) }
}

fn tell_borrower(db: State, edit tx: Tx, loan_id: Str, today: Day) {
  recalled = db.loans.get(loan_id) else panic("it has just been saved")
  item = db.items.get(recalled.item_id) else panic("an item is never deleted")
  db.mail_borrower(edit tx, loan_id, letters.recalled(item, recalled, today))
}

// ## Holds

// If the copy is on the shelf, this holds it for the first in line who has no hold.
pub fn offer_copy(edit db: State, edit tx: Tx, item_id: Str) {
  if db.item(item_id).is_retired or db.stock().whereabouts(item_id) is not :on_shelf { return }
  recall_id = db.stock().waiting_for(db.model_of(item_id)).first() else return

  today = db.today(tx.now)
  hold(edit db, edit tx, recall_id, item_id, today + db.terms.pickup_days)
}

fn hold(edit db: State, edit tx: Tx, recall_id: Str, item_id: Str, at_least_until: Day) {
  held = Hold { item_id, until: db.calendar.next_open(at_least_until) }
  db.recalls.put(recall_id, Recall { ..db.recall(recall_id), hold: held })
  db.mail_recaller(edit tx, recall_id, letters.held(db.item(item_id), held, db.today(tx.now)))
}

// If a copy that has just been retired was held, its person waits for another, or gets it at once.
pub fn replace_held_copy(edit db: State, edit tx: Tx, item_id: Str) {
  recall_id = db.recall_holding(item_id) else return
  recall = db.recall(recall_id)
  db.recalls.put(recall_id, Recall { ..recall, hold: none })
  db.mail_recaller(edit tx, recall_id, letters.hold_lost(db.item(item_id), recall_id, item_id))

  if db.stock().spare_copy(recall.model_id) is some(spare_id) {
    offer_copy(edit db, edit tx, spare_id)
  }
}

// Call this before removing a recall that its owner didn't cancel.
pub fn explain_end(db: State, edit tx: Tx, recall_id: Str, why: Str) {
  recall = db.recall(recall_id)
  item = db.item(db.copies_of(recall.model_id).first() else panic("a line's model has a copy"))
  db.mail_recaller(edit tx, recall_id, letters.recall_ended(item, recall, why))
}

pub fn leave(edit db: State, edit tx: Tx, recall_id: Str) {
  recall = db.recall(recall_id)
  db.remove_recall(recall_id)
  if recall.hold is some(freed) { offer_copy(edit db, edit tx, freed.item_id) }
}

pub fn fit_holds_to_calendar(edit db: State, edit tx: Tx, today: Day) {
  for (id, recall) in db.recalls.all().to_list() {
    if recall.hold is some(held) and held.until >= today and not db.calendar.is_open(held.until) {
      hold(edit db, edit tx, id, held.item_id, held.until)
    }
  }
}
