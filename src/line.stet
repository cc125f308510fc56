// The line for a model is its recalls, oldest first. Loans are recalled to cover it, and whichever
// copy comes back is held for the first person who has no hold.
import server/backend { Tx }
import ../share/days { Day }
import ./letters
import ./state { Hold, Recall, State }
import ./stock { covers_no_more_without, covers_one_at_most, falls_no_shorter }

// ## Recalling loans

// If the line isn't covered, this recalls one more loan in the name of whoever placed that recall,
// and returns its id. The caller tells the borrower.
pub fn recall_one_more(edit db: State, model_id: Str, recall_id: Str, today: Day) -> Text? {
  proved require db.recalls.row(recall_id)?.model_id == model_id
  claim db.is_signed_for(old db, recall_id)
  claim every id: Text { db.is_same_or_recalled(id, (old db).loans.row(id), today) }

  (loan_id, chosen) = try db.stock().loan_to_recall(model_id, 0, today)
  spec original = db.loans
  db.loans.put(loan_id, chosen.recalled(db.calendar, today))
  db.set_first_recaller(loan_id, recall_id)
  spec copies = db.stock().copies_in_service(model_id)
  proof covers_no_more_without(original, db.loans, copies, loan_id, chosen.item_id, today)
  loan_id
}

// The same when nobody has just joined, so it's for the first person who isn't covered.
pub fn recall_for_uncovered(edit db: State, model_id: Str, today: Day) -> Text? {
  recall_id = try db.stock().first_uncovered(model_id, today)
  recall_one_more(edit db, model_id, recall_id, today)
}

// Recalls loans until the line is covered, or none is left that could cover it.
pub fn recall_until_covered(edit db: State, edit tx: Tx, model_id: Str, today: Day) {
  claim not db.stock().is_stalled(model_id, today)
  claim db.has_only_covered_lines(old db, today)

  spec original = db
  loop {
    invariant db.has_only_covered_lines(original, today)

    spec was = db
    recalled_id = recall_unless_overdue(edit db, model_id, today)
    proof state.covers_in_turn(original, was, db, today)
    tell_of_recall(db, edit tx, recalled_id else return)
  }
}

// An overdue loan covers nobody, and is only chosen if there's no other.
fn recall_unless_overdue(edit db: State, model_id: Str, today: Day) -> Text? {
  claim if result is none { not db.stock().is_stalled(model_id, today) }
  claim db.has_only_covered_lines(old db, today)

  (loan_id, next) = try db.stock().loan_to_recall(model_id, 0, today)
  if next.due < today { return none }

  spec was = db.stock()
  recalled_id = recall_for_uncovered(edit db, model_id, today)
  prove recalled_id == loan_id
  prove db.stock().has_lost_no_cover(was, today)
  prove every id: Text { db.stock().shortfall(id, today) <= was.shortfall(id, today) } by {
    falls_no_shorter(was, db.stock(), id, today)
  }

  prove every id: Text {
    db.stock().shortfall(id, today) >= min(was.shortfall(id, today), 0)
  } by {
    covers_one_at_most(was, db.stock(), loan_id, id, today)
  }

  recalled_id
}

pub fn tell_of_recall(db: State, edit tx: Tx, loan_id: Str) {
  recalled = db.loans.get(loan_id) else panic("it has just been saved")
  item = db.items.get(recalled.item_id) else panic("an item is never deleted")
  letter = letters.recalled(item, recalled, db.today(tx.now))
  db.mail_borrower(edit tx, loan_id, letter)
}

// ## Holds

// If the copy is on the shelf, this holds it for the first in line who has no hold.
pub fn offer_copy(edit db: State, edit tx: Tx, item_id: Str) {
  if db.item(item_id).is_retired or db.stock().whereabouts(item_id) is not :on_shelf { return }
  recall_id = db.stock().waiting_for(db.model_of(item_id)).first() else return

  today = db.today(tx.now)
  hold(edit db, edit tx, recall_id, item_id, today + db.terms.pickup_days)
}

fn hold(edit db: State, edit tx: Tx, recall_id: Str, item_id: Str, at_least_until: Day) {
  held = Hold { item_id, until: db.calendar.next_open(at_least_until) }
  db.recalls.put(recall_id, Recall { ..db.recall(recall_id), hold: held })
  db.mail_recaller(edit tx, recall_id, letters.held(db.item(item_id), held, db.today(tx.now)))
}

// If a copy that has just been retired was held, its person waits for another, or gets it at once.
pub fn replace_held_copy(edit db: State, edit tx: Tx, item_id: Str) {
  recall_id = db.recall_holding(item_id) else return
  recall = db.recall(recall_id)
  db.recalls.put(recall_id, Recall { ..recall, hold: none })
  db.mail_recaller(edit tx, recall_id, letters.hold_lost(db.item(item_id), recall_id, item_id))

  if db.stock().spare_copy(recall.model_id) is some(spare_id) {
    offer_copy(edit db, edit tx, spare_id)
  }
}

// Call this before removing a recall that its owner didn't cancel.
pub fn explain_end(db: State, edit tx: Tx, recall_id: Str, why: Str) {
  recall = db.recall(recall_id)
  item = db.item(db.copies_of(recall.model_id).first() else panic("a line's model has a copy"))
  db.mail_recaller(edit tx, recall_id, letters.recall_ended(item, recall, why))
}

pub fn leave(edit db: State, edit tx: Tx, recall_id: Str) {
  recall = db.recall(recall_id)
  db.remove_recall(recall_id)
  if recall.hold is some(freed) { offer_copy(edit db, edit tx, freed.item_id) }
}

pub fn fit_holds_to_calendar(edit db: State, edit tx: Tx, today: Day) {
  for (id, recall) in db.recalls.all().to_list() {
    if recall.hold is some(held) and held.until >= today and not db.calendar.is_open(held.until) {
      hold(edit db, edit tx, id, held.item_id, held.until)
    }
  }
}
