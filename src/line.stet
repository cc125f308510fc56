// The line for an item is its recalls, oldest first. Once the item is back, it's held for whoever
// is at the front.
import server/backend { Tx }
import ../share/days { Day }
import ./letters
import ./state { Recall, State }

// Holds the item for the first in line, unless it's out or is held for them already.
pub fn advance(edit db: State, edit tx: Tx, item_id: Str) {
  recall_id = db.line_for(item_id).first() else return
  first = db.recall(recall_id)
  if first.held_until is not none or db.open_loan_of(item_id) is not none { return }

  today = db.today(tx.now)
  hold(edit db, edit tx, recall_id, today + db.terms.pickup_days, today)
}

fn hold(edit db: State, edit tx: Tx, recall_id: Str, at_least_until: Day, today: Day) {
  recall = db.recall(recall_id)
  held_until = db.calendar.next_open(at_least_until)
  db.recalls.put(recall_id, Recall { ..recall, held_until })
  letter = letters.held(db.item(recall.item_id), recall, held_until, today)
  db.mail_recaller(edit tx, recall_id, letter)
}

// Call this before removing a recall that its owner didn't cancel.
pub fn explain_end(db: State, edit tx: Tx, recall_id: Str, why: Str) {
  recall = db.recall(recall_id)
  db.mail_recaller(edit tx, recall_id, letters.recall_ended(db.item(recall.item_id), recall, why))
}

pub fn leave(edit db: State, edit tx: Tx, recall_id: Str) {
  item_id = db.recall(recall_id).item_id
  db.remove_recall(recall_id)
  advance(edit db, edit tx, item_id)
}

pub fn fit_holds_to_calendar(edit db: State, edit tx: Tx, today: Day) {
  for (id, recall) in db.recalls.all().to_list() {
    if recall.held_until is some(day) and day >= today and not db.calendar.is_open(day) {
      hold(edit db, edit tx, id, day, today)
    }
  }
}
