// The line for an item is its recalls, oldest first. Once the item is back, it's held for whoever
// is at the front.
import server/backend { Tx }
import ../share/days { Day }
import ./letters
import ./state { Hold, Recall, State }

// If the copy is on the shelf, this holds it for the first in line who has no hold.
pub fn offer_copy(edit db: State, edit tx: Tx, item_id: Str) {
  if db.whereabouts(item_id) is not :on_shelf { return }
  recall_id = db.first_waiting(item_id) else return

  today = db.today(tx.now)
  hold(edit db, edit tx, recall_id, item_id, today + db.terms.pickup_days)
}

fn hold(edit db: State, edit tx: Tx, recall_id: Str, item_id: Str, at_least_until: Day) {
  held = Hold { item_id, until: db.calendar.next_open(at_least_until) }
  db.recalls.put(recall_id, Recall { ..db.recall(recall_id), hold: held })
  db.mail_recaller(edit tx, recall_id, letters.held(db.item(item_id), held, db.today(tx.now)))
}

// Call this before removing a recall that its owner didn't cancel.
pub fn explain_end(db: State, edit tx: Tx, recall_id: Str, why: Str) {
  recall = db.recall(recall_id)
  db.mail_recaller(edit tx, recall_id, letters.recall_ended(db.item(recall.model_id), recall, why))
}

pub fn leave(edit db: State, edit tx: Tx, recall_id: Str) {
  recall = db.recall(recall_id)
  db.remove_recall(recall_id)
  if recall.hold is some(freed) { offer_copy(edit db, edit tx, freed.item_id) }
}

pub fn fit_holds_to_calendar(edit db: State, edit tx: Tx, today: Day) {
  for (id, recall) in db.recalls.all().to_list() {
    if recall.hold is some(held) and held.until >= today and not db.calendar.is_open(held.until) {
      hold(edit db, edit tx, id, held.item_id, held.until)
    }
  }
}
