// Calling back an item that someone else has.
import calls { Seen }
import server/backend { Tx, User }
import ../share/days { Day }
import ./letters
import ./line
import ./loan { Loan }
import ./state { Recall, State }

// What a student decides on: when the item would be due once they had recalled it. That's none if
// it's back, and held for someone else.
pub data Offer { item_id: Text, due: Day? }

pub fn offer_for(db: State, item_id: Str, today: Day) -> Offer {
  (_, current) = db.open_loan_of(item_id) else return Offer { item_id, due: none }
  Offer { item_id, due: current.recalled(db.calendar, today).due }
}

export mutation place(user: User, edit db: State, edit tx: Tx, seen: Seen<Offer>) -> Text {
  (item_id, today) = (seen.value.item_id, db.today(tx.now))
  check_may_recall(db, user, item_id)
  check_within_limit(db, user, item_id, today)
  seen.check_unchanged(
    offer_for(db, item_id, today),
    message: "The day that you could expect it has changed. Check it, and try again.",
  )

  recall_open_loan(edit db, edit tx, item_id, today)
  id = tx.new_id()
  db.add_recall(id, tx.user_id, Recall { model_id: item_id, placed_on: today })
  id
}

fn recall_open_loan(edit db: State, edit tx: Tx, item_id: Str, today: Day) {
  (loan_id, current) = db.open_loan_of(item_id) else return
  recalled = current.recalled(db.calendar, today)
  if recalled == current { return }

  db.loans.put(loan_id, recalled)
  db.set_first_recaller(loan_id, tx.user_id)
  item = db.item(item_id)
  letter = if recalled.due < current.due {
    letters.due_date_moved(item, recalled, today)
  } else {
    letters.wanted_back(item, recalled, today)
  }

  db.mail_borrower(edit tx, loan_id, letter)
}

fn check_may_recall(db: State, user: User, item_id: Str) {
  if db.item(item_id).is_retired { fail calls.invalid("The desk no longer lends this item.") }
  if db.is_holding(user, item_id) { fail calls.invalid("You have this item yourself.") }
  if db.place_in_line(user, item_id) is not none {
    fail calls.invalid("You've already recalled this item.")
  }

  if db.whereabouts(item_id) is :on_shelf {
    fail calls.invalid("This item is on the shelf, so just ask for it at the desk.")
  }
}

fn check_within_limit(db: State, user: User, item_id: Str, today: Day) {
  wanted_ids = db.own_recall_ids(user).map(id => db.recall(id).model_id) + [Text(item_id)]
  if count_recalls(wanted_ids, db.loans_recalled_by(user), today) > db.terms.recall_limit {
    limit = db.terms.recall_limit.with_noun("recall", "recalls")
    fail calls.invalid(
      "You can only have {limit} at a time. One that you've canceled may count until its item is due."
    )
  }
}

// A canceled recall still counts while it's cutting a loan short. Otherwise one person could
// shorten every checkout at the desk, by recalling and canceling each in turn.
fn count_recalls(wanted_ids: [Text], recalled_loans: [Loan], today: Day) -> Int {
  var item_ids = Set.of(wanted_ids)
  for recalled in recalled_loans {
    if recalled.is_out() and recalled.due >= today { item_ids.add(recalled.item_id) }
  }

  item_ids.size
}

// The checkout keeps its earlier date, for the reason in NOTES.md.
export mutation cancel(_: User, edit db: State, edit tx: Tx, id: Text) {
  db.check_may_cancel(tx, id)
  if not db.is_own_recall(tx, id) { line.explain_end(db, edit tx, id, "The desk canceled it.") }

  line.leave(edit db, edit tx, id)
}
