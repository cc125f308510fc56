// Joining and leaving the line for a model, whose copies other people have.
import calls { Seen }
import server/backend { Tx, User }
import ../share/days { Day }
import ./line
import ./state { Recall, State }
import ./stock { Stock }

// What a student decides on. `due` is when the loan that they'd recall would then be due. If they'd
// recall none, it's the soonest due date, and it's none if every copy is held for someone else.
pub data Offer { model_id: Text, due: Day?, shortens: Bool }

pub fn offer_for(stock: Stock, model_id: Str, today: Day) -> Offer {
  if stock.loan_to_recall(model_id, 1, today) is some((_, chosen)) {
    due = chosen.recalled(stock.calendar, today).due
    return Offer { model_id, due, shortens: due < chosen.due }
  }

  Offer {
    model_id,
    due: stock.open_loans_of(model_id).map(((_, it)) => it.due).min(),
    shortens: false,
  }
}

export mutation place(user: User, edit db: State, edit tx: Tx, seen: Seen<Offer>) -> Text {
  claim db.is_signed_by(old db, old tx.user_id)

  (model_id, today) = (seen.value.model_id, db.today(tx.now))
  check_may_recall(db, user, model_id)
  check_within_limit(db, user, model_id, today)

  // It does no harm if someone else has just shortened the loan that they were told of.
  offer = offer_for(db.stock(), model_id, today)
  seen.check_unchanged(
    Offer { ..offer, shortens: offer.shortens or seen.value.shortens },
    message: "The day that you could expect it has changed. Check it, and try again.",
  )

  id = tx.new_id()
  db.add_recall(id, tx.user_id, Recall { model_id, placed_on: today })
  line.recall_for_newcomer(edit db, edit tx, model_id, id, today)
  id
}

// This and the next are only public so that privacy.stet can compare their refusals.
pub fn check_may_recall(db: State, user: User, model_id: Str) {
  if db.copies_of(model_id).is_empty() { fail calls.not_found("There's no such item.") }
  if db.stock().copies_in_service(model_id).is_empty() {
    fail calls.invalid("The desk no longer lends this item.")
  }

  if db.models_lent_to(user).has(model_id) { fail calls.invalid("You have this item yourself.") }
  if db.has_recalled(user, model_id) { fail calls.invalid("You've already recalled this item.") }

  if db.stock().spare_copy(model_id) is not none {
    fail calls.invalid("This item is on the shelf, so just ask for it at the desk.")
  }
}

pub fn check_within_limit(db: State, user: User, model_id: Str, today: Day) {
  // A recall that has ended still counts while it's cutting a loan short. Otherwise one person
  // could shorten every checkout at the desk, by recalling and canceling each in turn.
  cut_short = db.loans_recalled_by(user).filter(it => it.is_out() and it.due >= today)
  model_ids = db.own_recall_ids(user).map(id => db.recall(id).model_id)
    + cut_short.map(it => db.model_of(it.item_id))
    + [Text(model_id)]
  if Set.of(model_ids).size > db.terms.recall_limit {
    limit = db.terms.recall_limit.with_noun("recall", "recalls")
    fail calls.invalid(
      "You can only have {limit} at a time. One that you've canceled may count until its item is due."
    )
  }
}

// The checkout keeps its earlier date, for the reason in NOTES.md.
export mutation cancel(_: User, edit db: State, edit tx: Tx, id: Text) {
  db.check_may_cancel(tx, id)
  if not db.is_own_recall(tx, id) { line.explain_end(db, edit tx, id, "The desk canceled it.") }

  line.leave(edit db, edit tx, id)
}
