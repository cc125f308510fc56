// What happens without anyone asking, mostly because a new day has begun.
import server/jobs
import server/saved_state { Tx }
import ../share/days { Day }
import ./letters
import ./line
import ./loan { Loan }
import ./state { State, database }
import ./stock { falls_no_shorter }

// Staff can change the time zone, and midnight falls on a quarter hour in all of them.
pub fn run() {
  jobs.every(database, "rounds", 15m, (db, tx) => {
    make_round(edit db, edit tx) catch _ { panic("a round only looks up rows that it has found") }
  })
}

fn make_round(edit db: State, edit tx: Tx) {
  claim if succeeds {
    every model_id: Text { not db.stock().is_stalled(model_id, db.today(tx.now)) }
  }

  release_lapsed_holds(edit db, edit tx)
  spec released = db
  recall_for_every_line(edit db, edit tx)
  spec covered = db
  send_reminders(edit db, edit tx)
  proof state.needed_recalls_combine(released, covered, db, db.today(tx.now))
}

fn release_lapsed_holds(edit db: State, edit tx: Tx) {
  claim db.has_lost_only_lapsed_holds(old db, db.today(tx.now))

  today = db.today(tx.now)
  spec original = db
  for id in db.recalls.all().keys() {
    invariant db.has_lost_only_lapsed_holds(original, today)

    // A hold that this round passes on hasn't lapsed, so the same round doesn't end it.
    invariant every key: Text {
      if db.recalls.row(key) is some(recall) and recall.has_lapsed(today) {
        original.recalls.row(key) == recall
      }
    }

    if db.recall(id).has_lapsed(today) {
      line.explain_end(db, edit tx, id, "It wasn't picked up in time.")
      line.leave(edit db, edit tx, id)
    }
  }
}

// A recalled loan stops covering its line once it's overdue.
fn recall_for_every_line(edit db: State, edit tx: Tx) {
  claim every model_id: Text { not db.stock().is_stalled(model_id, db.today(tx.now)) }
  claim db.has_only_recalled_as_needed(old db, db.today(tx.now))

  today = db.today(tx.now)
  spec original = db
  model_ids = db.stock().models_in_demand()
  for done, model_id in model_ids {
    invariant db.has_only_recalled_as_needed(original, today)
    invariant every id: Text {
      if db.stock().is_stalled(id, today) { model_ids[done..].has(id) }
    }

    spec was = db
    line.recall_in_round(edit db, edit tx, model_id, today)
    proof state.needed_recalls_combine(original, was, db, today)
  }
}

fn send_reminders(edit db: State, edit tx: Tx) {
  claim if succeeds { db.has_only_recalled_as_needed(old db, db.today(tx.now)) }

  today = db.today(tx.now)
  spec original = db.stock()
  for id in db.loan_ids(:out) {
    invariant every key: Text {
      is_same_or_reminded(original.loans.row(key), db.loans.row(key))
    }

    current = db.loan(id)
    if needs_reminder(current, today) {
      db.mail_borrower(edit tx, id, letters.reminder(db.item(current.item_id), current, today))
      db.loans.put(id, Loan { ..current, reminded_on: today })
    }
  }

  prove every id: Text {
    db.stock().shortfall(id, today) == original.shortfall(id, today)
  } by {
    falls_no_shorter(original, db.stock(), id, today)
    falls_no_shorter(db.stock(), original, id, today)
  }
}

spec fn is_same_or_reminded(old_loan: Loan?, new_loan: Loan?) -> Bool {
  (some(was), some(now)) = (old_loan, new_loan) else return old_loan == new_loan
  now == Loan { ..was, reminded_on: now.reminded_on }
}

const days_of_warning = 2

// A borrower is reminded once as the due date comes near, and once more when it has passed.
fn needs_reminder(current: Loan, today: Day) -> Bool {
  first_day: Int = if today > current.due { current.due + 1 } else { current.due - days_of_warning }
  is_reminded = current.reminded_on is some(day) and day >= first_day
  today >= first_day and not is_reminded
}
