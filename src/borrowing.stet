// A borrower's own loans and recalls.
import calls { Seen }
import server/backend { Now, Tx, User }
import ../share/days { Day }
import ../share/equipment { Lineup }
import ../share/holds { Place }
import ./state { State }
import ./stock { Stock }
import ./summaries { LoanSummary, summary, uncovered_models }

pub data OwnRecall { key id: Text, lineup: Lineup, place: Place }

pub data Overview { today: Day, loans: List<LoanSummary>, recalls: List<OwnRecall> }

export query mine(user: User, db: State, now: Now) -> Overview {
  claim if succeeds {
    every shown in result.loans {
      db.is_lent_to(shown.id, user.id) and shown.is_true_of(db, db.today(now))
    }
  }

  // No fee builds up where its borrower can't see it.
  claim if succeeds {
    every id: Text {
      if db.is_lent_to(id, user.id) {
        any shown in result.loans { shown.id == id }
      }
    }
  }

  today = db.today(now)
  loan_ids = db.own_loan_ids(user)
  uncovered = uncovered_models(db, loan_ids, today)
  Overview {
    today,
    loans: loan_ids.map(id => summary(db, id, uncovered, today)),
    recalls: db.own_recall_ids(user).map(id => own_recall(db.stock(), id)),
  }
}

fn own_recall(stock: Stock, id: Str) -> OwnRecall {
  OwnRecall { id, lineup: stock.lineup(stock.model_recalled(id)), place: stock.place_of(id) }
}

// Taking the due date that they saw keeps a second tab from using up another renewal.
export mutation renew(
  _: User,
  edit db: State,
  edit tx: Tx,
  loan_id: Text,
  seen_due: Seen<Day>,
) -> Day {
  (current, today) = (db.own_loan(tx, loan_id), db.today(tx.now))
  refusal =
    db.renewal_refusal(current, today, id => db.stock().first_uncovered(id, today) is not none)
  if refusal is some(why) { fail calls.invalid(why.sentence) }
  seen_due.check_unchanged(current.due)

  renewed = current.renewed(db.calendar, db.coming_last_day(today), today)
  db.loans.put(loan_id, renewed)
  renewed.due
}
