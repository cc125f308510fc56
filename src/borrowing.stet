// A borrower's own loans and recalls.
import calls { Seen }
import server/backend { Now, Tx, User }
import ../share/days { Day }
import ../share/equipment { Lineup, ModelCopy }
import ./state { State }
import ./summaries { LoanSummary, summary, uncovered_models }

// `held` is the copy that's ready for them.
pub data OwnRecall { key id: Text, lineup: Lineup, held: ModelCopy?, place: Int }

pub data Overview { today: Day, loans: List<LoanSummary>, recalls: List<OwnRecall> }

export query mine(user: User, db: State, now: Now) -> Overview {
  claim if succeeds {
    every shown in result.loans {
      db.is_lent_to(shown.id, user.id) and shown.is_true_of(db, db.today(now))
    }
  }

  // No fee builds up where its borrower can't see it.
  claim if succeeds {
    every id: Text {
      if db.is_lent_to(id, user.id) {
        any shown in result.loans { shown.id == id }
      }
    }
  }

  today = db.today(now)
  loan_ids = db.own_loan_ids(user)
  uncovered = uncovered_models(db, loan_ids, today)
  Overview {
    today,
    loans: loan_ids.map(id => summary(db, id, uncovered, today)),
    recalls: db.own_recall_ids(user).map(id => own_recall(db, id)),
  }
}

fn own_recall(db: State, id: Str) -> OwnRecall {
  recall = db.recall(id)
  OwnRecall {
    id,
    lineup: db.stock().lineup(recall.model_id),
    held: recall.hold.map(it => ModelCopy {
      item: db.item(it.item_id).details,
      whereabouts: :held(it.until),
    }),
    place: (db.line_for(recall.model_id).find(id) else panic("a recall is in its line")) + 1,
  }
}

// Taking the due date that they saw keeps a second tab from using up another renewal.
export mutation renew(
  _: User,
  edit db: State,
  edit tx: Tx,
  loan_id: Text,
  seen_due: Seen<Day>,
) -> Day {
  (current, today) = (db.own_loan(tx, loan_id), db.today(tx.now))
  refusal =
    db.renewal_refusal(current, today, id => db.stock().first_uncovered(id, today) is not none)
  if refusal is some(why) { fail calls.invalid(why.sentence) }
  seen_due.check_unchanged(current.due)

  renewed = current.renewed(db.calendar, db.coming_last_day(today), today)
  db.loans.put(loan_id, renewed)
  renewed.due
}
