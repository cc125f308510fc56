// Late fees, which staff collect or waive once the item is back.
import calls { Seen }
import server/backend { Now, Staff, Tx }
import ../share/money { Money, Outcome }
import ./loan { Loan, Settlement }
import ./state { State }
import ./summaries { LoanRow, loan_rows }

pub data Ledger { owed: List<LoanRow>, growing: List<LoanRow>, settled: List<LoanRow> }

// Older fees are still in each item's history.
const most_settled = 500

export query ledger(staff: Staff, now: Now) -> Ledger {
  (db, accounts) = state.with_accounts()
  today = db.today(now)
  overdue_ids = db.loan_ids(:out).filter(id => db.loan(id).due < today)
  var settled_ids = db.loan_ids(:settled).reversed()
  settled_ids.truncate(most_settled)
  Ledger {
    owed: loan_rows(db, staff, accounts, db.loan_ids(:owing), today),
    growing: loan_rows(db, staff, accounts, overdue_ids, today),
    settled: loan_rows(db, staff, accounts, settled_ids, today),
  }
}

// A change of price can change a fee, so this takes the amount that staff were looking at.
export mutation settle(
  staff: Staff,
  edit db: State,
  edit tx: Tx,
  loan_id: Text,
  seen_fee: Seen<Money>,
  outcome: Outcome,
) {
  (saved, today) = (db.loan(loan_id), db.today(tx.now))
  match saved.stage() {
    :out => fail calls.invalid("A fee can't be settled until the item is back.")
    :nothing_owed => fail calls.invalid("There's no fee for that checkout.")
    :settled => fail calls.invalid("That fee has already been settled.")
    :owing => {}
  }

  if db.borrower_of(staff, loan_id) == tx.user_id {
    fail calls.forbidden("Ask a colleague to settle your own fee.")
  }

  amount = saved.late_fee(db.item(saved.item_id).details.price, today)
  seen_fee.check_unchanged(amount)
  db.loans.put(loan_id, Loan { ..saved, settlement: Settlement { amount, outcome, on: today } })
}
