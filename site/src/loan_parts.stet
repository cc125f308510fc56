// How a loan is shown wherever it's listed.
import ../../share/days { count_days, day_name, full_date }
import ../../share/money { dollars }
import ../../src/summaries { LoanRow, LoanSummary }
import ./item_parts { ItemLabel }

pub view StandingBadge(loan: LoanSummary) {
  match loan.standing {
    :overdue => <span class="badge danger">"{count_days(loan.days_late)} late"</span>
    :due_today => <span class="badge warning">"Due today"</span>
    :recalled => <span class="badge warning">"Recalled"</span>
    :on_time => <span class="badge">"On loan"</span>
    :returned => <span class="badge">"Returned"</span>
  }
}

// One cell of any table of loans.
pub view LoanCell(row: LoanRow, field: Text) {
  live loan = row.loan

  match field {
    "loan.item.name" => <ItemLabel item={@loan.item}/>
    "loan.out_on" => "{full_date(@loan.out_on)}"
    "loan.due" => "{day_name(@loan.due)}"
    "loan.standing" => <StandingBadge loan={@loan}/>
    "loan.fee" => if @loan.fee > 0 { {dollars(@loan.fee)} } else { <span class="muted">"–"</span> }
    else => "{row.borrower}"
  }
}
