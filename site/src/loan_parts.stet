// How a loan is shown wherever it's listed.
import icons { Icon }
import widgets/menus
import ../../share/contact { Contact }
import ../../share/days { Day, count_days, day_name, full_date, short_date }
import ../../share/money { dollars }
import ../../share/moves { Cause, Move }
import ../../src/summaries { LoanRow, LoanSummary }
import ./item_parts { ItemLabel }

pub view StandingBadge(loan: LoanSummary) {
  match loan.standing {
    :overdue => <span class="badge danger">"{count_days(loan.days_late)} late"</span>
    :due_today => <span class="badge warning">"Due today"</span>
    :recalled => <span class="badge warning">"Recalled"</span>
    :on_time => <span class="badge">"On loan"</span>
    :returned => <span class="badge">"Returned"</span>
  }
}

pub view Moves(moves: [Move], today: Day) {
  if moves.is_empty() { return }
  <ol class="moves" aria-label="Why the due date moved">
    for i, move in moves key i {
      <li>
        <Icon name={icon_of(move.cause)}/>
        <p>
          <strong>"{short_date(move.was, today)} → {short_date(move.due, today)}."</strong>
          " {move.reason(today)}"
        </p>
        <small class="muted">"on {short_date(move.on, today)}"</small>
      </li>
    }
  </ol>
}

table icon_of(cause: Cause) -> icons.Drawing {
  :recalled(_)            => icons.undo_2
  :renewed                => icons.refresh_cw
  :renewed_to_last_day(_) => icons.refresh_cw
  :desk_closed            => icons.calendar_off
}

// One cell of any table of loans.
pub view LoanCell(loan: LoanSummary, field: Str) {
  match field {
    "item.name" => <ItemLabel item={loan.item}/>
    "out_on" => "{full_date(loan.out_on)}"
    "due" => <DueCell loan={loan}/>
    "returned_on" => "{loan.returned_on.map(day => full_date(day)) else "Still out"}"
    "days_late" => "{loan.days_late}"
    "fee" => <FeeCell loan={loan}/>
    else => <StandingBadge loan={loan}/>
  }
}

// The same for the staff's tables, which name the borrower too.
pub view LoanRowCell(row: LoanRow, field: Str) {
  if field == "loan.item.name" {
    <a class="item-link" href="/inventory/{row.loan.item_id}"><ItemLabel item={row.loan.item}/></a>
  } else if field.strip_prefix("loan.") is some(part) {
    <LoanCell loan={row.loan} field={part}/>
  } else if field == "borrower.name" {
    <ContactLabel person={row.borrower}/>
  } else if row.recalled_by is some(person) {
    <ContactLabel person={person}/>
  } else {
    "–"
  }
}

view ContactLabel(person: Contact) {
  <span>{person.name} <small class="address">{person.email}</small></span>
}

view DueCell(loan: LoanSummary) {
  <span class="due-cell">
    if not loan.moves.is_empty() {
      <menus.Popover
        class="ghost icon small"
        aria-label="Why {loan.item.tag}'s date moved"
        popup_label="Changes to the due date"
        popup_class="moves-popup"
      >
        view label() { <Icon name={icons.history}/> }
        <Moves moves={loan.moves} today={loan.today}/>
      </menus.Popover>
    }
    {day_name(loan.due, loan.today)}
  </span>
}

view FeeCell(loan: LoanSummary) {
  if loan.outcome is some(outcome) {
    <span class="muted">"{dollars(loan.fee)} {outcome.name}"</span>
  } else if loan.fee > 0 {
    <strong>{dollars(loan.fee)}</strong>
  } else {
    <span class="muted">"–"</span>
  }
}
