// A loan as the page shows it, to its borrower or to staff.
import fields
import server/backend { Staff }
import server/members { Members }
import ../share/contact { Contact }
import ../share/days { Day }
import ../share/equipment { ItemDetails }
import ../share/money { Money, Outcome }
import ../share/moves { Move }
import ../share/renewals { RenewalRefusal }
import ./loan { Loan }
import ./state { State }

// The most pressing comes first, which is how a table sorts them.
pub type Standing = overdue | due_today | recalled | on_time | returned

// `renewal_refusal` is none if it can be renewed.
pub data LoanSummary {
  key id: Text,
  item_id: Text,
  item: ItemDetails,
  today: Day,
  standing: Standing,
  out_on: Day,
  guaranteed_until: Day,
  notice_days: Int,
  due: Day,
  moves: List<Move>,
  recalled_on: Day?,
  renewal_refusal: RenewalRefusal?,
  returned_on: Day?,
  days_late: Int,
  daily_fee: Money,
  fee: Money,
  fee_limit: Money,
  outcome: Outcome?,
}

pub LoanSummary is fields.Fields { writes_null = true }

// Which of these loans' models have a line that isn't covered. That takes a look at every copy, so
// it's worked out once for a whole list.
pub fn uncovered_models(db: State, loan_ids: [Text], today: Day) -> Set<Text> {
  open_loans = loan_ids.map(id => db.loan(id)).filter(it => it.is_out())
  model_ids = Set.of(open_loans.map(it => db.model_of(it.item_id))).keys()
  Set.of(model_ids.filter(id => db.stock().first_uncovered(id, today) is not none))
}

pub fn summary(db: State, id: Str, uncovered: Set<Text>, today: Day) -> LoanSummary {
  claim succeeds == (db.loans.row(id) is some(found) and db.items.row(found.item_id) is not none)
  claim if succeeds { result.id == id and result.is_true_of(db, today) }

  // Until it's settled, nobody is shown a fee that's over the price, or one for being on time.
  claim if succeeds and result.outcome is none {
    0 <= result.fee <= result.item.price
      and (result.fee == 0 or (result.returned_on else today) > result.due)
  }

  saved = db.loan(id)
  item = db.item(saved.item_id).details
  LoanSummary {
    id,
    item_id: saved.item_id,
    item,
    today,
    standing: standing(saved, today),
    out_on: saved.agreed.out_on,
    guaranteed_until: saved.agreed.guaranteed_until,
    notice_days: saved.agreed.notice_days,
    due: saved.due,
    moves: saved.moves,
    recalled_on: saved.recalled_on,
    renewal_refusal: db.renewal_refusal(saved, today, model_id => uncovered.has(model_id)),
    returned_on: saved.returned_on,
    days_late: saved.days_late(today),
    daily_fee: saved.agreed.daily_fee,
    fee: saved.settlement?.amount else saved.late_fee(item.price, today),
    fee_limit: saved.fee_limit(item.price),
    outcome: saved.settlement?.outcome,
  }
}

// The dates and the reasons are the saved ones, and the fee is what was settled or has built up.
pub spec fn LoanSummary.is_true_of(self, db: State, today: Day) -> Bool {
  saved = db.loans.row(@id) else return false
  item = db.items.row(saved.item_id) else return false
  days_late = max(0, (saved.returned_on else today) - saved.due)
  limit = min(saved.agreed.price, item.details.price)
  built_up = min(saved.agreed.daily_fee.units * days_late, limit.units)
  @item == item.details
    and @due == saved.due
    and @moves == saved.moves
    and @returned_on == saved.returned_on
    and @days_late == days_late
    and @daily_fee == saved.agreed.daily_fee
    and @fee_limit == limit
    and @fee.units == (saved.settlement?.amount.units else built_up)
    and @outcome == saved.settlement?.outcome
}

fn standing(saved: Loan, today: Day) -> Standing {
  if not saved.is_out() { return :returned }
  if saved.due < today { return :overdue }
  if saved.due == today { return :due_today }
  if saved.recalled_on is none { :on_time } else { :recalled }
}

// Staff also see who borrowed the item, and who first recalled it.
pub data LoanRow { loan: LoanSummary, borrower: Contact, recalled_by: Contact? }

pub LoanRow is fields.Fields { writes_null = true }

pub fn loan_rows(
  db: State,
  staff: Staff,
  accounts: Members,
  ids: [Text],
  today: Day,
) -> List<LoanRow> {
  uncovered = uncovered_models(db, ids, today)
  ids.map(id => LoanRow {
    loan: summary(db, id, uncovered, today),
    borrower: db.contact_of(staff, accounts, db.borrower_of(staff, id)),
    recalled_by: db.first_recaller_of(staff, id)
      .map(person_id => db.contact_of(staff, accounts, person_id)),
  })
}
