// The terms in which claims speak of a State, mostly so that rules.stet can be proved from them.
// None of this runs, so it gives nothing away by reading the tables that say who people are.
part of state

// ## People

pub spec fn State.is_lent_to(self, loan_id: Str, person_id: Str) -> Bool {
  @borrowers.row(loan_id) == person_id
}

pub spec fn State.was_recalled_from_line(self, loan_id: Str, item_id: Str) -> Bool {
  @first_recallers.row(loan_id) is some(person_id) and @is_in_line(person_id, @model_of(item_id))
}

pub spec fn State.is_in_line(self, person_id: Str, model_id: Str) -> Bool {
  any id: Text {
    @recalls.row(id)?.model_id == model_id and @recallers.row(id) == person_id
  }
}

// ## What a checkout or a recall has to claim

pub spec fn State.begins_loan(self, before: State, id: Str, item_id: Str, today: Day) -> Bool {
  (some(saved), some(item)) = (@loans.row(id), before.items.row(item_id)) else return false
  before.loans.row(id) is none
    and before.borrowers.row(id) is none
    and @borrowers.differs_only_at(before.borrowers, id)
    and @borrowers.row(id) is not none
    and (if before.recall_holding(item_id) is some(recall_id) {
      @borrowers.row(id) == before.recallers.row(recall_id)
    })
    and not item.is_retired
    and saved.agreed == Agreement(before.terms, item.details, today)
    and saved.first_due() >= saved.agreed.guaranteed_until
    and @calendar.is_open(saved.first_due())
    and @is_same_or_recalled(
      id,
      Loan { item_id, agreed: saved.agreed, due: saved.first_due() },
      today,
    )
}

// The loan is out and unrecalled, and that recall is in its model's line.
pub spec fn State.may_recall(self, loan_id: Str, chosen: Loan, recall_id: Str) -> Bool {
  model_id = @recalls.row(recall_id)?.model_id else return false
  @stock().is_open_loan_of(model_id, loan_id, chosen) and chosen.recalled_on is none
}

// The proofs of privacy compare whole tables, and not just their rows.
pub spec fn State.loans_with(self, loan_id: Str, saved: Loan) -> Loans {
  var loans = copy @loans
  loans.put(loan_id, saved)
  loans
}

pub spec fn State.is_same_or_recalled(self, id: Str, old_loan: Loan?, today: Day) -> Bool {
  if @loans.row(id) == old_loan { return true }
  (some(was), some(now)) = (old_loan, @loans.row(id)) else return false
  was.is_out()
    and now.is_first_recall_of(was, @calendar, today)
    and @was_recalled_from_line(id, was.item_id)
    and not @stock().is_covered_without(@model_of(was.item_id), was.item_id, today)
}

// ## What a round has to claim

pub spec fn State.has_lost_only_lapsed_holds(self, before: State, today: Day) -> Bool {
  every id: Text {
    if @recallers.row(id) != before.recallers.row(id) {
      @recallers.row(id) is none
        and before.recalls.row(id) is some(recall)
        and recall.hold is some(hold)
        and hold.until < today
    }
  }
}

// Reminders aside, each loan is as it was, or else was on time and is recalled for a line that
// needs it. A line may still be uncovered.
pub spec fn State.has_only_recalled_as_needed(self, before: State, today: Day) -> Bool {
  identical(@calendar, before.calendar)
    and identical(@items, before.items)
    and identical(@recalls, before.recalls)
    and identical(@recallers, before.recallers)
    and (every id: Text { @is_same_or_needed(before, id, today) })
    and every model_id: Text {
      was = before.stock().shortfall(model_id, today)
      min(was, 0) <= @stock().shortfall(model_id, today) <= was
    }
}

// If that's true of two steps in a row, it's true of both together.
pub proof fn needed_recalls_combine(first: State, second: State, third: State, today: Day) {
  require second.has_only_recalled_as_needed(first, today)
    and third.has_only_recalled_as_needed(second, today)
  claim third.has_only_recalled_as_needed(first, today)
  claim every model_id: Text {
    if third.stock().is_stalled(model_id, today) { second.stock().is_stalled(model_id, today) }
  }
}

pub spec fn State.is_same_or_needed(self, before: State, id: Str, today: Day) -> Bool {
  is_same_name = @first_recallers.row(id) == before.first_recallers.row(id)
  (some(was), some(saved)) = (before.loans.row(id), @loans.row(id))
    else return is_same_name and @loans.row(id) == before.loans.row(id)
  now = Loan { ..saved, reminded_on: was.reminded_on }
  if now == was { return is_same_name }
  was.due >= today
    and now.is_first_recall_of(was, @calendar, today)
    and @was_recalled_from_line(id, was.item_id)
    and @stock().needs(@model_of(was.item_id), id, today)
}
