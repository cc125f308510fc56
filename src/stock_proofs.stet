// The terms in which claims speak of a Stock, and the lemmas that their proofs use. None of this
// runs.
part of stock

// ## Copies and cover

spec fn Stock.ids_in_service(self, model_id: Str) -> [Text] {
  @items.rows_with(it => it.in_service, Text(model_id)).keys()
}

pub spec fn Stock.is_open_loan_of(self, model_id: Str, loan_id: Str, saved: Loan) -> Bool {
  identical(@loans.row(loan_id), some(saved))
    and saved.is_out()
    and @items.row(saved.item_id) is some(item)
    and not item.is_retired
    and item.model_id(saved.item_id) == model_id
}

spec fn has_covering_loan(loans: Loans, item_id: Str, today: Day) -> Bool {
  any id: Text {
    loans.row(id) is some(saved)
      and saved.item_id == item_id
      and saved.is_out()
      and saved.recalled_on is not none
      and saved.due >= today
  }
}

// How many more people are waiting than its recalled loans can serve. Unlike `Stock.cover`, this
// is sure to return, which a loop's proof needs.
pub spec fn Stock.shortfall(self, model_id: Str, today: Day) -> Int {
  @recalls.rows_with(it => it.waiting, Text(model_id)).size()
    - @ids_in_service(model_id).count(id => has_covering_loan(@loans, id, today))
}

// The line isn't covered, though a loan that's neither recalled nor overdue could help to cover it.
pub spec fn Stock.is_stalled(self, model_id: Str, today: Day) -> Bool {
  @shortfall(model_id, today) > 0 and any id: Text {
    @loans.row(id) is some(saved)
      and @is_open_loan_of(model_id, id, saved)
      and saved.recalled_on is none
      and saved.due >= today
  }
}

// ## Counting cover

proof fn counts_once(loans: Loans, copies: [Text], item_id: Str, today: Day) {
  require every i in 0..copies.size {
    every j in 0..i { copies[j] != copies[i] }
  }

  claim if copies.has(item_id) and has_covering_loan(loans, item_id, today) {
    copies.count(id => id != item_id and has_covering_loan(loans, id, today))
      == copies.count(id => has_covering_loan(loans, id, today)) - 1
  }

  at = copies.find(item_id) else return
  count_differs_at(
    copies,
    at,
    id => has_covering_loan(loans, id, today),
    id => id != item_id and has_covering_loan(loans, id, today),
  )
}

// Editing one copy's loan does nothing for what the other copies cover.
pub proof fn covers_no_more_without(
  was: Loans,
  now: Loans,
  copies: [Text],
  loan_id: Text,
  item_id: Text,
  today: Day,
) {
  require now.differs_only_at(was, loan_id) and now.row(loan_id)?.item_id == item_id
  claim copies.count(id => id != item_id and has_covering_loan(now, id, today))
    <= copies.count(id => has_covering_loan(was, id, today))

  prove every id in copies {
    if id != item_id and has_covering_loan(now, id, today) { has_covering_loan(was, id, today) }
  }
}

// ## What a round does to cover

// Some loans may have been recalled, but none has become overdue, and nothing else matters to a
// line.
pub spec fn Stock.has_lost_no_cover(self, was: Stock, today: Day) -> Bool {
  identical(@items, was.items) and identical(@recalls, was.recalls) and every id: Text {
    match (was.loans.row(id), @loans.row(id)) {
      (some(before), some(after)) => after.item_id == before.item_id
        and after.is_out() == before.is_out()
        and (after.due >= today) == (before.due >= today)
        and (before.recalled_on is none or after.recalled_on is not none)
      (before, after) => before == after
    }
  }
}

pub proof fn falls_no_shorter(was: Stock, now: Stock, model_id: Text, today: Day) {
  require now.has_lost_no_cover(was, today)
  claim now.shortfall(model_id, today) <= was.shortfall(model_id, today)

  prove every id in was.ids_in_service(model_id) {
    if has_covering_loan(was.loans, id, today) { has_covering_loan(now.loans, id, today) }
  }
}

// The loan helps to cover this model's line, which has no cover to spare.
pub spec fn Stock.needs(self, model_id: Str, loan_id: Str, today: Day) -> Bool {
  @loans.row(loan_id) is some(saved)
    and @is_open_loan_of(model_id, loan_id, saved)
    and saved.recalled_on is not none
    and saved.due >= today
    and @shortfall(model_id, today) >= 0
}

// Editing one loan covers one more person at most, and only in its own model's line.
proof fn covers_one_at_most(was: Stock, now: Stock, loan_id: Text, model_id: Text, today: Day) {
  require identical(now.items, was.items) and identical(now.recalls, was.recalls)
  require now.loans.differs_only_at(was.loans, loan_id) and now.loans.row(loan_id) is not none

  spec is_its_own =
    now.loans.row(loan_id) is some(saved) and now.is_open_loan_of(model_id, loan_id, saved)
  claim now.shortfall(model_id, today) >= was.shortfall(model_id, today) - Int(is_its_own)

  edited = now.loans.row(loan_id) else return
  copies = was.ids_in_service(model_id)
  covers_no_more_without(was.loans, now.loans, copies, loan_id, edited.item_id, today)
  counts_once(now.loans, copies, edited.item_id, today)
  if not is_its_own or not has_covering_loan(now.loans, edited.item_id, today) {
    prove every id in copies {
      if has_covering_loan(now.loans, id, today) { has_covering_loan(was.loans, id, today) }
    }
  }
}

// Recalling one loan for a line that's short leaves no line shorter, and none with cover to spare.
pub proof fn covers_as_needed(was: Stock, now: Stock, loan_id: Text, model_id: Text, today: Day) {
  require now.has_lost_no_cover(was, today) and now.loans.differs_only_at(was.loans, loan_id)
  require now.loans.row(loan_id) is some(saved) and now.is_open_loan_of(model_id, loan_id, saved)
  require was.shortfall(model_id, today) > 0
  claim every id: Text {
    min(was.shortfall(id, today), 0) <= now.shortfall(id, today) <= was.shortfall(id, today)
  }

  prove every id: Text { now.shortfall(id, today) <= was.shortfall(id, today) } by {
    falls_no_shorter(was, now, id, today)
  }

  prove every id: Text { now.shortfall(id, today) >= min(was.shortfall(id, today), 0) } by {
    covers_one_at_most(was, now, loan_id, id, today)
  }
}
