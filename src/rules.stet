// The rules that every change has to follow, whichever mutation, job or sign-up makes it. If one is
// broken, nothing is saved. Each `proved require` has `stet prove` show that no change breaks it.
//
// `rules` lists them by subject, and their functions follow in the same order, under the same
// headings. If a change breaks several, the first is reported, which state.tests relies on.
part of state

pub State is saved_state.Stored {
  keeps_members = true
  keeps_jobs = true
  staff_role = Role.staff.rank()  // The lowest rank for an export that takes `Staff`.

  fn rules(before: State, after: State, edit tx: Tx) {
    // A new table won't compile until it's listed here, as a reminder to give it a rule.
    State {
      calendar: _,
      terms: _,
      time_zone: _,
      last_day: _,
      mail_domains: _,
      items: _,
      loans: _,
      recalls: _,
      names: _,
      borrowers: _,
      recallers: _,
      first_recallers: _,
    } = after

    is_staff = tx.role >= Role.staff.rank()

    // ## Who may do what

    only_own_name = after.names.all_changes(before.names, (id, _, _) => id == tx.user_id)
    tx.guard_rule("only staff can set someone else's name", is_staff or only_own_name)

    tx.guard_rule(
      "a new account is invited, or is at a listed domain",
      admits_no_stranger(before, after, tx),
    )

    kept_own = tx.keeps_rule(
      "a student only places and cancels their own recalls",
      is_staff or only_own_recalls(before, after, tx),
    )
    proved require kept_own

    kept_desk = tx.keeps_rule("only staff run the desk", is_staff or leaves_desk(before, after))
    proved require kept_desk

    kept_domains = tx.keeps_rule(
      "only an admin changes the mail domains",
      tx.role >= Role.admin.rank() or after.mail_domains == before.mail_domains,
    )
    proved require kept_domains

    // ## A loan's record

    kept_deal =
      tx.keeps_rule("a checkout keeps its borrower and its terms", keeps_deals(before, after))
    proved require kept_deal

    kept_reasons =
      tx.keeps_rule("every move of a due date has a reason", explains_moves(before, after, tx.now))
    proved require kept_reasons

    // ## The calendar: closed days and the last day

    kept_open = tx.keeps_rule("a due date is only set to an open day", lands_open(before, after))
    proved require kept_open

    kept_clear = tx.keeps_rule(
      "nothing is left due on a day that's closed",
      clears_days(before, after, tx.now),
    )
    proved require kept_clear

    kept_short =
      tx.keeps_rule("a new closure lasts at most 120 days", closes_briefly(before, after))
    proved require kept_short

    kept_prompt = tx.keeps_rule(
      "a new closure begins at most 14 days ago",
      closes_promptly(before, after, tx.now),
    )
    proved require kept_prompt

    kept_excused = tx.keeps_rule(
      "a new closure leaves nothing that's out or owing due in it",
      clears_closures(before, after),
    )
    proved require kept_excused

    kept_harmless = tx.keeps_rule(
      "a change to the calendar costs no borrower time or money",
      closes_harmlessly(before, after, tx.now),
    )
    proved require kept_harmless

    kept_dates = tx.keeps_rule(
      "a change to the last day moves no due date",
      after.last_day == before.last_day or moves_no_date(before, after),
    )
    proved require kept_dates

    // ## Recalls

    kept_once =
      tx.keeps_rule("only its first recall shortens a checkout", shortens_once(before, after))
    proved require kept_once

    // The guaranteed period is kept by the `where` on Loan.
    kept_notice =
      tx.keeps_rule("a recall leaves the full notice", leaves_notice(before, after, tx.now))
    proved require kept_notice

    kept_recaller = tx.keeps_rule(
      "a checkout is only recalled for someone in its line",
      recalls_for_someone(before, after, tx.now),
    )
    proved require kept_recaller

    kept_need = tx.keeps_rule(
      "a loan is only recalled if its line isn't covered without it",
      recalls_only_in_need(before, after, tx.now),
    )
    proved require kept_need

    // ## Lines and holds
    // `invariants`, below, checks four more.

    kept_hold = tx.keeps_rule("a held copy is lent to nobody else", respects_holds(before, after))
    proved require kept_hold

    kept_turn = tx.keeps_rule(
      "a copy that comes back is only lent to the first who is waiting for one",
      lends_in_turn(before, after),
    )
    proved require kept_turn

    kept_model = tx.keeps_rule(
      "an item isn't moved while it or its new model has a line",
      moves_no_line(before, after),
    )
    proved require kept_model

    // ## Fees
    // These are about settling one. What it's worked out from is kept elsewhere: the daily fee
    // and the price by `begins_on_terms` and `keeps_deals`, and the days late by `ends_at_return`,
    // `extends_with_cause` and `closes_harmlessly`.

    kept_price = tx.keeps_rule("a fee never exceeds the item's price", caps_fees(before, after))
    proved require kept_price

    kept_charges =
      tx.keeps_rule("only a late return is charged, and only once", charges_once(before, after))
    proved require kept_charges

    kept_cashier = tx.keeps_rule(
      "only staff settle a fee, and never their own",
      settles_for_others(before, after, is_staff, tx.user_id),
    )
    proved require kept_cashier

    kept_amount =
      tx.keeps_rule("a fee is settled at just what has built up", charges_exactly(before, after))
    proved require kept_amount

    // ## Checkouts and returns

    kept_start =
      tx.keeps_rule("a checkout begins on that day's terms", begins_on_terms(before, after, tx.now))
    proved require kept_start

    kept_return =
      tx.keeps_rule("a return is dated today, and is final", ends_at_return(before, after, tx.now))
    proved require kept_return

    // ## Renewals, and anything else that puts off a due date

    kept_later = tx.keeps_rule(
      "only a closure or its borrower's renewal puts off a due date",
      extends_with_cause(before, after, tx.user_id, tx.now),
    )
    proved require kept_later

    kept_semester = tx.keeps_rule(
      "until the last day has passed, no renewal takes a loan past it",
      renews_within_semester(before, after, tx.now),
    )
    proved require kept_semester
  }

  // These are checked on every change, and on the rows that another release saved. Breaking one
  // would strand someone in line, or make some queries panic for everyone.
  fn invariants(before: State, after: State, edit checks: saved_state.Checks) {
    has_recaller = after.recalls.all_changes(before.recalls, (id, _, _) => after.is_paired(id))
      and after.recallers.all_changes(before.recallers, (id, _, _) => after.is_paired(id))
    checks.guard_rule("a recall and its recaller are saved together", has_recaller)

    checks.guard_rule(
      "a held copy is in, and is of the model that was recalled",
      holds_are_real(before, after),
    )
    checks.guard_rule(
      "no copy is on the shelf while someone waits for one",
      shelves_nothing_wanted(before, after),
    )

    is_served = after.recalls.all_old_rows(before.recalls, it => after.serves_line(it.model_id))
      and after.recalls.all_new_values(
        before.recalls,
        it => it.model_id,
        id => after.serves_line(id),
      )
      and after.items.all_changes(before.items, (id, old_item, _) => {
        old_item is none or after.serves_line(after.model_of(id))
      })
      and after.loans.all_changes(before.loans, (_, old_loan, new_loan) => {
        // Only a return can do it, and a closure may edit the loan of every copy.
        (some(was), some(loan)) = (old_loan, new_loan) else return true
        loan.is_out() == was.is_out() or after.serves_line(after.model_of(loan.item_id))
      })

    checks.guard_rule("a model that has a line has a copy that's recalled or held", is_served)
  }
}

// ## Who may do what

// However an account is made, it's given its name in the same change.
fn admits_no_stranger(before: State, after: State, tx: Tx) -> Bool {
  after.mail_domains.is_empty() or after.names.all_changes(before.names, (id, old_name, _) => {
    if old_name is not none { return true }
    member = tx.members.get(id) else return false
    member.invited or after.mail_domains.any(it => member.name.lower_ascii().ends_with("@{it}"))
  })
}

// A round acts for nobody. It removes a hold that has lapsed, and names someone else for a loan
// that it recalls, which is never an overdue one.
fn only_own_recalls(before: State, after: State, tx: Tx) -> Bool {
  signs_own_name = after.first_recallers.all_changes(before.first_recallers, (id, _, owner) => {
    owner == tx.user_id
      or (tx.user_id == "" and recalls_in_time(before, after, id, after.today(tx.now)))
  })

  signs_own_name and after.recallers.all_changes(before.recallers, (id, old_owner, new_owner) => {
    if new_owner is some(owner) { return old_owner is none and owner == tx.user_id }
    old_owner == tx.user_id
      or (before.recalls.get(id) is some(recall) and recall.has_lapsed(after.today(tx.now)))
  })
}

fn recalls_in_time(before: State, after: State, loan_id: Str, today: Day) -> Bool {
  (some(was), some(loan)) = (before.loans.get(loan_id), after.loans.get(loan_id)) else return false
  was.recalled_on is none and loan.recalled_on is not none and was.due >= today
}

// A checkout and a return each give `returned_on` a new value.
fn leaves_desk(before: State, after: State) -> Bool {
  after.calendar == before.calendar
    and after.terms == before.terms
    and after.time_zone == before.time_zone
    and after.last_day == before.last_day
    and after.items.all_changes(before.items, (_, _, _) => false)
    and after.loans.all_new_values(before.loans, loan => loan.returned_on, _ => false)
}

// ## A loan's record

fn keeps_deals(before: State, after: State) -> Bool {
  after.borrowers.all_old_rows(before.borrowers, _ => false)
    and all_loan_edits(before, after, (_, was, loan) => {
      loan.item_id == was.item_id and loan.agreed == was.agreed
    })
}

// `extends_with_cause` tests which reason is given for a later date.
fn explains_moves(before: State, after: State, now: Moment) -> Bool {
  today = after.today(now)
  all_loan_edits(before, after, (_, was, loan) => {
    if loan.due == was.due { return loan.moves == was.moves }
    move = loan.moves.last() else return false
    loan.moves == was.moves + [move]
      and (move.on, move.was, move.due) == (today, was.due, loan.due)
      and (move.cause is :recalled(_)) == (loan.due < was.due)
  })
}

// ## The calendar: closed days and the last day

fn lands_open(before: State, after: State) -> Bool {
  after.loans.all_new_values(before.loans, loan => loan.due, due => after.calendar.is_open(due))
}

fn clears_days(before: State, after: State, now: Moment) -> Bool {
  if after.calendar == before.calendar and after.time_zone == before.time_zone { return true }

  today = after.today(now)
  after.loan_ids(:out).all(id => {
    after.loans.get(id) is some(loan) and (loan.due < today or after.calendar.is_open(loan.due))
  })
}

// This isn't a `where` on Closure, since an earlier release may have saved a longer one.
fn closes_briefly(before: State, after: State) -> Bool {
  all_new_closures(before, after, closure => closure.last - closure.first + 1 <= 120)
}

fn closes_promptly(before: State, after: State, now: Moment) -> Bool {
  today = after.today(now)
  all_new_closures(before, after, closure => today - closure.first <= 14)
}

fn clears_closures(before: State, after: State) -> Bool {
  all_new_closures(before, after, closure => {
    after.has_none_due_in(:out, closure) and after.has_none_due_in(:owing, closure)
  })
}

pub fn State.has_none_due_in(self, stage: Stage, closure: Closure) -> Bool {
  @loan_ids(stage).all(id => {
    @loans.get(id) is some(loan) and (loan.due < closure.first or loan.due > closure.last)
  })
}

// Besides the days late, a fee only goes by its item's price and by what was agreed.
fn closes_harmlessly(before: State, after: State, now: Moment) -> Bool {
  if after.calendar == before.calendar { return true }

  today = after.today(now)
  after.time_zone == before.time_zone
    and after.items.all_changes(before.items, (_, _, _) => false)
    and all_loan_edits(before, after, (_, was, loan) => {
      loan.due >= was.due
        and loan.days_late(today) <= was.days_late(today)
        and loan.settlement == was.settlement
    })
}

fn moves_no_date(before: State, after: State) -> Bool {
  all_loan_edits(before, after, (_, was, loan) => loan.due == was.due)
}

// ## Recalls

fn shortens_once(before: State, after: State) -> Bool {
  all_loan_edits(before, after, (_, was, loan) => {
    if was.recalled_on is none { return loan.due >= was.due or loan.recalled_on is not none }
    loan.due >= was.due and loan.recalled_on == was.recalled_on
  })
}

fn leaves_notice(before: State, after: State, now: Moment) -> Bool {
  today = after.today(now)
  all_loan_edits(before, after, (_, was, loan) => {
    loan.due >= was.due or loan.due - today >= was.agreed.notice_days
  })
}

fn recalls_for_someone(before: State, after: State, now: Moment) -> Bool {
  today = after.today(now)
  all_loan_edits(before, after, (id, was, loan) => {
    if loan.recalled_on == was.recalled_on { return true }
    loan.recalled_on == today and loan.is_out() and after.has_recaller_in_line(id, loan.item_id)
  })
}

fn State.has_recaller_in_line(self, loan_id: Str, item_id: Str) -> Bool {
  claim result == @was_recalled_from_line(loan_id, item_id)

  person_id = @first_recallers.get(loan_id) else return false
  @line_for(@model_of(item_id)).any(recall_id => @recallers.get(recall_id) == person_id)
}

fn recalls_only_in_need(before: State, after: State, now: Moment) -> Bool {
  today = after.today(now)
  all_loan_edits(before, after, (_, was, loan) => {
    loan.recalled_on == was.recalled_on
      or not after.stock().is_covered_without(after.model_of(loan.item_id), loan.item_id, today)
  })
}

// ## Lines and holds

fn respects_holds(before: State, after: State) -> Bool {
  after.loans.all_changes(before.loans, (id, old_loan, new_loan) => {
    (none, some(loan)) = (old_loan, new_loan) else return true
    recall_id = before.recall_holding(loan.item_id) else return true
    after.borrowers.get(id) == before.recallers.get(recall_id)
  })
}

// A copy that's returned and lent in one change is never held or on the shelf, so the rules about
// those don't see it.
fn lends_in_turn(before: State, after: State) -> Bool {
  after.loans.all_changes(before.loans, (id, old_loan, new_loan) => {
    (none, some(loan)) = (old_loan, new_loan) else return true
    if before.open_loan_of(loan.item_id) is none { return true }
    first_id = before.stock().waiting_for(before.model_of(loan.item_id)).first() else return true
    after.borrowers.get(id) == before.recallers.get(first_id)
  })
}

fn moves_no_line(before: State, after: State) -> Bool {
  after.items.all_changes(before.items, (id, old_item, new_item) => {
    (some(was), some(item)) = (old_item, new_item) else return true
    item.model == was.model
      or (before.line_length(was.model_id(id)) == 0 and before.line_length(item.model_id(id)) == 0)
  })
}

// ## Fees

fn caps_fees(before: State, after: State) -> Bool {
  after.loans.all_changes(before.loans, (_, old_loan, new_loan) => {
    loan = new_loan else return true
    settlement = loan.settlement else return true
    old_loan?.settlement == settlement
      or (after.items.get(loan.item_id) is some(item)
        and settlement.amount <= min(item.details.price, loan.agreed.price))
  })
}

fn charges_once(before: State, after: State) -> Bool {
  after.loans.all_changes(before.loans, (_, old_loan, new_loan) => {
    if new_loan?.settlement == old_loan?.settlement { return true }
    was = old_loan else return false
    was.settlement is none and was.returned_on is some(day) and day > was.due
  })
}

fn settles_for_others(before: State, after: State, is_staff: Bool, user_id: Str) -> Bool {
  after.loans.all_changes(before.loans, (id, old_loan, new_loan) => {
    new_loan?.settlement == old_loan?.settlement
      or (is_staff and after.borrowers.get(id) != user_id)
  })
}

// This doesn't call `Loan.late_fee`, which is the code that it checks.
fn charges_exactly(before: State, after: State) -> Bool {
  all_loan_edits(before, after, (_, was, loan) => {
    if loan.settlement == was.settlement { return true }
    (some(item), some(day)) = (after.items.get(was.item_id), was.returned_on) else return false
    built_up = was.agreed.daily_fee.units * (day - was.due)
    loan.settlement?.amount.units == min(built_up, min(item.details.price, was.agreed.price).units)
  })
}

// ## Checkouts and returns

// This doesn't call `Agreement.new`, or a mistake there would change the rule along with the code.
fn begins_on_terms(before: State, after: State, now: Moment) -> Bool {
  (today, terms) = (after.today(now), before.terms)
  after.loans.all_changes(before.loans, (id, old_loan, new_loan) => {
    (none, some(loan)) = (old_loan, new_loan) else return true
    item = before.items.get(loan.item_id) else return false
    after.borrowers.has(id)
      and not item.is_retired
      and loan.agreed.out_on == today
      and loan.agreed.guaranteed_until - today == terms.guaranteed_days
      and loan.agreed.notice_days == terms.notice_days
      and loan.agreed.renewals == terms.renewals
      and loan.agreed.renewal_days == terms.loan_days
      and loan.agreed.daily_fee == item.details.daily_fee
      and loan.agreed.price == item.details.price
  })
}

// A fee goes by the due date and the day of the return, so only a closure may change it afterward.
fn ends_at_return(before: State, after: State, now: Moment) -> Bool {
  today = after.today(now)
  all_loan_edits(before, after, (_, was, loan) => {
    if was.is_out() and loan.is_out() { return true }
    loan.returned_on == (was.returned_on else today)
      and (loan.due == was.due or (not was.is_out() and is_excused(before, after, was)))
  })
}

// ## Renewals, and anything else that puts off a due date

// Putting off an overdue or returned loan wipes out some of its fee, so that takes a new closure.
fn extends_with_cause(before: State, after: State, user_id: Str, now: Moment) -> Bool {
  today = after.today(now)
  all_loan_edits(before, after, (id, was, loan) => {
    if loan.due <= was.due { return true }
    is_running = was.is_out() and was.due >= today
    cause = loan.moves.last()?.cause else return false
    if cause is :desk_closed {
      return (is_running or is_excused(before, after, was))
        and loan.due == after.calendar.next_open(was.due)
    }

    is_running
      and before.borrowers.get(id) == user_id
      and loan.recalled_on is none
      and after.items.get(loan.item_id)?.is_retired == false
      and before.stock().first_uncovered(before.model_of(loan.item_id), today) is none
      and was.moves.count(move => move.cause is :renewed | :renewed_to_last_day(_))
        < was.agreed.renewals
      and after.is_renewal_of(was, loan.due, cause, today)
  })
}

// A renewal is for the agreed length, unless the last day cuts it short and its reason says so.
fn State.is_renewal_of(self, was: Loan, due: Day, cause: Cause, today: Day) -> Bool {
  usual = @calendar.next_open(was.due + was.agreed.renewal_days)
  match cause {
    :renewed => due == usual
    :renewed_to_last_day(last) =>
      @last_day == last and today <= last < usual and due == @calendar.previous_open(last)
    else => false
  }
}

// This doesn't call `coming_last_day`, or a mistake there would change the rule along with the
// code.
fn renews_within_semester(before: State, after: State, now: Moment) -> Bool {
  last = after.last_day else return true
  last < after.today(now) or all_loan_edits(before, after, (_, was, loan) => {
    loan.due <= was.due or loan.due <= last or loan.moves.last()?.cause is some(:desk_closed)
  })
}

// ## What `invariants` checks of lines and holds

fn State.is_paired(self, recall_id: Str) -> Bool {
  @recalls.has(recall_id) == @recallers.has(recall_id)
}

fn holds_are_real(before: State, after: State) -> Bool {
  all_touched_copies(before, after, item_id => {
    recall_id = after.recall_holding(item_id) else return true
    after.items.get(item_id)?.is_retired == false
      and after.open_loan_of(item_id) is none
      and after.model_of(item_id) == after.recall(recall_id).model_id
  })
}

// This can be broken by freeing a copy, or by leaving someone without a hold.
fn shelves_nothing_wanted(before: State, after: State) -> Bool {
  all_touched_copies(before, after, id => not after.is_wanted_on_shelf(id))
    and after.recalls.all_new_values(
      before.recalls,
      it => (copy it.model_id, it.hold is none),
      ((model_id, is_waiting)) => {
        not is_waiting or not after.copies_of(model_id).any(id => after.is_wanted_on_shelf(id))
      },
    )
}

fn State.is_wanted_on_shelf(self, item_id: Str) -> Bool {
  @waiting_count(@model_of(item_id)) > 0
    and @items.get(item_id)?.is_retired == false
    and @stock().whereabouts(item_id) is :on_shelf
}

// Tests the id of each item that changed, or that has a loan or a hold that did.
fn all_touched_copies(before: State, after: State, rule: fn(Text) -> Bool) -> Bool {
  after.items.all_changes(before.items, (id, _, _) => rule(id))
    and after.loans.all_changes(before.loans, (_, _, loan) => loan is some(it) and rule(it.item_id))
    and after.recalls.all_changes(before.recalls, (_, old_recall, new_recall) => {
      [old_recall?.hold, new_recall?.hold].all(hold => hold.map(it => rule(it.item_id)) else true)
    })
}

fn State.serves_line(self, model_id: Str) -> Bool {
  @line_length(model_id) > @waiting_count(model_id)
    or @line_length(model_id) == 0
    or @stock().copies_in_service(model_id).any(id => @open_loan_of(id)?.1.recalled_on is not none)
}

fn State.waiting_count(self, model_id: Str) -> Int { @recalls.count_by(it => it.waiting, model_id) }

// ## Helpers that several sections share

// Tests each loan that changed, as it was and as it is. None may be removed. A new one is compared
// with the checkout that staff asked for, since it may have been recalled from the start.
fn all_loan_edits(before: State, after: State, rule: fn(Text, Loan, Loan) -> Bool) -> Bool {
  after.loans.all_changes(before.loans, (id, old_loan, new_loan) => {
    loan = new_loan else return false
    if old_loan is some(was) { return rule(id, was, loan) }

    due = loan.first_due()
    due >= loan.agreed.guaranteed_until
      and rule(id, Loan { item_id: loan.item_id, agreed: loan.agreed, due }, loan)
  })
}

fn all_new_closures(before: State, after: State, rule: fn(Closure) -> Bool) -> Bool {
  after.calendar == before.calendar
    or after.calendar.closures.all(it => before.calendar.closures.has(it) or rule(it))
}

// Whether this change adds a closure that has the loan's due date, while its fee is still open.
fn is_excused(before: State, after: State, was: Loan) -> Bool {
  (was.is_out() or (was.returned_on is some(day) and day > was.due and was.settlement is none))
    and not all_new_closures(before, after, it => was.due < it.first or was.due > it.last)
}
