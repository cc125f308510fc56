// One checkout, and the rules for its due date and its late fee. A loan doesn't say who borrowed
// the item or who recalled it, so nothing that's worked out from one can give them away.
import ../share/calendar { Calendar, Closure }
import ../share/days { Day }
import ../share/equipment { ItemDetails }
import ../share/money { DailyFee, Money, Outcome, Price }
import ../share/moves { Cause, Move }
import ../share/renewals { RenewalRefusal }
import ../share/terms { DayCount, Renewals, Terms }

// What the borrower was told at checkout. Later changes to the desk's terms don't affect it.
pub data Agreement {
  out_on: Day,
  guaranteed_until: Day,
  notice_days: DayCount,
  renewals: Renewals,
  renewal_days: DayCount,
  daily_fee: DailyFee,
  price: Price,
}

pub fn Agreement.new(terms: Terms, item: ItemDetails, today: Day) -> Agreement {
  claim result.guaranteed_until == today + terms.guaranteed_days
  claim result.notice_days == terms.notice_days and result.price == item.price

  Agreement {
    out_on: today,
    guaranteed_until: today + terms.guaranteed_days,
    notice_days: terms.notice_days,
    renewals: terms.renewals,
    renewal_days: terms.loan_days,
    daily_fee: item.daily_fee,
    price: item.price,
  }
}

pub data Settlement { amount: Money, outcome: Outcome, on: Day }

// `recalled_on` is the day of the first recall, even if that didn't move the date.
pub data Loan {
  item_id: Text,
  agreed: Agreement,
  due: Day,
  moves: List<Move> = [],
  recalled_on: Day? = none,
  reminded_on: Day? = none,
  returned_on: Day? = none,
  settlement: Settlement? = none,
} where agreed.guaranteed_until <= due

pub fn Loan.is_out(self) -> Bool { @returned_on is none }

pub type Stage = out | nothing_owed | owing | settled

pub fn Loan.stage(self) -> Stage {
  day = @returned_on else return :out
  if @settlement is not none { return :settled }
  if day > @due and @agreed.daily_fee > 0 { :owing } else { :nothing_owed }
}

// ## Due dates

// The date that staff chose at checkout.
pub fn Loan.first_due(self) -> Day { @moves.first()?.was else @due }

// Only the first recall has any effect. It brings the due date forward to the first open day that
// leaves both the guaranteed period and the notice, if that's any sooner.
pub fn Loan.recalled(self, calendar: Calendar, today: Day) -> Loan {
  claim result.due <= @due and result.recalled_on is not none
  claim if @recalled_on is not none { identical(result, self) }
  claim if result.due != @due { @may_be_recalled_to(result.due, calendar, today) }

  claim if @recalled_on is none { result.is_first_recall_of(self, calendar, today) }

  // Whoever recalled it doesn't wait a day longer than they have to.
  claim if @recalled_on is none {
    every day: Day {
      if day < result.due { not @may_be_recalled_to(day, calendar, today) }
    }
  }

  // A borrower who was on time is never made late on the spot.
  claim if @due >= today { result.due >= today }

  if @recalled_on is not none { return self }

  marked = Loan { ..self, recalled_on: today }
  notice_ends: Day = today + @agreed.notice_days
  earliest = max(@agreed.guaranteed_until, notice_ends)
  if calendar.next_open(earliest) >= @due { return marked }

  cause = Cause.recalled(
    if earliest > notice_ends { :guaranteed_period } else { :notice(@agreed.notice_days) }
  )
  marked.moved_to(earliest, cause, calendar, today)
}

pub spec fn Loan.is_first_recall_of(self, was: Loan, calendar: Calendar, today: Day) -> Bool {
  is_marked = was.recalled_on is none
    and self == Loan { ..was, recalled_on: today, due: @due, moves: @moves }
  if @due == was.due { return is_marked and @moves == was.moves }
  move = @moves.last() else return false
  is_marked
    and @due < was.due
    and was.may_be_recalled_to(@due, calendar, today)
    and @moves == was.moves + [move]
    and (move.on, move.was, move.due) == (today, was.due, @due)
    and move.cause is :recalled(_)
}

spec fn Loan.may_be_recalled_to(self, day: Day, calendar: Calendar, today: Day) -> Bool {
  day >= @agreed.guaranteed_until and day - today >= @agreed.notice_days and calendar.is_open(day)
}

// Of a model's open loans and their ids, finds the one to recall next. Ids are in checkout order.
pub fn next_to_recall(loans: [(Text, Loan)], calendar: Calendar, today: Day) -> (Text, Loan)? {
  claim (result is none) == loans.all(((_, it)) => it.recalled_on is not none)
  claim if result is some(chosen) { loans.has(chosen) and chosen.1.recalled_on is none }

  // The line isn't left hoping for an overdue loan, or a later one, while there's a better one.
  claim if result is some((_, chosen)) {
    every pair in loans {
      if pair.1.recalled_on is none and pair.1.due >= today {
        chosen.due >= today
          and chosen.recalled(calendar, today).due <= pair.1.recalled(calendar, today).due
      }
    }
  }

  unrecalled = loans.filter(((_, it)) => it.recalled_on is none)
  unrecalled.min_by(((id, it)) => {
    due = it.recalled(calendar, today).due
    (it.due < today, due, it.due - due, id[..])
  })
}

// It's out, or it came back late and isn't settled. Any other loan's due date is final.
pub fn Loan.may_be_put_off(self) -> Bool {
  day = @returned_on else return true
  day > @due and @settlement is none
}

// The calendar doesn't say which weekdays were open in the past. So a due date that has passed only
// counts if it's in the closure that's being `added`.
pub fn Loan.falls_due_while_closed(
  self,
  calendar: Calendar,
  today: Day,
  added: Closure? = none,
) -> Bool {
  is_in_added = added is some(closure) and closure.first <= @due <= closure.last
  not calendar.is_open(@due)
    and ((@is_out() and @due >= today) or (is_in_added and @may_be_put_off()))
}

pub fn Loan.put_off(self, calendar: Calendar, today: Day) -> Loan {
  claim result.due >= @due and calendar.is_open(result.due)

  // On no day does the borrower owe more for it.
  claim every price: Price {
    every day: Day { result.late_fee(price, day) <= @late_fee(price, day) }
  }

  @moved_to(@due, :desk_closed, calendar, today)
}

// Whether the desk opens again after the due date, by the semester's last day if there is one.
pub fn Loan.has_time_to_gain(self, calendar: Calendar, last_day: Day?) -> Bool {
  last = last_day else return true
  calendar.previous_open(last) > @due
}

pub fn Loan.renewed(self, calendar: Calendar, last_day: Day?, today: Day) -> Loan {
  require @has_time_to_gain(calendar, last_day)
  claim result.due > @due and calendar.is_open(result.due)
  claim if last_day is some(last) { result.due <= last }

  // It's only shorter than agreed if every later open day is past the last day.
  claim result.due >= @due + @agreed.renewal_days
    or (last_day is some(last) and every day: Day {
      if result.due < day <= last { not calendar.is_open(day) }
    })

  wanted: Day = @due + @agreed.renewal_days
  if last_day is some(last) and calendar.next_open(wanted) > last {
    return @moved_to(last, :renewed_to_last_day(last), calendar, today)
  }

  @moved_to(wanted, :renewed, calendar, today)
}

pub fn Loan.renewals_left(self) -> Int {
  @agreed.renewals - @moves.count(move => move.cause is :renewed | :renewed_to_last_day(_))
}

// Gives the first reason that applies, or none if it can be renewed.
pub fn Loan.renewal_refusal(
  self,
  is_retired: Bool,
  is_uncovered: Bool,
  calendar: Calendar,
  last_day: Day?,
  today: Day,
) -> RenewalRefusal? {
  if not @is_out() { return :returned }
  if is_retired { return :retired }
  if @recalled_on is not none { return :recalled }
  if @due < today { return :overdue }
  if not @has_time_to_gain(calendar, last_day) { return :at_last_day }
  if @renewals_left() <= 0 { return :none_left }
  if is_uncovered { return :uncovered }
  none
}

// Every due date moves by way of this, so each lands on an open day and has a reason. That's the
// next open day, unless it mustn't pass the last day.
fn Loan.moved_to(self, wanted: Day, cause: Cause, calendar: Calendar, today: Day) -> Loan {
  due = match cause {
    :renewed_to_last_day(_) => calendar.previous_open(wanted)
    else => calendar.next_open(wanted)
  }

  move = Move { on: today, was: @due, due, cause, skipped: calendar.why_closed(wanted) }
  Loan { ..self, due, moves: @moves + [move] }
}

// ## Late fees

pub fn Loan.days_late(self, today: Day) -> Int { max(0, (@returned_on else today) - @due) }

// A price that has gone up since the checkout doesn't raise the limit, and one that has gone down
// lowers it.
pub fn Loan.fee_limit(self, price_now: Price) -> Price { min(@agreed.price, price_now) }

pub fn Loan.late_fee(self, price_now: Price, today: Day) -> Money {
  spec last_day = @returned_on else today
  claim 0 <= result <= price_now and result <= @agreed.price
  claim if last_day <= @due { result == 0 }
  claim if last_day > @due {
    result.units
      == min(@agreed.daily_fee.units * (last_day - @due), min(price_now, @agreed.price).units)
  }

  min(Money.units(@agreed.daily_fee.units * @days_late(today)), @fee_limit(price_now))
}
