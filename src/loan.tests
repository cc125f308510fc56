import ../share/calendar { Closure }
import ../share/days { march }
import ./scene { drill }

const weekdays = Calendar {}

const spring_break = Calendar {
  closures: [Closure { name: "Spring break", first: march(15), last: march(19) }],
}

// It went out on Monday the 1st, is guaranteed until the 8th, and has three days of notice.
fn loan_due(day_of_month: Int) -> Loan {
  Loan { item_id: "drill", agreed: Agreement(Terms {}, drill, march(1)), due: march(day_of_month) }
}

fn reasons(loan: Loan) -> List<Text> { loan.moves.map(move => move.reason(march(1))) }

test "an early recall leaves the guaranteed period" {
  loan = loan_due(29).recalled(weekdays, march(each(1, 4)))
  expect loan.due == march(8)
  expect reasons(loan) == ["Recalled, leaving the whole guaranteed period."]
}

test "a later recall leaves the notice" {
  loan = loan_due(29).recalled(weekdays, march(9))
  expect loan.due == march(12) and reasons(loan) == ["Recalled, with 3 days of notice."]
}

test "a notice that ends on a closed day runs on until the desk opens" {
  over_weekend = loan_due(29).recalled(weekdays, march(10))
  expect over_weekend.due == march(15)
  expect reasons(over_weekend)
    == ["Recalled, with 3 days of notice. The desk is closed on Saturdays."]

  over_break = loan_due(29).recalled(spring_break, march(12))
  expect over_break.due == march(22)
  expect reasons(over_break)[0].ends_with("The desk is closed on Mon, Mar 15 (Spring break).")
}

test "a recall gives no extra time to a loan that's nearly due, or overdue" {
  loan = loan_due(12).recalled(weekdays, march(each(9, 11, 12, 20)))
  expect loan.due == march(12) and loan.moves.is_empty() and loan.recalled_on is not none
}

test "a second recall does nothing, even once the desk could take the item sooner" {
  once = loan_due(29).recalled(spring_break, march(12))
  expect once.recalled(weekdays, march(12)) == once
}

test "a closure puts off a due date, unless that has passed" {
  expect loan_due(16).falls_due_while_closed(spring_break, march(each(2, 16)))
  expect not loan_due(16).falls_due_while_closed(spring_break, march(17))
  expect loan_due(16).put_off(spring_break, march(2)).due == march(22)
}

test "a renewal counts from the due date" {
  renewed = loan_due(16).renewed(weekdays, none, march(2))
  expect renewed.due == march(44) and renewed.renewals_left() == 0
}

test "a fee grows each day until it reaches the price" {
  fees = [12, 13, 15, 21, 22, 2_000_000].map(day => loan_due(12).late_fee(24, march(day)).units)
  expect fees == [0, 250, 750, 2250, 2400, 2400]
}

test "a fee is limited by the lower of the old price and the new" {
  expect loan_due(12).late_fee(10, march(90)) == 10
  expect loan_due(12).late_fee(500, march(90)) == 24
}

test "a fee stops growing when the item comes back" {
  expect Loan { ..loan_due(12), returned_on: march(15) }.late_fee(24, march(90)) == 7.5
}
