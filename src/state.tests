// These tests break each rule in rules.stet on purpose. The mutations never do, so nothing else
// would notice if a rule were weakened or removed.
import ../share/days { march }
import ../share/money { Money }
import ../share/moves { Move }
import ./inventory { camera }
import ./loan { Agreement, Settlement }

const anns_loan = Loan {
  item_id: "camera",
  agreed: Agreement(Terms {}, camera, march(1)),
  due: march(29),
}

const recall = Recall { item_id: "camera", placed_on: march(2) }

// Makes an edit on Tuesday, March 9, and returns the rule that it breaks. Only Sam is staff.
fn broken_rule(
  user_id: Str,
  from: Loan = anns_loan,
  borrower_id: Str = "ann",
  make_edit: fn(edit State),
) -> Text? {
  var before = State {}
  before.items.insert("camera", Item { details: camera })
  before.add_loan("loan", borrower_id, from)
  before.add_recall("recall", "bo", recall)

  role = if user_id == "sam" { Role.staff } else { Role.student }
  var after = copy before
  var tx = saved_state.fake_tx(user_id, days.date_of(march(9)).start_of_day(), role.rank())
  make_edit(edit after)
  saved_state.run_rules(before, after, edit tx)
  tx.broken_rule.map(rule => "{rule.text()}")
}

fn rule_against(from: Loan, to: Loan) -> Text? {
  broken_rule("sam", from, db => db.loans.put("loan", to))
}

// Moves a due date, without any of loan.stet's care.
fn forced(from: Loan, day_of_month: Int) -> Loan {
  due = march(day_of_month)
  move = Move { on: march(9), was: from.due, due, cause: :renewed, skipped: none }
  Loan { ..from, due, moves: from.moves + [move] }
}

const recalled = Loan { ..anns_loan, recalled_on: march(9) }

test "only staff can set someone else's name" {
  expect broken_rule(each("ann", "sam"), db => db.names.put("ann", "Ann")) is none
  expect broken_rule("bo", db => db.names.put("ann", "Ann"))
    == "only staff can set someone else's name"
}

test "a student only places and cancels their own recalls" {
  rule = "a student only places and cancels their own recalls"
  expect broken_rule("cy", db => db.add_recall("another", "cy", recall)) is none
  expect broken_rule("ann", db => db.add_recall("another", "cy", recall)) == rule
  expect broken_rule("ann", db => db.set_first_recaller("loan", "cy")) == rule
  expect broken_rule(each("bo", "sam"), db => db.remove_recall("recall")) is none
  expect broken_rule(each("ann", ""), db => db.remove_recall("recall")) == rule
}

test "only staff run the desk" {
  (user_id, job) = (each("sam", "ann"), each(0..6))
  broken = broken_rule(user_id, db => match job {
    0 => db.items.remove("camera")
    1 => db.calendar.open_weekdays.push(:sunday)
    2 => db.terms.notice_days = 9
    3 => db.time_zone = "Asia/Tokyo"
    4 => db.add_loan("another", "ann", Loan { ..anns_loan, item_id: "drill" })
    else => db.loans.put("loan", Loan { ..anns_loan, returned_on: march(9) })
  })

  expect broken == if user_id == "ann" { some("only staff run the desk") } else { none }
}

test "a checkout keeps its borrower and its terms" {
  rule = "a checkout keeps its borrower and its terms"
  shorter = Agreement { ..anns_loan.agreed, guaranteed_until: march(2) }
  expect rule_against(anns_loan, Loan { ..anns_loan, agreed: shorter }) == rule
  expect broken_rule("sam", db => db.borrowers.put("loan", "bo")) == rule
  expect broken_rule("sam", db => db.loans.remove("loan")) == rule
}

test "every move of a due date has a reason" {
  expect rule_against(anns_loan, forced(anns_loan, 30)) is none
  expect rule_against(anns_loan, Loan { ..anns_loan, due: march(30) })
    == "every move of a due date has a reason"
}

test "only its first recall shortens a checkout" {
  rule = "only its first recall shortens a checkout"
  expect rule_against(anns_loan, forced(recalled, 22)) is none
  expect rule_against(anns_loan, forced(anns_loan, 22)) == rule
  expect rule_against(recalled, forced(recalled, 22)) == rule
  expect rule_against(recalled, anns_loan) == rule
}

test "a recall leaves the full notice" {
  expect rule_against(anns_loan, forced(recalled, 12)) is none
  expect rule_against(anns_loan, forced(recalled, 11)) == "a recall leaves the full notice"
}

test "a due date is only set to an open day" {
  expect rule_against(anns_loan, forced(recalled, 13)) == "a due date is only set to an open day"
}

test "nothing is left due on a day that's closed" {
  expect broken_rule("sam", db => db.calendar.open_weekdays = [:monday]) is none
  expect broken_rule("sam", db => db.calendar.open_weekdays = [:friday])
    == "nothing is left due on a day that's closed"
}

const returned_late = Loan { ..anns_loan, due: march(8), returned_on: march(9) }

fn charged(from: Loan, amount: Money) -> Loan {
  Loan { ..from, settlement: Settlement { amount, outcome: :paid, on: march(9) } }
}

test "a fee never exceeds the item's price" {
  expect rule_against(returned_late, charged(returned_late, 1800)) is none
  expect rule_against(returned_late, charged(returned_late, 1800.01))
    == "a fee never exceeds the item's price"
}

test "only a late return is charged, and only once" {
  loan = each(anns_loan, Loan { ..returned_late, due: march(9) }, charged(returned_late, 5))
  rule = "only a late return is charged, and only once"
  expect rule_against(loan, charged(loan, 10)) == rule
  expect broken_rule("sam", db => db.add_loan("another", "bo", charged(returned_late, 5))) == rule
}

test "only staff settle a fee, and never their own" {
  rule = "only staff settle a fee, and never their own"
  paid = charged(returned_late, 5)
  expect broken_rule(each("ann", "bo"), returned_late, db => db.loans.put("loan", paid)) == rule
  expect broken_rule("sam", returned_late, borrower_id: "sam", db => db.loans.put("loan", paid))
    == rule
}
