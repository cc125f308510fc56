// These tests break each rule in rules.stet on purpose. The mutations never do, so nothing else
// would notice if a rule were weakened or removed.
import ../share/calendar { Closure }
import ../share/days { march }
import ../share/money { Money }
import ../share/moves { Cause, Move }
import ./loan { Agreement, Settlement }
import ./scene { camera, drill }

const anns_loan = Loan {
  item_id: "camera",
  agreed: Agreement(Terms {}, camera, march(1)),
  due: march(29),
}

// A checkout that's made on the day of the edit.
const drill_loan = Loan {
  item_id: "drill",
  agreed: Agreement(Terms {}, drill, march(9)),
  due: march(29),
}

const camera_recall = Recall { model_id: "camera", placed_on: march(9) }

// The tripod is held for Bo.
const recall = Recall { model_id: "tripod", placed_on: march(2) }
const hold = Recall { ..recall, hold: Hold { item_id: "tripod", until: march(9) } }

// Makes an edit on Tuesday, March 9, and returns the rule that it breaks. Sam is staff, and Ada an
// admin.
fn broken_rule(
  user_id: Str,
  from: Loan = anns_loan,
  borrower_id: Str = "ann",
  bos_recall: Recall = hold,
  make_edit: fn(edit State),
) -> Text? {
  var before = State {}
  before.items.insert("camera", Item { details: camera })
  before.items.insert("drill", Item { details: drill })
  before.items.insert("retired", Item {
    details: ItemDetails { ..drill, tag: "OLD" },
    is_retired: true,
  })

  before.items.insert("tripod", Item { details: ItemDetails { ..drill, tag: "TRI" } })
  before.add_loan("loan", borrower_id, from)
  before.add_recall("recall", "bo", bos_recall)
  rule_broken_by(user_id, before, make_edit)
}

fn rule_broken_by(user_id: Str, before: State, make_edit: fn(edit State)) -> Text? {
  role: Role = match user_id {
    "ada" => :admin
    "sam" => :staff
    else => :student
  }

  var after = copy before
  var tx = saved_state.fake_tx(user_id, days.date_of(march(9)).start_of_day(), role.rank())
  make_edit(edit after)
  saved_state.run_rules(before, after, edit tx)
  tx.broken_rule.map(rule => "{rule.text()}")
}

fn rule_against(from: Loan, to: Loan, user_id: Str = "sam") -> Text? {
  broken_rule(user_id, from, db => db.loans.put("loan", to))
}

fn rule_against_recalling(to: Loan, placed: Recall = camera_recall) -> Text? {
  broken_rule("cy", db => {
    db.loans.put("loan", to)
    db.first_recallers.put("loan", "cy")
    db.add_recall("second", "cy", placed)
  })
}

fn rule_against_lending(loan: Loan) -> Text? {
  broken_rule("sam", db => db.add_loan("another", "ann", loan))
}

// Moves a due date, without any of loan.stet's care.
fn forced(from: Loan, day_of_month: Int) -> Loan {
  due = march(day_of_month)
  cause: Cause = if due < from.due { :recalled(:guaranteed_period) } else { :renewed }
  move = Move { on: march(9), was: from.due, due, cause, skipped: none }
  Loan { ..from, due, moves: from.moves + [move] }
}

const recalled = Loan { ..anns_loan, recalled_on: march(9) }

test "only staff can set someone else's name" {
  expect broken_rule(each("ann", "sam"), db => db.names.put("ann", "Ann")) is none
  expect broken_rule("bo", db => db.names.put("ann", "Ann"))
    == "only staff can set someone else's name"
}

test "a student only places and cancels their own recalls" {
  rule = "a student only places and cancels their own recalls"
  expect broken_rule("cy", db => db.add_recall("second", "cy", recall)) is none
  expect broken_rule("ann", db => db.add_recall("second", "cy", recall)) == rule
  expect broken_rule("ann", db => db.first_recallers.put("loan", "cy")) == rule
  expect broken_rule(each("bo", "sam"), db => db.remove_recall("recall")) is none
  expect broken_rule(each("ann", ""), db => db.remove_recall("recall")) == rule

  lapsed = Recall { ..hold, hold: Hold { item_id: "tripod", until: march(8) } }
  expect broken_rule("", bos_recall: lapsed, db => db.remove_recall("recall")) is none
}

test "a round only names someone for a loan that it recalls, and that isn't overdue" {
  rule = "a student only places and cancels their own recalls"
  (user_id, due) = (each("", "cy"), each(8, 9, 29))
  was = Loan { ..anns_loan, due: march(due) }
  broken = broken_rule(user_id, was, bos_recall: camera_recall, db => {
    db.loans.put("loan", Loan { ..was, recalled_on: march(9) })
    db.set_first_recaller("loan", "recall")
  })

  expect broken == if user_id == "" and due >= 9 { none } else { some(rule) }
  expect broken_rule("", each(anns_loan, recalled), db => db.first_recallers.put("loan", "bo"))
    == rule
}

test "only staff run the desk" {
  (user_id, job) = (each("sam", "ann"), each(0..7))
  broken = broken_rule(user_id, db => match job {
    0 => db.items.remove("camera")
    1 => db.calendar.open_weekdays.push(:sunday)
    2 => db.terms.notice_days = 9
    3 => db.time_zone = "Asia/Tokyo"
    4 => db.add_loan("another", "ann", drill_loan)
    5 => db.last_day = march(47)
    else => db.loans.put("loan", Loan { ..anns_loan, returned_on: march(9) })
  })

  expect broken == if user_id == "ann" { some("only staff run the desk") } else { none }
}

test "only an admin changes the mail domains" {
  expect broken_rule("ada", db => db.mail_domains.push("college.example")) is none
  expect broken_rule(each("sam", "ann", ""), db => db.mail_domains.push("college.example"))
    == "only an admin changes the mail domains"
}

// An account with a password takes a server to make, so the stranger here has no address at all.
test "a new account is invited, or is at a listed domain" {
  before = State { mail_domains: ["college.example"] }
  var after = copy before
  var tx = saved_state.fake_tx("ada", Moment.epoch(), Role.admin.rank())
  guest = members.add_account(edit tx, "di@mail.example", members.no_password(), database)
  is_invited = each(true, false)
  after.set_name(if is_invited { guest.id } else { "stranger" }, "Di")
  saved_state.run_rules(before, after, edit tx)
  expect tx.broken_rule.map(rule => "{rule.text()}")
    == if is_invited { none } else { some("a new account is invited, or is at a listed domain") }
}

test "a checkout keeps its borrower and its terms" {
  rule = "a checkout keeps its borrower and its terms"
  shorter = Agreement { ..anns_loan.agreed, guaranteed_until: march(2) }
  expect rule_against(anns_loan, Loan { ..anns_loan, agreed: shorter }) == rule
  expect broken_rule("sam", db => db.borrowers.put("loan", "bo")) == rule
  expect broken_rule("sam", db => db.loans.remove("loan")) == rule
}

test "a checkout begins on that day's terms" {
  (rule, fair) = ("a checkout begins on that day's terms", drill_loan.agreed)
  agreed = each(
    Agreement { ..fair, out_on: march(8) },
    Agreement { ..fair, guaranteed_until: march(15) },
    Agreement { ..fair, notice_days: 2 },
    Agreement { ..fair, renewals: 0 },
    Agreement { ..fair, renewal_days: 27 },
    Agreement { ..fair, daily_fee: 3 },
    Agreement { ..fair, price: 25 },
  )

  expect rule_against_lending(drill_loan) is none
  expect rule_against_lending(Loan { ..drill_loan, agreed }) == rule
  expect rule_against_lending(Loan { ..drill_loan, item_id: each("retired", "nothing") }) == rule
  expect broken_rule("sam", db => db.loans.insert("nobody's", drill_loan)) == rule
}

test "a return is dated today, and is final" {
  rule = "a return is dated today, and is final"
  expect rule_against(anns_loan, Loan { ..anns_loan, returned_on: march(9) }) is none
  expect rule_against(anns_loan, Loan { ..anns_loan, returned_on: march(each(8, 10)) }) == rule

  returned = Loan { ..anns_loan, returned_on: march(5) }
  rewritten = each(anns_loan, Loan { ..returned, returned_on: march(9) }, forced(returned, 30))
  expect rule_against(returned, rewritten) == rule
  expect rule_against(anns_loan, Loan { ..forced(anns_loan, 30), returned_on: march(9) }) == rule
}

test "a checkout that's recalled from the start follows the same rules as any other" {
  long_notice = Loan { ..drill_loan, agreed: Agreement { ..drill_loan.agreed, notice_days: 10 } }
  rushed = forced(Loan { ..long_notice, recalled_on: march(9) }, 16)
  expect rule_against_lending(rushed) == "a recall leaves the full notice"
  expect rule_against_lending(Loan { ..rushed, due: march(22) })
    == "every move of a due date has a reason"
  expect rule_against_lending(forced(drill_loan, 16)) == "only its first recall shortens a checkout"
}

test "every move of a due date has a reason" {
  rule = "every move of a due date has a reason"
  renewed = forced(anns_loan, 57)
  expect rule_against(anns_loan, renewed, "ann") is none
  expect rule_against(anns_loan, Loan { ..anns_loan, due: march(30) }) == rule
  expect rule_against(renewed, Loan { ..renewed, moves: [] }) == rule

  move = renewed.moves[0]
  moves: List<Move> = each(
    [Move { ..move, on: march(8) }],
    [Move { ..move, was: march(30) }],
    [Move { ..move, due: march(58) }],
    [Move { ..move, cause: :recalled(:guaranteed_period) }],
    [move, move],
  )
  expect rule_against(anns_loan, Loan { ..renewed, moves }, "ann") == rule
}

test "a checkout is only recalled for someone in its line" {
  (rule, shortened) = ("a checkout is only recalled for someone in its line", forced(recalled, 22))
  expect rule_against_recalling(shortened) is none
  expect rule_against(anns_loan, each(recalled, shortened)) == rule
  expect rule_against_recalling(shortened, placed: recall) == rule
  expect rule_against_recalling(Loan { ..shortened, recalled_on: march(2) }) == rule
  expect rule_against_lending(forced(Loan { ..drill_loan, recalled_on: march(9) }, 16)) == rule
}

const only_put_off = "only a closure or its borrower's renewal puts off a due date"

test "only its borrower renews a loan, by the agreed length, and as often as was agreed" {
  renewed = forced(anns_loan, 57)
  expect rule_against(anns_loan, renewed, each("bo", "sam", "")) == only_put_off
  expect rule_against(anns_loan, forced(anns_loan, each(54, 58)), "ann") == only_put_off
  expect rule_against(renewed, forced(renewed, 85), "ann") == only_put_off
  expect rule_against(recalled, forced(recalled, 57), "ann") == only_put_off

  overdue = Loan { ..anns_loan, due: march(8) }
  expect rule_against(overdue, forced(overdue, 36), "ann") == only_put_off
}

// Ann's loan is put off to that day, at a desk that has this last day. Her usual renewal is to 57.
fn rule_against_renewing(last_day: Int?, to: Int, cause: Cause, from: Loan = anns_loan) -> Text? {
  var before = State { last_day: last_day.map(day => march(day)) }
  before.items.insert("camera", Item { details: camera })
  before.add_loan("loan", "ann", from)
  var renewed = forced(from, to)
  renewed.moves[from.moves.size].cause = cause
  rule_broken_by("ann", before, db => db.loans.put("loan", renewed))
}

test "until the last day has passed, no renewal takes a loan past it" {
  expect rule_against_renewing(each(9, 29, 56), 57, :renewed)
    == "until the last day has passed, no renewal takes a loan past it"
  expect rule_against_renewing(each(8, 57), 57, :renewed) is none
}

test "only the last day cuts a renewal short, and its reason names that day" {
  (last_day, to, named, is_allowed) = each<(Int?, Int, Int, Bool)>(
    (some(47), 47, 47, true),
    (some(48), 47, 48, true),
    (some(48), 50, 48, false),
    (some(47), 46, 47, false),
    (some(47), 46, 46, false),
    (some(58), 58, 58, false),
    (none, 47, 47, false),
  )
  expect rule_against_renewing(last_day, to, :renewed_to_last_day(march(named)))
    == if is_allowed { none } else { some(only_put_off) }
  expect rule_against_renewing(47, 47, :renewed) == only_put_off
}

test "a renewal to the last day counts as one of those that were agreed" {
  var once = forced(anns_loan, 47)
  once.moves[0].cause = :renewed_to_last_day(march(47))
  expect rule_against_renewing(none, 75, :renewed, from: once) == only_put_off
}

test "a retired item isn't renewed" {
  retired = Loan { ..anns_loan, item_id: "retired" }
  expect rule_against(retired, forced(retired, 57), "ann") == only_put_off
}

test "a loan isn't renewed while its line isn't covered" {
  expect broken_rule(
    "ann",
    bos_recall: camera_recall,
    db => db.loans.put("loan", forced(anns_loan, 57)),
  ) == only_put_off
}

// Closes one day, and saves the loan as it's given.
fn rule_against_snow(day_of_month: Int, from: Loan, to: Loan) -> Text? {
  day = march(day_of_month)
  broken_rule("sam", from, db => {
    db.calendar.closures.push(Closure { name: "Snow", first: day, last: day })
    db.loans.put("loan", to)
  })
}

fn put_off(from: Loan, day_of_month: Int) -> Loan {
  var moved = forced(from, day_of_month)
  moved.moves[0].cause = :desk_closed
  moved
}

test "a closure only puts off what falls due in it, and only until the desk opens" {
  (due, closed, put_off_to, is_allowed) = each(
    (29, 29, 30, true),
    (29, 29, 31, false),
    (29, 22, 30, false),
    (8, 8, 9, true),
    (8, 8, 10, false),
    (8, 5, 9, false),
  )
  was = Loan { ..anns_loan, due: march(due) }
  expect rule_against_snow(closed, was, put_off(was, put_off_to))
    == if is_allowed { none } else { some(only_put_off) }
}

test "closing a weekday doesn't put off a date that has passed" {
  was = each(Loan { ..anns_loan, due: march(8) }, returned_late)
  broken = broken_rule("sam", was, db => {
    db.calendar.open_weekdays = [:tuesday]
    db.loans.put("loan", put_off(was, 9))
  })

  expect broken == if was.is_out() { only_put_off } else { "a return is dated today, and is final" }
}

test "a closure only puts off a returned loan if it was late and isn't settled" {
  expect rule_against_snow(8, returned_late, put_off(returned_late, 9)) is none
  was = each(Loan { ..returned_late, returned_on: march(8) }, charged(returned_late, 5))
  expect rule_against_snow(8, was, put_off(was, 9)) == "a return is dated today, and is final"
}

test "a new closure leaves nothing that's out or owing due in it" {
  was = each(Loan { ..anns_loan, due: march(8) }, returned_late)
  expect rule_against_snow(8, was, was)
    == "a new closure leaves nothing that's out or owing due in it"
}

test "a change to the calendar costs no borrower time or money" {
  rule = "a change to the calendar costs no borrower time or money"
  expect rule_against_snow(2, anns_loan, forced(recalled, 22)) == rule
  expect rule_against_snow(2, returned_late, Loan { ..returned_late, returned_on: march(10) })
    == rule
  expect rule_against_snow(2, charged(returned_late, 5), charged(returned_late, 4)) == rule

  dearer = Item { details: ItemDetails { ..camera, price: 2000 } }
  broken = broken_rule("sam", db => {
    db.calendar.open_weekdays.push(:sunday)
    db.items.put("camera", dearer)
  })

  expect broken == rule
}

test "a change to the last day moves no due date" {
  broken = broken_rule("sam", db => {
    db.last_day = march(22)
    db.loans.put("loan", forced(recalled, 22))
  })

  expect broken == "a change to the last day moves no due date"
}

test "only its first recall shortens a checkout" {
  rule = "only its first recall shortens a checkout"
  expect rule_against_recalling(forced(recalled, 22)) is none
  expect rule_against(anns_loan, forced(anns_loan, 22)) == rule
  expect rule_against(recalled, forced(recalled, 22)) == rule
  expect rule_against(recalled, anns_loan) == rule
}

test "a recall leaves the full notice" {
  expect rule_against_recalling(forced(recalled, 12)) is none
  expect rule_against(anns_loan, forced(recalled, 11)) == "a recall leaves the full notice"
}

test "a due date is only set to an open day" {
  expect rule_against(anns_loan, forced(recalled, 13)) == "a due date is only set to an open day"
}

test "nothing is left due on a day that's closed" {
  expect broken_rule("sam", db => db.calendar.open_weekdays = [:monday]) is none
  expect broken_rule("sam", db => db.calendar.open_weekdays = [:friday])
    == "nothing is left due on a day that's closed"
}

fn rule_against_closing(first: Int, last: Int) -> Text? {
  closure = Closure { name: "Summer", first: march(first), last: march(last) }
  broken_rule("sam", db => db.calendar.closures.push(closure))
}

test "a new closure lasts at most 120 days" {
  expect rule_against_closing(31, 150) is none
  expect rule_against_closing(31, 151) == "a new closure lasts at most 120 days"
}

test "a new closure begins at most 14 days ago" {
  expect rule_against_closing(-5, 1) is none
  expect rule_against_closing(-6, 1) == "a new closure begins at most 14 days ago"
}

const returned_late = Loan { ..anns_loan, due: march(8), returned_on: march(9) }
const years_late = Loan { ..returned_late, returned_on: march(999) }

fn charged(from: Loan, amount: Money) -> Loan {
  Loan { ..from, settlement: Settlement { amount, outcome: :paid, on: march(9) } }
}

test "a fee never exceeds the item's price" {
  expect rule_against(years_late, charged(years_late, 1800)) is none
  loan = each(returned_late, years_late)
  expect rule_against(loan, charged(loan, 1800.01)) == "a fee never exceeds the item's price"
}

test "a fee is settled at just what has built up" {
  rule = "a fee is settled at just what has built up"
  expect rule_against(returned_late, charged(returned_late, 5)) is none
  amount: Money = each(-5, 0, 4.99, 5.01, 1800)
  expect rule_against(returned_late, charged(returned_late, amount)) == rule
  expect rule_against(years_late, charged(years_late, 1799.99)) == rule
}

test "only a late return is charged, and only once" {
  loan = each(anns_loan, Loan { ..returned_late, due: march(9) }, charged(returned_late, 5))
  rule = "only a late return is charged, and only once"
  expect rule_against(loan, charged(loan, 10)) == rule
  expect broken_rule("sam", db => db.add_loan("another", "bo", charged(returned_late, 5))) == rule
}

test "only staff settle a fee, and never their own" {
  rule = "only staff settle a fee, and never their own"
  paid = charged(returned_late, 5)
  expect broken_rule(each("ann", "bo"), returned_late, db => db.loans.put("loan", paid)) == rule
  expect broken_rule("sam", returned_late, borrower_id: "sam", db => db.loans.put("loan", paid))
    == rule
}

test "a held copy is lent to nobody else" {
  borrower_id = each("bo", "cy")
  broken = broken_rule("sam", db => {
    db.remove_recall("recall")
    db.add_loan("another", borrower_id, Loan { ..drill_loan, item_id: "tripod" })
  })

  expect broken
    == if borrower_id == "cy" { some("a held copy is lent to nobody else") } else { none }
}

const relent = Loan { ..anns_loan, agreed: Agreement(Terms {}, camera, march(9)) }

// One change takes back Ann's recalled camera and lends it again, while Bo and then Cy have no
// hold.
fn rule_against_relending(borrower_id: Str, is_recalled: Bool, leaving: [Str] = []) -> Text? {
  var before = State {}
  before.items.insert("camera", Item { details: camera })
  before.add_loan("loan", "ann", recalled)
  for name in ["bo", "cy"] { before.add_recall(name, name, camera_recall) }

  rule_broken_by("sam", before, db => {
    db.loans.put("loan", Loan { ..recalled, returned_on: march(9) })
    db.add_loan("another", borrower_id, relent)
    for name in leaving { db.remove_recall(name) }
    if is_recalled {
      db.loans.put("another", forced(Loan { ..relent, recalled_on: march(9) }, 16))
      db.first_recallers.put("another", "cy")
    }
  })
}

test "a copy that comes back is only lent to the first who is waiting for one" {
  rule = "a copy that comes back is only lent to the first who is waiting for one"
  expect rule_against_relending(each("di", "ann", "cy"), each(false, true)) == rule
  expect rule_against_relending("di", false, leaving: ["bo", "cy"]) == rule
  expect rule_against_relending("bo", true, leaving: ["bo"]) is none
}

test "a return doesn't leave a line with no copy that's recalled or held" {
  rule = "a model that has a line has a copy that's recalled or held"
  expect rule_against_relending("bo", false) == rule
  expect rule_against_relending("bo", false, leaving: ["bo"]) == rule
}

test "a copy that comes back may be lent to anyone if all those in its line have a hold" {
  twins_hold = Recall { ..camera_recall, hold: Hold { item_id: "twin", until: march(9) } }
  var before = State {}
  before.items.insert("camera", Item { details: camera })
  add_twin(edit before)
  before.add_loan("loan", "ann", recalled)
  before.add_recall("recall", "bo", twins_hold)

  broken = rule_broken_by("sam", before, db => {
    db.loans.put("loan", Loan { ..recalled, returned_on: march(9) })
    db.add_loan("another", "di", relent)
  })

  expect broken is none
}

test "a recall and its recaller are saved together" {
  rule = "a recall and its recaller are saved together"
  expect broken_rule("ann", db => db.recalls.remove("recall")) == rule
  expect broken_rule("bo", db => db.recallers.remove("recall")) == rule
  expect broken_rule("cy", db => db.recalls.insert("second", recall)) == rule
}

test "a model that has a line has a copy that's recalled or held" {
  rule = "a model that has a line has a copy that's recalled or held"
  expect broken_rule("sam", db => db.add_recall("second", "cy", camera_recall)) == rule

  retired = Item { details: camera, is_retired: true }
  expect broken_rule(
    "sam",
    recalled,
    bos_recall: camera_recall,
    db => db.items.put("camera", retired),
  ) == rule
}

test "no copy is on the shelf while someone waits for one" {
  rule = "no copy is on the shelf while someone waits for one"
  expect broken_rule("sam", db => db.recalls.put("recall", recall)) == rule
  expect broken_rule("sam", db => db.add_recall("second", "cy", Recall {
    ..recall,
    model_id: "drill",
  })) == rule

  returned = Loan { ..recalled, returned_on: march(9) }
  expect broken_rule(
    "sam",
    recalled,
    bos_recall: camera_recall,
    db => db.loans.put("loan", returned),
  ) == rule

  expect broken_rule("sam", recalled, bos_recall: camera_recall, db => add_twin(edit db)) == rule
  passed_over = broken_rule("sam", db => {
    db.add_recall("second", "cy", recall)
    db.remove_recall("recall")
  })

  expect passed_over == rule
}

test "a held copy is in, and is of the model that was recalled" {
  mistake = each(0..3)
  broken = broken_rule("sam", db => match mistake {
    0 => db.add_loan("another", "bo", Loan { ..drill_loan, item_id: "tripod" })
    1 => db.items.put("tripod", Item {
      details: ItemDetails { ..drill, tag: "TRI" },
      is_retired: true,
    })
    else =>
      db.recalls.put("recall", Recall { ..hold, hold: Hold { item_id: "drill", until: march(9) } })
  })

  expect broken == "a held copy is in, and is of the model that was recalled"
}

// This is a second copy of Ann's camera. No route would give a model an item's id.
fn add_twin(edit db: State, is_retired: Bool = false) {
  details = ItemDetails { ..camera, tag: "CAM-2" }
  db.items.insert("twin", Item { details, is_retired, model: Model { id: "camera", name: "R6" } })
}

// The twin is out on a loan that's given, and Cy's recall is about to shorten Ann's too.
fn rule_against_recalling_beside(twins_loan: Loan, is_retired: Bool, ahead: Int = 0) -> Text? {
  var before = State {}
  before.items.insert("camera", Item { details: camera })
  add_twin(edit before, is_retired)
  before.add_loan("loan", "ann", anns_loan)
  before.add_loan("another", "bo", Loan { ..twins_loan, item_id: "twin" })
  for number in 0..ahead { before.add_recall("{number}", "di", camera_recall) }
  rule_broken_by("cy", before, db => {
    db.add_recall("second", "cy", camera_recall)
    db.loans.put("loan", forced(recalled, 22))
    db.first_recallers.put("loan", "cy")
  })
}

test "a loan is only recalled if its line isn't covered without it" {
  due_today = Loan { ..recalled, due: march(9) }
  expect rule_against_recalling_beside(each(recalled, due_today), false)
    == "a loan is only recalled if its line isn't covered without it"
  expect rule_against_recalling_beside(recalled, false, ahead: 1) is none
  expect rule_against_recalling_beside(recalled, true) is none
  expect rule_against_recalling_beside(anns_loan, false) is none
  expect rule_against_recalling_beside(Loan { ..recalled, due: march(8) }, false) is none
}

fn rule_against_moving(item_id: Str, model_id: Str) -> Text? {
  broken_rule("sam", db => {
    _ = db.items.update(item_id, item => { item.model = Model { id: model_id, name: "Kit" } })
  })
}

test "an item isn't moved while it or its new model has a line" {
  rule = "an item isn't moved while it or its new model has a line"
  expect rule_against_moving("drill", "kit") is none
  expect rule_against_moving("tripod", "kit") == rule
  expect rule_against_moving("drill", "tripod") == rule
}

test "a recall that was saved before there were models is for its item, and keeps its hold" {
  saved = RecallV1 { item_id: "tripod", placed_on: march(2) }
  expect Recall.upgrade(saved) == recall
  expect Recall.upgrade(RecallV1 { ..saved, held_until: march(9) }) == hold
}
