// Plays a term with several copies of one model, and after each event compares the real server with
// a plain model that's written from NOTES.md. model.tests does that for ungrouped items and fees.
import calls { Edit, Seen }
import test_tabs { css }
import server/scenarios { checkpoint, set_peer }
import ../share/days { day_name, march }
import ../share/equipment { ItemDetails, Whereabouts }
import ../share/terms { Terms }
import ./borrowing
import ./catalog
import ./desk
import ./inventory
import ./main { play }
import ./policy
import ./recalls { Offer }
import ./scene { Campus, Student, camera, closing, pass_days, renewing, student }
import ./scene_accounts { signed_in }
import ./scene_mail { mail_to }

type Few = Int where 0 <= it <= 6
type Person = ann | bo | cy | di | ed | flo
type Policy = long_notice | strict | usual

table terms_of(choice: Policy) -> Terms {
  :long_notice => Terms { loan_days: 9, guaranteed_days: 2, notice_days: 8, renewals: 2 }
  :strict      => Terms { guaranteed_days: 1, notice_days: 1, pickup_days: 1, recall_limit: 1 }
  :usual       => Terms {}
}

// A Few that stands for a copy is counted round the copies that there are.
type Event =
  | days_pass(Few)
  | recall(Person)
  | recall_by_newcomer
  | cancel(Person)
  | lend(Few, Person, length: Few)
  | pick_up(Few, length: Few)
  | take_back(Few)
  | renew(Few)
  | retire_or_restore(Few)
  | add_copy
  | take_out_and_put_back(Few)
  | close(days_ahead: Few)
  | set_terms(Policy)

// ## The plain model

data Unit { id: Text, is_retired: Bool = false }

data Checkout {
  id: Text,
  unit: Int,
  borrower: Person,
  terms: Terms,
  out_on: Int,
  due: Int,
  renewals: Int = 0,
  recalled_by: Person? = none,
}

data Waiter {
  person: Person,
  recall_id: Text,
  held: Int? = none,
  until: Int = 0,
  lost: List<Int> = [],  // the copies that were retired while they were held for this person
}

// `checkouts` has just the open ones, oldest first.
data PlainLine {
  campus: Campus,
  students: List<Student>,
  model_id: Text = "",
  units: List<Unit> = [],
  checkouts: List<Checkout> = [],
  line: List<Waiter> = [],
  today: Int = 1,
  terms: Terms = Terms {},
  closed_days: List<Int> = [],
}

fn tag_of(unit: Int) -> Text { "R6-{unit}" }

fn PlainLine.open_from(self, first: Int) -> Int {
  var day = first
  while @closed_days.has(day) or (day - 1) % 7 >= 5 { day += 1 }
  day
}

fn PlainLine.find_out(self, unit: Int) -> Int? { @checkouts.find_where(it => it.unit == unit) }

fn PlainLine.find_waiter(self, person: Person) -> Int? {
  @line.find_where(it => it.person == person)
}

fn PlainLine.in_service(self) -> List<Int> {
  List.filled_by(@units.size, unit => unit).filter(unit => not @units[unit].is_retired)
}

fn PlainLine.whereabouts(self, unit: Int) -> Whereabouts {
  if @find_out(unit) is some(at) { return :out(march(@checkouts[at].due)) }
  waiter = @line.first_where(it => it.held == unit) else return :on_shelf
  :held(march(waiter.until))
}

fn PlainLine.shelf(self) -> List<Int> {
  @in_service().filter(unit => @whereabouts(unit) is :on_shelf)
}

// Matches each person who has no hold with a loan, and returns the first for whom none is left.
fn PlainLine.first_uncovered(self, joining: Person? = none) -> Person? {
  var unmatched = @checkouts.filter(it => {
    it.recalled_by is not none and it.due >= @today and not @units[it.unit].is_retired
  })

  for waiter in @line {
    if waiter.held is none and unmatched.pop() is none { return waiter.person }
  }

  if unmatched.is_empty() { joining } else { none }
}

fn PlainLine.due_if_recalled(self, checkout: Checkout) -> Int {
  guaranteed = checkout.out_on + checkout.terms.guaranteed_days
  min(checkout.due, @open_from(max(guaranteed, @today + checkout.terms.notice_days)))
}

fn PlainLine.is_recalled_before(self, one: Checkout, other: Checkout) -> Bool {
  if (one.due < @today) != (other.due < @today) { return other.due < @today }
  (ones, others) = (@due_if_recalled(one), @due_if_recalled(other))
  if ones != others { ones < others } else { one.due - ones < other.due - others }
}

fn PlainLine.find_next_to_recall(self) -> Int? {
  var best: Int? = none
  for at, checkout in @checkouts {
    if checkout.recalled_by is not none or @units[checkout.unit].is_retired { continue }
    if best is some(so_far) and not @is_recalled_before(checkout, @checkouts[so_far]) { continue }
    best = at
  }

  best
}

fn PlainLine.recall_one_more(edit self, joined: Person? = none) {
  uncovered = @first_uncovered() else return
  at = @find_next_to_recall() else return
  @checkouts[at].due = @due_if_recalled(@checkouts[at])
  @checkouts[at].recalled_by = joined else uncovered
}

// Whether a loan that's on time could still be recalled for someone who isn't covered.
fn PlainLine.is_stalled(self) -> Bool {
  @first_uncovered() is not none and @checkouts.any(it => {
    it.recalled_by is none and it.due >= @today and not @units[it.unit].is_retired
  })
}

fn PlainLine.fill_holds(edit self) {
  for unit in @shelf() {
    at = @line.find_where(it => it.held is none) else return
    @line[at].held = unit
    @line[at].until = @open_from(@today + @terms.pickup_days)
  }
}

fn PlainLine.offer(self) -> Offer {
  if @first_uncovered(joining: :ann) is not none and @find_next_to_recall() is some(at) {
    due = @due_if_recalled(@checkouts[at])
    return Offer { model_id: @model_id, due: march(due), shortens: due < @checkouts[at].due }
  }

  dues = @checkouts.filter(it => not @units[it.unit].is_retired).map(it => march(it.due))
  Offer { model_id: @model_id, due: dues.min(), shortens: false }
}

fn PlainLine.is_newcomer(self, person: Person) -> Bool {
  @find_waiter(person) is none and not @checkouts.any(it => it.borrower == person)
}

fn PlainLine.may_renew(self, checkout: Checkout) -> Bool {
  checkout.recalled_by is none
    and not @units[checkout.unit].is_retired
    and checkout.due >= @today
    and checkout.renewals < checkout.terms.renewals
    and @first_uncovered() is none
}

// ## Events, which happen both in the plain model and at the desk

fn PlainLine.apply(edit self, event: Event) {
  count = @units.size
  match event {
    :days_pass(days) => @let_days_pass(days)
    :recall(person) => @recall(person)
    :recall_by_newcomer => @recall(Person.all.first_where(it => @is_newcomer(it)) else return)
    :cancel(person) => {
      waiter = @line.remove(@find_waiter(person) else return)
      @students[Int(person)].client.send(Server.recalls.cancel(waiter.recall_id))
    }
    :lend(unit, person, length) => @lend(unit % count, person, length)
    :pick_up(which, length) => {
      holds = @line.filter(it => it.held is not none)
      if holds.is_empty() { return }
      waiter = holds[which % holds.size]
      @lend(waiter.held else panic("it's held"), waiter.person, length)
    }
    :take_back(unit) => {
      checkout = @checkouts.remove(@find_out(unit % count) else return)
      @campus.take_back(checkout.id)
    }
    :renew(unit) => @renew(unit % count)
    :retire_or_restore(unit) => @retire_or_restore(unit % count)
    :add_copy => {
      details = ItemDetails { ..camera, tag: tag_of(count) }
      @units.push(Unit { id: @campus.sam.send(Server.inventory.add_copy("R6", details)).item_id })
    }
    :take_out_and_put_back(unit) => {
      id = @units[unit % count].id
      expect (@campus.sam.send(Server.inventory.ungroup(id)) fails _) == not @line.is_empty()
      @campus.sam.send(Server.inventory.group(id, "R6"))
    }
    :close(days_ahead) => @close(@today + days_ahead)
    :set_terms(choice) => {
      _ = @campus.sam.send(Server.policy.set_terms(Edit.of(@terms, terms_of(choice))))
      @terms = terms_of(choice)
    }
  }

  @fill_holds()
}

fn PlainLine.let_days_pass(edit self, count: Int) {
  @today += count
  pass_days(count)
  scenarios.wait(if count == 0 { 15m } else { 5s })  // for a round
  while @line.find_where(it => it.held is not none and it.until < @today) is some(at) {
    _ = @line.remove(at)
    @fill_holds()
  }

  while @is_stalled() { @recall_one_more() }

  // A session only lasts for 30 days.
  if @today < 30 { return }
  @campus.sam = signed_in("sam")
  for person in Person.all { @students[Int(person)].client = signed_in(person.name) }
}

fn PlainLine.recall(edit self, person: Person) {
  (client, call) = (@students[Int(person)].client, Server.recalls.place(Seen.of(@offer())))
  if @in_service().is_empty() or not @shelf().is_empty() or not @is_newcomer(person) {
    expect client.send(call) fails e and e.kind is :invalid
    return
  }

  @line.push(Waiter { person, recall_id: client.send(call) })
  @recall_one_more(joined: person)
}

fn PlainLine.lend(edit self, unit: Int, borrower: Person, length: Int) {
  due = @open_from(@today + @terms.guaranteed_days + 3 * length)
  (item_id, who) = (copy @units[unit].id, copy @students[Int(borrower)])
  is_anothers = @line.any(it => it.held == unit and it.person != borrower)
  if @find_out(unit) is not none or @units[unit].is_retired or is_anothers {
    expect @campus.lend(item_id, who, due) fails e and e.kind is :invalid
    return
  }

  id = @campus.lend(item_id, who, due)
  @checkouts.push(Checkout { id, unit, borrower, terms: @terms, out_on: @today, due })
  @line.retain(it => it.person != borrower)
  @fill_holds()
  @recall_one_more()
}

fn PlainLine.renew(edit self, unit: Int) {
  at = @find_out(unit) else return
  checkout = copy @checkouts[at]
  call = renewing(checkout.id, checkout.due)
  expect (@students[Int(checkout.borrower)].client.send(call) fails _) == not @may_renew(checkout)
  if not @may_renew(checkout) { return }

  @checkouts[at].due = @open_from(checkout.due + checkout.terms.loan_days)
  @checkouts[at].renewals += 1
}

fn PlainLine.retire_or_restore(edit self, unit: Int) {
  Unit { id, is_retired } = copy @units[unit]
  if is_retired {
    @campus.sam.send(Server.inventory.restore(id))
  } else {
    line = @campus.sam.send(Server.inventory.item_file(id)).line
    @campus.sam.send(Server.inventory.retire(id, Seen.of(line)))
  }

  @units[unit].is_retired = not is_retired
  if @in_service().is_empty() { @line.clear() }
  for edit waiter in @line {
    if waiter.held == unit {
      waiter.held = none
      waiter.lost.push(unit)
    }
  }

  @fill_holds()
  @recall_one_more()
}

fn PlainLine.close(edit self, day: Int) {
  if @closed_days.has(day) { return }
  @campus.sam.send(closing(day, day))
  @closed_days.push(day)
  reopens = @open_from(day)
  for edit checkout in @checkouts {
    if checkout.due == day { checkout.due = reopens }
  }

  for edit waiter in @line {
    if waiter.until == day { waiter.until = reopens }
  }
}

// ## Comparing

fn PlainLine.compare_desk(self) {
  loans = @campus.sam.send(Server.desk.board()).loans
  expect loans.map(it => (copy it.loan.id, it.loan.due, it.loan.renewal_refusal is none))
    == @checkouts.map(it => (copy it.id, march(it.due), @may_renew(it)))
  expect loans.map(it => it.recalled_by.map(by => Text(by.name)))
    == @checkouts.map(it => it.recalled_by.map(by => Text(by.name)))

  line = @campus.sam.send(Server.inventory.item_file(@units[0].id)).line
  expect line.map(it => Text(it.person.name)) == @line.map(it => Text(it.person.name))
  expect line.map(it => it.held.map(held => (copy held.tag, held.until)))
    == @line.map(it => it.held.map(unit => (tag_of(unit), march(it.until))))
}

fn PlainLine.compare_student(self, person: Person) {
  (client, at) = (@students[Int(person)].client, @find_waiter(person))
  own = client.send(Server.borrowing.mine()).recalls
  expect own.first()?.place.number == at.map(it => it + 1)
  expect own.first()?.place.held.map(it => Text(it.item.tag))
    == at.map(it => @line[it])?.held.map(tag_of)

  found = client.send(Server.catalog.list()).listings.first_where(it => it.id == @model_id)
  expect (found is none) == @in_service().is_empty()
  shown = found else return
  expect shown.lineup.copies.map(it => (Text(it.item.tag), it.whereabouts))
    == @in_service().map(unit => (tag_of(unit), @whereabouts(unit)))
  expect shown.offer == @offer() and shown.line_length == @line.size
  expect shown.my_place?.number == at.map(it => it + 1)
  expect shown.my_place?.held?.until
    == @line
      .first_where(it => it.person == person and it.held is not none)
      .map(it => march(it.until))
  expect shown.is_mine == @checkouts.any(it => it.borrower == person)
}

// What the person reads at the foot of the model's card, which is the last.
fn PlainLine.compare_card(self, person: Person) {
  at = @find_waiter(person) else return
  (waiter, tab) = (@line[at], @students[Int(person)].client.open_tab("/equipment"))
  card = tab.texts(css(".listing footer"))[2]
  if waiter.held is none {
    expect card.ends_with(if at == 0 { "You're next" } else { "You're no. {at + 1}" })
    expect not card.contains("Ready")
  } else {
    until = day_name(march(waiter.until), march(@today))
    expect card == "Ready! Pick it up by {until} {@line.size} in line"
  }

  tab.close()
}

// Returns what the person has to be told, and what else a letter could truly tell them.
fn PlainLine.news(self, person: Person) -> (List<Text>, List<Text>) {
  var needed = List<Text>(), allowed = List<Text>()
  for checkout in @checkouts.filter(it => it.borrower == person) {
    news = "({tag_of(checkout.unit)}) is {day_name(march(checkout.due), march(@today))}."
    if checkout.renewals == 0 { needed.push(news) } else { allowed.push(news) }
  }

  waiter = @line[@find_waiter(person) else return (needed, allowed + ["recall of R6 has ended"])]
  for unit in waiter.lost {
    if waiter.held != unit { needed.push("({tag_of(unit)}) is no longer held for you") }
  }

  if waiter.held is some(unit) {
    until = day_name(march(waiter.until), march(@today))
    needed.push("({tag_of(unit)}) at the desk until {until}.")
  }

  (needed, allowed)
}

fn PlainLine.compare_mail(self) {
  since = checkpoint()
  set_peer("smtp", :ok)
  scenarios.wait(20m)
  for person in Person.all {
    texts = mail_to(person.name, since).map(it => it.text())
    (needed, allowed) = @news(person)
    expect texts.all(text => (needed + allowed).any(news => text.contains(news)))
    expect needed.all(news => texts.any(text => text.contains(news)))
  }
}

// A term begins with three copies on the shelf.
fn begin_term() -> PlainLine {
  campus = Campus()
  students = [campus.ann, campus.bo, campus.cy, student("di"), student("ed"), student("flo")]
  var plain = PlainLine { campus, students: students.list() }
  for unit in 0..3 {
    id = campus.sam.send(Server.inventory.add(ItemDetails { ..camera, tag: tag_of(unit) }))
    campus.sam.send(Server.inventory.group(id, "R6"))
    plain.units.push(Unit { id })
  }

  plain.model_id = copy campus.sam.send(Server.catalog.list()).listings[2].id
  plain
}

// No mail can be sent until the term's end.
fn play_term(events: [Event]) {
  play(() => {
    var plain = begin_term()
    set_peer("smtp", :down)
    for turn, event in events {
      plain.apply(event)
      plain.compare_desk()
      plain.compare_student(Person.all[turn % 6])
    }

    plain.let_days_pass(0)
    plain.compare_desk()
    plain.compare_mail()
  })
}

// The copies go out in another order than they were listed in, and on different terms.
fn lend_all(lengths: [Few], choice: Policy) -> List<Event> {
  [
    :lend(1, :ann, lengths[0]), :lend(2, :bo, lengths[1]), :set_terms(choice),
    :lend(0, :cy, lengths[2]), :recall(:di),
  ]
}

test "a model's line, holds, due dates and mail match a plain model" (
  lengths: [Few; 3],
  choice: Policy,
  events: [Event; 20],
) with scenarios {
  set_time_limit(5m)
  play_term(lend_all(lengths, choice) + events.list())
}

test "they also match from two holds that have someone waiting behind them" (
  lengths: [Few; 3],
  choice: Policy,
  events: [Event; 12],
) with scenarios {
  set_time_limit(5m)
  holds: List<Event> = [:recall(:ed), :recall(:flo), :take_back(2), :days_pass(1), :take_back(1)]
  play_term(lend_all(lengths, choice) + holds + events.list())
}

test "they also match from a line whose recalled loan is overdue" (
  lengths: [Few; 3],
  choice: Policy,
  events: [Event; 10],
) with scenarios {
  set_time_limit(5m)
  overdue: List<Event> = [:days_pass(6), :days_pass(3)]
  play_term(lend_all(lengths, choice) + overdue + events.list())
}

test "they also match from a long line that has more copies to call on" (
  lengths: [Few; 5],
  choice: Policy,
  events: [Event; 6],
) with scenarios {
  set_time_limit(5m)
  opening: List<Event> = [
    :add_copy, :add_copy, :lend(1, :ann, lengths[0]), :lend(2, :ann, lengths[1]),
    :set_terms(choice), :lend(0, :bo, lengths[2]), :lend(4, :bo, lengths[3]),
    :lend(3, :bo, lengths[4]), :recall(:cy), :recall(:di), :days_pass(6), :days_pass(3),
  ]
  play_term(opening + events.list())
}

test "wherever the other copies are, a card gives a student their own hold, or else their place" (
  lengths: [Few; 3],
  events: [Event; 5],
) with scenarios, test_tabs {
  set_time_limit(5m)
  opening: List<Event> = [:recall(:ed), :recall(:flo), :take_back(2), :days_pass(1), :take_back(1)]
  spares: List<Event> = [:add_copy, :add_copy]
  play(() => {
    var plain = begin_term()
    for stretch in [lend_all(lengths, :usual) + opening, events.list(), spares] {
      for event in stretch { plain.apply(event) }
      for person in Person.all { plain.compare_card(person) }
    }
  })
}
