// Plays a term against the real server, and after each event compares what everyone is sent with a
// plain model that's written from SPEC.md and NOTES.md. The model shares no logic with the server,
// and counts in cents and in days of March. It also says which calls have to be accepted.
import calls { Edit, Seen }
import server/scenarios { TestClient, checkpoint, set_peer }
import ../share/calendar { Closure }
import ../share/days { Weekday, date_of, day_name, march }
import ../share/equipment { ItemDetails, Whereabouts }
import ../share/money { Money }
import ../share/terms { Terms }
import ./borrowing
import ./catalog
import ./desk
import ./fees
import ./inventory
import ./main { play }
import ./people
import ./policy
import ./recalls
import ./scene { Campus, Student, closing, pass_days, recalling, renewing, set_last_day }
import ./scene_accounts { signed_in }
import ./scene_mail { mail_to }
import ./schedule

type Few = Int where 0 <= it <= 6
type Person = ann | bo | cy

table Thing | title: Str  | tag: Str {
  drill     | "Drill kit" | "KIT-1"
  camera    | "Canon R6"  | "CAM-1"
}

table Pricing | price: Int | daily_fee: Int {
  cheap       | 300        | 250
  dear        | 9_000      | 1_999
  no_fee      | 2_400      | 0
}

type Policy = long_notice | strict | usual

table terms_of(choice: Policy) -> Terms {
  :long_notice => Terms { loan_days: 9, guaranteed_days: 2, notice_days: 8, renewals: 2 }
  :strict      => Terms { guaranteed_days: 1, notice_days: 1, pickup_days: 1, recall_limit: 1 }
  :usual       => Terms {}
}

type Event =
  | days_pass(Few)
  | recall(Thing, Person)
  | cancel(Thing, Person)
  | renew(Thing)
  | take_back(Thing)
  | lend(Thing, Person, length: Few)
  | pick_up(Thing)
  | settle
  | set_terms(Policy)
  | set_price(Thing, Pricing)
  | retire_or_restore(Thing)
  | close(Thing, days_before: Few, more_days: Few)
  | snow(Thing, days_before: Few, more_days: Few)
  | remove_closures
  | close_only(weekday: Few)
  | end_semester(weeks_ahead: Few, more_days: Few)
  | clear_last_day

// ## The plain model

data Checkout {
  id: Text,
  thing: Thing,
  borrower: Person,
  terms: Terms,
  price: Int,
  daily_fee: Int,
  out_on: Int,
  due: Int,
  earlier_dues: List<Int> = [],
  renewals: Int = 0,
  recalled_by: Person? = none,
  returned_on: Int? = none,
  paid: Int? = none,
}

fn Checkout.move_to(edit self, day: Int) {
  if day != @due { @earlier_dues.push(@due) }
  @due = day
}

data Waiter { person: Person, recall_id: Text }

data PlainItem {
  id: Text,
  price: Int,
  daily_fee: Int,
  line: List<Waiter> = [],
  held_until: Int? = none,
  is_retired: Bool = false,
}

fn PlainItem.place_of(self, person: Person) -> Int? {
  (try @line.find_where(waiter => waiter.person == person)) + 1
}

fn PlainItem.leave_line(edit self, place: Int) {
  @line.remove(place - 1)
  if place == 1 { @held_until = none }
}

data PlainDesk {
  items: List<PlainItem>,
  checkouts: List<Checkout> = [],
  today: Int = 1,
  terms: Terms = Terms {},
  closed_weekdays: List<Int> = [5, 6],
  closed_days: List<Int> = [],
  last_day: Int? = none,
  disabled: Person? = none,
}

fn PlainDesk.open_from(self, first: Int) -> Int {
  var day = first
  while @closed_days.has(day) or @closed_weekdays.has((day - 1) % 7) { day += 1 }
  day
}

// Where a loan ends if it's meant to run until that day. It's none if that would be after the last
// day, and no day is open from `earliest` to then.
fn PlainDesk.end_in_semester(self, earliest: Int, wanted: Int) -> Int? {
  last = @last_day else return @open_from(wanted)
  if last < @today or @open_from(wanted) <= last { return @open_from(wanted) }
  for day in reverse earliest..=last {
    if @open_from(day) == day { return day }
  }

  none
}

fn PlainDesk.due_if_renewed(self, checkout: Checkout) -> Int? {
  @end_in_semester(checkout.due + 1, checkout.due + checkout.terms.loan_days)
}

// The position of the checkout that it's out on.
fn PlainDesk.find_out(self, thing: Thing) -> Int? {
  @checkouts.find_where(it => it.thing == thing and it.returned_on is none)
}

fn PlainDesk.whereabouts(self, thing: Thing) -> Whereabouts {
  if @find_out(thing) is some(at) { return :out(march(@checkouts[at].due)) }
  if @items[Int(thing)].held_until is some(day) { :held(march(day)) } else { :on_shelf }
}

fn PlainDesk.fee(self, checkout: Checkout) -> Int {
  days_late = (checkout.returned_on else @today) - checkout.due
  price = min(checkout.price, @items[Int(checkout.thing)].price)
  checkout.paid else (days_late * checkout.daily_fee).clamp(0, price)
}

fn PlainDesk.is_owed(self, checkout: Checkout) -> Bool {
  checkout.returned_on is not none and checkout.paid is none and @fee(checkout) > 0
}

fn PlainDesk.may_renew(self, checkout: Checkout) -> Bool {
  checkout.returned_on is none
    and checkout.recalled_by is none
    and not @items[Int(checkout.thing)].is_retired
    and checkout.due >= @today
    and checkout.renewals < checkout.terms.renewals
    and @due_if_renewed(checkout) is not none
}

fn PlainDesk.may_recall(self, thing: Thing, person: Person) -> Bool {
  others = Thing.all.count(other => other != thing and @counts_toward_limit(other, person))
  @whereabouts(thing) is not :on_shelf
    and not @items[Int(thing)].is_retired
    and not (@find_out(thing) is some(at) and @checkouts[at].borrower == person)
    and @items[Int(thing)].place_of(person) is none
    and others < @terms.recall_limit
}

fn PlainDesk.counts_toward_limit(self, thing: Thing, person: Person) -> Bool {
  if @items[Int(thing)].place_of(person) is not none { return true }
  checkout = @checkouts[@find_out(thing) else return false]
  checkout.recalled_by == person and checkout.due >= @today
}

fn PlainDesk.due_if_recalled(self, thing: Thing) -> Int? {
  Checkout { due, out_on, terms: agreed, recalled_by, .. } = @checkouts[try @find_out(thing)]
  if recalled_by is not none { return due }
  min(due, @open_from(max(out_on + agreed.guaranteed_days, @today + agreed.notice_days)))
}

// What follows from any event: a line recalls or holds its item, and nothing ends on a closed day.
fn PlainDesk.catch_up(edit self, thing: Thing) {
  var item = @items[Int(thing)]
  if item.held_until is some(day) and day < @today { item.leave_line(1) }

  if @find_out(thing) is some(at) {
    var checkout = @checkouts[at]
    if item.line.first() is some(first) and checkout.recalled_by is none {
      checkout.move_to(@due_if_recalled(thing) else panic("it's out"))
      checkout.recalled_by = first.person
    }

    if checkout.due >= @today { checkout.move_to(@open_from(checkout.due)) }
    @checkouts[at] = checkout
  } else if not item.line.is_empty() {
    item.held_until = @open_from(item.held_until else (@today + @terms.pickup_days))
  }

  @items[Int(thing)] = item
}

// ## Events, which happen both in the plain model and at the desk

fn student(campus: Campus, person: Person) -> Student {
  [campus.ann, campus.bo, campus.cy][Int(person)]
}

fn client(campus: Campus, person: Person) -> TestClient { student(campus, person).client }

fn PlainDesk.apply(edit self, edit campus: Campus, event: Event) {
  match event {
    :days_pass(count) => @let_days_pass(edit campus, count)
    :recall(thing, person) => @recall(campus, thing, person)
    :cancel(thing, person) => @cancel(campus, thing, person)
    :renew(thing) => @renew(campus, thing)
    :take_back(thing) => @take_back(campus, thing)
    :lend(thing, person, length) => @lend(campus, thing, person, @today + 3 * length + 1)
    :pick_up(thing) => {
      person = @items[Int(thing)].line.first()?.person else Person.ann
      @lend(campus, thing, person, @open_from(@today + 10))
    }
    :settle => @settle(campus)
    :set_terms(choice) => {
      _ = campus.sam.send(Server.policy.set_terms(Edit.of(@terms, terms_of(choice))))
      @terms = terms_of(choice)
    }
    :set_price(thing, pricing) => @set_price(campus, thing, pricing)
    :retire_or_restore(thing) => @retire_or_restore(campus, thing)
    :close(thing, days_before, more_days) => @close(campus, thing, days_before, more_days)
    :snow(thing, days_before, more_days) => {
      due = @checkouts.last_where(it => it.thing == thing)?.due else panic("both begin on loan")
      @add_closure(campus, due - days_before, due - days_before + more_days)
    }
    :remove_closures => {
      @closed_days.clear()
      for closure in campus.sam.send(Server.schedule.current()).calendar.closures {
        campus.sam.send(Server.schedule.remove_closure(closure))
      }
    }
    :close_only(weekday) => {
      @closed_weekdays = [weekday]
      were_open = campus.sam.send(Server.schedule.current()).calendar.open_weekdays
      open = Weekday.all.filter(day => Int(day) != weekday)
      _ = campus.sam.send(Server.schedule.set_weekdays(Edit.of(were_open, open)))
    }
    :end_semester(weeks_ahead, more_days) => {
      @last_day = @today + 7 * weeks_ahead + more_days
      set_last_day(campus.sam, @last_day)
    }
    :clear_last_day => {
      @last_day = none
      set_last_day(campus.sam, none)
    }
  }

  for thing in Thing.all { @catch_up(thing) }
}

fn PlainDesk.let_days_pass(edit self, edit campus: Campus, count: Int) {
  @today += count
  pass_days(count)
  scenarios.wait(5s)  // for the round that ends lapsed holds

  // A session only lasts for 30 days.
  campus.sam = signed_in("sam")
  campus.ann.client = signed_in("ann")
  campus.bo.client = signed_in("bo")
  campus.cy.client = signed_in("cy")
}

fn PlainDesk.recall(edit self, campus: Campus, thing: Thing, person: Person) {
  call = recalling(@items[Int(thing)].id, @due_if_recalled(thing))
  if @may_recall(thing, person) {
    @items[Int(thing)].line.push(Waiter { person, recall_id: client(campus, person).send(call) })
  } else {
    expect client(campus, person).send(call) fails e and e.kind is :invalid
  }
}

fn PlainDesk.cancel(edit self, campus: Campus, thing: Thing, person: Person) {
  edit item = @items[Int(thing)]
  place = item.place_of(person) else return
  client(campus, person).send(Server.recalls.cancel(item.line[place - 1].recall_id))
  item.leave_line(place)
}

fn PlainDesk.renew(edit self, campus: Campus, thing: Thing) {
  at = @find_out(thing) else return
  var checkout = @checkouts[at]
  call = renewing(checkout.id, checkout.due)
  if not @may_renew(checkout) {
    expect client(campus, checkout.borrower).send(call) fails e and e.kind is :invalid
    return
  }

  checkout.move_to(@due_if_renewed(checkout) else panic("it may be renewed"))
  checkout.renewals += 1
  expect client(campus, checkout.borrower).send(call) == march(checkout.due)
  @checkouts[at] = checkout
}

fn PlainDesk.take_back(edit self, campus: Campus, thing: Thing) {
  at = @find_out(thing) else return
  @checkouts[at].returned_on = @today
  returned = campus.sam.send(Server.desk.take_back(@checkouts[at].id))
  expect returned.fee.units == @fee(@checkouts[at])
  expect returned.hold_for?.name == @items[Int(thing)].line.first().map(it => Text(it.person.name))
}

fn PlainDesk.lend(edit self, campus: Campus, thing: Thing, borrower: Person, due: Int) {
  PlainItem { id: item_id, price, daily_fee, line, is_retired, .. } = copy @items[Int(thing)]
  is_their_turn = line.is_empty() or line[0].person == borrower
  is_fair_day = due == @open_from(due) and due >= @today + @terms.guaranteed_days
  if @find_out(thing) is not none or is_retired or not is_their_turn or not is_fair_day {
    expect campus.lend(item_id, student(campus, borrower), due) fails e and e.kind is :invalid
    return
  }

  id = campus.lend(item_id, student(campus, borrower), due)
  if not line.is_empty() { @items[Int(thing)].leave_line(1) }
  @checkouts.push(Checkout {
    id,
    thing,
    borrower,
    terms: @terms,
    price,
    daily_fee,
    out_on: @today,
    due,
  })
}

fn PlainDesk.settle(edit self, campus: Campus) {
  at = @checkouts.find_where(it => @is_owed(it)) else return
  cents = @fee(@checkouts[at])
  campus.sam.send(Server.fees.settle(@checkouts[at].id, Seen.of(Money.units(cents)), :paid))
  @checkouts[at].paid = cents
}

fn PlainDesk.set_price(edit self, campus: Campus, thing: Thing, pricing: Pricing) {
  edit item = @items[Int(thing)]
  (item.price, item.daily_fee) = (pricing.price, pricing.daily_fee)
  was = campus.sam.send(Server.inventory.item_file(item.id)).stock.details
  (price, daily_fee) = (Money.units(pricing.price), Money.units(pricing.daily_fee))
  change = Edit.of(was, ItemDetails { ..was, price, daily_fee })
  _ = campus.sam.send(Server.inventory.update(item.id, change))
}

fn PlainDesk.retire_or_restore(edit self, campus: Campus, thing: Thing) {
  edit item = @items[Int(thing)]
  if item.is_retired {
    campus.sam.send(Server.inventory.restore(item.id))
  } else {
    line = campus.sam.send(Server.inventory.item_file(item.id)).line
    campus.sam.send(Server.inventory.retire(item.id, Seen.of(line)))
  }

  item = PlainItem { ..item, is_retired: not item.is_retired, line: [], held_until: none }
}

// They can't make any more calls, so this only comes at the end of a term.
fn PlainDesk.disable(edit self, campus: Campus, person: Person) {
  _ = campus.sam.send(Server.people.set_disabled(student(campus, person).id, true))
  @disabled = person
  for thing in Thing.all {
    if @items[Int(thing)].place_of(person) is some(place) { @items[Int(thing)].leave_line(place) }
    @catch_up(thing)
  }
}

// The closure begins shortly before the item is due, or before its hold ends.
fn PlainDesk.close(edit self, campus: Campus, thing: Thing, days_before: Int, more_days: Int) {
  due = @find_out(thing).map(at => @checkouts[at].due)
  first = max(@today, (due else @items[Int(thing)].held_until else @today) - days_before)
  @add_closure(campus, first, first + more_days)
}

fn PlainDesk.add_closure(edit self, campus: Campus, first: Int, last: Int) {
  closure = Closure { name: "Spring break", first: march(first), last: march(last) }
  is_listed = campus.sam.send(Server.schedule.current()).calendar.closures.has(closure)
  is_refused = is_listed or first < @today - 14
  asking = Server.schedule.forecast(date_of(march(first)), date_of(march(last)))
  forecast = some(campus.sam.send(asking)) catch _ { none }
  expect (forecast is none) == (first < @today - 14)
  expect (campus.sam.send(closing(first, last)) fails _) == is_refused
  if is_refused { return }

  for day in first..=last { @closed_days.push(day) }
  reopens = @open_from(last)
  var moved = 0
  for edit checkout in @checkouts {
    was_on_time = checkout.returned_on is some(day) and day <= checkout.due
    if first <= checkout.due <= last and checkout.paid is none and not was_on_time {
      checkout.move_to(reopens)
      moved += 1
    }
  }

  expect forecast?.loan_count == moved and forecast?.due == march(reopens)
}

// ## Comparing

fn PlainDesk.compare_own_loans(self, campus: Campus, person: Person) {
  shown = client(campus, person).send(Server.borrowing.mine())
  own = @checkouts.filter(it => it.borrower == person)
  expect shown.loans.map(it => (copy it.id, it.due, it.fee.units, it.renewal_refusal is none))
    == own.map(it => (copy it.id, march(it.due), @fee(it), @may_renew(it)))
  expect shown.loans.map(it => it.moves.map(move => move.was))
    == own.map(it => it.earlier_dues.map(day => march(day)))

  expect shown.recalls.size == @items.count(it => it.place_of(person) is not none)
  for thing in Thing.all {
    place = @items[Int(thing)].place_of(person) else continue
    id = @items[Int(thing)].line[place - 1].recall_id
    expect shown.recalls
        .first_where(it => it.id == id)
        .map(it => (it.place.number, it.lineup.whereabouts()))
      == (place, @whereabouts(thing))
  }
}

fn PlainDesk.compare_catalog(self, campus: Campus, person: Person) {
  listings = client(campus, person).send(Server.catalog.list()).listings
  for thing in Thing.all {
    item = @items[Int(thing)]
    expect listings.any(it => it.id == item.id) == not item.is_retired
    shown = listings.first_where(it => it.id == item.id) else continue
    expect shown.lineup.whereabouts() == @whereabouts(thing)
    expect shown.offer.due == @due_if_recalled(thing).map(day => march(day))
    expect shown.line_length == item.line.size and shown.my_place?.number == item.place_of(person)
  }
}

fn PlainDesk.compare_board(self, campus: Campus) {
  board = campus.sam.send(Server.desk.board())
  out = @checkouts.filter(it => it.returned_on is none)
  expect board.loans.map(
    it => (copy it.borrower.name, it.recalled_by.map(by => copy by.name), it.loan.fee.units)
  ) == out.map(it => (Text(it.borrower.name), it.recalled_by.map(by => Text(by.name)), @fee(it)))
  expect board.pickups.size == @items.count(it => it.held_until is not none)
  expect board.pickups.size + board.waiting == @items.sum(it => it.line.size)
}

fn PlainDesk.compare_suggestion(self, campus: Campus) {
  earliest = @open_from(@today + @terms.guaranteed_days)
  due = @end_in_semester(earliest, @today + @terms.loan_days) else earliest
  expect campus.sam.send(Server.desk.choices()).usual_due == march(due)
}

fn PlainDesk.compare_ledger(self, campus: Campus) {
  ledger = campus.sam.send(Server.fees.ledger())
  overdue = @checkouts.filter(it => it.returned_on is none and it.due < @today)
  owed = @checkouts.filter(it => @is_owed(it))
  paid = @checkouts.filter(it => it.paid is not none).reversed()  // The latest comes first.
  for (rows, wanted) in [(ledger.growing, overdue), (ledger.owed, owed), (ledger.settled, paid)] {
    expect rows.map(it => (copy it.borrower.name, it.loan.fee.units))
      == wanted.map(it => (Text(it.borrower.name), @fee(it)))
  }
}

// A term begins with Ann holding the drill until the 15th, and Bo the camera until the 8th.
fn begin_term(campus: Campus) -> PlainDesk {
  var plain = PlainDesk {
    items: [
      PlainItem { id: campus.drill, price: 2_400, daily_fee: 250 },
      PlainItem { id: campus.camera, price: 180_000, daily_fee: 500 },
    ],
  }

  plain.lend(campus, :drill, :ann, 15)
  plain.lend(campus, :camera, :bo, 8)
  plain
}

fn play_term(events: [Event]) {
  play(() => {
    var campus = Campus()
    var plain = begin_term(campus)
    for turn, event in events {
      plain.apply(edit campus, event)
      for person in Person.all { plain.compare_own_loans(campus, person) }
      plain.compare_catalog(campus, Person.all[turn % 3])
      plain.compare_board(campus)
      plain.compare_suggestion(campus)
      plain.compare_ledger(campus)
    }
  })
}

test "due dates, fees and lines match a plain model" (events: [Event; 24]) with scenarios {
  set_time_limit(5m)
  play_term(events)
}

test "they also match from a hold that has a line behind it" (choice: Policy, events: [Event; 12])
    with scenarios {
  set_time_limit(5m)
  opening: List<Event> = [
    :set_terms(choice), :recall(:drill, :bo), :recall(:drill, :cy), :days_pass(6), :days_pass(4),
    :take_back(:drill), :recall(:drill, :ann),
  ]
  play_term(opening + events.list())
}

test "they also match from one loan that's overdue and one that came back late" (
  pricing: Pricing,
  events: [Event; 8],
  more_days: Few,
) with scenarios {
  set_time_limit(5m)
  opening: List<Event> = [
    :take_back(:drill), :set_price(:drill, pricing), :lend(:drill, :cy, 3), :days_pass(6),
    :days_pass(6), :take_back(:drill),
  ]
  closing_days: List<Event> = [:snow(:drill, 0, 0), :snow(:camera, 0, more_days), :remove_closures]
  play_term(opening + events.list() + closing_days)
}

test "they also match when loans are renewed near the semester's end" (
  choice: Policy,
  weeks_ahead: Few,
  more_days: Few,
  events: [Event; 4],
) with scenarios {
  set_time_limit(5m)
  opening: List<Event> = [
    :set_terms(choice), :take_back(:camera), :pick_up(:camera),
    :end_semester(weeks_ahead, more_days), :renew(:camera),
  ]
  renewals: List<Event> = [:renew(:drill), :renew(:camera), :clear_last_day, :renew(:camera)]
  play_term(opening + events.list() + renewals)
}

// Generated terms seldom get as far as these.
test "a notice that's longer than the guaranteed period is kept, even at a pickup" with scenarios {
  play_term([
    :set_terms(:long_notice), :recall(:drill, :bo), :recall(:drill, :cy), :take_back(:drill),
    :recall(:drill, :ann), :lend(:drill, :bo, each(1, 3)),
    :take_back(:camera), :pick_up(:camera), :set_terms(:strict),
    :renew(:camera), :renew(:camera), :renew(:camera), :days_pass(2), :recall(:camera, :cy),
    :recall(:camera, :bo),
  ])
}

test "a hold is put off by a closure, and then lapses all the way down its line" with scenarios {
  play_term([
    :recall(:drill, :bo), :recall(:drill, :cy), :take_back(:drill), :recall(:drill, :ann),
    :close(:drill, 0, 1), :days_pass(6), :cancel(:drill, :cy), :days_pass(1), :close(:drill, 0, 0),
    :set_terms(:strict), :days_pass(2), :days_pass(1), :days_pass(1), :pick_up(:drill),
  ])
}

test "a fee follows its item's price down until it's settled, and never up" with scenarios {
  play_term([
    :recall(:drill, :bo), :set_price(:drill, :dear), :days_pass(6), :days_pass(6), :days_pass(6),
    :take_back(:drill), :set_price(:drill, :cheap), :settle, :set_price(:drill, :no_fee),
    :pick_up(:drill), :days_pass(6), :days_pass(6), :take_back(:drill),
  ])
}

test "a late return is put off by a closure even if it has no fee, and not by a weekday"
    with scenarios {
  play_term([
    :take_back(:drill), :set_price(:drill, each(:no_fee, :dear)), :lend(:drill, :cy, 3),
    :days_pass(6), :days_pass(6), :take_back(:drill), :close_only(0), :close_only(3),
    :snow(:drill, 0, 0), :snow(:drill, 0, 2), :snow(:drill, 0, 0), :snow(:camera, 0, 6),
    :renew(:camera),
  ])
}

test "a closure doesn't bring back a hold that has lapsed" with scenarios {
  play_term([
    :recall(:camera, :ann), :recall(:camera, :cy), :take_back(:camera), :days_pass(4),
    :snow(:camera, 4, 0),
  ])
}

// ## Mail

fn title_of(thing: Thing) -> Text { "{thing.title} ({thing.tag})" }

fn PlainDesk.name_of(self, day: Int) -> Text { day_name(march(day), march(@today)) }

fn PlainDesk.due_date_of(self, checkout: Checkout) -> Text {
  "The due date for {title_of(checkout.thing)} is {@name_of(checkout.due)}."
}

// What the person has to be told. Someone who has renewed a loan saw its new date on the page.
fn PlainDesk.needed_news(self, person: Person) -> List<Text> {
  var news = @open_checkouts(person).filter(it => it.renewals == 0).map(it => @due_date_of(it))
  for thing in Thing.all {
    item = @items[Int(thing)]
    if item.place_of(person) == 1 and item.held_until is some(day) {
      news.push("We're holding {title_of(thing)} at the desk until {@name_of(day)}.")
    }
  }

  news
}

// All that a letter could truly tell them. Someone who is disabled only hears of what they have
// out.
fn PlainDesk.true_news(self, person: Person) -> List<Text> {
  unwanted =
    Thing.all.filter(thing => person != @disabled and @items[Int(thing)].place_of(person) is none)
  @needed_news(person)
    + @open_checkouts(person).map(it => @due_date_of(it))
    + unwanted.map(thing => Text("Your recall of {thing.title} has ended"))
}

fn PlainDesk.open_checkouts(self, person: Person) -> List<Checkout> {
  @checkouts.filter(it => it.borrower == person and it.returned_on is none)
}

test "after a term with no mail, each person is told their dates, and nothing that's out of date" (
  is_refused: Bool,
  leaver: Person?,
  events: [Event; 12],
) with scenarios {
  set_time_limit(5m)
  opening: List<Event> = [:recall(:drill, :bo), :recall(:drill, :cy), :take_back(:drill)]
  play(() => {
    var campus = Campus()
    set_peer("smtp", if is_refused { :status(550) } else { :down })
    var plain = begin_term(campus)
    for event in opening + events.list() { plain.apply(edit campus, event) }
    if leaver is some(person) { plain.disable(campus, person) }

    since = checkpoint()
    set_peer("smtp", :ok)
    scenarios.wait(20m)
    for person in Person.all {
      texts = mail_to(person.name, since).map(it => it.text())
      expect texts.all(text => plain.true_news(person).any(news => text.contains(news)))
      expect plain.needed_news(person).all(news => texts.any(text => text.contains(news)))
    }
  })
}
