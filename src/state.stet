// What the server saves. Rows are held in memory, and each change is
// synced to a log on disk before the reply is sent.
part access
part privacy
part rules
part state_proofs

import calls { CallError, Seen }
import error
import tzdata
import unicode
import server/backend { Now, Staff, User }
import server/members { Members }
import server/saved_state { Tx }
import server/store
import ../share/calendar { Calendar, Closure }
import ../share/contact { Contact }
import ../share/days { Day }
import ../share/equipment { ItemDetails, ItemName }
import ../share/moves { Cause }
import ../share/renewals { RenewalRefusal }
import ../share/terms { Terms }
import ./account
import ./borrowing
import ./catalog
import ./letters { Letter }
import ./line
import ./loan { Agreement, Loan, Stage }
import ./outbox { Envelope }
import ./policy
import ./recalls { Offer }
import ./roles { Role }
import ./schedule
import ./stock { Stock }
import ./summaries { summary }

// A form shows the message that follows each `where`.
pub type UserName = Text
  where not it.is_blank() and it.char_count() <= 100, "Enter a name of up to 100 characters."

// A model has no row of its own, and lasts for as long as an item names it. It never changes.
pub data Model { id: Text, name: ItemName }

pub data Item { details: ItemDetails, is_retired: Bool = false, model: Model? = none }

// An ungrouped item is a model of one, which has the item's own id.
pub fn Item.model_id(self, own_id: Str) -> Text { @model?.id else own_id }

// `in_service` only has the items that aren't retired, under their model's id.
pub data ItemIndexes {
  tag: store.Index<Text>,
  model: store.Index<Text>,
  in_service: store.Index<Text>,
  model_name: store.Index<Text>,
}

pub ItemIndexes is store.Indexes<Text, Item> {
  fn add_keys(edit self, id: Text, item: Item) {
    @tag.add_unique(tag_key(item.details.tag))
    @model.add(item.model_id(id))
    if not item.is_retired { @in_service.add(item.model_id(id)) }
    if item.model is some(model) { @model_name.add(unicode.name_key(model.name)) }
  }
}

// "cam-1" and "CAM-1" are the same tag.
pub fn tag_key(tag: Str) -> Text { unicode.name_key(tag) }

// `out` has the item's id for as long as it's out, so an item can't be out twice. `due` only has
// the loans that a closure may put off.
pub data LoanIndexes {
  item: store.Index<Text>,
  out: store.Index<Text>,
  stage: store.Index<Int>,
  due: store.Index<Int>,
}

pub LoanIndexes is store.Indexes<Text, Loan> {
  fn add_keys(edit self, _id: Text, saved: Loan) {
    @item.add(saved.item_id)
    @stage.add(Int(saved.stage()))
    if saved.is_out() { @out.add_unique(saved.item_id) }
    if saved.may_be_put_off() { @due.add(saved.due) }
  }
}

// A copy that's set aside for someone, through the day `until`.
pub data Hold { item_id: Text, until: Day }

// A place in the line for a model. It's removed when it's canceled, picked up or left too long.
pub data Recall { model_id: Text, placed_on: Day, hold: Hold? = none }

pub Recall is store.Row {
  version = 2

  fn upgrade(take old: RecallV1) -> Recall {
    hold = old.held_until.map(until => Hold { item_id: old.item_id, until })
    Recall { model_id: old.item_id, placed_on: old.placed_on, hold }
  }
}

// This was saved before there were models, when each line was for one item.
data RecallV1 { item_id: Text, placed_on: Day, held_until: Day? = none }

pub RecallV1 is store.Row

pub fn Recall.has_lapsed(self, today: Day) -> Bool { @hold is some(hold) and hold.until < today }

// `held` has the id of the copy that's set aside, so a copy can't be held for two people. `waiting`
// only has the recalls without a hold, under their model's id.
pub data RecallIndexes {
  model: store.Index<Text>,
  waiting: store.Index<Text>,
  held: store.Index<Text>,
}

pub RecallIndexes is store.Indexes<Text, Recall> {
  fn add_keys(edit self, _id: Text, recall: Recall) {
    @model.add(recall.model_id)
    if recall.hold is some(hold) {
      @held.add_unique(hold.item_id)
    } else {
      @waiting.add(recall.model_id)
    }
  }
}

pub data ByPerson { person: store.Index<Text> }

pub ByPerson is store.Indexes<Text, Text> {
  fn add_keys(edit self, _id: Text, person_id: Text) { @person.add(person_id) }
}

pub type Items = store.Table<Text, Item, store.InMemory, ItemIndexes>
pub type Loans = store.Table<Text, Loan, store.InMemory, LoanIndexes>
pub type Recalls = store.Table<Text, Recall, store.InMemory, RecallIndexes>

pub type State {
  pub calendar: Calendar = Calendar {},
  pub terms: Terms = Terms {},
  pub time_zone: Text = "UTC",
  pub last_day: Day? = none,          // of the semester, even if it has passed
  pub mail_domains: List<Text> = [],  // in lower case
  pub items: Items = store.Table(),
  pub loans: Loans = store.Table(),
  pub recalls: Recalls = store.Table(),

  // Only these tables say who anyone is. They're private, so the way to them is access.stet.
  names: store.Table<Text, UserName> = store.Table(),                            // by account id
  borrowers: store.Table<Text, Text, store.InMemory, ByPerson> = store.Table(),  // by loan id
  recallers: store.Table<Text, Text, store.InMemory, ByPerson> = store.Table(),  // by recall id

  // Who first recalled each loan, by its id. This stays even if they cancel.
  first_recallers: store.Table<Text, Text, store.InMemory, ByPerson> = store.Table(),
}

pub State is store.Tables

pub fn State.today(self, now: Moment) -> Day { day_in(@time_zone, now) }

// The semester's last day, unless that has passed.
pub fn State.coming_last_day(self, today: Day) -> Day? {
  if @last_day is some(day) and day >= today { day } else { none }
}

fn day_in(time_zone: Str, now: Moment) -> Day {
  zone = tzdata.load(time_zone) else panic("a time zone is checked before it's saved")
  zone.to_local(now).date.day_number()
}

pub fn State.stock(self) -> Stock {
  Stock { calendar: @calendar, items: @items, loans: @loans, recalls: @recalls }
}

pub fn State.item(self, id: Str) -> Item {
  @items.get(id) else fail calls.not_found("There's no such item.")
}

pub fn State.model_of(self, item_id: Str) -> Text {
  @items.get(item_id)?.model_id(item_id) else item_id
}

// The ids of a model's copies, including those that are retired.
pub fn State.copies_of(self, model_id: Str) -> List<Text> {
  @items.all_with_key(it => it.model, model_id).keys()
}

pub fn State.model_named(self, name: Str) -> Model? {
  copies = @items.all_with_key(it => it.model_name, unicode.name_key(name)).limit(1).values()
  (try copies.first()).model
}

pub fn State.loan(self, id: Str) -> Loan {
  @loans.get(id) else fail calls.not_found("There's no such checkout.")
}

pub fn State.loan_ids(self, stage: Stage) -> List<Text> {
  claim every id: Text { result.has(id) == (@loans.row(id)?.stage() == stage) }

  @loans.all_with_key(it => it.stage, Int(stage)).keys()
}

// The loans that a closure of these days would put off.
pub fn State.loan_ids_due_in(self, first: Day, last: Day) -> List<Text> {
  claim every id: Text {
    result.has(id)
      == (@loans.row(id) is some(saved) and saved.may_be_put_off() and first <= saved.due <= last)
  }

  @loans.all_by(it => it.due).from(first).through(last).keys()
}

pub fn State.open_loan_of(self, item_id: Str) -> (Text, Loan)? {
  @loans.find(it => it.out, item_id)
}

// The caller says whether a model's line `is_uncovered`, so that a list can work that out once.
pub fn State.renewal_refusal(
  self,
  saved: Loan,
  today: Day,
  is_uncovered: fn(Str) -> Bool,
) -> RenewalRefusal? {
  item = @item(saved.item_id)
  saved.renewal_refusal(
    item.is_retired,
    is_uncovered(item.model_id(saved.item_id)),
    @calendar,
    @coming_last_day(today),
    today,
  )
}

pub fn State.recall(self, id: Str) -> Recall {
  @recalls.get(id) else panic("a recall's id is checked before it's used")
}

// The ids of a model's recalls, oldest first.
pub fn State.line_for(self, model_id: Str) -> List<Text> {
  claim every id: Text { result.has(id) == (@recalls.row(id)?.model_id == model_id) }

  @recalls.all_with_key(it => it.model, model_id).keys()
}

pub fn State.line_length(self, model_id: Str) -> Int { @recalls.count_by(it => it.model, model_id) }

// The id of the recall that the copy is held for.
pub fn State.recall_holding(self, item_id: Str) -> Text? {
  (try @recalls.find(it => it.held, item_id)).0
}

pub const database = saved_state.Database<State>.new()

// For a query that names people, since one that takes `db` can't see the accounts. They're read
// second, so they include everyone that the State refers to.
pub fn with_accounts() -> (Frozen<State>, Frozen<Members>) {
  db = database.state()
  (db, database.members())
}

// Users sign in with an email address that they've shown is theirs. Their session is in a cookie.
pub const store_options: saved_state.Options = saved_state.Options {
  members: members.Options {
    token_transport: :cookie,
    names: :confirmed_emails,
    // So that an admin who leaves can be removed by another. Any admin can then demote or disable
    // the rest, so say that in your README.
    top_role: Role.admin.rank(),
  },
}
