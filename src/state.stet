// What the server saves. Rows are held in memory, and each change is
// synced to a log on disk before the reply is sent.
part access
part rules

import calls
import tzdata
import unicode
import server/backend { Staff, User }
import server/members
import server/saved_state { Tx }
import server/store
import ../share/calendar { Calendar }
import ../share/days { Day }
import ../share/equipment { ItemDetails }
import ../share/terms { Terms }
import ./loan { Loan }
import ./roles { Role }

// A form shows the message that follows each `where`.
pub type UserName = Text
  where not it.is_blank() and it.char_count() <= 100, "Enter a name of up to 100 characters."

pub data Item { details: ItemDetails }

pub data ItemIndexes { tag: store.Index<Text> }

pub ItemIndexes is store.Indexes<Text, Item> {
  fn add_keys(edit self, _id: Text, item: Item) { @tag.add_unique(tag_key(item.details.tag)) }
}

// "cam-1" and "CAM-1" are the same tag.
pub fn tag_key(tag: Str) -> Text { unicode.name_key(tag) }

// `out` has the item's id for as long as it's out, so an item can't be out twice.
pub data LoanIndexes { out: store.Index<Text> }

pub LoanIndexes is store.Indexes<Text, Loan> {
  fn add_keys(edit self, _id: Text, saved: Loan) {
    if saved.is_out() { @out.add_unique(saved.item_id) }
  }
}

pub type State {
  pub calendar: Calendar = Calendar {},
  pub terms: Terms = Terms {},
  pub time_zone: Text = "UTC",
  pub items: store.Table<Text, Item, store.InMemory, ItemIndexes> = store.Table(),
  pub loans: store.Table<Text, Loan, store.InMemory, LoanIndexes> = store.Table(),

  // Only these tables say who anyone is. They're private, so the way to them is access.stet.
  names: store.Table<Text, UserName> = store.Table(),  // by account id
  borrowers: store.Table<Text, Text> = store.Table(),  // an account id for each loan id
}

pub State is store.Tables

pub fn State.today(self, now: Moment) -> Day { day_in(@time_zone, now) }

fn day_in(time_zone: Str, now: Moment) -> Day {
  zone = tzdata.load(time_zone) else panic("a time zone is checked before it's saved")
  zone.to_local(now).date.day_number()
}

pub fn State.item(self, id: Str) -> Item {
  @items.get(id) else fail calls.not_found("There's no such item.")
}

pub fn State.loan(self, id: Str) -> Loan {
  @loans.get(id) else fail calls.not_found("There's no such checkout.")
}

pub fn State.open_loan_ids(self) -> List<Text> { @loans.all_by(it => it.out).keys() }

pub fn State.open_loan_of(self, item_id: Str) -> (Text, Loan)? {
  @loans.find(it => it.out, item_id)
}

pub const database = saved_state.Database<State>.new()

// Users sign in with an email address that they've shown is theirs. Their session is in a cookie.
pub const store_options: saved_state.Options = saved_state.Options {
  members: members.Options {
    token_transport: :cookie,
    names: :confirmed_emails,
    // So that an admin who leaves can be removed by another. Any admin can then demote or disable
    // the rest, so say that in your README.
    top_role: Role.admin.rank(),
  },
}
