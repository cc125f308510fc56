// What the server saves, and the rules that it follows. Rows are held in memory, and each change is
// synced to a log on disk before the reply is sent.
part access

import calls
import unicode
import server/backend { Staff, User }
import server/members
import server/saved_state
import server/store
import ../share/equipment { ItemDetails }
import ./roles { Role }

// A form shows the message that follows each `where`.
pub type UserName = Text
  where not it.is_blank() and it.char_count() <= 100, "Enter a name of up to 100 characters."

pub data Item { details: ItemDetails }

pub data ItemIndexes { tag: store.Index<Text> }

pub ItemIndexes is store.Indexes<Text, Item> {
  fn add_keys(edit self, _id: Text, item: Item) { @tag.add_unique(tag_key(item.details.tag)) }
}

// "cam-1" and "CAM-1" are the same tag.
pub fn tag_key(tag: Str) -> Text { unicode.name_key(tag) }

// Only access.stet reads the tables that aren't `pub`.
pub type State {
  pub items: store.Table<Text, Item, store.InMemory, ItemIndexes> = store.Table(),
  names: store.Table<Text, UserName> = store.Table(),  // by account id
}

pub State is store.Tables

pub const database = saved_state.Database<State>.new()

// Users sign in with an email address that they've shown is theirs. Their session is in a cookie.
pub const store_options: saved_state.Options = saved_state.Options {
  members: members.Options {
    token_transport: :cookie,
    names: :confirmed_emails,
    // So that an admin who leaves can be removed by another. Any admin can then demote or disable
    // the rest, so say that in your README.
    top_role: Role.admin.rank(),
  },
}

pub State is saved_state.Stored {
  keeps_members = true
  keeps_jobs = true
  staff_role = Role.staff.rank()  // The lowest rank for an export that takes `Staff`.

  // This runs after every change, whichever mutation, job or sign-up made it. If a rule is broken,
  // nothing is saved.
  fn rules(before: State, after: State, edit tx: saved_state.Tx) {
    // A new table won't compile until it's listed here. Give it a rule, or write `name: _`.
    State { names, items } = after

    only_own_name = names.all_changes(before.names, (member_id, _, _) => member_id == tx.user_id)
    tx.guard_rule(
      "only staff can set someone else's name",
      only_own_name or tx.role >= Role.staff.rank(),
    )

    only_staff = tx.role >= Role.staff.rank() or items.all_changes(before.items, (_, _, _) => false)
    tx.guard_rule("only staff can list items", only_staff)
  }
}
