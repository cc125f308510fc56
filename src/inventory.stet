// The staff's list of what the desk owns.
import calls { Edit, Seen }
import fields
import server/backend { Now, Staff, Tx }
import server/members { Members }
import ../share/contact { Contact }
import ../share/days { Day }
import ../share/equipment { ItemDetails, ItemName }
import ./line
import ./state { Item, Model, State }
import ./summaries { LoanRow, loan_rows }

pub type Status = on_shelf | out | held | retired

// `model` is the model's name, and is none for an ungrouped item.
pub data StockRow {
  key id: Text,
  details: ItemDetails,
  model: Text?,
  status: Status,
  line_length: Int,
}

pub StockRow is fields.Fields { writes_null = true }

export query list(_: Staff, db: State) -> List<StockRow> {
  db.items.all().keys().map(id => stock_row(db, id))
}

fn stock_row(db: State, id: Str) -> StockRow {
  item = db.item(id)
  status: Status = match db.stock().whereabouts(id) {
    _ if item.is_retired => :retired
    :on_shelf => :on_shelf
    :out(_) => :out
    :held(_) => :held
  }

  StockRow {
    id,
    details: item.details,
    model: item.model?.name,
    status,
    line_length: db.line_length(item.model_id(id)),
  }
}

// Retiring is refused if a Waiter has changed since staff saw it. So that has only the part of a
// HeldCopy that its row shows, and a new price or description gets in nobody's way.
pub data HeldTag { tag: Text, until: Day }

pub data Waiter { key recall_id: Text, person: Contact, since: Day, held: HeldTag? }

// `copies` and `line` are those of the item's model. The newest loan comes first.
pub data ItemFile {
  stock: StockRow,
  copies: List<StockRow>,
  line: List<Waiter>,
  loans: List<LoanRow>,
}

export query item_file(staff: Staff, now: Now, id: Text) -> ItemFile {
  (db, accounts) = state.with_accounts()
  today = db.today(now)
  loan_ids = db.loans.all_with_key(it => it.item, id).reversed().keys()
  ItemFile {
    stock: stock_row(db, id),
    copies: db.copies_of(db.model_of(id)).map(copy_id => stock_row(db, copy_id)),
    line: waiters(db, staff, accounts, id),
    loans: loan_rows(db, staff, accounts, loan_ids, today),
  }
}

fn waiters(db: State, staff: Staff, accounts: Members, item_id: Str) -> List<Waiter> {
  db.line_for(db.model_of(item_id)).map(recall_id => Waiter {
    recall_id,
    person: db.contact_of(staff, accounts, db.recaller_of(staff, recall_id)),
    since: db.recall(recall_id).placed_on,
    held: db.stock().held_copy(recall_id).map(it => HeldTag { tag: it.item.tag, until: it.until }),
  })
}

export mutation add(_: Staff, edit db: State, edit tx: Tx, details: ItemDetails) -> Text {
  id = tx.new_id()
  check_tag_is_free(db, id, details.tag)
  db.items.insert(id, Item { details })
  id
}

export mutation update(
  _: Staff,
  edit db: State,
  id: Text,
  change: Edit<ItemDetails>,
) -> ItemDetails {
  saved = db.item(id)
  details = change.over(saved.details)
  check_tag_is_free(db, id, details.tag)
  db.items.put(id, Item { ..saved, details })
  details
}

// An item is never deleted, since its loans and their fees refer to it.
export mutation retire(
  staff: Staff,
  edit db: State,
  edit tx: Tx,
  id: Text,
  seen_line: Seen<List<Waiter>>,
) {
  seen_line.check_unchanged(waiters(db, staff, tx.members, id))
  saved = db.item(id)
  if saved.is_retired { return }

  db.items.put(id, Item { ..saved, is_retired: true })
  model_id = saved.model_id(id)
  if db.stock().copies_in_service(model_id).is_empty() {
    for recall_id in db.line_for(model_id) {
      line.explain_end(db, edit tx, recall_id, "The desk no longer lends this item.")
      db.remove_recall(recall_id)
    }
  } else {
    line.replace_held_copy(edit db, edit tx, id)
    line.recall_after_copy_changes(edit db, edit tx, model_id, db.today(tx.now))
  }
}

export mutation restore(_: Staff, edit db: State, edit tx: Tx, id: Text) {
  saved = db.item(id)
  if not saved.is_retired { return }

  db.items.put(id, Item { ..saved, is_retired: false })
  line.offer_copy(edit db, edit tx, id)
  line.recall_after_copy_changes(edit db, edit tx, saved.model_id(id), db.today(tx.now))
}

fn check_tag_is_free(db: State, item_id: Str, tag: Str) {
  if db.items.find(it => it.tag, state.tag_key(tag)) is some((other_id, other))
      and other_id != item_id {
    fail calls.invalid("{other.details.name} already has that tag.", field: "tag")
  }
}

// ## Models

export query model_names(_: Staff, db: State) -> List<Text> {
  Set.of(db.items.all().values().filter_map(item => item.model.map(it => Text(it.name)))).keys()
}

// Makes the item a copy of the model that has this name, or else of a new one.
export mutation group(_: Staff, edit db: State, edit tx: Tx, id: Text, name: ItemName) {
  model = db.model_named(name) else Model { id: tx.new_id(), name }
  move_item(edit db, id, model)
}

export mutation ungroup(_: Staff, edit db: State, id: Text) { move_item(edit db, id, none) }

pub data Added { item_id: Text, hold_for: Contact? }

// This takes the model's name and not one of its copies, which might have been taken out since.
export mutation add_copy(
  staff: Staff,
  edit db: State,
  edit tx: Tx,
  model_name: Text,
  details: ItemDetails,
) -> Added {
  model = db.model_named(model_name) else fail calls.not_found("There's no such model.")
  item_id = tx.new_id()
  check_tag_is_free(db, item_id, details.tag)
  db.items.insert(item_id, Item { details, model })
  line.offer_copy(edit db, edit tx, item_id)
  Added { item_id, hold_for: db.held_for(staff, tx.members, item_id) }
}

fn move_item(edit db: State, id: Str, model: Model?) {
  saved = db.item(id)
  moved = Item { ..saved, model }
  if moved == saved { return }
  if db.line_length(saved.model_id(id)) > 0 {
    fail calls.invalid("This item can't be moved while people are in line for it.")
  }

  if db.line_length(moved.model_id(id)) > 0 {
    fail calls.invalid("An existing item can't join a model while people are in line for that.")
  }

  db.items.put(id, moved)
}
