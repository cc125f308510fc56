// The staff's list of what the desk owns.
import calls
import fields
import server/backend { Staff, Tx }
import ../share/equipment { ItemDetails }
import ./state { Item, State }

pub data StockRow { key id: Text, details: ItemDetails }

pub StockRow is fields.Fields

export query list(_: Staff, db: State) -> List<StockRow> {
  db.items.all().to_list().map(((id, item)) => StockRow { id, details: item.details })
}

export mutation add(_: Staff, edit db: State, edit tx: Tx, details: ItemDetails) -> Text {
  id = tx.new_id()
  check_tag_is_free(db, id, details.tag)
  db.items.insert(id, Item { details })
  id
}

fn check_tag_is_free(db: State, item_id: Str, tag: Str) {
  if db.items.find(it => it.tag, state.tag_key(tag)) is some((other_id, other))
      and other_id != item_id {
    fail calls.invalid("{other.details.name} already has that tag.", field: "tag")
  }
}
