// The equipment as a student sees it: where each item is, but never who has it or wants it.
import server/backend { Now, User }
import ../share/days { Day }
import ../share/equipment { ItemDetails, Whereabouts }
import ./recalls { Offer, offer_for }
import ./state { Item, State }

pub data Listing {
  key id: Text,
  item: ItemDetails,
  whereabouts: Whereabouts,
  line_length: Int,
  offer: Offer,
  is_mine: Bool,
  my_place: Int?,
}

pub data Catalog { today: Day, listings: List<Listing> }

export query list(user: User, db: State, now: Now) -> Catalog {
  today = db.today(now)
  items = db.items.all().to_list().filter(((_, item)) => not item.is_retired)
  Catalog { today, listings: items.map(((id, item)) => listing(db, user, id, item, today)) }
}

fn listing(db: State, user: User, id: Str, item: Item, today: Day) -> Listing {
  Listing {
    id,
    item: item.details,
    whereabouts: db.whereabouts(id),
    line_length: db.line_for(id).size,
    offer: offer_for(db, id, today),
    is_mine: db.is_holding(user, id),
    my_place: db.place_in_line(user, id),
  }
}
