// The equipment as a student sees it: where each item is, but never who has it or wants it.
import server/backend { Now, User }
import ../share/days { Day }
import ../share/equipment { Lineup }
import ./recalls { Offer, offer_for }
import ./state { State }

// The id is the model's.
pub data Listing {
  key id: Text,
  lineup: Lineup,
  line_length: Int,
  offer: Offer,
  is_mine: Bool,
  my_place: Int?,
}

pub data Catalog { today: Day, listings: List<Listing> }

export query list(user: User, db: State, now: Now) -> Catalog {
  today = db.today(now)
  items = db.items.all().to_list().filter(((_, item)) => not item.is_retired)
  model_ids = Set.of(items.map(((id, item)) => item.model_id(id))).keys()
  Catalog { today, listings: model_ids.map(id => listing(db, user, id, today)) }
}

fn listing(db: State, user: User, id: Str, today: Day) -> Listing {
  Listing {
    id,
    lineup: db.lineup(id),
    line_length: db.line_length(id),
    offer: offer_for(db, id, today),
    is_mine: db.has_copy(user, id),
    my_place: db.place_in_line(user, id),
  }
}
