// The equipment as a student sees it: where each item is, but never who has it or wants it.
import server/backend { Now, User }
import ../share/days { Day }
import ../share/equipment { Lineup }
import ../share/holds { Place }
import ./recalls { Offer, offer_for }
import ./state { State }

// The id is the model's.
pub data Listing {
  key id: Text,
  lineup: Lineup,
  line_length: Int,
  offer: Offer,
  is_mine: Bool,
  my_place: Place?,
}

pub data Catalog { today: Day, listings: List<Listing> }

export query list(user: User, db: State, now: Now) -> Catalog {
  today = db.today(now)
  own_ids = Set.of(db.models_lent_to(user))
  own_places = db.stock().places_by_model(db.own_recall_ids(user))
  listings = db.stock().models_in_service().map(id => Listing {
    id,
    lineup: db.stock().lineup(id),
    line_length: db.line_length(id),
    offer: offer_for(db.stock(), id, today),
    is_mine: own_ids.has(id),
    my_place: own_places.get(id),
  })

  Catalog { today, listings }
}
