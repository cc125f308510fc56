// The equipment as a student sees it: where each item is, but never who has it or wants it.
import server/backend { Now, User }
import ../share/days { Day }
import ../share/equipment { Lineup }
import ./recalls { Offer, offer_for }
import ./state { State }

// The id is the model's. `ready_until` is the last day of the student's own hold.
pub data Listing {
  key id: Text,
  lineup: Lineup,
  line_length: Int,
  offer: Offer,
  is_mine: Bool,
  my_place: Int?,
  ready_until: Day?,
}

pub data Catalog { today: Day, listings: List<Listing> }

export query list(user: User, db: State, now: Now) -> Catalog {
  today = db.today(now)
  own_ids = Set.of(db.models_lent_to(user))
  Catalog {
    today,
    listings: db.stock()
      .models_in_service()
      .map(id => listing(db, user, id, own_ids.has(id), today)),
  }
}

fn listing(db: State, user: User, id: Str, is_mine: Bool, today: Day) -> Listing {
  line_length = db.line_length(id)
  my_place = if line_length == 0 { none } else { db.place_in_line(user, id) }
  Listing {
    id,
    lineup: db.stock().lineup(id),
    line_length,
    offer: offer_for(db.stock(), id, today),
    is_mine,
    my_place,
    ready_until: if my_place is some(place) {
      db.recall(db.line_for(id)[place - 1]).hold?.until
    } else {
      none
    },
  }
}
