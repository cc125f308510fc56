// The desk's terms, and the time zone in which its days begin and end.
import calls { Edit }
import tzdata
import server/backend { Staff, Tx, User }
import ../share/terms { Terms }
import ./schedule
import ./state { State }

pub data Policy { terms: Terms, time_zone: Text }

export query current(_: User, db: State) -> Policy {
  Policy { terms: db.terms, time_zone: db.time_zone }
}

// allow(mass-assignment): Staff are meant to set every one of the terms.
export mutation set_terms(_: Staff, edit db: State, change: Edit<Terms>) -> Terms {
  db.terms = change.over(db.terms)
  db.terms
}

export query time_zones(_: Staff, _db: State) -> List<Text> { tzdata.names() }

export mutation set_time_zone(_: Staff, edit db: State, edit tx: Tx, change: Edit<Text>) -> Text {
  name = change.over(db.time_zone)
  if tzdata.load(name) is none { fail calls.invalid("That isn't a time zone.") }
  db.time_zone = name

  // It may now be yesterday again, and that may have been closed since.
  schedule.clear_closed_days(edit db, edit tx)
  name
}
