// Proofs that the catalog doesn't tell a student who holds or recalled an item. Each asks for it,
// puts a different person on someone else's row, and asks again. Nothing calls these.
part of state

pub fn catalog_hides_holders(
  edit db: State,
  user: User,
  now: Now,
  loan_id: Text,
  other_id: Text,
) -> ProofOnly<Bool> fails nothing {
  claim result

  if db.borrowers.get(loan_id) == user.id or other_id == user.id { return proof_only(true) }
  before = answer(() => catalog.list(user, db, now))
  db.borrowers.put(loan_id, other_id)
  after = answer(() => catalog.list(user, db, now))
  proof_only(identical(before, after))
}

pub fn catalog_hides_recallers(
  edit db: State,
  user: User,
  now: Now,
  recall_id: Text,
  other_id: Text,
) -> ProofOnly<Bool> fails nothing {
  claim result

  if db.recallers.get(recall_id) == user.id or other_id == user.id { return proof_only(true) }
  before = answer(() => catalog.list(user, db, now))
  spec original = db
  db.recallers.put(recall_id, other_id)
  prove every item_id: Text {
    db.place_in_line(user, item_id) == original.place_in_line(user, item_id)
  }

  after = answer(() => catalog.list(user, db, now))
  proof_only(identical(before, after))
}

pub fn catalog_hides_first_recallers(
  edit db: State,
  user: User,
  now: Now,
  loan_id: Text,
  other_id: Text,
) -> ProofOnly<Bool> fails nothing {
  claim result

  if db.first_recallers.get(loan_id) == user.id or other_id == user.id { return proof_only(true) }
  before = answer(() => catalog.list(user, db, now))
  db.first_recallers.put(loan_id, other_id)
  after = answer(() => catalog.list(user, db, now))
  proof_only(identical(before, after))
}

// A refusal could give a person away too, so that's compared as well.
type Answer<T, E> = shown(T) | refused(E)

fn answer<T, E>(ask: fn() -> T fails E) -> Answer<T, E> {
  :shown(ask() catch refusal { return :refused(refusal) })
}
