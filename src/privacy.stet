// Proofs that no reply tells a student who holds or recalled an item. Each makes the same call at
// two desks that differ only in who the other people are. Nothing calls these.
part of state

// Any of the rows that name someone else may differ, and so may those people's names.
pub spec fn State.looks_like(self, other: State, user: User) -> Bool {
  identical(@calendar, other.calendar)
    and identical(@terms, other.terms)
    and identical(@time_zone, other.time_zone)
    and identical(@last_day, other.last_day)
    and identical(@items, other.items)
    and identical(@loans, other.loans)
    and identical(@recalls, other.recalls)
    and @names.row(user.id) == other.names.row(user.id)
    and has_same_rows(user, @borrowers, other.borrowers)
    and has_same_rows(user, @recallers, other.recallers)
    and has_same_rows(user, @first_recallers, other.first_recallers)
}

spec fn has_same_rows(user: User, one: People, other: People) -> Bool {
  every id: Text { (one.row(id) == user.id) == (other.row(id) == user.id) }
}

// This doesn't call `is_staff`, or a mistake there would change the rule along with the code.
pub spec fn is_student(user: User) -> Bool { user.role == Role.student.rank() }

// ## Queries

pub fn catalog_hides_others(db: State, other: State, user: User, now: Now) -> ProofOnly<Bool>
    fails nothing {
  proved require db.looks_like(other, user)
  claim result

  proof maps_go_by_entries()
  proof finds_same_ids(user, db.borrowers, other.borrowers)
  proof finds_same_ids(user, db.recallers, other.recallers)
  prove identical(db.stock(), other.stock())
  here = answer(() => catalog.list(user, db, now))
  there = answer(() => catalog.list(user, other, now))
  proof_only(identical(here, there))
}

pub fn own_loans_hide_others(db: State, other: State, user: User, now: Now) -> ProofOnly<Bool>
    fails nothing {
  proved require db.looks_like(other, user)
  claim result

  proof maps_go_by_entries()
  proof finds_same_ids(user, db.borrowers, other.borrowers)
  proof finds_same_ids(user, db.recallers, other.recallers)
  prove identical(db.stock(), other.stock())
  here = answer(() => borrowing.mine(user, db, now))
  there = answer(() => borrowing.mine(user, other, now))
  proof_only(identical(here, there))
}

pub fn due_dates_hide_others(db: State, other: State, user: User) -> ProofOnly<Bool> fails nothing {
  proved require db.looks_like(other, user) and is_student(user)
  claim result

  proof finds_same_ids(user, db.borrowers, other.borrowers)
  here = answer(() => schedule.due_dates(user, db))
  there = answer(() => schedule.due_dates(user, other))
  proof_only(identical(here, there))
}

// These are the rest of the queries in which a student reads the State.
pub fn settings_hide_others(db: State, other: State, user: User, now: Now) -> ProofOnly<Bool>
    fails nothing {
  proved require db.looks_like(other, user)
  claim result

  here = (
    answer(() => schedule.current(user, db, now)),
    answer(() => policy.current(user, db)),
    answer(() => account.my_name(user, db)),
  )
  there = (
    answer(() => schedule.current(user, other, now)),
    answer(() => policy.current(user, other)),
    answer(() => account.my_name(user, other)),
  )
  proof_only(identical(here, there))
}

// ## Mutations
// Each also leaves the two desks looking alike, so it saves nothing that a later reply could leak.

pub spec fn is_made_by(tx: Tx, user: User) -> Bool {
  tx.user_id == user.id and tx.role == user.role
}

// Each recall and each loan that has changed is now in that person's name, and no other is touched.
pub spec fn State.is_signed_by(self, before: State, person_id: Str) -> Bool {
  every id: Text {
    @recallers.row(id)
        == (if @recalls.row(id) == before.recalls.row(id) {
          before.recallers.row(id)
        } else {
          some(person_id)
        })
      and @first_recallers.row(id)
        == (if @loans.row(id) == before.loans.row(id) {
          before.first_recallers.row(id)
        } else {
          some(person_id)
        })
  }
}

pub spec fn State.is_signed_for(self, before: State, recall_id: Str) -> Bool {
  @is_signed_by(before, before.recallers.row(recall_id) else "")
}

pub fn recalling_hides_others(
  edit db: State,
  edit tx: Tx,
  twin: State,
  user: User,
  seen: Seen<Offer>,
) -> ProofOnly<Bool> fails nothing {
  proved require db.looks_like(twin, user)
  claim result

  var other = db.with_people_of(twin), other_tx = copy tx
  proof maps_go_by_entries()
  proof finds_same_ids(user, db.recallers, other.recallers)
  proof finds_same_ids(user, db.first_recallers, other.first_recallers)
  proof finds_same_ids(user, db.borrowers, other.borrowers)
  (model_id, today) = (copy seen.value.model_id, db.today(tx.now))
  prove identical(db.stock(), other.stock())

  // The call is too large to compare whole, so this first compares the parts that only read.
  limits = (
    answer(() => recalls.check_within_limit(db, user, model_id, today)),
    answer(() => recalls.check_within_limit(other, user, model_id, today)),
  )
  prove identical(limits.0, limits.1)
  refusals = (
    answer(() => recalls.check_may_recall(db, user, model_id)),
    answer(() => recalls.check_may_recall(other, user, model_id)),
  )
  prove identical(refusals.0, refusals.1)
  prove identical(
    recalls.offer_for(db.stock(), model_id, today),
    recalls.offer_for(other.stock(), model_id, today),
  )
  proof unfold recalls.place
  proof unfold line.recall_for_newcomer
  proof unfold State.add_recall

  here: Answer<Text> = :shown(recalls.place(user, edit db, edit tx, seen)) catch e {
    answer(() => fail e)
  }

  // allow(lost-edit): The other desk is only for comparing.
  there: Answer<Text> = :shown(recalls.place(user, edit other, edit other_tx, seen)) catch e {
    answer(() => fail e)
  }

  prove identical(here, there)
  prove identical(db.recalls, other.recalls)
  prove identical(db.loans, other.loans)
  prove has_same_rows(user, db.first_recallers, other.first_recallers)
  prove has_same_rows(user, db.recallers, other.recallers)
  proof_only(identical(here, there) and db.looks_like(other, user))
}

pub fn canceling_hides_others(
  edit db: State,
  edit tx: Tx,
  twin: State,
  user: User,
  id: Text,
) -> ProofOnly<Bool> fails nothing {
  proved require db.looks_like(twin, user) and is_made_by(tx, user) and is_student(user)
  claim result

  var other = db.with_people_of(twin), other_tx = copy tx
  proof maps_go_by_entries()
  here: Answer<()> = :shown(recalls.cancel(user, edit db, edit tx, id)) catch e {
    answer(() => fail e)
  }

  // allow(lost-edit): The other desk is only for comparing.
  there: Answer<()> = :shown(recalls.cancel(user, edit other, edit other_tx, id)) catch e {
    answer(() => fail e)
  }

  prove identical(here, there)
  prove has_same_rows(user, db.recallers, other.recallers)
  prove identical(db.recalls, other.recalls)
  proof_only(identical(here, there) and db.looks_like(other, user))
}

pub fn renewing_hides_others(
  edit db: State,
  edit tx: Tx,
  twin: State,
  user: User,
  id: Text,
  seen: Seen<Day>,
) -> ProofOnly<Bool> fails nothing {
  proved require db.looks_like(twin, user) and is_made_by(tx, user)
  claim result

  var other = db.with_people_of(twin), other_tx = copy tx
  here: Answer<Day> = :shown(borrowing.renew(user, edit db, edit tx, id, seen)) catch e {
    answer(() => fail e)
  }

  // allow(lost-edit): The other desk is only for comparing.
  there: Answer<Day> = :shown(borrowing.renew(user, edit other, edit other_tx, id, seen)) catch e {
    answer(() => fail e)
  }

  proof_only(identical(here, there) and db.looks_like(other, user))
}

// ## Helpers

// This lists what's public, so a field that's added later counts as a secret.
fn State.with_people_of(self, other: State) -> State {
  State {
    ..copy other,
    calendar: @calendar,
    terms: @terms,
    time_zone: @time_zone,
    last_day: @last_day,
    items: copy @items,
    loans: copy @loans,
    recalls: copy @recalls,
  }
}

// An index gives a person's rows in the order of their ids, whoever has the other rows.
proof fn finds_same_ids(user: User, one: People, other: People) {
  require has_same_rows(user, one, other)
  claim identical(ids_of(one, user.id), ids_of(other, user.id))

  same_members_sorted(ids_of(one, user.id), ids_of(other, user.id), (a, b) => a < b)
}

// A refusal could give a person away too, so that's compared as well.
type Answer<T> = shown(T) | refused(CallError) | failed(error.Error)

fn answer<T>(ask: fn() -> T fails CallError | error.Error) -> Answer<T> {
  :shown(ask()) catch e {
    match e {
      CallError(refusal) => :refused(refusal)
      error.Error(failure) => :failed(failure)
    }
  }
}
