// Who may see what. The tables that say who people are can't be read outside this module, so a
// query has to ask here, and only staff are told about anyone but themselves.
part of state

pub fn is_staff(user: User) -> Bool { user.role >= Role.staff.rank() }

// Whose each loan or recall is, by its id.
type People = store.Table<Text, Text, store.InMemory, ByPerson>

fn ids_of(people: People, person_id: Str) -> List<Text> {
  claim every id: Text { result.has(id) == (people.row(id) == person_id) }
  claim every i in 1..result.size { result[i - 1] < result[i] }

  people.all_with_key(it => it.person, person_id).keys()
}

// ## Names

pub fn State.own_name(self, user: User) -> Text { @names.get(user.id) else "" }

pub fn State.contact_of(self, _staff: Staff, accounts: Members, person_id: Str) -> Contact {
  member = accounts.get(person_id) else panic("an account isn't removed while a row refers to it")
  Contact { name: @names.get(person_id) else "", email: member.name }
}

pub fn State.set_name(edit self, person_id: Str, name: UserName) { @names.put(person_id, name) }

pub fn State.forget(edit self, person_id: Str) { @names.remove(person_id) }

// ## Who holds an item

pub fn State.borrower_of(self, _staff: Staff, loan_id: Str) -> Text {
  @borrowers.get(loan_id) else panic("a loan is saved with its borrower")
}

pub fn State.has_borrowed(self, _staff: Staff, person_id: Str) -> Bool {
  @borrowers.count_by(it => it.person, person_id) > 0
}

pub fn State.own_loan_ids(self, user: User) -> List<Text> {
  claim every id in result { @borrowers.row(id) == user.id }

  ids_of(@borrowers, user.id)
}

// Someone else's loan gets the same answer as one that doesn't exist.
pub fn State.own_loan(self, tx: Tx, id: Str) -> Loan {
  if @borrowers.get(id) != tx.user_id { fail calls.not_found("There's no such checkout.") }
  @loan(id)
}

pub fn State.open_loans_seen_by(self, user: User) -> List<Loan> {
  ids = if is_staff(user) { @loan_ids(:out) } else { @own_loan_ids(user) }
  ids.map(id => @loan(id)).filter(it => it.is_out())
}

// A retired copy counts too, or restoring it could recall someone's loan for themselves.
pub fn State.models_lent_to(self, user: User) -> List<Text> {
  open_loans = @own_loan_ids(user).filter_map(id => @loans.get(id)).filter(it => it.is_out())
  open_loans.map(it => @model_of(it.item_id))
}

pub fn State.add_loan(edit self, id: Str, borrower_id: Str, take new_loan: Loan) {
  @loans.insert(id, new_loan)
  @borrowers.insert(id, borrower_id)
}

// ## Who recalled an item

pub fn State.recaller_of(self, _staff: Staff, recall_id: Str) -> Text {
  @recallers.get(recall_id) else panic("a recall is saved with its recaller")
}

pub fn State.held_for(self, staff: Staff, accounts: Members, item_id: Str) -> Contact? {
  @contact_of(staff, accounts, @recaller_of(staff, try @recall_holding(item_id)))
}

pub fn State.recall_ids_of(self, _staff: Staff, person_id: Str) -> List<Text> {
  ids_of(@recallers, person_id)
}

pub fn State.own_recall_ids(self, user: User) -> List<Text> {
  claim every id in result { @recallers.row(id) == user.id }

  ids_of(@recallers, user.id)
}

pub fn State.is_own_recall(self, tx: Tx, id: Str) -> Bool { @recallers.get(id) == tx.user_id }

pub fn State.has_recalled(self, user: User, model_id: Str) -> Bool {
  @has_recall_by(user.id, model_id)
}

fn State.has_recall_by(self, person_id: Str, model_id: Str) -> Bool {
  ids_of(@recallers, person_id).any(id => @recalls.get(id)?.model_id == model_id)
}

// Someone else's recall gets the same answer as one that doesn't exist.
pub fn State.check_may_cancel(self, tx: Tx, recall_id: Str) {
  is_allowed = @recallers.get(recall_id) is some(owner_id)
    and (owner_id == tx.user_id or tx.role >= Role.staff.rank())
  if not is_allowed { fail calls.not_found("That recall has already ended.") }
}

pub fn State.add_recall(edit self, id: Str, recaller_id: Str, take recall: Recall) {
  @recalls.insert(id, recall)
  @recallers.insert(id, recaller_id)
}

pub fn State.remove_recall(edit self, id: Str) {
  @recalls.remove(id)
  @recallers.remove(id)
}

pub fn State.first_recaller_of(self, _staff: Staff, loan_id: Str) -> Text? {
  @first_recallers.get(loan_id)
}

pub fn State.loans_recalled_by(self, user: User) -> List<Loan> {
  ids_of(@first_recallers, user.id).map(id => @loan(id))
}

// This takes the id of their recall, so that a round can name someone without learning who it is.
pub fn State.set_first_recaller(edit self, loan_id: Str, recall_id: Str) {
  person_id = @recallers.get(recall_id) else panic("a recall is saved with its recaller")
  @first_recallers.put(loan_id, person_id)
}

// ## Mail
// These let a student's mutation write to another student without finding out who that is.

pub fn State.mail_borrower(self, edit tx: Tx, loan_id: Str, letter: Letter) {
  if @borrowers.get(loan_id) is some(person_id) { outbox.post(edit tx, person_id, letter) }
}

pub fn State.mail_recaller(self, edit tx: Tx, recall_id: Str, letter: Letter) {
  if @recallers.get(recall_id) is some(person_id) { outbox.post(edit tx, person_id, letter) }
}

// Only the outbox makes an Envelope, so a query can't use this to ask about someone else.
pub fn State.is_still_true(self, envelope: Envelope) -> Bool {
  news = envelope.news else return true
  match news {
    :due(item_id, day) => @open_loan_of(item_id) is some((loan_id, loan))
      and @borrowers.get(loan_id) == envelope.person_id
      and loan.due == day
    :held(item_id, until) => @hold_for(envelope.person_id, item_id)?.until == until
    :hold_lost(recall_id, item_id) =>
      @recalls.get(recall_id) is some(recall) and recall.hold?.item_id != item_id
    // An item that was a model of one may have been grouped since.
    :out_of_line(model_id) => not @has_recall_by(envelope.person_id, @model_of(model_id))
  }
}

fn State.hold_for(self, person_id: Str, item_id: Str) -> Hold? {
  recall_id = try @recall_holding(item_id)
  if @recallers.get(recall_id) == person_id { @recall(recall_id).hold } else { none }
}
