// Who may see what. The tables that say who people are can't be read outside this module, so a
// query has to ask here, and only staff are told about anyone but themselves.
part of state

// ## Names

pub fn State.own_name(self, user: User) -> Text { @names.get(user.id) else "" }

pub fn State.name_of(self, _staff: Staff, person_id: Str) -> Text { @names.get(person_id) else "" }

pub fn State.set_name(edit self, person_id: Str, name: UserName) { @names.put(person_id, name) }

pub fn State.forget(edit self, person_id: Str) { @names.remove(person_id) }

// ## Who holds an item

pub fn State.borrower_of(self, _staff: Staff, loan_id: Str) -> Text {
  @borrowers.get(loan_id) else panic("a loan is saved with its borrower")
}

pub fn State.add_loan(edit self, id: Str, borrower_id: Str, take new_loan: Loan) {
  @loans.insert(id, new_loan)
  @borrowers.insert(id, borrower_id)
}
