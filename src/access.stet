// Who may see what. The tables that say who people are can't be read outside this module, so a
// query has to ask here, and only staff are told about anyone but themselves.
part of state

pub fn State.item(self, id: Str) -> Item {
  @items.get(id) else fail calls.not_found("There's no such item.")
}

// ## Names

pub fn State.own_name(self, user: User) -> Text { @names.get(user.id) else "" }

pub fn State.name_of(self, _staff: Staff, person_id: Str) -> Text { @names.get(person_id) else "" }

pub fn State.set_name(edit self, person_id: Str, name: UserName) { @names.put(person_id, name) }

pub fn State.forget(edit self, person_id: Str) { @names.remove(person_id) }
