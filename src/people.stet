// What staff and admins do to other people's accounts. Each can change those of a lower rank, and
// admins can also demote or disable each other. Nobody can change their own, so an admin is always
// left.
//
// Nothing here sets a password or an address, since whoever can do that can sign in as anyone, and
// read what's private to them. People choose their own passwords, by a link that's mailed to them.
import calls
import fields
import server/backend { After, Staff, Tx }
import server/members
import server/password_reset
import ./account { UserName }
import ./account_mail
import ./domains
import ./line
import ./roles
import ./roles { Role }
import ./state { database, State }

// If the role went to whoever joined first, a stranger could take over a new server. If no admin
// can sign in, a new ADMIN_EMAIL adds another, who can then disable the old ones.
pub fn add_first_admin() {
  members.add_admin_from_env_with(
    "ADMIN_EMAIL",
    "ADMIN_PASSWORD",
    database,
    Role.admin.rank(),
    (draft, admin) => {
      domains.check_new_account(draft.state, admin)
      draft.state.set_name(admin.id, "Admin")
    },
  )
}

pub data Person {
  key id: Text,
  name: Text,
  email: Text,
  role: Role,
  is_invited: Bool,
  is_disabled: Bool,
  may_change: Bool,
}

pub Person is fields.Fields

export query list(staff: Staff) -> List<Person> {
  (db, accounts) = state.with_accounts()
  accounts.list().items.map(member => Person {
    id: member.id,
    name: db.contact_of(staff, accounts, member.id).name,
    email: member.name,
    role: roles.with_rank(member.role),
    is_invited: member.invited,
    is_disabled: member.disabled,
    may_change: member.role < staff.role
      or (member.role == staff.role and staff.role >= Role.admin.rank() and member.id != staff.id),
  })
}

// Adds a member, and mails them a link. Until they've used it, inviting them again sends a new one.
// Checking the mail settings needs a port, which a transaction can't use. So this returns `After`,
// and Invitation's `save` is the transaction.
export mutation invite(_: Staff, name: UserName, email: Text, role: Role) -> After<Invitation, ()> {
  account_mail.check_can_send()
  After(Invitation { name, email, role })
}

data Invitation { name: UserName, email: Text, role: Role }

Invitation is backend.Change {
  fn save(self, staff: Staff, edit db: State, edit tx: Tx) {
    if @role is not :student { roles.check_at_least(staff.role, :admin) }
    member = password_reset.invite(edit tx, @email, members.as_staff(staff), database)
    members.set_role(edit tx, member.id, @role.rank(), members.as_staff(staff), database)
    db.set_name(member.id, @name)
  }
}

// Removes someone who hasn't accepted, which ends their link and frees their address.
export mutation withdraw(staff: Staff, edit db: State, edit tx: Tx, id: Text) {
  if db.has_borrowed(staff, id) {
    fail calls.invalid(
      "They've borrowed something, so the desk needs their record. Disable them instead."
    )
  }

  members.withdraw_invitation(edit tx, id, members.as_staff(staff), database)
  db.forget(id)
}

// An invitation that has become a student's, and the role that it would have given.
pub data LostRole { email: Text, role: Role }

export mutation set_role(
  staff: Staff,
  edit _db: State,
  edit tx: Tx,
  id: Text,
  role: Role,
) -> List<LostRole> {
  roles.check_at_least(staff.role, :admin)
  removes_admin = is_working_admin(tx, id) and role is not :admin
  members.set_role(edit tx, id, role.rank(), members.as_staff(staff), database)
  if removes_admin { demote_invitations(staff, edit tx) } else { [] }
}

// For someone who has left. They're signed out and can't sign in, and lose their places in line.
export mutation set_disabled(
  staff: Staff,
  edit db: State,
  edit tx: Tx,
  id: Text,
  is_disabled: Bool,
) -> List<LostRole> {
  removes_admin = is_working_admin(tx, id) and is_disabled
  if is_disabled {
    members.disable(edit tx, id, members.as_staff(staff), database)
    for recall_id in db.recall_ids_of(staff, id) { line.leave(edit db, edit tx, recall_id) }
  } else {
    members.enable(edit tx, id, members.as_staff(staff), database)
  }

  if removes_admin { demote_invitations(staff, edit tx) } else { [] }
}

fn is_working_admin(tx: Tx, id: Str) -> Bool {
  member = tx.members.get(id) else return false
  member.role >= Role.admin.rank() and not member.disabled and not member.invited
}

// An admin who is removed may have a link to come back by. They could have given any invitation its
// role, whoever sent it, so none is spared.
fn demote_invitations(staff: Staff, edit tx: Tx) -> List<LostRole> {
  waiting = tx.members.list().items.filter(it => it.invited and it.role > Role.student.rank())
  for member in waiting {
    members.set_role(edit tx, member.id, Role.student.rank(), members.as_staff(staff), database)
  }

  waiting.map(it => LostRole { email: it.name, role: roles.with_rank(it.role) })
}
