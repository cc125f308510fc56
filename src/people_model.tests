// Makes drawn changes to a few accounts, and after each compares everyone's role with a plain model
// that's written from NOTES.md.
import server/scenarios { TestClient }
import ./main { play }
import ./people { LostRole }
import ./roles { Role }
import ./scene_accounts { accept, id_of, invite_to, signed_in }

type Name = q | r | x | y

type Event =
  | invite(Name, Role, sender: Name)
  | accept(Name)
  | withdraw(Name)
  | set_role(Name, Role)
  | disable(Name)
  | enable(Name)

// `code` is that of their link, while it works.
data Account {
  name: Name,
  role: Role,
  code: Text?,
  has_accepted: Bool = false,
  is_disabled: Bool = false,
}

fn Account.is_working_admin(self) -> Bool { @role is :admin and @has_accepted and not @is_disabled }

// The first admin is left alone, and makes each change unless another can send an invitation.
data PlainPeople { admin: TestClient, accounts: List<Account> = [] }

fn PlainPeople.find(self, name: Name) -> Int? { @accounts.find_where(it => it.name == name) }

fn PlainPeople.apply(edit self, event: Event) {
  admin_count = @accounts.count(it => it.is_working_admin())
  var told = List<LostRole>()
  match event {
    :invite(name, role, sender) => @invite(name, role, sender)
    :accept(name) => {
      edit account = @accounts[@find(name) else return]
      accept(account.code.take() else return)
      account.has_accepted = true
    }
    :withdraw(name) => {
      at = @find(name) else return
      if @accounts[at].has_accepted { return }
      @admin.send(Server.people.withdraw(id_of(@admin, name.name)))
      _ = @accounts.remove(at)
    }
    :set_role(name, role) => {
      @accounts[@find(name) else return].role = role
      told = @admin.send(Server.people.set_role(id_of(@admin, name.name), role))
    }
    :disable(name) => {
      at = @find(name) else return
      @accounts[at] = Account { ..@accounts[at], is_disabled: true, code: none }
      told = @admin.send(Server.people.set_disabled(id_of(@admin, name.name), true))
    }
    :enable(name) => {
      @accounts[@find(name) else return].is_disabled = false
      told = @admin.send(Server.people.set_disabled(id_of(@admin, name.name), false))
    }
  }

  // It doesn't matter how the desk came to have one admin fewer.
  is_removal = @accounts.count(it => it.is_working_admin()) < admin_count
  var lost = List<LostRole>()
  for edit account in @accounts {
    if is_removal and not account.has_accepted and account.role is not :student {
      lost.push(LostRole { email: "{account.name.name}@example.com", role: account.role })
      account.role = :student
    }
  }

  expect told == lost
}

fn PlainPeople.invite(edit self, name: Name, role: Role, sender: Name) {
  if @accounts.any(it => it.name == name and (it.has_accepted or it.is_disabled)) { return }
  may_send = @accounts.any(it => it.name == sender and it.is_working_admin())
  client = if may_send { signed_in(sender.name) } else { copy @admin }
  account = Account { name, role, code: invite_to(client, name.name, role) }
  if @find(name) is some(at) { @accounts[at] = account } else { @accounts.push(account) }
}

fn PlainPeople.compare(self) {
  others = @admin.send(Server.people.list()).filter(it => it.name != "Admin")
  expect others.map(it => (copy it.name, it.role, not it.is_invited, it.is_disabled))
    == @accounts.map(it => (Text(it.name.name), it.role, it.has_accepted, it.is_disabled))
}

fn play_events(events: [Event]) {
  opening: List<Event> = [
    :invite(:q, :admin, :q), :accept(:q), :invite(:r, :admin, :q), :invite(:x, :admin, :q),
    :invite(:y, :staff, :r),
  ]
  play(() => {
    var plain = PlainPeople { admin: signed_in("admin") }
    for event in opening + events.list() {
      plain.apply(event)
      plain.compare()
    }
  })
}

test "an invitation keeps its role until an admin who can sign in is removed" (
  first: [Event; 8],
  is_demoted: Bool,
  then: [Event; 8],
) with scenarios {
  set_time_limit(5m)
  removal: List<Event> = if is_demoted { [:set_role(:q, :staff)] } else { [:disable(:q)] }
  play_events(first.list() + removal + then.list())
}

// Drawn events seldom get as far as these.
test "only an admin who could sign in counts, and a disabled invitation loses its role too"
    with scenarios {
  play_events([
    :set_role(:q, :admin), :enable(:q), :disable(:r), :set_role(:x, :staff), :disable(:q),
    :enable(:r), :set_role(:y, :admin), :disable(:q), :set_role(:q, :student), :enable(:q),
    :accept(:y), :set_role(:x, :staff), :set_role(:y, :student),
  ])
}
