// The college's mail domains, which an admin lists. While there are any, they say who may join.
import calls { Edit }
import email { Email }
import error
import server/backend { Staff, Tx }
import server/members { NewMember }
import ./roles
import ./state { State }

export query list(staff: Staff, db: State) -> List<Text> {
  roles.check_at_least(staff.role, :admin)
  db.mail_domains
}

export mutation set(_: Staff, edit db: State, edit tx: Tx, change: Edit<List<Text>>) -> List<Text> {
  roles.check_at_least(tx.role, :admin)
  var domains = List<Text>()
  for entry in change.over(db.mail_domains) {
    domain = read_domain(entry)
      else fail calls.invalid("\"{entry}\" isn't a domain. Enter one like college.edu.")
    if not domains.has(domain) { domains.push(domain) }
  }

  db.mail_domains = domains
  db.mail_domains
}

// Returns it in lower case. The last part can't be a number, as an IP address's is.
fn read_domain(entry: Str) -> Text? {
  domain = (try Email.read("someone@{entry.trim()}")).domain
  last_part = try domain.cut_last('.').1
  if last_part.chars.all(it => it.is_digit()) { none } else { domain }
}

fn admits(domains: [Text], address: Str) -> Bool {
  domains.is_empty()
    or (address.trim().cut('@').1 is some(domain) and domains.has(domain.lower_ascii()))
}

// Call this before mailing a code.
pub fn check_may_join(domains: [Text], address: Str) {
  if not admits(domains, address) {
    fail calls.invalid(
      "To join, use an address at {domains.join(" or ")}, or ask the desk to invite you.",
      field: "email",
    )
  }
}

// Call this in the change that adds an account, since the list may have changed a moment ago.
pub fn check_new_account(db: State, member: NewMember) {
  if not admits(db.mail_domains, member.name) {
    fail error.forbidden("to join, use an address at one of the college's mail domains")
  }
}
