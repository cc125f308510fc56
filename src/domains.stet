// The college's mail domains, which only an admin sees and changes.
import calls { Edit }
import email { Email }
import server/backend { Staff, Tx }
import ./roles
import ./state { State }

export query list(staff: Staff, db: State) -> List<Text> {
  roles.check_at_least(staff.role, :admin)
  db.mail_domains
}

export mutation set(_: Staff, edit db: State, edit tx: Tx, change: Edit<List<Text>>) -> List<Text> {
  roles.check_at_least(tx.role, :admin)
  var domains = List<Text>()
  for entry in change.over(db.mail_domains) {
    domain = read_domain(entry)
      else fail calls.invalid("\"{entry}\" isn't a domain. Enter one like college.edu.")
    if not domains.has(domain) { domains.push(domain) }
  }

  db.mail_domains = domains
  db.mail_domains
}

// Returns it in lower case. The last part can't be a number, as an IP address's is.
fn read_domain(entry: Str) -> Text? {
  domain = (try Email.read("someone@{entry.trim()}")).domain
  last_part = try domain.cut_last('.').1
  if last_part.chars.all(it => it.is_digit()) { none } else { domain }
}
