// How a scene reads the mail that the server has sent.
import server/scenarios { Checkpoint, becomes_true, checkpoint, last_as_reply, move_clock, wait }

pub data Mail { to: Text, subject: Text, body: Text }

pub fn Mail.text(self) -> Text { "{@subject} {@body}" }

// What has been sent to that person so far, oldest first.
pub fn mail_to(name: Str, since: Checkpoint, domain: Str = "example.com") -> List<Mail> {
  since.outgoing_calls("MAIL {name.lower_ascii()}@{domain}").map(call => {
    sent = last_as_reply([call])
    Mail { to: sent.header("to"), subject: sent.header("subject"), body: sent.body }
  })
}

pub fn last_mail_to(name: Str, since: Checkpoint, domain: Str = "example.com") -> Mail {
  mail_to(name, since, domain).last() else panic("they've had no mail")
}

// Gives the mail time to go, and returns the subjects of what that person got.
pub fn subjects(since: Checkpoint, name: Str) -> List<Text> {
  wait(10s)
  mail_to(name, since).map(it => copy it.subject).sorted()
}

// Lets days pass, and returns the subjects of the mail that the person got meanwhile.
pub fn mail_after(days: Int, name: Str) -> List<Text> {
  wait(10s)
  since = checkpoint()
  move_clock(24h * days)
  subjects(since, name)
}

// Returns the code in the newest mail to them, which starts with that or with a link that ends in
// it.
pub fn mailed_code(name: Str, since: Checkpoint, domain: Str = "example.com") -> Text {
  expect becomes_true(20s, () => not mail_to(name, since, domain).is_empty())
  line = copy last_mail_to(name, since, domain).body.lines()[0]
  Text(line.cut('#').1 else line)
}
