// Sends letters by email. Each is saved in the change that causes it, so a crash can't lose one.
import error
import json { Json }
import logging
import smtp
import server/jobs
import server/mail
import server/saved_state { Tx }
import ./letters { Letter, News }
import ./mail_settings { Mailer }
import ./state { database }

// `news` is none if an earlier release posted the letter.
pub type Envelope {
  pub readonly person_id: Text,
  pub readonly news: News? = none,
  subject: Text,
  text: Text,
}

pub Envelope is Json { is_saved = true }

data Outbox {}

Outbox is jobs.Queue {
  name = "letters"
  Value = Envelope
}

pub fn post(edit tx: Tx, person_id: Str, letter: Letter) {
  Outbox {}.add(edit tx, person_id, Envelope {
    person_id,
    news: letter.news,
    subject: letter.subject,
    text: letter.text,
  })
}

// Sends what's posted until the server stops.
pub fn deliver() {
  (mailer, site_url) = (mail_settings.mailer(), mail_settings.site_url()) catch e {
    logging.warn("borrowers won't be told of recalls, since mail can't be sent: {e}")
    return
  }

  options = jobs.Options {
    // A relay that's over its sending limit may refuse a letter as if its address were bad.
    give_up: :not_ever,
    // A person's letters go one at a time, so that a slow one can't arrive after its correction.
    max_concurrent_per_owner: 1,
  }

  Outbox {}.run_calls(database, :one_peer, job => send(mailer, site_url, job), options: options)
}

fn send(mailer: Mailer, site_url: Href, job: jobs.Job<Envelope>) {
  member = database.members().get(job.value.person_id) else return
  if not database.state().is_still_true(job.value) { return }

  // A disabled borrower can't sign in, so mail is the only way that they learn of a due date.
  if member.disabled and job.value.news is not some(:due(_, _)) { return }

  address =
    smtp.Address.parse_international(member.name) else fail jobs.give_up(error.other("bad address"))
  link: Href = "{site_url}/loans"
  message = smtp.Mail {
    sender: smtp.Mailbox { name: "Equipment Desk", address: mailer.sender },
    to: [smtp.Mailbox { name: "", address }],
    subject: job.value.subject,
    text: "{job.value.text}\n\nFor the latest on your loans and recalls, see {link}\n",
  }

  jobs.require_sent(mail.try_send_smtp(mailer.relay, job.idempotency_key, message))
}
