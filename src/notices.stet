// The mail that tells an owner to come and look. A job holds only an id, and a mail only a link, so
// nothing private reaches an address that was mistyped.
import error
import json { Json }
import smtp
import server/jobs
import server/mail
import server/saved_state { Tx }
import ./mail_settings { Mailer }
import ./state { database, State }

pub table News | subject: Str {
  sale         | "Your warranty is recorded"
  quote        | "A repair quote is waiting for your answer"
  message      | "There's a message about your repair"
  completion   | "Your repair is completed"
  cancellation | "Your repair has been canceled"
}

// `id` is the appliance's for a sale, and otherwise the repair's.
data Notice { news: News, id: Text }

Notice is Json { is_saved = true }

data Notices {}

Notices is jobs.Queue {
  name = "notices"
  Value = Notice
}

// The mail is queued in the same change as its news, so neither is saved without the other.
pub fn tell_owner(db: State, edit tx: Tx, news: News, id: Str) {
  notice = Notice { news, id }
  appliance_id = notice.appliance_id(db)
  if not db.owns(tx.user_id, appliance_id) { Notices {}.add(edit tx, appliance_id, notice) }
}

fn Notice.appliance_id(self, db: State) -> Text {
  if @news is :sale { return @id }
  db.repairs.get(@id)?.owner else panic("no repair is ever removed")
}

// Sends them until the server stops. account_mail.send_links logs what's wrong with the settings.
pub fn send_all() {
  (mailer, site_url) = (mail_settings.mailer(), mail_settings.site_url()) catch _ { return }
  Notices {}.run_calls(database, :one_peer, job => send(mailer, site_url, job))
}

fn send(mailer: Mailer, site_url: Href, job: jobs.Job<Notice>) {
  notice = job.value
  (owner, dealer_name) = recipient_and_sender(database.state(), notice)
  address = smtp.Address.parse(owner) else fail jobs.give_up(error.other("bad address"))
  link: Href = if notice.news is :sale {
    "{site_url}/appliances/{notice.id}"
  } else {
    "{site_url}/repairs/{notice.id}"
  }

  message = smtp.Mail {
    sender: smtp.Mailbox { name: "", address: mailer.sender },
    to: [smtp.Mailbox { name: "", address }],
    subject: notice.news.subject,
    text: "{notice.news.subject}:\n\n{link}\n\n{how_to_sign_in}\n\n{dealer_name}\n",
  }

  with mail.Transport = mailer.relay {
    jobs.require_sent(mail.try_send(job.idempotency_key, message))
  }
}

fn recipient_and_sender(db: State, notice: Notice) -> (Text, Text) {
  appliance = db.appliances.get(notice.appliance_id(db)) else panic("no appliance is ever removed")
  (appliance.owner, db.dealer.name)
}

const how_to_sign_in = "Sign in with this email address, or create an account with it."
