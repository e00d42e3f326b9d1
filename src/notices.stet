// The mail that tells an owner to come and look, or that they've lost an appliance. A mail has at
// most a link, so nothing private reaches an address that was mistyped.
import error
import json { Json }
import smtp
import server/jobs
import server/mail
import server/saved_state { Tx }
import ./mail_settings { Mailer }
import ./state { database, State }

pub table News | subject: Str {
  sale         | "Your warranty is recorded"
  quote        | "A repair quote is waiting for your answer"
  message      | "There's a message about your repair"
  completion   | "Your repair is completed"
  cancellation | "Your repair has been canceled"
  warranties   | "Your appliance's warranties have changed"
}

// `id` is the appliance's for a sale or its warranties, and otherwise the repair's.
data Notice { news: News, id: Text }

Notice is Json { is_saved = true }

data Notices {}

Notices is jobs.Queue {
  name = "notices"
  Value = Notice
}

// The mail is queued in the same change as its news, so neither is saved without the other.
pub fn tell_owner(db: State, edit tx: Tx, news: News, id: Str) {
  notice = Notice { news, id }
  appliance_id = notice.appliance_id(db)
  if not db.owns(tx.user_id, appliance_id) { Notices {}.add(edit tx, appliance_id, notice) }
}

fn Notice.appliance_id(self, db: State) -> Text {
  if @news is :sale | :warranties { return @id }
  db.repairs.get(@id)?.owner else panic("no repair is ever removed")
}

// Sends them until the server stops. account_mail.send_links logs what's wrong with the settings.
pub fn send_all() {
  (mailer, site_url) = (mail_settings.mailer(), mail_settings.site_url()) catch _ { return }
  Notices {}.run_calls(database, :one_peer, job => send(mailer, site_url, job))
}

fn send(mailer: Mailer, site_url: Href, job: jobs.Job<Notice>) {
  notice = job.value
  (owner, dealer_name) = recipient_and_sender(database.state(), notice)
  link: Href = if notice.news is :sale | :warranties {
    "{site_url}/appliances/{notice.id}"
  } else {
    "{site_url}/repairs/{notice.id}"
  }

  text = "{notice.news.subject}:\n\n{link}\n\n{how_to_sign_in}\n\n{dealer_name}\n"
  deliver(mailer, job.idempotency_key, owner, notice.news.subject, text)
}

fn deliver(mailer: Mailer, key: Str, to: Str, subject: Str, text: Str) {
  address = smtp.Address.parse(to) else fail jobs.give_up(error.other("bad address"))
  message = smtp.Mail {
    sender: smtp.Mailbox { name: "", address: mailer.sender },
    to: [smtp.Mailbox { name: "", address }],
    subject,
    text,
  }

  with mail.Transport = mailer.relay { jobs.require_sent(mail.try_send(key, message)) }
}

fn recipient_and_sender(db: State, notice: Notice) -> (Text, Text) {
  appliance = db.appliances.get(notice.appliance_id(db)) else panic("no appliance is ever removed")
  (appliance.owner, db.dealer.name)
}

const how_to_sign_in = "Sign in with this email address, or create an account with it."

// ## Losing an appliance

// A job holds the address itself, since the appliance may have moved again before it's sent.
data Losses {}

Losses is jobs.Queue { name = "losses" }

pub fn tell_former_owner(db: State, edit tx: Tx, address: Str) {
  if db.address_of(tx.user_id) != address { Losses {}.add(edit tx, address, address) }
}

pub fn is_loss_queued(tx: Tx, address: Str) -> Bool { Losses {}.count_for(tx, address) > 0 }

// This mail is all that shows an owner that an appliance was taken, so it's never given up.
pub fn send_losses() {
  mailer = mail_settings.mailer() catch _ { return }
  options = jobs.Options { give_up: :not_ever }
  Losses {}.run_calls(database, :one_peer, job => send_loss(mailer, job), options: options)
}

fn send_loss(mailer: Mailer, job: jobs.Job<Text>) {
  subject = "An appliance is no longer recorded to your address"
  text = "{subject}. If that's unexpected, contact {database.state().dealer.name}.\n"
  deliver(mailer, job.idempotency_key, job.value, subject, text)
}
