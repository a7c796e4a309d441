// Email about loads. It's queued in the change that causes it, so a crash can't lose one.
import error
import json { Json }
import smtp
import server/backend { Tx }
import server/jobs
import server/mail
import ./mail_settings { Mailer }
import ./records { News, Party }
import ./roles { Role }
import ./state { database }

// `load_id` is none for mail to an agent, which links to the shipment if it has a `number`, and
// otherwise to the desk.
data Letter { to_id: Text, subject: Text, text: Text, load_id: Text?, number: Int? = none }

Letter is Json { is_saved = true }

data Letters {}

Letters is jobs.Queue {
  name = "news"
  Value = Letter
}

table subject_for(news: News) -> Str {
  :offered        => "A seller wants to ship with you"
  :agreed         => "Your partner has accepted"
  :confirmed      => "Your shipment is confirmed"
  :canceled       => "Your shipping plans have changed"
  :weighed        => "Your shipment has a new bill"
  :needs_approval => "A new bill needs your approval"
  :finalized      => "Your shipment is final"
  :called_off     => "Your shipment is called off"
  :put_off        => "Your shipment is put off"
}

// A seller, and the load that their news is about.
pub data Recipient { seller_id: Text, load_id: Text }

pub fn Recipient.new(party: Party) -> Recipient {
  Recipient { seller_id: party.seller_id, load_id: party.load_id }
}

pub fn to_seller(edit tx: Tx, to: Recipient, news: News, text: Str) {
  letter = Letter { to_id: to.seller_id, subject: subject_for(news), text, load_id: to.load_id }
  Letters {}.add(edit tx, to.seller_id, letter)
}

// This names no seller or load, since the desk has those, as they are when it's opened.
pub fn pair_is_ready(edit tx: Tx) {
  text = "Two sellers have agreed to ship together, and are waiting for you to confirm it."
  to_agents(edit tx, "A pair is ready to confirm", text, none)
}

pub fn bill_is_approved(edit tx: Tx, number: Int) {
  text = "Everyone who was asked has approved the new bill for shipment {number}."
  to_agents(edit tx, "A shipment is ready to finalize", text, number)
}

pub fn bill_is_refused(edit tx: Tx, number: Int) {
  text = "A seller refused the new bill for shipment {number}, so it's called off."
  to_agents(edit tx, "A shipment is called off", text, number)
}

// A seller who has been made an agent isn't told of their own answer.
fn to_agents(edit tx: Tx, subject: Str, text: Str, number: Int?) {
  agents =
    tx.members.list().items.filter(it => it.role >= Role.agent.rank() and it.id != tx.user_id)
  for agent in agents {
    Letters {}.add(edit tx, agent.id, Letter {
      to_id: agent.id,
      subject,
      text,
      load_id: none,
      number,
    })
  }
}

// Sends the queue until the server stops. account_mail logs what's wrong with the settings.
pub fn send_queued() {
  (mailer, site_url) = (mail_settings.mailer(), mail_settings.site_url()) catch _ { return }
  Letters {}.run_calls(database, :one_peer, job => send(mailer, site_url, job))
}

fn send(mailer: Mailer, site_url: Href, job: jobs.Job<Letter>) {
  letter = job.value
  member = database.members().get(letter.to_id) else return
  if member.disabled or member.invited { return }

  address =
    smtp.Address.parse_international(member.name) else fail jobs.give_up(error.other("bad address"))
  link: Href = match (letter.load_id, letter.number) {
    (some(id), _) => "{site_url}/loads/{id}"
    (none, some(number)) => "{site_url}/shipments/{number}"
    (none, none) => "{site_url}/desk"
  }

  message = smtp.Mail {
    sender: smtp.Mailbox { name: "Heavy Meets Bulky", address: mailer.sender },
    to: [smtp.Mailbox { name: "", address }],
    subject: letter.subject,
    text: "{letter.text}\n\n{link}\n",
  }

  jobs.require_sent(mail.try_send_smtp(mailer.relay, job.idempotency_key, message))
}
