// Tells a customer by email when their order is ready, or when the shop has canceled it.
import error
import json { Json }
import smtp
import server/backend { Tx }
import server/jobs
import server/mail
import ../share/basket { Basket, Line }
import ../share/wording { packs_text, shillings }
import ./mail_settings { Mailer }
import ./order { pickup_code }
import ./state { database }

// The text is written in the change that causes it, so sending it needs no look inside an order.
data Letter { customer_id: Text, order_id: Text, subject: Text, text: Text }
Letter is Json { is_saved = true }

data Letters {}

Letters is jobs.Queue {
  name = "order_letters"
  Value = Letter
}

pub fn say_packed(edit tx: Tx, customer_id: Str, order_id: Str, packed: Basket) {
  claim post.calls.size == 1
  claim before post(_, letter) {
    letter.customer_id == customer_id
      and letter.text.starts_with(packed.lines.map(line_text).join("\n"))
      and letter.text.ends_with(
        "The total is {shillings(basket.total(packed))}, to pay by phone at the counter."
      )
  }

  // The carrier bag is the last line, and nothing else comes between the items and the total.
  claim before post(_, letter) {
    items = packed.lines.map(line_text).join("\n")
    if packed.bag is some(price) {
      letter.text.starts_with("{items}\nCarrier bag: {shillings(price)}\n\nThe total is ")
    } else {
      letter.text.starts_with("{items}\n\nThe total is ")
    }
  }

  var listed = packed.lines.map(line_text).join("\n")
  if packed.bag is some(price) { listed.add("\nCarrier bag: {shillings(price)}") }
  total = shillings(basket.total(packed))
  post(edit tx, Letter {
    customer_id,
    order_id,
    subject: "Order {pickup_code(order_id)} is ready for pickup",
    text: "{listed}\n\nThe total is {total}, to pay by phone at the counter.",
  })
}

pub fn say_canceled(edit tx: Tx, customer_id: Str, order_id: Str, reason: Str) {
  claim post.calls.size == 1
  claim before post(_, letter) {
    letter.customer_id == customer_id and letter.text.ends_with(reason)
  }

  post(edit tx, Letter {
    customer_id,
    order_id,
    subject: "Order {pickup_code(order_id)} has been canceled",
    text: "The shop canceled your order: {reason}",
  })
}

// Letters are sent in any order, and may be hours late. So call this as a packed order ends.
pub fn drop_unsent(edit tx: Tx, order_id: Str) { Letters {}.remove_for(edit tx, order_id) }

fn post(edit tx: Tx, letter: Letter) { Letters {}.add(edit tx, letter.order_id, letter) }

fn line_text(line: Line) -> Text {
  :bought(it) = line.outcome else return "{line.label.name}: left out"
  "{line.label.name}, {packs_text(it.packs, line.measure)}: {shillings(it.price)}"
}

// Sends the letters until the server stops. account_mail logs what's wrong with the settings.
pub fn send_letters() {
  (mailer, site_url) = (mail_settings.mailer(), mail_settings.site_url()) catch _ { return }
  Letters {}.run_calls(database, :one_peer, job => send(mailer, site_url, job))
}

// If this fails, it's called again later.
fn send(mailer: Mailer, site_url: Href, job: jobs.Job<Letter>) {
  letter = job.value
  email = database.members().get(letter.customer_id)?.name
    else fail jobs.give_up(error.other("no such customer"))
  address =
    smtp.Address.parse_international(email) else fail jobs.give_up(error.other("bad address"))
  link: Href = "{site_url}/orders/{letter.order_id}"
  message = smtp.Mail {
    sender: smtp.Mailbox { name: "", address: mailer.sender },
    to: [smtp.Mailbox { name: "", address }],
    subject: letter.subject,
    text: "{letter.text}\n\n{link}\n",
  }

  with mail.Transport = mailer.relay {
    jobs.require_sent(mail.try_send(job.idempotency_key, message))
  }
}
