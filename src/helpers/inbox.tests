// What people are told, in their updates and by mail.
import server/scenarios {
  Checkpoint, OutgoingCall, TestClient, becomes_true, checkpoint, last_as_reply, now, wait,
}
import ../updates

// Gives the newest first.
pub fn told(seller: TestClient) -> List<Text> {
  seller.send(Server.updates.list()).map(it => it.text)
}

pub const is_off = "The plan to ship “Pans” with “Pillows” is off."

pub const goods_changed = "{is_off} The seller changed the goods that were listed as “Pillows”."

pub fn address_of(name: Str) -> Text { "{name.lower_ascii()}@example.com" }

// Long enough for the server to send all the mail that it has queued.
pub fn wait_for_mail() { wait(20s) }

// The mail that someone gets from the moment that this is made.
pub data Mailbox { address: Text, since: Checkpoint, began: Int }

pub fn Mailbox.new(name: Str) -> Mailbox {
  Mailbox { address: address_of(name), since: checkpoint(), began: now() }
}

pub fn Mailbox.so_far(self) -> List<OutgoingCall> { @since.outgoing_calls("MAIL {@address}") }

// Includes the mail that's still queued, by waiting for it.
pub fn Mailbox.all(self) -> List<Text> {
  wait_for_mail()
  @so_far().map(mail => copy mail.body)
}

pub fn Mailbox.newest(self) -> Text { @all().last() else panic("no mail came") }

// Waits until this long after the mailbox was made, and returns the first line of each mail.
pub fn Mailbox.at(self, time: Duration) -> List<Text> {
  wait(time - Duration.from_ms(now() - @began))
  @so_far().map(mail => copy mail.body.lines()[0])
}

// Waits for a mail that starts with a code, or with a link that ends in one.
pub fn Mailbox.code(self) -> Text {
  expect becomes_true(20s, () => not @so_far().is_empty())
  line = copy last_as_reply(@so_far()).body.lines()[0]
  Text(line.cut('#').1 else line)
}
