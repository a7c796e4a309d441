// What people are told, in their updates and by mail.
import server/scenarios { Checkpoint, TestClient, becomes_true, last_as_reply }
import ../updates

// Gives the newest first.
pub fn told(seller: TestClient) -> List<Text> {
  seller.send(Server.updates.list()).map(it => it.text)
}

pub const is_off = "The plan to ship “Pans” with “Pillows” is off."

pub const goods_changed = "{is_off} The seller changed the goods that were listed as “Pillows”."

// Returns the code in the newest mail to them, which starts with that or with a link that ends in
// it.
pub fn mailed_code(name: Str, since: Checkpoint) -> Text {
  to_them: Text = "MAIL {name.lower_ascii()}@example.com"
  expect becomes_true(20s, () => not since.outgoing_calls(to_them).is_empty())
  line = copy last_as_reply(since.outgoing_calls(to_them)).body.lines()[0]
  Text(line.cut('#').1 else line)
}
