// Offers that come within an hour of other mail about their load.
import server/scenarios { Checkpoint, TestClient, checkpoint, kill, now, start, wait }
import ./account { joined }
import ./loads { change_load, post }
import ./main { play }
import ./partners {
  Market, accept_partner, decline_partner, january_market, lampshades, mid_january,
}
import ./updates { is_off, told }

with scenarios

// Ann's mail, from a moment that stands for 10:00.
data Mailbox { since: Checkpoint, began: Int }

fn Mailbox.new() -> Mailbox {
  wait(20s)
  Mailbox { since: checkpoint(), began: now() }
}

// Waits until this long after 10:00, and returns the first line of each mail so far.
fn Mailbox.at(self, time: Duration) -> List<Text> {
  wait(time - Duration.from_ms(now() - @began))
  @since.outgoing_calls("MAIL Ann@example.com").map(mail => copy mail.body.lines()[0])
}

const is_resized: Text = "{is_off} The seller changed the size of “Pillows”."
const from_bo: Text = "Bo wants to ship “Pillows” with your “Pans”. You'd save $799.60."
const from_cy: Text = "Cy wants to ship “Lampshades” with your “Pans”. You'd save $234.00."

// Both had accepted. Bo corrects his size at 10:00, and accepts again at 10:05.
fn offered_again() -> (Market, Mailbox) {
  m = january_market()
  _ = m.agree()
  mail = Mailbox()
  change_load(m.bo, m.pillows, load => load.cargo.volume = 2.9)
  expect mail.at(5m) == [is_resized]
  accept_partner(m.bo, m.pillows, m.pans)
  expect told(m.ann)[0] == from_bo
  (m, mail)
}

fn restart() {
  kill()
  start([])
}

test "an offer that comes within the hour is mailed once that's up, even across a restart" {
  play(() => {
    (m, mail) = offered_again()
    updates = told(m.ann)
    _ = mail.at(30m)
    restart()
    expect mail.at(1h - 1s) == [is_resized]
    expect mail.at(61m) == [is_resized, from_bo]
    expect mail.since.outgoing_calls("MAIL Ann@example.com")[1].contains("/loads/{m.pans}")
    expect mail.at(3h) == [is_resized, from_bo] and told(m.ann) == updates
  })
}

test "one mail tells of the newest offer that's still waiting" {
  play(() => {
    ((m, mail), cy) = (offered_again(), joined("Cy"))
    shades = post(cy, m.route, "Lampshades", lampshades, mid_january)
    _ = mail.at(20m)
    accept_partner(cy, shades, m.pans)
    _ = mail.at(30m)
    restart()
    _ = mail.at(40m)
    is_taken_back = each(false, true)
    if is_taken_back { decline_partner(cy, shades, m.pans) }
    expect mail.at(1h - 1s) == [is_resized]
    for time in [61m, 3h] {
      expect mail.at(time) == [is_resized, if is_taken_back { from_bo } else { from_cy }]
    }
  })
}

type Outcome = waiting | taken_back | accepted | declined

test "an offer that's made again fifty times is mailed once, and only if it's still waiting" {
  play(() => {
    (m, mail) = offered_again()
    for _ in 0..50 {
      decline_partner(m.bo, m.pillows, m.pans)
      accept_partner(m.bo, m.pillows, m.pans)
    }

    outcome = each(Outcome.all)
    if outcome is :taken_back { decline_partner(m.bo, m.pillows, m.pans) }
    _ = mail.at(30m)
    restart()
    _ = mail.at(45m)
    if outcome is :accepted { accept_partner(m.ann, m.pans, m.pillows) }
    if outcome is :declined { decline_partner(m.ann, m.pans, m.pillows) }
    expect mail.at(1h - 1s) == [is_resized]
    for time in [61m, 3h] {
      expect mail.at(time) == if outcome is :waiting { [is_resized, from_bo] } else { [is_resized] }
    }
  })
}
