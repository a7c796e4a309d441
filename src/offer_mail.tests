// Offers that come within an hour of other mail about their load.
import calls { Seen }
import random
import tasks
import server/scenarios { move_clock, now, wait }
import ./board
import ./main { play }
import ./partners
import ./helpers/inbox { Mailbox, is_off, told, wait_for_mail }
import ./helpers/outages { restart, while_down }
import ./helpers/samples { lampshades, pillows }
import ./helpers/trading {
  Market, accept_partner, change_load, decline_partner, open_market, partner, post,
}
import ./helpers/users { joined }

with scenarios

const is_resized: Text = "{is_off} The seller changed the size of “Pillows”."
const from_bo: Text = "Bo wants to ship “Pillows” with your “Pans”. You'd save $799.60."
const from_cy: Text = "Cy wants to ship “Lampshades” with your “Pans”. You'd save $234.00."

// Both had accepted. Bo corrects his size at 10:00, and accepts again at 10:05. Ann's mailbox
// counts its time from 10:00.
fn offered_again() -> (Market, Mailbox) {
  m = open_market()
  _ = m.agree()
  wait_for_mail()
  mail = Mailbox("Ann")
  change_load(m.bo, m.pillows, load => load.cargo.volume = 2.9)
  expect mail.at(5m) == [is_resized]
  accept_partner(m.bo, m.pillows, m.pans)
  expect told(m.ann)[0] == from_bo
  (m, mail)
}

test "an offer that comes within the hour is mailed once that's up, even across a restart" {
  play(() => {
    (m, mail) = offered_again()
    updates = told(m.ann)
    _ = mail.at(30m)
    restart()
    expect mail.at(1h - 1s) == [is_resized]
    expect mail.at(61m) == [is_resized, from_bo]
    expect mail.so_far()[1].contains("/loads/{m.pans}")
    expect mail.at(3h) == [is_resized, from_bo] and told(m.ann) == updates
  })
}

test "one mail tells of the newest offer that's still waiting" {
  play(() => {
    ((m, mail), cy) = (offered_again(), joined("Cy"))
    shades = post(cy, m.route, "Lampshades", lampshades)
    _ = mail.at(20m)
    accept_partner(cy, shades, m.pans)
    _ = mail.at(30m)
    restart()
    _ = mail.at(40m)
    is_taken_back = each(false, true)
    if is_taken_back { decline_partner(cy, shades, m.pans) }
    expect mail.at(1h - 1s) == [is_resized]
    for time in [61m, 3h] {
      expect mail.at(time) == [is_resized, if is_taken_back { from_bo } else { from_cy }]
    }
  })
}

test "a take-down within the hour is mailed at once, and the offer that it ends never is" {
  play(() => {
    (m, mail) = offered_again()
    _ = mail.at(30m)
    row = m.agent.send(Server.board.list()).first_where(it => it.id == m.pans) else never
    m.agent.send(Server.board.take_down(Seen.of(row), "Too rusty."))
    for time in [31m, 210m] {
      expect mail.at(time) == [is_resized, "The agent took down “Pans”: Too rusty."]
    }
  })
}

type Outcome = waiting | taken_back | accepted | declined

test "an offer that's made again fifty times is mailed once, and only if it's still waiting" {
  play(() => {
    (m, mail) = offered_again()
    for _ in 0..50 {
      decline_partner(m.bo, m.pillows, m.pans)
      accept_partner(m.bo, m.pillows, m.pans)
    }

    outcome = each(Outcome.all)
    if outcome is :taken_back { decline_partner(m.bo, m.pillows, m.pans) }
    _ = mail.at(30m)
    restart()
    _ = mail.at(45m)
    if outcome is :accepted { accept_partner(m.ann, m.pans, m.pillows) }
    if outcome is :declined { decline_partner(m.ann, m.pans, m.pillows) }
    expect mail.at(1h - 1s) == [is_resized]
    for time in [61m, 3h] {
      expect mail.at(time) == if outcome is :waiting { [is_resized, from_bo] } else { [is_resized] }
    }
  })
}

// ## Offers at random

// What Ann should be mailed about her pans, in NOTES.md's words. Times are from 10:00.
data PlainMail { sent: List<Text> = [], hour_ends: Duration = 0s, unmailed: List<Text> = [] }

fn PlainMail.send(edit self, time: Duration, text: Str) {
  @sent.push(text)
  @hour_ends = time + 1h
}

fn PlainMail.catch_up(edit self, time: Duration) {
  if @hour_ends <= time and @unmailed.pop() is some(newest) {
    @send(@hour_ends, newest)
    @unmailed.clear()
  }
}

// Bo's load number `i` and Ann's pans do whatever can come next, one way or the other.
fn move(m: Market, edit plain: PlainMail, time: Duration, id: Str, i: Int, way: Int) {
  offer: Text = "Bo wants to ship “Foam {i}” with your “Pans”. You'd save $799.60."
  ended: Text = "The plan to ship “Pans” with “Foam {i}” is off."
  is_quiet = time < plain.hour_ends
  plain.unmailed.retain(it => it != offer)
  match (partner(m.ann, m.pans, id).accepted_by, way) {
    (:nobody, 0) => accept_partner(m.ann, m.pans, id)
    (:nobody, _) => {
      accept_partner(m.bo, id, m.pans)
      if is_quiet { plain.unmailed.push(offer) } else { plain.send(time, offer) }
    }
    (:them, 0) => {
      accept_partner(m.ann, m.pans, id)
      plain.unmailed.clear()
      change_load(m.bo, id, load => load.cargo.volume += 0.001)
      plain.send(time, "{ended} The seller changed the size of “Foam {i}”.")
    }
    (:them, 1) => decline_partner(m.ann, m.pans, id)
    (accepted_by, _) => {
      decline_partner(m.bo, id, m.pans)
      verb = if accepted_by is :them { "backed out" } else { "declined" }
      if not is_quiet { plain.send(time, "{ended} Bo {verb}.") }
    }
  }
}

test "however offers come and go, none that waits goes unmailed, and they cause one mail an hour" {
  set_time_limit(2m)
  play(() => {
    m = open_market()
    ids = [0, 1, 2].map(i => post(m.bo, m.route, "Foam {i}", pillows))
    wait_for_mail()
    mail = Mailbox("Ann")
    var plain = PlainMail {}, rng = random.new(u64(each(1..=4))), time = 0s
    var made_at = [0, 0, 0]
    for _ in 0..80 {
      // No number of these makes a few whole hours, so nothing happens just as one is up.
      time += 430s * [1, 1, 1, 2, 3, 9][rng.below(6)]
      plain.catch_up(time)
      expect mail.at(time) == plain.sent

      mails = mail.so_far()
      for j, id in ids {
        if partner(m.ann, m.pans, id).accepted_by is :them and now() - made_at[j] > 61m.ms() {
          expect mails.any(it => it.at >= made_at[j] and it.contains("wants to ship"))
        }
      }

      i = rng.below(3)
      made_at[i] = now()
      move(m, edit plain, time, ids[i], i, rng.below(5))
      wait(5s)
      if rng.below(10) == 0 { restart() }
    }

    mails = mail.so_far()
    for i in 1..mails.size {
      expect mails[i].contains("changed the size") or mails[i].at - mails[i - 1].at > 59m.ms()
    }
  })
}

// ## A server that's down or busy

test "an offer whose hour ends while the server is down is mailed when it's back, unless it's over" {
  play(() => {
    (_, mail) = offered_again()
    is_over = each(false, true)
    while_down(() => move_clock(if is_over { 24h * 10 } else { 5h }))
    wait(1m)
    offers = mail.so_far().count(it => it.contains(from_bo))
    expect offers == if is_over { 0 } else { 1 }
  })
}

test "offers that come and go just as the hour is up cause one mail, which tells of an offer" {
  play(() => {
    simulate(only: [], () => {
      (m, mail) = offered_again()
      ids = [0, 1, 2].map(_ => post(m.bo, m.route, "Foam", pillows))
      accept_partner(m.bo, ids[0], m.pans)
      seen = ids.map(id => Seen.of(partner(m.bo, id, m.pans).quote))
      move_clock(55m)
      statuses = tasks.map_index(3, i => if i == 0 {
        m.bo.post_call(Server.partners.decline(ids[i], seen[i])).status()
      } else {
        m.bo.post_call(Server.partners.accept(ids[i], seen[i])).status()
      })

      mails = mail.at(30m)
      expect statuses == [200, 200, 200] and mails.size == 2 and mails[1].contains("wants to ship")
    })
  })
}
