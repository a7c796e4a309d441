import calls { Seen }
import server/scenarios { Checkpoint, checkpoint, last_as_reply, wait }
import ./desk { confirming }
import ./main { play }
import ./partners { accept_partner, open_market, partner }

with scenarios

fn mail_count(since: Checkpoint, name: Str) -> Int {
  wait(20s)
  since.outgoing_calls("MAIL {name}@example.com").size
}

fn last_mail(since: Checkpoint, name: Str) -> Text {
  wait(20s)
  last_as_reply(since.outgoing_calls("MAIL {name}@example.com")).body
}

test "whoever has to act next is mailed, with a link to the right screen" {
  play(() => {
    (m, since) = (open_market(), checkpoint())
    accept_partner(m.ann, m.pans, m.pillows)
    offer = last_mail(since, "bo")
    expect offer.contains("You'd save $799.60.")
      and offer.contains("https://app.example/loads/{m.pillows}")
    expect mail_count(since, "ann") == 0 and mail_count(since, "admin") == 0

    quote = m.agree()
    expect last_mail(since, "ann").contains("bo agreed to ship")
    expect last_mail(since, "admin").contains("https://app.example/desk")

    _ = m.agent.send(confirming(quote))
    expect last_mail(since, "ann").contains("Your share is $1,200.40.")
    expect last_mail(since, "bo").contains("Your share is $1,204.40.")
  })
}

test "making and taking back an offer over and over doesn't flood a mailbox" {
  play(() => {
    (m, since) = (open_market(), checkpoint())
    seen = Seen.of(partner(m.ann, m.pans, m.pillows).quote)
    for _ in 0..5 {
      m.ann.send(Server.partners.accept(m.pans, seen))
      m.ann.send(Server.partners.decline(m.pans, seen))
    }

    expect mail_count(since, "bo") == 1
    wait(1h)
    m.ann.send(Server.partners.accept(m.pans, seen))
    expect mail_count(since, "bo") == 2
  })
}
