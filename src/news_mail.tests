import calls { Seen }
import test_tabs { css }
import server/scenarios { wait }
import ../share/freight { Cargo }
import ./main { play }
import ./partners
import ./people
import ./weighings
import ./helpers/inbox { Mailbox, told, wait_for_mail }
import ./helpers/samples { from_to, larger_pans, pans, pillows, pillows_of }
import ./helpers/shipping {
  approving, confirmed_market, finalizing, putting_off, record, refusing, weighed_market,
}
import ./helpers/trading { Market, accept_partner, confirming, open_market, partner }
import ./helpers/users { invite, joined_as, person }

with scenarios

test "whoever has to act next is mailed, with a link to the right screen" {
  play(() => {
    m = open_market()
    (ann, bo, admin) = (Mailbox("Ann"), Mailbox("Bo"), Mailbox("admin"))
    accept_partner(m.ann, m.pans, m.pillows)
    offer = bo.newest()
    expect offer.contains("You'd save $799.60.")
      and offer.contains("https://app.example/loads/{m.pillows}")
    expect ann.all().is_empty() and admin.all().is_empty()

    seen = m.on_desk()
    expect ann.newest().contains("Bo agreed to ship")
    expect admin.newest().contains("https://app.example/desk")

    _ = m.agent.send(confirming(seen))
    expect ann.newest().contains("Your share is $1,200.40.")
    expect bo.newest().contains("Your share is $1,204.40.")
  })
}

test "every agent hears once that a pair is ready, unless they're disabled or only invited" {
  play(() => {
    (m, _, _) = (open_market(), joined_as("Gil", :agent), joined_as("Hal", :agent))
    m.agent.send(Server.people.set_disabled(person(m.agent, "Hal").id, true))
    _ = invite(m.agent, "Gus", :agent)
    mailboxes = ["admin", "Gil", "Hal", "Gus"].map(name => Mailbox(name))
    _ = m.agree()
    expect mailboxes.map(it => it.all().size) == [1, 1, 0, 0]
    for mail in mailboxes[..2] {
      expect mail.so_far()[0].header("subject") == "A pair is ready to confirm"
    }
  })
}

test "making and taking back an offer over and over doesn't flood a mailbox" {
  play(() => {
    (m, bo) = (open_market(), Mailbox("Bo"))
    seen = Seen.of(partner(m.ann, m.pans, m.pillows).quote)
    for _ in 0..5 {
      m.ann.send(Server.partners.accept(m.pans, seen))
      m.ann.send(Server.partners.decline(m.pans, seen))
    }

    expect bo.all().size == 1
    wait(1h)
    m.ann.send(Server.partners.accept(m.pans, seen))
    expect bo.all().size == 2
  })
}

// ## Weighing

// Returns how many mails this causes for Ann, Bo, the admin and gil. Each one to a seller has to be
// an update too.
fn mails_for(m: Market, act: fn()) -> List<Int> {
  wait_for_mail()
  mailboxes = ["Ann", "Bo", "admin", "Gil"].map(name => Mailbox(name))
  heard = [told(m.ann).size, told(m.bo).size]
  act()
  counts = mailboxes.map(it => it.all().size)
  for i, seller in [m.ann, m.bo] {
    expect told(seller).size == heard[i] + counts[i]
    expect counts[i] == 0 or mailboxes[i].newest().starts_with(told(seller)[0])
  }

  counts
}

test "sellers hear of each new bill and of the final one, and agents of the last approval" {
  play(() => {
    (m, _) = (confirmed_market(), joined_as("Gil", :agent))
    expect mails_for(m, () => record(m, :heavy, pans)) == [0, 0, 0, 0]
    expect mails_for(m, () => record(m, :heavy, larger_pans)) == [0, 0, 0, 0]
    expect mails_for(m, () => record(m, :bulky, pillows_of(3.2))) == [1, 1, 0, 0]
    expect told(m.ann)[0]
      == "Shipment 1001, with your “Pans”, has been weighed. Please approve or refuse the new bill. Your confirmed share is $1,200.40, and your new share is $1,273.80."
    expect mails_for(m, () => m.ann.send(approving(m))) == [0, 0, 0, 0]
    expect mails_for(m, () => record(m, :bulky, pillows_of(3.2))) == [0, 0, 0, 0]

    expect mails_for(m, () => record(m, :heavy, pans)) == [1, 1, 0, 0]
    expect mails_for(m, () => record(m, :bulky, pillows_of(3.6))) == [1, 1, 0, 0]
    expect told(m.ann)[0]
      == "Shipment 1001, with your “Pans”, has had a measurement corrected. Your confirmed share is $1,200.40, and your new share is $1,200.40."
    expect told(m.bo)[0].ends_with(
      "refuse the new bill. Your confirmed share is $1,204.40, and your new share is $1,605.20."
    )

    gil = Mailbox("Gil")
    expect mails_for(m, () => m.bo.send(approving(m))) == [0, 0, 1, 1]
    expect gil.newest().contains("https://app.example/shipments/1001")
    expect mails_for(m, () => m.bo.send(approving(m))) == [0, 0, 0, 0]
    expect mails_for(m, () => m.agent.send(finalizing(m))) == [1, 1, 0, 0]
    expect told(m.bo)[0]
      == "Shipment 1001, with your “Pillows”, is final. Your confirmed share was $1,204.40, and you owe $1,605.20."
  })
}

test "the other seller and the agents hear of a refusal, and whoever refused doesn't" {
  play(() => {
    (m, _) = (weighed_market(pans, pillows_of(2.001)), joined_as("Gil", :agent))
    if each(false, true) {
      m.agent.send(Server.people.set_role(person(m.agent, "Ann").id, :agent))
    }

    expect mails_for(m, () => m.ann.send(refusing(m))) == [0, 1, 1, 1]
    expect told(m.bo)[0]
      == "Shipment 1001, with your “Pillows”, is called off, and you owe nothing. Your partner refused the new bill."
  })
}

test "both sellers are told why an agent called their shipment off" {
  play(() => {
    (m, _) = (confirmed_market(), joined_as("Gil", :agent))
    calling_off = Server.weighings.call_off(1001, "The pillows never arrived.")
    expect mails_for(m, () => m.agent.send(calling_off)) == [1, 1, 0, 0]
    for seller in [m.ann, m.bo] {
      expect told(seller)[0].ends_with("The agent's reason: The pillows never arrived.")
    }
  })
}

test "both sellers are told the old day, the new day and the reason each time that it's put off" {
  play(() => {
    (m, _) = (confirmed_market(from_to(9, 31)), joined_as("Gil", :agent))
    first = putting_off(m, 1, "Fog")
    expect mails_for(m, () => m.agent.send(first)) == [1, 1, 0, 0]
    expect told(m.ann)[0]
      == "Shipment 1001, with your “Pans”, is put off from January 12 to January 13. The agent's reason: Fog"
    expect mails_for(m, () => m.agent.send(putting_off(m, 14, "A strike"))) == [1, 1, 0, 0]
    expect told(m.bo)[0]
      == "Shipment 1001, with your “Pillows”, is put off from January 13 to January 27. The agent's reason: A strike"

    turned_away = mails_for(m, () => {
      expect m.agent.send(first) fails e and e.code == "changed_elsewhere"
      expect m.agent.send(putting_off(m, 5)) fails e and e.kind is :invalid
      expect m.ann.send(putting_off(m, 2)) fails e and e.kind is :forbidden
    })

    expect turned_away == [0, 0, 0, 0]
  })
}

test "nothing that a seller is sent about weighing has their partner's address or pickup"
    with test_tabs {
  play(() => {
    m = confirmed_market()
    (mail, ann) = (Mailbox("Ann"), m.ann.open_tab("/shipments/1001"))
    record(m, :heavy, pans)
    record(m, :bulky, Cargo { ..pillows, weight: 600 })
    wait(15s)
    expect ann.texts(css(".new-bill .success")) == ["$0.00", "$0.00"]
    for seller in [m.ann, m.bo] { seller.send(approving(m)) }
    m.agent.send(each(finalizing(m), Server.weighings.call_off(1001, "Lost.")))
    for screen in ["/", "/loads/{m.pans}", "/updates", "/shipments", "/shipments/1001"] {
      ann.visit(screen)
    }

    mails = mail.all()
    expect mails.size == 2
    sent = "{ann.received_text()} {mails.join(" ")}".lower_ascii()
    expect sent.contains("pillows")
      and not sent.contains("bo@example.com")
      and not sent.contains("dock 1")
  })
}
