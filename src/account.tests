import test_tabs { open_tab }
import server/scenarios { anonymous, as_user }
import ./main { play }
import ./helpers/inbox { Mailbox }
import ./helpers/samples { pillows }
import ./helpers/trading { accept_partner, open_market, partner, post }
import ./helpers/users { joined, post_join, sign_in_by_form }

test "signing in takes the right password, which its owner can change" with scenarios, test_tabs {
  play(() => {
    (_, tab) = (joined("Ann"), open_tab("/"))
    sign_in_by_form(tab, "Ann", "a-wrong-one")
    expect tab.is_visible("Those details don't match an account.")
    sign_in_by_form(tab, "Ann", "a-password")
    tab.visit("/account")
    tab.type("Current password", "a-password")
    tab.type("New password", "another-password")
    tab.click("Change password")
    expect tab.is_visible("Your password has been changed.")
  })
}

test "nobody joins without the code that was mailed to their address" with scenarios {
  play(() => {
    mail = Mailbox("Ann")
    _ = post_join("Ann", none)
    expect post_join("Bo", mail.code()).contains("That code is wrong")
    expect anonymous().send(Server.account.sign_in("bo@example.com", "a-password")) fails _
  })
}

test "a seller changes the name that partners see" with scenarios, test_tabs {
  play(() => {
    m = open_market()
    tab = m.bo.open_tab("/account")
    tab.type("The name that others see", "Cloud Nine Bedding")
    tab.click("Change name")
    expect partner(m.ann, m.pans, m.pillows).quote.bulky.seller == "Cloud Nine Bedding"
  })
}

test "an address with capitals gets its code in lower case, and its news as it was typed"
    with scenarios {
  play(() => {
    (m, typed, mail) = (open_market(), "Cy@example.com", Mailbox("Cy"))
    anonymous().send(Server.account.join("Cy", typed, "a-password", none))
    anonymous().send(Server.account.join("Cy", typed, "a-password", mail.code()))
    cy = as_user("Cy")
      .with_login(anonymous().post_call(Server.account.sign_in(typed, "a-password")))
    accept_partner(m.ann, m.pans, post(cy, m.route, "Foam", pillows))
    expect Mailbox { ..mail, address: typed }.newest().contains("wants to ship")
  })
}
