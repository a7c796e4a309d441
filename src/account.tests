import test_tabs { open_tab }
import server/scenarios { anonymous, checkpoint }
import ./main { play }
import ./helpers/inbox { mailed_code }
import ./helpers/trading { open_market, partner }
import ./helpers/users { joined, post_join, sign_in_by_form }

test "signing in takes the right password, which its owner can change" with scenarios, test_tabs {
  play(() => {
    (_, tab) = (joined("ann"), open_tab("/"))
    sign_in_by_form(tab, "ann", "a-wrong-one")
    expect tab.is_visible("Those details don't match an account.")
    sign_in_by_form(tab, "ann", "a-password")
    tab.visit("/account")
    tab.type("Current password", "a-password")
    tab.type("New password", "another-password")
    tab.click("Change password")
    expect tab.is_visible("Your password has been changed.")
  })
}

test "nobody joins without the code that was mailed to their address" with scenarios {
  play(() => {
    since = checkpoint()
    _ = post_join("ann", none)
    expect post_join("bo", mailed_code("ann", since)).contains("That code is wrong")
    expect anonymous().send(Server.account.sign_in("bo@example.com", "a-password")) fails _
  })
}

test "a seller changes the name that partners see" with scenarios, test_tabs {
  play(() => {
    m = open_market()
    tab = m.bo.open_tab("/account")
    tab.type("The name that others see", "Cloud Nine Bedding")
    tab.click("Change name")
    expect partner(m.ann, m.pans, m.pillows).quote.bulky.seller == "Cloud Nine Bedding"
  })
}
