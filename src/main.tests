// Scenes run the real main on a simulated network, disk and clock.
import test_tabs { css, open_tab }
import time
import server/scenarios { move_clock, start }
import ./helpers/samples { january }
import ./helpers/trading { open_market }

// Starts the server just after 09:00 UTC on January 9, 2027, and runs a scene.
pub fn play(scene: fn()) {
  settings: [Str] = [
    "ADMIN_EMAIL=admin@example.com",
    "ADMIN_PASSWORD=a-password",
    "SMTP={scenarios.mail_relay_address("smtp")}",
    "MAIL_FROM=app@example.com",
    "SITE_URL=https://app.example",
  ]

  scenarios.run(main, autostart: false, settings: settings, () => {
    // The simulated clock begins on another day. It's set first, since ids sort by their time.
    move_clock(january(9).start_of_day() - time.date(Clock.now()).start_of_day())
    start([])
    scene()
  })
}

test "a visitor can try the example, and sees nobody's data" with scenarios, test_tabs {
  play(() => {
    m = open_market()
    tab = open_tab("/loads/{m.pans}")
    expect tab.is_visible("Sign in") and tab.is_visible("$1,599.20 saved")
    expect not tab.screen().contains("Shenzhen")

    // One carton of pillows weighs 4 kg and counts as 25.05, and the pans have room for all of it.
    tab.type("Cartons of pillows", "1")
    expect tab.texts(css(".bill tfoot td")) == ["$2,100.20", "$84.20", "$2,016.00"]
  })
}
