// Posted and measured sizes can be read whole, in a window of any width.
import test_tabs { BrowserTab, css }
import server/scenarios
import ../share/freight { Cargo, Side }
import ./main { play }
import ./helpers/shipping { record, weighed_market }
import ./helpers/trading { change_load, confirming, open_market }

with scenarios, test_tabs

// No size takes more characters than this.
const longest = Cargo { weight: 99_999.9, volume: 999.999 }

test "the agent and both sellers read all four sizes whole on a statement" {
  play(() => {
    m = weighed_market(Cargo { weight: 512.5, volume: 0.625 }, longest)
    for (user, buttons) in [(m.agent, 2), (m.ann, 0), (m.bo, 0)] {
      tab = user.open_tab("/shipments/1001")
      for width in [390, 768, 1_000, 1_024, 1_280] {
        tab.resize(width, 900)
        expect tab.texts(css(".sizes td")).filter(it => it.contains("kg"))
          == ["500 kg, 0.6 m³", "512.5 kg, 0.625 m³", "80 kg, 3 m³", "99,999.9 kg, 999.999 m³"]
        expect tab.count(css(".sizes button", text: "Correct…")) == buttons
        expect not tab.overflows_horizontally(css("html, .sizes, .sizes :is(td, button)"))
      }
    }
  })
}

// The narrowest window, each side of where the layout changes, and others between.
const widths = [
  390, 480, 560, 640, 641, 700, 768, 769, 860, 960, 961, 1_000, 1_024, 1_100, 1_280, 1_920,
]

// Returns the widths at which something that shows a size is cut off, or the page scrolls sideways.
// `buttons` is how many there are for measuring.
fn widths_that_cut(tab: BrowserTab, buttons: Int = 0) -> List<Int> {
  holders = ":is(td, .party, .meta, .with-icon, dialog, dialog :is(p, small))"
  widths.filter(width => {
    tab.resize(width, 900)
    targets = [css(holders, showing: " kg"), css(holders, showing: " m³")]
    expect targets.all(it => tab.count(it) > 0) and tab.count(css(".sizes td button")) == buttons
    targets.any(it => tab.overflows_horizontally(it))
      or tab.overflows_horizontally(css("html, .sizes, .sizes :is(button, td:has(button))"))
  })
}

test "no screen cuts off the longest sizes at any width, even beside the longest goods" {
  set_time_limit(2m)
  play(() => {
    m = open_market()
    for (seller, id, cargo) in [
      (m.ann, m.pans, Cargo { ..longest, volume: 199.999 }),
      (m.bo, m.pillows, longest),
    ] {
      change_load(seller, id, load => {
        load.goods = "W".repeat(80)
        load.cargo = cargo
      })
    }

    (seen, agent, ann) = (m.on_desk(), m.agent.open_tab("/"), m.ann.open_tab("/"))
    for (tab, screen) in [
      (agent, "/board"),
      (agent, "/desk"),
      (ann, "/"),
      (ann, "/loads/{m.pans}"),
    ] {
      tab.visit(screen)
      expect (screen, widths_that_cut(tab)) == (screen, [])
    }

    _ = m.agent.send(confirming(seen))
    for (side, cargo) in [
      (Side.heavy, Cargo { ..longest, volume: 199.998 }),
      (Side.bulky, longest),
    ] {
      agent.visit("/shipments/1001")
      expect widths_that_cut(agent, buttons: 2) == []
      record(m, side, cargo)
    }

    for (tab, buttons) in [(ann, 0), (agent, 2)] {
      tab.visit("/shipments/1001")
      expect widths_that_cut(tab, buttons) == []
    }

    agent.click("Finalize…")
    expect widths_that_cut(agent, buttons: 2) == []
  })
}
