// Posted and measured sizes can be read whole, in a window of any width.
import test_tabs { css }
import server/scenarios
import ../share/freight { Cargo }
import ./main { play }
import ./weighings { weighed_market }

with scenarios, test_tabs

// No size takes more characters than this.
const longest = Cargo { weight: 99_999.9, volume: 999.999 }

test "the agent and both sellers read all four sizes whole on a statement" {
  play(() => {
    m = weighed_market(Cargo { weight: 512.5, volume: 0.625 }, longest)
    for (person, buttons) in [(m.agent, 2), (m.ann, 0), (m.bo, 0)] {
      tab = person.open_tab("/shipments/1001")
      for width in [390, 768, 1_000, 1_024, 1_280] {
        tab.resize(width, 900)
        expect tab.texts(css(".sizes td")).filter(it => it.contains("kg"))
          == ["500 kg, 0.6 m³", "512.5 kg, 0.625 m³", "80 kg, 3 m³", "99,999.9 kg, 999.999 m³"]
        expect tab.count(css(".sizes button", text: "Correct…")) == buttons
        expect not tab.overflows_horizontally(css("html, .sizes, .sizes :is(td, button)"))
      }
    }
  })
}
