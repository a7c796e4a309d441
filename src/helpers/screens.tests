// Reading and filling in the parts of the page that several files test.
import test_tabs { BrowserTab, css }

// The width of each segment of each bar, to the nearest percent.
pub fn bar_widths(tab: BrowserTab, within: Literal) -> List<List<Int>> {
  List.filled_by(tab.count(css("{within} .bar")), row => {
    segments: Text = "{within} .bar-row:nth-child({row + 1}) .bar span"
    List.filled_by(tab.count(css(segments)), i => {
      style = tab.attribute(css("{segments}:nth-child({i + 1})"), "style") else never
      percent = style.replace("width: ", "").replace("%;", "").to_float() else never
      percent.round().to_int() else never
    })
  })
}

// Each of a statement's days, after its label.
pub fn days_on(tab: BrowserTab) -> List<Text> { tab.texts(css("aside .facts :is(dt, dd)")) }

pub fn enter_size(tab: BrowserTab, button: Str, weight: Str, volume: Str) {
  tab.click(button)
  tab.type("Weight (kg)", weight)
  tab.type("Volume (m³)", volume)
  tab.click("Save measurement")
}
