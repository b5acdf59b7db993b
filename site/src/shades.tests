// Page tests of the lands' colours.
import test_tabs { BrowserTab, css, open_tab }
import ./rules/calendar { day_of }
import ./rules/hull { Land }

with test_tabs

const tugoslavia = 3
const bargentina = 9

fn colour_of(tab: BrowserTab, land: Land) -> Text {
  tab.attribute(css("[data-land='{land}']"), "class") else panic("land {land} has no colour")
}

test "Tugoslavia meets Bargentina in a different colour, which it has had all along" {
  tab = open_tab("/")
  tab.type("Date", "{day_of(1964, 1, 1)}")
  colour = colour_of(tab, tugoslavia)
  for day in [day_of(1988, 8, 30), day_of(1994, 1, 1)] {
    tab.type("Date", "{day}")
    expect colour_of(tab, tugoslavia) == colour and colour_of(tab, bargentina) != colour
  }
}
