// Page tests that Back and Forward show what a fresh load of the address shows.
import test_tabs { BrowserTab, open_tab }
import ./helpers { date_shown, switch }
import ./rules/grain { scatter }

with test_tabs

// What an address decides: the date, whether there's a scrape, and the switch.
fn setting(tab: BrowserTab) -> (Text, Bool, Bool) {
  has_scrape = tab.is_visible(switch)
  (date_shown(tab), has_scrape, has_scrape and tab.is_checked(switch))
}

// Leaves the poster showing something that its address doesn't say.
fn wander(tab: BrowserTab) {
  tab.type("Date", "700")
  if tab.is_visible(switch) { tab.click(switch) }
}

fn scrape_or_take_back(tab: BrowserTab) {
  if tab.is_visible(switch) { return tab.click("Take back your scrape") }
  tab.click("Make your one scrape")
  for key in ["up", "enter"] { tab.press(key) }
}

fn expect_as_if_loaded(tab: BrowserTab) {
  fresh = open_tab(tab.address())
  expect (tab.address(), setting(tab)) == (fresh.address(), setting(fresh))
  fresh.close()
}

test "whatever made the history, each Back and Forward shows what its address says" {
  set_time_limit(5m)
  trial = each(0..8)
  tab = open_tab("/?scrape=598-46-13")

  // The history has four entries, which have the same date as often as not.
  for entry in 0..3 {
    if scatter(trial, entry) % 2 == 0 { tab.type("Date", "{599 + entry}") }
    if entry > 0 { tab.click(switch) }
    tab.click("Show a friend")
  }

  var position = 3
  for move in 0..8 {
    if scatter(move, trial + 10) % 3 == 0 { scrape_or_take_back(tab) }
    wander(tab)
    goes_back = position == 3 or (position > 0 and scatter(move, trial + 20) % 2 == 0)
    if goes_back { tab.back() } else { tab.forward() }
    position += if goes_back { -1 } else { 1 }
    expect_as_if_loaded(tab)
  }
}

test "that holds between two entries that have the very same address" {
  set_time_limit(120s)
  tab = open_tab("/?scrape=598-46-13")
  tab.click("Show a friend")
  tab.click("Take back your scrape")
  tab.back()
  tab.click("Take back your scrape")
  for goes_back in [false, true, false] {
    wander(tab)
    if goes_back { tab.back() } else { tab.forward() }
    expect tab.address() == "/" and setting(tab) == ("10 April 1984", false, false)
  }
}
