// Page tests of stepping and playing through an act that leaves the poster early.
import test_tabs { BrowserTab, css, open_tab, wait }
import ./helpers { headline_shown }
import ./rules/calendar { day_of }

with test_tabs

// Presses the button, checks the headline that it stops on, and returns the day.
fn step_to(tab: BrowserTab, button: Str, news: Str) -> Int {
  tab.click(button)
  expect headline_shown(tab).first_bytes(news.size) == news
  tab.value("Date").to_int() else panic("the slider has no day")
}

const empire = "Yourope is now an empire"
const drowning = "The known world will now drown"

test "stepping either way stops on an empire that the painters cut down in ten days" {
  set_time_limit(120s)
  tab = open_tab("/?scrape=483-112-39&on=1965-03-17")
  heyday = step_to(tab, "Next act", empire)
  expect day_of(1965, 3, 27) <= heyday <= day_of(1965, 4, 5)
  expect step_to(tab, "Next act", "Not one speck of rust") == day_of(1965, 7, 26)
  expect step_to(tab, "Previous act", empire) == heyday
  expect step_to(tab, "Previous act", drowning) == day_of(1965, 3, 17)

  tab.type("Date", "{day_of(1965, 4, 26)}")
  expect tab.has_text(css(".headline"), drowning)
  expect step_to(tab, "Previous act", empire) == heyday
}

test "Next act stops on a debut that's painted over in three days" {
  tab = open_tab("/?scrape=4116-103-43&on=1965-03-24")
  expect day_of(1965, 4, 9)
    <= step_to(tab, "Next act", "Introducing Yourope")
    <= day_of(1965, 4, 11)
}

test "Next act stops on a direct hit before the painters reach its scratch" {
  tab = open_tab("/?scrape=8316-159-67&on=1976-09-22")
  hit = step_to(tab, "Next act", "Antiquaysia takes a direct hit")
  expect day_of(1976, 10, 8) <= hit <= day_of(1976, 10, 28)
  expect step_to(tab, "Next act", "Not one speck of rust") == day_of(1977, 1, 24)
}

test "stepping either way may show Held over twice running" {
  set_time_limit(120s)
  held_over = "Held over: Yourope"
  tab = open_tab("/?scrape=11506-48-36&on=1985-09-30")
  expect headline_shown(tab).starts_with(held_over)
  expect step_to(tab, "Next act", held_over) == day_of(1986, 2, 27)
  expect step_to(tab, "Next act", "Antiquaysia rises again") == day_of(1986, 7, 22)
  expect step_to(tab, "Previous act", held_over) == day_of(1986, 2, 27)
  expect step_to(tab, "Previous act", held_over) == day_of(1985, 9, 30)
}

test "in Play, an empire that's cut down shares its three seconds with the drowning" {
  set_time_limit(120s)
  tab = open_tab("/?scrape=483-112-39&on=1965-03-27")
  tab.set_frame_rate(10)
  tab.click("Play")

  // These looks come after a fifth of a second, one second, two, and three and a half.
  for (pause, news) in [
    (200ms, empire),
    (800ms, drowning),
    (1s, drowning),
    (1.5s, "Not one speck of rust"),
  ] {
    wait(pause)
    expect headline_shown(tab).starts_with(news)
  }
}
