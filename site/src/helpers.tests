// What the page tests share: opening the page, working its controls, and reading it back.
import test_tabs { BrowserTab, css, open_blank_tab, wait }
import ./rules/calendar { Day }

pub const switch = "Show my conquests"

// The selector of her shape on the hull.
pub const yourope = "[data-land='17']"

// Loads the page in a window that's already this size, and lets the camera settle. To change the
// size of a page that has loaded, use `resize`.
pub fn open_at(address: Str, width: Int, height: Int, has_touch: Bool = false) -> BrowserTab {
  tab = open_blank_tab()
  if has_touch { tab.add_touch_screen() }
  tab.resize(width, height)
  tab.visit(address)
  wait(1s)
  tab
}

pub fn go_to(tab: BrowserTab, day: Day) { tab.type("Date", "{day}") }
pub fn date_shown(tab: BrowserTab) -> Text { tab.texts(css(".date"))[0] }
pub fn headline_shown(tab: BrowserTab) -> Text { tab.texts(css(".headline"))[0] }

pub fn headline_on(tab: BrowserTab, day: Day) -> Text {
  go_to(tab, day)
  headline_shown(tab)
}

// Whether the middle of this part of the picture is in view.
pub fn is_in_frame(tab: BrowserTab, selector: Str) -> Bool {
  (frame, part) = (tab.bounding_box(css(".stage")), tab.bounding_box(css(selector)))
  frame.x < part.x + part.width / 2.0 < frame.x + frame.width
    and frame.y < part.y + part.height / 2.0 < frame.y + frame.height
}

// Whether there are any such parts of the picture, and all of each is in view.
pub fn is_wholly_in_frame(tab: BrowserTab, selector: Str) -> Bool {
  (frame, parts) = (tab.bounding_box(css(".stage")), tab.bounding_boxes(css(selector)))
  not parts.is_empty()
    and parts.all(
      part => frame.x <= part.x
        and part.x + part.width <= frame.x + frame.width
        and frame.y <= part.y
        and part.y + part.height <= frame.y + frame.height
    )
}

pub fn shows_whole_ship(tab: BrowserTab) -> Bool {
  (ship, frame) = (tab.bounding_box(css(".ship")), tab.bounding_box(css(".stage")))
  (ship.x - frame.x).abs() < 1.0 and (ship.width - frame.width).abs() < 1.0
}

// The land that the plaque names, and any line after its usual two.
pub fn plaque_at(tab: BrowserTab, column: Int, row: Int) -> List<Text> {
  tab.point_at(css(".ship"), F64(10 * column), F64(10 * row))
  tab.texts(css(".plaque strong, .plaque p:nth-child(n + 3)"))
}

pub fn lands_listed(tab: BrowserTab) -> List<Text> { tab.texts(css(".gazetteer td strong")) }

// What the list says of a land, as in "a duchy of 31 sq ft" and "a kingdom on 5 March 1973".
pub data Listing { now: Text, top_billing: Text }

pub fn listing_of(tab: BrowserTab, name: Str) -> Listing {
  cells = tab.texts(css(".gazetteer td"))
  at = cells.find_where(cell => cell == name) else panic("{name} isn't listed")
  Listing { now: cells[at + 1], top_billing: cells[at + 2] }
}

pub fn bill_shown(tab: BrowserTab) -> List<Text> {
  (items, amounts) = (tab.texts(css(".invoice .item")), tab.texts(css(".invoice .amount")))
  List.filled_by(items.size, i => "{items[i]}: {amounts[i]}") + tab.texts(css(".settled"))
}

// For the scrape 598-46-13, on 10 April 1984.
pub const usurpers_bill: List<Text> = [
  "Seized from Ladelaide wiped off the map: 225",
  "Seized from Bargentina: 177",
  "Seized from Hispannerola wiped off the map: 72",
  "Seized from Tugoslavia: 68",
  "Seized from Buoyhemia: 24",
  "Discovered: 932",
  "Yourope: 1,498",
  "Spared: 3",
  "Rust but for you: 7,730",
  "Rust thanks to you: 8,659",
]
