// A scrape is kept in the page's address, so that it outlasts a reload and can be sent to a friend.
// A link for a friend has the date and the switch too.
import time
import ./calendar { Day, date_of, day_on }
import ./logbook { Scrape }
import ./plating { column_of, row_of, steel_at }

pub fn write_scrape(scrape: Scrape) -> Text {
  "{scrape.day}-{column_of(scrape.cell)}-{row_of(scrape.cell)}"
}

pub fn read_scrape(text: Str) -> Scrape? {
  [day, column, row] = text.split('-').list() else return none
  Scrape {
    day: try Day.of(try day.to_int()),
    cell: try steel_at(try column.to_int(), try row.to_int()),
  }
}

// The date has to be written as 1984-04-10 is.
pub fn read_day(text: Str) -> Day? { day_on(try time.Date.parse(text)) }

pub fn link_to(scrape: Scrape, day: Day, shows_conquests: Bool) -> Href {
  (made, on) = (write_scrape(scrape), "{date_of(day)}")
  if shows_conquests { "/?scrape={made}&on={on}&conquests=1" } else { "/?scrape={made}&on={on}" }
}
