// A scrape is kept in the page's address, so that it outlasts a reload and can be sent to a friend.
import ./calendar { Day }
import ./logbook { Scrape }
import ./plating { column_of, row_of, steel_at }

pub fn write_scrape(scrape: Scrape) -> Text {
  "{scrape.day}-{column_of(scrape.cell)}-{row_of(scrape.cell)}"
}

pub fn read_scrape(text: Str) -> Scrape? {
  [day, column, row] = text.split('-').list() else return none
  Scrape {
    day: try Day.of(try day.to_int()),
    cell: try steel_at(try column.to_int(), try row.to_int()),
  }
}
