// The damage that has been logged so far, and what became of it.
import fields
import extra/data_table
import ../rules/calendar { Day, date_text }
import ../rules/enquiries { fortunes }
import ../rules/headlines { founding }
import ../rules/logbook { name_of, visitor_land }
import ../rules/top_billing { TopBilling, prominence }
import ../rules/voyage { Poster }
import ../state
import ./panel { Panel }

pub data Row {
  land: Int,
  day: Int,
  entry: Text,
  name: Text,
  area: Int,
  fortunes: Text,
  top_billing: TopBilling?,
  prominence: Int,
}

pub Row is fields.Fields

fn rows(poster: Poster, sorts: [data_table.Sort]) -> List<Row> {
  var found = List<Row>()
  for land in 0..=visitor_land {
    if land == visitor_land and poster.scrape is none { continue }
    entry = founding(poster, land)
    if entry.day > poster.chart.day { continue }
    found.push(Row {
      land,
      day: entry.day,
      entry: entry.wording,
      name: name_of(land),
      area: poster.chart.area(land),
      fortunes: fortunes(poster.chart, land),
      top_billing: poster.top_billings[land],
      prominence: prominence(poster.top_billings[land]),
    })
  }

  // The table leaves rows that tie as they are, and Yourope is the last land whatever her date.
  if sorts.any(sort => sort.field == "prominence") { found.sort_by(row => row.day) }
  found
}

pub view Gazetteer() {
  var query = data_table.Query {}
  live columns = [
    data_table.column("day", "Logged"),
    data_table.column("entry", "The mate's remarks", sortable: false),
    data_table.column("name", "Appearing as"),
    data_table.column("area", "Now", numeric: true),
    data_table.column("prominence", "Top billing"),
  ]
  live table = data_table.table(
    rows(state.poster, data_table.read_sorts(@query.sort)),
    row => row.name,
    @columns,
    @query,
    default_sort: "day",
    on.query: @query = value,
  )

  <Panel
    heading="The full company"
    subheading="Being all the damage in the ship's log, up to {date_text(state.day)}"
  >
    <div class="gazetteer">
      <data_table.Table table={@table} label="Logged damage" empty="Nothing to report.">
        view cell(row, field) {
          match field {
            "day" => <DateButton day={row.day}/>
            "entry" => <span class="remarks">{row.entry}</span>
            "name" => <strong>{row.name}</strong>
            "area" => "{row.fortunes}"
            else => <Prospects top={row.top_billing}/>
          }
        }
      </data_table.Table>
    </div>
  </Panel>
}

view Prospects(top: TopBilling?) {
  <span class="top-billing">
    if top is some(best) {
      "{best.rank.title} on "
      <DateButton day={best.day}/>
    } else {
      "never appears"
    }
  </span>
}

view DateButton(day: Day) {
  <button class="link" on.click={visit(day)}>{date_text(day)}</button>
}

fn visit(day: Day) {
  state.go_to(day)
  Window.scroll_to("poster")
}
