// The damage that has been logged so far, and what became of it.
import fields
import extra/data_table
import ../rules/calendar { Day, date_text }
import ../rules/enquiries { fortunes }
import ../rules/headlines { founding }
import ../rules/logbook { name_of, visitor_land }
import ../rules/top_billing { TopBilling, prominence }
import ../rules/voyage { Poster }
import ../state
import ./panel { Panel }

// The table sorts by these fields, so all that a row needs of a top billing is its prominence.
pub data Row {
  land: Int,
  day: Int,
  entry: Text,
  name: Text,
  area: Int,
  fortunes: Text,
  prominence: Int,
}

pub Row is fields.Fields

// Rows that tie go by their dates, or else by the order of the lands, in which Yourope is last.
type TieBreak = by_date | by_land

table Column  | field: Str   | heading: Str         | ties: TieBreak {
  logged      | "day"        | "Logged"             | :by_land
  remarks     | "entry"      | "The mate's remarks" | :by_land
  land        | "name"       | "Appearing as"       | :by_land
  now         | "area"       | "Now"                | :by_land
  top_billing | "prominence" | "Top billing"        | :by_date
}

fn column_for(field: Str) -> Column {
  Column.all.first_where(column => column.field == field) else panic("{field} isn't a column")
}

fn rows(poster: Poster) -> List<Row> {
  var found = List<Row>()
  for land in 0..=visitor_land {
    if land == visitor_land and poster.scrape is none { continue }
    entry = founding(poster, land)
    if entry.day > poster.chart.day { continue }
    found.push(Row {
      land,
      day: entry.day,
      entry: entry.wording,
      name: name_of(land),
      area: poster.chart.area(land),
      fortunes: fortunes(poster.chart, land),
      prominence: prominence(poster.top_billings[land]),
    })
  }

  found
}

// Whichever way it sorts, the table leaves rows that tie in the order that it's given them. A
// field can't break a tie, since the winner would change with the direction.
fn with_ties_broken(take listed: List<Row>, sorts: [data_table.Sort]) -> List<Row> {
  if sorts.any(sort => column_for(sort.field).ties is :by_date) { listed.sort_by(row => row.day) }
  listed
}

pub view Gazetteer() {
  var query = data_table.Query {}
  live columns = Column.all.map(
    column => data_table.column(
      column.field,
      column.heading,
      sortable: column is not :remarks,
      numeric: column is :now,
    )
  )
  live table = data_table.table(
    with_ties_broken(rows(state.poster), data_table.read_sorts(@query.sort)),
    row => row.name,
    @columns,
    @query,
    default_sort: Column.logged.field,
    on.query: @query = value,
  )

  <Panel
    heading="The full company"
    subheading="Being all the damage in the ship's log, up to {date_text(state.day)}"
  >
    <div class="gazetteer">
      <data_table.Table table={@table} label="Logged damage" empty="Nothing to report.">
        view cell(row, field) {
          match column_for(field) {
            :logged => <DateButton day={row.day}/>
            :remarks => <span class="remarks">{row.entry}</span>
            :land => <strong>{row.name}</strong>
            :now => "{row.fortunes}"
            :top_billing => <Prospects top={state.poster.top_billings[row.land]}/>
          }
        }
      </data_table.Table>
    </div>
  </Panel>
}

view Prospects(top: TopBilling?) {
  <span class="top-billing">
    if top is some(best) {
      "{best.rank.title} on "
      <DateButton day={best.day}/>
    } else {
      "never appears"
    }
  </span>
}

view DateButton(day: Day) {
  <button class="link" on.click={visit(day)}>{date_text(day)}</button>
}

fn visit(day: Day) {
  state.go_to(day)
  Window.scroll_to("poster")
}
