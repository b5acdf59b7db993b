// The bill for the visitor's scrape, as the show presents it.
import fields
import icons { Icon }
import extra/data_table
import ../rules/calendar { date_text }
import ../rules/damages { Bill }
import ../rules/links { link_to }
import ../rules/logbook { name_of, visitor_land }
import ../state
import ./panel { Panel }

pub data Line { item: Text, area: Int, is_wiped_out: Bool = false, is_total: Bool = false }
pub Line is fields.Fields

fn lines(bill: Bill) -> List<Line> {
  var charges = bill.seizures.map(seizure => Line {
    item: "Seized from {name_of(seizure.victim)}",
    area: seizure.area,
    is_wiped_out: seizure.is_wiped_out,
  })

  charges.extend([
    Line { item: "Discovered", area: bill.discovered },
    Line { item: name_of(visitor_land), area: bill.yourope(), is_total: true },
    Line { item: "Let loose", area: bill.let_loose },
    Line { item: "Changed hands", area: bill.changed_hands },
    Line { item: "Spared", area: bill.spared },
  ])

  charges.filter(line => line.area > 0) + [
    Line { item: "Rust but for you", area: bill.rust_but_for_you },
    Line { item: "Rust thanks to you", area: bill.rust_thanks_to_you, is_total: true },
  ]
}

pub view Invoice(bill: Bill) {
  <Panel
    heading="The Damages"
    subheading="Being the bill for your scrape, as at {date_text(state.day)}"
  >
    <div class="invoice">
      if bill.has_nothing_to_pay() {
        <p class="settled">"Nothing to pay."</p>
      } else {
        <Charges lines={lines(bill)}/>
      }
      if state.poster.scrape is some(scrape) {
        <a class="friend" href={link_to(scrape, state.day, state.shows_conquests)}>
          <Icon name={icons.ticket}/>"Show a friend"
        </a>
      }
    </div>
  </Panel>
}

view Charges(lines: List<Line>) {
  live columns = [
    data_table.column("item", "Item", sortable: false),
    data_table.column("area", "Sq ft", sortable: false, numeric: true),
  ]
  live table = data_table.table(lines, line => line.item, @columns)

  <data_table.Table table={@table} label="The bill" cards={false}>
    view cell(line, field) {
      if field == "item" {
        <span class="item" class.total={line.is_total}>
          {line.item}
          if line.is_wiped_out { " " <em>"wiped off the map"</em> }
        </span>
      } else {
        <span class="amount">{line.area.with_commas()}</span>
      }
    }
  </data_table.Table>
}
