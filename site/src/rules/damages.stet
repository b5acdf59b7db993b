// What the visitor's scrape has done to the hull, foot by foot, and the bill for it.
import ./chart { Chart }
import ./hull { Land }
import ./logbook { visitor_land }
import ./plating { cell_count }

// How one foot differs from what it would have been.
pub type Fate = unchanged | seized(victim: Land) | discovered | let_loose | changed_hands | spared

pub fn Fate.victim(self) -> Land? {
  if self is :seized(victim) { victim } else { none }
}

fn fate_of(owner: Land?, but_for_you: Land?) -> Fate {
  if owner == but_for_you { return :unchanged }
  match (owner, but_for_you) {
    (none, _) => :spared
    (some(land), some(victim)) if land == visitor_land => :seized(victim)
    (some(land), none) if land == visitor_land => :discovered
    (some(_), some(_)) => :changed_hands
    (some(_), none) => :let_loose
  }
}

pub data Seizure { victim: Land, area: Int, is_wiped_out: Bool }

// Areas are in square feet. Whatever tells of a single foot reads it from `fates`.
pub type Bill {
  pub readonly fates: List<Fate>,
  pub readonly seizures: List<Seizure>,
  pub readonly discovered: Int,
  pub readonly let_loose: Int,
  pub readonly changed_hands: Int,
  pub readonly spared: Int,
  pub readonly rust_but_for_you: Int,
  pub readonly rust_thanks_to_you: Int,
}

// `unscraped` is the hull as it would have been on the chart's day.
pub fn Bill.new(chart: Chart, unscraped: Chart) -> Bill {
  fates = List.filled_by(cell_count, cell => fate_of(chart.land_at(cell), unscraped.land_at(cell)))
  Bill {
    fates,
    seizures: seizures_in(fates, chart),
    discovered: fates.count(fate => fate is :discovered),
    let_loose: fates.count(fate => fate is :let_loose),
    changed_hands: fates.count(fate => fate is :changed_hands),
    spared: fates.count(fate => fate is :spared),
    rust_but_for_you: unscraped.rusted_area(),
    rust_thanks_to_you: chart.rusted_area(),
  }
}

// The largest comes first. Lands are numbered in the order of their incidents, which settles a tie.
fn seizures_in(fates: [Fate], chart: Chart) -> List<Seizure> {
  var areas = Map<Land, Int>()
  for fate in fates {
    if fate is :seized(victim) { areas.get_or_insert(victim, 0) += 1 }
  }

  areas.keys()
    .map(victim => Seizure { victim, area: areas[victim], is_wiped_out: chart.area(victim) == 0 })
    .sorted_by(seizure => (-seizure.area, seizure.victim))
}

pub fn Bill.yourope(self) -> Int { @seizures.sum(seizure => seizure.area) + @discovered }

pub fn Bill.has_nothing_to_pay(self) -> Bool {
  @yourope() + @let_loose + @changed_hands + @spared == 0
}
