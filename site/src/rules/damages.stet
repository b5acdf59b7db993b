// What the visitor's scrape has done to the hull, foot by foot, and the bill for it.
import ./chart { Chart }
import ./hull { Land }
import ./logbook { visitor_land }
import ./plating { cell_count }

// How one foot differs from what it would have been.
type Fate = unchanged | seized(victim: Land) | discovered | let_loose | changed_hands | spared

fn fate_of(owner: Land?, but_for_you: Land?) -> Fate {
  if owner == but_for_you { return :unchanged }
  match (owner, but_for_you) {
    (none, _) => :spared
    (some(land), some(victim)) if land == visitor_land => :seized(victim)
    (some(land), none) if land == visitor_land => :discovered
    (some(_), some(_)) => :changed_hands
    (some(_), none) => :let_loose
  }
}

pub data Seizure { victim: Land, area: Int, is_wiped_out: Bool }

// Areas are in square feet. `victims` has, for each foot, the land that it was seized from, if any.
pub type Bill {
  pub readonly victims: List<Land?>,
  pub readonly seizures: List<Seizure>,
  pub readonly discovered: Int,
  pub readonly let_loose: Int,
  pub readonly changed_hands: Int,
  pub readonly spared: Int,
  pub readonly rust_but_for_you: Int,
  pub readonly rust_thanks_to_you: Int,
}

// `but_for_you` has the land that each foot would have been on the chart's day.
pub fn Bill.new(chart: Chart, but_for_you: [Land?]) -> Bill {
  require but_for_you.size == cell_count

  var victims: List<Land?> = List.filled(cell_count, none), seized = Map<Land, Int>()
  var discovered = 0, let_loose = 0, changed_hands = 0, spared = 0
  for cell in 0..cell_count {
    match fate_of(chart.land_at(cell), but_for_you[cell]) {
      :unchanged => {}
      :seized(victim) => {
        victims[cell] = victim
        seized.get_or_insert(victim, 0) += 1
      }
      :discovered => discovered += 1
      :let_loose => let_loose += 1
      :changed_hands => changed_hands += 1
      :spared => spared += 1
    }
  }

  Bill {
    victims,
    seizures: in_order(seized, chart),
    discovered,
    let_loose,
    changed_hands,
    spared,
    rust_but_for_you: but_for_you.count(land => land is not none),
    rust_thanks_to_you: chart.rusted_area(),
  }
}

// The largest comes first. Lands are numbered in the order of their incidents, which settles a tie.
fn in_order(seized: Map<Land, Int>, chart: Chart) -> List<Seizure> {
  seized.keys()
    .map(victim => Seizure { victim, area: seized[victim], is_wiped_out: chart.area(victim) == 0 })
    .sorted_by(seizure => (-seizure.area, seizure.victim))
}

pub fn Bill.yourope(self) -> Int { @seizures.sum(seizure => seizure.area) + @discovered }

pub fn Bill.has_nothing_to_pay(self) -> Bool {
  @yourope() + @let_loose + @changed_hands + @spared == 0
}
