// What the visitor's scrape has done to the hull, foot by foot, and the bill for it.
import ./chart { Chart }
import ./hull { Land }
import ./logbook { visitor_land }
import ./plating { cell_count }

// How one foot differs from what it would have been.
type Fate = unchanged | seized(victim: Land) | discovered | let_loose | changed_hands | spared

fn fate_of(owner: Land?, but_for_you: Land?) -> Fate {
  spec is_anothers = owner is not none and owner != visitor_land
  claim (result is :discovered) == (owner == visitor_land and but_for_you is none)
  claim (result is :let_loose) == (is_anothers and but_for_you is none)
  claim (result is :changed_hands)
    == (is_anothers and but_for_you is not none and but_for_you != owner)
  claim (result is :spared) == (owner is none and but_for_you is not none)

  if owner == but_for_you { return :unchanged }
  match (owner, but_for_you) {
    (none, _) => :spared
    (some(land), some(victim)) if land == visitor_land => :seized(victim)
    (some(land), none) if land == visitor_land => :discovered
    (some(_), some(_)) => :changed_hands
    (some(_), none) => :let_loose
  }
}

// How many of the cells before `end` have this fate.
spec fn feet_with(fate: Fate, chart: Chart, but_for_you: [Land?], end: Int) -> Int {
  range_list(0, end).count(cell => fate_of(chart.rust[cell]?.land, but_for_you[cell]) == fate)
}

spec fn feet_that_differ(chart: Chart, but_for_you: [Land?], end: Int) -> Int {
  range_list(0, end).count(cell => chart.rust[cell]?.land != but_for_you[cell])
}

pub data Seizure { victim: Land, area: Int, is_wiped_out: Bool }

// Areas are in square feet. `victims` has, for each foot, the land that it was seized from, if any.
pub type Bill {
  pub readonly victims: List<Land?>,
  pub readonly seizures: List<Seizure>,
  pub readonly discovered: Int,
  pub readonly let_loose: Int,
  pub readonly changed_hands: Int,
  pub readonly spared: Int,
  pub readonly rust_but_for_you: Int,
  pub readonly rust_thanks_to_you: Int,
}
  claim @victims.size == cell_count
  // Each victim has one line, for just the feet that are marked as theirs.
  claim every seizure in @seizures {
    0 < seizure.area == @victims.count(victim => victim == seizure.victim)
  }
  claim every victim in @victims {
    victim is none or any seizure in @seizures { seizure.victim == victim }
  }
  claim is_in_order(@seizures)
  claim @rust_thanks_to_you - @rust_but_for_you == @discovered + @let_loose - @spared

spec fn is_in_order(seizures: [Seizure]) -> Bool {
  every later in 0..seizures.size {
    every earlier in 0..later {
      (a, b) = (seizures[earlier], seizures[later])
      a.area > b.area or (a.area == b.area and a.victim < b.victim)
    }
  }
}

// `but_for_you` has the land that each foot would have been on the chart's day.
pub fn Bill.new(chart: Chart, but_for_you: [Land?]) -> Bill {
  proved require but_for_you.size == cell_count
    and every land in but_for_you { land != visitor_land }
  claim every cell in 0..cell_count {
    result.victims[cell]
      == if chart.land_at(cell) == visitor_land { but_for_you[cell] } else { none }
  }

  claim every seizure in result.seizures {
    seizure.is_wiped_out == (chart.area(seizure.victim) == 0)
  }

  claim result.discovered == feet_with(:discovered, chart, but_for_you, cell_count)
  claim result.let_loose == feet_with(:let_loose, chart, but_for_you, cell_count)
  claim result.changed_hands == feet_with(:changed_hands, chart, but_for_you, cell_count)
  claim result.spared == feet_with(:spared, chart, but_for_you, cell_count)
  claim result.rust_thanks_to_you == chart.rust.count(rust => rust is not none)
  claim result.rust_but_for_you == but_for_you.count(land => land is not none)

  // The bill balances. Each foot that differs is counted once, and Yourope's total is her area.
  claim result.yourope() + result.let_loose + result.changed_hands + result.spared
    == feet_that_differ(chart, but_for_you, cell_count)
  claim result.yourope() == chart.area(visitor_land)
  claim result.has_nothing_to_pay() == (feet_that_differ(chart, but_for_you, cell_count) == 0)

  var victims: List<Land?> = List.filled(cell_count, none), seized = Map<Land, Int>()
  var discovered = 0, let_loose = 0, changed_hands = 0, spared = 0
  for cell in 0..cell_count {
    // Each claim is true of the cells that have been gone through.
    invariant victims.size == cell_count and every foot in 0..cell_count {
      victims[foot]
        == if foot < cell and chart.rust[foot]?.land == visitor_land {
          but_for_you[foot]
        } else {
          none
        }
    }

    invariant every land: Land {
      (seized.get(land) else 0) == victims.count(victim => victim == land)
    }

    invariant every _, area in seized { area > 0 }
    invariant discovered == feet_with(:discovered, chart, but_for_you, cell)
    invariant let_loose == feet_with(:let_loose, chart, but_for_you, cell)
    invariant changed_hands == feet_with(:changed_hands, chart, but_for_you, cell)
    invariant spared == feet_with(:spared, chart, but_for_you, cell)
    invariant seized.values().sum() + discovered + let_loose + changed_hands + spared
      == feet_that_differ(chart, but_for_you, cell)
    invariant seized.values().sum() + discovered
      == chart.rust[..cell].count(rust => rust?.land == visitor_land)
    invariant discovered + let_loose - spared
      == chart.rust[..cell].count(rust => rust is not none)
        - but_for_you[..cell].count(land => land is not none)

    match fate_of(chart.land_at(cell), but_for_you[cell]) {
      :unchanged => {}
      :seized(victim) => {
        victims[cell] = victim
        seized.get_or_insert(victim, 0) += 1
      }
      :discovered => discovered += 1
      :let_loose => let_loose += 1
      :changed_hands => changed_hands += 1
      :spared => spared += 1
    }
  }

  prove every speck in victims {
    if speck is some(land) {
      victims.count(victim => victim == land) > 0 and seized.has(land)
    }
  }

  Bill {
    victims,
    seizures: in_order(seized, chart),
    discovered,
    let_loose,
    changed_hands,
    spared,
    rust_but_for_you: but_for_you.count(land => land is not none),
    rust_thanks_to_you: chart.rusted_area(),
  }
}

// The largest comes first. Lands are numbered in the order of their incidents, which settles a tie.
fn in_order(seized: Map<Land, Int>, chart: Chart) -> List<Seizure> {
  claim is_in_order(result) and result.sum(seizure => seizure.area) == seized.values().sum()
  claim every seizure in result {
    seized.get(seizure.victim) == seizure.area
      and seizure.is_wiped_out == (chart.area(seizure.victim) == 0)
  }

  claim every victim, _ in seized {
    any seizure in result { seizure.victim == victim }
  }

  seized.keys()
    .map(victim => Seizure { victim, area: seized[victim], is_wiped_out: chart.area(victim) == 0 })
    .sorted_by(seizure => (-seizure.area, seizure.victim))
}

pub fn Bill.yourope(self) -> Int { @seizures.sum(seizure => seizure.area) + @discovered }

pub fn Bill.has_nothing_to_pay(self) -> Bool {
  @yourope() + @let_loose + @changed_hands + @spared == 0
}
