// The programme. The ringmaster visits the hull every few months, and books the best thing
// there that he hasn't booked before. Damage, dry docks and the visitor's empire have their own
// days, and a debut or a drowning that loses its day to the visitor's scrape has the next.
import ./calendar { Day, last_day }
import ./chart { Chart, chart_on }
import ./docks { days_in_dock, dock_days, newest_coat }
import ./feats { Feat, Landmark, Rank, Share, fits_the_log, is_true, rank_of, standing_attraction }
import ./geography { Border, capes, inland_seas, is_resurfacing, short_borders }
import ./hull { Hull, Land }
import ./logbook { visitor_land }
import ./plating { Cell, cell_count, distance_squared }
import ./spread { paint_guarantee }

pub data Act { day: Day, feat: Feat }

const days_between_visits = 130
const shortest_run = 80
const least_feet_between_capes = 16

pub fn acts_until(acts: [Act], day: Int) -> List<Act> { acts.filter(act => act.day <= day) }

proof fn cut_twice(acts: [Act], late: Int, early: Int) {
  require early <= late
  claim identical(acts_until(acts_until(acts, late), early), acts_until(acts, early))

  if acts.size > 0 { cut_twice(acts[..acts.size - 1], late, early) }
}

// Each act has at least one day to itself.
pub spec fn is_in_order(acts: [Act]) -> Bool {
  every later in 0..acts.size {
    every earlier in 0..later { acts[earlier].day < acts[later].day }
  }
}

// Whether this is the latest act to have opened by `day`. An act that's booked may have left the
// poster, as `top_of_the_bill` decides.
pub spec fn is_booked(acts: [Act], number: Int, day: Int) -> Bool {
  0 <= number < acts.size
    and acts[number].day <= day
    and (number == acts.size - 1 or day < acts[number + 1].day)
}

// The act that's booked for `day` runs from its opening day until the eve of its closing day, when
// the next one opens.
pub fn opening_day(acts: [Act], day: Day) -> Day {
  acts.last_where(act => act.day <= day)?.day else 0
}

pub fn closing_day(acts: [Act], day: Day) -> Day {
  acts.first_where(act => act.day > day)?.day else last_day
}

// There's an act on the last day, and it isn't one that stepping could skip.
pub spec fn has_closing_act(acts: [Act]) -> Bool {
  acts.last() is some(act) and act.day == last_day and act.feat is not :promotion(_, _)
}

// Keeps the acts that were booked before `first_day`, and books the rest afresh.
pub fn book_acts(hull: Hull, booked: [Act], first_day: Day) -> List<Act> {
  proved require is_in_order(booked)
  proved require every act in booked {
    if act.day < first_day { fits_the_log(act.feat, hull, act.day) }
  }

  claim is_in_order(result) and has_closing_act(result)
  claim every act in result { fits_the_log(act.feat, hull, act.day) }
  claim every day in 0..first_day { identical(acts_until(result, day), acts_until(booked, day)) }

  var acts = acts_until(booked, first_day - 1)
  prove every past in 0..first_day {
    identical(acts_until(acts, past), acts_until(booked, past))
  } by {
    cut_twice(booked, first_day - 1, past)
  }

  fixed = fixed_days(hull)
  coronation = coronation_day(hull, fixed)
  var reserved = copy fixed
  if coronation is some(day) { reserved.push(day) }
  for day in first_day..last_day + 1 {
    invariant is_in_order(acts) and every act in acts { act.day < day }
    invariant if day > last_day { has_closing_act(acts) }

    // Only days from `first_day` on are booked, so the programme before that stays as it was.
    invariant every past in 0..first_day {
      identical(acts_until(acts, past), acts_until(booked, past))
    }

    if fixed.has(day) {
      acts.push(Act { day, feat: fixture(hull, day) })
    } else if displaced_on(hull, day - 1) is some(feat) {
      acts.push(Act { day, feat })
    } else if day == coronation {
      acts.push(Act { day, feat: :promotion(visitor_land, :empire) })
    } else if is_visiting_day(day, reserved) and novelty(hull, day, acts) is some(feat) {
      acts.push(Act { day, feat })
    }
  }

  acts
}

// The latest act stays on the poster for as long as it can still be seen.
pub fn top_of_the_bill(acts_so_far: [Act], chart: Chart) -> Feat {
  claim is_true(result, chart)
  claim if acts_so_far.last() is some(act) and act.feat.is_visible(chart) {
    identical(result, act.feat)
  }

  // A land that outgrows its rank stays on the poster, under the new one.
  claim if acts_so_far.last()?.feat is some(:promotion(land, booked))
      and chart.area(land) >= booked.least_area {
    result is :promotion(billed, _) and billed == land
  }

  // Only a land's own promotion puts its rank on the poster.
  claim if result is :promotion(land, _) {
    acts_so_far.last()?.feat is some(:promotion(booked, _)) and booked == land
  }

  if acts_so_far.last() is some(act) {
    feat = act.feat.updated(chart)
    if feat.is_visible(chart) { return feat }
  }

  standing_attraction(chart)
}

fn fixed_days(hull: Hull) -> List<Int> {
  claim result.has(last_day)

  var days: List<Int> = [0, last_day]
  for damage in hull.damage { days.push(damage.day) }
  for day in dock_days {
    days.extend([day, day + days_in_dock, day + days_in_dock + paint_guarantee])
  }

  days
}

// An empire is what the visitor is waiting for, so it's billed on its first free day.
fn coronation_day(hull: Hull, fixed: [Int]) -> Int? {
  for day, area in hull.areas_by_day(visitor_land) {
    if area >= Rank.empire.least_area and not fixed.has(day) { return day }
  }

  none
}

fn is_visiting_day(day: Day, reserved: [Int]) -> Bool {
  day % days_between_visits == 0 and reserved.all(other => (other - day).abs() >= shortest_run)
}

fn fixture(hull: Hull, day: Day) -> Feat {
  claim fits_the_log(result, hull, day) and result is not :promotion(_, _)

  chart = chart_on(hull, day)
  if hull.damage.find_last_where(damage => damage.day == day) is some(incident) {
    for cell in hull.damage[incident].cells {
      if chart.area(incident) == 0 and chart.land_at(cell) is some(land) {
        return :in_vain(incident, land, cell)
      }
    }

    return :debut(incident)
  }

  match standing_attraction(chart) {
    :reign(land) if day == last_day => :finale(land)
    :reign(land) if Feat.encore(land).is_visible(chart) => :encore(land)
    other => other
  }
}

// The debut or the drowning that lost this day to the visitor's scrape. No other act is put back.
fn displaced_on(hull: Hull, day: Int) -> Feat? {
  if hull.damage.get(visitor_land)?.day != day { return none }
  if dock_days.any(first => first == day) { return :deluge }
  :debut(try hull.damage[..visitor_land].find_where(damage => damage.day == day))
}

// These are found by looking at the hull, and promise nothing about the log or the date.
spec fn is_found_by_looking(feat: Feat) -> Bool {
  feat is not :in_vain(_, _, _) | :arrival(_, _, _) | :finale(_)
}

fn novelty(hull: Hull, day: Day, acts: [Act]) -> Feat? {
  claim if result is some(feat) { fits_the_log(feat, hull, day) }

  chart = chart_on(hull, day)
  if is_resurfacing(chart) {
    this_coat = acts.filter(act => newest_coat(act.day) == newest_coat(chart.day))
    encores = billing_order(chart).map(land => Feat.encore(land))
    return first_unbooked(encores[..min(4, encores.size)], this_coat, chart)
  }

  headliners = meetings(chart, acts)
    + promotions(chart, Rank.continent)
    + Share.all.map(share => Feat.share(share))
  first_unbooked(headliners, acts, chart)
    else new_sea(chart, acts)
    else first_unbooked(arrivals(hull, chart, acts), acts, chart)
    else new_cape(chart, acts)
    else first_unbooked(promotions(chart, Rank.duchy), acts, chart)
}

fn first_unbooked(feats: [Feat], acts: [Act], chart: Chart) -> Feat? {
  feats.first_where(feat => not acts.any(act => act.feat == feat) and feat.is_visible(chart))
}

// The visitor's land comes first, since that's the one they came to see.
fn billing_order(chart: Chart) -> List<Land> {
  chart.lands().sorted_by(land => land != visitor_land)
}

fn meetings(chart: Chart, acts: [Act]) -> List<Feat> {
  claim every feat in result { is_found_by_looking(feat) }

  borders = short_borders(chart).filter(border => not has_met(border, acts))
  borders.map(border => Feat.hemispheres(border)) + borders.map(border => Feat.touch(border))
}

fn has_met(border: Border, acts: [Act]) -> Bool {
  acts.any(
    act => act.feat is :touch(met) | :hemispheres(met)
      and (met.land, met.other_land) == (border.land, border.other_land)
  )
}

// Every step up is news for the visitor's land, and the rest have to reach `least`.
fn promotions(chart: Chart, least: Rank) -> List<Feat> {
  claim every feat in result { is_found_by_looking(feat) }

  var feats = List<Feat>()
  for land in billing_order(chart) {
    rank = rank_of(chart.area(land)) else continue
    needed = if land == visitor_land { Rank.duchy } else { least }
    if rank.least_area >= needed.least_area { feats.push(:promotion(land, rank)) }
  }

  feats
}

const landmark_cells: List<(Landmark, Cell)> = Landmark.all.flat_map(
  landmark => List
    .filled_by(cell_count, cell => (landmark, Cell(cell)))
    .filter(((_, cell)) => landmark.includes(cell))
)

// Each landmark is billed once, for a land that wasn't born there and has come five feet or more.
fn arrivals(hull: Hull, chart: Chart, acts: [Act]) -> List<Feat> {
  claim every feat in result { fits_the_log(feat, hull, chart.day) }

  reached =
    acts.filter_map(act => if act.feat is :arrival(_, landmark, _) { landmark } else { none })
  var feats = List<Feat>()
  for (landmark, cell) in landmark_cells {
    rust = chart.rust[cell] else continue
    if reached.has(landmark) or rust.steps < 5 { continue }
    if hull.damage[rust.land].cells.any(struck => landmark.includes(struck)) { continue }
    feats.push(:arrival(rust.land, landmark, cell))
  }

  feats
}

fn new_sea(chart: Chart, acts: [Act]) -> Feat? {
  named = acts.filter_map(act => if act.feat is :sea(sea, _) { sea } else { none })
  found = try inland_seas(chart)
    .filter(sea => not named.any(other => other.basin.has_any(sea.basin)))
    .max_by(sea => sea.basin.size)
  :sea(found, named.size)
}

fn new_cape(chart: Chart, acts: [Act]) -> Feat? {
  // The public won't sit through two capes running.
  if acts.last()?.feat is some(:cape(_, _)) { return none }
  named = acts.filter_map(act => if act.feat is :cape(cape, _) { cape } else { none })
  found = try capes(chart).first_where(
    cape => named.all(
      other => distance_squared(other.tip, cape.tip) >= least_feet_between_capes.pow(2)
    )
  )
  :cape(found, named.size)
}
