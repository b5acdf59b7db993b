// Reads a headline's words and looks for what they announce, for other tests to use. It uses none
// of the code that finds acts, and takes only the ring of lights, and a sea's basin, as hints of
// where to look.
import ./calendar { last_day }
import ./chart { Chart }
import ./docks { dock_days }
import ./headlines { causes, headline_for }
import ./hull { Land }
import ./logbook { entry_of, logged_damage, name_of, visitor_land }
import ./places { centre_of_attention }
import ./plating { Cell, cell_count, column_of, row_of, steel_area, steel_at }
import ./voyage { Poster, Voyage }

pub table Boast | words: Str {
  spotless      | "Not one speck"
  drowning      | "will now drown"
  debut         | "Introducing"
  direct_hit    | "takes a direct hit"
  encore        | "rises again"
  rank          | "is now a"
  meeting       | "meets"
  hemispheres   | "Two hemispheres"
  cape          | "The daring"
  sea           | "is surrounded"
  keel          | "to the keel"
  rail          | "to the rail"
  load_line     | "the load line"
  ship_name     | "the ship's name"
  stem          | "on the bow"
  share         | "of the ship is rust"
  held_over     | "Held over"
  finale        | "takes a bow"
}

pub fn boast_in(news: Str) -> Boast {
  [boast] = Boast.all.filter(kind => news.contains(kind.words)) else panic("can't read: {news}")
  boast
}

pub fn is_borne_out(voyage: Voyage, poster: Poster) -> Bool {
  chart = poster.chart
  news = headline_for(poster.headliner).news
  named =
    List.filled_by(visitor_land + 1, i => Land(i)).filter(land => news.contains(name_of(land)))
  boast = boast_in(news)
  spot = centre_of_attention(poster) else {
    return match boast {
      :spotless => chart.rust.all(rust => rust is none)
      :drowning => dock_days.any(first => first <= chart.day < first + 80)
      :share => gives_the_share(news, chart)
      else => false
    }
  }

  if not named.is_empty() and chart.land_at(spot) != named[0] { return false }
  (column, row) = (column_of(spot), row_of(spot))
  next_door = around(spot).filter_map(cell => chart.land_at(cell))
  match boast {
    :spotless | :drowning | :share => false
    :debut | :rank => named.size == 1
    :direct_hit => chart.scratched[spot] and was_struck_as_rust(voyage, poster, spot)
    :encore => has_come_through_paint(voyage, chart, named[0])
    :meeting => next_door.has(named[1])
    :hemispheres => Set.of(next_door.filter(land => chart.area(land) >= 1000)).size >= 2
    :cape => chart.rust[spot] is not none
      and around(spot).any(cell => chart.is_sea(cell))
      and expanse(chart, spot).size >= 100
    :sea => chart.is_sea(spot)
      and expanse(chart, spot).all(cell => beside(cell).size == 4)
      and blames_the_shore(poster)
    :keel => row > 60 and steel_at(column, row + 1) is none
    :rail => row < 12 and steel_at(column, row - 1) is none
    :stem => column > 200 and steel_at(column + 1, row) is none
    :load_line => (column - 120).abs() <= 3 and (row - 52).abs() <= 3
    :ship_name => 202 <= column <= 224 and 12 <= row <= 16
    :held_over => is_largest(chart, named[0])
    :finale => is_largest(chart, named[0]) and chart.day == last_day
  }
}

// A bare fraction has to be right to a fiftieth. "Over" one means short of the next quarter.
fn gives_the_share(news: Str, chart: Chart) -> Bool {
  said = if news.contains("quarters") { 0.75 } else if news.contains("half") { 0.5 } else { 0.25 }
  excess = F64(chart.rust.count(rust => rust is not none)) / F64(steel_area) - said
  if news.starts_with("Over ") { 0.0 < excess <= 0.25 } else { excess.abs() <= 0.02 }
}

fn beside(cell: Cell) -> List<Cell> { steel_toward(cell, [(-1, 0), (1, 0), (0, -1), (0, 1)]) }

fn around(cell: Cell) -> List<Cell> {
  beside(cell) + steel_toward(cell, [(0, 0), (-1, -1), (1, -1), (-1, 1), (1, 1)])
}

fn steel_toward(cell: Cell, steps: [(Int, Int)]) -> List<Cell> {
  steps.filter_map(((across, down)) => steel_at(column_of(cell) + across, row_of(cell) + down))
}

// All the rust, or all the paint, that's joined to this cell. Only rust joins at a corner.
fn expanse(chart: Chart, start: Cell) -> List<Cell> {
  is_paint = chart.is_sea(start)
  var found = Set.of([start])
  var waiting: List<Cell> = [start]
  while waiting.pop() is some(cell) {
    joined = if is_paint { beside(cell) } else { around(cell) }
    for next in joined {
      if chart.is_sea(next) == is_paint and found.add(next) { waiting.push(next) }
    }
  }

  found.keys()
}

// A sea may have shrunk into several pools, of which the ring has only one.
fn blames_the_shore(poster: Poster) -> Bool {
  :sea(sea, _) = poster.headliner else return false
  shore = sea.basin.keys().filter(cell => poster.chart.is_sea(cell)).flat_map(beside)
  lands = shore.filter_map(cell => poster.chart.land_at(cell))
  causes(poster).all(entry => lands.any(land => entry.wording == entry_of(land).wording()))
}

fn is_largest(chart: Chart, land: Land) -> Bool {
  chart.lands().all(other => chart.area(other) <= chart.area(land))
}

fn was_struck_as_rust(voyage: Voyage, poster: Poster, cell: Cell) -> Bool {
  var blows = logged_damage.filter(blow => blow.day <= poster.chart.day)
  if poster.scrape is some(scrape) { blows.push(scrape.damage()) }
  latest = blows.map(blow => blow.day).max() else return false
  blows.any(blow => blow.day == latest and blow.cells.has(cell))
    and voyage.poster_on(latest).chart.land_at(cell) == poster.chart.land_at(cell)
}

fn has_come_through_paint(voyage: Voyage, chart: Chart, land: Land) -> Bool {
  docked = dock_days.last_where(first => first <= chart.day) else return false
  if chart.day < docked + 80 { return false }
  freshly_painted = voyage.poster_on(docked + 79).chart
  for cell in 0..cell_count {
    if chart.land_at(cell) == land
        and chart.drowned[cell] == land
        and freshly_painted.is_sea(cell) {
      return true
    }
  }

  false
}
