// Cells, charts and programmes that are made up by hand, for other tests to use.
import ./calendar { Day }
import ./chart { Chart, chart_on }
import ./grain { scatter }
import ./hull { Damage }
import ./plating { Cell, cell_at, cell_count, is_steel }
import ./programme { Act }
import ./spread { weather }

pub const steel = List.filled_by(cell_count, cell => Cell(cell)).filter(is_steel)

// A spot to scrape, between the counter and the stem. Each pair of seeds has its own series.
pub fn scattered_cell(trial: Int, seeds: (Int, Int)) -> Cell {
  cell_at(30 + scatter(trial, seeds.0) % 175, 9 + scatter(trial, seeds.1) % 60)
}

pub fn block(left: Int, top: Int, width: Int, height: Int) -> List<Cell> {
  List.filled_by(width * height, i => cell_at(left + i % width, top + i / width))
}

// A chart on which each list of cells is one land.
pub fn sketch(lands: [List<Cell>]) -> Chart {
  chart_on(weather(lands.map(cells => Damage { day: 14_610, cells, fatigue: 0 })), 14_610)
}

// A frame round 4 by 4 cells of paint, which start at column 101 and row 31.
pub fn atoll() -> List<Cell> {
  block(100, 30, 6, 6).filter(cell => not block(101, 31, 4, 4).has(cell))
}

// A programme in which an act opens on each of these days.
pub fn acts_on(days: [Day]) -> List<Act> { days.map(day => Act { day, feat: :spotless }) }
