import ./calendar { day_of, last_day }
import ./coast { Point }
import ./docks { dock_days }
import ./labels { labels }
import ./logbook { Scrape, visitor_land }
import ./places { limelight, ring_radius }
import ./plating { cell_at, cell_count }
import ./sketches { scattered_cell }
import ./voyage { Voyage }

test "four of the usurper's five victims have room for a label" {
  logged = Voyage()
  voyage = logged.with_scrape(Scrape { day: 598, cell: cell_at(46, 13) })
  poster = voyage.poster_on(day_of(1984, 4, 10))
  placed = occupations(poster, poster.bill(logged) else panic("there's no bill"), labels(poster))
  expect placed.map(label => name_of(label.victim))
    == ["Ladelaide", "Bargentina", "Tugoslavia", "Buoyhemia"]
}

fn square(cell: Cell, side: Int) -> Rectangle {
  Rectangle { centre: centre_of(cell), width: side, height: side }
}

test "a label is on its own victim's ground, and hides no coast, ring, scratch or name" {
  set_time_limit(120s)
  logged = Voyage()
  var seen = 0
  for trial in 0..12 {
    cell = scattered_cell(trial, (13, 14))
    voyage = logged.with_scrape(Scrape { day: trial * 100, cell })
    for day in [3000, dock_days[1] - 1, dock_days[1] + 30, 10_000, 11_057, 13_000, last_day] {
      (poster, before) = (voyage.poster_on(day), logged.poster_on(day).chart)
      names = labels(poster)
      placed = occupations(poster, poster.bill(logged) else panic("there's no bill"), names)
      for i, label in placed {
        under = List
          .filled_by(cell_count, foot => Cell(foot))
          .filter(foot => label.box.overlaps(square(foot, 10)))
        expect under.all(foot => poster.chart.land_at(foot) == visitor_land)
        expect Set.of(under.filter_map(foot => before.land_at(foot))).keys() == [label.victim]

        var others = names.map(name => name.box) + placed[..i].map(other => other.box)
        others.append(poster.chart.scratches().map(foot => square(foot, 20)))
        if limelight(poster) is :ring(middle) { others.push(square(middle, 2 * ring_radius + 40)) }
        expect not others.any(other => other.overlaps(label.box))
        seen += 1
      }
    }
  }

  expect seen > 100
}

test "a label keeps off the line that ties a name to its land" {
  logged = Voyage()
  poster = logged.with_scrape(Scrape { day: 8166, cell: cell_at(187, 32) }).poster_on(10_790)
  (bill, names) = (poster.bill(logged) else panic("there's no bill"), labels(poster))
  untied = names.map(name => Label { ..name, tie: none })
  expect occupations(poster, bill, untied).any(label => is_on_a_line(label, names))
  expect not occupations(poster, bill, names).any(label => is_on_a_line(label, names))
}

fn is_on_a_line(label: Occupation, names: [Label]) -> Bool {
  names.filter_map(name => name.tie).any(tie => List.filled_by(51, step => step).any(step => {
    x = tie.from.x + (tie.to.x - tie.from.x) * step / 50
    y = tie.from.y + (tie.to.y - tie.from.y) * step / 50
    label.box.overlaps(Rectangle { centre: Point { x, y }, width: 4, height: 4 })
  }))
}
