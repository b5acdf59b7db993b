// The hull as a map, on which paint is the sea and rust is the land.
import ../rules/chart { Chart }
import ../rules/coast { coastlines, drowned_coastlines, path_of, territories, units_a_cell }
import ../rules/damages { Bill }
import ../rules/docks { columns_painted, newest_coat }
import ../rules/grain { scatter }
import ../rules/hull { Land }
import ../rules/logbook { shade_of, visitor_land }
import ../rules/plating { bottom_edge, bow, columns, stern, top_edge }
import ./hatching { Hatching }

const hull_outline = outline_of_hull()

// The seams between the plates serve as meridians and parallels.
const seams = List.filled_by(15, i => "M{150 + i * 150} 0q{(i - 7) * 12} 350 0 700").join("")
  + List.filled_by(5, i => "M0 {110 + i * 120}q1200 {120 - i * 40} 2400 0").join("")

fn outline_of_hull() -> Text {
  stations = List.filled_by(477, i => stern + (bow - stern) * F64(i) / 476.0)
  top = stations.map(x => position(x, top_edge(x)))
  bottom = stations.reversed().map(x => position(x, bottom_edge(x)))
  "M{(top + bottom).join("L")}Z"
}

fn position(column: F64, row: F64) -> Text {
  "{(column * F64(units_a_cell)).to_fixed(0)} {(row * F64(units_a_cell)).to_fixed(1)}"
}

// The `starring` land is outlined in light, and the `conquests` are hatched.
pub view World(chart: Chart, starring: Land?, conquests: Bill?) {
  <defs>
    <clipPath id="hull-shape"><path d={hull_outline}/></clipPath>
    <Pitting/>
  </defs>

  // The outline goes behind the hull, or it would hide a speck at the very edge.
  <path class="hull-edge" d={hull_outline}/>
  <g clip-path="url(#hull-shape)">
    <Paint chart={chart}/>
    <Lands chart={chart} starring={starring} conquests={conquests}/>
    <path class="seams" d={seams}/>
    <path class="rivets" d={seams} transform="translate(8 8)"/>
  </g>
}

view Paint(chart: Chart) {
  coat = newest_coat(chart.day)
  painted = columns_painted(chart.day) else columns

  if painted < columns { <rect class="coat-{coat - 1}" width="2400" height="700"/> }
  <rect class="newest coat-{coat}" width={painted * units_a_cell} height="700"/>
  <path class="drowned" d={path_of(drowned_coastlines(chart))}/>

  // Its length is fixed, so that it covers the same cells in whatever font the visitor has.
  <text class="ship-name" x="2130" y="150" textLength="224" transform="rotate(-5 2130 150)">
    "ADEQUATE"
  </text>
  <g class="load-line">
    <circle cx="1200" cy="520" r="24"/>
    <path d="M1160 520h80"/>
  </g>
}

view Lands(chart: Chart, starring: Land?, conquests: Bill?) {
  live coast = path_of(coastlines(chart))
  live outlines = territories(chart)

  <path class="shallows" d={@coast} stroke-width="46"/>
  <path class="shallows" d={@coast} stroke-width="20"/>
  <path class="coast" d={@coast}/>
  for land in chart.lands().sorted() {
    <path
      class="land"
      fill={shade_of(land).colour}
      data-land={land}
      d={path_of(@outlines.filter(outline => outline.land == land))}
    />
  }
  <path fill="url(#pitting)" d={@coast}/>
  if conquests is some(bill) {
    <Hatching
      chart={chart}
      bill={bill}
      shore={@outlines.filter(outline => outline.land == visitor_land)}
    />
  }
  <path class="starring" d={path_of(@outlines.filter(outline => outline.land == starring))}/>
}

view Pitting() {
  <pattern id="pitting" width="210" height="190" patternUnits="userSpaceOnUse">
    for i in 0..150 {
      <circle
        class={if i % 3 == 0 { "flake" } else { "pit" }}
        cx={4 + scatter(i, 1) % 202}
        cy={4 + scatter(i, 2) % 182}
        r={1.0 + F64(scatter(i, 3) * scatter(i, 4)) / 280_000.0}
      />
    }
  </pattern>
}
