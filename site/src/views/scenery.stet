// Everything round the hull that doesn't rust.
import ../rules/calendar { Day }
import ../rules/coast { centre_of, units_a_cell }
import ../rules/places { Limelight, ring_radius }
import ../rules/plating { bottom_edge, top_edge }

fn deck_at(x: Int) -> F64 { top_edge(F64(x) / F64(units_a_cell)) * F64(units_a_cell) }
fn bottom_at(x: Int) -> F64 { bottom_edge(F64(x) / F64(units_a_cell)) * F64(units_a_cell) }

const stanchions = List.filled_by(60, i => 15 + i * 40)

const railing = "M{stanchions.map(x => "{x} {(deck_at(x) - 24.0).to_fixed(1)}").join("L")}"
  + stanchions.map(x => "M{x} {deck_at(x).to_fixed(1)}v-24").join("")

pub view Upperworks() {
  <g class="inked">
    <Bunting from={(15.0, -40.0)} to={(470.0, -200.0)}/>
    <Bunting from={(470.0, -200.0)} to={(1050.0, -150.0)}/>
    <Bunting from={(1370.0, -140.0)} to={(1890.0, -200.0)}/>
    <Bunting from={(1890.0, -200.0)} to={(2375.0, -70.0)}/>
    <path class="line" d="M15 40V-46M2375 10V-76M1370-90v-56"/>
    <Mast x={470}/>
    <Mast x={1890}/>
    <Bridge/>
    <path class="line" d={railing}/>
    <path class="red" d="M84 320V690H40Q-6 690-6 600V460Q-6 400 60 390V310z"/>
    <path class="navy" d="M70 672H330v18H70zM100 520h80v30h-80z"/>
    <path
      class="gold"
      d="M122 535C84 440 104 410 122 410S156 450 122 535C160 630 140 660 122 660S88 620 122 535z"
    />
    <circle class="gold" cx="122" cy="535" r="17"/>
  </g>
}

view Bridge() {
  <path class="red" d="M1065-20L1048-178H1170L1187-20z"/>
  <path class="navy" d="M1048-178H1170l3 28H1051z"/>
  <path class="gold" d="M1116-130l10 28h30l-24 18l9 29l-25-17l-25 17l9-29l-24-18h30z"/>
  <path class="gold" d="M975-20v-46q0-30 36-30v36q-12 0-12 12v28z"/>
  <path class="white" d="M1240-20v-68H1420l12 68zM930 30v-54H1450v54zM850 100V26H1500v74z"/>
  <path class="red" d="M1228-98H1436v12H1228zM916-30H1466v10H916zM836 20H1516v10H836z"/>
  for i in 0..5 {
    <rect class="navy" x={1258 + i * 32} y="-72" width="20" height="24"/>
  }
  for i in 0..11 { <circle class="navy" cx={960 + i * 46} cy="0" r="7"/> }
}

view Mast(x: Int) {
  <g transform="translate({x} 0)">
    <path class="line" d="M0-170L-230-60V-8M0-170L230-60V0"/>
    <path class="gold" d="M-10 40L-232-64l-4 9L-10 52zM10 40L232-64l4 9L10 52z"/>
    <path class="gold" d="M-12 90L-6-212H6L12 90zM-44-160h88v9h-88z"/>
    <path
      class="crate"
      d="M-280 90V-8h100V90zM-180 90V22h76V90zM186 90V0h88V90zM-280-8l100 98M-180-8l-100 98M186 0l88 90M274 0l-88 90"
    />
  </g>
}

view Bunting(from: (F64, F64), to: (F64, F64)) {
  knots = List.filled_by(13, i => {
    along = F64(i) / 12.0
    sag = 150.0 * along * (1.0 - along)
    (from.0 + (to.0 - from.0) * along, from.1 + (to.1 - from.1) * along + sag)
  })

  for i in 0..12 {
    (a, b) = (knots[i], knots[i + 1])
    <path
      class="flag flag-{i % 3}"
      d="M{a.0} {a.1}L{b.0} {b.1}L{(a.0 + b.0) / 2.0} {(a.1 + b.1) / 2.0 + 40.0}z"
    />
  }
}

// The rows in front of the ship stay below her keel, so as to hide no rust.
pub table WaveRow | level: Int | direction: Int {
  back            | 640        | 1
  middle          | 724        | -1
  front           | 756        | 1
}

const crests = "M-480 800V0{"c30 0 40-34 84-34c-16 12-4 34 36 34".repeat(28)}V800z"

// These are stage waves, cranked along by the date.
pub view Wave(row: WaveRow, day: Day) {
  <path
    class="inked {row.name}-wave"
    d={crests}
    transform="translate({row.direction * (day / 4 % 120)} {row.level})"
  />
}

const plank_length = 216

// The forward end of the painters' plank. It follows the edge of the new paint, except at the ends
// of the ship, where it would hang out of the picture.
fn plank_end(columns_painted: Int) -> (Int, F64) {
  x = (columns_painted * units_a_cell).clamp(130, 2340)
  (x, max(deck_at(x) + 190.0, 0.65 * bottom_at(x)))
}

// The middle of the two men and their brush.
pub fn painters_at(columns_painted: Int) -> (F64, F64) {
  (x, plank) = plank_end(columns_painted)
  (F64(x) - 90.0, plank - 65.0)
}

pub view DryDock(columns_painted: Int, light: Limelight) {
  (x, plank) = plank_end(columns_painted)
  deck = deck_at(x)

  // The painters fade while they're in front of somebody else's act.
  is_in_the_way =
    light is :ring(cell) and x - plank_length - ring_radius < centre_of(cell).x < x + ring_radius

  <g class="inked dry-dock">
    for i in 0..12 { <path class="crate" d="M{290 + i * 156} 690h70l12 56h-94z"/> }
    <path class="navy" d="M-200 744H2600v80H-200z"/>
    <g transform="translate({x} {plank})" opacity={if is_in_the_way { 0.3 } else { 1.0 }}>
      <path class="rope" d="M-200 0V{deck - plank - 24.0}M-16 0V{deck - plank - 24.0}"/>
      <path class="crate" d="M-{plank_length} 0H0v14H-{plank_length}z"/>
      <Painter x={-160}/>
      <Painter x={-74}/>
      <path class="white" d="M-64-86l40-24l6 11l-40 26zM-146-78h22v22h-22z"/>
      <path class="gold brush" d="M-26-108l14-8l-4-10l18-10l16 30l-18 10l-7-10l-14 8z"/>
    </g>
  </g>
}

view Painter(x: Int) {
  <g class="painter" transform="translate({x} 0)">
    <path class="white" d="M-20 0v-76q0-18 20-18t20 18V0H4v-36h-8V0z"/>
    <circle class="crate" cy="-108" r="15"/>
    <path class="red" d="M-16-113q2-18 18-16t14 10l12 6z"/>
  </g>
}
