// What is drawn over the map: place names, scratches, and the ring of lights round the current act.
import ../rules/boxes { Tie }
import ../rules/coast { Point, centre_of }
import ../rules/labels { Label }
import ../rules/logbook { name_of }
import ../rules/occupations { Occupation, first_line, letter_width }
import ../rules/places { ring_radius }
import ../rules/plating { Cell }

pub view Ties(labels: [Label]) {
  for label in labels {
    Tie { from, to } = label.tie else continue
    <g class="tie" data-name={label.name}>
      <line class="tie-edge" x1={from.x} y1={from.y} x2={to.x} y2={to.y}/>
      <line class="tie-thread" x1={from.x} y1={from.y} x2={to.x} y2={to.y}/>
    </g>
  }
}

pub view PlaceNames(labels: [Label]) {
  for label in labels {
    if label.kind is :cape {
      <circle class="pin" cx={label.pin.x} cy={label.pin.y} r="5"/>
    }
    <text
      class="place-name {label.kind.name}-name"
      x={label.box.centre.x}
      y={label.box.centre.y + label.size / 3}
      font-size={label.size}
      textLength={label.box.width - 8}
      lengthAdjust="spacingAndGlyphs"
    >
      {label.name}
    </text>
  }
}

pub view OccupiedNames(occupations: [Occupation]) {
  for occupation in occupations {
    (at, name) = (occupation.box.centre, name_of(occupation.victim))
    <text class="occupied-name" font-size="22">
      <FittedLine words={first_line} x={at.x} y={at.y - 4}/>

      // The space has a place of its own, or it would push the first line off centre.
      <tspan x={at.x}>" "</tspan>
      <FittedLine words={name} x={at.x} y={at.y + 17}/>
    </text>
  }
}

view FittedLine(words: Str, x: Int, y: Int) {
  <tspan x={x} y={y} textLength={words.size * letter_width} lengthAdjust="spacingAndGlyphs">
    {words}
  </tspan>
}

pub view RingOfLights(cell: Cell) {
  at = centre_of(cell)

  <g class="ring" transform="translate({at.x} {at.y})">
    <circle class="glow" r={ring_radius + 22}/>
    <circle class="rim" r={ring_radius}/>
    <circle class="hoop" r={ring_radius}/>
    <circle class="bulbs" r={ring_radius} pathLength="16"/>
  </g>
}

// Each foot is a jag of bright steel, edged in ink so that it shows on any shade.
pub view Scratches(cells: [Cell]) {
  if cells.is_empty() { return }

  jags = cells.map(cell => jag_at(centre_of(cell))).join("")

  <g class="scratch">
    <path class="burr" stroke="#24140e" stroke-width="15" d={jags}/>
    <path class="bare-steel" stroke="#ffffff" stroke-width="4.5" d={jags}/>
  </g>
}

fn jag_at(at: Point) -> Text {
  "M{at.x - 4} {at.y - 5}L{at.x + 1} {at.y - 3}L{at.x - 1} {at.y + 2}L{at.x + 4} {at.y + 4}"
}

// X marks the spot. Damage that missed the hull has no spot to mark.
pub view SceneOfIncident(cells: [Cell]) {
  at = centre_of(cells.get(cells.size / 2) else return)
  cross = "M-11-11L11 11M11-11L-11 11"

  <g class="scene" transform="translate({at.x} {at.y})">
    <path class="backing" d={cross}/>
    <path class="chalk" d={cross}/>
  </g>
}

pub view Reticle(cell: Cell) {
  at = centre_of(cell)
  hairs = "M-40 0h24M40 0h-24M0-40v24M0 40v-24"

  <g class="reticle" transform="translate({at.x} {at.y})">
    <path class="backing" d={hairs}/>
    <path class="chalk" d={hairs}/>
  </g>
}
