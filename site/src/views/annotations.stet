// What is drawn over the map: place names, and the ring of lights round the current act.
import ../rules/coast { centre_of }
import ../rules/labels { Label, ring_radius }
import ../rules/plating { Cell }

pub view PlaceNames(labels: [Label]) {
  for label in labels {
    if label.kind is :cape {
      <circle class="pin" cx={label.pin.x} cy={label.pin.y} r="5"/>
    }
    <text
      class="place-name {label.kind.name}-name"
      x={label.box.centre.x}
      y={label.box.centre.y + label.size / 3}
      font-size={label.size}
      textLength={label.box.width - 8}
      lengthAdjust="spacingAndGlyphs"
    >
      {label.name}
    </text>
  }
}

pub view RingOfLights(cell: Cell) {
  at = centre_of(cell)

  <g class="ring" transform="translate({at.x} {at.y})">
    <circle class="glow" r={ring_radius + 22}/>
    <circle class="rim" r={ring_radius}/>
    <circle class="hoop" r={ring_radius}/>
    <circle class="bulbs" r={ring_radius} pathLength="16"/>
  </g>
}

// X marks the spot. Damage that missed the hull has no spot to mark.
pub view SceneOfIncident(cells: [Cell]) {
  at = centre_of(cells.get(cells.size / 2) else return)
  cross = "M-11-11L11 11M11-11L-11 11"

  <g class="scene" transform="translate({at.x} {at.y})">
    <path class="backing" d={cross}/>
    <path class="chalk" d={cross}/>
  </g>
}

pub view Reticle(cell: Cell) {
  at = centre_of(cell)
  hairs = "M-40 0h24M40 0h-24M0-40v24M0 40v-24"

  <g class="reticle" transform="translate({at.x} {at.y})">
    <path class="backing" d={hairs}/>
    <path class="chalk" d={hairs}/>
  </g>
}
