// The ground that Yourope has seized, hatched in a manner of its own for each victim.
import ../rules/chart { Chart }
import ../rules/coast { Outline, path_of, seized_territories }
import ../rules/damages { Bill }
import ../rules/logbook { Shade, dye_of, shade_of }

// Each is a tile two feet square, whose lines cross all four of its feet. They're thin, so that the
// ground stays gold.
table Strokes | width: F64 | path: Str {
  rising      | 3.0        | "M-5 10L10-5M0 25L25 0"
  falling     | 3.0        | "M0-5L25 20M-5 10L10 25"
  crossed     | 1.7        | "M-5 10L10-5M0 25L25 0M0-5L25 20M-5 10L10 25"
}

// Victims whose ground touches would have touched as lands, and such lands differ in shade.
table strokes_for(shade: Shade) -> Strokes {
  :ginger => :rising
  :brick  => :falling
  else    => :crossed
}

// `shore` is Yourope's own outline, which keeps the hatching off the coast's ink.
pub view Hatching(chart: Chart, bill: Bill, shore: [Outline]) {
  live outlines = seized_territories(chart, bill)

  <clipPath id="yourope-shape"><path clip-rule="evenodd" d={path_of(shore)}/></clipPath>
  <g clip-path="url(#yourope-shape)" fill-rule="evenodd" stroke-width="2">
    for victim in bill.seizures.map(seizure => seizure.victim).sorted() {
      strokes = strokes_for(shade_of(victim))
      <pattern id="hatch-{victim}" width="20" height="20" patternUnits="userSpaceOnUse">
        <path d={strokes.path} stroke={dye_of(victim).colour} stroke-width={strokes.width}/>
      </pattern>
      <path
        class="seized"
        data-victim={victim}
        fill="url(#hatch-{victim})"
        stroke={dye_of(victim).colour}
        d={path_of(@outlines.filter(outline => outline.land == victim))}
      />
    }
  </g>
}
