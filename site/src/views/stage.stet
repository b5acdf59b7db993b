// The ship in its ring.
import ../rules/docks { columns_painted }
import ../state
import ./scenery { DryDock, Upperworks, Waves }
import ./world { World }

pub view Stage() {
  <svg class="ship" viewBox="-90 -222 2580 1000" role="img" aria-label="The hull">
    <Upperworks/>
    <World chart={state.poster.chart}/>
    if columns_painted(state.day) is some(columns) {
      <DryDock columns_painted={columns}/>
    } else {
      <Waves day={state.day}/>
    }
  </svg>
}
