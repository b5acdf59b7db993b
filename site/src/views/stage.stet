// The ship in its ring.
import ../rules/docks { columns_painted }
import ../rules/labels { labels }
import ../rules/places { limelight }
import ../state
import ./annotations { PlaceNames, RingOfLights }
import ./scenery { DryDock, Upperworks, Wave }
import ./world { World }

pub view Stage() {
  live light = limelight(state.poster)

  <svg class="ship" viewBox="-90 -222 2580 1000" role="img" aria-label="The hull">
    if columns_painted(state.day) is none { <Wave row={:back} day={state.day}/> }
    <Upperworks/>
    <World
      chart={state.poster.chart}
      starring={if @light is :outline(land) { land } else { none }}
    />
    if columns_painted(state.day) is some(columns) {
      <DryDock columns_painted={columns}/>
    } else {
      <Wave row={:middle} day={state.day}/>
      <Wave row={:front} day={state.day}/>
    }
    if @light is :ring(cell) { <RingOfLights cell={cell}/> }
    <PlaceNames labels={labels(state.poster)}/>
  </svg>
}
