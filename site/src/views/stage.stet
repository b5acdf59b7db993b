// The ship in its ring, and what the pointer does there.
import ../rules/calendar { date_text }
import ../rules/docks { columns_painted }
import ../rules/enquiries { but_for_you, fortunes, land_pointed_at }
import ../rules/headlines { founding }
import ../rules/hull { Land }
import ../rules/labels { labels }
import ../rules/logbook { name_of }
import ../rules/occupations { occupations }
import ../rules/places { limelight }
import ../rules/plating { Cell, amidships, column_of, row_of, steel_at }
import ../state
import ./annotations {
  OccupiedNames, PlaceNames, Reticle, RingOfLights, SceneOfIncident, Scratches, Ties,
}
import ./camera { Camera }
import ./picture { cell_under, view_box }
import ./scenery { DryDock, Upperworks, Wave }
import ./world { World }

table arrow_direction(key: Str) -> (Int, Int)? {
  "ArrowLeft"  => (-1, 0)
  "ArrowRight" => (1, 0)
  "ArrowUp"    => (0, -1)
  "ArrowDown"  => (0, 1)
  else         => none
}

pub view Stage() {
  var pointer: Cell? = none

  // Where the keys last put the pointer. The camera follows them, and never the mouse.
  var steered_to: Cell? = none
  live pointed_land = if not state.is_aiming and @pointer is some(cell) {
    land_pointed_at(state.poster.chart, cell)
  } else {
    none
  }

  fn choose(spot: Cell?) {
    @pointer = spot
    if state.is_aiming and spot is some(cell) {
      state.make_scrape(cell)
      @pointer = none
    }
  }

  fn steer(event: KeyEvent) {
    if event.key is "Enter" | " " and state.is_aiming {
      event.prevent_default()
      if @pointer is none { @pointer = amidships } else if not event.repeat { choose(@pointer) }
      @steered_to = @pointer
    }

    (across, down) = arrow_direction(event.key) else return
    event.prevent_default()
    event.stop_propagation()
    from = @pointer else amidships
    feet = if event.shift { 1 } else { 2 }
    @pointer = steel_at(column_of(from) + feet * across, row_of(from) + feet * down) else from
    @steered_to = @pointer
  }

  <div class="stage">
    <Camera crosshairs={@steered_to}>
      <div
        id="hull-control"
        class="hull-control"
        class.aiming={state.is_aiming}
        role="application"
        tabindex="0"
        aria-label="The hull. Use the arrow keys to point."
        on.keydown={steer(event)}
        on.blur={
          @pointer = none
          @steered_to = none
        }
      >
        <svg
          class="ship"
          viewBox={view_box}
          role="presentation"
          on.pointermove={@pointer = cell_under(event)}
          on.click={choose(cell_under(event))}
          on.pointerleave={if not event.touch { @pointer = none }}
        >
          <Ship pointed_land={@pointed_land}/>
          if @pointer is some(cell) { <g class="cursor"><Reticle cell={cell}/></g> }
        </svg>
      </div>
    </Camera>
    <div class="enquiries" role="status">
      if state.is_aiming {
        <Invitation/>
      } else if @pointed_land is some(land) and @pointer is some(cell) {
        <Plaque land={land} cell={cell}/>
      }
    </div>
  </div>
}

view Ship(pointed_land: Land?) {
  live light = limelight(state.poster)
  live starring = if pointed_land is none and @light is :outline(land) {
    land
  } else {
    pointed_land
  }

  live painted = columns_painted(state.day)
  live names = labels(state.poster)
  live occupied = if state.conquests is some(bill) {
    occupations(state.poster, bill, @names)
  } else {
    []
  }

  // The land that's pointed at gives up its name to the plaque, which leaves room for the cross.
  live shown_names = @names.filter(label => label.name != pointed_land.map(name_of))

  if @painted is none { <Wave row={:back} day={state.day}/> }
  <Upperworks/>
  <World chart={state.poster.chart} starring={@starring} conquests={state.conquests}/>
  if @painted is some(columns) {
    <DryDock columns_painted={columns} light={@light}/>
  } else {
    <Wave row={:middle} day={state.day}/>
    <Wave row={:front} day={state.day}/>
  }
  if @light is :ring(cell) { <RingOfLights cell={cell}/> }
  <Ties labels={@shown_names}/>

  // A long scratch runs out past the ring's rim, and one at the hull's edge mustn't be clipped.
  <Scratches cells={state.poster.chart.scratches()}/>

  <OccupiedNames occupations={@occupied}/>

  <PlaceNames labels={@shown_names}/>
  if pointed_land is some(land) {
    <SceneOfIncident cells={state.poster.damage_behind(land).cells}/>
  }
}

view Plaque(land: Land, cell: Cell) {
  entry = founding(state.poster, land)

  <div class="plaque">
    <p><strong>{name_of(land)}</strong>", {fortunes(state.poster.chart, land)}"</p>
    <p class="entry">"Founded {date_text(entry.day)}: " <q>{entry.wording}</q></p>
    if state.bill is some(bill) and but_for_you(state.poster.chart, bill, cell) is some(ground) {
      <p class="but-for-you">"But for you, this would be {ground}."</p>
    }
  </div>
}

view Invitation() {
  <div class="plaque">
    <p><strong>"A volunteer!"</strong>" Pick a spot to scrape on {date_text(state.day)}."</p>
    <p class="entry">
      "Click or tap the hull, or use the arrow keys (finer with Shift) and Enter."
    </p>
  </div>
}
