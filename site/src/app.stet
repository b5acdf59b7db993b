import ./rules/calendar { date_text, last_day }
import ./state
import ./views/world { World }

view Page() {
  <main>
    <svg viewBox="-90 -230 2580 1010" role="img" aria-label="The hull">
      <World chart={state.chart}/>
    </svg>
    <input
      type="range"
      aria-label="Date"
      min="0"
      max={last_day}
      value={state.day}
      on.input={state.go_to(value)}
    />
    <p class="date">{date_text(state.day)}</p>
  </main>
}
