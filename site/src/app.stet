import ./rules/calendar { date_text, last_day }
import ./rules/headlines { causes, headline_for }
import ./state
import ./views/billing { Banner, Billing }
import ./views/lettering { TypeCase }
import ./views/world { World }

view Page() {
  <main class="light">
    <TypeCase/>
    <article class="poster">
      <Banner/>
      <Billing headline={headline_for(state.poster.headliner)} causes={causes(state.poster)}/>
      <svg viewBox="-90 -230 2580 1010" role="img" aria-label="The hull">
        <World chart={state.poster.chart}/>
      </svg>
      <input
        type="range"
        aria-label="Date"
        min="0"
        max={last_day}
        value={state.day}
        on.input={state.go_to(value)}
      />
      <p class="date">{date_text(state.day)}</p>
    </article>
  </main>
}
