import ./rules/calendar { date_text, last_day }
import ./rules/headlines { causes, headline_for }
import ./state
import ./views/billing { Banner, Billing }
import ./views/lettering { TypeCase }
import ./views/stage { Stage }

view Page() {
  <main class="light">
    <TypeCase/>
    <article class="poster">
      <Banner/>
      <Billing headline={headline_for(state.poster.headliner)} causes={causes(state.poster)}/>
      <Stage/>
      <input
        type="range"
        aria-label="Date"
        min="0"
        max={last_day}
        value={state.day}
        on.input={state.go_to(value)}
      />
      <p class="date">{date_text(state.day)}</p>
    </article>
  </main>
}
