import widgets/tooltips
import ./rules/headlines { causes, headline_for }
import ./state
import ./views/billing { Banner, Billing }
import ./views/lettering { TypeCase }
import ./views/stage { Stage }
import ./views/timeline { Dateline, Timeline, Transport }

view Page() {
  <main class="light">
    <TypeCase/>
    <article class="poster">
      <Banner/>
      <Billing headline={headline_for(state.poster.headliner)} causes={causes(state.poster)}/>
      <Stage/>
      <div class="ringside">
        <Timeline/>
        <Transport/>
        <Dateline/>
      </div>
    </article>
    <tooltips.Tooltips/>
  </main>
}
