import widgets/tooltips
import ./rules/headlines { causes, headline_for }
import ./state
import ./views/billing { Banner, Billing }
import ./views/gazetteer { Gazetteer }
import ./views/invoice { Invoice }
import ./views/lettering { TypeCase }
import ./views/scraping { Patter, ScrapeControls }
import ./views/stage { Stage }
import ./views/timeline { Dateline, Timeline, Transport }

view Page() {
  <main class="light" on.keydown.escape={state.stop_aiming()}>
    <TypeCase/>
    <article id="poster" class="poster">
      <Banner/>
      <Billing headline={headline_for(state.poster.headliner)} causes={causes(state.poster)}/>
      <Stage/>
      <div class="ringside">
        <Timeline/>
        <Transport/>
        <Dateline/>
        <ScrapeControls/>
        <Patter/>
      </div>
    </article>
    if state.bill is some(bill) { <Invoice bill={bill}/> }
    <Gazetteer/>
    <tooltips.Tooltips/>
  </main>
}
