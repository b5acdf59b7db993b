// The controls for the visitor's scrape, and the line that tells them what to do next.
import icons { Icon }
import ../rules/calendar { date_text, last_day }
import ../rules/enquiries { fortunes }
import ../rules/logbook { name_of, visitor_land }
import ../rules/voyage { Poster }
import ../state

pub view ScrapeControls() {
  <div class="scrape-controls">
    if state.voyage.scrape is not none {
      <label class="conquests">
        <input
          type="checkbox"
          role="switch"
          checked={state.shows_conquests}
          on.change={state.show_conquests(checked)}
        />
        <span>"Show my conquests"</span>
      </label>
    }
    <ScrapeButton/>
  </div>
}

view ScrapeButton() {
  <button
    class="scrape"
    class.unused={state.voyage.scrape is none and not state.is_aiming}
    on.click={press()}
  >
    if state.voyage.scrape is not none {
      <Icon name={icons.undo_2}/>"Take back your scrape"
    } else if state.is_aiming {
      <Icon name={icons.x}/>"Think better of it"
    } else {
      <Icon name={icons.key_round}/>"Make your one scrape"
    }
  </button>
}

fn press() {
  if state.voyage.scrape is not none {
    state.take_back_scrape()
  } else if state.is_aiming {
    state.stop_aiming()
  } else {
    state.start_aiming()
    Window.focus("hull-control")
  }
}

pub view Patter() {
  <p class="patter">
    if state.is_aiming {
      "Any spot and any date will do. Empires favour an early start and open water."
    } else if state.poster.scrape is not none {
      {progress(state.poster)}
    } else if state.voyage.scrape is some(scrape) {
      "Your scrape is not until {date_text(scrape.day)}. Nobody suspects a thing."
    } else {
      "Roll up! Drag the ball through forty years, and point at any shore to learn who is to blame."
    }
  </p>
}

fn progress(poster: Poster) -> Text {
  chart = poster.chart
  if chart.area(visitor_land) == 0 and not chart.drowned.has(visitor_land) {
    return "You scraped rust, which founds nothing. Take it back, and try some paint."
  }

  news = "Your scrape, {name_of(visitor_land)}, is {fortunes(chart, visitor_land)}."
  if chart.day < last_day { "{news} Slide forward to see what it becomes." } else { news }
}
