// The top of the poster: the show's name, the headline, and the log in very small type.
import ../rules/calendar { date_text }
import ../rules/headlines { Headline, LogEntry }
import ./lettering { Lettering }

const title = "The Greatest Rust on Earth"

pub view Banner() {
  <header class="banner">
    <p>"The M.V. Adequate, of Goole"</p>
    <h1>
      <span class="sr-only">{title}</span>
      <svg viewBox="-620 0 1240 76" aria-hidden="true">
        <Lettering text={title} ink={:gold} top={10.0} height={54.0} width={1200.0}/>
      </svg>
    </h1>
    <p>"Positively forty years only"</p>
  </header>
}

pub view Billing(headline: Headline, causes: [LogEntry]) {
  <h2 class="headline">
    <span class="sr-only">"{headline.news} {headline.flourish}"</span>
    <svg viewBox="-1200 0 2400 232" aria-hidden="true">
      <Lettering
        text={headline.news}
        ink={:red}
        top={10.0}
        height={122.0}
        width={2230.0}
        sag={50.0}
      />
      <Lettering
        text="* {headline.flourish} *"
        ink={:navy}
        top={160.0}
        height={54.0}
        width={1440.0}
        sag={14.0}
      />
    </svg>
  </h2>
  <ul class="causes" aria-label="From the ship's log">
    for i, entry in causes key i {
      <li>"Ship's log, {date_text(entry.day)}: " <q>{entry.wording}</q></li>
    }
  </ul>
}
