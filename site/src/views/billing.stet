// The top of the poster: the show's name, the headline, and the log in very small type.
import ../rules/calendar { date_text }
import ../rules/headlines { Headline, LogEntry }
import ../screen
import ./lettering { Lettering }

const title = "The Greatest Rust on Earth"

pub view Banner() {
  <header class="banner">
    <p>"The M.V. Adequate, of Goole"</p>
    <h1>
      <span class="sr-only">{title}</span>
      <svg viewBox="-620 0 1240 76" aria-hidden="true">
        <Lettering text={title} ink={:gold} top={10.0} height={54.0} width={1200.0}/>
      </svg>
    </h1>
    <p>"Positively forty years only"</p>
  </header>
}

pub view Billing(headline: Headline, causes: [LogEntry]) {
  <h2 class="headline">
    <span class="sr-only">"{headline.news} {headline.flourish}"</span>
    if screen.is_narrow { <Stacked headline={headline}/> } else { <Arched headline={headline}/> }
  </h2>
  <ul class="causes" aria-label="From the ship's log">
    for i, entry in causes key i {
      <li>"Ship's log, {date_text(entry.day)}: " <q>{entry.wording}</q></li>
    }
  </ul>
}

view Arched(headline: Headline) {
  <svg viewBox="-1200 0 2400 232" aria-hidden="true">
    <Lettering text={headline.news} ink={:red} top={10.0} height={122.0} width={2230.0} sag={50.0}/>
    <Lettering
      text="* {headline.flourish} *"
      ink={:navy}
      top={160.0}
      height={54.0}
      width={1440.0}
      sag={14.0}
    />
  </svg>
}

view Stacked(headline: Headline) {
  (first, second) = break_in_two(headline.news)

  <svg viewBox="-500 0 1000 370" aria-hidden="true">
    <Lettering text={first} ink={:red} top={10.0} height={112.0} width={930.0} sag={20.0}/>
    <Lettering text={second} ink={:red} top={146.0} height={112.0} width={930.0} sag={20.0}/>
    <Lettering
      text={headline.flourish}
      ink={:navy}
      top={286.0}
      height={52.0}
      width={930.0}
      sag={20.0}
    />
  </svg>
}

// Breaks at the space that's nearest the middle.
fn break_in_two(text: Str) -> (Text, Text) {
  words = text.split(' ').list()
  breaks = List.filled_by(words.size, i => (words[..i].join(" "), words[i..].join(" ")))
  breaks.min_by(((first, second)) => max(first.size, second.size))
    else panic("there's always a word")
}

expect break_in_two("Two hemispheres will now touch,") == ("Two hemispheres", "will now touch,")
