// The controls for the date.
import icons { Icon }
import ../rules/calendar { Day, date_text, day_of, last_day, launch_year, years }
import ../rules/docks { dock_days }
import ../rules/plating { steel_area }
import ../rules/stepping { can_step_back, can_step_forward, step_back, step_forward }
import ../state

pub view Timeline() {
  <div class="timeline">
    <input
      type="range"
      aria-label="Date"
      aria-valuetext={date_text(state.day)}
      min="0"
      max={last_day}
      value={state.day}
      on.input={state.go_to(value)}
      on.keydown={nudge(event)}
    />
    <div class="scale" aria-hidden="true">
      for year in launch_year..=launch_year + years by 5 {
        <span class="year" style.left="{percent(day_of(year, 1, 1))}%">{year}</span>
      }
      for day in dock_days {
        <span class="notice" style.left="{percent(day)}%">"Dry dock"</span>
      }
      if state.voyage.scrape is some(scrape) {
        <span class="notice yours" style.left="{percent(scrape.day)}%">"Your scrape"</span>
      }
    </div>
  </div>
}

fn percent(day: Day) -> F64 { 100.0 * F64(day) / F64(last_day) }

// Rust does nothing visible in a day, so an arrow key moves by thirty unless Shift is held.
fn nudge(event: KeyEvent) {
  direction = match event.key {
    "ArrowLeft" | "ArrowDown" => -1
    "ArrowRight" | "ArrowUp" => 1
    else => return
  }

  if event.alt or event.meta { return }
  event.prevent_default()
  days = if event.shift { 1 } else { 30 }
  state.go_to((state.day + direction * days).clamp(0, last_day))
}

pub view Transport() {
  <div class="transport">
    <Step label="Back to the launch" disabled={state.day == 0} on.click={state.go_to(0)}>
      <Icon name={icons.skip_back}/>
    </Step>
    <Step
      label="Previous act"
      disabled={not can_step_back(state.voyage, state.day)}
      on.click={if step_back(state.voyage, state.day) is some(day) { state.go_to(day) }}
    >
      <Icon name={icons.chevron_left}/>
    </Step>
    <button class="play" on.click={state.play_or_pause()}>
      if state.is_playing {
        <Icon name={icons.pause}/>"Pause"
      } else {
        <Icon name={icons.play}/>"Play"
      }
    </button>
    <Step
      label="Next act"
      disabled={not can_step_forward(state.day)}
      on.click={if step_forward(state.voyage, state.day) is some(day) { state.go_to(day) }}
    >
      <Icon name={icons.chevron_right}/>
    </Step>
  </div>
}

view Step(label: Str, children: view(), ...button) {
  <button class="icon" aria-label={label} data-tip={label} ...>children()</button>
}

pub view Dateline() {
  live rusted = state.poster.chart.rusted_area()

  <p class="dateline">
    <strong class="date">{date_text(state.day)}</strong>
    <span class="tally">"Rust: {@rusted.with_commas()} of {steel_area.with_commas()} sq ft"</span>
  </p>
}
