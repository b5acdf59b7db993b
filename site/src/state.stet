// What the page knows, and the only ways to change it.
import router
import ./rules/calendar { Day, day_of, last_day }
import ./rules/links { read_day, read_scrape, write_scrape }
import ./rules/logbook { Scrape }
import ./rules/plating { Cell }
import ./rules/playback { play_on }
import ./rules/voyage { Voyage }

// The page opens on its best act, unless its address has a date or a scrape to show.
const opening_day = day_of(1984, 4, 10)

live unscraped = Voyage()
live scrape = read_scrape(router.query("scrape") else "")
pub live voyage = if @scrape is some(scrape) { @unscraped.with_scrape(scrape) } else { @unscraped }

live linked_day: Day = read_day(router.query("on") else "") else (@scrape?.day else opening_day)
live links_conquests = @scrape is not none and router.query("conquests") == "1"

pub var day: Day = @linked_day
pub var is_playing = false
pub var is_aiming = false
pub var shows_conquests = @links_conquests

pub live poster = @voyage.poster_on(@day)
pub live bill = @poster.bill(@unscraped)

// The bill whose seizures are drawn on the hull.
pub live conquests = if @shows_conquests { @bill } else { none }

pub fn go_to(chosen: Day) {
  @is_playing = false
  @day = chosen
}

pub fn play_or_pause() {
  if @day == last_day { @day = 0 }
  @is_playing = not @is_playing
}

pub fn start_aiming() {
  @is_playing = false
  @is_aiming = true
}

pub fn stop_aiming() { @is_aiming = false }

pub fn make_scrape(cell: Cell) {
  @is_playing = false
  @is_aiming = false
  router.replace("?scrape={write_scrape(Scrape { day: @day, cell })}")
}

pub fn take_back_scrape() {
  @shows_conquests = false
  router.replace("/")
}

pub fn show_conquests(is_on: Bool) { @shows_conquests = is_on }

// Following a link, or going Back from one, changes the address without loading the page. Making
// or taking back a scrape replaces the address, and leaves the date alone.
task follow_the_history {
  restart on router.url

  if router.arrival is :pushed | :back_forward { open_the_address() }

  // Back may also lead to the very same address, or to a page that the browser has kept as it was.
  loop {
    await Window.wait_for(["popstate", "pageshow"])
    open_the_address()
  }
}

fn open_the_address() {
  go_to(@linked_day)
  @is_aiming = false
  @shows_conquests = @links_conquests
}

task play {
  run while @is_playing

  var exact_day = F64(@day)
  var last_frame = await Window.next_frame()
  while @day < last_day {
    now = await Window.next_frame()

    // A hidden tab gets no frames, and shouldn't miss the show.
    seconds = min(now - last_frame, 250.0) / 1000.0
    last_frame = now
    exact_day = play_on(@voyage.acts, exact_day, seconds)
    @day = exact_day.to_int_clamped(0, last_day)
  }

  @is_playing = false
}
