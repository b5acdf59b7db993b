// Whether the poster has to fit a phone. The style sheets use the same width.

const narrow = "(max-width: 700px)"

pub var is_narrow = Window.matches_media(narrow)

task watch_width {
  loop {
    await Window.wait_for(["resize"])
    @is_narrow = Window.matches_media(narrow)
  }
}
