// A frame in which the ship can be zoomed. On a phone it starts close up, and turns to each act.
import extra/zoomable { Zoom, Zoomable }
import ../rules/calendar { Day }
import ../rules/feats { Feat }
import ../screen

// At this scale the picture is just as tall as a phone's frame.
const close_up = 2.3

// The frame draws whatever it's given, so this has to stop at the picture's edge.
fn aimed_at(subject: (F64, F64), scale: F64) -> Zoom {
  frame_height = if screen.is_narrow { close_up } else { 1.0 }
  (side, top) = (0.5 / scale, min(0.5, 0.5 * frame_height / scale))
  Zoom(scale: scale, x: subject.0.clamp(side, 1.0 - side), y: subject.1.clamp(top, 1.0 - top))
}

// `subject` is how far across and down the picture the act is, each from 0 to 1. `crosshairs` is
// the same for the spot that the keyboard is pointing at, and `yourope` for the middle of her rust,
// while the conquests are shown.
pub view Camera(
  act: Feat,
  day: Day,
  subject: (F64, F64),
  is_moving: Bool,
  crosshairs: (F64, F64)?,
  shows_conquests: Bool,
  yourope: (F64, F64)?,
  children: view(),
) {
  var zoom = Zoom()

  // When the switch turned the picture to Yourope. She has it until the act changes, or moves on.
  var detour: (Feat, Day)? = none
  live is_on_detour =
    @detour is some((during, since)) and during == act and (since == day or not is_moving)
  live target = if @is_on_detour and yourope is some(spot) { spot } else { subject }

  task turn_to_yourope {
    run while shows_conquests

    if yourope is some(spot) {
      @detour = (act, day)
      if screen.is_narrow { @zoom = aimed_at(spot, min(@zoom.scale, close_up)) }
    }
  }

  // Coming back to the same act later shows the act.
  task end_the_detour {
    restart on @is_on_detour

    if not @is_on_detour { @detour = none }
  }

  task fit_screen {
    restart on screen.is_narrow

    @zoom = aimed_at(@target, if screen.is_narrow { close_up } else { 1.0 })
  }

  task follow_the_act {
    run while screen.is_narrow
    restart on act

    // Waiting keeps the picture still while someone drags through many acts.
    await sleep(300ms)
    @zoom = aimed_at(@target, min(@zoom.scale, close_up))
  }

  // This can't wait, since the date never rests during play. It keeps the scale that the visitor
  // chose, and the picture is theirs to move until the date changes.
  task keep_up_with_the_act {
    run while screen.is_narrow and is_moving
    restart on day

    @zoom = aimed_at(@target, @zoom.scale)
  }

  task follow_the_keys {
    restart on crosshairs

    if crosshairs is some(spot) { @zoom = aimed_at(spot, @zoom.scale) }
  }

  <Zoomable label="The ship" most={5.0} fills={screen.is_narrow} zoom={edit @zoom}>
    children()
  </Zoomable>
}
