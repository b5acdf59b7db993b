// A frame in which the ship can be zoomed. On a phone it starts close up, and turns to each act.
import extra/zoomable { Zoom, Zoomable }
import ../screen

const close_up = 2.3

// The frame draws whatever it's given, so this has to stop at the picture's edge.
fn aimed_at(subject: F64, scale: F64) -> Zoom {
  margin = 0.5 / scale
  Zoom(scale: scale, x: subject.clamp(margin, 1.0 - margin))
}

// `subject` is how far across the picture the act is, from 0 to 1.
pub view Camera(act_number: Int, subject: F64, children: view()) {
  var zoom = Zoom()

  task fit_screen {
    restart on screen.is_narrow

    @zoom = aimed_at(subject, if screen.is_narrow { close_up } else { 1.0 })
  }

  task follow_the_act {
    run while screen.is_narrow
    restart on act_number

    // Waiting keeps the picture still while someone drags through many acts.
    await sleep(300ms)
    @zoom = aimed_at(subject, min(@zoom.scale, close_up))
  }

  <Zoomable label="The ship" most={5.0} fills={screen.is_narrow} zoom={edit @zoom}>
    children()
  </Zoomable>
}
