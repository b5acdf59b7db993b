// A frame in which the ship can be zoomed. On a phone it starts close up. rules/camerawork.stet
// says when it turns by itself, and to what.
import extra/zoomable { Zoom, Zoomable }
import ../rules/camerawork { Director, Scene, Shot, Subject }
import ../rules/docks { columns_painted }
import ../rules/logbook { visitor_land }
import ../rules/places { capital_of, centre_of_attention }
import ../rules/plating { Cell, amidships }
import ../rules/voyage { Poster }
import ../screen
import ../state
import ./picture { as_fractions, position_of }
import ./scenery { painters_at }

// At this scale the picture is just as tall as a phone's frame.
const close_up = 2.3

// `crosshairs` is the spot that the keyboard is pointing at.
pub view Camera(crosshairs: Cell?, children: view()) {
  var zoom = Zoom()
  var director = Director()
  live scene = Scene {
    act: state.poster.headliner,
    day: state.day,
    is_narrow: screen.is_narrow,
    shows_conquests: state.shows_conquests,
    yourope_has_rust: state.poster.chart.area(visitor_land) > 0,
    crosshairs,
  }

  fn turn(shot: Shot) {
    scale = match shot.scale {
      :to_suit_the_screen => if screen.is_narrow { close_up } else { 1.0 }
      :close_up_at_most => min(@zoom.scale, close_up)
      :as_chosen => @zoom.scale
    }

    @zoom = aimed_at(as_fractions(locate(shot.subject, state.poster)), scale)
  }

  task watch_the_scene {
    restart on @scene

    if @director.watch(@scene) is some(shot) { turn(shot) }
  }

  task settle_on_the_act {
    run while screen.is_narrow
    restart on @scene.act

    // Waiting keeps the picture still while someone drags through many acts.
    await sleep(300ms)
    turn(@director.settle(@scene))
  }

  <Zoomable label="The ship" most={5.0} fills={screen.is_narrow} zoom={edit @zoom}>
    children()
  </Zoomable>
}

// Where the subject is, in the poster's units.
fn locate(subject: Subject, poster: Poster) -> (F64, F64) {
  match subject {
    :crosshairs(cell) => position_of(cell)
    :yourope => position_of(
      capital_of(poster.chart, visitor_land) else panic("she's the subject only while she has rust")
    )
    :act if poster.headliner is :deluge and columns_painted(poster.chart.day) is some(columns) =>
      painters_at(columns)
    :act => position_of(centre_of_attention(poster) else amidships)
  }
}

// The frame draws whatever it's given, so this has to stop at the picture's edge.
fn aimed_at(spot: (F64, F64), scale: F64) -> Zoom {
  frame_height = if screen.is_narrow { close_up } else { 1.0 }
  (side, top) = (0.5 / scale, min(0.5, 0.5 * frame_height / scale))
  Zoom(scale: scale, x: spot.0.clamp(side, 1.0 - side), y: spot.1.clamp(top, 1.0 - top))
}
