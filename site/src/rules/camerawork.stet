// When the camera turns by itself, and to what. Between turns, the picture is the visitor's to
// move.
//
// The latest turn stands. Within a turn, the first of these that applies is the subject:
// 1. The keyboard's crosshairs, if they've just moved.
// 2. Yourope, from when the switch is turned on until the act changes or the painters move.
// 3. The act, which in a drowning is the painters.
import ./calendar { Day }
import ./feats { Feat }
import ./plating { Cell }

// All that the camera responds to. `act` is whatever has the headline.
pub data Scene {
  act: Feat,
  day: Day,
  is_narrow: Bool,
  shows_conquests: Bool,
  yourope_has_rust: Bool,
  crosshairs: Cell?,
}

pub type Subject = crosshairs(cell: Cell) | yourope | act
pub type Scale = to_suit_the_screen | close_up_at_most | as_chosen
pub data Shot { subject: Subject, scale: Scale }

pub type Director { last_scene: Scene? = none, favours_yourope: Bool = false }

pub fn Director.new() -> Director { Director {} }

// The turn that's due at once, now that the scene has changed. Only a new screen or the keys turn
// a wide screen's picture.
pub fn Director.watch(edit self, scene: Scene) -> Shot? {
  last = replace(edit @last_scene, scene)
  is_new_screen = scene.is_narrow != last?.is_narrow
  is_new_act = scene.act != last?.act
  painters_have_moved = scene.act is :deluge and (is_new_act or scene.day != last?.day)
  is_yourope_called_for =
    scene.shows_conquests and last?.shows_conquests != true and scene.yourope_has_rust
  steered_to = if scene.crosshairs != last?.crosshairs { scene.crosshairs } else { none }

  if is_new_act or painters_have_moved { @favours_yourope = false }
  if is_yourope_called_for { @favours_yourope = true }

  subject = if steered_to is some(cell) { Subject.crosshairs(cell) } else { @star_of(scene) }
  if is_new_screen { return Shot { subject, scale: :to_suit_the_screen } }
  if scene.is_narrow and is_yourope_called_for { return Shot { subject, scale: :close_up_at_most } }

  // The painters can't wait for the date to rest, since in Play it never does.
  if steered_to is not none or (scene.is_narrow and painters_have_moved) {
    return Shot { subject, scale: :as_chosen }
  }

  none
}

// The turn that a narrow screen makes once a new act has had the headline for a moment.
pub fn Director.settle(self, scene: Scene) -> Shot {
  Shot { subject: @star_of(scene), scale: :close_up_at_most }
}

fn Director.star_of(self, scene: Scene) -> Subject {
  if @favours_yourope and scene.shows_conquests and scene.yourope_has_rust {
    :yourope
  } else {
    :act
  }
}
