import ./plating { Cell }

const at_sea = Scene {
  act: :debut(0),
  day: 200,
  is_narrow: true,
  shows_conquests: false,
  yourope_has_rust: true,
  crosshairs: none,
}

const in_dock = Scene { ..at_sea, act: :deluge, day: 4100 }

fn director_after(scenes: [Scene]) -> Director {
  var director = Director()
  for scene in scenes { _ = director.watch(scene) }
  director
}

test "when all want the picture at once, the keys come first, then Yourope, then the painters" {
  (crosshairs, shows_conquests, subject) = each<(Cell?, Bool, Subject)>(
    (500, true, :crosshairs(500)),
    (none, true, :yourope),
    (none, false, :act),
  )
  var director = director_after([in_dock])
  expect director.watch(Scene { ..in_dock, day: 4101, crosshairs, shows_conquests })?.subject
    == subject
}

test "crosshairs that haven't moved give way to the painters" {
  steered = Scene { ..in_dock, crosshairs: 500 }
  var director = director_after([in_dock, steered])
  expect director.watch(Scene { ..steered, day: 4101 }) == Shot { subject: :act, scale: :as_chosen }
}

test "Yourope keeps the picture as the date moves, and loses it for good to the next act" {
  shown = Scene { ..at_sea, shows_conquests: true }
  (later, next) = (Scene { ..shown, day: 201 }, Scene { ..shown, act: :debut(1), day: 400 })
  expect director_after([at_sea, shown, later]).settle(later).subject == :yourope
  expect director_after([at_sea, shown, next]).settle(next).subject == :act
  expect director_after([at_sea, shown, next, shown]).settle(shown).subject == :act
}

test "a wide screen is turned by the keys, and not by the switch or the painters" {
  wide = Scene { ..in_dock, is_narrow: false }
  var director = director_after([wide])
  expect director.watch(Scene { ..wide, day: 4101 }) is none
  expect director.watch(Scene { ..wide, shows_conquests: true }) is none
  expect director.watch(Scene { ..wide, crosshairs: 500 })
    == Shot { subject: :crosshairs(500), scale: :as_chosen }
}
