// Twists during which something else changes the viewport.

import panzoom { Extent, Limits, Rect, RotationLimit, View, Viewport, point }
import ./samples { screen, turned_around }

const photo = Rect { x: 0.0, y: 0.0, width: 4000.0, height: 3000.0 }
const middle = point(400.0, 300.0)
const two_fingers = [point(300.0, 300.0), point(500.0, 300.0)]

fn held(rotation: RotationLimit = :free) -> Viewport {
  var viewport = Viewport(photo, screen.extent(), Limits { rotation })
  viewport.set_view(View { center: photo.center() })
  for id, at in two_fingers { viewport.pointer_down(id, at) }
  viewport
}

fn circle_to(edit viewport: Viewport, degrees: Int) {
  for id, at in two_fingers {
    viewport.pointer_move(id, turned_around(at, middle, F64(degrees).to_radians()))
  }
}

fn is_turned_by(viewport: Viewport, degrees: F64) -> Bool {
  viewport.view.rotation.to_degrees().is_near(degrees, 1e-9)
}

// The fingers circle on to some degrees, and then something changes that isn't the rotation.
fn busy_frame(edit viewport: Viewport, degrees: Int, kind: Int) {
  circle_to(edit viewport, degrees)
  match kind {
    0 => viewport.set_view(viewport.view)
    1 => viewport.set_content(Rect { ..viewport.content, width: viewport.content.width + 1.0 })
    2 => viewport.resize(Extent { ..viewport.window, width: viewport.window.width + 1.0 })
    else => viewport.pan_by(point(1.0, 0.0))
  }
}

test "a slow twist adds up and comes undone, though something changes on every frame" {
  var viewport = held()
  kind = each(0..4)
  for degrees in 1..=4 { busy_frame(edit viewport, degrees, kind) }
  expect viewport.view.rotation == 0.0
  for degrees in 5..=20 { busy_frame(edit viewport, degrees, kind) }
  expect is_turned_by(viewport, 18.0)

  var undone = copy viewport
  for degrees in reverse 4..20 { busy_frame(edit undone, degrees, kind) }
  expect undone.view.rotation == 0.0
  for degrees in 21..=90 { busy_frame(edit viewport, degrees, kind) }
  expect is_turned_by(viewport, 90.0)
}

test "a twist starts afresh when a call turns the view" {
  var viewport = held()
  for degrees in 1..=20 { circle_to(edit viewport, degrees) }
  viewport.rotate_by(F64(10).to_radians())
  rotation = viewport.view.rotation
  for degrees in 21..=24 { circle_to(edit viewport, degrees) }
  expect viewport.view.rotation == rotation and is_turned_by(viewport, 28.0)
}

test "a twist starts afresh when the rotation's limits change" {
  var viewport = held(:locked)
  for degrees in 1..=40 { circle_to(edit viewport, degrees) }
  viewport.set_limits(Limits { rotation: :free })
  for degrees in 41..=44 { circle_to(edit viewport, degrees) }
  expect viewport.view.rotation == 0.0
}
