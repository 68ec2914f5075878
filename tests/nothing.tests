// Moves by nothing: a wheel of 0 notches, a pan of no pixels, a zoom by 1 and a turn by 0.

import panzoom { Rect, View, Viewport, point }
import ./samples { screen }

const photo = Rect { x: 0.0, y: 0.0, width: 4000.0, height: 3000.0 }
const target = View { center: point(3000.0, 2000.0) }

fn halfway() -> Viewport {
  var viewport = Viewport(photo, screen.extent())
  viewport.set_view(View { center: point(1000.0, 1000.0) })
  _ = viewport.fly_to(target, 1s)
  viewport.advance(500ms)
  viewport
}

test "a flight flies on through moves by nothing" {
  var viewport = halfway()
  viewport.wheel(point(100.0, 100.0), 0.0)
  viewport.pan_by(point(0.0, 0.0))
  viewport.zoom_by(1.0)
  viewport.rotate_by(0.0)
  expect viewport.is_flying()
  viewport.advance(500ms)
  expect viewport.view == target and not viewport.is_flying()
}

test "a finger that's past a limit keeps its grip through a pan of no pixels" {
  var viewport = Viewport(photo, screen.extent())
  viewport.set_view(View { center: point(400.0, 1500.0) })
  viewport.pointer_down(1, point(100.0, 300.0))
  viewport.pointer_move(1, point(400.0, 300.0))
  viewport.pan_by(point(0.0, 0.0))
  viewport.pointer_move(1, point(200.0, 300.0))
  expect viewport.view.center == point(400.0, 1500.0)
}
