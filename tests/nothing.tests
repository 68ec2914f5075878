// Moves by nothing: a wheel of 0 notches, a pan of no pixels, a zoom by 1 and a turn by 0.

import panzoom { Invalid, View, Viewport, point }
import ./samples { empty_window, mid_flight, photo, viewer, window }

const origin = View { center: point(1000.0, 1000.0) }
const target = View { center: point(3000.0, 2000.0) }

test "a flight flies on through moves by nothing" {
  var viewport = mid_flight(viewer(origin), target)
  viewport.wheel(point(100.0, 100.0), 0.0)
  viewport.pan_by(point(0.0, 0.0))
  viewport.zoom_by(1.0)
  viewport.rotate_by(0.0)
  expect viewport.is_flying()
  viewport.advance(500ms)
  expect viewport.view == target and not viewport.is_flying()
}

test "a finger that's past a limit keeps its grip through a pan of no pixels" {
  var viewport = viewer(View { center: point(400.0, 1500.0) })
  viewport.pointer_down(1, point(100.0, 300.0))
  viewport.pointer_move(1, point(400.0, 300.0))
  viewport.pan_by(point(0.0, 0.0))
  viewport.pointer_move(1, point(200.0, 300.0))
  expect viewport.view.center == point(400.0, 1500.0)
}

test "a fit goes on waiting through moves by nothing" {
  var viewport = Viewport(photo, empty_window)
  zero = each(0.0, -0.0)
  viewport.wheel(point(100.0, 100.0), zero)
  viewport.pan_by(point(zero, zero))
  viewport.zoom_by(1.0)
  viewport.rotate_by(zero)
  viewport.resize(window)
  expect viewport.view.scale == 0.2
}

test "a move by nothing is still refused at a bad position" {
  var viewport = mid_flight(viewer(origin), target)
  bad = point(F64.nan(), 0.0)
  expect viewport.wheel(bad, 0.0) fails Invalid.position
  expect viewport.zoom_by(1.0, bad) fails Invalid.position
  expect viewport.rotate_by(0.0, bad) fails Invalid.position
}

test "a real move ends a flight, even if it's blocked or too small to see" {
  var viewport = mid_flight(viewer(origin), target)
  match each(0..3) {
    0 => viewport.rotate_by(1.0)
    1 => viewport.pan_by(point(0.0, 1e-20))
    else => viewport.wheel(point(100.0, 100.0), 1e-20)
  }

  expect not viewport.is_flying()
}
