// Windows that are empty for a while, and then come back.

import panzoom { Extent, Invalid, Limits, Rect, View, Viewport, point }
import ./samples { empty_window, face, free_rotation, is_near, shows, viewer, window }

const strip = Rect { x: 0.0, y: 0.0, width: 8000.0, height: 100.0 }

// The window's middle is off the strip, which an empty window doesn't allow.
fn tilted_strip() -> Viewport {
  var viewport = Viewport(strip, window, free_rotation)
  viewport.set_view(View { center: strip.center(), rotation: 0.2 })
  viewport.pan_by(point(0.0, 250.0))
  expect is_near(viewport.view.center, point(3950.3327, -118.4992), 1e-4)
  viewport
}

test "a tilted strip comes back exactly as it was" {
  var viewport = tilted_strip()
  viewport.resize(each(empty_window, Extent { ..empty_window, width: 800.0 }))
  viewport.resize(each(window, Extent { width: 1000.0, height: 700.0 }))
  expect viewport.view == tilted_strip().view
}

test "it comes back after calls that change nothing, as a minimized program still makes" {
  var viewport = tilted_strip()
  viewport.resize(empty_window)
  viewport.release_pointers()
  viewport.advance(16ms)
  viewport.stop()
  viewport.resize(empty_window)
  viewport.set_content(strip)
  viewport.set_limits(viewport.limits)
  viewport.pointer_down(1, point(5.0, 5.0))
  viewport.pointer_up(1)
  viewport.pointer_move(1, point(9.0, 9.0))
  viewport.pan_by(point(0.0, 0.0))
  expect viewport.zoom_by(0.0) fails Invalid.zoom
  viewport.resize(window)
  expect viewport.view == tilted_strip().view
}

test "restoring the window doesn't undo what happened while it was minimized" {
  var viewport = tilted_strip()
  kind = each(0..7)
  if kind == 0 {
    _ = viewport.fly_to(View { center: point(1000.0, 50.0) }, 1s)
  }

  viewport.resize(empty_window)
  match kind {
    0 => viewport.advance(500ms)
    1 => viewport.pan_by(point(100.0, 0.0))
    2 => viewport.wheel(point(0.0, 0.0), 1.0)
    3 => viewport.set_content(Rect { ..strip, x: 9000.0 })
    4 => viewport.set_limits(Limits { min_scale: 2.0 })
    5 => { expect viewport.fly_to(View { center: strip.center() }) }
    else => {
      viewport.pointer_down(1, point(0.0, 0.0))
      viewport.pointer_move(1, point(100.0, 0.0))
    }
  }

  var expected = Viewport(viewport.content, window, viewport.limits)
  expected.set_view(viewport.view)
  viewport.resize(window)
  expect viewport.view == expected.view
}

test "a flight or a glide goes on as if the window had gone straight to its new size" {
  var straight = tilted_strip()
  if each(false, true) {
    _ = straight.fly_to(View { center: point(1000.0, 50.0) }, 1s)
  } else {
    // This heads straight off the strip, so in an empty window it has nowhere to go.
    straight.pan_by(point(0.0, -80.0))
    straight.pointer_down(1, point(0.0, 0.0), 0ms)
    straight.pointer_move(1, point(-F64(0.2).sin(), F64(0.2).cos()) * 20.0, 50ms)
    straight.pointer_up(1, 50ms)
  }

  straight.advance(16ms)
  restored = each(window, Extent { width: 1000.0, height: 700.0 })
  var minimized = copy straight
  minimized.resize(empty_window)
  minimized.resize(restored)
  straight.resize(restored)
  expect straight.is_flying()
  while straight.is_flying() {
    straight.advance(16ms)
    minimized.advance(16ms)
    expect is_near(minimized.view.center, straight.view.center)
  }
}

test "a view whose fit is waiting for content comes back as it was" {
  var viewport = Viewport(Rect { ..strip, width: 0.0, height: 0.0 }, window)
  viewport.wheel(point(0.0, 0.0), -4.0)
  viewport.resize(empty_window)
  viewport.resize(window)
  expect viewport.view.scale == 32.0
  viewport.set_content(strip)
  expect viewport.view.scale == 0.1
}

test "a fit in a minimized window is made when it's restored, and not the next time" {
  var viewport = viewer(limits: free_rotation)
  viewport.resize(empty_window)
  viewport.fit(face)
  viewport.resize(Extent { width: 400.0, height: 300.0 })
  expect shows(viewport, point(3200.0, 750.0), 1.0)
  viewport.resize(empty_window)
  viewport.resize(window)
  expect shows(viewport, point(3200.0, 750.0), 1.0)
}
