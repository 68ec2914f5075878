// Moves by the wheel, `pan_by`, `zoom_by` and `rotate_by`.

import math { pi }
import panzoom { Invalid, Limits, Rect, View, Viewport, point }
import random
import ./samples {
  angle, between, empty_window, is_near, magnitude, mid_flight, open_world, photo, point_in, screen,
  viewer, window,
}

test "four notches double the scale, and four back halve it" {
  var viewport = open_world()
  viewport.wheel(point(600.0, 300.0), 4.0)
  expect viewport.view == View { center: point(100.0, 0.0), scale: 2.0 }
  viewport.wheel(point(600.0, 300.0), -4.0)
  expect viewport.view == View { center: point(0.0, 0.0), scale: 1.0 }
}

test "a wheel that's turned against a limit doesn't slide the view" {
  var viewport = open_world(Limits { max_scale: 2.0 })
  for notches in [9.0, 1.0, 1e24] {
    viewport.wheel(point(600.0, 300.0), notches)
    expect viewport.view == View { center: point(100.0, 0.0), scale: 2.0 }
  }

  viewport.wheel(point(400.0, 300.0), -1e24)
  expect viewport.view == View { center: point(100.0, 0.0), scale: 1.0 / 64.0 }
}

test "a pan follows the screen's axes at any rotation" {
  var viewport = open_world()
  viewport.rotate_by(pi / 3.0)
  viewport.zoom_by(2.0)
  expect viewport.view == View { center: point(0.0, 0.0), scale: 2.0, rotation: pi / 3.0 }
  viewport.pan_by(point(30.0, -10.0))
  expect is_near(viewport.to_screen(point(0.0, 0.0)), point(430.0, 290.0))
}

test "turns add up, and zooms multiply" {
  var viewport = open_world()
  for _ in 0..2 {
    viewport.rotate_by(0.25)
    viewport.zoom_by(3.0)
  }

  expect viewport.view == View { center: point(0.0, 0.0), scale: 9.0, rotation: 0.5 }
}

test "the point under the pointer stays there" (seed: u32) {
  var rng = random.new(seed), viewport = open_world()
  for _ in 0..20 {
    at = point_in(edit rng, screen)
    world = viewport.to_world(at)
    viewport.wheel(at, between(edit rng, -9.0, 9.0))
    viewport.zoom_by(magnitude(edit rng, 0.1, 10.0), at)
    viewport.rotate_by(angle(edit rng), at)
    expect is_near(viewport.to_screen(world), at)
  }
}

// The proofs leave out content that's centered along one axis, and scales beyond 1e-4 to 1e3.
test "a wheel holds its point along a panorama, whatever the world's unit" (seed: u32) {
  var rng = random.new(seed)
  unit = magnitude(edit rng, 1e-9, 1e9)
  panorama = Rect { x: 0.0, y: 0.0, width: 40_000.0 * unit, height: 1000.0 * unit }
  limits = Limits { min_scale: 0.01 / unit, max_scale: 100.0 / unit }
  var viewport = Viewport(panorama, screen.extent(), limits)
  for _ in 0..20 {
    at = point_in(edit rng, screen)
    world = viewport.to_world(at)
    viewport.wheel(at, between(edit rng, 0.0, 4.0))
    expect viewport.to_screen(world).x.is_near(at.x, 1e-6)
  }
}

test "a bad number is refused" {
  var viewport = open_world()
  expect viewport.wheel(point(F64.nan(), 0.0), 1.0) fails Invalid.position
  expect viewport.wheel(point(0.0, 0.0), F64.nan()) fails Invalid.zoom
  expect viewport.zoom_by(each(0.0, -1.0, F64.infinity())) fails Invalid.zoom
  expect viewport.rotate_by(F64.infinity()) fails Invalid.angle
  expect viewport.pan_by(point(0.0, F64.nan())) fails Invalid.position
}

// Moves by nothing: a wheel of 0 notches, a pan of no pixels, a zoom by 1 and a turn by 0

const origin = View { center: point(1000.0, 1000.0) }
const target = View { center: point(3000.0, 2000.0) }

test "a flight flies on through moves by nothing" {
  var viewport = mid_flight(viewer(origin), target)
  viewport.wheel(point(100.0, 100.0), 0.0)
  viewport.pan_by(point(0.0, 0.0))
  viewport.zoom_by(1.0)
  viewport.rotate_by(0.0)
  expect viewport.is_flying()
  viewport.advance(500ms)
  expect viewport.view == target and not viewport.is_flying()
}

test "a finger that's past a limit keeps its grip through a pan of no pixels" {
  var viewport = viewer(View { center: point(400.0, 1500.0) })
  viewport.pointer_down(1, point(100.0, 300.0))
  viewport.pointer_move(1, point(400.0, 300.0))
  viewport.pan_by(point(0.0, 0.0))
  viewport.pointer_move(1, point(200.0, 300.0))
  expect viewport.view.center == point(400.0, 1500.0)
}

test "a fit goes on waiting through moves by nothing" {
  var viewport = Viewport(photo, empty_window)
  zero = each(0.0, -0.0)
  viewport.wheel(point(100.0, 100.0), zero)
  viewport.pan_by(point(zero, zero))
  viewport.zoom_by(1.0)
  viewport.rotate_by(zero)
  viewport.resize(window)
  expect viewport.view.scale == 0.2
}

test "a move by nothing is still refused at a bad position" {
  var viewport = mid_flight(viewer(origin), target)
  bad = point(F64.nan(), 0.0)
  expect viewport.wheel(bad, 0.0) fails Invalid.position
  expect viewport.zoom_by(1.0, bad) fails Invalid.position
  expect viewport.rotate_by(0.0, bad) fails Invalid.position
}

test "a real move ends a flight, even if it's blocked or too small to see" {
  var viewport = mid_flight(viewer(origin), target)
  match each(0..3) {
    0 => viewport.rotate_by(1.0)
    1 => viewport.pan_by(point(0.0, 1e-20))
    else => viewport.wheel(point(100.0, 100.0), 1e-20)
  }

  expect not viewport.is_flying()
}
