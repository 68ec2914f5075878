// Viewports that are made or fitted before their window or their content has a size.

import panzoom { Extent, Invalid, Limits, Rect, RotationLimit, View, Viewport, point }
import random
import ./hands { circle_to, put_down, two_fingers }
import ./samples {
  angle, between, empty_window, face, free_rotation, magnitude, photo, photo_middle, point_in,
  screen_middle, shows, window,
}

const unloaded = Rect { x: 0.0, y: 0.0, width: 0.0, height: 0.0 }

test "a viewport that's made in an empty window fits its content once, when it gets a size" {
  var viewport = Viewport(photo, empty_window)
  viewport.resize(Extent { ..window, height: 0.0 })
  viewport.resize(window)
  expect viewport.view == View { center: point(2000.0, 1500.0), scale: 0.2 }
  viewport.resize(Extent { width: 400.0, height: 300.0 })
  expect viewport.view.scale == 0.2
}

test "the first view is of the content that there is by then" {
  var viewport = Viewport(photo, empty_window)
  viewport.set_content(Rect { ..photo, width: 8000.0, height: 6000.0 })
  viewport.resize(window)
  expect viewport.view == View { center: point(4000.0, 3000.0), scale: 0.1 }
}

test "a fit in an empty window is made again, unless the view is set first" {
  var viewport = Viewport(photo, empty_window)
  viewport.fit(face, padding: 150.0)
  var moved = copy viewport
  viewport.resize(window)
  expect viewport.view == View { center: point(3200.0, 750.0), scale: 1.0 }

  saved = View { center: point(1000.0, 1000.0), scale: 2.0 }
  moved.set_view(saved)
  moved.resize(window)
  expect moved.view == saved
}

test "limits that were dropped before layout tilt neither an early fit nor a late one" {
  var early = Viewport(photo, empty_window, Limits { rotation: :between(0.5, 1.0) })
  early.set_limits(free_rotation)
  var late = copy early
  early.fit(face)
  early.resize(window)
  late.resize(window)
  late.fit(face)
  expect early.view == late.view and late.view.rotation == 0.0
}

fn any_rect(edit rng: random.Rng) -> Rect {
  corner = point_in(edit rng, photo)
  (width, height) = (magnitude(edit rng, 10.0, 1e4), magnitude(edit rng, 10.0, 1e4))
  Rect { x: corner.x, y: corner.y, width, height }
}

fn any_window(edit rng: random.Rng) -> Extent {
  Extent { width: between(edit rng, 1.0, 2e3), height: between(edit rng, 1.0, 2e3) }
}

fn any_empty_window(edit rng: random.Rng) -> Extent {
  [empty_window, Extent { ..window, width: 0.0 }, Extent { ..window, height: 0.0 }][rng.below(3)]
}

// These vary both ends of the scale, and may rule out an upright view.
fn any_fitting_limits(edit rng: random.Rng) -> Limits {
  Limits {
    min_scale: magnitude(edit rng, 0.001, 1.0),
    max_scale: magnitude(edit rng, 1.0, 100.0),
    rotation: [RotationLimit.locked, :free, :between(0.2, 1.0)][rng.below(3)],
  }
}

// Makes some calls that leave the window empty, and don't ask for the view to move.
fn wait(edit viewport: Viewport, edit rng: random.Rng) {
  for _ in 0..rng.below(6) {
    match rng.below(11) {
      0 => viewport.resize(any_empty_window(edit rng))
      1 => viewport.set_content(any_rect(edit rng))
      2 => viewport.set_limits(any_fitting_limits(edit rng))
      3 => viewport.pointer_move(1, point(5.0, 5.0))
      4 => viewport.pointer_up(1)
      5 => viewport.release_pointers()
      6 => viewport.advance(1s)
      7 => viewport.stop()
      8 => { expect viewport.fit(face, padding: -1.0) fails Invalid.area }
      9 => {
        expect viewport.fly_to(viewport.view, -1s) fails Invalid.time
      }
      else => {
        expect viewport.pointer_down(1, point(F64.nan(), 0.0)) fails Invalid.position
      }
    }
  }
}

test "the first view is the same whether the viewport or its window's size comes first" (
  seed: u32,
) {
  var rng = random.new(seed)
  var early = Viewport(any_rect(edit rng), any_empty_window(edit rng), any_fitting_limits(edit rng))
  wait(edit early, edit rng)
  early.resize(any_window(edit rng))
  expect early.view == Viewport(early.content, early.window, early.limits).view
}

test "the latest fit is the same whether it or the window's size comes first" (seed: u32) {
  var rng = random.new(seed)
  var early = Viewport(any_rect(edit rng), each(empty_window, window), any_fitting_limits(edit rng))
  for _ in 0..5 {
    early.resize(any_empty_window(edit rng))
    if rng.below(2) == 0 { early.fit(any_rect(edit rng)) } else { early.rotate_by(angle(edit rng)) }
    (area, padding) = (any_rect(edit rng), between(edit rng, 0.0, 100.0))
    early.fit(area, padding)
    wait(edit early, edit rng)

    var late = Viewport(early.content, any_window(edit rng), early.limits)
    late.set_view(early.view)
    late.fit(area, padding)
    early.resize(late.window)
    expect early.view == late.view

    // It isn't made a third time, even if the window is minimized and restored.
    for size in [any_window(edit rng), empty_window, any_window(edit rng)] {
      early.resize(size)
      expect early.view.scale == late.view.scale
    }
  }
}

test "a touch, a flight or a move cancels a waiting fit, even if a limit blocks it" {
  var viewport = Viewport(photo, empty_window)
  if each(false, true) { viewport.fit(face) }
  match each(0..7) {
    0 => viewport.pointer_down(1, point(0.0, 0.0))
    1 => { expect viewport.fly_to(View { center: face.center() }) }
    2 => viewport.wheel(point(0.0, 0.0), -1.0)
    3 => viewport.pan_by(point(1.0, 0.0))
    4 => viewport.zoom_by(2.0)
    5 => viewport.rotate_by(1.0)
    else => viewport.zoom_in()
  }

  scale = viewport.view.scale
  viewport.resize(window)
  expect viewport.view.scale == scale
}

test "a finger that was down before a fit only cancels it by moving" {
  var viewport = Viewport(photo, empty_window)
  viewport.pointer_down(1, point(0.0, 0.0))
  viewport.fit(face)
  var dragged = copy viewport
  viewport.pointer_move(1, point(0.0, 0.0))
  viewport.resize(window)
  viewport.pointer_move(1, point(20.0, 0.0))
  expect viewport.view == View { center: point(3190.0, 750.0), scale: 2.0 }

  dragged.pointer_move(1, point(20.0, 0.0))
  dragged.resize(window)
  expect dragged.view.scale == 1.0 / 64.0
}

test "a fit that comes between a flick and its lift goes on waiting" {
  var viewport = Viewport(photo, empty_window)
  viewport.pointer_down(1, point(0.0, 0.0), 0ms)
  viewport.pointer_move(1, point(10.0, 0.0), 50ms)
  before = viewport.view
  viewport.fit(Rect { x: 1160.0, y: 1350.0, width: 400.0, height: 300.0 })
  viewport.pointer_up(1, 50ms)
  expect viewport.view == before and not viewport.is_flying()
  viewport.resize(window)
  expect viewport.view == View { ..before, scale: 2.0 }
}

const whole_photo = View { center: point(2000.0, 1500.0), scale: 0.2 }

test "a photo that loads late is shown whole, once, even if people tap as they wait" {
  var viewport = Viewport(unloaded, each(window, empty_window), free_rotation)
  if each(false, true) { viewport.resize(window) }
  if each(false, true) {
    viewport.pointer_down(1, point(100.0, 100.0), 0ms)
    viewport.pointer_move(1, point(200.0, 100.0), 50ms)
    viewport.pointer_up(1, 50ms)
    viewport.wheel(point(100.0, 100.0), -1.0)
  }

  viewport.set_content(photo)
  if viewport.window == empty_window { viewport.resize(window) }
  expect viewport.view == whole_photo
  viewport.set_content(Rect { ..photo, width: 8000.0, height: 6000.0 })
  expect viewport.view == whole_photo
}

test "a fit waits for the content, unless the view is set first" {
  var fitted = Viewport(unloaded, window, free_rotation), moved = copy fitted
  fitted.fit(face)
  fitted.set_content(photo)
  expect fitted.view == View { center: point(3200.0, 750.0), scale: 2.0 }

  moved.set_view(View { center: point(0.0, 0.0) })
  moved.set_content(photo)
  expect moved.view == View { center: point(400.0, 300.0) }
}

// Fingers and the wheel. Each finger keeps to a line, so they don't twist.
fn fidget(edit viewport: Viewport, edit rng: random.Rng) {
  for step in 0..rng.below(10) {
    id = 2 + rng.below(2)
    at = point(400.0 * F64(id) + between(edit rng, 0.0, 300.0), 100.0)
    match rng.below(4) {
      0 => viewport.pointer_down(id, at, step * 10ms)
      1 => viewport.pointer_move(id, at, step * 10ms)
      2 => viewport.pointer_up(id, step * 10ms)
      else => viewport.wheel(at, between(edit rng, -9.0, 9.0))
    }
  }
}

test "a first view or a fit is the same in whatever order the content and the window come" (
  seed: u32,
) {
  var rng = random.new(seed)
  size = if rng.below(2) == 0 { any_window(edit rng) } else { any_empty_window(edit rng) }
  var early = Viewport(unloaded, size, any_fitting_limits(edit rng))
  area: Rect? = if rng.below(2) == 0 { any_rect(edit rng) } else { none }
  if area is some(rect) { early.fit(rect, 20.0) }
  while early.window.is_empty() or early.content.extent() == empty_window {
    if early.content.extent() == empty_window { fidget(edit early, edit rng) }
    match rng.below(8) {
      0 => early.set_content(any_rect(edit rng))
      1 => early.set_content(Rect { ..any_rect(edit rng), height: 0.0 })
      2..=3 => early.set_content(Rect { ..any_rect(edit rng), width: 0.0, height: 0.0 })
      4..=5 => early.resize(any_window(edit rng))
      else => early.resize(any_empty_window(edit rng))
    }
  }

  var late = Viewport(early.content, early.window, early.limits)
  if area is some(rect) { late.fit(rect, 20.0) }
  expect early.view == late.view

  // It isn't made again, even if the content goes away and comes back.
  for content in [any_rect(edit rng), unloaded, any_rect(edit rng)] {
    early.set_content(content)
    expect early.view.scale == late.view.scale
  }
}

test "while the content is 0 by 0, a flight or a call that moves the view still cancels a fit" {
  var viewport = Viewport(unloaded, window)
  if each(false, true) { viewport.fit(face) }
  match each(0..5) {
    0 => { expect viewport.fly_to(View { center: face.center() }) }
    1 => viewport.pan_by(point(1.0, 0.0))
    2 => viewport.zoom_by(2.0)
    3 => viewport.rotate_by(1.0)
    else => viewport.zoom_out()
  }

  scale = viewport.view.scale
  viewport.set_content(photo)
  expect viewport.view == View { center: point(400.0, 300.0) / scale, scale }
}

test "a finger that's down when the content loads drags on from the fitted view" {
  var viewport = Viewport(unloaded, window, free_rotation)
  viewport.fit(face)
  viewport.pointer_down(1, screen_middle)
  viewport.set_content(photo)
  expect shows(viewport, point(3200.0, 750.0), 2.0)
  viewport.pointer_move(1, point(420.0, 300.0))
  expect shows(viewport, point(3190.0, 750.0), 2.0)
}

test "a twist before the content loads tilts a waiting fit, but not a first view" {
  var viewport = Viewport(unloaded, window, free_rotation)
  is_fitted = each(true, false)
  if is_fitted { viewport.fit(face) }
  put_down(edit viewport, two_fingers)
  for degrees in 1..=90 { circle_to(edit viewport, two_fingers, F64(degrees)) }
  for id in 0..2 { viewport.pointer_up(id) }
  viewport.set_content(photo)
  if is_fitted {
    expect shows(viewport, point(3200.0, 750.0), 1.5, 90.0)
  } else {
    expect shows(viewport, photo_middle, 0.2)
  }
}

test "a first view keeps to limits that came as it waited, and a line counts as content" {
  var limited = Viewport(unloaded, window, free_rotation), flat = copy limited
  limited.set_limits(Limits { ..free_rotation, min_scale: 0.5 })
  limited.set_content(photo)
  expect shows(limited, photo_middle, 0.5)
  flat.set_content(Rect { ..photo, height: 0.0 })
  expect shows(flat, point(2000.0, 0.0), 0.2)
}
