// Examples of what starts a glide, where it goes and what ends it.

import math { pi }
import panzoom { Extent, Invalid, Limits, Point, Rect, View, Viewport, point }
import ./samples {
  empty_window, free_rotation, is_near, photo, photo_middle, screen, screen_middle, viewer, window,
}

const start = View { center: photo_middle }

// A finger moves 100 pixels to the left in 100 ms, and has yet to lift.
fn swiped(take viewport: Viewport) -> Viewport {
  viewport.pointer_down(1, screen_middle, 0ms)
  viewport.pointer_move(1, point(350.0, 300.0), 50ms)
  viewport.pointer_move(1, point(300.0, 300.0), 100ms)
  viewport
}

fn flicked(view: View = start, limits: Limits = Limits {}) -> Viewport {
  var viewport = swiped(viewer(view, limits))
  viewport.pointer_up(1, 100ms)
  viewport
}

// A finger goes down in the middle, and after `time` it both moves and lifts.
fn thrown(view: View, to: Point, time: Duration) -> Viewport {
  var viewport = viewer(view, free_rotation)
  viewport.pointer_down(1, screen_middle, 0ms)
  viewport.pointer_move(1, to, time)
  viewport.pointer_up(1, time)
  viewport
}

fn mid_glide() -> Viewport {
  var viewport = flicked()
  viewport.advance(250ms)
  viewport
}

fn is_gliding_to(viewport: Viewport, x: F64, y: F64 = 1500.0) -> Bool {
  viewport.is_flying() and is_near(viewport.resting_view().center, point(x, y))
}

fn is_resting_at(viewport: Viewport, x: F64, y: F64 = 1500.0) -> Bool {
  not viewport.is_flying() and is_near(viewport.view.center, point(x, y))
}

fn expect_rest(edit viewport: Viewport, after: Duration, x: F64, y: F64 = 1500.0) {
  viewport.advance(after - 1ms)
  expect is_gliding_to(viewport, x, y)
  viewport.advance(1ms)
  expect is_resting_at(viewport, x, y)
}

test "a flick glides on and slows to rest, in one frame or in many" {
  var viewport = flicked()
  expect viewport.view.center == point(2100.0, 1500.0) and is_gliding_to(viewport, 2350.0)
  count = each(1, 25)
  for _ in 0..count { viewport.advance(250ms / count) }
  expect is_near(viewport.view.center, point(2287.5, 1500.0))
  expect_rest(edit viewport, 250ms, 2350.0)
}

test "a glide goes by the screen, at any scale and rotation" {
  expect is_gliding_to(flicked(View { ..start, scale: 2.0 }), 2175.0)
  turned = flicked(View { ..start, rotation: pi / 2.0 }, free_rotation)
  expect is_gliding_to(turned, 2000.0, 1150.0)
}

test "a late lift glides less" {
  var viewport = swiped(viewer())
  viewport.pointer_up(1, 150ms)
  expect_rest(edit viewport, 250ms, 2162.5)
}

test "there's no glide after a pause, a lift without a time or a release" {
  var viewport = swiped(viewer())
  match each(0..3) {
    0 => viewport.pointer_up(1, 200ms)
    1 => viewport.pointer_up(1)
    else => viewport.release_pointers()
  }

  viewport.pointer_up(1, 100ms)
  expect is_resting_at(viewport, 2100.0)
}

test "a short flick goes by the time that it took, up to the top speed" {
  var quick = thrown(start, point(360.0, 300.0), 20ms)
  expect_rest(edit quick, 1s, 3040.0)
  expect is_resting_at(thrown(start, point(391.0, 300.0), 20ms), 2009.0)
  var cut = thrown(View { ..start, scale: 4.0 }, point(200.0, 300.0), 20ms)
  expect_rest(edit cut, 2s, 3050.0)
}

test "a glide slides along an edge that it meets at a slant" {
  var viewport = thrown(View { center: point(3500.0, 1500.0) }, point(340.0, 220.0), 100ms)
  viewport.advance(250ms)
  expect is_near(viewport.view.center, point(3600.0, 1730.0))
  expect_rest(edit viewport, 250ms, 3600.0, 1780.0)
}

test "an edge ends a glide early, and one that's already there doesn't start" {
  var viewport = flicked(View { center: point(3400.0, 1500.0) })
  expect_rest(edit viewport, 113ms, 3600.0)
  expect is_resting_at(flicked(View { center: point(3500.0, 1500.0) }), 3600.0)
}

test "movement that a limit blocked doesn't count" {
  var viewport = viewer(View { center: point(400.0, 1500.0) })
  viewport.pointer_down(1, point(100.0, 300.0), 0ms)
  viewport.pointer_move(1, point(400.0, 300.0), 100ms)
  viewport.pointer_move(1, point(300.0, 300.0), 200ms)
  viewport.pointer_up(1, 200ms)
  expect is_resting_at(viewport, 400.0)
}

test "the last finger of a pinch only flicks once it's known to have been alone for the span" {
  var viewport = viewer()
  viewport.pointer_down(1, point(300.0, 300.0), each(0ms, none))
  viewport.pointer_down(2, point(500.0, 300.0), 0ms)
  first_lift: Duration? = each(100ms, none)
  last_lift = each(120ms, 300ms)
  viewport.pointer_up(1, first_lift)
  viewport.pointer_move(2, screen_middle, last_lift)
  viewport.pointer_up(2, last_lift)
  if first_lift is not none and last_lift == 300ms {
    expect is_gliding_to(viewport, 2350.0)
  } else {
    expect is_resting_at(viewport, 2100.0)
  }
}

test "a touch catches a glide where it is" {
  var viewport = mid_glide()
  viewport.pointer_down(1, screen_middle, each(350ms, none))
  viewport.advance(1s)
  expect is_resting_at(viewport, 2287.5)
  viewport.pointer_up(1, 360ms)
  expect is_resting_at(viewport, 2287.5)
}

test "whatever leaves a flight alone leaves a glide alone" {
  var viewport = flicked(start, Limits { zoom_levels: [] })
  viewport.advance(250ms)
  viewport.wheel(screen_middle, 0.0)
  viewport.pan_by(point(0.0, 0.0))
  viewport.zoom_by(1.0)
  viewport.rotate_by(0.0)
  viewport.zoom_in()
  viewport.pointer_move(1, screen_middle, 350ms)
  viewport.pointer_up(1, 350ms)
  viewport.release_pointers()
  viewport.resize(window)
  expect viewport.pointer_down(1, point(F64.nan(), 0.0), 350ms) fails Invalid.position
  expect viewport.advance(-1ms) fails Invalid.time
  expect_rest(edit viewport, 250ms, 2350.0)
}

test "a glide carries on through new surroundings" {
  var narrowed = mid_glide(), zoomed = mid_glide(), minimized = mid_glide()
  narrowed.set_content(Rect { ..photo, width: 2700.0 })
  expect is_gliding_to(narrowed, 2300.0)
  narrowed.set_content(Rect { ..photo, width: 2000.0 })
  expect is_resting_at(narrowed, 1600.0)

  zoomed.set_limits(Limits { min_scale: 2.0 })
  expect_rest(edit zoomed, 250ms, 2318.75)
  expect zoomed.view.scale == 2.0

  minimized.resize(empty_window)
  expect_rest(edit minimized, 250ms, 2350.0)
}

test "a glide keeps the rate that the limits had when it began" {
  var viewport = flicked(start, Limits { deceleration: 500.0 })
  viewport.set_limits(Limits { deceleration: each(500.0, 100_000.0) })
  expect_rest(edit viewport, 2s, 3100.0)
}

const move_count = 8

fn move(edit viewport: Viewport, kind: Int) {
  match kind {
    0 => viewport.wheel(screen_middle, 1.0)
    1 => viewport.pan_by(point(0.001, 0.0))
    2 => viewport.zoom_by(2.0)
    3 => viewport.rotate_by(0.1)
    4 => viewport.zoom_in()
    5 => viewport.zoom_out()
    6 => viewport.fit(Rect { ..screen, x: 1000.0 })
    else => viewport.set_view(start)
  }
}

test "a move acts on a glide as if it had been stopped, even if a limit blocks the move" {
  var gliding = mid_glide(), stopped = mid_glide()
  stopped.stop()
  expect is_resting_at(stopped, 2287.5)
  kind = each(0..move_count)
  move(edit gliding, kind)
  move(edit stopped, kind)
  expect gliding.view == stopped.view and not gliding.is_flying()
}

test "a flight takes over from where a glide is" {
  var gliding = mid_glide(), still = viewer(mid_glide().view)
  expect gliding.fly_to(start, 1s) and still.fly_to(start, 1s)
  for _ in 0..4 {
    gliding.advance(250ms)
    still.advance(250ms)
    expect gliding.view == still.view
  }

  expect is_resting_at(gliding, 2000.0)
}

// A finger is down through a change, and flicks to the right a second later.
fn glides_after(take viewport: Viewport, change: fn(edit Viewport) fails Invalid) -> Bool {
  viewport.pointer_down(1, screen_middle, 0s)
  change(edit viewport)
  viewport.pointer_move(1, point(450.0, 300.0), 1s)
  viewport.pointer_up(1, 1s)
  viewport.is_flying()
}

test "any other change of the view rules out a flick, however long before the lift" {
  viewport = viewer(View { center: point(2000.0, 300.0) }, free_rotation)
  for kind in 0..move_count {
    expect not glides_after(viewport, held => move(edit held, kind))
  }

  expect not glides_after(viewport, held => held.resize(Extent { width: 800.0, height: 700.0 }))
  expect not glides_after(viewport, held => held.set_content(Rect { ..photo, y: 1.0 }))
  expect not glides_after(viewport, held => held.set_limits(Limits { min_scale: 2.0 }))
}

test "a call that leaves the view as it was doesn't rule out a flick, even at a tilted edge" {
  limits = Limits { max_scale: 1.3, rotation: :free }
  view = View { center: point(2000.0, -500.0), scale: 1.3, rotation: F64(each(0..40)) / 100.0 }
  viewport = viewer(view, limits)
  expect glides_after(viewport, held => held.wheel(point(10.0, 20.0), 1.0))
  expect glides_after(viewport, held => held.set_view(viewport.view))
  expect glides_after(viewport, held => held.resize(window))
  expect glides_after(viewport, held => held.resize(Extent { width: 400.0, height: 300.0 }))
  expect glides_after(viewport, held => held.set_limits(Limits { ..limits, min_scale: 1.0 }))
  expect glides_after(viewport, held => held.stop())
}

test "an event without a time rules out a flick, unless it's refused or only hovers" {
  expect not glides_after(viewer(), held => held.pointer_move(1, screen_middle))
  expect not glides_after(viewer(), held => held.pointer_down(1, screen_middle))
  expect glides_after(viewer(), held => held.pointer_move(2, screen_middle))
  expect glides_after(viewer(), held => held.pointer_up(2))
  expect glides_after(viewer(), held => {
    expect held.pointer_move(1, point(F64.nan(), 0.0)) fails Invalid.position
  })
}
