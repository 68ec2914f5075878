// Which flicks start a glide, where it goes and what ends it. Examples come first, and then
// generated flicks.

import math { pi }
import panzoom { Extent, Invalid, Limits, Point, Rect, View, Viewport, point }
import random
import ./samples {
  angle, between, empty_window, free_rotation, is_near, magnitude, photo, photo_middle, point_in,
  screen, screen_middle, viewer, window,
}

const start = View { center: photo_middle }

// A finger moves 100 pixels to the left in 100 ms, and has yet to lift.
fn swiped(take viewport: Viewport) -> Viewport {
  viewport.pointer_down(1, screen_middle, 0ms)
  viewport.pointer_move(1, point(350.0, 300.0), 50ms)
  viewport.pointer_move(1, point(300.0, 300.0), 100ms)
  viewport
}

fn flicked(view: View = start, limits: Limits = Limits {}) -> Viewport {
  var viewport = swiped(viewer(view, limits))
  viewport.pointer_up(1, 100ms)
  viewport
}

// A finger goes down in the middle, and after `time` it both moves and lifts.
fn thrown(view: View, to: Point, time: Duration) -> Viewport {
  var viewport = viewer(view, free_rotation)
  viewport.pointer_down(1, screen_middle, 0ms)
  viewport.pointer_move(1, to, time)
  viewport.pointer_up(1, time)
  viewport
}

fn mid_glide() -> Viewport {
  var viewport = flicked()
  viewport.advance(250ms)
  viewport
}

fn is_gliding_to(viewport: Viewport, x: F64, y: F64 = 1500.0) -> Bool {
  viewport.is_flying() and is_near(viewport.resting_view().center, point(x, y))
}

fn is_resting_at(viewport: Viewport, x: F64, y: F64 = 1500.0) -> Bool {
  not viewport.is_flying() and is_near(viewport.view.center, point(x, y))
}

fn expect_rest(edit viewport: Viewport, after: Duration, x: F64, y: F64 = 1500.0) {
  viewport.advance(after - 1ms)
  expect is_gliding_to(viewport, x, y)
  viewport.advance(1ms)
  expect is_resting_at(viewport, x, y)
}

test "a flick glides on and slows to rest, in one frame or in many" {
  var viewport = flicked()
  expect viewport.view.center == point(2100.0, 1500.0) and is_gliding_to(viewport, 2350.0)
  count = each(1, 25)
  for _ in 0..count { viewport.advance(250ms / count) }
  expect is_near(viewport.view.center, point(2287.5, 1500.0))
  expect_rest(edit viewport, 250ms, 2350.0)
}

test "a glide goes by the screen, at any scale and rotation" {
  expect is_gliding_to(flicked(View { ..start, scale: 2.0 }), 2175.0)
  turned = flicked(View { ..start, rotation: pi / 2.0 }, free_rotation)
  expect is_gliding_to(turned, 2000.0, 1150.0)
}

test "a late lift glides less" {
  var viewport = swiped(viewer())
  viewport.pointer_up(1, 150ms)
  expect_rest(edit viewport, 250ms, 2162.5)
}

test "there's no glide after a pause, a lift without a time or a release" {
  var viewport = swiped(viewer())
  match each(0..3) {
    0 => viewport.pointer_up(1, 200ms)
    1 => viewport.pointer_up(1)
    else => viewport.release_pointers()
  }

  viewport.pointer_up(1, 100ms)
  expect is_resting_at(viewport, 2100.0)
}

test "a short flick goes by the time that it took, up to the top speed" {
  var quick = thrown(start, point(360.0, 300.0), 20ms)
  expect_rest(edit quick, 1s, 3040.0)
  expect is_resting_at(thrown(start, point(391.0, 300.0), 20ms), 2009.0)
  var cut = thrown(View { ..start, scale: 4.0 }, point(200.0, 300.0), 20ms)
  expect_rest(edit cut, 2s, 3050.0)
}

test "a glide slides along an edge that it meets at a slant" {
  var viewport = thrown(View { center: point(3500.0, 1500.0) }, point(340.0, 220.0), 100ms)
  viewport.advance(250ms)
  expect is_near(viewport.view.center, point(3600.0, 1730.0))
  expect_rest(edit viewport, 250ms, 3600.0, 1780.0)
}

test "an edge ends a glide early, and one that's already there doesn't start" {
  var viewport = flicked(View { center: point(3400.0, 1500.0) })
  expect_rest(edit viewport, 113ms, 3600.0)
  expect is_resting_at(flicked(View { center: point(3500.0, 1500.0) }), 3600.0)
}

test "movement that a limit blocked doesn't count" {
  var viewport = viewer(View { center: point(400.0, 1500.0) })
  viewport.pointer_down(1, point(100.0, 300.0), 0ms)
  viewport.pointer_move(1, point(400.0, 300.0), 100ms)
  viewport.pointer_move(1, point(300.0, 300.0), 200ms)
  viewport.pointer_up(1, 200ms)
  expect is_resting_at(viewport, 400.0)
}

test "the last finger of a pinch only flicks once it's known to have been alone for the span" {
  var viewport = viewer()
  viewport.pointer_down(1, point(300.0, 300.0), each(0ms, none))
  viewport.pointer_down(2, point(500.0, 300.0), 0ms)
  first_lift: Duration? = each(100ms, none)
  last_lift = each(120ms, 300ms)
  viewport.pointer_up(1, first_lift)
  viewport.pointer_move(2, screen_middle, last_lift)
  viewport.pointer_up(2, last_lift)
  if first_lift is not none and last_lift == 300ms {
    expect is_gliding_to(viewport, 2350.0)
  } else {
    expect is_resting_at(viewport, 2100.0)
  }
}

test "a touch catches a glide where it is" {
  var viewport = mid_glide()
  viewport.pointer_down(1, screen_middle, each(350ms, none))
  viewport.advance(1s)
  expect is_resting_at(viewport, 2287.5)
  viewport.pointer_up(1, 360ms)
  expect is_resting_at(viewport, 2287.5)
}

test "whatever leaves a flight alone leaves a glide alone" {
  var viewport = flicked(start, Limits { zoom_levels: [] })
  viewport.advance(250ms)
  viewport.wheel(screen_middle, 0.0)
  viewport.pan_by(point(0.0, 0.0))
  viewport.zoom_by(1.0)
  viewport.rotate_by(0.0)
  viewport.zoom_in()
  viewport.pointer_move(1, screen_middle, 350ms)
  viewport.pointer_up(1, 350ms)
  viewport.release_pointers()
  viewport.resize(window)
  expect viewport.pointer_down(1, point(F64.nan(), 0.0), 350ms) fails Invalid.position
  expect viewport.advance(-1ms) fails Invalid.time
  expect_rest(edit viewport, 250ms, 2350.0)
}

test "a glide carries on through new surroundings" {
  var narrowed = mid_glide(), zoomed = mid_glide(), minimized = mid_glide()
  narrowed.set_content(Rect { ..photo, width: 2700.0 })
  expect is_gliding_to(narrowed, 2300.0)
  narrowed.set_content(Rect { ..photo, width: 2000.0 })
  expect is_resting_at(narrowed, 1600.0)

  zoomed.set_limits(Limits { min_scale: 2.0 })
  expect_rest(edit zoomed, 250ms, 2318.75)
  expect zoomed.view.scale == 2.0

  minimized.resize(empty_window)
  expect_rest(edit minimized, 250ms, 2350.0)
}

test "a glide keeps the rate that the limits had when it began" {
  var viewport = flicked(start, Limits { deceleration: 500.0 })
  viewport.set_limits(Limits { deceleration: each(500.0, 100_000.0) })
  expect_rest(edit viewport, 2s, 3100.0)
}

const move_count = 8

fn move(edit viewport: Viewport, kind: Int) {
  match kind {
    0 => viewport.wheel(screen_middle, 1.0)
    1 => viewport.pan_by(point(0.001, 0.0))
    2 => viewport.zoom_by(2.0)
    3 => viewport.rotate_by(0.1)
    4 => viewport.zoom_in()
    5 => viewport.zoom_out()
    6 => viewport.fit(Rect { ..screen, x: 1000.0 })
    else => viewport.set_view(start)
  }
}

test "a move acts on a glide as if it had been stopped, even if a limit blocks the move" {
  var gliding = mid_glide(), stopped = mid_glide()
  stopped.stop()
  expect is_resting_at(stopped, 2287.5)
  kind = each(0..move_count)
  move(edit gliding, kind)
  move(edit stopped, kind)
  expect gliding.view == stopped.view and not gliding.is_flying()
}

test "a flight takes over from where a glide is" {
  var gliding = mid_glide(), still = viewer(mid_glide().view)
  expect gliding.fly_to(start, 1s) and still.fly_to(start, 1s)
  for _ in 0..4 {
    gliding.advance(250ms)
    still.advance(250ms)
    expect gliding.view == still.view
  }

  expect is_resting_at(gliding, 2000.0)
}

// A finger is down through a change, and flicks to the right a second later.
fn glides_after(take viewport: Viewport, change: fn(edit Viewport) fails Invalid) -> Bool {
  viewport.pointer_down(1, screen_middle, 0s)
  change(edit viewport)
  viewport.pointer_move(1, point(450.0, 300.0), 1s)
  viewport.pointer_up(1, 1s)
  viewport.is_flying()
}

test "any other change of the view rules out a flick, however long before the lift" {
  viewport = viewer(View { center: point(2000.0, 300.0) }, free_rotation)
  for kind in 0..move_count {
    expect not glides_after(viewport, held => move(edit held, kind))
  }

  expect not glides_after(viewport, held => held.resize(Extent { width: 800.0, height: 700.0 }))
  expect not glides_after(viewport, held => held.set_content(Rect { ..photo, y: 1.0 }))
  expect not glides_after(viewport, held => held.set_limits(Limits { min_scale: 2.0 }))
}

test "a call that leaves the view as it was doesn't rule out a flick, even at a tilted edge" {
  limits = Limits { max_scale: 1.3, rotation: :free }
  view = View { center: point(2000.0, -500.0), scale: 1.3, rotation: F64(each(0..40)) / 100.0 }
  viewport = viewer(view, limits)
  expect glides_after(viewport, held => held.wheel(point(10.0, 20.0), 1.0))
  expect glides_after(viewport, held => held.set_view(viewport.view))
  expect glides_after(viewport, held => held.resize(window))
  expect glides_after(viewport, held => held.resize(Extent { width: 400.0, height: 300.0 }))
  expect glides_after(viewport, held => held.set_limits(Limits { ..limits, min_scale: 1.0 }))
  expect glides_after(viewport, held => held.stop())
}

test "an event without a time rules out a flick, unless it's refused or only hovers" {
  expect not glides_after(viewer(), held => held.pointer_move(1, screen_middle))
  expect not glides_after(viewer(), held => held.pointer_down(1, screen_middle))
  expect glides_after(viewer(), held => held.pointer_move(2, screen_middle))
  expect glides_after(viewer(), held => held.pointer_up(2))
  expect glides_after(viewer(), held => {
    expect held.pointer_move(1, point(F64.nan(), 0.0)) fails Invalid.position
  })
}

// Generated flicks, against a plain model of what starts a glide and where it goes

fn any_content(edit rng: random.Rng) -> Rect {
  Rect { ..screen, width: magnitude(edit rng, 300.0, 3e4), height: magnitude(edit rng, 300.0, 3e4) }
}

// These vary the deceleration, and leave room to zoom in.
fn any_gliding_limits(edit rng: random.Rng) -> Limits {
  Limits {
    min_scale: magnitude(edit rng, 0.1, 2.0),
    rotation: if rng.below(4) == 0 { :locked } else { :free },
    deceleration: magnitude(edit rng, 101.0, 99_999.0),
  }
}

fn any_viewer(edit rng: random.Rng) -> Viewport {
  var viewport = Viewport(any_content(edit rng), window, any_gliding_limits(edit rng))
  center = point_in(edit rng, viewport.content)
  scale = magnitude(edit rng, 0.3, 10.0)
  viewport.set_view(View { center, scale, rotation: angle(edit rng) })
  viewport
}

// The view some seconds into a glide that begins at the viewport's.
fn glided(take viewport: Viewport, velocity: Point, rate: F64, seconds: F64 = 1e9) -> View {
  time = min(seconds, velocity.length() / rate)
  viewport.pan_by(velocity * time - velocity.normalize_or_zero() * (rate * time * time / 2.0))
  viewport.view
}

fn pixels_apart(one: View, other: View) -> F64 {
  expect one.scale == other.scale and one.rotation == other.rotation
  (one.center - other.center).length() * one.scale
}

// All that has happened since a finger went down, with times in milliseconds.
data History {
  times: List<Int> = [],
  moves: List<(Int, Point)> = [],
  other_lifts: List<Int> = [],
  is_spoiled: Bool = false,
}

fn History.stamp(edit self, time: Int?) -> Int? {
  if time is some(given) { @times.push(given) } else { @is_spoiled = true }
  if time is none { none } else { @times.max() }
}

fn History.velocity(self) -> Point? {
  (down, lift) = (try @times.first(), try @times.max())
  is_full = lift - down >= 100
  span_start = if is_full { lift - 100 } else { down }
  var moved = Point.zero()
  for (time, pixels) in @moves {
    if time > span_start or not is_full { moved += pixels }
  }

  is_shared = @other_lifts.any(time => time > span_start or not is_full)
  if @is_spoiled or is_shared or lift == span_start or moved.length() < 10.0 { return none }
  velocity = moved * 1000.0 / F64(lift - span_start)
  velocity * min(1.0, 4000.0 / velocity.length())
}

test "a lift starts just the glide that the finger's whole history calls for" (seed: u32) {
  var rng = random.new(seed), viewport = any_viewer(edit rng)
  var fingers = Map<Int, History>(), clock = -1000
  for _ in 0..400 {
    clock += 10 * rng.below(5)
    (id, at) = (rng.below(6) / 5, point_in(edit rng, screen) / 3.0)

    // A lone finger's times sometimes go back.
    lag = if fingers.keys() == [id] and rng.below(5) == 0 { rng.below(200) } else { 0 }
    ms: Int? = if rng.below(40) == 0 { none } else { clock - lag }
    time = ms.map(count => count * 1ms)
    before = copy viewport
    if rng.below(40) == 0 {
      viewport.zoom_by(if viewport.view.scale < 4.0 { 2.0 } else { 0.5 })
      for _, edit history in fingers { history.is_spoiled = true }
    } else if not fingers.has(id) {
      viewport.pointer_down(id, at, time)
      _ = fingers.get_or_insert(id, History {}).stamp(ms)
      expect viewport.view == before.view and not viewport.is_flying()
    } else if id == 0 and rng.below(5) > 0 {
      viewport.pointer_move(id, at, time)
      pixels = viewport.to_screen(before.to_world(at)) - at
      if fingers[id].stamp(ms) is some(counted) { fingers[id].moves.push((counted, pixels)) }
    } else {
      viewport.pointer_up(id, time)
      var lifted = fingers.swap_remove(id) else panic("it's down")
      lift = lifted.stamp(ms)
      for _, edit other in fingers {
        if lift is some(counted) {
          other.other_lifts.push(counted)
        } else {
          other.is_spoiled = true
        }
      }

      velocity = if fingers.is_empty() { lifted.velocity() else Point.zero() } else { Point.zero() }
      rest = glided(before, velocity, viewport.limits.deceleration)
      expect viewport.view == before.view and pixels_apart(viewport.resting_view(), rest) <= 1e-5
      expect viewport.is_flying() == (pixels_apart(before.view, rest) > 1e-6)
    }
  }
}

// Flicks the picture, and returns its velocity.
fn flick(edit viewport: Viewport, edit rng: random.Rng) -> Point {
  from = point_in(edit rng, screen)
  to = from + point(between(edit rng, -140.0, 140.0), between(edit rng, -140.0, 140.0))
  held = viewport.to_world(from)
  viewport.pointer_down(1, from, 0ms)
  viewport.pointer_move(1, to, 50ms)
  viewport.pointer_up(1, 50ms)
  moved = viewport.to_screen(held) - from
  expect moved.length() <= (to - from).length() + 1e-6
  moved / 0.05
}

test "each frame is one pan from the start, no faster than the flick, until it's at rest" (
  seed: u32,
) {
  var rng = random.new(seed), viewport = any_viewer(edit rng)
  for _ in 0..5 {
    velocity = flick(edit viewport, edit rng)
    (lifted, rest) = (copy viewport, viewport.resting_view())
    var elapsed = 0s
    while viewport.is_flying() {
      (before, frame) = (viewport.view, rng.below([2, 20_000, 500_000][rng.below(3)]) * 1us)
      expect pixels_apart(before, rest) > 1e-6
      viewport.advance(frame)
      elapsed += frame
      expected = glided(lifted, velocity, viewport.limits.deceleration, elapsed.float_seconds())
      expect pixels_apart(viewport.view, expected) <= 1e-5
      expect pixels_apart(viewport.view, before) <= velocity.length() * frame.float_seconds() + 2e-6

      var at_once = copy lifted
      at_once.advance(elapsed)
      expect at_once.view == viewport.view and at_once.is_flying() == viewport.is_flying()
    }

    expect viewport.view == rest
  }
}

test "a glide keeps its speed, direction and rate through any new surroundings" (seed: u32) {
  var rng = random.new(seed), viewport = any_viewer(edit rng)
  for _ in 0..5 {
    var velocity = flick(edit viewport, edit rng)
    rate = viewport.limits.deceleration
    while viewport.is_flying() {
      var stopped = copy viewport, same_rng = copy rng
      stopped.stop()
      change_surroundings(edit stopped, edit same_rng)
      change_surroundings(edit viewport, edit rng)
      expect viewport.view == stopped.view
      expect pixels_apart(viewport.resting_view(), glided(stopped, velocity, rate)) <= 1e-5

      frame = rng.below(300) * 1ms
      viewport.advance(frame)
      seconds = frame.float_seconds()
      expect pixels_apart(viewport.view, glided(stopped, velocity, rate, seconds)) <= 1e-5
      velocity -= velocity.normalize_or_zero() * (rate * seconds)
    }
  }
}

fn change_surroundings(edit viewport: Viewport, edit rng: random.Rng) {
  match rng.below(3) {
    0 => viewport.set_content(any_content(edit rng))
    1 => viewport.set_limits(any_gliding_limits(edit rng))
    else => {
      height = [0.0, 600.0][rng.below(2)]
      viewport.resize(Extent { width: between(edit rng, 1.0, 2e3), height })
    }
  }
}
