// Generated flicks, against a plain model of what starts a glide and where it goes.

import panzoom { Extent, Limits, Point, Rect, View, Viewport, point }
import random
import ./samples { angle, between, magnitude, point_in, screen, window }

fn any_content(edit rng: random.Rng) -> Rect {
  Rect { ..screen, width: magnitude(edit rng, 300.0, 3e4), height: magnitude(edit rng, 300.0, 3e4) }
}

// These vary the deceleration, and leave room to zoom in.
fn any_gliding_limits(edit rng: random.Rng) -> Limits {
  Limits {
    min_scale: magnitude(edit rng, 0.1, 2.0),
    rotation: if rng.below(4) == 0 { :locked } else { :free },
    deceleration: magnitude(edit rng, 101.0, 99_999.0),
  }
}

fn any_viewer(edit rng: random.Rng) -> Viewport {
  var viewport = Viewport(any_content(edit rng), window, any_gliding_limits(edit rng))
  center = point_in(edit rng, viewport.content)
  scale = magnitude(edit rng, 0.3, 10.0)
  viewport.set_view(View { center, scale, rotation: angle(edit rng) })
  viewport
}

// The view some seconds into a glide that begins at the viewport's.
fn glided(take viewport: Viewport, velocity: Point, rate: F64, seconds: F64 = 1e9) -> View {
  time = min(seconds, velocity.length() / rate)
  viewport.pan_by(velocity * time - velocity.normalize_or_zero() * (rate * time * time / 2.0))
  viewport.view
}

fn pixels_apart(one: View, other: View) -> F64 {
  expect one.scale == other.scale and one.rotation == other.rotation
  (one.center - other.center).length() * one.scale
}

// All that has happened since a finger went down, with times in milliseconds.
data History {
  times: List<Int> = [],
  moves: List<(Int, Point)> = [],
  other_lifts: List<Int> = [],
  is_spoiled: Bool = false,
}

fn History.stamp(edit self, time: Int?) -> Int? {
  if time is some(given) { @times.push(given) } else { @is_spoiled = true }
  if time is none { none } else { @times.max() }
}

fn History.velocity(self) -> Point? {
  (down, lift) = (try @times.first(), try @times.max())
  is_full = lift - down >= 100
  start = if is_full { lift - 100 } else { down }
  var moved = Point.zero()
  for (time, pixels) in @moves {
    if time > start or not is_full { moved += pixels }
  }

  is_shared = @other_lifts.any(time => time > start or not is_full)
  if @is_spoiled or is_shared or lift == start or moved.length() < 10.0 { return none }
  velocity = moved * 1000.0 / F64(lift - start)
  velocity * min(1.0, 4000.0 / velocity.length())
}

test "a lift starts just the glide that the finger's whole history calls for" (seed: u32) {
  var rng = random.new(seed), viewport = any_viewer(edit rng)
  var fingers = Map<Int, History>(), clock = -1000
  for _ in 0..400 {
    clock += 10 * rng.below(5)
    (id, at) = (rng.below(6) / 5, point_in(edit rng, screen) / 3.0)

    // A lone finger's times sometimes go back.
    lag = if fingers.keys() == [id] and rng.below(5) == 0 { rng.below(200) } else { 0 }
    ms: Int? = if rng.below(40) == 0 { none } else { clock - lag }
    time = ms.map(count => count * 1ms)
    before = copy viewport
    if rng.below(40) == 0 {
      viewport.zoom_by(if viewport.view.scale < 4.0 { 2.0 } else { 0.5 })
      for _, edit history in fingers { history.is_spoiled = true }
    } else if not fingers.has(id) {
      viewport.pointer_down(id, at, time)
      _ = fingers.get_or_insert(id, History {}).stamp(ms)
      expect viewport.view == before.view and not viewport.is_flying()
    } else if id == 0 and rng.below(5) > 0 {
      viewport.pointer_move(id, at, time)
      pixels = viewport.to_screen(before.to_world(at)) - at
      if fingers[id].stamp(ms) is some(counted) { fingers[id].moves.push((counted, pixels)) }
    } else {
      viewport.pointer_up(id, time)
      var lifted = fingers.swap_remove(id) else panic("it's down")
      lift = lifted.stamp(ms)
      for _, edit other in fingers {
        if lift is some(counted) {
          other.other_lifts.push(counted)
        } else {
          other.is_spoiled = true
        }
      }

      velocity = if fingers.is_empty() { lifted.velocity() else Point.zero() } else { Point.zero() }
      rest = glided(before, velocity, viewport.limits.deceleration)
      expect viewport.view == before.view and pixels_apart(viewport.resting_view(), rest) <= 1e-5
      expect viewport.is_flying() == (pixels_apart(before.view, rest) > 1e-6)
    }
  }
}

// Flicks the picture, and returns its velocity.
fn flick(edit viewport: Viewport, edit rng: random.Rng) -> Point {
  from = point_in(edit rng, screen)
  to = from + point(between(edit rng, -140.0, 140.0), between(edit rng, -140.0, 140.0))
  held = viewport.to_world(from)
  viewport.pointer_down(1, from, 0ms)
  viewport.pointer_move(1, to, 50ms)
  viewport.pointer_up(1, 50ms)
  moved = viewport.to_screen(held) - from
  expect moved.length() <= (to - from).length() + 1e-6
  moved / 0.05
}

test "each frame is one pan from the start, no faster than the flick, until it's at rest" (
  seed: u32,
) {
  var rng = random.new(seed), viewport = any_viewer(edit rng)
  for _ in 0..5 {
    velocity = flick(edit viewport, edit rng)
    (lifted, rest) = (copy viewport, viewport.resting_view())
    var elapsed = 0s
    while viewport.is_flying() {
      (before, frame) = (viewport.view, rng.below([2, 20_000, 500_000][rng.below(3)]) * 1us)
      expect pixels_apart(before, rest) > 1e-6
      viewport.advance(frame)
      elapsed += frame
      expected = glided(lifted, velocity, viewport.limits.deceleration, elapsed.float_seconds())
      expect pixels_apart(viewport.view, expected) <= 1e-5
      expect pixels_apart(viewport.view, before) <= velocity.length() * frame.float_seconds() + 2e-6

      var at_once = copy lifted
      at_once.advance(elapsed)
      expect at_once.view == viewport.view and at_once.is_flying() == viewport.is_flying()
    }

    expect viewport.view == rest
  }
}

test "a glide keeps its speed, direction and rate through any new surroundings" (seed: u32) {
  var rng = random.new(seed), viewport = any_viewer(edit rng)
  for _ in 0..5 {
    var velocity = flick(edit viewport, edit rng)
    rate = viewport.limits.deceleration
    while viewport.is_flying() {
      var stopped = copy viewport, same_rng = copy rng
      stopped.stop()
      change_surroundings(edit stopped, edit same_rng)
      change_surroundings(edit viewport, edit rng)
      expect viewport.view == stopped.view
      expect pixels_apart(viewport.resting_view(), glided(stopped, velocity, rate)) <= 1e-5

      frame = rng.below(300) * 1ms
      viewport.advance(frame)
      seconds = frame.float_seconds()
      expect pixels_apart(viewport.view, glided(stopped, velocity, rate, seconds)) <= 1e-5
      velocity -= velocity.normalize_or_zero() * (rate * seconds)
    }
  }
}

fn change_surroundings(edit viewport: Viewport, edit rng: random.Rng) {
  match rng.below(3) {
    0 => viewport.set_content(any_content(edit rng))
    1 => viewport.set_limits(any_gliding_limits(edit rng))
    else => {
      height = [0.0, 600.0][rng.below(2)]
      viewport.resize(Extent { width: between(edit rng, 1.0, 2e3), height })
    }
  }
}
