import math { pi }
import panzoom { Extent, Invalid, Limits, Rect, RotationLimit, View, Viewport, point }
import random
import ./samples {
  angle, between, empty_window, is_near, magnitude, mid_flight, open_world, point_in, viewer,
  window,
}

const far = View { center: point(40_000.0, 30_000.0) }
const roomy = Limits { min_scale: 1e-6, max_scale: 1e6, rotation: :free }

// Every view of a flight, from where it starts to where it ends.
fn frames(edit viewport: Viewport, interval: Duration = 10ms) -> List<View> {
  var views: List<View> = [viewport.view]
  while viewport.is_flying() {
    viewport.advance(interval)
    views.push(viewport.view)
  }

  views
}

const frame = 16_667us

// How many pixels each frame pans by.
fn pans(views: [View]) -> List<F64> {
  List.filled_by(
    views.size - 1,
    i => (views[i + 1].center - views[i].center).length() * views[i + 1].scale,
  )
}

fn content_of(width: F64, height: F64) -> Rect { Rect { x: 0.0, y: 0.0, width, height } }

test "a long flight zooms out, zooms back in and lands exactly on time" {
  var viewport = open_world(roomy)
  expect viewport.fly_to(far, 1s)
  views = frames(edit viewport)
  expect views.size == 101 and views[100] == far
  expect every i in 0..50 { views[i + 1].scale < views[i].scale }
  expect every i in 50..100 { views[i + 1].scale > views[i].scale }
  expect is_near(views[50].center, point(20_000.0, 15_000.0))
}

// These are equation 9 of van Wijk and Nuij's paper as it's printed, with rho squared at 2.
test "the path is the one in the paper" (seed: u32) {
  var rng = random.new(seed), viewport = open_world(roomy)
  (w0, w1, u1) = (800.0, magnitude(edit rng, 80.0, 8e3), magnitude(edit rng, 100.0, 1e5))
  _ = viewport.fly_to(View { center: point(u1, 0.0), scale: 800.0 / w1 }, 1s)

  b0 = (w1 * w1 - w0 * w0 + 4.0 * u1 * u1) / (2.0 * w0 * 2.0 * u1)
  b1 = (w1 * w1 - w0 * w0 - 4.0 * u1 * u1) / (2.0 * w1 * 2.0 * u1)
  r0 = (-b0 + (b0 * b0 + 1.0).sqrt()).ln()
  r1 = (-b1 + (b1 * b1 + 1.0).sqrt()).ln()
  for i, view in frames(edit viewport, 100ms) {
    t = F64(i) / 10.0
    r = r0 + (r1 - r0) * (3.0 * t * t - 2.0 * t * t * t)
    u = w0 / 2.0 * r0.cosh() * r.tanh() - w0 / 2.0 * r0.sinh()
    w = w0 * r0.cosh() / r.cosh()
    expect view.center.x.is_near(u, u1 * 1e-6) and (800.0 / view.scale).is_near(w, w * 1e-6)
  }
}

test "no frame is far from the one before, however long the flight" (seed: u32) {
  var rng = random.new(seed), viewport = open_world(roomy)
  for _ in 0..3 {
    reach = magnitude(edit rng, 1e-9, 1e7)
    center = viewport.view.center
      + point_in(edit rng, Rect { x: 0.0, y: 0.0, width: reach, height: reach })
    _ = viewport.fly_to(View {
      center,
      scale: magnitude(edit rng, 1e-5, 1e6),
      rotation: angle(edit rng),
    })

    views = frames(edit viewport, 16ms)
    for i in 1..views.size {
      (before, after) = (views[i - 1], views[i])
      expect (after.center - before.center).length() * after.scale < 60.0
      expect 0.9 < after.scale / before.scale < 1.1
      expect (after.rotation - before.rotation).cos() > 0.99
    }
  }
}

test "a flight that can't zoom out pans at an even pace" {
  limits = Limits { min_scale: 1.0, max_scale: 8.0 }
  var viewport = viewer(View { center: point(0.0, 0.0) }, limits, content_of(20_000.0, 20_000.0))
  _ = viewport.fly_to(View { center: point(20_000.0, 20_000.0) }, each(none, 3s))
  steps = pans(frames(edit viewport, frame))

  // Starting and ending at rest makes the top speed one and a half times the average.
  average = steps.sum() / F64(steps.size)
  expect steps.all(pixels => pixels < 1.7 * average)
  expect viewport.view == View { center: point(19_600.0, 19_700.0) }
}

test "a flight that turns through upright at the content's edge isn't thrown aside" {
  // A generated flight found the first of these.
  (from, to) = each(
    (
      View { center: point(9_441_232.0, 6_018_628.0), scale: 0.001377, rotation: -1.6493 },
      View { center: point(9_441_232.0, 6_018_628.0), scale: 0.000306, rotation: 0.8175 },
    ),
    (
      View { center: point(1e7, 0.0), rotation: -0.5 },
      View { center: point(1e7, 0.0), rotation: 0.5 },
    ),
  )

  var viewport = open_world(roomy)
  viewport.set_view(from)
  _ = viewport.fly_to(to)
  expect pans(frames(edit viewport, 16ms)).all(pixels => pixels < 60.0)
}

test "a flight that turns through upright on a long strip isn't thrown aside" {
  start = View { center: point(75_000.0, 0.5), scale: 100.0, rotation: -0.3 }
  var viewport = viewer(start, roomy, content_of(100_000.0, 1.0))
  _ = viewport.fly_to(View { ..start, rotation: 0.3 })

  // These frames are short, so that some land in the sliver of the turn where the strip is
  // centered.
  expect pans(frames(edit viewport, 50us)).all(pixels => pixels < 10.0)
}

// Content of any shape, and limits that are often in the way.
fn cramped_viewer(edit rng: random.Rng) -> Viewport {
  min_scale = magnitude(edit rng, 0.01, 2.0)
  limits = Limits {
    min_scale,
    max_scale: min_scale * magnitude(edit rng, 1.0, 100.0),
    rotation: [RotationLimit.locked, :free, :between(-4.0, 4.0)][rng.below(3)],
  }

  (width, height) = (magnitude(edit rng, 100.0, 1e5), magnitude(edit rng, 100.0, 1e5))
  var viewport = viewer(far, limits, content_of(width, height))
  viewport.set_view(view_near(edit rng, viewport))
  viewport
}

// This is often at the content's edge, or beyond it.
fn view_near(edit rng: random.Rng, viewport: Viewport) -> View {
  content = viewport.content
  center = content.center().mix(point_in(edit rng, content), 1.5)
  View {
    center,
    scale: viewport.limits.min_scale * magnitude(edit rng, 0.5, 100.0),
    rotation: angle(edit rng),
  }
}

// How far each frame moves, in pixels of an 800 pixel window. A zoom or a turn counts for about as
// much as it moves the window's edge.
fn motions(views: [View]) -> List<F64> {
  List.filled_by(views.size - 1, i => {
    (before, after) = (views[i], views[i + 1])
    pan = (after.center - before.center).length() * (before.scale * after.scale).sqrt()
    turn = (after.rotation - before.rotation).cos().acos()
    pan.hypot(400.0 * (after.scale / before.scale).ln()).hypot(566.0 * turn)
  })
}

// A flight that can't zoom out has to cover its distance somehow, so this goes by the average.
fn fastest_allowed(steps: [F64]) -> F64 { 60.0 + 2.5 * steps.sum() / F64(steps.size) }

test "no frame is far from the one before, whatever limits are in the way" (seed: u32) {
  var rng = random.new(seed), viewport = cramped_viewer(edit rng)
  for _ in 0..5 {
    _ = viewport.fly_to(view_near(edit rng, viewport))
    views = frames(edit viewport, frame)
    steps = pans(views)
    limit = fastest_allowed(steps)
    expect steps.all(pixels => pixels < limit)
    for i in 1..views.size {
      expect 0.7 < views[i].scale / views[i - 1].scale < 1.4
      expect (views[i].rotation - views[i - 1].rotation).cos() > 0.99
    }
  }
}

test "a farther flight takes longer, but not in proportion" {
  times = [1e3, 1e5, 1e6].map(x => {
    var viewport = open_world(roomy)
    _ = viewport.fly_to(View { center: point(x, 0.0) })
    frames(edit viewport, 100ms).size - 1
  })

  expect times == [10, 42, 58]
}

test "a flight goes by the window's longer side, whichever that is" {
  var viewport = open_world(roomy)
  viewport.resize(Extent { width: 600.0, height: 800.0 })
  _ = viewport.fly_to(far, 1s)
  viewport.advance(500ms)
  expect viewport.view == mid_flight(open_world(roomy), far).view
}

test "a zoom on the spot goes evenly" {
  var viewport = open_world()
  _ = viewport.fly_to(View { center: point(0.0, 0.0), scale: 16.0 }, 1s)
  viewport.advance(500ms)
  expect viewport.view == View { center: point(0.0, 0.0), scale: 4.0 }
}

test "a flight stays within the limits" {
  var viewport = open_world(Limits { min_scale: 0.5 })
  _ = viewport.fly_to(View { center: point(1e9, 0.0), scale: 100.0, rotation: 1.0 })
  views = frames(edit viewport)
  expect views.map(view => view.scale).min() == 0.5
  expect viewport.view == View { center: point(1e7 - 400.0 / 64.0, 0.0), scale: 64.0 }
}

test "a flight turns the short way around, unless that's out of bounds" {
  (rotation, midway) =
    each((Limits { rotation: :free }, pi), (Limits { rotation: :between(-3.0, 3.0) }, 0.0))
  var viewport = open_world(rotation)
  viewport.rotate_by(3.0)
  _ = viewport.fly_to(View { ..far, rotation: -3.0 }, 1s)
  viewport.advance(500ms)
  expect viewport.view.rotation.abs().is_near(midway, 1e-9)
}

test "a flight that has turned past half a turn goes on from the angle that's shown" {
  var viewport = open_world()
  viewport.rotate_by(3.0)
  _ = viewport.fly_to(View { ..viewport.view, rotation: -2.0 }, 1s)
  viewport.advance(500ms)
  shown = viewport.view.rotation
  viewport.set_limits(Limits { rotation: :between(-3.0, 3.0) })
  viewport.advance(1ms)
  expect shown < -2.0 and viewport.view.rotation.is_near(shown, 0.01)
}

test "a whole turn takes longer than half a turn" {
  times = [pi, 2.0 * pi].map(rotation => {
    var viewport = open_world(Limits { rotation: :between(-7.0, 7.0) })
    _ = viewport.fly_to(View { ..viewport.view, rotation })
    frames(edit viewport, 100ms).size - 1
  })

  expect times == [19, 26]
}

test "a touch stops a flight where it is, and drags from there" {
  var viewport = mid_flight(open_world(roomy), far)
  before = viewport.view
  held = viewport.to_world(point(100.0, 100.0))
  viewport.pointer_down(1, point(100.0, 100.0))
  viewport.advance(1s)
  expect viewport.view == before and not viewport.is_flying()
  viewport.pointer_move(1, point(150.0, 100.0))
  expect is_near(viewport.to_screen(held), point(150.0, 100.0))
  expect not viewport.fly_to(far) and not viewport.is_flying()
}

test "anything else that moves the view ends a flight too" {
  var viewport = mid_flight(open_world(roomy), far)
  match each(0..5) {
    0 => viewport.wheel(point(0.0, 0.0), 1.0)
    1 => viewport.zoom_in()
    2 => viewport.pan_by(point(1.0, 0.0))
    3 => viewport.fit(viewport.content)
    else => viewport.stop()
  }

  expect not viewport.is_flying()
}

test "a flight carries on through hovering, a resize and new limits" {
  var viewport = mid_flight(open_world(roomy), far)
  viewport.pointer_move(1, point(5.0, 5.0))
  viewport.pointer_up(1)
  viewport.release_pointers()
  viewport.resize(empty_window)
  viewport.set_limits(Limits { max_scale: 0.5 })
  expect frames(edit viewport).last() == View { ..far, scale: 0.5 }
}

test "a short flight stays short if its window is minimized and restored" {
  var viewport = open_world()
  _ = viewport.fly_to(View { center: point(500.0, 0.0) }, 300ms)
  viewport.advance(100ms)
  viewport.resize(empty_window)
  viewport.resize(window)
  viewport.advance(200ms)
  expect not viewport.is_flying()
}

test "a flight keeps its course and its time while its window shows nothing" (seed: u32) {
  var rng = random.new(seed), steady = cramped_viewer(edit rng)
  _ = steady.fly_to(view_near(edit rng, steady), 1s)
  steady.advance(rng.below(1000) * 1ms)
  var hidden = copy steady
  (width, height) = [(0.0, 0.0), (0.0, 30.0), (160.0, 0.0)][rng.below(3)]
  hidden.resize(Extent { width, height })

  // The centers may differ, since the content's edges don't hold back an empty window as they did.
  expect frames(edit hidden, frame).map(view => (view.scale, view.rotation))
    == frames(edit steady, frame).map(view => (view.scale, view.rotation))
}

test "a step with no level to go to, or a resize to the same size, leaves a flight as it was" {
  limits = Limits { min_scale: 0.5, zoom_levels: [] }
  var steady = viewer(View { center: point(0.0, 0.0) }, limits, content_of(20_000.0, 20_000.0))
  _ = steady.fly_to(far)
  steady.advance(500ms)
  var disturbed = copy steady
  if each(false, true) { disturbed.zoom_in() } else { disturbed.resize(disturbed.window) }
  expect frames(edit disturbed) == frames(edit steady)
}

test "a flight whose destination moves goes on from where it is, and lands on time" {
  limits = Limits { min_scale: 0.5, max_scale: 8.0 }
  var viewport =
    viewer(View { center: point(400.0, 1500.0) }, limits, content_of(100_000.0, 3000.0))
  _ = viewport.fly_to(View { center: point(90_000.0, 1500.0) }, 4s)
  viewport.advance(2s)
  viewport.set_content(Rect { ..viewport.content, width: 50_000.0 })
  views = frames(edit viewport, frame)
  expect views.size == 121 and views[120] == View { center: point(49_600.0, 1500.0) }
  expect pans(views).all(pixels => pixels < 60.0)
}

test "a flight keeps to its course while the surroundings change on every frame" {
  var steady = open_world(roomy), disturbed = open_world(roomy)
  target = View { ..far, scale: 3.0, rotation: 2.0 }
  _ = steady.fly_to(target, 1s)
  _ = disturbed.fly_to(target, 1s)
  for view in frames(edit steady)[1..] {
    disturbed.resize(Extent { ..disturbed.window, height: disturbed.window.height - 1.0 })
    disturbed.advance(10ms)
    expect is_near(disturbed.view.center, view.center)
    expect disturbed.view.scale.is_near(view.scale, 1e-9)
    expect disturbed.view.rotation.is_near(view.rotation, 1e-9)
  }

  expect disturbed.view == target and not disturbed.is_flying()
}

test "a flight across a photo lands on time while its window is being resized" {
  limits = Limits { min_scale: each(0.01, 0.2, 2.0) }
  var viewport = viewer(View { center: point(0.0, 0.0), scale: 4.0 }, limits)
  _ = viewport.fly_to(View { center: point(4000.0, 3000.0), scale: 4.0 }, 3s)
  for i in 0..300 {
    viewport.resize(Extent { width: 800.0, height: 600.0 - F64(i % 2) })
    viewport.advance(10ms)
  }

  expect not viewport.is_flying()
}

// Makes one of the surroundings differ from those of `first`, by up to a thousandth.
fn nudge(edit viewport: Viewport, first: Viewport, edit rng: random.Rng) {
  factor = 1.0 - magnitude(edit rng, 1e-9, 1e-3)
  (content, limits) = (first.content, first.limits)
  match rng.below(4) {
    0 => viewport.resize(Extent { ..first.window, width: first.window.width * factor })
    1 => viewport.set_content(Rect { ..content, x: (1.0 - factor) * 800.0 / limits.max_scale })
    2 => viewport.set_limits(Limits { ..limits, min_scale: limits.min_scale * factor })
    else => viewport.set_limits(Limits { ..limits, zoom_levels: [factor] })
  }
}

test "slight changes on every frame neither delay a flight nor make it jump" (seed: u32) {
  var rng = random.new(seed), steady = cramped_viewer(edit rng)
  _ = steady.fly_to(view_near(edit rng, steady))
  var disturbed = copy steady
  planned = motions(frames(edit steady, 100ms))
  var views: List<View> = [disturbed.view]

  // It has one frame to spare, since a change in the last can move where it has to land.
  for _ in 0..=planned.size {
    nudge(edit disturbed, steady, edit rng)
    disturbed.advance(100ms)
    views.push(disturbed.view)
  }

  expect not disturbed.is_flying()
  top_speed = planned.max() else panic("no frames")
  expect motions(views).all(pixels => pixels < 1.2 * top_speed + 30.0)
}

test "a flight ends where it was sent if the surroundings change and change back" {
  target = View { center: point(3900.0, 1500.0), scale: 4.0 }
  var viewport = viewer(View { ..target, center: point(100.0, 1500.0) })
  (content, limits) = (viewport.content, viewport.limits)
  _ = viewport.fly_to(target, 1s)
  viewport.advance(300ms)
  match each(0..3) {
    0 => viewport.resize(Extent { width: 1600.0, height: 1200.0 })
    1 => viewport.set_content(Rect { ..content, width: 3500.0 })
    else => viewport.set_limits(Limits { max_scale: 2.0 })
  }

  viewport.advance(100ms)
  viewport.resize(window)
  viewport.set_content(content)
  viewport.set_limits(limits)
  viewport.advance(600ms)
  expect viewport.view == target and not viewport.is_flying()
}

test "a flight whose destination moves far at the last moment takes longer, and doesn't jump" {
  // A slow flight isn't held to its own pace, which would take minutes here.
  duration = each(2s, 60s)
  target = View { center: point(90_000.0, 1500.0) }
  var viewport =
    viewer(View { center: point(400.0, 1500.0) }, Limits {}, content_of(5000.0, 3000.0))
  _ = viewport.fly_to(target, duration)
  viewport.advance(duration - 1ms)
  viewport.set_content(Rect { ..viewport.content, width: 100_000.0 })
  var fresh = copy viewport
  _ = fresh.fly_to(target)
  views = frames(edit viewport, frame)
  expect views.last() == target and pans(views).all(pixels => pixels < 70.0)
  expect views.size <= if duration == 2s { 199 } else { frames(edit fresh, frame).size }
}

test "a slow flight whose destination moves speeds up, and lands on time" {
  (time_left, width) = each((6s, 100_000.0), (100ms, 1020.0))
  target = View { center: point(90_000.0, 1500.0) }
  var viewport =
    viewer(View { center: point(400.0, 1500.0) }, Limits {}, content_of(1000.0, 3000.0))
  _ = viewport.fly_to(target, 10s)
  viewport.advance(10s - time_left)
  viewport.set_content(Rect { ..viewport.content, width })
  viewport.advance(time_left)
  expect viewport.view.center.x == min(90_000.0, width - 400.0) and not viewport.is_flying()
}

test "a new route never takes longer than a new flight would" {
  var viewport = open_world(roomy)
  target = View { center: point(9e6, 0.0) }
  _ = viewport.fly_to(target, 1s)
  viewport.set_limits(Limits { min_scale: 1.0 })
  var fresh = copy viewport
  _ = fresh.fly_to(target)
  expect frames(edit viewport).size == frames(edit fresh).size
}

test "however the surroundings change, a flight goes on smoothly to where a jump would go" (
  seed: u32,
) {
  var rng = random.new(seed), viewport = cramped_viewer(edit rng)
  target = view_near(edit rng, viewport)
  _ = viewport.fly_to(target)
  var undisturbed = copy viewport
  top_speed = motions(frames(edit undisturbed, frame)).max() else panic("no frames")
  for _ in 0..4 {
    viewport.advance(rng.below(800) * 1ms)
    if not viewport.is_flying() { break }
    other = cramped_viewer(edit rng)
    match rng.below(3) {
      0 => viewport.resize(Extent { ..viewport.window, height: between(edit rng, 100.0, 800.0) })
      1 => viewport.set_content(other.content)
      else => viewport.set_limits(other.limits)
    }

    var flown = copy viewport, jumped = copy viewport
    jumped.set_view(target)
    steps = motions(frames(edit flown, frame))
    expect flown.view == jumped.view

    // To keep its time, it may go twice as fast as it would have. The marks add a little to that.
    limit = max(2.2 * top_speed, fastest_allowed(steps))
    expect steps.all(pixels => pixels < limit)
  }
}

test "a new flight starts from where the old one had got to" {
  var viewport = mid_flight(open_world(roomy), far)
  before = viewport.view
  _ = viewport.fly_to(View { center: point(0.0, 0.0) })
  viewport.advance(0s)
  expect viewport.view.center == before.center and viewport.view.scale.is_near(before.scale, 1e-15)
}

test "a flight of no time lands on the next frame, and a negative time is refused" {
  var viewport = open_world()
  expect viewport.fly_to(far, -1ms) fails Invalid.time
  expect viewport.fly_to(View { ..far, scale: 0.0 }) fails Invalid.view
  _ = viewport.fly_to(far, 0s)
  expect viewport.advance(-1ms) fails Invalid.time
  viewport.advance(0s)
  expect viewport.view == far and not viewport.is_flying()
}

test "the viewport says where a flight will land, and otherwise where it is" {
  start = View { center: point(2000.0, 1500.0) }
  var viewport = viewer(start)
  expect viewport.resting_view() == start
  _ = viewport.fly_to(View { center: point(0.0, 0.0) })
  landing = View { center: point(400.0, 300.0) }
  while viewport.is_flying() {
    expect viewport.resting_view() == landing
    viewport.advance(frame)
  }

  expect viewport.view == landing and viewport.resting_view() == landing
}
