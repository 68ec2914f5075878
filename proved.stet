// Rules about several calls, each as a function that makes them. This file is only here for its
// proofs, and the package's users can't import it.

import ./camera/geometry { direction, is_within, point, rotate_back }
import ./camera/levels { is_level, step_in_is_undone, step_out_is_undone }
import ./camera/rules { is_everyday_scale }
import ./camera/view { similarity }
import ./panzoom { Extent, Limits, Point, Rect, View, Viewport }

// From a preset level, a step in and a step out return to exactly that level, wherever each one is
// aimed. At the top level there's no step in to undo.
pub fn step_in_and_out(edit viewport: Viewport, first: Point?, second: Point?) {
  claim if succeeds and is_level(old viewport.limits, old viewport.view.scale) {
    viewport.view.scale == old viewport.view.scale
  }

  proof if is_level(viewport.limits, viewport.view.scale) {
    step_in_is_undone(viewport.limits, viewport.view.scale)
  }

  if viewport.next_level_in() is none { return }
  viewport.zoom_in(first)
  viewport.zoom_out(second)
}

pub fn step_out_and_in(edit viewport: Viewport, first: Point?, second: Point?) {
  claim if succeeds and is_level(old viewport.limits, old viewport.view.scale) {
    viewport.view.scale == old viewport.view.scale
  }

  proof if is_level(viewport.limits, viewport.view.scale) {
    step_out_is_undone(viewport.limits, viewport.view.scale)
  }

  if viewport.next_level_out() is none { return }
  viewport.zoom_out(first)
  viewport.zoom_in(second)
}

// Once its time is up, a flight has ended on exactly the view that a jump would have given.
pub fn fly_or_jump(take viewport: Viewport, view: View, duration: Duration) -> (View, View) {
  claim if succeeds and not (old viewport).is_touched() { identical(result.0, result.1) }

  var flown = copy viewport, jumped = viewport
  _ = flown.fly_to(view, duration)
  flown.advance(duration)
  jumped.set_view(view)
  (flown.view, jumped.view)
}

// Whatever the surroundings become on the way, a flight lands on exactly the view that a jump would
// then give. So if they change back, it lands where it would have without them.
pub fn fly_through(take viewport: Viewport, view: View, events: [Event]) -> ProofOnly<Bool> {
  claim if succeeds { result }

  var flown = viewport
  if not flown.fly_to(view) { return proof_only(true) }
  for event in events {
    invariant identical(flown.flight_target(), view)

    match event {
      :frame(elapsed) => flown.advance(elapsed)
      :resize(window) => flown.resize(window)
      :content(content) => flown.set_content(content)
      :limits(limits) => flown.set_limits(limits)
    }

    if not flown.is_flying() {
      var jumped = copy flown
      jumped.set_view(view)
      return proof_only(identical(flown.view, jumped.view))
    }
  }

  proof_only(true)
}

pub type Event = frame(Duration) | resize(Extent) | content(Rect) | limits(Limits)

// Left alone, a glide ends exactly where the viewport said, whatever its frames are.
pub fn come_to_rest(edit viewport: Viewport, frames: [Duration]) {
  proved require viewport.flight_target() is none  // `fly_through` covers a flight.
  claim if not viewport.is_flying() { identical(viewport.view, (old viewport).resting_view()) }

  for elapsed in frames {
    invariant viewport.flight_target() is none
    invariant identical(viewport.resting_view(), (old viewport).resting_view())

    viewport.advance(elapsed)
  }
}

// A viewport that's made in an empty window gets the view that it would have had with a size.
pub fn make_early_or_late(
  content: Rect,
  empty: Extent,
  window: Extent,
  limits: Limits,
) -> (View, View) {
  require empty.is_empty(), not window.is_empty()
  claim if succeeds { identical(result.0, result.1) }

  var early = Viewport(content, empty, limits)
  early.resize(window)
  (early.view, Viewport(content, window, limits).view)
}

// One that's made before its content has a size gets the view that it would have had afterward.
pub fn load_early_or_late(
  unloaded: Rect,
  content: Rect,
  window: Extent,
  limits: Limits,
) -> (View, View) {
  require unloaded.width == 0.0, unloaded.height == 0.0, not window.is_empty()
  require content.width > 0.0 or content.height > 0.0
  claim if succeeds { identical(result.0, result.1) }

  var early = Viewport(unloaded, window, limits)
  early.set_content(content)
  (early.view, Viewport(content, window, limits).view)
}

// A fit gives the same view just before the window gets its size as just after.
pub fn fit_early_or_late(
  take viewport: Viewport,
  window: Extent,
  area: Rect,
  padding: F64,
) -> (View, View) {
  require viewport.window.is_empty(), not window.is_empty()
  claim if succeeds { identical(result.0, result.1) }

  spec rotation = viewport.fitting_angle()
  var early = copy viewport, late = viewport
  early.fit(area, padding)
  prove identical(early.view.rotation, rotation)
  early.resize(window)
  prove identical(early.view, early.fitted(area, padding, rotation))
  late.resize(window)
  late.fit(area, padding)
  (early.view, late.view)
}

// A window that's minimized and restored shows what it would have if it had gone straight to its
// new size. If that's its old size, the view is as it was.
pub fn minimize_or_not(take viewport: Viewport, empty: Extent, window: Extent) -> (View, View) {
  require not viewport.window.is_empty(), empty.is_empty(), not window.is_empty()
  claim if succeeds { identical(result.0, result.1) }
  claim if succeeds and window == old viewport.window { identical(result.0, old viewport.view) }

  var minimized = copy viewport, straight = viewport
  minimized.resize(empty)
  minimized.resize(window)
  straight.resize(window)
  (minimized.view, straight.view)
}

// The next three say that a position on the screen comes back to within a hundredth of a pixel. So
// `to_screen` undoes `to_world`, and each matrix can stand in for one of them.
pub fn round_trip_error(viewport: Viewport, at: Point) -> Point {
  require has_everyday_camera_and_point(viewport, at)
  claim is_within(result, 0.01)

  spec view = viewport.view
  landed = viewport.to_screen(viewport.to_world(at))
  proof round_trip_comes_back(
    view.center,
    viewport.window.center(),
    at,
    direction(view.rotation),
    view.scale,
  )
  landed - at
}

pub fn transform_error(viewport: Viewport, at: Point) -> Point {
  require has_everyday_camera_and_point(viewport, at)
  claim is_within(result, 0.01)

  spec view = viewport.view
  landed = viewport.transform().apply(viewport.to_world(at))
  proof round_trip_comes_back(
    view.center,
    viewport.window.center(),
    at,
    direction(view.rotation),
    view.scale,
  )
  landed - at
}

pub fn inverse_error(viewport: Viewport, at: Point) -> Point {
  require has_everyday_camera_and_point(viewport, at)
  claim is_within(result, 0.01)

  spec view = viewport.view
  landed = viewport.to_screen(viewport.inverse().apply(at))
  proof round_trip_comes_back(
    view.center,
    viewport.window.center(),
    at,
    direction(view.rotation),
    view.scale,
  )
  landed - at
}

// The numbers of a real viewer, with any content.
fn has_everyday_camera_and_point(viewport: Viewport, at: Point) -> Bool {
  is_within(viewport.view.center, 1e8)
    and is_everyday_scale(viewport.view.scale)
    and is_within(viewport.window.center(), 5e3)
    and is_within(at, 1e4)
}

// The arithmetic of those three.
proof fn round_trip_comes_back(center: Point, middle: Point, at: Point, turn: Point, scale: F64) {
  require is_within(center, 1e8),
    is_within(middle, 1e4),
    is_within(at, 1e4),
    is_everyday_scale(scale)
  require is_within(turn, 1.0), (turn.length_squared() - 1.0).abs() <= 1e-15

  spec forward = similarity(turn * scale, middle + (Point.zero() - center).rotate(turn) * scale)
  spec back = similarity(
    point(turn.x, -turn.y) / scale,
    center + rotate_back(Point.zero() - middle, turn) / scale,
  )
  spec world = center + rotate_back(at - middle, turn) / scale

  claim is_within(middle + (world - center).rotate(turn) * scale - at, 0.01)
  claim is_within(forward.apply(world) - at, 0.01)
  claim is_within(middle + (back.apply(at) - center).rotate(turn) * scale - at, 0.01)
}
