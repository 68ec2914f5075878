// What rotated views do at the content's edges.

import math { pi }
import panzoom { Extent, Point, Rect, View, Viewport, point }
import random
import ./hands { move_to, put_down }
import ./samples {
  angle, between, corners_of, free_rotation, is_in_window, is_near, magnitude, photo, point_in,
  screen, turn_for, turned_around, window,
}

test "an edge barely stirs when a finger that has pulled past it trembles" {
  var viewport = Viewport(photo, window, free_rotation)
  (edge, top) = (point(2000.0, 0.0), point(400.0, 0.0))
  viewport.set_view(View { center: edge, scale: each(8.0, 64.0) })
  for id, x in [300.0, 500.0] { viewport.pointer_down(id, point(x, 100.0)) }
  for id, x in [300.0, 500.0] { viewport.pointer_move(id, point(x, 400.0)) }
  expect is_near(viewport.to_screen(edge), top)

  // The last two are a pixel past a twist of 5 degrees, where the view starts to turn.
  for y in [401.0, 399.0, 418.5, 381.5] {
    viewport.pointer_move(1, point(500.0, y))
    expect (viewport.to_screen(edge) - top).length() <= 10.0
  }

  viewport.pointer_move(1, point(500.0, 400.0))
  expect is_near(viewport.to_screen(edge), top)
}

test "each corner of a tilted photo can be brought into the window" {
  var viewport = Viewport(photo, window, free_rotation)
  rotation = each(0.005, 0.3, pi / 4.0, 2.0)
  for corner in corners_of(photo) {
    viewport.set_view(View { center: corner, scale: 8.0, rotation })
    expect is_in_window(viewport, corner)
  }
}

test "an area at the edge of a tilted photo is fitted whole, and fills the window" {
  var viewport = Viewport(photo, window, free_rotation)
  rotation = each(0.005, 0.3, pi / 4.0, 2.0)
  (y, width, height) = each((0.0, 100.0, 100.0), (1000.0, 1.0, 500.0))
  area = Rect { x: 0.0, y, width, height }
  viewport.rotate_by(rotation)
  viewport.fit(area)
  expect corners_of(area).all(corner => is_in_window(viewport, corner))

  (cos, sin) = (rotation.cos().abs(), rotation.sin().abs())
  scale = min(800.0 / (width * cos + height * sin), 600.0 / (width * sin + height * cos))
  expect viewport.view.scale.is_near(scale, 1e-12)
}

fn any_direction(edit rng: random.Rng) -> Point {
  turn = between(edit rng, -pi, pi)
  point(turn.cos(), turn.sin())
}

// A view at an edge, and often near a corner, of content whose shorter side on the screen is at
// least the window's diagonal.
fn at_an_edge(edit rng: random.Rng, size: Extent) -> Viewport {
  scale = magnitude(edit rng, 0.02, 60.0)
  diagonal = size.width.hypot(size.height) / scale
  width = diagonal * (1.0 + magnitude(edit rng, 1e-3, 1e4))
  height = diagonal * (1.0 + magnitude(edit rng, 1e-3, 1e4))
  var viewport = Viewport(Rect { ..photo, width, height }, size, free_rotation)
  (corners, first) = (corners_of(viewport.content), rng.below(4))
  next = corners[(first + 1 + 2 * rng.below(2)) % 4]
  center = corners[first].mix(next, magnitude(edit rng, 1e-5, 1.0))
  viewport.set_view(View { center, scale, rotation: angle(edit rng) })
  viewport
}

// The most pixels by which anything that was in the window has moved.
fn motion(before: Viewport, after: Viewport) -> F64 {
  before.visible_corners()
      .map(world => (after.to_screen(world) - before.to_screen(world)).length())
      .max()
    else panic("no corners")
}

test "no tremor makes the picture leap, at any edge, corner, rotation, twist or scale" (seed: u32) {
  var rng = random.new(seed)
  for _ in 0..100 {
    var viewport = at_an_edge(edit rng, window)
    first = point_in(edit rng, screen)
    fingers = [first, first + any_direction(edit rng) * 200.0]
    pull = point(between(edit rng, -300.0, 300.0), between(edit rng, -300.0, 300.0))
    put_down(edit viewport, fingers)
    for degrees in [0.0, 5.0, -5.0, 30.0, -30.0, between(edit rng, -40.0, 40.0)] {
      pivot = fingers[0].mix(fingers[1], 0.5)
      ends = fingers.map(at => turned_around(at, pivot, degrees.to_radians()) + pull)
      move_to(edit viewport, ends)
      before = copy viewport
      viewport.pointer_move(1, ends[1] + any_direction(edit rng))
      expect motion(before, viewport) <= 10.0
    }
  }
}

// The bounds are touchiest near a quarter turn, and the view turns fastest while it catches up.
test "no tremor makes the picture leap when a partial twist has just set it upright" (seed: u32) {
  var rng = random.new(seed)
  for _ in 0..100 {
    var viewport = at_an_edge(edit rng, window)
    twist = between(edit rng, -30.0, 30.0).to_radians()
    first = point_in(edit rng, screen)
    fingers = [first, first + any_direction(edit rng) * 200.0]
    pivot = fingers[0].mix(fingers[1], 0.5)
    pull = point(between(edit rng, -300.0, 300.0), between(edit rng, -300.0, 300.0))
    viewport.rotate_by(-turn_for(twist), pivot)
    for id, at in fingers { viewport.pointer_down(id, turned_around(at, pivot, -twist)) }
    for id, at in fingers { viewport.pointer_move(id, at + pull) }
    before = copy viewport
    viewport.pointer_move(1, fingers[1] + pull + any_direction(edit rng))
    expect motion(before, viewport) <= 10.0
  }
}

test "a slight tilt moves the view by what the window and the pull allow, not the content" (
  seed: u32,
) {
  var rng = random.new(seed)
  for _ in 0..100 {
    (width, height) = (between(edit rng, 50.0, 2e3), between(edit rng, 50.0, 2e3))
    var viewport = at_an_edge(edit rng, Extent { width, height })
    (view, pull) = (viewport.view, magnitude(edit rng, 1.0, 1e4))
    pulled = View { ..view, center: view.center + any_direction(edit rng) * pull / view.scale }
    viewport.set_view(pulled)
    before = copy viewport
    tilt = magnitude(edit rng, 1e-6, 0.01)
    viewport.set_view(View { ..pulled, rotation: view.rotation + tilt })

    // A narrow window has to slide a long way to keep a tilted corner in sight.
    reach = width.hypot(height).powi(3) / min(width, height).powi(2)
    expect motion(before, viewport) <= tilt * (reach + pull)
  }
}

// A tilted view that the bounds allow. It's often at the very limit, or centered along one axis.
fn showing_background(edit rng: random.Rng) -> Viewport {
  loop {
    (width, height) = (magnitude(edit rng, 10.0, 1e4), magnitude(edit rng, 10.0, 1e4))
    size = Extent { width: between(edit rng, 50.0, 2e3), height: between(edit rng, 50.0, 2e3) }
    var viewport = Viewport(Rect { ..photo, width, height }, size, free_rotation)
    center = viewport.content.center().mix(point_in(edit rng, viewport.content), 1.5)
    scale = F64(1).ldexp(rng.below(7) - 2)
    viewport.set_view(View { center, scale, rotation: angle(edit rng) })
    corners = viewport.visible_corners()
    if not corners.all(at => 0.0 <= at.x <= width and 0.0 <= at.y <= height) { return viewport }
  }
}

// Puts the viewport at the view from which a zoom and a turn around `at` lead to its present one.
// Returns none if the bounds don't allow that view.
fn before_move(take viewport: Viewport, at: Point, zoom: F64, turn: F64) -> Viewport? {
  (view, held) = (viewport.view, viewport.to_world(at))
  center = held + (view.center - held).rotate(point(turn.cos(), turn.sin())) * zoom
  viewport.set_view(View { center, scale: view.scale / zoom, rotation: view.rotation - turn })
  if is_near(viewport.view.center, center, 1e-9) { viewport } else { none }
}

// How much farther than the view the fingers have to go, to turn it by `turn`.
fn ignored_twist(turn: F64) -> F64 {
  max(5.0 - turn.abs().to_degrees() / 6.0, 0.0).to_radians().copysign(turn)
}

test "fingers and pans hold their points into any allowed view that shows background" (seed: u32) {
  var rng = random.new(seed)
  for _ in 0..50 {
    goal = showing_background(edit rng)
    first = point_in(edit rng, screen)
    ends = [first, first + any_direction(edit rng) * 200.0]
    held = ends.map(at => goal.to_world(at))

    var panned = copy goal
    panned.pan_by(any_direction(edit rng) * 300.0)
    var dragged = copy panned, pinched = copy panned
    panned.pan_by(first - panned.to_screen(held[0]))
    expect is_near(panned.to_screen(held[0]), first)

    dragged.pointer_down(0, dragged.to_screen(held[0]))
    dragged.pointer_move(0, first)
    expect is_near(dragged.to_screen(held[0]), first)

    pinched.zoom_by(magnitude(edit rng, 0.5, 2.0))
    away = between(edit rng, -1.0, 1.0)
    pinched.rotate_by(away)
    for id, world in held { pinched.pointer_down(id, pinched.to_screen(world)) }
    pivot = ends[0].mix(ends[1], 0.5)
    for id, at in ends {
      pinched.pointer_move(id, turned_around(at, pivot, ignored_twist(-away)))
    }

    for id, at in ends { expect is_near(pinched.to_screen(held[id]), at) }
  }
}

test "zooms and turns hold their point into any allowed view that shows background" (seed: u32) {
  var rng = random.new(seed), tried = 0
  while tried < 40 {
    goal = showing_background(edit rng)
    (at, kind) = (point_in(edit rng, screen), tried % 4)
    (zoom, turn) = if kind == 3 { (1.0, between(edit rng, -0.5, 0.5)) } else { (0.5, 0.0) }
    var viewport = before_move(goal, at, zoom, turn) else continue
    match kind {
      0 => viewport.wheel(at, -4.0)
      1 => viewport.zoom_by(zoom, at)
      2 => viewport.zoom_out(at)
      else => viewport.rotate_by(turn, at)
    }

    expect is_near(viewport.to_screen(goal.to_world(at)), at)
    tried += 1
  }
}
