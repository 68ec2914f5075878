import math { pi }
import random
import ../tests/samples { angle, corners_of, is_near, magnitude, point_in, screen, window }

test "an upright view scales and shifts" {
  view = View { center: point(100.0, 50.0), scale: 2.0 }
  expect transform(view, window) == Transform { a: 2.0, b: 0.0, c: 0.0, d: 2.0, e: 200.0, f: 200.0 }
  expect inverse(view, window) == Transform { a: 0.5, b: 0.0, c: 0.0, d: 0.5, e: -100.0, f: -100.0 }
  expect visible_bounds(view, window) == Rect { x: -100.0, y: -100.0, width: 400.0, height: 300.0 }
}

test "a positive rotation turns the content clockwise" {
  view = View { center: point(0.0, 0.0), rotation: pi / 2.0 }
  expect is_near(to_screen(view, window, point(10.0, 0.0)), point(400.0, 310.0))
  expect is_near(visible_corners(view, window)[0], point(-300.0, 400.0))
  expect visible_bounds(view, window).width.is_near(600.0, 1e-9)
}

test "the transform, its inverse and the visible region agree" (seed: u32) {
  var rng = random.new(seed)
  view = View {
    center: point_in(edit rng, Rect { x: -1e4, y: -1e4, width: 2e4, height: 2e4 }),
    scale: magnitude(edit rng, 0.01, 100.0),
    rotation: angle(edit rng),
  }

  at = point_in(edit rng, screen)
  world = to_world(view, window, at)
  expect is_near(inverse(view, window).apply(at), world)
  expect is_near(transform(view, window).apply(world), at)
  expect is_near(to_screen(view, window, world), at)

  bounds = visible_bounds(view, window)
  expect bounds.x <= world.x <= bounds.x + bounds.width
  expect bounds.y <= world.y <= bounds.y + bounds.height
  expect bounds.width.is_near(rotated_extent(window, view.rotation).width / view.scale, 1e-6)
  expect bounds.height.is_near(rotated_extent(window, view.rotation).height / view.scale, 1e-6)

  corners = corners_of(screen)
  for i, corner in visible_corners(view, window) {
    expect is_near(transform(view, window).apply(corner), corners[i])
  }
}
