import math { pi }
import random
import ../tests/samples { angle, between, corners_of, is_near, magnitude, point_in, window }
import ./view { to_screen, visible_bounds, visible_corners }

const banner = Rect { x: 100.0, y: 200.0, width: 4000.0, height: 1000.0 }

test "an upright view stops at the content's edges" {
  expect nearest_center(View { center: point(-9e9, 9e9) }, banner, window) == point(500.0, 900.0)
  expect nearest_center(View { center: point(9e9, 600.0) }, banner, window) == point(3700.0, 600.0)
}

test "content is centered along each axis where it's smaller than the window" {
  corner = point(0.0, 0.0)
  expect nearest_center(View { center: corner, scale: 0.5 }, banner, window) == point(900.0, 700.0)
  expect nearest_center(View { center: corner, scale: 0.1 }, banner, window) == point(2100.0, 700.0)
}

test "a quarter turn swaps the window's sides" {
  view = View { center: point(0.0, 0.0), rotation: pi / 2.0 }
  expect is_near(nearest_center(view, banner, window), point(400.0, 600.0))
}

test "a rotated view can't wander into the empty space beside the content" {
  view = View { center: point(2100.0, -500.0), scale: 10.0, rotation: pi / 4.0 }
  expect is_near(nearest_center(view, banner, window), point(2100.0, 200.0))
}

data Sample { content: Rect, window: Extent, view: View }

// The content may be a thin strip or a line, and the center may be far outside it.
fn any_sample(edit rng: random.Rng) -> Sample {
  content = Rect {
    x: between(edit rng, -1e3, 1e3),
    y: between(edit rng, -1e3, 1e3),
    width: magnitude(edit rng, 1.0, 1e4),
    height: if rng.below(8) == 0 { 0.0 } else { magnitude(edit rng, 1.0, 1e4) },
  }

  away = direction(between(edit rng, -pi, pi)) * magnitude(edit rng, 1.0, 2e4)
  Sample {
    content,
    window: Extent { width: between(edit rng, 50.0, 2e3), height: between(edit rng, 50.0, 2e3) },
    view: View {
      center: content.center() + away,
      scale: magnitude(edit rng, 0.05, 100.0),
      rotation: angle(edit rng),
    },
  }
}

fn Sample.aimed_at(self, center: Point) -> View {
  View { ..@view, center: nearest_center(View { ..@view, center }, @content, @window) }
}

fn Sample.corners_on_screen(self, view: View) -> List<Point> {
  corners_of(@content).map(corner => to_screen(view, @window, corner))
}

fn span(numbers: [F64]) -> (F64, F64) {
  (numbers.min() else panic("no corners"), numbers.max() else panic("no corners"))
}

fn covers_or_is_centered(edges: [F64], window_side: F64) -> Bool {
  (low, high) = span(edges)
  if high - low <= window_side { return (low + high).is_near(window_side, 1e-6) }
  low <= 1e-6 and high >= window_side - 1e-6
}

test "along each axis of the screen, the content spans the window or is centered" (seed: u32) {
  var rng = random.new(seed)
  for _ in 0..50 {
    sample = any_sample(edit rng)
    corners = sample.corners_on_screen(sample.aimed_at(sample.view.center))
    expect covers_or_is_centered(corners.map(corner => corner.x), sample.window.width)
    expect covers_or_is_centered(corners.map(corner => corner.y), sample.window.height)
  }
}

// Two rectangles overlap unless one of their four axes separates them. The test above has the
// screen's axes, and this has the content's.
test "some of the content is always in the window" (seed: u32) {
  var rng = random.new(seed)
  for _ in 0..50 {
    sample = any_sample(edit rng)
    content = sample.content
    corners = visible_corners(sample.aimed_at(sample.view.center), sample.window)
    (left, right) = span(corners.map(corner => corner.x))
    (top, bottom) = span(corners.map(corner => corner.y))
    expect left < content.x + content.width and right > content.x
    expect top < content.y + content.height and bottom > content.y
  }
}

test "aiming at any point of the content brings it into the window" (seed: u32) {
  var rng = random.new(seed)
  for _ in 0..50 {
    sample = any_sample(edit rng)
    content = sample.content
    inner = point_in(edit rng, content)
    target = point(
      [content.x, inner.x, content.x + content.width][rng.below(3)],
      [content.y, inner.y, content.y + content.height][rng.below(3)],
    )

    on_screen = to_screen(sample.aimed_at(target), sample.window, target)
    expect -1e-6 <= on_screen.x <= sample.window.width + 1e-6
    expect -1e-6 <= on_screen.y <= sample.window.height + 1e-6
  }
}

test "an upright view is clamped on x and on y, exactly" (seed: u32) {
  var rng = random.new(seed)
  for _ in 0..50 {
    sample = any_sample(edit rng)
    (view, content) = (View { ..sample.view, rotation: 0.0 }, sample.content)
    room = (content.extent().center() - sample.window.center() / view.scale).max(Point.zero())
    away = view.center - content.center()
    clamped = away.min(room).max(-room)
    expect nearest_center(view, content, sample.window)
      == if clamped == away { view.center } else { content.center() + clamped }
  }
}

test "a view is allowed if the content only just holds its window" (seed: u32) {
  var rng = random.new(seed)
  for _ in 0..50 {
    sample = any_sample(edit rng)
    seen = visible_bounds(sample.view, sample.window)
    (wider, taller) = (sample.content.width, sample.content.height)
    content = Rect {
      x: seen.x - wider * F64(rng.below(2)),
      y: seen.y - taller * F64(rng.below(2)),
      width: seen.width + wider,
      height: seen.height + taller,
    }

    expect is_near(nearest_center(sample.view, content, sample.window), sample.view.center, 1e-9)
  }
}

test "a view that's been bounded stays put, and a small push never makes it jump" (seed: u32) {
  var rng = random.new(seed)
  for _ in 0..50 {
    sample = any_sample(edit rng)
    center = sample.aimed_at(sample.view.center).center
    expect is_near(sample.aimed_at(center).center, center, 1e-9)

    push = direction(between(edit rng, -pi, pi)) * magnitude(edit rng, 0.01, 100.0)
    expect is_near(sample.aimed_at(sample.view.center + push).center, center, push.length() + 1e-9)
  }
}

// The allowed centers make a convex region. So one of them is the nearest exactly when no other
// lies beyond it, looking toward the center that was asked for.
test "no allowed center is nearer than the one that's chosen" (seed: u32) {
  var rng = random.new(seed)
  for _ in 0..50 {
    sample = any_sample(edit rng)
    chosen = sample.aimed_at(sample.view.center).center
    missed = sample.view.center - chosen
    for _ in 0..10 {
      push = direction(between(edit rng, -pi, pi)) * magnitude(edit rng, 0.1, 1e4)
      to_other = sample.aimed_at(chosen + push).center - chosen

      // The rounding in each of the two vectors is multiplied by the length of the other.
      expect to_other.dot(missed) <= 1e-9 * (missed.length() + to_other.length())
    }
  }
}
