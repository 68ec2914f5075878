import math { pi }
import panzoom { Extent, Invalid, Limits, Rect, View, Viewport, point }
import random
import ./samples { angle, between, corners_of, free_rotation, is_in_window, magnitude, window }

const content = Rect { x: 0.0, y: 0.0, width: 4000.0, height: 2000.0 }
const area = Rect { x: 1000.0, y: 1000.0, width: 100.0, height: 200.0 }

test "the first view shows all of the content" {
  expect Viewport(content, window).view == View { center: point(2000.0, 1000.0), scale: 0.2 }
}

test "an area fills the window, less its padding" {
  var viewport = Viewport(content, window)
  viewport.fit(area)
  expect viewport.view == View { center: point(1050.0, 1100.0), scale: 3.0 }
  viewport.fit(area, padding: 100.0)
  expect viewport.view == View { center: point(1050.0, 1100.0), scale: 2.0 }
  viewport.fit(Rect { ..area, width: 600.0 }, padding: 100.0)
  expect viewport.view == View { center: point(1300.0, 1100.0), scale: 1.0 }
}

test "an area is fitted at the rotation that the limits allow" {
  viewport = Viewport(content, window, Limits { rotation: :between(0.0, pi / 2.0) })
  view = viewport.view_of(area, rotation: 3.0)
  expect view.rotation == pi / 2.0 and view.scale.is_near(4.0, 1e-12)
}

test "a fit keeps the present rotation, unless it's given another" {
  var viewport = Viewport(content, window, free_rotation)
  viewport.rotate_by(pi / 2.0)
  expect viewport.view_of(area, rotation: 0.0) == View { center: point(1050.0, 1100.0), scale: 3.0 }
  view = viewport.view_of(area)
  expect view.rotation == pi / 2.0 and view.scale.is_near(4.0, 1e-12)
  viewport.fit(area)
  expect viewport.view == view
}

test "a point is shown at the largest scale, and a line by its length" {
  viewport = Viewport(content, window)
  expect viewport.view_of(Rect { ..area, width: 0.0, height: 0.0 }).scale == 64.0
  expect viewport.view_of(Rect { ..area, height: 0.0 }).scale == 8.0
}

test "with no room, the scale is the smallest" {
  expect Viewport(content, window).view_of(area, padding: 500.0).scale == 1.0 / 64.0
  expect Viewport(content, Extent { width: 0.0, height: 0.0 }).view.scale == 1.0 / 64.0
}

test "a bad area is refused" {
  var viewport = Viewport(content, window)
  expect viewport.fit(Rect { ..area, width: -1.0 }) fails Invalid.area
  expect viewport.fit(area, padding: each(F64.nan(), -1.0)) fails Invalid.area
  expect viewport.view_of(area, rotation: F64.nan()) fails Invalid.angle
}

test "a fitted part of the content is all visible, and as large as it can be" (seed: u32) {
  var rng = random.new(seed)
  for _ in 0..50 {
    whole = Rect { ..content, height: magnitude(edit rng, 1.0, 1e4) }
    width = whole.width * magnitude(edit rng, 0.001, 1.0)
    height = whole.height * magnitude(edit rng, 0.001, 1.0)

    // The content's edges are where the bounds are most likely to push the area out of view.
    x = (whole.width - width) * between(edit rng, -0.5, 1.5).clamp(0.0, 1.0)
    y = (whole.height - height) * between(edit rng, -0.5, 1.5).clamp(0.0, 1.0)
    var viewport = Viewport(whole, window, Limits { max_scale: 1e6, rotation: :free })
    viewport.set_view(View { ..viewport.view, rotation: angle(edit rng) })
    part = Rect { x, y, width, height }
    viewport.fit(part)

    corners = corners_of(part).map(corner => viewport.to_screen(corner))
    expect corners.all(at => -1e-6 <= at.x <= 800.000001 and -1e-6 <= at.y <= 600.000001)
    expect corners.any(a => corners.any(b => a.x - b.x > 799.999999 or a.y - b.y > 599.999999))
  }
}

test "an area near an edge is all visible, whatever the window, padding and largest scale" (
  seed: u32,
) {
  var rng = random.new(seed)
  for _ in 0..50 {
    (width, height) = (magnitude(edit rng, 0.1, 1e3), magnitude(edit rng, 0.1, 1e3))
    part = Rect { ..area, width, height }
    [left, top, right, bottom] = List.filled_by(
      4,
      _ => magnitude(edit rng, 0.01, 1e5) * F64(rng.below(3)),
    ) else panic("four sides")
    whole = Rect {
      x: part.x - left,
      y: part.y - top,
      width: left + width + right,
      height: top + height + bottom,
    }

    size = Extent { width: between(edit rng, 50.0, 2e3), height: between(edit rng, 50.0, 2e3) }
    limits = Limits { min_scale: 1e-4, max_scale: magnitude(edit rng, 1.0, 1e4), rotation: :free }
    var viewport = Viewport(whole, size, limits)
    viewport.rotate_by(angle(edit rng))
    viewport.fit(part, padding: between(edit rng, 0.0, 20.0) * F64(rng.below(2)))
    expect corners_of(part).all(corner => is_in_window(viewport, corner))
  }
}
