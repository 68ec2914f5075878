import math { pi }
import panzoom { Extent, Invalid, Limits, Rect, View, Viewport, point }
import ./samples { free_rotation, photo, photo_middle, window }

test "a view is brought within the limits" {
  limits = Limits { min_scale: 0.5, max_scale: 4.0, rotation: :between(-0.5, 1.0) }
  var viewport = Viewport(photo, window, limits)
  viewport.set_view(View { center: photo_middle, scale: 9.0, rotation: 2.0 })
  expect viewport.view == View { center: photo_middle, scale: 4.0, rotation: 1.0 }
  viewport.set_view(View { center: photo_middle, scale: 0.1, rotation: -2.0 })
  expect viewport.view == View { center: photo_middle, scale: 0.5, rotation: -0.5 }
  viewport.set_view(View { center: photo_middle, scale: 3.0, rotation: 0.25 })
  expect viewport.view == View { center: photo_middle, scale: 3.0, rotation: 0.25 }
}

test "a rotated view that's out of bounds goes to the nearest one that's allowed" {
  var viewport = Viewport(photo, window, free_rotation)
  viewport.set_view(View { center: point(2000.0, each(-3000.0, -1e9)), scale: 2.0, rotation: 0.5 })

  // It comes straight in, until the content's top edge passes through a corner of the window.
  expect viewport.view.center.x.is_near(2000.0, 1e-6)
  expect viewport.to_world(point(0.0, 0.0)).y.is_near(0.0, 1e-6)
}

test "new limits apply at once" {
  var viewport = Viewport(photo, window, free_rotation)
  viewport.set_view(View { center: photo_middle, scale: 8.0, rotation: 1.0 })
  viewport.set_limits(Limits { max_scale: 2.0 })
  expect viewport.view == View { center: photo_middle, scale: 2.0, rotation: 0.0 }
}

test "a free rotation is kept within half a turn" {
  var viewport = Viewport(photo, window, free_rotation)
  viewport.set_view(View { center: photo_middle, rotation: 7.5 * pi })
  expect viewport.view.rotation.is_near(-pi / 2.0, 1e-12)
}

test "resizing keeps the same point in the middle of the window" {
  var viewport = Viewport(photo, window)
  viewport.set_view(View { center: point(1000.0, 1000.0), scale: 2.0 })
  viewport.resize(Extent { width: 400.0, height: 200.0 })
  expect viewport.to_world(point(200.0, 100.0)) == point(1000.0, 1000.0)
  expect viewport.visible_bounds() == Rect { x: 900.0, y: 950.0, width: 200.0, height: 100.0 }
}

test "a number that can't be used is refused" {
  bad = each(F64.nan(), F64.infinity(), -F64.infinity(), 1e25)
  var viewport = Viewport(photo, window)
  before = viewport.view
  expect Viewport(Rect { ..photo, x: bad }, window) fails Invalid.content
  expect viewport.set_content(Rect { ..photo, y: bad }) fails Invalid.content
  expect viewport.set_content(Rect { ..photo, height: bad }) fails Invalid.content
  expect viewport.resize(Extent { ..window, width: bad }) fails Invalid.window
  expect viewport.set_limits(Limits { max_scale: bad }) fails Invalid.limits
  expect viewport.set_limits(Limits { rotation: :between(0.0, bad) }) fails Invalid.limits
  expect viewport.set_view(View { center: point(0.0, bad) }) fails Invalid.view
  expect viewport.set_view(View { center: photo_middle, scale: bad }) fails Invalid.view
  expect viewport.set_view(View { center: photo_middle, rotation: bad }) fails Invalid.view
  expect viewport.view == before
}

test "negative sizes and backward limits are refused" {
  expect Viewport(Rect { ..photo, width: -1.0 }, window) fails Invalid.content
  expect Viewport(photo, Extent { ..window, height: -1.0 }) fails Invalid.window
  expect Viewport(photo, window, Limits { min_scale: each(0.0, 0.9e-24) }) fails Invalid.limits
  expect Viewport(photo, window, Limits { min_scale: 2.0, max_scale: 1.0 }) fails Invalid.limits
  expect Viewport(photo, window, Limits { rotation: :between(1.0, 0.0) }) fails Invalid.limits
}

test "content is centered when the window grows past it, or when it shrinks" {
  var viewport = Viewport(photo, window)
  viewport.set_view(View { center: point(-50.0, -50.0) })
  expect viewport.to_screen(point(0.0, 0.0)) == point(0.0, 0.0)
  viewport.resize(Extent { width: 5000.0, height: 600.0 })
  expect viewport.to_screen(point(0.0, 0.0)) == point(500.0, 0.0)
  viewport.set_content(Rect { x: 10.0, y: 10.0, width: 20.0, height: 40.0 })
  expect viewport.to_screen(point(20.0, 30.0)) == point(2500.0, 300.0)
}

test "the smallest and largest scales that the message names are accepted" {
  expect Viewport(photo, window, Limits { min_scale: 1e-24, max_scale: 1e24 }) succeeds
}

test "a deceleration runs from 100 to 100,000, and any other changes nothing" {
  var viewport = Viewport(photo, window)
  deceleration = each(50.0, 99.999, 100_000.001, 0.0, -2000.0, F64.nan(), F64.infinity())
  expect Viewport(photo, window, Limits { deceleration }) fails Invalid.limits
  expect viewport.set_limits(Limits { min_scale: 2.0, deceleration }) fails Invalid.limits
  expect viewport.limits == Limits { deceleration: 2000.0 } and viewport.view.scale == 0.2
  expect viewport.set_limits(Limits { deceleration: each(100.0, 100_000.0) }) succeeds
}
