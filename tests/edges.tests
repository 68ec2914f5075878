// What rotated views do at the content's edges.

import math { pi }
import panzoom { Limits, Rect, View, Viewport, point }
import ./samples { corners_of, is_in_window, is_near, screen }

const photo = Rect { x: 0.0, y: 0.0, width: 4000.0, height: 3000.0 }
const free = Limits { rotation: :free }

test "an edge barely stirs when a finger that has pulled past it trembles" {
  var viewport = Viewport(photo, screen.extent(), free)
  (edge, top) = (point(2000.0, 0.0), point(400.0, 0.0))
  viewport.set_view(View { center: edge, scale: each(8.0, 64.0) })
  for id, x in [300.0, 500.0] { viewport.pointer_down(id, point(x, 100.0)) }
  for id, x in [300.0, 500.0] { viewport.pointer_move(id, point(x, 400.0)) }
  expect is_near(viewport.to_screen(edge), top)
  for y in [401.0, 399.0] {
    viewport.pointer_move(1, point(500.0, y))
    expect (viewport.to_screen(edge) - top).length() <= 10.0
  }

  viewport.pointer_move(1, point(500.0, 400.0))
  expect is_near(viewport.to_screen(edge), top)
}

test "each corner of a tilted photo can be brought into the window" {
  var viewport = Viewport(photo, screen.extent(), free)
  rotation = each(0.005, 0.3, pi / 4.0, 2.0)
  for corner in corners_of(photo) {
    viewport.set_view(View { center: corner, scale: 8.0, rotation })
    expect is_in_window(viewport, corner)
  }
}

test "an area at the edge of a tilted photo is fitted whole, and fills the window" {
  var viewport = Viewport(photo, screen.extent(), free)
  rotation = each(0.005, 0.3, pi / 4.0, 2.0)
  (y, width, height) = each((0.0, 100.0, 100.0), (1000.0, 1.0, 500.0))
  area = Rect { x: 0.0, y, width, height }
  viewport.rotate_by(rotation)
  viewport.fit(area)
  expect corners_of(area).all(corner => is_in_window(viewport, corner))

  (cos, sin) = (rotation.cos().abs(), rotation.sin().abs())
  scale = min(800.0 / (width * cos + height * sin), 600.0 / (width * sin + height * cos))
  expect viewport.view.scale.is_near(scale, 1e-12)
}
