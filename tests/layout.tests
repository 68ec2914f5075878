// Viewports that are made or fitted before their window has a size.

import panzoom { Extent, Rect, View, Viewport, point }

const photo = Rect { x: 0.0, y: 0.0, width: 4000.0, height: 3000.0 }
const face = Rect { x: 3000.0, y: 600.0, width: 400.0, height: 300.0 }
const empty = Extent { width: 0.0, height: 0.0 }
const window = Extent { width: 800.0, height: 600.0 }

test "a viewport that's made in an empty window fits its content once, when it gets a size" {
  var viewport = Viewport(photo, empty)
  viewport.resize(Extent { ..window, height: 0.0 })
  viewport.resize(window)
  expect viewport.view == View { center: point(2000.0, 1500.0), scale: 0.2 }
  viewport.resize(Extent { width: 400.0, height: 300.0 })
  expect viewport.view.scale == 0.2
}

test "the first view is of the content that there is by then" {
  var viewport = Viewport(photo, empty)
  viewport.set_content(Rect { ..photo, width: 8000.0, height: 6000.0 })
  viewport.resize(window)
  expect viewport.view == View { center: point(4000.0, 3000.0), scale: 0.1 }
}

test "a fit in an empty window is made again, unless the view is set first" {
  var viewport = Viewport(photo, empty)
  viewport.fit(face, padding: 150.0)
  var moved = copy viewport
  viewport.resize(window)
  expect viewport.view == View { center: point(3200.0, 750.0), scale: 1.0 }

  saved = View { center: point(1000.0, 1000.0), scale: 2.0 }
  moved.set_view(saved)
  moved.resize(window)
  expect moved.view == saved
}
