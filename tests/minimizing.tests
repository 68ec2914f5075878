// Windows that are empty for a while, and then come back.

import panzoom { Extent, Limits, Rect, View, Viewport, point }
import ./samples { is_near, screen }

const strip = Rect { x: 0.0, y: 0.0, width: 8000.0, height: 100.0 }
const empty = Extent { width: 0.0, height: 0.0 }

// The window's middle is off the strip, which an empty window doesn't allow.
fn tilted_strip() -> Viewport {
  var viewport = Viewport(strip, screen.extent(), Limits { rotation: :free })
  viewport.set_view(View { center: strip.center(), rotation: 0.2 })
  viewport.pan_by(point(0.0, 250.0))
  expect is_near(viewport.view.center, point(3950.3327, -118.4992), 1e-4)
  viewport
}

test "a tilted strip comes back exactly as it was" {
  var viewport = tilted_strip()
  viewport.resize(each(empty, Extent { ..empty, width: 800.0 }))
  viewport.resize(each(screen.extent(), Extent { width: 1000.0, height: 700.0 }))
  expect viewport.view == tilted_strip().view
}
