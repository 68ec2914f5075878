// Moves the view so that a point stays under a pointer, and says what the claims mean by that.

import ./bounds { nearest_center, shows_all }
import ./geometry { Extent, Point, Rect, direction, is_within, rotate_back }
import ./rules { Scene, is_everyday_scale, scene_of }
import ./view { View, offset_in_world, pinned }

// A change of view that should show at `to` what was at `from`. `unbounded` is the view that it
// would give if the content had no edges, and `nearest` is the allowed center that's nearest to it.
pub data Pin {
  before: Scene,
  from: Point,
  unbounded: Scene,
  nearest: Point,
  after: Scene,
  to: Point,
}

pub fn pin_of(
  before: View,
  from: Point,
  after: View,
  to: Point,
  content: Rect,
  window: Extent,
) -> Pin {
  unbounded = pinned(before, window, from, to, after.scale, after.rotation)
  Pin {
    before: scene_of(before, content, window),
    from,
    unbounded: scene_of(unbounded, content, window),
    nearest: nearest_center(unbounded, content, window),
    after: scene_of(after, content, window),
    to,
  }
}

// The point lands within a hundredth of a pixel, unless that would take the view out of bounds.
// This holds even if the scale or the rotation has met a limit.
pub spec fn Pin.holds(self) -> Bool {
  opaque

  world = @before.to_world(@from)
  not @has_everyday_scenes_and_points()
    or (is_within(@unbounded.to_screen(world) - @to, 0.01)
      and (not @is_in_bounds() or is_within(@after.to_screen(world) - @to, 0.01)))
}

// The first covers every view that the bounds allow, but takes their word for it. The second
// doesn't, so bounds that were too tight would break the claim.
spec fn Pin.is_in_bounds(self) -> Bool {
  identical(@nearest, @unbounded.center) or @unbounded.is_clear_of_edges()
}

pub spec fn Pin.has_everyday_scenes_and_points(self) -> Bool {
  @before.has_everyday_sizes()
    and @after.has_everyday_sizes()
    and is_within(@before.center, 1e8)
    and is_within(@from, 1e4)
    and is_within(@to, 1e4)
}

// The view with a scale and a rotation that shows at `to` what `start` shows at `from`, or as near
// to that as the content's edges allow.
pub fn pinned_view(
  start: View,
  from: Point,
  to: Point,
  scale: F64,
  rotation: F64,
  content: Rect,
  window: Extent,
) -> View {
  claim identical(result.scale, scale) and identical(result.rotation, rotation)
  claim if shows_all(result, content, window) { identical(result.center, content.center()) }
  claim scene_of(result, content, window).is_over_content()
  claim pin_of(start, from, result, to, content, window).holds()

  unbounded = pinned(start, window, from, to, scale, rotation)
  view = View { ..unbounded, center: nearest_center(unbounded, content, window) }
  spec pin = pin_of(start, from, view, to, content, window)
  proof if pin.has_everyday_scenes_and_points() {
    pinned_point_lands(
      start.center,
      offset_in_world(start, window, from),
      window.center(),
      to,
      direction(rotation),
      scale,
    )
  }

  view
}

// The arithmetic of pinning a point, where `held` is how far the point is from the old center.
pub proof fn pinned_point_lands(
  center: Point,
  held: Point,
  middle: Point,
  to: Point,
  turn: Point,
  scale: F64,
) {
  require is_within(center, 1e8), is_within(held, 4e8), is_within(middle, 1e4), is_within(to, 1e4)
  require is_within(turn, 1.0),
    (turn.length_squared() - 1.0).abs() <= 1e-15,
    is_everyday_scale(scale)

  spec new_center = center + (held - rotate_back(to - middle, turn) / scale)

  claim is_within(middle + (center + held - new_center).rotate(turn) * scale - to, 0.01)
}
