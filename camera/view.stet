// Where the camera is, and how that maps the world to a window.

import ./geometry { Extent, Point, Rect, Transform, direction, point, rotate_back, rotated_extent }

// Less than this many pixels is taken for rounding. Bounding a tilted view again can shift it by
// its last digits, so exact comparisons would see moves that nobody made.
pub const pixel_rounding = 1e-6

pub data View {
  center: Point,        // The point of the world that's in the middle of the window.
  scale: F64 = 1.0,     // Pixels for each unit of the world.
  rotation: F64 = 0.0,  // How far the content is turned clockwise on the screen, in radians.
}

// A movement of the content on the screen. What was at `from` goes to `to`, and the content is
// magnified by `zoom_factor` around that point. It ends at `final_rotation`, or else doesn't turn.
pub data Move { from: Point, to: Point, zoom_factor: F64 = 1.0, final_rotation: F64? = none }

// This works from the center and not through the matrix, so that it loses no precision when the
// view is zoomed in far from the world's origin.
pub fn to_screen(view: View, window: Extent, world: Point) -> Point {
  window.center() + (world - view.center).rotate(direction(view.rotation)) * view.scale
}

pub fn to_world(view: View, window: Extent, screen: Point) -> Point {
  view.center + offset_in_world(view, window, screen)
}

// The view with a new scale and rotation that shows at `to` what `view` shows at `from`.
pub fn pinned(
  view: View,
  window: Extent,
  from: Point,
  to: Point,
  scale: F64,
  rotation: F64,
) -> View {
  next = View { ..view, scale, rotation }

  // The offsets are subtracted first, so that if they're equal the center isn't rounded.
  shift = offset_in_world(view, window, from) - offset_in_world(next, window, to)
  View { ..next, center: view.center + shift }
}

// How far a point of the window is from its middle, in the world's units and along its axes.
pub fn offset_in_world(view: View, window: Extent, screen: Point) -> Point {
  rotate_back(screen - window.center(), direction(view.rotation)) / view.scale
}

// How many pixels the picture slides on the screen, between views of one scale and rotation.
pub fn pan_between(before: View, after: View) -> Point {
  (before.center - after.center).rotate(direction(after.rotation)) * after.scale
}

// Whether two views differ by no more than the rounding of their centers.
pub fn look_alike(one: View, other: View) -> Bool {
  one.scale == other.scale
    and one.rotation == other.rotation
    and (one.center - other.center).length() * one.scale <= pixel_rounding
}

pub fn transform(view: View, window: Extent) -> Transform {
  similarity(direction(view.rotation) * view.scale, to_screen(view, window, Point.zero()))
}

pub fn inverse(view: View, window: Extent) -> Transform {
  turn = direction(view.rotation)
  similarity(point(turn.x, -turn.y) / view.scale, to_world(view, window, Point.zero()))
}

pub fn similarity(x_axis: Point, origin: Point) -> Transform {
  Transform { a: x_axis.x, b: x_axis.y, c: -x_axis.y, d: x_axis.x, e: origin.x, f: origin.y }
}

pub fn visible_corners(view: View, window: Extent) -> [Point; 4] {
  [
    to_world(view, window, point(0.0, 0.0)),
    to_world(view, window, point(window.width, 0.0)),
    to_world(view, window, point(window.width, window.height)),
    to_world(view, window, point(0.0, window.height)),
  ]
}

pub fn visible_bounds(view: View, window: Extent) -> Rect {
  corners = visible_corners(view, window)
  low = corners[0].min(corners[1]).min(corners[2]).min(corners[3])
  high = corners[0].max(corners[1]).max(corners[2]).max(corners[3])
  Rect { x: low.x, y: low.y, width: high.x - low.x, height: high.y - low.y }
}

// The largest scale at which an area fits in the window, with `padding` pixels left on every side.
// It's infinite for a single point, and 0 if the padding leaves no room.
pub fn fitting_scale(area: Extent, rotation: F64, window: Extent, padding: F64) -> F64 {
  size = rotated_extent(area, rotation)
  min(
    side_scale(size.width, window.width, padding),
    side_scale(size.height, window.height, padding),
  )
}

fn side_scale(side: F64, window_side: F64, padding: F64) -> F64 {
  if side == 0.0 { F64.infinity() } else { max(window_side - 2.0 * padding, 0.0) / side }
}
