// Keeps the view over the content.
//
// Two regions limit where the view's center may be. Both are rectangles around the content's
// center:
// - The box is upright on the screen. Inside it, the content's outermost corners don't pull away
//   from the window's edges. Along an axis where the content is smaller than the window, the box
//   has no width, and that's what centers the content.
// - Two bands, one along each of the content's own axes, keep a rotated view out of the box's empty
//   corners. They're as wide as the content, or wider if that's needed to see its corners.
// Without rotation the box lies inside the bands, and this is the usual clamp on x and on y.
//
// The points here are offsets from the content's center, along the screen's axes and in the world's
// units.

import ./geometry { Extent, Point, Rect, direction, point, rotated_extent }
import ./view { View }

// The center that's allowed at the view's scale and rotation, and is nearest to the one it has.
pub fn nearest_center(view: View, content: Rect, window: Extent) -> Point {
  claim if shows_all(view, content, window) { identical(result, content.center()) }

  if shows_all(view, content, window) { return content.center() }

  // These are the content's axes, and its half sides along them.
  across = direction(view.rotation)
  down = across.perpendicular()
  half = content.extent().center()

  box = slack(view, content, window)
  reach = [point(half.x, half.y), point(half.x, -half.y)].map(corner => {
    into_box(corner.rotate(across), box)
  })

  wanted = (view.center - content.center()).rotate(across)
  var offset = into_box(wanted, box)
  for (axis, half_side) in [(across, half.x), (down, half.y)] {
    half_width = max(half_side, max(reach[0].dot(axis).abs(), reach[1].dot(axis).abs()))
    offset = into_band(offset, axis, half_width, box)
  }

  // A center that was allowed is returned untouched, since rotating it back would round it.
  if offset == wanted { return view.center }
  content.center() + offset.rotate(direction(-view.rotation))
}

// Whether the content is no larger than the window, at the view's scale and rotation.
pub fn shows_all(view: View, content: Rect, window: Extent) -> Bool {
  size = rotated_extent(content.extent(), view.rotation)
  size.width * view.scale <= window.width and size.height * view.scale <= window.height
}

// How far the center can go each way before the window's edge passes the content's.
fn slack(view: View, content: Rect, window: Extent) -> Point {
  spare = rotated_extent(content.extent(), view.rotation).center() - window.center() / view.scale
  spare.max(Point.zero())
}

fn into_box(offset: Point, box: Point) -> Point {
  point(offset.x.clamp(-box.x, box.x), offset.y.clamp(-box.y, box.y))
}

// Moves an offset that's in the box to the nearest one that's in the band too.
fn into_band(offset: Point, axis: Point, half_width: F64, box: Point) -> Point {
  distance = offset.dot(axis)
  if distance.abs() <= half_width { return offset }

  // Both of these are on the band's edge. The first is sure to be in the box, and the second is the
  // nearest, so the answer is as far toward the second as the box allows.
  inside = offset * (half_width / distance.abs())
  nearest = offset - axis * (distance - half_width.copysign(distance))
  share = min(share_within(inside.x, nearest.x, box.x), share_within(inside.y, nearest.y, box.y))
  inside.mix(nearest, share)
}

// How much of the way from `from` to `to` is within `limit` of zero, given that `from` is.
fn share_within(from: F64, to: F64, limit: F64) -> F64 {
  if to.abs() <= limit { 1.0 } else { (limit.copysign(to) - from) / (to - from) }
}
