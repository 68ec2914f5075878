// Keeps the view over the content.
//
// Two regions limit where the view's center may be. Both are rectangles around the content's
// center:
// - The box is upright on the screen. Inside it, the content's outermost corners don't pull away
//   from the window's edges. Along an axis where the content is smaller than the window, the box
//   has no width, and that's what centers the content.
// - Two bands, one along each of the content's own axes, keep a rotated view out of the box's empty
//   corners. They're as wide as the content, or wider if that's needed to see its corners.
// Without rotation the box lies inside the bands, and this is the usual clamp on x and on y.
//
// The points here are offsets from the content's center, along the screen's axes and in the world's
// units.

import ./geometry { Extent, Point, Rect, direction, point, rotated_extent }
import ./limits { Limits, nearest_rotation, nearest_scale }
import ./view { View }

pub fn nearest_view(wanted: View, content: Rect, window: Extent, limits: Limits) -> View {
  view = View {
    center: wanted.center,
    scale: nearest_scale(limits, wanted.scale),
    rotation: nearest_rotation(limits, wanted.rotation),
  }

  View { ..view, center: nearest_center(view, content, window) }
}

// The center that's allowed at the view's scale and rotation, and is nearest to the one it has.
pub fn nearest_center(view: View, content: Rect, window: Extent) -> Point {
  claim if shows_all(view, content, window) { identical(result, content.center()) }

  if shows_all(view, content, window) { return content.center() }

  // These are the content's axes, and its half sides along them.
  across = direction(view.rotation)
  down = across.perpendicular()
  half = content.extent().center()

  box = slack(view, content, window)
  reach = [point(half.x, half.y), point(half.x, -half.y)].map(corner => {
    into_box(corner.rotate(across), box)
  })

  half_across = max(half.x, max(reach[0].dot(across).abs(), reach[1].dot(across).abs()))
  half_down = max(half.y, max(reach[0].dot(down).abs(), reach[1].dot(down).abs()))

  // Each step gives the nearest offset that keeps to one more limit. The first band's edge can be
  // followed to the ends of the box, and the second's only as far as the first band reaches.
  wanted = (view.center - content.center()).rotate(across)
  in_box = into_box(wanted, box)
  in_one_band = into_band(in_box, wanted, across, half_across, box.x + box.y, box)
  offset = into_band(in_one_band, wanted, down, half_down, half_across, box)

  // A center that was allowed is returned untouched, since rotating it back would round it.
  if offset == wanted { return view.center }
  content.center() + offset.rotate(direction(-view.rotation))
}

// Whether the content is no larger than the window, at the view's scale and rotation.
pub fn shows_all(view: View, content: Rect, window: Extent) -> Bool {
  size = rotated_extent(content.extent(), view.rotation)
  size.width * view.scale <= window.width and size.height * view.scale <= window.height
}

// How far the center can go each way before the window's edge passes the content's.
fn slack(view: View, content: Rect, window: Extent) -> Point {
  spare = rotated_extent(content.extent(), view.rotation).center() - window.center() / view.scale
  spare.max(Point.zero())
}

fn into_box(offset: Point, box: Point) -> Point {
  point(offset.x.clamp(-box.x, box.x), offset.y.clamp(-box.y, box.y))
}

// Given the offset that's nearest to `wanted` so far, finds the nearest that's in a band too. If
// that's another one, it's on the edge that was crossed, and within `half_length` of its middle.
fn into_band(
  offset: Point,
  wanted: Point,
  axis: Point,
  half_width: F64,
  half_length: F64,
  box: Point,
) -> Point {
  distance = offset.dot(axis).abs()
  if distance <= half_width { return offset }

  // This is on the edge, and sure to be in the box. It then slides along the edge toward `wanted`,
  // as far as the box allows.
  inside = offset * (half_width / distance)
  edge = axis.perpendicular()
  slide = edge * (wanted.dot(edge).clamp(-half_length, half_length) - inside.dot(edge))
  share = min(share_within(inside.x, slide.x, box.x), share_within(inside.y, slide.y, box.y))
  inside + slide * share
}

// How much of a step from `from` stays within `limit` of zero, given that `from` is.
fn share_within(from: F64, step: F64, limit: F64) -> F64 {
  room = if step < 0.0 { limit + from } else { limit - from }
  if step.abs() <= room { 1.0 } else { room / step.abs() }
}
