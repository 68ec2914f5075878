// Keeps the view over the content.
//
// Two regions limit where the view's center may be. Both are rectangles around the content's
// center:
// - The box is upright on the screen. Inside it, the content's outermost corners don't pull away
//   from the window's edges. Along an axis where the content is smaller than the window, the box
//   has no width, and that's what centers the content.
// - Two bands, one along each of the content's own axes, keep a rotated view out of the box's empty
//   corners. They hold the content's core, and are wider if that's needed to see its corners.
// Without rotation the box lies inside the bands, and this is the usual clamp on x and on y.
//
// The points here are offsets from the content's center, along the screen's axes and in the world's
// units.

part offset_proofs, scene_proofs

import ./geometry {
  Extent, Point, Rect, direction, is_within, point, rotate_back, rotated_extent, turned_extent,
}
import ./limits { Limits, nearest_rotation, nearest_scale }
import ./rules {
  Scene, Span, Spans, is_everyday_scale, is_inside, meets, scene_of, span_of, spans_or_is_centered,
}
import ./view { View }

pub fn nearest_view(wanted: View, content: Rect, window: Extent, limits: Limits) -> View {
  claim scene_of(result, content, window).is_over_content()

  view = View {
    center: wanted.center,
    scale: nearest_scale(limits, wanted.scale),
    rotation: nearest_rotation(limits, wanted.rotation),
  }

  View { ..view, center: nearest_center(view, content, window) }
}

// The center that's allowed at the view's scale and rotation, and is nearest to the one it has.
pub fn nearest_center(view: View, content: Rect, window: Extent) -> Point {
  // The longest drag at the smallest scale comes to about 1e49.
  require is_within(view.center, 1e50)
  claim if shows_all(view, content, window) { identical(result, content.center()) }
  claim scene_of(View { ..view, center: result }, content, window).is_over_content()
  claim if scene_of(view, content, window).is_clear_of_edges() { identical(result, view.center) }

  across = direction(view.rotation)
  spec scene = Scene { center: view.center, scale: view.scale, turn: across, content, window }
  proof if scene.is_clear_of_edges() { clear_view_is_allowed(scene) }
  if shows_all(view, content, window) {
    proof middle_is_over_content(Scene { ..scene, center: content.center() })
    return content.center()
  }

  box = slack(content, window, view.scale, across)
  wanted = (view.center - content.center()).rotate(across)
  half_widths = bands(core(content, window, view.scale, across), across, box)
  offset = nearest_offset(wanted, across, box, half_widths)
  prove if scene.has_everyday_sizes() { allows(scene, offset, 1e-4) } by {
    sizes_are_bounded(scene)
  }

  // A center that was allowed is returned untouched, since rotating it back would round it.
  if offset == wanted {
    proof if scene.has_everyday_sizes() { kept_center_is_over_content(scene, offset) }
    return view.center
  }

  center = content.center() + rotate_back(offset, across)
  proof if scene.has_everyday_sizes() {
    moved_center_is_over_content(Scene { ..scene, center }, offset)
  }

  center
}

// Where to aim a view that fits an area around its center, so that the bounds don't hide any of it.
// They'd push it straight in from a tilted edge, and so partly along the axis that the area fills.
// This moves it into the core along the screen's own axes, where it has room.
pub fn fitting_center(view: View, content: Rect, window: Extent) -> Point {
  across = direction(view.rotation)
  half_core = core(content, window, view.scale, across)

  // These offsets are along the content's axes. Any distance beyond the content is left to the
  // bounds.
  wanted = view.center - content.center()
  on_content = into_box(wanted, content.extent().center())
  push = into_box(on_content, half_core) - on_content
  if push == Point.zero() { return view.center }
  axis = level_axis(across)
  in_core = into_box(on_content - push.perpendicular() * (axis.y / axis.x), half_core)
  content.center() + in_core + (wanted - on_content)
}

// `across` is the content's first axis, and `half_widths` are those of the band along each.
fn nearest_offset(wanted: Point, across: Point, box: Point, half_widths: Point) -> Point {
  spec is_in_range =
    is_within(wanted, 1e51) and is_unit(across) and is_size(box, 1e8) and is_size(half_widths, 3e8)

  claim if is_in_range { is_allowed(result, across, box, half_widths, 1e-4) }
  claim if is_in_range and is_allowed(wanted, across, box, half_widths, 0.0) { result == wanted }

  // Each step gives the nearest offset that keeps to one more limit. The first band's edge can be
  // followed to the ends of the box, and the second's only as far as the first band reaches.
  in_box = into_box(wanted, box)
  in_one_band = into_band(in_box, wanted, across, half_widths.x, box.x + box.y, box)
  in_both =
    into_band(in_one_band, wanted, across.perpendicular(), half_widths.y, half_widths.x, box)
  proof if is_in_range {
    prove is_in_box(in_box, box) and is_axis(across) and is_axis(across.perpendicular())
    prove is_in_box(in_one_band, box) and is_in_band(in_one_band, across, half_widths.x, 2.5e-5)
    band_is_symmetric(in_one_band, across, half_widths.x)
    prove is_in_box(in_both, box)
    band_is_symmetric(in_both, across, half_widths.x)
  }

  in_both
}

// Half the size of the core, which is the content less a margin at each edge. Upright, the margins
// are half the window, so the core is the box. A tilt grows the box by the content's size, but the
// core only by the window's, and that's what keeps an edge steady under trembling fingers.
fn core(content: Rect, window: Extent, scale: F64, across: Point) -> Point {
  (content.extent().center() - margins(window.center() / scale, across)).max(Point.zero())
}

// `reach` is half the window's size. The margins shrink as the content tilts, so that a window on
// the core's edge still shows the content's from side to side, as a fit along it needs. They're
// gone once that edge lies along the window's diagonal.
fn margins(reach: Point, across: Point) -> Point {
  spec is_in_range = is_size(reach, 1e8) and is_within(across, 1.0)

  // They're never more than the window reaches along the content's axes.
  claim if is_in_range {
    is_size(result, 1e8) and is_in_box(result, turned(reach, across) + 1e-6)
  }

  (short, long) = (min(reach.x, reach.y), max(reach.x, reach.y))
  tilt = level_axis(across).abs()
  rise = long * tilt.y
  if rise >= short { return Point.zero() }
  share = max(tilt.x - rise / short, 0.0)
  proof if is_in_range { margins_are_within_reach(reach, across, share) }
  if is_sideways(across) { point(reach.y, reach.x) * share } else { reach * share }
}

fn is_sideways(across: Point) -> Bool { across.y.abs() > across.x.abs() }

// The direction of whichever of the content's axes is nearer to level on the screen.
fn level_axis(across: Point) -> Point {
  if is_sideways(across) { across.perpendicular() } else { across }
}

// Half the width of each band, where `half` is half the core's size.
fn bands(half: Point, across: Point, box: Point) -> Point {
  one = into_box(half.rotate(across), box)
  other = into_box(point(half.x, -half.y).rotate(across), box)
  down = across.perpendicular()
  point(
    max(half.x, max(one.dot(across).abs(), other.dot(across).abs())),
    max(half.y, max(one.dot(down).abs(), other.dot(down).abs())),
  )
}

// Whether the content is no larger than the window, at the view's scale and rotation.
pub fn shows_all(view: View, content: Rect, window: Extent) -> Bool {
  size = rotated_extent(content.extent(), view.rotation)
  size.width * view.scale <= window.width and size.height * view.scale <= window.height
}

// How far the center can go each way before the window's edge passes the content's.
fn slack(content: Rect, window: Extent, scale: F64, across: Point) -> Point {
  spare = turned_extent(content.extent(), across).center() - window.center() / scale
  spare.max(Point.zero())
}

fn into_box(offset: Point, box: Point) -> Point {
  point(offset.x.clamp(-box.x, box.x), offset.y.clamp(-box.y, box.y))
}

// Given the offset that's nearest to `wanted` so far, finds the nearest that's in a band too. If
// that's another one, it's on the edge that was crossed, and within `half_length` of its middle.
fn into_band(
  offset: Point,
  wanted: Point,
  axis: Point,
  half_width: F64,
  half_length: F64,
  box: Point,
) -> Point {
  spec is_in_range = is_axis(axis)
    and is_size(box, 1e8)
    and is_in_box(offset, box)
    and is_within(wanted, 1e51)
    and 0.0 <= half_width <= 3e8
    and 0.0 <= half_length <= 3e8

  claim if is_in_band(offset, axis, half_width, 0.0) { identical(result, offset) }
  claim if is_in_range {
    is_in_box(result, box) and is_in_band(result, axis, half_width, 2.5e-5)
  }

  claim if is_in_range and is_in_band(offset, axis.perpendicular(), half_length, 3e-5) {
    is_in_band(result, axis.perpendicular(), half_length, 9e-5)
  }

  distance = offset.dot(axis).abs()
  if distance <= half_width { return offset }

  // This is on the edge, and sure to be in the box. It then slides along the edge toward `wanted`,
  // as far as the box allows.
  inside = offset * (half_width / distance)
  edge = axis.perpendicular()
  goal = wanted.dot(edge).clamp(-half_length, half_length)
  slide = edge * (goal - inside.dot(edge))
  share = min(share_within(inside.x, slide.x, box.x), share_within(inside.y, slide.y, box.y))

  // This only takes off rounding, which would leave the next band with less than no room.
  end = into_box(inside + slide * share, box)
  proof if is_in_range {
    prove goal.abs() <= half_length
    shrinks(offset, axis, half_width, box)
    slides(inside, axis, goal, box)
    reaches_band(offset, inside, end, axis, goal, half_width, half_length)
  }

  end
}

// How much of a step from `from` stays within `limit` of zero, given that `from` is.
fn share_within(from: F64, step: F64, limit: F64) -> F64 {
  claim if from.abs() <= limit <= 1e8 and step.abs() <= 1e9 {
    0.0 <= result <= 1.0 and (from + step * result).abs() <= limit + 5e-7
  }

  room = if step < 0.0 { limit + from } else { limit - from }
  if step.abs() <= room { 1.0 } else { room / step.abs() }
}
