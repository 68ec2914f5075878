// Why `nearest_offset` ends in the box and in both bands. Each lemma allows a little for rounding.

part of bounds

spec fn is_unit(turn: Point) -> Bool {
  is_within(turn, 1.0) and (turn.length_squared() - 1.0).abs() <= 1e-15
}

// This leaves room for a unit vector's squares to be added in the other order.
spec fn is_axis(axis: Point) -> Bool {
  is_within(axis, 1.0) and (axis.length_squared() - 1.0).abs() <= 2e-15
}

spec fn is_size(size: Point, limit: F64) -> Bool {
  0.0 <= size.x <= limit and 0.0 <= size.y <= limit
}

spec fn is_in_box(offset: Point, box: Point) -> Bool {
  offset.x.abs() <= box.x and offset.y.abs() <= box.y
}

spec fn is_in_band(offset: Point, axis: Point, half_width: F64, margin: F64) -> Bool {
  opaque

  offset.dot(axis).abs() <= half_width + margin
}

// Moving toward the middle reaches a band's edge, and doesn't leave the box or the other band.
proof fn shrinks(offset: Point, axis: Point, half_width: F64, box: Point) {
  require is_axis(axis),
    is_size(box, 1e8),
    is_in_box(offset, box),
    0.0 <= half_width < offset.dot(axis).abs()

  spec inside = offset * (half_width / offset.dot(axis).abs())

  claim is_in_box(inside, box)
  claim inside.dot(axis).abs() <= half_width + 2e-6
  claim inside.dot(axis.perpendicular()).abs() <= offset.dot(axis.perpendicular()).abs() + 2e-6

  spec factor = half_width / offset.dot(axis).abs()
  prove 0.0 <= factor <= 1.0
  prove (offset.x * factor).abs() <= offset.x.abs() by { cases offset.x >= 0.0 }
  prove (offset.y * factor).abs() <= offset.y.abs() by { cases offset.y >= 0.0 }
  prove offset.dot(axis).abs() * factor <= half_width + 5e-7
  scales(offset, axis, factor)
  scales(offset, axis.perpendicular(), factor)
  prove offset.dot(axis.perpendicular()).abs() * factor <= offset.dot(axis.perpendicular()).abs()
}

proof fn scales(offset: Point, axis: Point, factor: F64) {
  require is_within(offset, 1e8), is_within(axis, 1.0), 0.0 <= factor <= 1.0
  claim (offset * factor).dot(axis).abs() <= offset.dot(axis).abs() * factor + 1e-6
}

// Sliding along a band's edge stays on it, and ends between where it started and its goal.
proof fn slides(inside: Point, axis: Point, goal: F64, box: Point) {
  require is_axis(axis), is_size(box, 1e8), is_in_box(inside, box), goal.abs() <= 3e8

  spec edge = axis.perpendicular()
  spec slide = edge * (goal - inside.dot(edge))
  spec share = min(share_within(inside.x, slide.x, box.x), share_within(inside.y, slide.y, box.y))
  spec end = into_box(inside + slide * share, box)

  claim is_in_box(end, box)
  claim end.dot(axis).abs() <= inside.dot(axis).abs() + 2e-5
  claim end.dot(edge).abs() <= max(inside.dot(edge).abs(), goal.abs()) + 3e-5

  prove is_within(slide, 1e9)
  prove 0.0 <= share <= 1.0
  shorter_step(inside.x, slide.x, box.x, share_within(inside.x, slide.x, box.x), share)
  shorter_step(inside.y, slide.y, box.y, share_within(inside.y, slide.y, box.y), share)
  slid(inside, axis, goal, share, end)
}

proof fn shorter_step(from: F64, step: F64, limit: F64, share: F64, less: F64) {
  require from.abs() <= limit <= 1e8, step.abs() <= 1e9, 0.0 <= less <= share <= 1.0
  require (from + step * share).abs() <= limit + 5e-7

  spec end = from + step * less

  claim (end.clamp(-limit, limit) - end).abs() <= 2e-6

  if step >= 0.0 {
    prove 0.0 <= step * less <= step * share + 5e-7
  } else {
    prove 0.0 >= step * less >= step * share - 5e-7
  }

  prove end.abs() <= limit + 1.5e-6
}

proof fn slid(inside: Point, axis: Point, goal: F64, share: F64, end: Point) {
  spec edge = axis.perpendicular()
  spec start = inside.dot(edge)
  spec exact = inside + edge * (goal - start) * share

  require is_axis(axis),
    is_within(inside, 1e8),
    is_within(end, 1e8),
    goal.abs() <= 3e8,
    0.0 <= share <= 1.0
  require is_within(end - exact, 2e-6)

  claim end.dot(axis).abs() <= inside.dot(axis).abs() + 2e-5
  claim end.dot(edge).abs() <= max(start.abs(), goal.abs()) + 3e-5

  dots_are_near(end, exact, axis)
  dots_are_near(end, exact, edge)
  prove (exact.dot(axis) - inside.dot(axis)).abs() <= 5e-6
  prove (exact.dot(edge) - (start + (goal - start) * share)).abs() <= 1e-5
  stays_between(start, goal, share)
}

proof fn dots_are_near(one: Point, other: Point, axis: Point) {
  require is_within(one, 1e9),
    is_within(other, 2e9),
    is_within(axis, 1.0),
    is_within(one - other, 3.1e-6)
  claim (one.dot(axis) - other.dot(axis)).abs() <= 1e-5
}

proof fn stays_between(start: F64, goal: F64, share: F64) {
  require start.abs() <= 3e8, goal.abs() <= 3e8, 0.0 <= share <= 1.0
  claim (start + (goal - start) * share).abs() <= max(start.abs(), goal.abs()) + 1e-6
}

// The two moves of `into_band`, one after the other.
proof fn reaches_band(
  offset: Point,
  inside: Point,
  end: Point,
  axis: Point,
  goal: F64,
  half_width: F64,
  half_length: F64,
) {
  spec edge = axis.perpendicular()

  require is_within(offset, 1e8), is_within(inside, 1e8), is_within(end, 1e8), is_within(axis, 1.0)
  require 0.0 <= half_width <= 3e8, goal.abs() <= half_length <= 3e8
  require inside.dot(axis).abs() <= half_width + 2e-6
  require inside.dot(edge).abs() <= offset.dot(edge).abs() + 2e-6
  require end.dot(axis).abs() <= inside.dot(axis).abs() + 2e-5
  require end.dot(edge).abs() <= max(inside.dot(edge).abs(), goal.abs()) + 3e-5

  claim is_in_band(end, axis, half_width, 2.5e-5)
  claim if is_in_band(offset, edge, half_length, 3e-5) { is_in_band(end, edge, half_length, 9e-5) }
}

// What `nearest_offset` looks for, give or take a margin at the bands' edges.
spec fn is_allowed(
  offset: Point,
  across: Point,
  box: Point,
  half_widths: Point,
  margin: F64,
) -> Bool {
  is_in_box(offset, box)
    and is_in_band(offset, across, half_widths.x, margin)
    and is_in_band(offset, across.perpendicular(), half_widths.y, margin)
}

// A band is the same whichever way its axis points.
proof fn band_is_symmetric(offset: Point, axis: Point, half_width: F64) {
  require is_within(offset, 1e8), is_within(axis, 1.0), 0.0 <= half_width <= 3e8

  spec opposite = axis.perpendicular().perpendicular()

  claim if is_in_band(offset, axis, half_width, 2.5e-5) {
    is_in_band(offset, opposite, half_width, 3e-5)
  }

  claim if is_in_band(offset, opposite, half_width, 9e-5) {
    is_in_band(offset, axis, half_width, 1e-4)
  }
}
