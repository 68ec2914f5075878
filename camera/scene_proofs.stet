// Why a center in the box and in both bands keeps the rules in rules.stet, and why one that's clear
// of the edges is in them. Each lemma allows a little for rounding.

part of bounds

spec fn half_box(scene: Scene) -> Point {
  turned_extent(scene.content.extent(), scene.turn).center()
}

spec fn offset_of(scene: Scene) -> Point {
  (scene.center - scene.content.center()).rotate(scene.turn)
}

spec fn box_of(scene: Scene) -> Point {
  slack(scene.content, scene.window, scene.scale, scene.turn)
}

spec fn core_of(scene: Scene) -> Point {
  opaque

  core(scene.content, scene.window, scene.scale, scene.turn)
}

// How far the window reaches from its middle, along the content's axes.
spec fn reach_of(scene: Scene) -> Point { turned(scene.window.center() / scene.scale, scene.turn) }

spec fn bands_of(scene: Scene) -> Point {
  opaque

  bands(core_of(scene), scene.turn, box_of(scene))
}

spec fn allows(scene: Scene, offset: Point, margin: F64) -> Bool {
  is_allowed(offset, scene.turn, box_of(scene), bands_of(scene), margin)
}

spec fn has_everyday_sizes_and_unit_turn(scene: Scene) -> Bool {
  scene.has_everyday_sizes() and is_unit(scene.turn)
}

// Half the size of the upright box around a rectangle that's rotated either way.
spec fn turned(half: Point, turn: Point) -> Point {
  point(
    half.x * turn.x.abs() + half.y * turn.y.abs(),
    half.x * turn.y.abs() + half.y * turn.x.abs(),
  )
}

proof fn sizes_are_bounded(scene: Scene) {
  require has_everyday_sizes_and_unit_turn(scene)
  claim is_size(half_box(scene), 1e8)
    and is_size(box_of(scene), 1e8)
    and is_size(bands_of(scene), 3e8)
  claim bands_of(scene).x >= core_of(scene).x and bands_of(scene).y >= core_of(scene).y

  core_is_bounded(scene)
  bands_are_bounded(core_of(scene), scene.turn, box_of(scene))
}

// Whether the core comes at least this near to the content's edges.
spec fn core_comes_within(scene: Scene, gap: Point) -> Bool {
  half = scene.content.extent().center()
  core_of(scene).x >= half.x - gap.x - 1e-5 and core_of(scene).y >= half.y - gap.y - 1e-5
}

// The core is inside the content, and holds every center whose window is.
proof fn core_is_bounded(scene: Scene) {
  require has_everyday_sizes_and_unit_turn(scene)

  spec half = scene.content.extent().center()

  claim is_size(core_of(scene), 1e8) and is_in_box(core_of(scene), half)
  claim core_comes_within(scene, reach_of(scene))

  prove is_size(scene.window.center() / scene.scale, 1e8)
}

proof fn margins_are_within_reach(reach: Point, turn: Point, share: F64) {
  require is_size(reach, 1e8), is_within(turn, 1.0), 0.0 <= share <= 1.0

  spec limit = turned(reach, turn) + 1e-6

  claim if share <= turn.x.abs() { is_in_box(reach * share, limit) }
  claim if share <= turn.y.abs() { is_in_box(point(reach.y, reach.x) * share, limit) }
}

proof fn bands_are_bounded(half: Point, turn: Point, box: Point) {
  require is_size(half, 1e8), is_within(turn, 1.0), is_size(box, 1e8)
  claim half.x <= bands(half, turn, box).x <= 3e8 and half.y <= bands(half, turn, box).y <= 3e8
}

proof fn middle_is_over_content(scene: Scene) {
  require is_unit(scene.turn), identical(scene.center, scene.content.center())
  claim scene.is_over_content()

  if scene.has_everyday_sizes() {
    sizes_are_bounded(scene)
    allowed_is_over_content(scene, Point.zero())
  }
}

proof fn kept_center_is_over_content(scene: Scene, offset: Point) {
  require has_everyday_sizes_and_unit_turn(scene),
    is_within(scene.center, 1e50),
    allows(scene, offset, 1e-4)
  require offset == offset_of(scene)
  claim scene.is_over_content()

  sizes_are_bounded(scene)
  keeps_its_size(scene.center - scene.content.center(), scene.turn)
  allowed_is_over_content(scene, offset)
}

proof fn keeps_its_size(vector: Point, turn: Point) {
  require is_within(vector, 2e50), is_unit(turn), is_within(vector.rotate(turn), 1e8)
  claim is_within(vector, 3e8)

  spec rotated = vector.rotate(turn)
  rotation_is_undone(vector, turn)
  prove (rotated.x * turn.x + rotated.y * turn.y).abs() <= 2.1e8
  prove (rotated.y * turn.x - rotated.x * turn.y).abs() <= 2.1e8
}

proof fn rotation_is_undone(vector: Point, turn: Point) {
  require is_within(vector, 2e50), is_unit(turn)

  spec rotated = vector.rotate(turn)
  spec margin = 1e-10 * (vector.x.abs() + vector.y.abs()) + 1.0

  claim (rotated.x * turn.x + rotated.y * turn.y - vector.x).abs() <= margin
  claim (rotated.y * turn.x - rotated.x * turn.y - vector.y).abs() <= margin
}

proof fn moved_center_is_over_content(scene: Scene, offset: Point) {
  require has_everyday_sizes_and_unit_turn(scene), allows(scene, offset, 1e-4)
  require identical(scene.center, scene.content.center() + rotate_back(offset, scene.turn))
  claim scene.is_over_content()

  sizes_are_bounded(scene)
  there_and_back(scene.content.center(), offset, scene.turn)
  allowed_is_over_content(scene, offset)
}

proof fn there_and_back(middle: Point, offset: Point, turn: Point) {
  require is_within(middle, 2e8), is_within(offset, 1e8), is_unit(turn)

  spec center = middle + rotate_back(offset, turn)

  claim is_within(center, 5e8) and is_within((center - middle).rotate(turn) - offset, 3e-6)
}

proof fn allowed_is_over_content(scene: Scene, offset: Point) {
  require has_everyday_sizes_and_unit_turn(scene), is_within(scene.center, 5e8)
  require allows(scene, offset, 1e-4), is_within(offset_of(scene) - offset, 3e-6)
  claim scene.is_over_content()

  in_box_spans(scene, offset)
  in_bands_meets(scene, offset)
}

// Along the screen's axes

proof fn in_box_spans(scene: Scene, offset: Point) {
  require has_everyday_sizes_and_unit_turn(scene), is_within(scene.center, 5e8)
  require is_in_box(offset, box_of(scene)), is_within(offset_of(scene) - offset, 3e-6)
  claim spans_or_is_centered(scene.content_on_screen().x, scene.window.width)
  claim spans_or_is_centered(scene.content_on_screen().y, scene.window.height)

  spec seen = scene.content_on_screen()
  sizes_are_bounded(scene)
  edges_on_screen(scene)
  within_slack(
    seen.x,
    scene.window.width,
    offset_of(scene).x,
    half_box(scene).x,
    scene.scale,
    offset.x,
  )
  within_slack(
    seen.y,
    scene.window.height,
    offset_of(scene).y,
    half_box(scene).y,
    scene.scale,
    offset.y,
  )
}

// Whether these are the pixels at which content ends, if its middle is `offset` before the
// window's.
spec fn are_edges(span: Span, side: F64, offset: F64, half: F64, scale: F64) -> Bool {
  opaque

  offset.abs() <= 2e9
    and span.low.abs() <= 1e13
    and span.high.abs() <= 1e13
    and (span.low - (side / 2.0 - (offset + half) * scale)).abs() <= 0.02
    and (span.high - (side / 2.0 - (offset - half) * scale)).abs() <= 0.02
}

proof fn edges_on_screen(scene: Scene) {
  require has_everyday_sizes_and_unit_turn(scene), is_within(scene.center, 5e8)
  claim are_edges(
    scene.content_on_screen().x,
    scene.window.width,
    offset_of(scene).x,
    half_box(scene).x,
    scene.scale,
  )
  claim are_edges(
    scene.content_on_screen().y,
    scene.window.height,
    offset_of(scene).y,
    half_box(scene).y,
    scene.scale,
  )

  spec content = scene.content
  spec a = scene.to_screen(point(content.x, content.y))
  spec b = scene.to_screen(point(content.x + content.width, content.y))
  spec c = scene.to_screen(point(content.x, content.y + content.height))
  spec d = scene.to_screen(point(content.x + content.width, content.y + content.height))
  spec middle = scene.window.center() - offset_of(scene) * scene.scale
  spec half = content.extent().center() * scene.scale
  spec turn = scene.turn
  spans_from_middle(a.x, b.x, c.x, d.x, middle.x, half, point(turn.x, -turn.y), 0.004)
  spans_from_middle(a.y, b.y, c.y, d.y, middle.y, half, point(turn.y, turn.x), 0.004)
  spec seen = scene.content_on_screen()
  prove identical(seen.x, span_of(a.x, b.x, c.x, d.x))
    and identical(seen.y, span_of(a.y, b.y, c.y, d.y))
  in_pixels(seen.x, scene.window.width, offset_of(scene).x, content.extent(), turn, scene.scale)
  in_pixels(
    seen.y,
    scene.window.height,
    offset_of(scene).y,
    content.extent(),
    point(turn.y, turn.x),
    scene.scale,
  )
}

// Along one axis, a rectangle's corners reach as far from its middle as its half sides add up to.
proof fn spans_from_middle(
  a: F64,
  b: F64,
  c: F64,
  d: F64,
  middle: F64,
  half: Point,
  axis: Point,
  error: F64,
) {
  spec first = half.x * axis.x
  spec second = half.y * axis.y
  spec reach = half.x * axis.x.abs() + half.y * axis.y.abs()

  require 1e-6 <= error <= 1.0,
    middle.abs() <= 5e14 * error,
    is_size(half, 1e14 * error),
    is_within(axis, 1.0)
  require (a - (middle - first - second)).abs() <= error,
    (b - (middle + first - second)).abs() <= error
  require (c - (middle - first + second)).abs() <= error,
    (d - (middle + first + second)).abs() <= error

  claim (span_of(a, b, c, d).low - (middle - reach)).abs() <= 3.0 * error by {
    cases axis.x >= 0.0
    cases axis.y >= 0.0
  }

  claim (span_of(a, b, c, d).high - (middle + reach)).abs() <= 3.0 * error by {
    cases axis.x >= 0.0
    cases axis.y >= 0.0
  }
}

proof fn in_pixels(span: Span, side: F64, offset: F64, size: Extent, axis: Point, scale: F64) {
  spec middle = side / 2.0 - offset * scale
  spec reach = size.width / 2.0 * scale * axis.x.abs() + size.height / 2.0 * scale * axis.y.abs()

  require 0.0 <= side <= 1e4,
    offset.abs() <= 1.5e9,
    is_size(point(size.width, size.height), 1e8),
    is_within(axis, 1.0),
    is_everyday_scale(scale)
  require (span.low - (middle - reach)).abs() <= 0.015,
    (span.high - (middle + reach)).abs() <= 0.015

  claim are_edges(
    span,
    side,
    offset,
    (size.width * axis.x.abs() + size.height * axis.y.abs()) / 2.0,
    scale,
  )
}

proof fn within_slack(span: Span, side: F64, offset: F64, half: F64, scale: F64, allowed: F64) {
  require 0.0 <= side <= 1e4,
    0.0 <= half <= 1e8,
    is_everyday_scale(scale),
    are_edges(span, side, offset, half, scale)
  require allowed.abs() <= max(half - side / 2.0 / scale, 0.0), (offset - allowed).abs() <= 3e-6
  claim spans_or_is_centered(span, side) by { cases half - side / 2.0 / scale >= 0.0 }
}

// Along the world's axes

proof fn in_bands_meets(scene: Scene, offset: Point) {
  require has_everyday_sizes_and_unit_turn(scene), is_within(scene.center, 5e8)
  require allows(scene, offset, 1e-4), is_within(offset_of(scene) - offset, 3e-6)
  claim meets(scene.window_in_world().x, scene.content.x, scene.content.width)
  claim meets(scene.window_in_world().y, scene.content.y, scene.content.height)

  spec content = scene.content
  spec reach = scene.window.center() / scene.scale
  spec away = scene.center - content.center()
  spec seen = scene.window_in_world()
  sizes_are_bounded(scene)
  core_is_bounded(scene)
  bands_are_within_reach(
    core_of(scene),
    content.extent().center(),
    scene.turn,
    half_box(scene),
    reach,
  )
  along_the_bands(away, scene.turn, offset)
  window_reaches(scene)
  in_band_meets(
    seen.x,
    content.x,
    content.width,
    scene.center.x,
    turned(reach, scene.turn).x,
    bands_of(scene).x,
    offset.dot(scene.turn),
  )
  in_band_meets(
    seen.y,
    content.y,
    content.height,
    scene.center.y,
    turned(reach, scene.turn).y,
    bands_of(scene).y,
    offset.dot(scene.turn.perpendicular()),
  )
}

proof fn in_band_meets(
  span: Span,
  start: F64,
  length: F64,
  center: F64,
  reach: F64,
  half_width: F64,
  distance: F64,
) {
  require start.abs() <= 1e8, 0.0 <= length <= 1e8, center.abs() <= 5e8, 0.0 <= half_width <= 3e8
  require reaches(span, center, reach), half_width <= length / 2.0 + reach + 1e-4
  require distance.abs() <= half_width + 1e-4,
    (center - (start + length / 2.0) - distance).abs() <= 5e-5
  claim meets(span, start, length)
}

spec fn reaches(span: Span, center: F64, reach: F64) -> Bool {
  0.0 <= reach <= 2e8
    and (span.low - (center - reach)).abs() <= 5e-5
    and (span.high - (center + reach)).abs() <= 5e-5
}

proof fn window_reaches(scene: Scene) {
  require has_everyday_sizes_and_unit_turn(scene), is_within(scene.center, 5e8)

  spec half = scene.window.center() / scene.scale

  claim reaches(scene.window_in_world().x, scene.center.x, turned(half, scene.turn).x)
  claim reaches(scene.window_in_world().y, scene.center.y, turned(half, scene.turn).y)

  spec a = scene.to_world(point(0.0, 0.0))
  spec b = scene.to_world(point(scene.window.width, 0.0))
  spec c = scene.to_world(point(0.0, scene.window.height))
  spec d = scene.to_world(point(scene.window.width, scene.window.height))
  spans_from_middle(a.x, b.x, c.x, d.x, scene.center.x, half, scene.turn, 1e-5)
  spans_from_middle(a.y, b.y, c.y, d.y, scene.center.y, half, scene.turn.perpendicular(), 1e-5)
}

// An offset's distances along the content's axes are the center's x and y from the content's
// middle.
proof fn along_the_bands(away: Point, turn: Point, offset: Point) {
  require is_within(away, 7e8),
    is_unit(turn),
    is_within(offset, 1e8),
    is_within(away.rotate(turn) - offset, 3e-6)
  claim (away.x - offset.dot(turn)).abs() <= 5e-5
    and (away.y - offset.dot(turn.perpendicular())).abs() <= 5e-5

  spec rotated = away.rotate(turn)
  dots_are_near(offset, rotated, turn)
  dots_are_near(offset, rotated, turn.perpendicular())
  prove (away.x - rotated.dot(turn)).abs() <= 2e-5
    and (away.y - rotated.dot(turn.perpendicular())).abs() <= 2e-5
}

// A band is wider than the content by no more than the window reaches in that direction.
proof fn bands_are_within_reach(
  half_core: Point,
  half: Point,
  turn: Point,
  outer: Point,
  reach: Point,
) {
  require is_size(half, 1e8),
    is_size(outer, 1e8),
    is_size(reach, 1e8),
    is_unit(turn),
    is_within(outer - turned(half, turn), 1e-6)
  require is_in_box(half_core, half)

  spec box = (outer - reach).max(Point.zero())

  claim bands(half_core, turn, box).x <= half.x + turned(reach, turn).x + 1e-4
  claim bands(half_core, turn, box).y <= half.y + turned(reach, turn).y + 1e-4

  corner_is_within_reach(half_core, half, turn, outer, reach)
  corner_is_within_reach(point(half_core.x, -half_core.y), half, turn, outer, reach)
}

proof fn corner_is_within_reach(
  corner: Point,
  half: Point,
  turn: Point,
  outer: Point,
  reach: Point,
) {
  require is_size(half, 1e8),
    is_size(outer, 1e8),
    is_size(reach, 1e8),
    is_unit(turn),
    is_within(outer - turned(half, turn), 1e-6)
  require is_in_box(corner, half)

  spec held = into_box(corner.rotate(turn), (outer - reach).max(Point.zero()))

  claim held.dot(turn).abs() <= half.x + turned(reach, turn).x + 1e-4
  claim held.dot(turn.perpendicular()).abs() <= half.y + turned(reach, turn).y + 1e-4

  spec rotated = corner.rotate(turn)
  turns_within(corner, half, turn, 0.0)
  clamp_moves_by(rotated.x, outer.x, reach.x)
  clamp_moves_by(rotated.y, outer.y, reach.y)
  moved_corner(corner, half, turn, reach, held)
}

proof fn moved_corner(corner: Point, half: Point, turn: Point, reach: Point, held: Point) {
  spec moved = held - corner.rotate(turn)

  require is_size(half, 1e8),
    is_size(reach, 1e8),
    is_unit(turn),
    is_in_box(corner, half),
    is_within(held, 1e8)
  require moved.x.abs() <= reach.x + 4e-6, moved.y.abs() <= reach.y + 4e-6

  claim held.dot(turn).abs() <= half.x + turned(reach, turn).x + 1e-4
  claim held.dot(turn.perpendicular()).abs() <= half.y + turned(reach, turn).y + 1e-4

  spec back = rotate_back(moved, turn)
  turns_within(moved, reach, turn, 4e-6)
  prove (held.dot(turn) - (corner.x + back.x)).abs() <= 1e-5
  prove (held.dot(turn.perpendicular()) - (corner.y + back.y)).abs() <= 1e-5
  adds_up(held.dot(turn), corner.x, back.x, half.x, turned(reach, turn).x)
  adds_up(held.dot(turn.perpendicular()), corner.y, back.y, half.y, turned(reach, turn).y)
}

proof fn adds_up(total: F64, one: F64, other: F64, one_limit: F64, other_limit: F64) {
  require 0.0 <= one_limit <= 1e8,
    0.0 <= other_limit <= 3e8,
    one.abs() <= one_limit,
    other.abs() <= other_limit + 2e-5
  require (total - (one + other)).abs() <= 1e-5
  claim total.abs() <= one_limit + other_limit + 1e-4
}

proof fn clamp_moves_by(value: F64, outer: F64, reach: F64) {
  require 0.0 <= outer <= 1e8, 0.0 <= reach <= 1e8, value.abs() <= outer + 3e-6

  spec limit = max(outer - reach, 0.0)

  claim (value.clamp(-limit, limit) - value).abs() <= reach + 4e-6
}

proof fn turns_within(vector: Point, half: Point, turn: Point, margin: F64) {
  require is_size(half, 1e8), is_within(turn, 1.0), 0.0 <= margin <= 4e-6
  require vector.x.abs() <= half.x + margin, vector.y.abs() <= half.y + margin

  spec limit = turned(half, turn) + point(margin, margin) * 2.0 + 1.5e-6

  claim is_in_box(vector.rotate(turn), limit) and is_in_box(rotate_back(vector, turn), limit)

  product_within(vector.x, half.x, turn.x, margin)
  product_within(vector.x, half.x, turn.y, margin)
  product_within(vector.y, half.y, turn.x, margin)
  product_within(vector.y, half.y, turn.y, margin)
}

proof fn product_within(value: F64, limit: F64, factor: F64, margin: F64) {
  require 0.0 <= limit <= 1e8,
    0.0 <= margin <= 4e-6,
    value.abs() <= limit + margin,
    factor.abs() <= 1.0
  claim (value * factor).abs() <= limit * factor.abs() + margin + 4e-7
}

// A view that's clear of the edges

proof fn clear_view_is_allowed(scene: Scene) {
  require scene.is_clear_of_edges(), is_unit(scene.turn)
  claim turned_extent(scene.content.extent(), scene.turn).width * scene.scale > scene.window.width
  claim allows(scene, offset_of(scene), 0.0)

  spec seen = scene.content_on_screen()
  spec offset = offset_of(scene)
  prove scene.has_everyday_sizes() and is_within(scene.center, 5e8)
  sizes_are_bounded(scene)
  edges_on_screen(scene)
  clear_of_slack(seen.x, scene.window.width, offset.x, half_box(scene).x, scene.scale)
  clear_of_slack(seen.y, scene.window.height, offset.y, half_box(scene).y, scene.scale)
  prove is_in_box(offset, box_of(scene))
  if scene.is_on_content(scene.window_in_world()) {
    core_is_bounded(scene)
    window_reaches(scene)
    inside_is_in_bands(scene, scene.window_in_world(), reach_of(scene))
  } else {
    core_leaves_margins(scene)
    inside_is_in_bands(scene, scene.middle_with_margins(), scene.margins())
  }
}

proof fn core_leaves_margins(scene: Scene) {
  require has_everyday_sizes_and_unit_turn(scene)
  claim is_size(scene.margins(), 1e8) and core_comes_within(scene, scene.margins())

  spec reach = scene.window.center() / scene.scale
  prove is_size(reach, 1e8)
  prove identical(scene.margins(), margins(reach, scene.turn)) by { cases is_sideways(scene.turn) }
}

// `seen` is an area on the content that stretches for `reach` around the view's center.
proof fn inside_is_in_bands(scene: Scene, seen: Spans, reach: Point) {
  spec content = scene.content
  spec offset = offset_of(scene)

  require has_everyday_sizes_and_unit_turn(scene),
    is_within(scene.center, 5e8),
    is_within(offset, 1e8)
  require scene.is_on_content(seen), core_comes_within(scene, reach)
  require reaches(seen.x, scene.center.x, reach.x), reaches(seen.y, scene.center.y, reach.y)

  claim is_in_band(offset, scene.turn, bands_of(scene).x, 0.0)
    and is_in_band(offset, scene.turn.perpendicular(), bands_of(scene).y, 0.0)

  sizes_are_bounded(scene)
  core_is_bounded(scene)
  along_the_bands(scene.center - content.center(), scene.turn, offset)
  inside_is_in_core(
    seen.x,
    content.x,
    content.width,
    scene.center.x,
    reach.x,
    core_of(scene).x,
    offset.dot(scene.turn),
  )
  inside_is_in_core(
    seen.y,
    content.y,
    content.height,
    scene.center.y,
    reach.y,
    core_of(scene).y,
    offset.dot(scene.turn.perpendicular()),
  )
}

proof fn inside_is_in_core(
  span: Span,
  start: F64,
  length: F64,
  center: F64,
  reach: F64,
  half_core: F64,
  distance: F64,
) {
  require start.abs() <= 1e8, 0.0 <= length <= 1e8, center.abs() <= 5e8, 0.0 <= half_core <= 1e8
  require reaches(span, center, reach), is_inside(span, start, length)
  require half_core >= length / 2.0 - reach - 1e-5,
    (center - (start + length / 2.0) - distance).abs() <= 5e-5
  claim distance.abs() <= half_core
}

proof fn clear_of_slack(span: Span, side: F64, offset: F64, half: F64, scale: F64) {
  require 0.0 <= side <= 1e4, 0.0 <= half <= 1e8, is_everyday_scale(scale)
  require are_edges(span, side, offset, half, scale), span.low <= -1.0, span.high >= side + 1.0
  claim offset.abs() <= half - side / 2.0 / scale
  claim half * scale >= side / 2.0 + 0.5
}
