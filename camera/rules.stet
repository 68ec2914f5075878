// What the claims mean by a view that's over its content. These look at where the corners end up,
// and use none of the code in bounds.stet, so a slip there can't change them too.

import ./geometry { Extent, Point, Rect, direction, point, rotate_back }
import ./view { View }

// `turn` is the cosine and the sine of the view's rotation.
pub data Scene { center: Point, scale: F64, turn: Point, content: Rect, window: Extent }

pub fn scene_of(view: View, content: Rect, window: Extent) -> Scene {
  Scene { center: view.center, scale: view.scale, turn: direction(view.rotation), content, window }
}

// Rounding grows with the numbers, so a claim about pixels is for those of a real viewer, such as
// the Earth in meters.
pub fn is_everyday_scale(scale: F64) -> Bool { 1e-4 <= scale <= 1e3 }

// This covers the content, the window and the scale. The center may be anywhere.
pub spec fn Scene.has_everyday_sizes(self) -> Bool {
  @content.x.abs() <= 1e8
    and 0.0 <= @content.width <= 1e8
    and @content.y.abs() <= 1e8
    and 0.0 <= @content.height <= 1e8
    and 0.0 <= @window.width <= 1e4
    and 0.0 <= @window.height <= 1e4
    and is_everyday_scale(@scale)
}

// The content and the window meet along each of the screen's axes, and along each of the world's.
// Two rectangles that meet along all four have a point in common.
pub spec fn Scene.is_over_content(self) -> Bool {
  opaque

  not @has_everyday_sizes()
    or (spans_or_is_centered(@content_on_screen().x, @window.width)
      and spans_or_is_centered(@content_on_screen().y, @window.height)
      and meets(@window_in_world().x, @content.x, @content.width)
      and meets(@window_in_world().y, @content.y, @content.height))
}

// Whether the bounds have no reason to move a view. The content reaches at least a pixel past each
// of the window's edges, and the window's middle is on it. Either the window's corners are on it
// too, or the view is tilted enough to allow the background that it shows.
pub spec fn Scene.is_clear_of_edges(self) -> Bool {
  opaque

  seen = @content_on_screen()
  @has_everyday_sizes()
    and seen.x.low <= -1.0
    and seen.x.high >= @window.width + 1.0
    and seen.y.low <= -1.0
    and seen.y.high >= @window.height + 1.0
    and @content.x <= @center.x <= @content.x + @content.width
    and @content.y <= @center.y <= @content.y + @content.height
    and (@is_on_content(@window_in_world()) or @is_on_content(@middle_with_margins()))
}

pub spec fn Scene.is_on_content(self, area: Spans) -> Bool {
  is_inside(area.x, @content.x, @content.width) and is_inside(area.y, @content.y, @content.height)
}

pub spec fn Scene.middle_with_margins(self) -> Spans {
  (low, high) = (@center - @margins(), @center + @margins())
  Spans { x: Span { low: low.x, high: high.x }, y: Span { low: low.y, high: high.y } }
}

// How near the content's edges may come to the window's middle. That's half the window at a quarter
// turn, and falls to nothing as an edge tilts onto the window's diagonal.
pub spec fn Scene.margins(self) -> Point {
  opaque

  half = @window.center() / @scale
  (short, long) = (min(half.x, half.y), max(half.x, half.y))
  (level, tilt, upright) = if @turn.y.abs() > @turn.x.abs() {
    (@turn.y.abs(), @turn.x.abs(), point(half.y, half.x))
  } else {
    (@turn.x.abs(), @turn.y.abs(), half)
  }

  if long * tilt >= short { Point.zero() } else { upright * max(level - long * tilt / short, 0.0) }
}

// This is to a tenth of a pixel.
pub spec fn spans_or_is_centered(span: Span, side: F64) -> Bool {
  if span.high - span.low <= side {
    ((span.low + span.high - side) / 2.0).abs() <= 0.1
  } else {
    span.low <= 0.1 and span.high >= side - 0.1
  }
}

// This is to a thousandth of a unit, which is a pixel at the largest everyday scale.
pub spec fn meets(span: Span, start: F64, length: F64) -> Bool {
  span.low <= start + length + 1e-3 and span.high >= start - 1e-3
}

// This is with a thousandth of a unit to spare.
pub spec fn is_inside(span: Span, start: F64, length: F64) -> Bool {
  span.low >= start + 1e-3 and span.high <= start + length - 1e-3
}

pub data Span { low: F64, high: F64 }
pub data Spans { x: Span, y: Span }

pub spec fn Scene.content_on_screen(self) -> Spans {
  opaque

  (right, bottom) = (@content.x + @content.width, @content.y + @content.height)
  spans_of(
    @to_screen(point(@content.x, @content.y)),
    @to_screen(point(right, @content.y)),
    @to_screen(point(@content.x, bottom)),
    @to_screen(point(right, bottom)),
  )
}

pub spec fn Scene.window_in_world(self) -> Spans {
  opaque

  spans_of(
    @to_world(point(0.0, 0.0)),
    @to_world(point(@window.width, 0.0)),
    @to_world(point(0.0, @window.height)),
    @to_world(point(@window.width, @window.height)),
  )
}

pub spec fn spans_of(a: Point, b: Point, c: Point, d: Point) -> Spans {
  Spans { x: span_of(a.x, b.x, c.x, d.x), y: span_of(a.y, b.y, c.y, d.y) }
}

pub spec fn span_of(a: F64, b: F64, c: F64, d: F64) -> Span {
  Span { low: min(min(a, b), min(c, d)), high: max(max(a, b), max(c, d)) }
}

// A Viewport's own methods claim to give just what these two do.
pub spec fn Scene.to_screen(self, world: Point) -> Point {
  point(@window.width / 2.0, @window.height / 2.0) + (world - @center).rotate(@turn) * @scale
}

pub spec fn Scene.to_world(self, screen: Point) -> Point {
  @center + rotate_back(screen - point(@window.width / 2.0, @window.height / 2.0), @turn) / @scale
}
