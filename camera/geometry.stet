// Points, rectangles and transforms. As on a screen, x runs to the right and y runs down.

import vectors { Vec2 }

// No number that comes in may be larger than this. The camera multiplies and squares distances and
// scales, and this keeps all of those results far from overflowing an F64.
pub const largest_number = 1e24

pub type Point = Vec2<F64>

pub data Extent { width: F64, height: F64 }

// x and y are the top left corner.
pub data Rect { x: F64, y: F64, width: F64, height: F64 }

// Takes (x, y) to (a x + c y + e, b x + d y + f). The fields are in the order that a canvas's
// setTransform and the matrix() of CSS and SVG take them.
pub data Transform { a: F64, b: F64, c: F64, d: F64, e: F64, f: F64 }

pub fn point(x: F64, y: F64) -> Point { Point { x, y } }

// This is false for NaN.
pub fn is_in_range(number: F64) -> Bool { -largest_number <= number <= largest_number }

pub fn is_length(number: F64) -> Bool { 0.0 <= number <= largest_number }

pub fn is_position(at: Point) -> Bool { is_in_range(at.x) and is_in_range(at.y) }

pub fn is_within(offset: Point, limit: F64) -> Bool {
  offset.x.abs() <= limit and offset.y.abs() <= limit
}

pub fn Extent.is_valid(self) -> Bool { is_length(@width) and is_length(@height) }

pub fn Extent.is_empty(self) -> Bool { @width == 0.0 or @height == 0.0 }

pub fn Extent.center(self) -> Point { point(@width / 2.0, @height / 2.0) }

pub fn Rect.is_valid(self) -> Bool { is_position(point(@x, @y)) and @extent().is_valid() }

pub fn Rect.is_point(self) -> Bool { @width == 0.0 and @height == 0.0 }

pub fn Rect.extent(self) -> Extent { Extent { width: @width, height: @height } }

pub fn Rect.center(self) -> Point { point(@x + @width / 2.0, @y + @height / 2.0) }

pub fn Transform.apply(self, at: Point) -> Point {
  point(@a * at.x + @c * at.y + @e, @b * at.x + @d * at.y + @f)
}

// A vector of length 1, within rounding. The prover knows nothing about sines and cosines, so this
// is tested as each one is made, and the proofs about pixels, such as `Pin.holds`, start from it.
pub type Direction = Point
  where it.x.abs() <= 1.0 and it.y.abs() <= 1.0 and (it.length_squared() - 1.0).abs() <= 1e-15

// The direction at an angle, which is what `Point.rotate` takes.
pub fn direction(angle: F64) -> Direction { point(angle.cos_full_range(), angle.sin_full_range()) }

// Undoes `vector.rotate(turn)`.
pub fn rotate_back(vector: Point, turn: Point) -> Point { vector.rotate(point(turn.x, -turn.y)) }

// The size of the smallest upright box that holds a rectangle after it's rotated.
pub fn rotated_extent(extent: Extent, angle: F64) -> Extent {
  turned_extent(extent, direction(angle))
}

// The same, for an angle whose direction is known.
pub fn turned_extent(extent: Extent, turn: Point) -> Extent {
  Extent {
    width: extent.width * turn.x.abs() + extent.height * turn.y.abs(),
    height: extent.width * turn.y.abs() + extent.height * turn.x.abs(),
  }
}
