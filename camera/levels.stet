// Finds the preset zoom level that's a step away. A step lands on the caller's own number, with no
// arithmetic, so stepping back returns to exactly the same level.

import ./limits { Limits, allows_scale }

// A scale that's this near to a level or a limit, as a fraction of it, differs only by rounding. No
// step goes there, or the user would see nothing happen.
const rounding = 1e-9

pub spec fn is_level(limits: Limits, scale: F64) -> Bool {
  allows_scale(limits, scale) and limits.zoom_levels.has(scale)
}

// Where a step in from `scale` lands. If the next level is beyond the limit, that's the limit.
pub fn step_in(limits: Limits, scale: F64) -> F64? {
  if level_above(limits, snapped(limits, scale)) is some(level) { return level }
  is_passed = limits.zoom_levels.any(level => level > limits.max_scale)
  if is_passed and not is_at(limits.max_scale, scale) { limits.max_scale } else { none }
}

pub fn step_out(limits: Limits, scale: F64) -> F64? {
  if level_below(limits, snapped(limits, scale)) is some(level) { return level }
  is_passed = limits.zoom_levels.any(level => level < limits.min_scale)
  if is_passed and not is_at(limits.min_scale, scale) { limits.min_scale } else { none }
}

// This goes by the larger of the two. A step from a level to a limit could otherwise land where it
// still counts as being at that level, and the step back would skip it.
fn is_at(limit: F64, scale: F64) -> Bool { limit.is_near(scale, max(limit, scale) * rounding) }

// The least level that's above `scale`, among those that the limits allow.
fn level_above(limits: Limits, scale: F64) -> F64? {
  claim if result is some(level) { is_level(limits, level) and level > scale }
  claim every other in limits.zoom_levels {
    if allows_scale(limits, other) and other > scale { result is some(level) and level <= other }
  }

  limits.zoom_levels.filter(level => is_allowed(limits, level) and level > scale).min()
}

// The greatest level that's below `scale`, among those that the limits allow.
fn level_below(limits: Limits, scale: F64) -> F64? {
  claim if result is some(level) { is_level(limits, level) and level < scale }
  claim every other in limits.zoom_levels {
    if allows_scale(limits, other) and other < scale { result is some(level) and level >= other }
  }

  limits.zoom_levels.filter(level => is_allowed(limits, level) and level < scale).max()
}

// The level that `scale` is at, give or take rounding, or else `scale` itself.
fn snapped(limits: Limits, scale: F64) -> F64 {
  claim if is_level(limits, scale) { result == scale }

  if limits.zoom_levels.has(scale) { return scale }
  limits.zoom_levels.first_where(level => level.is_near(scale, level * rounding)) else scale
}

fn is_allowed(limits: Limits, level: F64) -> Bool { limits.min_scale <= level <= limits.max_scale }
