// Finds the preset zoom level that's a step away. A step lands on the caller's own number, with no
// arithmetic, so stepping back returns to exactly the same level.

import ./limits { Limits, allows_scale }

// A scale that's this near to a level, as a fraction of it, differs only by rounding. A step from
// there skips that level, or the user would see nothing happen.
const rounding = 1e-9

pub spec fn is_level(limits: Limits, scale: F64) -> Bool {
  allows_scale(limits, scale) and limits.zoom_levels.has(scale)
}

// The least level that's above `scale`, among those that the limits allow.
pub fn level_above(limits: Limits, scale: F64) -> F64? {
  claim if result is some(level) { is_level(limits, level) and level > scale }
  claim every other in limits.zoom_levels {
    if allows_scale(limits, other) and other > scale { result is some(level) and level <= other }
  }

  limits.zoom_levels.filter(level => is_allowed(limits, level) and level > scale).min()
}

// The greatest level that's below `scale`, among those that the limits allow.
pub fn level_below(limits: Limits, scale: F64) -> F64? {
  claim if result is some(level) { is_level(limits, level) and level < scale }
  claim every other in limits.zoom_levels {
    if allows_scale(limits, other) and other < scale { result is some(level) and level >= other }
  }

  limits.zoom_levels.filter(level => is_allowed(limits, level) and level < scale).max()
}

// The level that `scale` is at, give or take rounding, or else `scale` itself.
pub fn snapped(limits: Limits, scale: F64) -> F64 {
  claim if is_level(limits, scale) { result == scale }

  if limits.zoom_levels.has(scale) { return scale }
  limits.zoom_levels.first_where(level => level.is_near(scale, level * rounding)) else scale
}

fn is_allowed(limits: Limits, level: F64) -> Bool { limits.min_scale <= level <= limits.max_scale }
