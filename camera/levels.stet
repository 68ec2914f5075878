// Finds the preset zoom level that's a step away. A step lands on the caller's own number, with no
// arithmetic, so stepping back returns to exactly the same level.

import ./limits { Limits, allows_scale }

// A scale that's this near to a level or a limit, as a fraction of it, differs only by rounding. No
// step goes there, or the user would see nothing happen.
const rounding = 1e-9

pub spec fn is_level(limits: Limits, scale: F64) -> Bool {
  allows_scale(limits, scale) and limits.zoom_levels.has(scale)
}

// Where a step in from `scale` lands. If the next level is beyond the limit, that's the limit.
pub fn step_in(limits: Limits, scale: F64) -> F64? {
  if level_above(limits, snapped(limits, scale)) is some(level) { return level }
  is_passed = limits.zoom_levels.any(level => level > limits.max_scale)
  if is_passed and not is_at(limits.max_scale, scale) { limits.max_scale } else { none }
}

pub fn step_out(limits: Limits, scale: F64) -> F64? {
  if level_below(limits, snapped(limits, scale)) is some(level) { return level }
  is_passed = limits.zoom_levels.any(level => level < limits.min_scale)
  if is_passed and not is_at(limits.min_scale, scale) { limits.min_scale } else { none }
}

fn is_at(scale: F64, other: F64) -> Bool {
  scale * (1.0 - rounding) <= other <= scale * (1.0 + rounding)
}

// A step from a level is undone by one the other way, even if it stopped at a limit.
pub proof fn step_in_is_undone(limits: Limits, level: F64) {
  require limits.is_valid(), is_level(limits, level)
  claim if step_in(limits, level) is some(next) { step_out(limits, next) == level }
}

pub proof fn step_out_is_undone(limits: Limits, level: F64) {
  require limits.is_valid(), is_level(limits, level)
  claim if step_out(limits, level) is some(next) { step_in(limits, next) == level }
}

// The least level that's above `scale`, among those that the limits allow.
fn level_above(limits: Limits, scale: F64) -> F64? {
  claim if result is some(level) { is_level(limits, level) and level > scale }
  claim every other in limits.zoom_levels {
    if allows_scale(limits, other) and other > scale { result is some(level) and level <= other }
  }

  limits.zoom_levels.filter(level => is_allowed(limits, level) and level > scale).min()
}

// The greatest level that's below `scale`, among those that the limits allow.
fn level_below(limits: Limits, scale: F64) -> F64? {
  claim if result is some(level) { is_level(limits, level) and level < scale }
  claim every other in limits.zoom_levels {
    if allows_scale(limits, other) and other < scale { result is some(level) and level >= other }
  }

  limits.zoom_levels.filter(level => is_allowed(limits, level) and level < scale).max()
}

// The level that `scale` is at, give or take rounding, or else `scale` itself.
fn snapped(limits: Limits, scale: F64) -> F64 {
  claim if is_level(limits, scale) { result == scale }
  claim identical(result, scale) or (limits.zoom_levels.has(result) and is_at(scale, result))

  if limits.zoom_levels.has(scale) { return scale }
  limits.zoom_levels.first_where(level => is_at(scale, level)) else scale
}

fn is_allowed(limits: Limits, level: F64) -> Bool { limits.min_scale <= level <= limits.max_scale }
