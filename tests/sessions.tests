// Long runs of every kind of call, mixed together.

import math { pi }
import panzoom { Extent, Limits, Point, Rect, RotationLimit, View, Viewport, point }
import random
import ./samples { angle, between, corners_of, is_near, magnitude, screen, window }

// Everyday numbers are those of a real viewer. Extreme ones run to the ends of what's accepted.
type Numbers = everyday | extreme
type Dice { rng: random.Rng, numbers: Numbers }

fn Dice.scale(edit self) -> F64 {
  match @numbers {
    :everyday => magnitude(edit @rng, 0.05, 20.0)
    :extreme => [1e-24, 1.0, 1e24, magnitude(edit @rng, 1e-23, 1e23)][@rng.below(4)]
  }
}

fn Dice.length(edit self) -> F64 {
  match @numbers {
    :everyday => between(edit @rng, 10.0, 2000.0)
    :extreme => [0.0, 5e-324, 1e-170, @scale(), @scale()][@rng.below(5)]
  }
}

fn Dice.signed(edit self) -> F64 {
  if @rng.below(2) == 0 { @length() } else { -@length() }
}

fn Dice.position(edit self) -> Point { point(@signed(), @signed()) }

fn Dice.angle(edit self) -> F64 {
  if @rng.below(4) == 0 { @signed() } else { angle(edit @rng) }
}

fn Dice.rect(edit self) -> Rect {
  Rect { x: @signed(), y: @signed(), width: @length(), height: @length() }
}

fn Dice.view(edit self) -> View {
  View { center: @position(), scale: @scale(), rotation: @angle() }
}

fn Dice.limits(edit self) -> Limits {
  (one, other, first, second) = (@scale(), @scale(), @angle(), @angle())
  ranged = RotationLimit.between(min(first, second), max(first, second))
  Limits {
    min_scale: min(one, other),
    max_scale: max(one, other),
    rotation: [RotationLimit.locked, :free, ranged][@rng.below(3)],
  }
}

fn Dice.time(edit self) -> Duration? {
  if @rng.below(8) == 0 { return none }
  match @numbers {
    :everyday => @rng.below(150) * 1ms
    :extreme =>
      Duration.from_ms([Int.min_value(), 0, Int.max_value()][@rng.below(3)]) + @rng.below(3) * 1us
  }
}

fn Dice.act_on(edit self, edit viewport: Viewport) {
  match @rng.below(26) {
    0..=1 => viewport.pointer_down(@rng.below(3), @position(), @time())
    2..=6 => viewport.pointer_move(@rng.below(3), @position(), @time())
    7 => viewport.pointer_up(@rng.below(3), @time())
    8 => viewport.release_pointers()
    9 => viewport.wheel(@position(), @signed() / 200.0)
    10 => viewport.pan_by(@position())
    11 => viewport.zoom_by(@scale(), @position())
    12 => viewport.rotate_by(@angle(), @position())
    13 => viewport.zoom_in(@position())
    14 => viewport.zoom_out()
    15 => viewport.fit(@rect(), @length() / 20.0)
    16 => viewport.set_view(@view())
    17 => viewport.resize(@rect().extent())
    18 => viewport.set_content(@rect())
    19 => viewport.set_limits(@limits())
    20 => {
      viewport.release_pointers()
      _ = viewport.fly_to(@view(), if @rng.below(2) == 0 { none } else { 1s })
      viewport.advance(@rng.below(1000) * 1ms)
    }
    21..=22 => {
      viewport.release_pointers()
      viewport.pointer_down(0, @position(), 0s)
      viewport.pointer_move(0, @position(), @time())
      viewport.pointer_up(0, @time())
      viewport.advance(@rng.below(50) * 1ms)
    }
    else => viewport.advance(@rng.below(300) * 1ms)
  }
}

test "whatever happens, the content spans the window or is centered in it" (seed: u32) {
  var dice = Dice { rng: random.new(seed), numbers: :everyday }
  var viewport = Viewport(dice.rect(), window, dice.limits())
  for _ in 0..300 {
    dice.act_on(edit viewport)
    corners = corners_of(viewport.content).map(corner => viewport.transform().apply(corner))
    low = corners[0].min(corners[1]).min(corners[2]).min(corners[3])
    high = corners[0].max(corners[1]).max(corners[2]).max(corners[3])
    for axis, side in [viewport.window.width, viewport.window.height] {
      (near_gap, far_gap) = (low.component(axis), side - high.component(axis))
      expect max(near_gap, far_gap) <= 1e-6 or near_gap.is_near(far_gap, 1e-6)
    }
  }
}

test "whatever happens, the transform, its inverse and the visible region agree" (seed: u32) {
  var dice = Dice { rng: random.new(seed), numbers: :everyday }
  var viewport = Viewport(dice.rect(), window, dice.limits())
  for _ in 0..100 {
    dice.act_on(edit viewport)
    (width, height) = (viewport.window.width, viewport.window.height)
    corners = viewport.visible_corners()
    for i, at in corners_of(Rect { ..screen, width, height }) {
      expect is_near(viewport.transform().apply(corners[i]), at)
      expect is_near(viewport.inverse().apply(at), corners[i])
    }

    bounds = viewport.visible_bounds()
    low = point(bounds.x, bounds.y)
    expect low == corners[0].min(corners[1]).min(corners[2]).min(corners[3])
    expect is_near(
      low + point(bounds.width, bounds.height),
      corners[0].max(corners[1]).max(corners[2]).max(corners[3]),
    )
  }
}

test "whatever has happened, a window that's empty on its way to a size changes nothing" (
  seed: u32,
) {
  var dice = Dice { rng: random.new(seed), numbers: :everyday }
  var viewport = Viewport(dice.rect(), window, dice.limits())
  for _ in 0..100 {
    dice.act_on(edit viewport)
    var minimized = copy viewport, straight = copy viewport
    for _ in 0..=dice.rng.below(3) {
      (width, height) = [(0.0, 0.0), (dice.length(), 0.0), (0.0, dice.length())][dice.rng.below(3)]
      minimized.resize(Extent { width, height })
    }

    size = if dice.rng.below(2) == 0 { viewport.window } else { dice.rect().extent() }
    minimized.resize(size)
    straight.resize(size)
    expect minimized.view == straight.view
    if size == viewport.window { expect minimized.view == viewport.view }
  }
}

test "no number that's accepted leads to a panic, a NaN or an infinity" (seed: u32) {
  var dice = Dice { rng: random.new(seed), numbers: :extreme }
  var viewport = Viewport(dice.rect(), dice.rect().extent(), dice.limits())
  for _ in 0..300 {
    dice.act_on(edit viewport)
    for matrix in [viewport.transform(), viewport.inverse()] {
      expect [matrix.a, matrix.b, matrix.c, matrix.d, matrix.e, matrix.f].all(n => n.is_finite())
    }

    expect viewport.visible_corners().all(corner => corner.is_finite())
    if viewport.limits.rotation is :free { expect viewport.view.rotation.abs() <= pi }
  }
}
