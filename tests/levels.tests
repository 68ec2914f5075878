import panzoom { Invalid, Limits, View, Viewport, point }
import random
import ./samples {
  is_near, magnitude, open_world, photo, photo_middle, point_in, screen, shows, viewer, window,
}

test "the default levels double, and stop at the limits" {
  var viewport = open_world(Limits { min_scale: 0.2, max_scale: 5.0 })
  for level in [2.0, 4.0, 5.0, 5.0] {
    viewport.zoom_in()
    expect viewport.view == View { center: point(0.0, 0.0), scale: level }
  }

  expect viewport.next_level_in() is none
  for level in [4.0, 2.0, 1.0, 0.5, 0.25, 0.2, 0.2] {
    viewport.zoom_out()
    expect viewport.view == View { center: point(0.0, 0.0), scale: level }
  }
}

test "a step keeps the rotation" {
  var viewport = open_world()
  viewport.rotate_by(1.0)
  if each(false, true) { viewport.zoom_in() } else { viewport.zoom_out() }
  expect viewport.view.rotation == 1.0
}

test "levels may be unsorted, repeated or missing" {
  var viewport = open_world(Limits { zoom_levels: [3.0, 0.1, 1.1, 3.0, 900.0, 0.7] })
  expect viewport.next_level_in() == 1.1 and viewport.next_level_out() == 0.7
  viewport.zoom_by(3.0)
  expect viewport.next_level_in() == 64.0 and viewport.next_level_out() == 1.1
  viewport.set_limits(Limits { zoom_levels: [] })
  viewport.zoom_out()
  expect viewport.view.scale == 3.0
}

test "a scale that's a rounding away from a level steps past it" {
  var viewport = open_world()
  viewport.zoom_by(each(1.0 - 1e-15, 1.0 + 1e-15))
  expect viewport.next_level_in() == 2.0 and viewport.next_level_out() == 0.5
}

test "a scale is at a level if it's within a billionth of it, whatever the level's size" {
  level = each(1.0 / 1024.0, 1.0, 1024.0)
  (share, next_out, next_in) = each(
    (1.0 - 1.1e-9, 0.5, 1.0),
    (1.0 - 0.9e-9, 0.5, 2.0),
    (1.0 + 0.9e-9, 0.5, 2.0),
    (1.0 + 1.1e-9, 1.0, 2.0),
  )
  var viewport = open_world(Limits { min_scale: 1e-4, max_scale: 1e4 })
  viewport.zoom_by(level * share)
  expect viewport.next_level_out() == level * next_out
    and viewport.next_level_in() == level * next_in
}

test "many steps in and as many out return to exactly the same level" (seed: u32) {
  var rng = random.new(seed)
  levels = List.filled_by(12, _ => magnitude(edit rng, 0.02, 60.0)).sorted()
  var viewport = open_world(Limits { zoom_levels: levels })
  viewport.set_view(View { center: point(0.0, 0.0), scale: levels[0] })
  for level in levels[1..] {
    at = point_in(edit rng, screen)
    world = viewport.to_world(at)
    viewport.zoom_in(at)
    expect viewport.view.scale == level and is_near(viewport.to_screen(world), at)
  }

  for _, level in reverse levels[..11] {
    at = point_in(edit rng, screen)
    world = viewport.to_world(at)
    viewport.zoom_out(at)
    expect viewport.view.scale == level and is_near(viewport.to_screen(world), at)
  }
}

test "a level that isn't a scale is refused" {
  expect open_world(Limits { zoom_levels: [1.0, each(0.0, F64.nan())] }) fails Invalid.limits
}

test "a step whose next level is beyond a limit stops at that limit" {
  var viewport = Viewport(photo, window, Limits { min_scale: 0.2, max_scale: 6.0 })
  expect viewport.view.scale == 0.2
  viewport.zoom_in()
  expect viewport.view.scale == 0.25 and viewport.next_level_out() == 0.2
  viewport.zoom_out()
  expect viewport.view.scale == 0.2 and viewport.next_level_out() is none

  viewport.set_view(View { ..viewport.view, scale: 4.0 })
  viewport.zoom_in()
  expect viewport.view.scale == 6.0 and viewport.next_level_in() is none
  viewport.zoom_out()
  expect viewport.view.scale == 4.0
}

const up_to_six = Limits { min_scale: 0.2, max_scale: 6.0, rotation: :free }

test "a step to a limit holds its point, and so does the step back" {
  var viewport = viewer(View { center: photo_middle, scale: 4.0 }, up_to_six)
  viewport.zoom_in(point(600.0, 300.0))
  expect shows(viewport, point(2016.666667, 1500.0), 6.0)
  viewport.zoom_out(point(600.0, 300.0))
  expect shows(viewport, photo_middle, 4.0)
}

test "a step to a limit ends a flight, unless the scale is there already" {
  (scale, flies_on) = each((4.0, false), (6.0, true))
  var viewport = viewer(View { center: photo_middle, scale }, up_to_six)
  expect viewport.fly_to(View { center: point(1000.0, 1000.0), scale: 6.0 }, 1s)
  viewport.zoom_in()
  expect viewport.is_flying() == flies_on
}

test "with no level between the limits, a step goes from one to the other" {
  var viewport =
    Viewport(photo, window, Limits { min_scale: 0.6, max_scale: 0.9, zoom_levels: [0.5, 1.0, 2.0] })
  expect viewport.view.scale == 0.6
  viewport.zoom_in()
  expect viewport.view.scale == 0.9
  viewport.zoom_out()
  expect viewport.view.scale == 0.6
}

test "with no further level at all, a step does nothing" {
  var viewport = Viewport(photo, window, Limits { zoom_levels: [0.5, 1.0, 2.0] })
  scale = each(2.0, 0.5)
  viewport.set_view(View { ..viewport.view, scale })
  if scale == 2.0 { viewport.zoom_in() } else { viewport.zoom_out() }
  expect viewport.view.scale == scale
}

test "a scale is at a limit if it's within a billionth of it" {
  (share, is_at_limit) = each((0.9e-9, true), (1.1e-9, false))
  var viewport = Viewport(photo, window, Limits { min_scale: 0.003, max_scale: 600.0 })
  viewport.set_view(View { ..viewport.view, scale: 0.003 * (1.0 + share) })
  expect viewport.next_level_out() == if is_at_limit { none } else { 0.003 }
  viewport.set_view(View { ..viewport.view, scale: 600.0 * (1.0 - share) })
  expect viewport.next_level_in() == if is_at_limit { none } else { 600.0 }
}

test "steps visit each level in turn, as near to it as the limits allow" (seed: u32) {
  var rng = random.new(seed)
  levels = List.filled_by(rng.below(6), _ => magnitude(edit rng, 0.01, 100.0))
  (min_scale, max_scale) = (magnitude(edit rng, 0.01, 1.0), magnitude(edit rng, 1.0, 100.0))
  var viewport = open_world(Limits { min_scale, max_scale, zoom_levels: levels })
  for _ in 0..50 {
    if rng.below(5) == 0 { viewport.zoom_by(magnitude(edit rng, 0.1, 10.0)) }
    (scale, is_in) = (viewport.view.scale, rng.below(2) == 0)
    further = levels.filter(level => if is_in { level > scale } else { level < scale })
    nearest = further.min_by(level => (level - scale).abs()) else scale
    expected = nearest.clamp(min_scale, max_scale)
    reported = if is_in { viewport.next_level_in() } else { viewport.next_level_out() }
    expect reported == if expected == scale { none } else { expected }
    if is_in { viewport.zoom_in() } else { viewport.zoom_out() }
    expect viewport.view.scale == expected
  }
}
