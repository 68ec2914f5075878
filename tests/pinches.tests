// Drags and pinches, and the grip that fingers keep on the content. Twists are in twists.tests.

import math { pi }
import panzoom { Extent, Invalid, Limits, Point, Rect, View, Viewport, point }
import random
import ./hands { move_in_any_order, move_to, put_down, two_fingers }
import ./samples {
  between, is_near, open_world, point_in, screen, screen_middle, turn_for, turned_around, window,
}

test "one finger drags, and a hovering or lifted one doesn't" {
  var viewport = open_world()
  viewport.pointer_down(7, point(10.0, 10.0))
  viewport.pointer_move(8, point(500.0, 500.0))
  viewport.pointer_up(8)
  viewport.pointer_move(7, point(40.0, 0.0))
  viewport.pointer_up(7)
  viewport.pointer_move(7, point(90.0, 90.0))
  expect viewport.view == View { center: point(-30.0, 10.0) } and not viewport.is_touched()
}

test "two fingers pinch and twist" {
  var viewport = open_world()
  put_down(edit viewport, two_fingers)
  viewport.pointer_move(0, point(400.0, 100.0))
  viewport.pointer_move(1, point(400.0, 500.0))
  expect viewport.view == View { center: point(0.0, 0.0), scale: 2.0, rotation: pi / 2.0 }
}

test "with rotation locked, a twisted pinch still zooms and holds its middle" {
  var viewport = open_world(Limits {})
  put_down(edit viewport, two_fingers)
  viewport.pointer_move(1, point(300.0, 700.0))
  expect viewport.view.scale == 2.0 and viewport.view.rotation == 0.0
  expect viewport.to_screen(point(0.0, 0.0)) == point(300.0, 500.0)
}

test "both points of a pinch stay under their fingers, but for any ignored twist" (seed: u32) {
  var rng = random.new(seed)
  var viewport = open_world(Limits { min_scale: 1e-4, max_scale: 1e4, rotation: :free })
  var fingers = [point(300.0, 200.0), point(450.0, 350.0)]
  grips = fingers.map(at => viewport.to_world(at))
  put_down(edit viewport, fingers)

  // This one's rotation shows whether the fingers have gone all the way around.
  var ranged = copy viewport
  ranged.set_limits(Limits { rotation: :between(-1e3, 1e3) })
  for _ in 0..100 {
    id = rng.below(2)
    fingers[id] = point_in(edit rng, screen)
    viewport.pointer_move(id, fingers[id])
    ranged.pointer_move(id, fingers[id])
    (pivot, line) = (fingers[0].mix(fingers[1], 0.5), fingers[1] - fingers[0])
    expect is_near(viewport.to_screen(grips[0].mix(grips[1], 0.5)), pivot)
    if line.length() >= 2.0 {
      twist = line.y.atan2(line.x) - pi / 4.0
      ignored = if ranged.view.rotation.abs() > pi { 0.0 } else { twist - turn_for(twist) }
      for i, grip in grips {
        expect is_near(viewport.to_screen(grip), turned_around(fingers[i], pivot, -ignored))
      }
    }
  }
}

test "five fingers that keep their shape all keep their points" {
  var viewport = open_world()
  starts = [0.0, 1.0, 2.0, 4.0, 5.0].map(angle => {
    screen_middle + point(angle.cos(), angle.sin()) * (50.0 + 20.0 * angle)
  })

  grips = starts.map(at => viewport.to_world(at))
  ends = starts.map(at => at.rotate(point(1.2, 0.9)) + point(-70.0, 15.0))
  put_down(edit viewport, starts)
  move_to(edit viewport, ends)
  for i, grip in grips { expect is_near(viewport.to_screen(grip), ends[i]) }
}

test "after a finger joins or leaves, the next small move makes only a small change" (seed: u32) {
  // The fingers run into every kind of limit here. Each keeps to a column of its own.
  var rng = random.new(seed), down = Map<Int, Point>()
  limits = Limits { min_scale: 0.5, max_scale: 2.0, rotation: :between(-0.3, 0.3) }
  var viewport = Viewport(Rect { ..screen, width: 1500.0 }, window, limits)
  for _ in 0..100 {
    id = rng.below(4)
    at = point_in(edit rng, Rect { ..screen, x: 200.0 * F64(id), width: 100.0 })
    if down.has(id) and rng.below(3) > 0 {
      down[id] = at
      viewport.pointer_move(id, at)
      continue
    }

    before = viewport.view
    if down.swap_remove(id) is none {
      down[id] = at
      viewport.pointer_down(id, at)
    } else {
      viewport.pointer_up(id)
    }

    expect viewport.view == before
    for other, position in down { viewport.pointer_move(other, position + 1e-6) }
    expect is_near(viewport.view.center, before.center, 1e-3)
    expect viewport.view.scale.is_near(before.scale, 1e-6)
    expect viewport.view.rotation.is_near(before.rotation, 1e-6)
  }
}

test "a two-finger drag at the largest scale doesn't creep outward" {
  var viewport = open_world(Limits { max_scale: 1.0 })
  put_down(edit viewport, two_fingers)
  no_change = each(0..6)
  for step in 1..=20 {
    viewport.pointer_move(1, point(500.0 + 10.0 * F64(step), 300.0))

    // None of these changes anything, so none may loosen the fingers' grip.
    match no_change {
      0 => viewport.resize(viewport.window)
      1 => viewport.set_content(viewport.content)
      2 => viewport.set_limits(viewport.limits)
      3 => viewport.pointer_up(2)
      4 => viewport.pointer_move(2, screen_middle)
      else => {}
    }

    viewport.pointer_move(0, point(300.0 + 10.0 * F64(step), 300.0))
  }

  expect viewport.view == View { center: point(-200.0, 0.0), scale: 1.0 }
}

test "a drag that goes past the edge picks up its point again on the way back" {
  var viewport = open_world()
  viewport.set_content(Rect { x: -500.0, y: -500.0, width: 1000.0, height: 1000.0 })
  viewport.pointer_down(1, screen_middle)
  viewport.pointer_move(1, point(790.0, 300.0))
  expect viewport.view.center == point(-100.0, 0.0)
  viewport.pointer_move(1, point(450.0, 300.0))
  expect viewport.view.center == point(-50.0, 0.0)
}

test "fingers that land on one spot start to pinch once they're apart" {
  var viewport = open_world()
  viewport.pointer_down(1, screen_middle)
  viewport.pointer_down(2, screen_middle + each(0.0, 1e-9))
  viewport.pointer_move(2, point(420.0, 300.0))
  expect viewport.view.scale == 1.0 and viewport.view.rotation == 0.0
  viewport.pointer_move(2, point(440.0, 300.0))
  expect viewport.view.scale == 2.0
}

test "a drag with two mouse buttons down only pans" {
  var viewport = open_world()
  for id in 0..2 { viewport.pointer_down(id, screen_middle) }
  for id in 0..2 { viewport.pointer_move(id, point(405.0, 300.0)) }
  expect viewport.view == View { center: point(-5.0, 0.0) }
}

test "the order of a frame's moves makes no difference, wherever the fingers land" (seed: u32) {
  var rng = random.new(seed), one = open_world(), other = open_world()

  // They land together, travel together for a while, and then spread.
  hand = List.filled_by(2 + rng.below(3), id => point(0.1 * F64(id), between(edit rng, -0.1, 0.1)))
  for id, finger in hand {
    one.pointer_down(id, screen_middle + finger)
    other.pointer_down(id, screen_middle + finger)
  }

  for frame in 0..20 {
    wrist = point_in(edit rng, screen)
    spread = if frame < 10 { 1.0 } else { 50.0 * F64(frame) }
    positions = hand.map(finger => wrist + finger * spread)
    move_in_any_order(edit one, positions, edit rng)
    move_in_any_order(edit other, positions, edit rng)
    expect is_near(one.view.center, other.view.center)
    expect one.view.scale.is_near(max(spread / 500.0, 1.0), 1e-9) and one.view.rotation == 0.0
  }
}

test "fingers that meet and part again leave the view as it was" {
  var viewport = open_world()
  put_down(edit viewport, two_fingers)
  viewport.pointer_move(1, point(300.0, 300.0))
  expect viewport.view.scale == 1.0 / 64.0 and viewport.view.rotation == 0.0
  viewport.pointer_move(1, point(500.0, 300.0))
  expect viewport.view == open_world().view
}

test "fingers pinch at once only if they land at least two pixels apart" {
  (gap, scale) = each((1.99, 1.0), (2.0, 10.0))
  var viewport = open_world()
  viewport.pointer_down(1, screen_middle)
  viewport.pointer_down(2, screen_middle + point(gap, 0.0))
  viewport.pointer_move(2, screen_middle + point(20.0, 0.0))
  expect viewport.view.scale == scale
}

test "a drag carries on from anything else that changes the view" {
  var viewport = open_world()
  viewport.pointer_down(1, point(100.0, 100.0))
  viewport.pointer_move(1, point(150.0, 100.0))
  match each(0..10) {
    0 => viewport.wheel(screen_middle, 3.0)
    1 => viewport.fit(Rect { x: 5e3, y: 0.0, width: 90.0, height: 90.0 })
    2 => viewport.set_view(View { center: point(70.0, 80.0), rotation: 1.0 })
    3 => viewport.pan_by(point(30.0, 0.0))
    4 => viewport.zoom_by(3.0)
    5 => viewport.rotate_by(1.0)
    6 => viewport.zoom_out()
    7 => viewport.set_content(Rect { x: -9e3, y: -9e3, width: 5e3, height: 5e3 })
    8 => viewport.set_limits(Limits { min_scale: 2.0 })
    else => viewport.resize(Extent { width: 300.0, height: 300.0 })
  }

  held = viewport.to_world(point(150.0, 100.0))
  viewport.pointer_move(1, point(160.0, 120.0))
  expect is_near(viewport.to_screen(held), point(160.0, 120.0))
}

test "a pointer that goes down twice has missed its lift, and starts again" {
  var viewport = open_world()
  viewport.pointer_down(1, point(0.0, 0.0))
  viewport.pointer_down(1, screen_middle)
  viewport.pointer_move(1, point(405.0, 300.0))
  expect viewport.view == View { center: point(-5.0, 0.0) }
}

test "released pointers move nothing, and nor does a bad position" {
  var viewport = open_world()
  put_down(edit viewport, two_fingers)
  expect viewport.pointer_move(0, point(F64.nan(), 0.0)) fails Invalid.position
  expect viewport.pointer_down(2, point(0.0, F64.infinity())) fails Invalid.position
  viewport.release_pointers()
  viewport.pointer_move(0, point(0.0, 0.0))
  expect viewport.view == open_world().view
}
