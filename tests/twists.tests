// How the fingers' twist is measured, and how much of it turns the view.

import math { pi }
import panzoom { Extent, Limits, Point, Rect, RotationLimit, View, Viewport, point }
import random
import ./hands { circle_to, held_by, move_in_any_order, move_to, put_down, two_fingers }
import ./samples {
  angle, between, empty_window, free_rotation, is_near, magnitude, open_world, photo, photo_middle,
  point_in, screen, screen_middle, shows, turn_for, turned_around, window,
}

// How much is ignored

test "a wobbly pinch zooms without turning, whether or not the view is upright" {
  (rotation, wobble) = (each(0.0, 1.0, 0.02, pi, -pi), each(10.0, -10.0))
  var viewport = held_by(two_fingers, rotation)
  move_to(edit viewport, [point(200.0, 300.0 - wobble), point(600.0, 300.0 + wobble)])
  expect viewport.view.rotation == rotation and viewport.view.scale.is_near(2.002498, 1e-6)
  expect is_near(viewport.view.center, point(2000.0, 1500.0))
}

test "a large twist counts in full, and twisting nearly back undoes all of it" {
  var viewport = held_by(two_fingers)
  move_to(edit viewport, [point(320.0, 240.0), point(480.0, 360.0)])
  expect viewport.view.rotation.is_near(0.643501, 1e-6) and viewport.view.scale.is_near(1.0, 1e-9)
  move_to(edit viewport, [point(300.0, 296.0), point(500.0, 304.0)])
  expect viewport.view.rotation == 0.0 and viewport.view.scale.is_near(1.0008, 1e-6)
}

test "a slow twist adds up, as far as the limits allow" {
  (limit, end) = each((RotationLimit.free, pi / 4.0), (RotationLimit.between(-0.5, 0.5), 0.5))
  var viewport = held_by(two_fingers, limit: limit)
  for tenths in 1..=450 {
    circle_to(edit viewport, two_fingers, F64(tenths) / 10.0)
    if tenths < 50 { expect viewport.view.rotation == 0.0 }
  }

  expect viewport.view.rotation.is_near(end, 1e-9)
}

test "calls, fits and flights still take a slight angle" {
  var viewport = held_by([])
  viewport.rotate_by(0.01)
  expect viewport.view.rotation == 0.01
  expect viewport.view_of(photo, rotation: 0.02).rotation == 0.02
  expect viewport.fly_to(View { ..viewport.view, rotation: 0.03 })
  while viewport.is_flying() { viewport.advance(16ms) }
  expect viewport.view.rotation == 0.03
}

test "the view catches up evenly from 5 degrees to 30" {
  (twist, turn) = each((4.999, 0.0), (5.01, 0.012), (17.5, 15.0), (29.99, 29.988), (30.0, 30.0))
  way = each(1.0, -1.0)
  var viewport = held_by(two_fingers)
  circle_to(edit viewport, two_fingers, way * twist)
  expect viewport.view.rotation.to_degrees().is_near(way * turn, 1e-9)
}

test "only the present twist matters, and what's ignored costs no zoom or pan" (seed: u32) {
  var rng = random.new(seed), viewport = open_world()
  viewport.rotate_by(angle(edit rng))
  start = viewport.view.rotation
  count = 2 + rng.below(4)
  hand = List.filled_by(count, id => point(60.0 * F64(id), between(edit rng, -40.0, 40.0)))
  palm = point(hand.sum(at => at.x), hand.sum(at => at.y)) / F64(count)
  held = viewport.to_world(palm)
  put_down(edit viewport, hand)

  var pan = Point.zero()
  for _ in 0..100 {
    twist = magnitude(edit rng, 0.01, 0.7) * [1.0, -1.0][rng.below(2)]
    zoom = magnitude(edit rng, 0.7, 3.0)
    pan += point_in(edit rng, Rect { x: -5.0, y: -5.0, width: 10.0, height: 10.0 })
    move_to(edit viewport, hand.map(at => turned_around(palm.mix(at, zoom), palm, twist) + pan))
    expect viewport.view.scale.is_near(zoom, 1e-9) and is_near(viewport.to_screen(held), palm + pan)

    // A free rotation wraps around at half a turn.
    change = viewport.view.rotation - start
    turn = change.sin().atan2(change.cos())
    expect turn.is_near(turn_for(twist), 1e-9)
    expect 0.0 <= turn / twist <= 1.0 + 1e-9
    if twist.abs().to_degrees() < 5.0 { expect viewport.view.rotation == start }
  }
}

test "at the content's edges too, a wobbly pinch does just what a locked one does" (seed: u32) {
  var rng = random.new(seed)
  for _ in 0..50 {
    var free = held_by(two_fingers), locked = held_by(two_fingers, limit: :locked)
    first = point_in(edit rng, Rect { x: -4e3, y: -4e3, width: 8e3, height: 8e3 })
    line = point(1.0, between(edit rng, -0.087, 0.087)) * magnitude(edit rng, 2.0, 2e4)
    move_to(edit free, [first, first + line])
    move_to(edit locked, [first, first + line])
    expect free.view == locked.view
  }
}

// Whole turns, fast swipes and close fingers

test "a twist of just over a whole turn isn't a wobble" {
  var viewport = held_by(two_fingers)
  for degrees in 1..=362 { circle_to(edit viewport, two_fingers, F64(degrees)) }
  expect viewport.view.rotation.to_degrees().is_near(2.0, 1e-9)
}

test "a twist past half a turn stays at its limit" {
  var viewport = open_world(Limits { rotation: :between(-0.5, 0.5) })
  put_down(edit viewport, two_fingers)
  for step in 1..=80 {
    angle = 0.1 * F64(step)
    circle_to(edit viewport, two_fingers, angle.to_degrees())
    expect viewport.view.rotation.is_near(min(turn_for(angle), 0.5), 1e-9)
  }
}

test "a swipe in which one finger overtakes the other leaves the view upright" {
  var viewport = open_world(Limits { rotation: :between(-0.5, 0.5) })
  viewport.pointer_down(1, point(100.0, 300.0))
  viewport.pointer_down(2, point(160.0, 300.0))

  // These are one frame's moves. Between the two, the fingers seem to have swapped sides.
  viewport.pointer_move(1, point(190.0, 299.0))
  viewport.pointer_move(2, point(250.0, 296.0))
  expect viewport.view.rotation == 0.0
}

test "the view turns as the hand does, however fast the hand moves" (seed: u32) {
  var rng = random.new(seed)
  var viewport = open_world(Limits { rotation: :between(-100.0, 100.0) })
  hand = List.filled_by(2 + rng.below(4), id => point(40.0 * F64(id), between(edit rng, -9.0, 9.0)))
  for id, finger in hand { viewport.pointer_down(id, screen_middle + finger) }

  // It may turn many times in all. Each swipe is five frames, along the line of the fingers.
  var wrist = screen_middle, turned = 0.0
  for frame in 0..200 {
    turned += between(edit rng, -0.1, 0.2)
    along = point(turned.cos(), turned.sin())
    speed = if frame % 10 < 5 { 300.0 } else { 3.0 }
    wrist += point(between(edit rng, -speed, speed), between(edit rng, -9.0, 9.0)).rotate(along)
    move_in_any_order(edit viewport, hand.map(finger => wrist + finger.rotate(along)), edit rng)
    expect viewport.view.rotation.is_near(turn_for(turned), 1e-9)
  }
}

test "fingers twist only while they're at least two pixels apart" {
  (gap, rotation) = each((1.99, 0.0), (2.0, pi / 2.0))
  var viewport = open_world()
  put_down(edit viewport, two_fingers)
  viewport.pointer_move(1, point(300.0, 300.0 + gap))
  expect viewport.view.rotation == rotation
}

test "fingers that land on one spot pinch and twist from where they parted" {
  var viewport = held_by([screen_middle, screen_middle])
  viewport.pointer_move(1, point(420.0, 300.0))
  expect shows(viewport, point(1990.0, 1500.0), 1.0)
  if each(false, true) { viewport.set_view(viewport.view) }
  viewport.pointer_move(1, point(400.0, 340.0))
  expect shows(viewport, point(1990.0, 1500.0), 2.0, 90.0)
}

// Three or more fingers

test "when the first of three fingers lifts, the other two twist" {
  var viewport = held_by([point(300.0, 300.0), point(500.0, 300.0), point(500.0, 100.0)])
  viewport.pointer_up(0)
  viewport.pointer_move(2, point(700.0, 300.0))
  expect shows(viewport, point(2100.0, 1600.0), 1.0, 90.0)
}

test "three close fingers can be far enough apart to twist but not to pinch, or the reverse" {
  (second, third, scale, degrees) = each((2.0, 0.0, 1.0, 90.0), (1.5, -1.5, 10.0, 0.0))
  offsets = [0.0, second, third]
  var viewport = held_by(offsets.map(x => screen_middle + point(x, 0.0)))
  move_to(edit viewport, offsets.map(y => screen_middle + point(0.0, 10.0 * y)))
  expect viewport.view.scale.is_near(scale, 1e-9) and is_turned_by(viewport, degrees)
}

test "three fingers wobble and twist as two do" {
  fingers = [point(300.0, 250.0), point(500.0, 250.0), point(400.0, 400.0)]
  var viewport = held_by(fingers)
  for degrees in 1..=40 {
    circle_to(edit viewport, fingers, -F64(degrees))
    if degrees < 5 { expect viewport.view.rotation == 0.0 }
  }

  expect viewport.view.rotation.is_near(-0.698132, 1e-6)
}

test "a third finger that slides between two resting ones leaves the view upright" {
  y = each(300.0, 310.0)
  var viewport = held_by([point(400.0, 200.0), point(400.0, 400.0), point(200.0, y)])
  for x in 201..=700 {
    viewport.pointer_move(2, point(F64(x), y))
    expect viewport.view.rotation == 0.0
  }

  if y == 300.0 { expect viewport.view.scale.is_near(1.309307, 1e-6) }
}

fn are_apart(fingers: [Point], gap: F64) -> Bool {
  fingers.all(one => fingers.count(other => (other - one).length() < gap) == 1)
}

// Two to five fingers, at least 50 pixels apart.
fn any_hand(edit rng: random.Rng) -> List<Point> {
  count = 2 + rng.below(4)
  loop {
    hand = List.filled_by(count, _ => point_in(edit rng, screen).mix(screen_middle, 0.6))
    if are_apart(hand, 50.0) { return hand }
  }
}

test "fingers 50 pixels apart never turn the view by more than 2 degrees in a pixel" (seed: u32) {
  var rng = random.new(seed), fingers = any_hand(edit rng)
  limit = [RotationLimit.free, :between(-2.0, 2.0)][rng.below(2)]
  var viewport = held_by(fingers, limit: limit)

  // One finger after another heads for a new place, until it gets there or meets another.
  for _ in 0..20 {
    (id, goal) = (rng.below(fingers.size), point_in(edit rng, screen))
    while (goal - fingers[id]).length() >= 1.0 {
      var next = copy fingers
      next[id] += (goal - fingers[id]).normalize_or_zero()
      if not are_apart(next, 50.0) { break }
      fingers = next
      before = viewport.view.rotation
      viewport.pointer_move(id, fingers[id])
      change = viewport.view.rotation - before
      turn = if limit is :free { change.sin().atan2(change.cos()) } else { change }
      expect turn.abs().to_degrees() <= 2.0
    }
  }
}

test "the two fingers that have been down longest twist just as they would alone" (seed: u32) {
  var rng = random.new(seed), viewport = held_by([]), down = List<(Int, Point)>()
  for _ in 0..50 {
    // A finger lifts, goes down, or goes down again. Each keeps to a column of its own.
    id = rng.below(5)
    column = Rect { ..screen, x: 160.0 * F64(id), width: 100.0 }
    lifts = down.any(finger => finger.0 == id) and rng.below(3) > 0
    down.retain(finger => finger.0 != id)
    if lifts {
      viewport.pointer_up(id)
    } else {
      at = point_in(edit rng, column)
      down.push((id, at))
      viewport.pointer_down(id, at)
    }

    var alone = held_by([], viewport.view.rotation)
    for (first, at) in down.first_items(2) { alone.pointer_down(first, at) }
    for edit finger in down {
      finger.1.y = between(edit rng, 0.0, 600.0)
      viewport.pointer_move(finger.0, finger.1)
      alone.pointer_move(finger.0, finger.1)
      expect viewport.view.rotation == alone.view.rotation
    }
  }
}

test "fingers that circle together twist, even if the first two are on one spot" {
  fingers = [two_fingers[0], two_fingers[0] + each(0.0, 1.0), two_fingers[1]]
  var viewport = held_by(fingers)
  for degrees in 1..=40 { circle_to(edit viewport, fingers, F64(degrees)) }
  expect viewport.view.rotation.to_degrees().is_near(40.0, 1e-9)
}

// What starts a twist afresh, and what it adds up through

test "a fresh twist keeps the turn so far, and ignores the next 5 degrees" {
  var viewport = held_by(two_fingers)
  degrees = each(4.0, 15.0, 40.0)
  circle_to(edit viewport, two_fingers, degrees)
  rotation = viewport.view.rotation
  match each(0..3) {
    0 => {
      viewport.pointer_down(2, screen_middle)
      viewport.pointer_up(2)
    }
    1 => {
      viewport.rotate_by(1.0)
      viewport.set_view(View { ..viewport.view, rotation })
    }
    else => viewport.set_limits(Limits { rotation: :between(-2.0, 2.0) })
  }

  circle_to(edit viewport, two_fingers, degrees + 4.9)
  expect viewport.view.rotation == rotation
}

// An old twist that was kept would show as a whole turn too many, which only a limit gives away.
test "only a fresh twist forgets how far the fingers had twisted" {
  var viewport = open_world(Limits { rotation: :between(-0.5, 0.5) })
  put_down(edit viewport, two_fingers)
  for step in 1..=40 {
    circle_to(edit viewport, two_fingers, (0.1 * F64(step)).to_degrees())
  }

  (kind, turn) = each((0, turn_for(-0.2)), (1, turn_for(-0.2)), (2, 0.0), (3, 0.0))
  match kind {
    0 => viewport.pointer_down(1, turned_around(two_fingers[1], screen_middle, 4.0))
    1 => viewport.set_limits(Limits { rotation: :between(-0.6, 0.5) })
    2 => viewport.wheel(screen_middle, 1.0)
    else => viewport.resize(Extent { width: 300.0, height: 300.0 })
  }

  circle_to(edit viewport, two_fingers, F64(3.8).to_degrees())
  expect viewport.view.rotation.is_near(0.5 + turn, 1e-9)
}

fn is_turned_by(viewport: Viewport, degrees: F64) -> Bool {
  viewport.view.rotation.to_degrees().is_near(degrees, 1e-9)
}

// The fingers circle on to some degrees, and then something changes that isn't the rotation.
fn busy_frame(edit viewport: Viewport, degrees: Int, kind: Int) {
  circle_to(edit viewport, two_fingers, F64(degrees))
  match kind {
    0 => viewport.set_view(viewport.view)
    1 => viewport.set_content(Rect { ..viewport.content, width: viewport.content.width + 1.0 })
    2 => viewport.resize(Extent { ..viewport.window, width: viewport.window.width + 1.0 })
    else => viewport.pan_by(point(1.0, 0.0))
  }
}

test "a slow twist adds up and comes undone, though something changes on every frame" {
  var viewport = held_by(two_fingers)
  kind = each(0..4)
  for degrees in 1..=4 { busy_frame(edit viewport, degrees, kind) }
  expect viewport.view.rotation == 0.0
  for degrees in 5..=20 { busy_frame(edit viewport, degrees, kind) }
  expect is_turned_by(viewport, 18.0)

  var undone = copy viewport
  for degrees in reverse 4..20 { busy_frame(edit undone, degrees, kind) }
  expect undone.view.rotation == 0.0
  for degrees in 21..=90 { busy_frame(edit viewport, degrees, kind) }
  expect is_turned_by(viewport, 90.0)
}

test "a twist adds up through a window that's minimized and restored" {
  var viewport = held_by(two_fingers)
  for degrees in 1..=20 { circle_to(edit viewport, two_fingers, F64(degrees)) }
  viewport.resize(empty_window)
  viewport.resize(window)
  expect is_turned_by(viewport, 18.0)
  for degrees in 21..=40 { circle_to(edit viewport, two_fingers, F64(degrees)) }
  expect shows(viewport, photo_middle, 1.0, 40.0)
}

test "a twist starts afresh when a call turns the view" {
  var viewport = held_by(two_fingers)
  for degrees in 1..=20 { circle_to(edit viewport, two_fingers, F64(degrees)) }
  viewport.rotate_by(F64(10).to_radians())
  rotation = viewport.view.rotation
  for degrees in 21..=24 { circle_to(edit viewport, two_fingers, F64(degrees)) }
  expect viewport.view.rotation == rotation and is_turned_by(viewport, 28.0)
}

test "a twist starts afresh when the rotation's limits change" {
  var viewport = held_by(two_fingers, limit: :locked)
  for degrees in 1..=40 { circle_to(edit viewport, two_fingers, F64(degrees)) }
  viewport.set_limits(free_rotation)
  for degrees in 41..=44 { circle_to(edit viewport, two_fingers, F64(degrees)) }
  expect viewport.view.rotation == 0.0
}

// Anything that leaves the rotation and its limits alone.
fn disturb(edit viewport: Viewport, edit rng: random.Rng) {
  (at, scale) = (point_in(edit rng, screen), magnitude(edit rng, 0.1, 10.0))
  area = Rect { ..photo, width: at.x * 9.0, height: at.y * 9.0 }
  match rng.below(11) {
    0 => viewport.wheel(at, between(edit rng, -4.0, 4.0))
    1 => viewport.pan_by(at - screen_middle)
    2 => viewport.zoom_by(scale, at)
    3 => viewport.zoom_in(at)
    4 => viewport.zoom_out(at)
    5 => viewport.fit(area)
    6 => viewport.set_view(View { ..viewport.view, center: at, scale })
    7 => viewport.resize(Extent { width: at.x, height: [0.0, at.y][rng.below(2)] })
    8 => viewport.set_content(area)
    9 => viewport.set_limits(Limits { ..viewport.limits, min_scale: scale })
    else => viewport.stop()
  }
}

test "no change that leaves the rotation and its limits alone costs any of a twist" (seed: u32) {
  var rng = random.new(seed)
  limit = [RotationLimit.free, :between(-0.5, 0.5), :between(-99.0, 99.0)][rng.below(3)]
  var quiet = held_by(two_fingers, limit: limit), busy = held_by(two_fingers, limit: limit)

  // The fingers may land on one spot or meet on the way, and they pass each other in fast swipes.
  var wrist = screen_middle, turned = 0.0
  for frame in 0..200 {
    turned += between(edit rng, -0.1, 0.2)
    wrist = wrist.mix(point_in(edit rng, screen), rng.float())
    reach = if rng.below(4) == 0 { 0.4 } else { 50.0 }
    for id, side in [-reach, reach] {
      at = turned_around(wrist + point(side, 0.0), wrist, turned)
      if frame % 50 == 0 {
        quiet.pointer_down(id, at)
        busy.pointer_down(id, at)
      } else {
        quiet.pointer_move(id, at)
        busy.pointer_move(id, at)
      }

      if rng.below(2) == 0 { disturb(edit busy, edit rng) }
      expect busy.view.rotation == quiet.view.rotation
    }
  }
}
