// Twists during which something else changes the viewport.

import panzoom { Extent, Limits, Rect, RotationLimit, View, Viewport, point }
import random
import ./hands { circle_to, held_by, two_fingers }
import ./samples {
  between, free_rotation, magnitude, photo, point_in, screen, screen_middle, turned_around,
}

fn is_turned_by(viewport: Viewport, degrees: F64) -> Bool {
  viewport.view.rotation.to_degrees().is_near(degrees, 1e-9)
}

// The fingers circle on to some degrees, and then something changes that isn't the rotation.
fn busy_frame(edit viewport: Viewport, degrees: Int, kind: Int) {
  circle_to(edit viewport, two_fingers, F64(degrees))
  match kind {
    0 => viewport.set_view(viewport.view)
    1 => viewport.set_content(Rect { ..viewport.content, width: viewport.content.width + 1.0 })
    2 => viewport.resize(Extent { ..viewport.window, width: viewport.window.width + 1.0 })
    else => viewport.pan_by(point(1.0, 0.0))
  }
}

test "a slow twist adds up and comes undone, though something changes on every frame" {
  var viewport = held_by(two_fingers)
  kind = each(0..4)
  for degrees in 1..=4 { busy_frame(edit viewport, degrees, kind) }
  expect viewport.view.rotation == 0.0
  for degrees in 5..=20 { busy_frame(edit viewport, degrees, kind) }
  expect is_turned_by(viewport, 18.0)

  var undone = copy viewport
  for degrees in reverse 4..20 { busy_frame(edit undone, degrees, kind) }
  expect undone.view.rotation == 0.0
  for degrees in 21..=90 { busy_frame(edit viewport, degrees, kind) }
  expect is_turned_by(viewport, 90.0)
}

test "a twist starts afresh when a call turns the view" {
  var viewport = held_by(two_fingers)
  for degrees in 1..=20 { circle_to(edit viewport, two_fingers, F64(degrees)) }
  viewport.rotate_by(F64(10).to_radians())
  rotation = viewport.view.rotation
  for degrees in 21..=24 { circle_to(edit viewport, two_fingers, F64(degrees)) }
  expect viewport.view.rotation == rotation and is_turned_by(viewport, 28.0)
}

test "a twist starts afresh when the rotation's limits change" {
  var viewport = held_by(two_fingers, limit: :locked)
  for degrees in 1..=40 { circle_to(edit viewport, two_fingers, F64(degrees)) }
  viewport.set_limits(free_rotation)
  for degrees in 41..=44 { circle_to(edit viewport, two_fingers, F64(degrees)) }
  expect viewport.view.rotation == 0.0
}

// Anything that leaves the rotation and its limits alone.
fn disturb(edit viewport: Viewport, edit rng: random.Rng) {
  (at, scale) = (point_in(edit rng, screen), magnitude(edit rng, 0.1, 10.0))
  area = Rect { ..photo, width: at.x * 9.0, height: at.y * 9.0 }
  match rng.below(11) {
    0 => viewport.wheel(at, between(edit rng, -4.0, 4.0))
    1 => viewport.pan_by(at - screen_middle)
    2 => viewport.zoom_by(scale, at)
    3 => viewport.zoom_in(at)
    4 => viewport.zoom_out(at)
    5 => viewport.fit(area)
    6 => viewport.set_view(View { ..viewport.view, center: at, scale })
    7 => viewport.resize(Extent { width: at.x, height: [0.0, at.y][rng.below(2)] })
    8 => viewport.set_content(area)
    9 => viewport.set_limits(Limits { ..viewport.limits, min_scale: scale })
    else => viewport.stop()
  }
}

test "no change that leaves the rotation and its limits alone costs any of a twist" (seed: u32) {
  var rng = random.new(seed)
  limit = [RotationLimit.free, :between(-0.5, 0.5), :between(-99.0, 99.0)][rng.below(3)]
  var quiet = held_by(two_fingers, limit: limit), busy = held_by(two_fingers, limit: limit)

  // The fingers may land on one spot or meet on the way, and they pass each other in fast swipes.
  var wrist = screen_middle, turned = 0.0
  for frame in 0..200 {
    turned += between(edit rng, -0.1, 0.2)
    wrist = wrist.mix(point_in(edit rng, screen), rng.float())
    reach = if rng.below(4) == 0 { 0.4 } else { 50.0 }
    for id, side in [-reach, reach] {
      at = turned_around(wrist + point(side, 0.0), wrist, turned)
      if frame % 50 == 0 {
        quiet.pointer_down(id, at)
        busy.pointer_down(id, at)
      } else {
        quiet.pointer_move(id, at)
        busy.pointer_move(id, at)
      }

      if rng.below(2) == 0 { disturb(edit busy, edit rng) }
      expect busy.view.rotation == quiet.view.rotation
    }
  }
}
