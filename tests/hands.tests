// Fingers that the tests share. Each one's id is its place in the list.

import random
import ../panzoom { Limits, Point, RotationLimit, View, Viewport, point }
import ./samples { photo_middle, screen_middle, turned_around, viewer }

pub const two_fingers = [point(300.0, 300.0), point(500.0, 300.0)]

pub fn put_down(edit viewport: Viewport, fingers: [Point]) {
  for id, at in fingers { viewport.pointer_down(id, at) }
}

// A view of the photo's middle at scale 1, with some fingers down.
pub fn held_by(fingers: [Point], rotation: F64 = 0.0, limit: RotationLimit = :free) -> Viewport {
  var viewport = viewer(View { center: photo_middle, rotation }, Limits { rotation: limit })
  put_down(edit viewport, fingers)
  viewport
}

// Passes on one frame's moves, one finger at a time.
pub fn move_to(edit viewport: Viewport, positions: [Point]) {
  for id, at in positions { viewport.pointer_move(id, at) }
}

pub fn move_in_any_order(edit viewport: Viewport, positions: [Point], edit rng: random.Rng) {
  var ids = List.filled_by(positions.size, id => id)
  rng.shuffle(edit ids)
  for id in ids { viewport.pointer_move(id, positions[id]) }
}

// Moves fingers that went down at `starts` to some degrees clockwise around the window's middle.
pub fn circle_to(edit viewport: Viewport, starts: [Point], degrees: F64) {
  move_to(edit viewport, starts.map(at => turned_around(at, screen_middle, degrees.to_radians())))
}
