// Follows the fingers that are down, and says how they've moved the content.
//
// A move is measured from when the fingers took their grip, and not from the previous event. So
// rounding doesn't build up, and the order in which the fingers' events arrive makes no difference.
// The grip is taken again whenever a finger joins or leaves, which is what keeps the view steady.
//
// It's also taken again when something else changes the view. The twist is measured apart from the
// grip, so that it can add up through that.

import ./flick { Trail }
import ./geometry { Point }
import ./hand { Finger, Hand, Parting, least_spread }
import ./twist { Twist }
import ./view { Move, View, look_alike }

pub type Gesture {
  pub readonly start: View,  // The view when the grip was taken.
  hand: Hand = Hand(),
  pub readonly twist: Twist,

  // A grip that was taken on one spot can't pinch, and is taken again once the fingers have parted.
  parting: Parting = Parting(),
}

pub fn Gesture.new(view: View) -> Gesture {
  Gesture { start: view, twist: Twist(view.rotation, Hand()) }
}

pub fn Gesture.finger_count(self) -> Size { @hand.fingers.size }

pub spec fn Gesture.has(self, id: Int) -> Bool { @hand.fingers.has(id) }

// Where a finger is, if it's down.
pub spec fn Gesture.position(self, id: Int) -> Point? { @hand.fingers.get(id)?.now }

// The mean of where the fingers are, and of where they were when they took their grip.
pub spec fn Gesture.middle(self) -> Point { total_of(@positions()) / F64(@hand.fingers.size) }

pub spec fn Gesture.grip_middle(self) -> Point {
  total_of(@grip_positions()) / F64(@hand.fingers.size)
}

spec fn Gesture.positions(self) -> [Point] { @hand.fingers.values().map(finger => finger.now) }

spec fn Gesture.grip_positions(self) -> [Point] {
  @hand.fingers.values().map(finger => finger.grip)
}

spec fn total_of(points: [Point]) -> Point {
  last = points.last() else return Point.zero()
  total_of(points[..points.size - 1]) + last
}

// Whether each finger has just taken hold of what `view` shows under it.
pub spec fn Gesture.grips(self, view: View) -> Bool {
  identical(@start, view)
    and every _, finger in @hand.fingers { identical(finger.grip, finger.now) }
}

// Whether the fingers still hold what they held in `earlier`, wherever they've moved to.
pub spec fn Gesture.has_grip_of(self, earlier: Gesture) -> Bool {
  identical(@start, earlier.start) and identical(@grip_positions(), earlier.grip_positions())
}

// Whether they hold what `view` showed under them, at the positions that they had in `earlier`.
pub spec fn Gesture.has_new_grip(self, earlier: Gesture, view: View) -> Bool {
  identical(@start, view) and identical(@grip_positions(), earlier.positions())
}

pub fn Gesture.add(edit self, id: Int, at: Point, time: Duration?, view: View) {
  claim @grips(view) and @twist.is_fresh(view.rotation) and identical(@position(id), at)
  claim every other: Int {
    other == id or identical(@position(other), (old self).position(other))
  }

  trail = if @hand.fingers.get(id) is some(finger) {
    finger.trail.restarted(time)
  } else {
    Trail(time)
  }

  @hand.put_down(id, Finger { grip: at, now: at, trail })
  @restart_twist(view.rotation)
  @regrip(view)
}

// If this was the last finger and it flicked the picture, returns that flick's velocity.
pub fn Gesture.remove(edit self, id: Int, time: Duration?, view: View) -> Point? {
  claim if result is not none { time is not none and @finger_count() == 0 }
  claim if (old self).has(id) { @grips(view) and not @has(id) } else { identical(self, old self) }
  claim if (old self).has(id) { @twist.is_fresh(view.rotation) }
  claim every other: Int {
    other == id or identical(@position(other), (old self).position(other))
  }

  lifted = try @hand.lift(id)
  for _, edit finger in @hand.fingers { finger.trail.note_other_lift(lifted.trail.counted(time)) }
  @restart_twist(view.rotation)
  @regrip(view)
  if @hand.fingers.is_empty() { lifted.trail.flick(time, view) } else { none }
}

// Something other than the fingers has taken the view from `before` to `after`.
pub fn Gesture.interrupt(edit self, before: View, after: View) {
  claim @finger_count() == (old self).finger_count() and @grips(after)
  claim if after.rotation == before.rotation {
    identical(@twist, old @twist)
  } else {
    @twist.is_fresh(after.rotation)
  }

  if not look_alike(before, after) {
    for _, edit finger in @hand.fingers { finger.trail.rule_out_flick() }
  }

  if after.rotation != before.rotation { @restart_twist(after.rotation) }
  @regrip(after)
}

pub fn Gesture.restart_twist(edit self, rotation: F64) { @twist = Twist(rotation, @hand) }

// Has each finger take hold of what `view` shows under it.
fn Gesture.regrip(edit self, view: View) {
  claim @finger_count() == (old self).finger_count() and @grips(view)
  claim every id: Int { identical(@position(id), (old self).position(id)) }
  claim identical(@positions(), (old self).positions()) and @has_new_grip(old self, view)

  @start = view
  @parting = Parting()
  for _, edit finger in @hand.fingers { finger.grip = finger.now }
}

// Moves one finger, and returns what all of them have done since they took their grip. Returns none
// if that finger isn't down, or hasn't moved. `view` is the one from before the move.
pub fn Gesture.follow(edit self, id: Int, at: Point, time: Duration?, view: View) -> Move? {
  claim @finger_count() == (old self).finger_count()
  claim @has_grip_of(old self) or @has_new_grip(old self, view)
  claim identical(@twist.start, old @twist.start)
  claim (result is not none) == ((old self).position(id) is some(before) and before != at)
  claim every other: Int {
    other == id or identical(@position(other), (old self).position(other))
  }

  claim if result is some(move) {
    identical(@position(id), at)
      and identical(move.from, @grip_middle())
      and identical(move.to, @middle())
      and identical(move.final_rotation, @twist.start + @twist.turn())
  }

  edit finger = try @hand.fingers.get(id)
  finger.trail.note_move(time, view)
  if finger.now == at { return none }

  if @parting.is_confirmed_by(id) { @regrip(view) }
  if @twist.parting.is_confirmed_by(id) { @restart_twist(@twist.start) }
  @hand.fingers[id].now = at
  @twist.note_move(id, @hand)

  shape = @shape()
  pan_and_turn = Move {
    from: shape.grip_middle,
    to: shape.middle,
    final_rotation: @twist.start + @twist.turn(),
  }

  if shape.grip_spread < least_spread {
    @parting.note_move(id, are_apart: shape.spread >= least_spread)
    return pan_and_turn
  }

  Move { ..pan_and_turn, zoom_factor: shape.spread / shape.grip_spread }
}

// A spread is the root mean square of the fingers' distances from their middle.
data Shape { grip_middle: Point, grip_spread: F64, middle: Point, spread: F64 }

fn Gesture.shape(self) -> Shape {
  claim identical(result.grip_middle, @grip_middle()) and identical(result.middle, @middle())

  count = F64(@hand.fingers.size)
  var grip_total = Point.zero(), total = Point.zero()
  for i in 0..@hand.fingers.size {
    invariant identical(grip_total, total_of(@grip_positions()[..i]))
    invariant identical(total, total_of(@positions()[..i]))

    finger = @hand.fingers.value_at(i)
    grip_total += finger.grip
    total += finger.now
  }

  grip_middle = grip_total / count
  middle = total / count
  var grip_squares = 0.0, squares = 0.0
  for _, finger in @hand.fingers {
    grip_squares += (finger.grip - grip_middle).length_squared()
    squares += (finger.now - middle).length_squared()
  }

  Shape {
    grip_middle,
    grip_spread: (grip_squares / count).sqrt(),
    middle,
    spread: (squares / count).sqrt(),
  }
}
