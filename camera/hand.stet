// The fingers that are down, and what it means for them to be on one spot.
//
// Fingers on one spot only pan, since the distance and the direction between them are noise. A
// pinch and a twist each wait for them to part, and differ in two ways that are meant:
// - A pinch goes by all of the fingers, so it waits for their spread. A twist goes by the line from
//   the oldest to one other, so it waits for that gap. With three or more, either can come first.
// - A pinch starts again with each new grip, and a twist adds up through most of those. So each has
//   a `Parting` of its own.

import ./flick { Trail }
import ./geometry { Point }

// These are in pixels, and are the same test for two fingers, whose spread is half their gap.
const least_gap = 2.0
pub const least_spread = least_gap / 2.0

// `grip` is where it was when the fingers took their grip.
pub data Finger { grip: Point, now: Point, trail: Trail }

pub type Hand {
  pub fingers: Map<Int, Finger> = Map(),  // By id. Only `put_down` and `lift` add or remove one.

  // Their places in that map, in the order that they went down. The map's own order changes when
  // one lifts, since it moves its last into the gap.
  oldest_first: List<Int> = [],
}

pub fn Hand.new() -> Hand { Hand {} }

// A finger that's already down becomes the newest.
pub fn Hand.put_down(edit self, id: Int, take finger: Finger) {
  place = @fingers.position(id) else @fingers.size
  @oldest_first.retain(other => other != place)
  @oldest_first.push(place)
  @fingers[id] = finger
}

pub fn Hand.lift(edit self, id: Int) -> Finger? {
  gap = try @fingers.position(id)
  @oldest_first.retain(place => place != gap)
  if @oldest_first.find(@fingers.size - 1) is some(age) { @oldest_first[age] = gap }
  @fingers.swap_remove(id)
}

// The ids of the two fingers that twist, and the line that they began with.
pub data Pair { first: Int, second: Int, line: Point }

// The oldest finger, and the next oldest that isn't on its spot.
pub fn Hand.oldest_pair(self) -> Pair? {
  first = try @oldest_first.first()
  from = @fingers.value_at(first).now
  for second in @oldest_first[1..] {
    line = @fingers.value_at(second).now - from
    if has_direction(line) {
      return Pair { first: @fingers.key_at(first), second: @fingers.key_at(second), line }
    }
  }

  none
}

// Whether there's such a pair. This is quicker than finding it.
pub fn Hand.has_pair(self) -> Bool {
  first = @oldest_first.first() else return false
  from = @fingers.value_at(first).now
  @fingers.any((_, finger) => has_direction(finger.now - from))
}

pub fn has_direction(line: Point) -> Bool { line.length() >= least_gap }

// Fingers on one spot seem to part whenever one's move arrives before the others'. They really have
// if they're still apart when one moves again. This holds those whose moves have left them apart.
pub type Parting { movers: Set<Int> = Set() }

pub fn Parting.new() -> Parting { Parting {} }

pub fn Parting.note_move(edit self, id: Int, are_apart: Bool) {
  if are_apart { @movers.add(id) } else { @movers.clear() }
}

// Ask this just before the finger moves.
pub fn Parting.is_confirmed_by(self, id: Int) -> Bool { @movers.has(id) }
