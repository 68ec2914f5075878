import ../tests/samples { is_near }
import ./geometry { direction, point, rotate_back }

// The view after the picture has slid to the right by some pixels.
fn slid(pixels: F64) -> View { View { center: point(-pixels, 0.0) } }

// A finger that went down at `start`, and has slid the picture by 50 pixels 50 and 100 ms later.
fn steady(start: Duration = 0s) -> Trail {
  var trail = Trail(start)
  trail.note_move(start + 50ms, slid(0.0))
  trail.note_move(start + 100ms, slid(50.0))
  trail
}

test "a flick goes by the last 100 ms, without a move at their very start" {
  longest = Duration.from_ms(Int.max_value())
  start = each(0s, -1h, -longest, longest - 200ms)
  speeds = [100ms, 149_999us, 150ms, 199_999us, 200ms].map(lift => {
    steady(start).flick(start + lift, slid(100.0))?.x
  })

  expect speeds == [1000.0, 1000.0, 500.0, 500.0, none]
}

test "a finger can be down from one end of the clock to the other" {
  longest = Duration.from_ms(Int.max_value())
  var trail = Trail(-longest)
  trail.note_move(-longest, slid(0.0))
  trail.note_move(longest, slid(50.0))
  expect trail.flick(longest, slid(100.0)) == point(500.0, 0.0)
}

test "a shorter span holds a move at its very start, but needs some length" {
  var trail = Trail(0s)
  trail.note_move(0s, slid(0.0))
  expect trail.flick(20ms, slid(40.0)) == point(2000.0, 0.0)
  expect trail.flick(each(-1ms, 0s, 100ms), slid(40.0)) is none
}

test "a time that goes back counts as the latest" {
  expect steady().flick(0s, slid(100.0)) == point(1000.0, 0.0)
  var trail = steady()
  trail.note_move(0s, slid(100.0))
  expect trail.flick(150ms, slid(120.0)) == point(700.0, 0.0)
}

test "ten pixels are enough, however the view rounds them" {
  before = View {
    center: point(1234.5, 678.9),
    scale: each(0.7, 3.0),
    rotation: each(0.0, 0.3, 2.0),
  }

  var trail = Trail(0s)
  trail.note_move(10ms, before)
  for pixels in [9.999, 10.0] {
    shift = rotate_back(point(pixels, 0.0), direction(before.rotation)) / before.scale
    flick = trail.flick(10ms, View { ..before, center: before.center - shift })
    expect (flick is not none) == (pixels == 10.0)
  }
}

test "a speed above the top one is cut, in the same direction" {
  var trail = Trail(0s)
  trail.note_move(1us, slid(0.0))
  expect trail.flick(1us, View { center: point(-30.0, 40.0) }) is some(velocity)
    and is_near(velocity, point(2400.0, -3200.0))
}

test "another finger has to have lifted by the span's start" {
  lift = each(100ms, 100_001us, 1h)
  var trail = Trail(0s)
  trail.note_other_lift(lift)
  trail.note_other_lift(0s)
  trail.note_move(200ms, slid(0.0))
  expect (trail.flick(200ms, slid(100.0)) is not none) == (lift == 100ms)
}

test "another finger was down for the moves before its lift, whatever that lift's time" {
  var trail = steady()
  trail.note_other_lift(-1h)
  expect trail.flick(100ms, slid(100.0)) is none
}

test "a finger that goes down again starts its flick again, no earlier than its latest time" {
  var trail = steady()
  trail.rule_out_flick()
  trail = trail.restarted(0s)
  trail.note_move(120ms, slid(100.0))
  expect trail.flick(120ms, slid(140.0)) == point(2000.0, 0.0)
}

test "a trail doesn't grow with a long drag, or with a clock that stands still" {
  var trail = Trail(0s)
  for i in 0..10_000 { trail.note_move(min(i, 5000) * 1ms, slid(F64(i))) }
  expect trail.steps.size == 100
}
