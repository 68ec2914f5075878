// Remembers how a finger has lately moved the picture, and says whether its lift is a flick.
//
// The caller's clock may start anywhere, and a Duration's arithmetic is clamped at the ends of its
// range. So times are only compared and subtracted from each other here, and never shifted.

import ./geometry { Point }
import ./view { View, pan_between, pixel_rounding }

const full_span = 100ms
const least_pixels = 10.0
const most_pixels_per_second = 4000.0

// A time at which the finger moved, and the view just before it.
data Step { time: Duration, before: View }

pub type Trail {
  // The latest time that any of the finger's events has had.
  pub readonly latest: Duration?,

  // When it went down. This is none once a flick has been ruled out.
  start: Duration?,

  // The last time at which another finger was down too.
  shared_until: Duration? = none,

  // The steps that a span could still hold, oldest first.
  steps: Deque<Step> = Deque(),
}

// The trail of a finger that goes down at `time`.
pub fn Trail.new(time: Duration?) -> Trail { Trail { latest: time, start: time } }

// The trail of the same finger, if it goes down again without having lifted.
pub fn Trail.restarted(self, time: Duration?) -> Trail {
  start = @counted(time)
  Trail { latest: start else @latest, start }
}

// What the time of the finger's next event counts as.
pub fn Trail.counted(self, time: Duration?) -> Duration? { later_of(try time, @latest) }

fn later_of(time: Duration, other: Duration?) -> Duration { max(time, other else time) }

pub fn Trail.rule_out_flick(edit self) { @start = none }

// The finger moves, and `before` is the view that it's about to change.
pub fn Trail.note_move(edit self, time: Duration?, before: View) {
  now = @counted(time) else return @rule_out_flick()
  @latest = now
  while @steps.first() is some(oldest) and not is_in_span(oldest.time, now) { @steps.pop_front() }
  if @steps.last()?.time != now { @steps.push_back(Step { time: now, before }) }
}

// Another finger lifts. Whatever its time, it was still down at this finger's latest event.
pub fn Trail.note_other_lift(edit self, time: Duration?) {
  lift = @counted(time) else return @rule_out_flick()
  @shared_until = later_of(lift, @shared_until)
}

// The picture's velocity on the screen, in pixels a second, if a lift at `time` is a flick. `view`
// is where the finger has left it.
pub fn Trail.flick(self, time: Duration?, view: View) -> Point? {
  end = try @counted(time)
  span = min(end - try @start, full_span)
  if span == 0s { return none }
  if @shared_until is some(shared) and is_in_span(shared, end) { return none }

  first = try @first_step_in_span(end)
  pan = pan_between(first.before, view)
  pixels = pan.length()
  if pixels < least_pixels - pixel_rounding { return none }
  pan / pixels * min(pixels / span.float_seconds(), most_pixels_per_second)
}

fn Trail.first_step_in_span(self, end: Duration) -> Step? {
  for step in @steps {
    if is_in_span(step.time, end) { return step }
  }

  none
}

// A full span leaves out its very start. A shorter one holds all that the finger has seen.
fn is_in_span(time: Duration, end: Duration) -> Bool { end - time < full_span }
