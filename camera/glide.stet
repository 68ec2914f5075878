// How far a flicked picture has slid as it slows evenly to rest. This is all in pixels on the
// screen, as if the content had no edges.

import ./geometry { Point }
import ./view { View }

pub type Glide {
  pub readonly origin: View,
  heading: Point,
  first_speed: F64,
  pub readonly deceleration: F64,

  // Only this changes as time passes. It adds up exactly, so the frames' lengths can't matter.
  pub readonly elapsed: Duration = 0s,
}

pub fn Glide.new(origin: View, velocity: Point, deceleration: F64) -> Glide {
  speed = velocity.length()
  Glide { origin, heading: velocity / speed, first_speed: speed, deceleration }
}

pub fn Glide.after(self, time: Duration) -> Glide { Glide { ..self, elapsed: @elapsed + time } }

// The rest of the glide, from another view.
pub fn Glide.resumed(self, origin: View) -> Glide {
  Glide { ..self, origin, first_speed: @speed(), elapsed: 0s }
}

pub fn Glide.has_stopped(self) -> Bool { @speed() <= 0.0 }

fn Glide.speed(self) -> F64 {
  max(@first_speed - @deceleration * @elapsed.float_seconds(), 0.0)
}

pub fn Glide.pan_so_far(self) -> Point { @pan_until(@speed()) }

pub fn Glide.whole_pan(self) -> Point { @pan_until(0.0) }

// How far the picture slides from the origin before it has slowed to `speed`.
fn Glide.pan_until(self, speed: F64) -> Point {
  @heading * ((@first_speed * @first_speed - speed * speed) / (2.0 * @deceleration))
}
