// Flies from one view to another, zooming out on the way so that the world never rushes past.
//
// The path is the one in van Wijk and Nuij's "Smooth and efficient zooming and panning" (2003),
// with their rho squared at 2.

import ./geometry { Extent, Point }
import ./limits { Limits, within_half_turn }
import ./view { View }

// Unless the caller says how long to take, a flight takes these. One unit of length is about a
// fourfold zoom, two thirds of a window's pan or a radian's turn.
const least_seconds = 0.25
const seconds_per_length = 0.5

// A pan of less than this share of the window can't be seen, and an arc would divide by it.
const least_pan = 1e-6

// Along an arc, a parameter r runs evenly from `start` to `end`. The scale is in proportion to
// cosh(r), so the view is widest where r is 0.
type Path = straight | arc(Arc)
data Arc { start: F64, end: F64 }

pub type Flight {
  origin: View,
  pub destination: View,
  path: Path,
  duration: Duration,
  pub readonly time_left: Duration,
}

pub fn Flight.new(
  origin: View,
  destination: View,
  window: Extent,
  limits: Limits,
  duration: Duration?,
) -> Flight {
  path = plan(origin, destination, window)
  time = duration else natural_duration(origin, destination, path, limits)
  Flight { origin, destination, path, duration: time, time_left: time }
}

fn plan(origin: View, destination: View, window: Extent) -> Path {
  // A window with no size still needs a path, which is then planned for a single pixel.
  side = max(max(window.width, window.height), 1.0)
  first_width = side / origin.scale
  last_width = side / destination.scale
  distance = (destination.center - origin.center).length()
  if distance < least_pan * min(first_width, last_width) { return :straight }

  // The paper's ln(sqrt(b^2 + 1) - b) is -asinh(b), which doesn't cancel to ln(0) on a long flight.
  growth = (last_width - first_width) * (last_width + first_width)
  travel = 4.0 * distance * distance
  :arc(Arc {
    start: -((growth + travel) / (4.0 * first_width * distance)).asinh(),
    end: -((growth - travel) / (4.0 * last_width * distance)).asinh(),
  })
}

fn natural_duration(origin: View, destination: View, path: Path, limits: Limits) -> Duration {
  span = match path {
    :straight => (destination.scale / origin.scale).ln()
    :arc(arc) => arc.end - arc.start
  }

  length = (span / F64(2).sqrt()).hypot(within_half_turn(turn(origin, destination, limits)))
  Duration.from_float_seconds(least_seconds + seconds_per_length * length)
    else panic("a path's length is a logarithm, so it's never more than a few hundred")
}

// A free rotation goes the short way around. Any other has to stay between its limits.
fn turn(origin: View, destination: View, limits: Limits) -> F64 {
  angle = destination.rotation - origin.rotation
  if limits.rotation is :free { within_half_turn(angle) } else { angle }
}

// Lets some time pass that's less than what's left, and returns the view that's been reached.
pub fn Flight.advance(edit self, time: Duration, limits: Limits) -> View {
  proved require 0s <= time < @time_left

  @time_left -= time
  progress = eased((@duration - @time_left).float_seconds() / @duration.float_seconds())
  rotation = @origin.rotation + turn(@origin, @destination, limits) * progress
  match @path {
    :straight => View {
      center: @origin.center.mix(@destination.center, progress),
      scale: @origin.scale * (@destination.scale / @origin.scale).pow(progress),
      rotation,
    }
    :arc(arc) => {
      r = arc.start + (arc.end - arc.start) * progress
      scale = @origin.scale * r.cosh() / arc.start.cosh()
      View { center: center_on(arc, r, @origin.center, @destination.center), scale, rotation }
    }
  }
}

// Starts and ends at rest.
fn eased(time: F64) -> F64 { time * time * (3.0 - 2.0 * time) }

// The center moves in proportion to tanh(r). Far from 0 two tanhs would cancel, so these are their
// differences in another form. It's measured from the nearer end, where the view is closest and
// rounding would show most.
fn center_on(arc: Arc, r: F64, origin: Point, destination: Point) -> Point {
  behind = (r - arc.start).sinh() / arc.start.cosh()
  ahead = (arc.end - r).sinh() / arc.end.cosh()
  if behind <= ahead {
    origin + (destination - origin) * (behind / (behind + ahead))
  } else {
    destination + (origin - destination) * (ahead / (behind + ahead))
  }
}
