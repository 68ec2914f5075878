// Flies along a path in a given time, and finds a new path if the surroundings change.

import ./geometry { Extent }
import ./limits { Limits, within_half_turn }
import ./path { Path }
import ./view { View }

// Unless the caller says how long to take, a flight takes these.
const least_seconds = 0.25
const seconds_per_length = 0.5

pub type Flight {
  pub readonly path: Path,
  duration: Duration,
  pub readonly time_left: Duration,

  // How much of the easing curve was left when this path began. A new path carries on along that
  // curve. If it started from rest, a flight would stall for as long as a window is being resized.
  easing: F64 = 1.0,
}

pub fn Flight.new(
  origin: View,
  destination: View,
  window: Extent,
  limits: Limits,
  duration: Duration?,
) -> Flight {
  path = Path(origin, destination, window, limits)
  time = duration else natural_duration(path)
  Flight { path, duration: time, time_left: time }
}

// The rest of the flight, by a new path from the view that it has reached.
pub fn Flight.rerouted(
  self,
  view: View,
  destination: View,
  window: Extent,
  limits: Limits,
) -> Flight {
  path = Path(view, destination, window, limits)
  Flight {
    path,
    duration: @time_left,
    time_left: @time_left,
    easing: @easing * @share_of_time_left(),
  }
}

fn natural_duration(path: Path) -> Duration {
  length = path.travel().hypot(within_half_turn(path.turn))
  Duration.from_float_seconds(least_seconds + seconds_per_length * length)
    else panic("a path's length is a logarithm, so it's never more than a few hundred")
}

// Lets some time pass that's less than what's left, and returns the view that's been reached.
pub fn Flight.advance(edit self, time: Duration) -> View {
  proved require 0s <= time < @time_left

  @time_left -= time

  // With t of the curve left, t^2 (3 - 2 t) of the way is left, which starts and ends at rest. This
  // is that, as a share of what was left when the path began.
  share = @share_of_time_left()
  way_left = share * share * (3.0 - 2.0 * @easing * share) / (3.0 - 2.0 * @easing)
  @path.view_at(1.0 - way_left)
}

fn Flight.share_of_time_left(self) -> F64 {
  if @time_left == @duration { 1.0 } else { @time_left.float_seconds() / @duration.float_seconds() }
}
