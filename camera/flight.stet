// Flies along a route in a given time, and takes a new route if the surroundings change.

import math { pi }
import ./route { Route }
import ./view { View }

// Unless the caller says how long to take, a flight takes these.
const least_seconds = 0.25
const seconds_per_length = 0.5

pub type Flight {
  route: Route,
  duration: Duration,
  pub readonly time_left: Duration,

  // How much of the easing curve was left when this route began. A new route carries on along that
  // curve. If it started from rest, a flight would stall for as long as a window is being resized.
  easing: F64 = 1.0,
}

pub fn Flight.new(take route: Route, duration: Duration?) -> Flight {
  time = duration else natural_duration(route)
  Flight { route, duration: time, time_left: time }
}

pub fn Flight.destination(self) -> View { @route.path.destination }

// The rest of the flight, by a route from the view that it has reached.
pub fn Flight.rerouted(self, take route: Route) -> Flight {
  Flight {
    route,
    duration: @time_left,
    time_left: @time_left,
    easing: @easing * @share_of_time_left(),
  }
}

// What the limits add to a path counts by its logarithm, as distance does. Otherwise a flight that
// can't zoom out could take hours.
fn natural_duration(route: Route) -> Duration {
  length = route.path.travel().hypot(min(route.path.turn.abs(), pi))
  detour = max(route.length - length, 0.0)
  Duration.from_float_seconds(least_seconds + seconds_per_length * (length + (1.0 + detour).ln()))
    else panic("these lengths are logarithms, so they're never more than a few hundred")
}

// Lets some time pass that's less than what's left, and returns the view that's been reached.
pub fn Flight.advance(edit self, time: Duration) -> View {
  proved require 0s <= time < @time_left

  @time_left -= time

  // With t of the curve left, t^2 (3 - 2 t) of the way is left, which starts and ends at rest. This
  // is that, as a share of what was left when the path began.
  share = @share_of_time_left()
  way_left = share * share * (3.0 - 2.0 * @easing * share) / (3.0 - 2.0 * @easing)
  @route.view_at(max(1.0 - way_left, 0.0))
}

fn Flight.share_of_time_left(self) -> F64 {
  if @time_left == @duration { 1.0 } else { @time_left.float_seconds() / @duration.float_seconds() }
}
