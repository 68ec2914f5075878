// Flies along a route in a given time, and takes a new route if the surroundings change.

import math { pi }
import ./bounds { nearest_view }
import ./geometry { Extent, Rect }
import ./limits { Limits }
import ./path { travel_between }
import ./route { Route }
import ./view { View }

// Unless the caller says how long to take, a flight takes these.
const least_seconds = 0.25
const usual_seconds_per_length = 0.5

// A flight starts and ends at rest, so halfway through its speed is this many times its average.
const peak_to_average = 1.5

// A step of this length passes for one frame of a flight. It's a pan of a thirtieth of the window.
const slight_travel = 0.05

pub type Flight {
  route: Route,
  duration: Duration,
  pub readonly time_left: Duration,

  // How much of the easing curve was left when this route began. A new route carries on along that
  // curve. If it started from rest, a flight would stall for as long as a window is being resized.
  easing: F64 = 1.0,

  // The time that a new route is given for each unit of its length, if it would otherwise have
  // less. It's what a unit takes at the flight's own peak speed, or the usual time if that's less.
  seconds_per_length: F64,
}

pub fn Flight.new(take route: Route, duration: Duration?) -> Flight {
  claim identical(result.target(), (old route).target)
  claim if duration is some(given) { result.time_left == given }

  time = duration else seconds(natural_seconds(route))
  seconds_per_length =
    min(time.float_seconds() / (peak_to_average * route.length), usual_seconds_per_length)
  Flight { route, duration: time, time_left: time, seconds_per_length }
}

// Where the flight was sent, which may be out of bounds.
pub fn Flight.target(self) -> View { @route.target }

// The rest of the flight in new surroundings, where `shown` is the view that the old ones gave. It
// keeps its time, unless that's less than `seconds_per_length` for each unit of the new route.
// What's left of the curve peaks at under twice its average speed.
pub fn Flight.rerouted(self, shown: View, content: Rect, window: Extent, limits: Limits) -> Flight {
  claim identical(result.target(), @target()) and result.time_left >= @time_left

  route = Route(@new_origin(shown, content, window, limits), @target(), content, window, limits)
  needed = seconds(min(route.length * @seconds_per_length, natural_seconds(route)))
  time = max(@time_left, needed)
  Flight {
    route,
    duration: time,
    time_left: time,
    easing: @easing * @share_of_time_left(),
    seconds_per_length: @seconds_per_length,
  }
}

// Part of a flight's progress may be out of sight, as when its path has zoomed out past the
// smallest scale. A route from the view that's shown would have to make that progress again, and
// with a change on every frame it would never land. So it starts from the path, unless that's now a
// jump.
fn Flight.new_origin(self, shown: View, content: Rect, window: Extent, limits: Limits) -> View {
  planned = View { ..@planned_view(), rotation: shown.rotation }
  seen = nearest_view(planned, content, window, limits)
  if travel_between(shown, seen, window) <= slight_travel {
    View { ..planned, rotation: seen.rotation }
  } else {
    nearest_view(shown, content, window, limits)
  }
}

// What the limits add to a path counts by its logarithm, as distance does. Otherwise a flight that
// can't zoom out could take hours.
fn natural_seconds(route: Route) -> F64 {
  length = route.path.travel().hypot(min(route.path.turn.abs(), pi))
  detour = max(route.length - length, 0.0)
  least_seconds + usual_seconds_per_length * (length + (1.0 + detour).ln())
}

fn seconds(count: F64) -> Duration {
  Duration.from_float_seconds(count)
    else panic("a flight's own time is a sum of logarithms, so it's never more than a few minutes")
}

// Lets some time pass that's less than what's left, and returns the view that's been reached.
pub fn Flight.advance(edit self, time: Duration) -> View {
  proved require 0s <= time < @time_left

  @time_left -= time
  @planned_view()
}

// Where the flight is on its path, which may be out of bounds.
fn Flight.planned_view(self) -> View {
  // With t of the curve left, t^2 (3 - 2 t) of the way is left, which starts and ends at rest. This
  // is that, as a share of what was left when the path began.
  share = @share_of_time_left()
  way_left = share * share * (3.0 - 2.0 * @easing * share) / (3.0 - 2.0 * @easing)
  @route.view_at(max(1.0 - way_left, 0.0))
}

fn Flight.share_of_time_left(self) -> F64 {
  if @time_left == @duration { 1.0 } else { @time_left.float_seconds() / @duration.float_seconds() }
}
