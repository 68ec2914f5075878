// The way from one view to another, which zooms out so that the world never rushes past.
//
// It's the path in van Wijk and Nuij's "Smooth and efficient zooming and panning" (2003), with
// their rho squared at 2. One unit of its length is about a fourfold zoom, two thirds of a window's
// pan or a radian's turn.

import ./geometry { Extent, Point }
import ./limits { Limits, within_half_turn }
import ./view { View }

// A pan of less than this share of the window can't be seen, and an arc would divide by it.
const least_pan = 1e-6

// Along an arc, a parameter r runs evenly from `start` to `end`. The scale is in proportion to
// cosh(r), so the view is widest where r is 0.
type Curve = straight | arc(Arc)
data Arc { start: F64, end: F64 }

pub type Path { origin: View, pub readonly destination: View, curve: Curve, pub readonly turn: F64 }

pub fn Path.new(origin: View, destination: View, window: Extent, limits: Limits) -> Path {
  // A free rotation goes the short way around. Any other has to stay between its limits.
  angle = destination.rotation - origin.rotation
  turn = if limits.rotation is :free { within_half_turn(angle) } else { angle }
  Path { origin, destination, curve: plan(origin, destination, window), turn }
}

fn plan(origin: View, destination: View, window: Extent) -> Curve {
  side = longer_side(window)
  first_width = side / origin.scale
  last_width = side / destination.scale
  distance = (destination.center - origin.center).length()
  if distance < least_pan * min(first_width, last_width) { return :straight }

  // The paper's ln(sqrt(b^2 + 1) - b) is -asinh(b), which doesn't cancel to ln(0) on a long flight.
  growth = (last_width - first_width) * (last_width + first_width)
  travel = 4.0 * distance * distance
  :arc(Arc {
    start: -((growth + travel) / (4.0 * first_width * distance)).asinh(),
    end: -((growth - travel) / (4.0 * last_width * distance)).asinh(),
  })
}

// A window with no size still needs a path, which is then planned for a single pixel.
fn longer_side(window: Extent) -> F64 { max(max(window.width, window.height), 1.0) }

// The length of a short step between any two views, leaving out its turn.
pub fn travel_between(from: View, to: View, window: Extent) -> F64 {
  pan = (to.center - from.center).length() * (from.scale * to.scale).sqrt() / longer_side(window)
  (2.0 * pan).hypot((to.scale / from.scale).ln()) / F64(2).sqrt()
}

// The length of the zoom and the pan, without the turn.
pub fn Path.travel(self) -> F64 {
  span = match @curve {
    :straight => (@destination.scale / @origin.scale).ln()
    :arc(arc) => arc.end - arc.start
  }

  span.abs() / F64(2).sqrt()
}

// The view after a share of the path's length, from 0 to 1. It may be out of bounds.
pub fn Path.view_at(self, progress: F64) -> View {
  rotation = @origin.rotation + @turn * progress
  match @curve {
    :straight => View {
      center: @origin.center.mix(@destination.center, progress),
      scale: @origin.scale * (@destination.scale / @origin.scale).pow(progress),
      rotation,
    }
    :arc(arc) => {
      r = arc.start + (arc.end - arc.start) * progress
      scale = @origin.scale * r.cosh() / arc.start.cosh()
      View { center: center_on(arc, r, @origin.center, @destination.center), scale, rotation }
    }
  }
}

// The center moves in proportion to tanh(r). Far from 0 two tanhs would cancel, so these are their
// differences in another form. It's measured from the nearer end, where the view is closest and
// rounding would show most.
fn center_on(arc: Arc, r: F64, origin: Point, destination: Point) -> Point {
  behind = (r - arc.start).sinh() / arc.start.cosh()
  ahead = (arc.end - r).sinh() / arc.end.cosh()
  if behind <= ahead {
    origin + (destination - origin) * (behind / (behind + ahead))
  } else {
    destination + (origin - destination) * (ahead / (behind + ahead))
  }
}
