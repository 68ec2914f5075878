// A path as the limits let it be seen, measured so that a flight can follow it at an even pace.
//
// Where the limits bend a path, a short part of it can be a long way on the screen. The smallest
// scale does that to the middle of a long flight, which was meant to be seen from farther out. So
// does the content's edge, when the view turns through upright. Those parts get more of the time.

import math { pi }
import ./bounds { nearest_view }
import ./geometry { Extent, Rect }
import ./limits { Limits }
import ./path { Path, travel_between }
import ./view { View }

// Marks are added until no gap between two is more than this share of the route.
const longest_gap = 1.0 / 256.0

// A few hundred marks are enough, unless the view spins many times, or is zoomed in so far that
// its center moves by roundings. This keeps those flights quick to plan.
const most_marks = 2048

// A path that's shorter than this can't be seen, and measuring against it would divide by zero.
const least_length = 1e-6

// `distance` is how far along the route a mark is, where the path's own length is 1.
data Mark { progress: F64, distance: F64 }

pub type Route {
  pub readonly target: View,  // This is what was asked for, and may be out of bounds.
  pub readonly path: Path,
  marks: List<Mark>,
  pub readonly length: F64,
}

// What the limits make of the path at one point.
data Sample { progress: F64, rotation: F64, shown: View, is_bent: Bool }

// Goes from `origin`, which may be out of bounds, to the allowed view that's nearest to `target`.
pub fn Route.new(
  origin: View,
  target: View,
  content: Rect,
  window: Extent,
  limits: Limits,
) -> Route {
  claim identical(result.target, target)

  path = Path(origin, nearest_view(target, content, window, limits), window, limits)
  var samples: List<Sample> = [
    sample(path, 0.0, content, window, limits),
    sample(path, 1.0, content, window, limits),
  ]
  loop {
    marks = measure(samples, path, window)
    total = marks[marks.size - 1].distance
    var finer: List<Sample> = [samples[0]]
    for i in 1..samples.size {
      (before, after) = (samples[i - 1], samples[i])
      middle = (before.progress + after.progress) / 2.0
      is_long = marks[i].distance - marks[i - 1].distance > total * longest_gap
      if (is_long or may_hide_swerve(before, after, content))
          and before.progress < middle < after.progress {
        finer.push(sample(path, middle, content, window, limits))
      }

      finer.push(after)
    }

    if finer.size == samples.size or finer.size > most_marks {
      return Route { target, path, marks, length: total * length_of(path) }
    }

    samples = finer
  }
}

fn sample(path: Path, progress: F64, content: Rect, window: Extent, limits: Limits) -> Sample {
  planned = path.view_at(progress)
  shown = nearest_view(planned, content, window, limits)
  is_bent = shown.center != planned.center or shown.scale != planned.scale
  Sample { progress, rotation: planned.rotation, shown, is_bent }
}

// No gap counts for less than it does on the path, so one that isn't bent is flown just as planned.
fn measure(samples: [Sample], path: Path, window: Extent) -> List<Mark> {
  length = length_of(path)
  var marks: List<Mark> = [Mark { progress: 0.0, distance: 0.0 }], distance = 0.0
  for i in 1..samples.size {
    (before, after) = (samples[i - 1], samples[i])
    var gap = after.progress - before.progress
    if before.is_bent or after.is_bent {
      seen =
        travel_between(before.shown, after.shown, window).hypot(after.rotation - before.rotation)
      gap = max(gap, seen / length)
    }

    distance += gap
    marks.push(Mark { progress: after.progress, distance })
  }

  marks
}

fn length_of(path: Path) -> F64 { max(path.travel().hypot(path.turn), least_length) }

// Near each quarter turn, the bounds of a long strip can push the view aside and let it go again
// within a tiny angle. So the samples close in on one, until the content's corners move by less
// than a pixel from each to the next.
fn may_hide_swerve(before: Sample, after: Sample, content: Rect) -> Bool {
  turn = (after.rotation - before.rotation).abs()
  radius = content.extent().center().length() * max(before.shown.scale, after.shown.scale)
  turn * radius > 1.0 and turn > min(tilt(before.rotation), tilt(after.rotation))
}

// How far an angle is from the nearest quarter turn.
fn tilt(angle: F64) -> F64 { (angle - (angle / (pi / 2.0)).round() * (pi / 2.0)).abs() }

// The view after a share of the route's length, from 0 to 1. It has yet to be bounded.
pub fn Route.view_at(self, share: F64) -> View {
  distance = share * @marks[@marks.size - 1].distance
  next = @marks[1..].partition_point(mark => mark.distance < distance) + 1
  (before, after) = (@marks[next - 1], @marks[next])
  part = (distance - before.distance) / (after.distance - before.distance)
  @path.view_at(before.progress + (after.progress - before.progress) * part)
}
