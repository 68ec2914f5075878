// Rules about several calls, each as a function that makes them. This file is only here for its
// proofs, and the package's users can't import it.

import ./camera/levels { is_level }
import ./panzoom { Point, View, Viewport }

// From a preset level, a step in and a step out return to exactly that level, wherever each one is
// aimed. At the top level there's no step in to undo.
pub fn step_in_and_out(edit viewport: Viewport, first: Point?, second: Point?) {
  claim if succeeds and is_level(old viewport.limits, old viewport.view.scale) {
    viewport.view.scale == old viewport.view.scale
  }

  if viewport.next_level_in() is none { return }
  viewport.zoom_in(first)
  viewport.zoom_out(second)
}

pub fn step_out_and_in(edit viewport: Viewport, first: Point?, second: Point?) {
  claim if succeeds and is_level(old viewport.limits, old viewport.view.scale) {
    viewport.view.scale == old viewport.view.scale
  }

  if viewport.next_level_out() is none { return }
  viewport.zoom_out(first)
  viewport.zoom_in(second)
}

// Once its time is up, a flight has ended on exactly the view that a jump would have given.
pub fn fly_or_jump(take viewport: Viewport, view: View, duration: Duration) -> (View, View) {
  claim if succeeds and not (old viewport).is_touched() { identical(result.0, result.1) }

  var flown = copy viewport, jumped = viewport
  _ = flown.fly_to(view, duration)
  flown.advance(duration)
  jumped.set_view(view)
  (flown.view, jumped.view)
}
