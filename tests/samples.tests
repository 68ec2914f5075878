// Inputs and comparisons that the tests share.

import math { pi }
import random
import ../panzoom { Extent, Limits, Point, Rect, View, Viewport, point }

// These are in pixels. `screen` is the window as a rectangle.
pub const window = Extent { width: 800.0, height: 600.0 }
pub const empty_window = Extent { width: 0.0, height: 0.0 }
pub const screen = Rect { x: 0.0, y: 0.0, width: window.width, height: window.height }
pub const screen_middle = point(400.0, 300.0)

// These are in the world.
pub const photo = Rect { x: 0.0, y: 0.0, width: 4000.0, height: 3000.0 }
pub const photo_middle = point(2000.0, 1500.0)
pub const face = Rect { x: 3000.0, y: 600.0, width: 400.0, height: 300.0 }

pub const free_rotation = Limits { rotation: :free }

// The window, set to a view. By default that's the photo's middle, at scale 1.
pub fn viewer(
  view: View = View { center: photo_middle },
  limits: Limits = Limits {},
  content: Rect = photo,
) -> Viewport {
  var viewport = Viewport(content, window, limits)
  viewport.set_view(view)
  viewport
}

// A view at scale 1 of the origin, in a world so large that its edges are out of the way.
pub fn open_world(limits: Limits = free_rotation) -> Viewport {
  viewer(View { center: point(0.0, 0.0) }, limits, Rect {
    x: -1e7,
    y: -1e7,
    width: 2e7,
    height: 2e7,
  })
}

// Halfway through a flight of one second.
pub fn mid_flight(take viewport: Viewport, target: View) -> Viewport {
  _ = viewport.fly_to(target, 1s)
  viewport.advance(500ms)
  viewport
}

pub fn is_near(a: Point, b: Point, tolerance: F64 = 1e-6) -> Bool { (a - b).length() <= tolerance }

// Whether the view is this one, within rounding.
pub fn shows(viewport: Viewport, center: Point, scale: F64, degrees: F64 = 0.0) -> Bool {
  is_near(viewport.view.center, center)
    and viewport.view.scale.is_near(scale, 1e-9)
    and viewport.view.rotation.to_degrees().is_near(degrees, 1e-9)
}

// Clockwise from the top left.
pub fn corners_of(rect: Rect) -> [Point; 4] {
  (right, bottom) = (rect.x + rect.width, rect.y + rect.height)
  [point(rect.x, rect.y), point(right, rect.y), point(right, bottom), point(rect.x, bottom)]
}

pub fn is_in_window(viewport: Viewport, world: Point) -> Bool {
  at = viewport.to_screen(world)
  -1e-6 <= at.x <= viewport.window.width + 1e-6 and -1e-6 <= at.y <= viewport.window.height + 1e-6
}

pub fn between(edit rng: random.Rng, low: F64, high: F64) -> F64 {
  low + (high - low) * rng.float()
}

// Each order of magnitude is as likely as any other.
pub fn magnitude(edit rng: random.Rng, low: F64, high: F64) -> F64 {
  between(edit rng, low.ln(), high.ln()).exp()
}

pub fn point_in(edit rng: random.Rng, rect: Rect) -> Point {
  point(rect.x + rect.width * rng.float(), rect.y + rect.height * rng.float())
}

// This favors quarter turns and angles very near them, where a sine or a cosine all but vanishes.
pub fn angle(edit rng: random.Rng) -> F64 {
  quarters = F64(rng.below(4) - 1) * pi / 2.0
  match rng.below(4) {
    0 => quarters
    1 => quarters - magnitude(edit rng, 1e-15, 0.1)
    else => between(edit rng, -pi, pi)
  }
}

// How far the view should turn for a twist of the fingers.
pub fn turn_for(twist: F64) -> F64 {
  degrees = twist.abs().to_degrees()
  if degrees < 5.0 { return 0.0 }
  if degrees >= 30.0 { return twist }
  (30.0 * (degrees - 5.0) / 25.0).to_radians().copysign(twist)
}

pub fn turned_around(at: Point, pivot: Point, turn: F64) -> Point {
  pivot + (at - pivot).rotate(point(turn.cos(), turn.sin()))
}
