// A camera for map, photo and diagram viewers. It turns drags, pinches, twists and wheel turns into
// a bounded view of a flat world.
//
// Positions on the screen are in pixels from the window's top left corner, and angles are in
// radians, clockwise. A call that fails changes nothing.

pub module

part pending

import ./camera/bounds { fitting_center, nearest_view, shows_all }
import ./camera/flight { Flight }
import ./camera/geometry { is_in_range, is_length, is_position }
import ./camera/gesture { Gesture }
import ./camera/glide { Glide }
import ./camera/levels { step_in, step_out }
import ./camera/limits as limiting {
  allows_rotation, allows_scale, nearest_rotation, nearest_scale,
}
import ./camera/route { Route }
import ./camera/pinning { Pin, pin_of, pinned_view }
import ./camera/rules { scene_of }
import ./camera/twist { follows_twist, limits_keep_turn_fair }
import ./camera/view as views { Move, look_alike }

pub type Point = geometry.Point
pub type Extent = geometry.Extent
pub type Rect = geometry.Rect
pub type Transform = geometry.Transform
pub type View = views.View
pub type Limits = limiting.Limits
pub type RotationLimit = limiting.RotationLimit

// Four notches of a wheel double the scale.
const doublings_per_notch = 0.25

// Says which argument was refused.
pub table Invalid | reason: Str {
  content         | "the content needs a position and a size that isn't negative"
  window          | "the window needs a size that isn't negative"
  limits          | "limits need scales and levels of at least 1e-24, each minimum at or below its maximum, and a deceleration from 100 to 100,000"
  view            | "a view needs a center, a rotation and a scale of at least 1e-24"
  area            | "an area needs a position, and a size and padding that aren't negative"
  angle           | "an angle needs a number of radians"
  position        | "a position needs an x and a y"
  zoom            | "a zoom needs a factor above 0, or a number of notches"
  time            | "a time can't be negative"
}

Invalid is Shown {
  fn text(self) -> Text { "{@reason}, and no number may be NaN or beyond 1e24" }
}

// What moves the view as time passes.
type Motion = flight(Flight) | glide(Glide)

pub type Viewport {
  pub readonly content: Rect,
  pub readonly window: Extent,
  pub readonly limits: Limits,
  pub readonly view: View,
  gesture: Gesture,
  motion: Motion? = none,

  // pending.stet says when each of these is made, used and dropped.
  waiting_fit: Fit?,
  minimized_view: Showing? = none,
}
  claim @content.is_valid() and @window.is_valid() and @limits.is_valid()
  claim is_settled(@view, @content, @window, @limits)
  claim allows_rotation(@limits, @gesture.twist.start)
  // The content is never lost, and along each axis it fills the window or is centered in it.
  claim scene_of(@view, @content, @window).is_over_content()
  // A flight or a glide never pulls the content from under a finger.
  claim @motion is none or @gesture.finger_count() == 0
  // A fit that has waited never cuts a later one short.
  claim @motion is none or @waiting_fit is none
  // A view that's kept for a minimized window is still fit to be shown.
  claim if @minimized_view is some(before) {
    @window.is_empty()
      and before.is_allowed(@content, @limits)
      and identical(before.view.rotation, @view.rotation)
  }
  // A twist starts afresh if the rotation or its limits change. Only the fingers change it
  // otherwise.
  claim every pub method except [pointer_down, pointer_move, pointer_up, release_pointers] {
    if @is_touched() {
      if @view.rotation == old @view.rotation and @limits.rotation == old @limits.rotation {
        identical(@gesture.twist, old @gesture.twist)
      } else {
        @gesture.twist.is_fresh(@view.rotation)
      }
    }
  }

// The scale and the rotation are within the limits, and content that's all in view is centered.
spec fn is_settled(view: View, content: Rect, window: Extent, limits: Limits) -> Bool {
  allows_scale(limits, view.scale)
    and allows_rotation(limits, view.rotation)
    and (not shows_all(view, content, window) or identical(view.center, content.center()))
}

pub fn point(x: F64, y: F64) -> Point { geometry.point(x, y) }

// The first view shows all of the content, as far as the limits allow. If the window is empty or
// the content is 0 by 0, that view is taken again when both have a size, as a `fit` is.
pub fn Viewport.new(content: Rect, window: Extent, take limits: Limits = Limits {}) -> Viewport
    fails Invalid {
  claim succeeds == (content.is_valid() and window.is_valid() and limits.is_valid())

  if not content.is_valid() { fail Invalid.content }
  if not window.is_valid() { fail Invalid.window }
  if not limits.is_valid() { fail Invalid.limits }
  view = first_view(content, window, limits)
  waiting_fit = fit_to_keep(:first_view, content, window)
  Viewport { content, window, limits, view, gesture: Gesture(view), waiting_fit }
}

// What to draw

// Takes the world to the screen.
pub fn Viewport.transform(self) -> Transform { views.transform(@view, @window) }

// Takes the screen to the world.
pub fn Viewport.inverse(self) -> Transform { views.inverse(@view, @window) }

pub fn Viewport.to_screen(self, world: Point) -> Point {
  claim identical(result, scene_of(@view, @content, @window).to_screen(world))

  views.to_screen(@view, @window, world)
}

pub fn Viewport.to_world(self, screen: Point) -> Point {
  claim identical(result, scene_of(@view, @content, @window).to_world(screen))

  views.to_world(@view, @window, screen)
}

// The points of the world that are at the window's corners, clockwise from its top left.
pub fn Viewport.visible_corners(self) -> [Point; 4] {
  claim identical(result[0], @to_world(point(0.0, 0.0)))
  claim identical(result[1], @to_world(point(@window.width, 0.0)))
  claim identical(result[2], @to_world(point(@window.width, @window.height)))
  claim identical(result[3], @to_world(point(0.0, @window.height)))

  views.visible_corners(@view, @window)
}

// The smallest rectangle of the world that holds all that's visible. It may reach past the content.
pub fn Viewport.visible_bounds(self) -> Rect { views.visible_bounds(@view, @window) }

// Pointers
//
// `time` is when the event happened, from any starting point on the caller's own clock. A flick
// only glides if all of its events have one.

// A finger, a pen or a mouse button goes down. Its id can be any number that no other one has.
pub fn Viewport.pointer_down(edit self, id: Int, at: Point, time: Duration? = none) fails Invalid {
  claim succeeds == is_position(at)
  claim identical(@view, old @view)
  claim if succeeds { @is_touched() and not @is_flying() } else { identical(self, old self) }
  claim if succeeds {
    @gesture.grips(@view)
      and @gesture.twist.is_fresh(@view.rotation)
      and identical(@gesture.position(id), at)
  }

  position = checked_position(at)
  @stop()
  @drop_pending(:touch)
  @gesture.add(id, position, time, @view)
}

// One pointer drags, and more also pinch and twist. A twist of under 5 degrees doesn't turn the
// view, and one of 30 or more counts in full. A pointer that isn't down is hovering, and is
// ignored.
pub fn Viewport.pointer_move(edit self, id: Int, at: Point, time: Duration? = none) fails Invalid {
  claim succeeds == is_position(at)
  claim if fails { identical(self, old self) }
  claim if not (old @gesture).has(id) { identical(@view, old @view) }

  // What was at the fingers' middle when they took their grip is at their middle now.
  claim if succeeds and (old @gesture).position(id) is some(before) and before != at {
    identical(@gesture.position(id), at)
      and @pin(@gesture.start, @gesture.grip_middle(), @gesture.middle()).holds()
  }

  claim if succeeds and (old @gesture).position(id) is some(before) and before != at {
    follows_twist(old @gesture.twist.start, @view.rotation, @gesture.twist.angle, @limits.rotation)
  }

  claim identical(@gesture.twist.start, old @gesture.twist.start)

  // That's the grip that they had, or a new one on the view that they had reached.
  claim @gesture.has_grip_of(old @gesture) or @gesture.has_new_grip(old @gesture, old @view)

  move = @gesture.follow(id, checked_position(at), time, @view) else return
  @drop_pending(:drag_or_wheel)
  @view = @moved(@gesture.start, move)
  proof limits_keep_turn_fair(
    @limits,
    @gesture.twist.start,
    @gesture.twist.turn(),
    @gesture.twist.angle,
  )
}

// A pointer is lifted. If it was the last and it flicked the picture, a glide starts. If the system
// cancels a pointer, lift it without a time.
pub fn Viewport.pointer_up(edit self, id: Int, time: Duration? = none) {
  claim identical(@view, old @view) and not @gesture.has(id)
  claim if (old @gesture).has(id) { @gesture.grips(@view) } else { identical(self, old self) }
  claim if (old @gesture).has(id) { @gesture.twist.is_fresh(@view.rotation) }
  claim if time is none { @is_flying() == (old self).is_flying() }

  velocity = @gesture.remove(id, time, @view) else return

  // A fit that's still waiting wins. It came after the finger's last move, or there's no content.
  if @waiting_fit is none { @start_glide(Glide(@view, velocity, @limits.deceleration)) }
}

// Lifts every pointer. Call it when their events may be lost, as when the window loses the focus.
pub fn Viewport.release_pointers(edit self) {
  claim identical(@view, old @view) and not @is_touched()

  @gesture = Gesture(@view)
}

pub fn Viewport.is_touched(self) -> Bool { @gesture.finger_count() > 0 }

// Changing the surroundings

// Keeps the view's center and scale, as far as the limits allow, unless a fit is waiting for a
// size. A window that was minimized comes back as if it had gone straight to its new size, unless
// something else has changed meanwhile.
pub fn Viewport.resize(edit self, window: Extent) fails Invalid {
  claim succeeds == window.is_valid()
  claim if fails or window == old @window {
    identical(self, old self)
  } else {
    identical(@window, window) and @gesture.grips(@view)
  }

  // A fit that was asked for in an empty window is made in the first that isn't.
  claim if succeeds and not window.is_empty() and (old @window).is_empty() {
    if old @minimized_view is none and old @waiting_fit is some(:padded_area(area, padding)) {
      identical(@view, @fitted(area, padding, old @view.rotation))
    }
  }

  // One that was minimized comes back from the view that it had.
  claim if succeeds and not window.is_empty() and old @minimized_view is some(shown) {
    identical(@view, if window == shown.window { shown.view } else { @bounded(shown.view) })
  }

  claim identical(@content, old @content) and identical(@limits, old @limits)
  claim identical(@fitting_angle(), (old self).fitting_angle())
  claim identical(@flight_target(), (old self).flight_target())

  if not window.is_valid() { fail Invalid.window }
  if @window.is_empty() and not window.is_empty() { return @fill_window(window) }
  @surround(@content, window, @limits, :new_window)
}

pub fn Viewport.set_content(edit self, content: Rect) fails Invalid {
  claim succeeds == content.is_valid()
  claim if fails or content == old @content {
    identical(self, old self)
  } else {
    identical(@content, content) and @gesture.grips(@view)
  }

  claim identical(@flight_target(), (old self).flight_target())

  if not content.is_valid() { fail Invalid.content }
  if @content.is_point() and not content.is_point() { return @fill_content(content) }
  @surround(content, @window, @limits, :new_content_or_limits)
}

pub fn Viewport.set_limits(edit self, limits: Limits) fails Invalid {
  claim succeeds == limits.is_valid()
  claim if fails or limits == old @limits {
    identical(self, old self)
  } else {
    identical(@limits, limits) and @gesture.grips(@view)
  }

  claim identical(@flight_target(), (old self).flight_target())

  if not limits.is_valid() { fail Invalid.limits }
  @surround(@content, @window, limits, :new_content_or_limits)
}

fn Viewport.surround(edit self, content: Rect, window: Extent, take limits: Limits, cause: Cause) {
  proved require content.is_valid() and window.is_valid() and limits.is_valid()
  proved require if cause is :new_window {
    identical(content, @content)
      and identical(limits, @limits)
      and (window.is_empty() or @minimized_view is none)
  } else {
    cause is :new_content_or_limits and identical(window, @window)
  }

  claim if content == old @content and window == old @window and limits == old @limits {
    identical(self, old self)
  } else {
    identical(@view, nearest_view(old @view, content, window, limits))
      and identical(@content, content)
      and identical(@window, window)
      and identical(@limits, old limits)
      and identical(@minimized_view, (old self).minimized_view_after(cause, window))
  }

  claim identical(@flight_target(), (old self).flight_target())
  claim if limits.rotation == old @limits.rotation {
    identical(@view.rotation, old @view.rotation) and identical(@gesture.twist, old @gesture.twist)
  }

  // Some toolkits report the window's size on every frame, which mustn't loosen the fingers' grip.
  // Bounding the view again could also shift its last digits.
  if content == @content and window == @window and limits == @limits { return }
  @drop_pending(cause)
  shown = Showing { window: @window, view: @view }
  view = nearest_view(@view, content, window, limits)

  // A route is measured in windows, so a minimized one would make it long. Nobody sees those
  // frames, and the flight keeps its route until the window is back.
  if not window.is_empty() and @motion is some(:flight(flight)) {
    @motion = :flight(flight.rerouted(@view, content, window, limits))
  }

  @gesture.interrupt(@view, view)
  if limits.rotation != @limits.rotation { @gesture.restart_twist(view.rotation) }
  self = Viewport { ..self, content, window, limits, view }
  @keep_view_if_minimized(shown)
  @resume_glide()
}

// Moving the view

// Jumps to the nearest view that the limits allow.
pub fn Viewport.set_view(edit self, view: View) fails Invalid {
  claim succeeds == is_view(view)
  claim if succeeds { identical(@view, @bounded(view)) } else { identical(self, old self) }

  if not is_view(view) { fail Invalid.view }
  @jump(@bounded(view), :call)
}

// Slides the content across the screen by some pixels.
pub fn Viewport.pan_by(edit self, pixels: Point) fails Invalid {
  claim succeeds == is_position(pixels)
  claim if succeeds and pixels != Point.zero() {
    @pin(old @view, @window.center(), @window.center() + pixels).holds()
  }

  claim if fails or pixels == Point.zero() { identical(self, old self) }

  if pixels == Point.zero() { return }
  @jump(@panned(@view, checked_position(pixels)), :call)
}

// Multiplies the scale, and holds still the point of the screen `at`, or else the window's middle.
pub fn Viewport.zoom_by(edit self, factor: F64, at: Point? = none) fails Invalid {
  claim succeeds == (factor > 0.0 and is_in_range(factor) and is_position(at else Point.zero()))
  claim if succeeds and factor != 1.0 {
    @pin(old @view, at else @window.center(), at else @window.center()).holds()
  }

  claim if fails or factor == 1.0 { identical(self, old self) }

  if not (factor > 0.0 and is_in_range(factor)) { fail Invalid.zoom }
  pivot = @pivot(at)
  if factor == 1.0 { return }
  @jump(@moved(@view, Move { from: pivot, to: pivot, zoom_factor: factor }), :call)
}

// Turns the content around the point of the screen `at`, or else the window's middle.
pub fn Viewport.rotate_by(edit self, angle: F64, at: Point? = none) fails Invalid {
  claim succeeds == (is_in_range(angle) and is_position(at else Point.zero()))
  claim if succeeds and angle != 0.0 {
    @pin(old @view, at else @window.center(), at else @window.center()).holds()
  }

  claim if fails or angle == 0.0 { identical(self, old self) }

  if not is_in_range(angle) { fail Invalid.angle }
  pivot = @pivot(at)
  if angle == 0.0 { return }
  final_rotation = @view.rotation + angle
  @jump(@moved(@view, Move { from: pivot, to: pivot, final_rotation }), :call)
}

// Zooms in at the pointer, or out if `notches` is negative. A touchpad can give fractions of one.
// A sideways scroll gives 0, which changes nothing, and so doesn't end a flight.
pub fn Viewport.wheel(edit self, at: Point, notches: F64) fails Invalid {
  claim succeeds == (is_in_range(notches) and is_position(at))
  claim if succeeds and notches != 0.0 { @pin(old @view, at, at).holds() }
  claim if fails or notches == 0.0 { identical(self, old self) }

  if not is_in_range(notches) { fail Invalid.zoom }
  pivot = checked_position(at)
  if notches == 0.0 { return }
  zoom_factor = (notches * doublings_per_notch).exp2()
  @jump(@moved(@view, Move { from: pivot, to: pivot, zoom_factor }), :drag_or_wheel)
}

// Stepping through the zoom levels

// Steps to the next preset level, if there is one, or to the limit if that comes first. It holds a
// point still, as `zoom_by` does.
pub fn Viewport.zoom_in(edit self, at: Point? = none) fails Invalid {
  claim fails == (at is some(position) and not is_position(position))
  claim if fails { identical(self, old self) }
  claim if succeeds {
    @view.scale == ((old self).next_level_in() else old @view.scale)
  }

  claim if succeeds and (old self).next_level_in() is not none {
    @pin(old @view, at else @window.center(), at else @window.center()).holds()
  }

  @step_to(@next_level_in(), @pivot(at))
}

pub fn Viewport.zoom_out(edit self, at: Point? = none) fails Invalid {
  claim fails == (at is some(position) and not is_position(position))
  claim if fails { identical(self, old self) }
  claim if succeeds {
    @view.scale == ((old self).next_level_out() else old @view.scale)
  }

  claim if succeeds and (old self).next_level_out() is not none {
    @pin(old @view, at else @window.center(), at else @window.center()).holds()
  }

  @step_to(@next_level_out(), @pivot(at))
}

// The scale that `zoom_in` would step to. It's none when a button for that should be disabled.
pub fn Viewport.next_level_in(self) -> F64? {
  // The button works all the way to the limit, if the presets go past it.
  claim if result is none and @limits.zoom_levels.any(level => level > @limits.max_scale) {
    @view.scale >= @limits.max_scale * (1.0 - 1.1e-9)
  }

  step_in(@limits, @view.scale)
}

pub fn Viewport.next_level_out(self) -> F64? {
  claim if result is none and @limits.zoom_levels.any(level => level < @limits.min_scale) {
    @view.scale <= @limits.min_scale * (1.0 + 1.1e-9)
  }

  step_out(@limits, @view.scale)
}

fn Viewport.step_to(edit self, level: F64?, pivot: Point) {
  proved require if level is some(next) { allows_scale(@limits, next) }

  scale = level else return
  @jump(pinned_view(@view, pivot, pivot, scale, @view.rotation, @content, @window), :call)
}

// Fitting

// Jumps to the closest view of all of `area`, with `padding` pixels around it. If the window is
// empty or the content is 0 by 0, the fit is made again when both have a size, unless a touch, a
// flight or another move comes first. Fingers and the wheel don't count while the content is 0
// by 0.
pub fn Viewport.fit(edit self, area: Rect, padding: F64 = 0.0) fails Invalid {
  claim if succeeds {
    identical(@view, @fitted(area, padding, (old self).fitting_angle()))
  } else {
    identical(self, old self)
  }

  claim if succeeds and @window.is_empty() {
    identical(@waiting_fit, :padded_area(area, padding)) and @minimized_view is none
  }

  check_area(area, padding)
  @make_fit(:padded_area(area, padding))
}

// The view that `fit` would jump to. It keeps the present rotation, unless it's given another.
pub fn Viewport.view_of(self, area: Rect, padding: F64 = 0.0, rotation: F64? = none) -> View
    fails Invalid {
  angle = rotation else @fitting_angle()
  check_area(area, padding)
  if not is_in_range(angle) { fail Invalid.angle }
  @fitted(area, padding, angle)
}

internal fn Viewport.fitted(self, area: Rect, padding: F64, angle: F64) -> View {
  claim is_settled(result, @content, @window, @limits)

  @bounded(fitted_view(area, padding, angle, @content, @window, @limits))
}

fn first_view(content: Rect, window: Extent, limits: Limits) -> View {
  claim if limits.is_valid() { is_settled(result, content, window, limits) }

  nearest_view(fitted_view(content, 0.0, 0.0, content, window, limits), content, window, limits)
}

fn fitted_view(
  area: Rect,
  padding: F64,
  angle: F64,
  content: Rect,
  window: Extent,
  limits: Limits,
) -> View {
  rotation = nearest_rotation(limits, angle)
  scale = nearest_scale(limits, views.fitting_scale(area.extent(), rotation, window, padding))
  centered = View { center: area.center(), scale, rotation }
  View { ..centered, center: fitting_center(centered, content, window) }
}

// Flying and gliding

// Starts a flight to the view that `set_view` would jump to, and `advance` then moves it along.
// With no duration, it takes longer the farther it goes. A touch, or anything else that moves the
// view, ends it. While a pointer is down, this does nothing and returns false.
pub fn Viewport.fly_to(edit self, view: View, duration: Duration? = none) -> Bool fails Invalid {
  claim succeeds == (is_view(view) and (duration else 0s) >= 0s)
  claim identical(@view, old @view)
  claim if succeeds { result == not (old self).is_touched() }
  claim if succeeds and result {
    identical(@flight_target(), view)
  } else {
    identical(self, old self)
  }

  if not is_view(view) { fail Invalid.view }
  if duration is some(time) and time < 0s { fail Invalid.time }
  if @is_touched() { return false }
  @drop_pending(:call)
  @motion = :flight(Flight(Route(@view, view, @content, @window, @limits), duration))
  true
}

// Call this for each frame, with the time since the last. Without a flight or a glide, it does
// nothing.
pub fn Viewport.advance(edit self, elapsed: Duration) fails Invalid {
  claim fails == (elapsed < 0s)
  claim if fails or not (old self).is_flying() { identical(self, old self) }
  claim if succeeds and old @motion is some(:flight(flight)) and elapsed >= flight.time_left {
    identical(@view, @bounded(flight.target())) and not @is_flying()
  }

  claim if succeeds and old @motion is some(:flight(flight)) and elapsed < flight.time_left {
    @motion is some(:flight(later))
      and later.time_left == flight.time_left - elapsed
      and identical(later.target(), flight.target())
  }

  claim if old @motion is some(:glide(_)) { identical(@resting_view(), (old self).resting_view()) }
  claim if succeeds and old @motion is some(:glide(glide)) and @is_flying() {
    @motion is some(:glide(later))
      and identical(later, glide.after(elapsed))
      and not later.has_stopped()
  }

  if elapsed < 0s { fail Invalid.time }
  if @is_flying() { @drop_pending(:frame) }
  edit motion = @motion else return
  match edit motion {
    :flight(flight) => {
      if elapsed >= flight.time_left { return @jump(@bounded(flight.target()), :frame) }
      view = flight.advance(elapsed)
      @view = @bounded(view)
    }
    :glide(glide) => {
      later = glide.after(elapsed)
      view = @panned(later.origin, later.pan_so_far())
      if @has_arrived(later, view) { return @jump(@end_of(later), :frame) }
      @motion = :glide(later)
      @view = view
    }
  }
}

// Ends any flight or glide where it is.
pub fn Viewport.stop(edit self) {
  claim identical(@view, old @view) and not @is_flying()

  @motion = none
}

// Whether a flight or a glide is under way.
pub fn Viewport.is_flying(self) -> Bool { @motion is not none }

// Where the view will come to rest if nothing else happens, so that a map can load its tiles early.
pub fn Viewport.resting_view(self) -> View {
  claim if not @is_flying() { identical(result, @view) }
  claim if @flight_target() is some(target) { identical(result, @bounded(target)) }

  motion = @motion else return @view
  match motion {
    :flight(flight) => @bounded(flight.target())
    :glide(glide) => @end_of(glide)
  }
}

// Where the flight that's under way was sent.
pub spec fn Viewport.flight_target(self) -> View? {
  if @motion is some(:flight(flight)) { flight.target() } else { none }
}

// Helpers

// Ends any flight or glide. Any fingers that are down carry on from the new view.
fn Viewport.jump(edit self, view: View, cause: Cause) {
  proved require cause is :call | :drag_or_wheel | :frame
  proved require is_settled(view, @content, @window, @limits)
  proved require scene_of(view, @content, @window).is_over_content()
  claim identical(@view, view) and @gesture.grips(view) and not @is_flying()

  @stop()
  @drop_pending(cause)
  @gesture.interrupt(@view, view)
  @view = view
}

// The glide begins at the present view, and replaces any other. If it has nowhere to go, it's over.
fn Viewport.start_glide(edit self, glide: Glide) {
  proved require not @is_touched() and @waiting_fit is none

  @motion = if @has_arrived(glide, @view) { none } else { :glide(glide) }
}

// Any glide carries on from the present view. Minimizing alone doesn't end it, since it may have
// room again when the window is back.
fn Viewport.resume_glide(edit self) {
  if @motion is some(:glide(glide)) {
    rest = glide.resumed(@view)
    if @minimized_view is none { @start_glide(rest) } else { @motion = :glide(rest) }
  }
}

// An edge can bring a glide to its end while it still has speed.
fn Viewport.has_arrived(self, glide: Glide, view: View) -> Bool {
  glide.has_stopped() or look_alike(view, @end_of(glide))
}

fn Viewport.end_of(self, glide: Glide) -> View { @panned(glide.origin, glide.whole_pan()) }

fn Viewport.panned(self, start: View, pixels: Point) -> View {
  middle = @window.center()
  @moved(start, Move { from: middle, to: middle + pixels })
}

fn Viewport.pivot(self, at: Point?) -> Point {
  if at is some(position) { checked_position(position) } else { @window.center() }
}

fn Viewport.moved(self, start: View, move: Move) -> View {
  claim is_settled(result, @content, @window, @limits)

  // The scale and the rotation are limited before the point is pinned. Otherwise zooming against a
  // limit would slide the content sideways.
  scale = nearest_scale(@limits, start.scale * move.zoom_factor)
  rotation = nearest_rotation(@limits, move.final_rotation else start.rotation)
  pinned_view(start, move.from, move.to, scale, rotation, @content, @window)
}

// For claims. This is the change from `start` to the present view.
fn Viewport.pin(self, start: View, from: Point, to: Point) -> Pin {
  pin_of(start, from, @view, to, @content, @window)
}

fn Viewport.bounded(self, view: View) -> View { nearest_view(view, @content, @window, @limits) }

fn checked_position(at: Point) -> Point {
  if not is_position(at) { fail Invalid.position }
  at
}

fn check_area(area: Rect, padding: F64) {
  if not (area.is_valid() and is_length(padding)) { fail Invalid.area }
}

fn is_view(view: View) -> Bool {
  is_position(view.center) and limiting.is_scale(view.scale) and is_in_range(view.rotation)
}
