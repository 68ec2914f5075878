// The two things that a viewport keeps for later. Only this file makes, uses or drops them.
//
// A waiting fit is one that was asked for in an empty window, or on content of 0 by 0.
// - It's made by `Viewport.new` and `fit`, as `fit_to_keep` decides.
// - It's used by `fill_window` and `fill_content`, which make the fit again. Until then it keeps a
//   glide from starting, and `fitting_angle` says what rotation it will have.
// - It's dropped once it has been made with both sizes, or as `drops_waiting_fit` says.
//
// A minimized view is what the window showed before it became empty. An empty window has its own
// bounds, which can push the view.
// - It's made by `keep_view_if_minimized`.
// - It's used by `fill_window`, which brings it back. Until then it keeps `resume_glide` from
//   ending a glide.
// - It's dropped once it's back, or as `drops_minimized_view` says.

part of panzoom

type Fit = first_view | padded_area(Rect, F64)

data Showing { window: Extent, view: View }

spec fn Showing.is_allowed(self, content: Rect, limits: Limits) -> Bool {
  @window.is_valid()
    and not @window.is_empty()
    and is_settled(@view, content, @window, limits)
    and scene_of(@view, content, @window).is_over_content()
}

// Making them

fn fit_to_keep(fit: Fit, content: Rect, window: Extent) -> Fit? {
  if content.is_point() or window.is_empty() { fit } else { none }
}

// Jumps to the fitted view, even if the fit then has to wait.
fn Viewport.make_fit(edit self, fit: Fit) {
  claim if fit is not :first_view or old @waiting_fit is some(:first_view) {
    identical(@fitting_angle(), (old self).fitting_angle())
  }

  claim if fit is :padded_area(area, padding) {
    identical(@view, @fitted(area, padding, (old self).fitting_angle()))
  }

  view = match fit {
    :first_view => first_view(@content, @window, @limits)
    :padded_area(area, padding) => @fitted(area, padding, @fitting_angle())
  }

  @jump(view, :call)
  @waiting_fit = fit_to_keep(fit, @content, @window)
}

// `shown` is from just before the surroundings changed.
fn Viewport.keep_view_if_minimized(edit self, shown: Showing) {
  proved require if @window.is_empty() and not shown.window.is_empty() {
    shown.is_allowed(@content, @limits) and identical(shown.view.rotation, @view.rotation)
  }

  if @window.is_empty() and not shown.window.is_empty() { @minimized_view = shown }
}

// What's kept once the surroundings have changed, and the window is `window`.
spec fn Viewport.minimized_view_after(self, cause: Cause, window: Extent) -> Showing? {
  if cause is not :new_window or not window.is_empty() { return none }
  if @window.is_empty() { @minimized_view } else { Showing { window: @window, view: @view } }
}

// Using them

// An empty window gets a size.
fn Viewport.fill_window(edit self, window: Extent) {
  proved require @window.is_empty() and window.is_valid() and not window.is_empty()
  claim identical(@flight_target(), (old self).flight_target())
  claim @gesture.grips(@view) and identical(@window, window)
  claim identical(@fitting_angle(), (old self).fitting_angle())
  claim if old @minimized_view is some(shown) {
    identical(@view, if window == shown.window { shown.view } else { @bounded(shown.view) })
  }

  if @minimized_view is some(shown) {
    // This has to end as if the window had gone straight from its old size, which makes no fit. Any
    // that's waiting is for the content, and making it again would undo a zoom or a twist since.
    @restore(shown)
    if window != shown.window { @surround(@content, window, @limits, :new_window) }
  } else {
    @surround(@content, window, @limits, :new_window)

    // If the content is still 0 by 0, the fit goes on waiting, as one that was asked for now would.
    if @waiting_fit is some(fit) { @make_fit(fit) }
  }
}

fn Viewport.restore(edit self, shown: Showing) {
  proved require shown.is_allowed(@content, @limits)
  proved require identical(shown.view.rotation, @view.rotation)
  claim identical(@flight_target(), (old self).flight_target()) and @gesture.grips(@view)

  @gesture.interrupt(@view, shown.view)
  self = Viewport { ..self, window: shown.window, view: shown.view, minimized_view: none }
  @resume_glide()
}

// Content of 0 by 0 gets a size.
fn Viewport.fill_content(edit self, content: Rect) {
  proved require content.is_valid()

  @surround(content, @window, @limits, :new_content_or_limits)
  if not @window.is_empty() and @waiting_fit is some(fit) { @make_fit(fit) }
}

// A first view that's waiting will be as upright as it can be, whatever earlier limits did to it.
internal fn Viewport.fitting_angle(self) -> F64 {
  if @waiting_fit is some(:first_view) { nearest_rotation(@limits, 0.0) } else { @view.rotation }
}

// Dropping them

// What changes a viewport. A `call` is one that moves the view or starts a flight, and a `frame` is
// one of a flight or a glide. Whatever isn't here drops nothing.
type Cause = call | touch | drag_or_wheel | frame | new_content_or_limits | new_window

// People tap and scroll as they wait for content, and that doesn't choose a view of it.
table drops_waiting_fit(cause: Cause, is_content_a_point: Bool) -> Bool {
  :call                    | _                        => true
  :touch or :drag_or_wheel | false                    => true
  :touch or :drag_or_wheel | true                     => false
  :frame or :new_content_or_limits or :new_window | _ => false
}

table drops_minimized_view(cause: Cause) -> Bool {
  :call or :drag_or_wheel or :frame or :new_content_or_limits => true
  :touch or :new_window                                       => false
}

fn Viewport.drop_pending(edit self, cause: Cause) {
  if drops_waiting_fit(cause, @content.is_point()) { @waiting_fit = none }
  if drops_minimized_view(cause) { @minimized_view = none }
}
