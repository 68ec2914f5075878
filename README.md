# panzoom
A camera for map, photo and diagram viewers. Give it the content's bounds, the window's size and your pointer events, and it keeps a position, a scale and a rotation within your limits. It draws nothing and reads no clock, so it works with any toolkit.

Add it to a program with `stet add PATH/TO/THIS/FOLDER local/panzoom`, and then:

```stet
import local/panzoom { Extent, Limits, Rect, Viewport, point }

fn main() {
  photo = Rect { x: 0.0, y: 0.0, width: 4000.0, height: 3000.0 }
  window = Extent { width: 800.0, height: 600.0 }
  var viewport = Viewport(photo, window, Limits { min_scale: 0.1, max_scale: 8.0 })

  // Pass on your pointer events. These are two fingers that spread to twice as far apart.
  viewport.pointer_down(1, point(300.0, 300.0))
  viewport.pointer_down(2, point(500.0, 300.0))
  viewport.pointer_move(2, point(700.0, 300.0))
  viewport.pointer_up(1)
  viewport.pointer_up(2)
  Console.print("scale {viewport.view.scale}")  // scale 0.4

  // For each frame, say how much time has passed, and draw with viewport.transform().
  face = Rect { x: 3000.0, y: 600.0, width: 400.0, height: 300.0 }
  _ = viewport.fly_to(viewport.view_of(face))
  while viewport.is_flying() { viewport.advance(16ms) }

  visible = viewport.visible_bounds()
  Console.print("showing {visible.x}, {visible.y}")  // showing 3000, 600
}
```

`stet run demo/main.stet` draws a longer tour in the terminal.

## The calls
Screen positions are in pixels from the window's top left corner. A `View` is the world's point in the middle of the window, a scale in pixels per world unit, and a rotation in radians, clockwise.

| To | Call |
|-|-|
| Pass on input | `pointer_down(id, at)`, `pointer_move(id, at)`, `pointer_up(id)`, and `release_pointers()` when the window loses the focus |
| Pass on a wheel | `wheel(at, notches)`. Four notches double the scale, and a negative number zooms out. In a browser, `-deltaY / 100` is about right |
| Draw | `transform()` and `inverse()`, whose fields `a` to `f` are in a canvas's order, or `to_screen(point)` and `to_world(point)` |
| Find what's visible | `visible_corners()`, or `visible_bounds()` for the rectangle around them |
| Move it yourself | `pan_by(pixels)`, `zoom_by(factor, at)` and `rotate_by(angle, at)`. Without `at`, they use the window's middle |
| Step through presets | `zoom_in(at)` and `zoom_out(at)`. `next_level_in()` and `next_level_out()` are none at the ends |
| Jump | `fit(area, padding)`, or `set_view(view)` to restore a saved `viewport.view` |
| Fly | `fly_to(view, duration)`, and then `advance(elapsed)` for each frame while `is_flying()`. `view_of(area, padding, rotation)` gives the view that fits an area. A touch or `stop()` ends the flight |
| Change the surroundings | `resize(window)`, `set_content(rect)` and `set_limits(limits)` |

| `Limits` field | Default | Meaning |
|-|-|-|
| `min_scale`, `max_scale` | 1/64 and 64 | The range of the scale |
| `rotation` | `:locked` | `:free` or `:between(low, high)` lets fingers twist |
| `zoom_levels` | the powers of two | The presets, in any order. Those outside the scale's range are skipped |

A call that moves or changes the viewport fails with `Invalid`, and changes nothing, if it's given a NaN, a negative size or time, a number beyond 1e24 or a scale below 1e-24. Those bounds keep the arithmetic from overflowing.

## What's proved
- After any call, the scale is within your limits, and so is a locked or ranged rotation.
- Adding or lifting a finger leaves the view exactly as it was. That the next move carries on without a jump is only tested.
- Content that's no larger than the window both ways is exactly centered. Working out its size on the screen is only tested, and so is centering along just one axis.
- From a preset level, a step in and a step out return to exactly that level, in either order, if there was a level to step to.
- The formula that keeps a point under a pinch or a wheel is right to a hundredth of a pixel at any rotation, for centers up to 1e8, scales from 1e-4 to 1e3, and windows and positions up to 10,000 pixels. It relies on a sine and a cosine making a unit vector, which is checked on every call. Finding the pinch from the fingers, and passing it to that formula, is only tested.
- No flight is under way while a finger is down. A flight that's given its whole duration in one frame ends on exactly the view that `set_view` would give, and any flight whose time is up ends on its destination.
- A call that fails changes nothing.

## What's only tested
On generated scenes and long runs of mixed calls, at all rotations:
- Some of the content is always in the window, and all of it can be reached.
- Both points of a two-finger pinch stay under their fingers.
- A fitted area is all visible, and as large as it can be.
- A flight follows van Wijk and Nuij's path, with no jumps between frames.
- The transform, its inverse and the visible region agree.
- No accepted number leads to a panic, a NaN or an infinity.
