# panzoom
This package is a camera for map, photo and diagram viewers. You give it the content's bounds, the window's size and your pointer events, and it keeps a position, a scale and a rotation within your limits. It draws nothing and reads no clock, so it works with any toolkit.

## Getting started
Add it to a program with `stet add PATH/TO/THIS/FOLDER local/panzoom`. Then make a `Viewport`, pass on your events, and draw with its transform.

```stet
import local/panzoom { Extent, Limits, Rect, Viewport, point }

fn main() {
  // The first view shows the whole photo, at scale 0.2.
  photo = Rect { x: 0.0, y: 0.0, width: 4000.0, height: 3000.0 }
  window = Extent { width: 800.0, height: 600.0 }
  var viewport = Viewport(photo, window, Limits { min_scale: 0.1, max_scale: 8.0 })

  // Pass on your pointer events. These are two fingers that spread to twice as far apart.
  viewport.pointer_down(1, point(300.0, 300.0))
  viewport.pointer_down(2, point(500.0, 300.0))
  viewport.pointer_move(2, point(700.0, 300.0))
  viewport.pointer_up(1)
  viewport.pointer_up(2)

  // The transform says where to draw each point of the photo.
  corner = viewport.transform().apply(point(0.0, 0.0))
  Console.print("corner at {corner.x}, {corner.y}")  // corner at -300, -300

  // Fly to a part of the photo. For each frame, say how much time has passed, and draw again.
  face = Rect { x: 3000.0, y: 600.0, width: 400.0, height: 300.0 }
  _ = viewport.fly_to(viewport.view_of(face))
  while viewport.is_flying() { viewport.advance(16ms) }
  visible = viewport.visible_bounds()
  Console.print("showing {visible.x}, {visible.y}")  // showing 3000, 600
}
```

`stet run demo/main.stet` draws a longer tour in the terminal.

## Everyday use
Screen positions are in pixels from the window's top left corner. A `View` holds the world's point in the middle of the window, a scale in pixels per world unit, and a clockwise rotation in radians.

| To | Call |
|-|-|
| Pass on pointers | `pointer_down(id, at, time)`, `pointer_move(id, at, time)` and `pointer_up(id, time)` |
| Pass on a wheel | `wheel(at, notches)`, where four notches double the scale and a negative number zooms out |
| Draw | `transform()` and `inverse()`, whose fields `a` to `f` are in a canvas's order, or `to_screen(point)` and `to_world(point)` |
| Find what's visible | `visible_corners()`, or `visible_bounds()` for the rectangle around them |
| Move the view | `pan_by(pixels)`, `zoom_by(factor, at)` and `rotate_by(angle, at)`, where `at` defaults to the window's middle |
| Step through presets | `zoom_in(at)` and `zoom_out(at)`, with `next_level_in()` and `next_level_out()` for the next scale, if there is one |
| Jump | `fit(area, padding)`, or `set_view(view)` to restore a saved `viewport.view` |
| Fly | `fly_to(view, duration)`, with `view_of(area, padding, rotation)` for the view that fits an area |
| Animate | `advance(elapsed)` for each frame while `is_flying()`, until a touch or `stop()` ends it |
| Load tiles early | `resting_view()`, which is where a flight or a glide will end, or else the present view |
| Change the surroundings | `resize(window)`, `set_content(rect)` and `set_limits(limits)` |

| `Limits` field | Default | Meaning |
|-|-|-|
| `min_scale`, `max_scale` | 1/64 and 64 | These bound the scale. |
| `rotation` | `:locked` | `:free` or `:between(low, high)` lets the view turn. |
| `zoom_levels` | the powers of two | These are the presets, in any order. A step to one that's out of range stops at the limit. |
| `deceleration` | 2,000 | A glide slows by this many pixels a second in each second. It can be from 100 to 100,000. |

**Flicks.** A pointer event's `time` is optional, and can be any Duration on your own clock. If you give the times, a flicked picture glides on and slows evenly to rest, so check `is_flying()` after each `pointer_up`.

**Twists.** If your limits allow rotation, two fingers twist the view. A twist of under 5 degrees is ignored, so that a wobbly pinch doesn't leave the map crooked. The view then catches up evenly, and from 30 degrees on it turns by the whole twist. Calls, fits and flights take any angle, however small.

With three or more fingers, all of them pan and zoom, and the two that have been down longest set the twist. The limit of this rule is that those two turn the view just as they would alone. So it does turn if one of them slides past the other while the rest stay still, it's jittery if they're close together, and it doesn't turn if only the later ones circle.

**Bad numbers.** A call that moves or changes the viewport fails with `Invalid` if it's given a NaN, a negative size or length of time, a number beyond 1e24 or a scale below 1e-24.

## Advice for callers
- Pass on each finger's move once a frame. If one finger's moves come in a batch, a fast swipe can count as a whole turn.
- Pass on a frame's lifts before its moves. Otherwise one finger's move looks like a pinch and a twist, which the other's lift then keeps.
- If the system cancels a pointer, lift it without a time, so that it doesn't glide. Call `release_pointers()` when the window loses the focus.
- In a browser, `-deltaY / 100` is about the right number of notches.
- Follow a moving target with `set_view`. Each flight starts from rest, so calling `fly_to` on every frame all but stops it.
- You can make the viewport, or call `fit`, while the window is empty or the content is 0 by 0, and that fit waits until both have a size. Give a window of 0 by 0 until layout, even if your toolkit says 1 by 1, since any real size uses up the fit. `view_of` doesn't wait, so call it only once you have both sizes.
- Pass on a minimized window as an empty one, and its view comes back when it's restored.

[NOTES.md](NOTES.md) has the rules for rarer cases.

## What's proved
These hold for every number that's accepted:
- The scale and the rotation stay within your limits.
- Adding or lifting a finger never moves the view. After that, or after new surroundings, the fingers take a new grip on what's under them.
- A twist of under 5 degrees leaves the rotation exactly as it was. No twist turns the view farther than itself or the other way, though that proof leaves out a free rotation that passes half a turn.
- A twist starts afresh when a finger joins or leaves, or when something else changes the rotation or its limits. Any other wheel, call or new surroundings leave it as it was.
- From a preset level, a step in and a step out return to exactly that level, in either order, if the first had somewhere to go. If a preset lies beyond a limit, there's a next step until the scale is at that limit, within rounding.
- No flight or glide is under way while a finger is down.
- A flight whose time is up lands exactly where `set_view` would then go, however the surroundings changed. When a flight or a glide that's left alone ends, it's where `resting_view()` said. A lift without a time never starts a glide.
- A new viewport or a fit gives the same view just before the window gets its size as just after. In a window with a size, the first view is also the same whether the content comes early or late.
- A window that's minimized once and then restored gives exactly the view that it would have had by going straight to its new size.
- The visible corners are what `to_world` gives for the window's corners.
- A call that fails changes nothing, and nor does a wheel, a pan, a zoom or a turn by nothing, though its position still has to be valid.

Rounding grows with the numbers, so the rest is proved for those of a real viewer. That means coordinates, centers and content sizes up to 1e8, scales from 1e-4 to 1e3, and windows and screen positions up to 10,000 pixels, at any rotation.
- Along each axis of the screen, the content is centered if it's smaller than the window, and otherwise reaches both edges, to a tenth of a pixel. Tilted content is measured by its outermost corners, so background may show.
- The content always at least touches the window, within rounding.
- The point under a wheel, a pan, a zoom, a turn, a step or the middle of the fingers stays where it should, to a hundredth of a pixel, unless the content's edges hold the view back. They don't if the window is wholly on the content with a pixel to spare. The point is held even if the scale or the rotation meets a limit.
- `to_screen` and `transform()` undo `to_world`, and `to_screen` undoes `inverse()`, each to a hundredth of a pixel.

The proofs are about calls that return. Four things are checked on every call instead, and would panic if they failed: a sine and a cosine make a unit vector, a free rotation is within half a turn, no scale or angle is NaN, and no center passes 1e50 before it's bounded.

## What's only tested
The rest is tested by examples, generated scenes and long runs of mixed calls.
- **Fingers.** The proofs take the measured twist as given. Tests check that measure, which fingers set it, how far a pinch or a wheel zooms, and that fingers keep their grip and their twist as they move. They also check that a tremor or a small move moves the picture no farther than NOTES.md allows.
- **Edges.** Tests check that a view that's out of bounds goes to the nearest one that's allowed, and that all of the content can be reached. They also check that points are held at the very limit of the bounds, and at scales beyond the proved range, which a map of the whole Earth has.
- **Fits and steps.** Tests check that a fitted area is all visible and as large as it can be, what a waiting fit or a minimized view outlasts, and which level a step goes to.
- **Flights.** Tests check that a flight follows van Wijk and Nuij's path where no limit is in the way, that no frame moves much more than the rest, and that it lands on time.
- **Glides.** Tests compare which lifts start a glide, and where each frame goes, with a plain model. They also check that it ends, and is never faster than the flick.
- **Numbers.** Tests check that `visible_bounds()` is the rectangle around the visible corners, and that no accepted number leads to a panic, a NaN or an infinity.
