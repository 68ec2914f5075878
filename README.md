# panzoom
A camera for map, photo and diagram viewers. Give it the content's bounds, the window's size and your pointer events, and it keeps a position, a scale and a rotation within your limits. It draws nothing and reads no clock, so it works with any toolkit.

Add it to a program with `stet add PATH/TO/THIS/FOLDER local/panzoom`, and then:

```stet
import local/panzoom { Extent, Limits, Rect, Viewport, point }

fn main() {
  photo = Rect { x: 0.0, y: 0.0, width: 4000.0, height: 3000.0 }
  window = Extent { width: 800.0, height: 600.0 }
  var viewport = Viewport(photo, window, Limits { min_scale: 0.1, max_scale: 8.0 })

  // Pass on your pointer events. These are two fingers that spread to twice as far apart.
  viewport.pointer_down(1, point(300.0, 300.0))
  viewport.pointer_down(2, point(500.0, 300.0))
  viewport.pointer_move(2, point(700.0, 300.0))
  viewport.pointer_up(1)
  viewport.pointer_up(2)
  Console.print("scale {viewport.view.scale}")  // scale 0.4

  // For each frame, say how much time has passed, and draw with viewport.transform().
  face = Rect { x: 3000.0, y: 600.0, width: 400.0, height: 300.0 }
  _ = viewport.fly_to(viewport.view_of(face))
  while viewport.is_flying() { viewport.advance(16ms) }

  visible = viewport.visible_bounds()
  Console.print("showing {visible.x}, {visible.y}")  // showing 3000, 600

  // Give your events their times, and a flick glides on. This is 100 pixels to the left in 100 ms.
  viewport.pointer_down(1, point(400.0, 300.0), 0ms)
  viewport.pointer_move(1, point(300.0, 300.0), 100ms)
  viewport.pointer_up(1, 100ms)
  Console.print("will rest at {viewport.resting_view().center.x}")  // will rest at 3375
  while viewport.is_flying() { viewport.advance(16ms) }
}
```

`stet run demo/main.stet` draws a longer tour in the terminal.

## The calls
Screen positions are in pixels from the window's top left corner. A `View` is the world's point in the middle of the window, a scale in pixels per world unit, and a rotation in radians, clockwise.

| To | Call |
|-|-|
| Pass on input | `pointer_down(id, at, time)`, `pointer_move(id, at, time)`, `pointer_up(id, time)`, and `release_pointers()` when the window loses the focus |
| Pass on a wheel | `wheel(at, notches)`. Four notches double the scale, and a negative number zooms out. In a browser, `-deltaY / 100` is about right |
| Draw | `transform()` and `inverse()`, whose fields `a` to `f` are in a canvas's order, or `to_screen(point)` and `to_world(point)` |
| Find what's visible | `visible_corners()`, or `visible_bounds()` for the rectangle around them |
| Move it yourself | `pan_by(pixels)`, `zoom_by(factor, at)` and `rotate_by(angle, at)`. Without `at`, they use the window's middle |
| Step through presets | `zoom_in(at)` and `zoom_out(at)`. `next_level_in()` and `next_level_out()` give the scale that each would step to, and are none at a limit or if there's no further preset |
| Jump | `fit(area, padding)`, or `set_view(view)` to restore a saved `viewport.view` |
| Fly | `fly_to(view, duration)`, and then `advance(elapsed)` for each frame while `is_flying()`. `view_of(area, padding, rotation)` gives the view that fits an area. A touch or `stop()` ends the flight |
| Glide | `advance(elapsed)` for each frame while `is_flying()`, which may become true at any `pointer_up` with a time |
| Load tiles early | `resting_view()` is a glide's end, a flight's landing, or else the present view |
| Change the surroundings | `resize(window)`, `set_content(rect)` and `set_limits(limits)` |

| `Limits` field | Default | Meaning |
|-|-|-|
| `min_scale`, `max_scale` | 1/64 and 64 | The range of the scale |
| `rotation` | `:locked` | `:free` or `:between(low, high)` lets fingers twist, once they've turned by 5 degrees |
| `zoom_levels` | the powers of two | The presets, in any order. A step to one that's outside the scale's range stops at the limit |
| `deceleration` | 2,000 | The pixels a second that a glide slows by in each second, from 100 to 100,000. A glide keeps the rate that it began with |

You can make the viewport, or call `fit`, while the window is still empty or the content is still 0 by 0. That fit is made again when both have a size, unless a touch, a flight or another move comes first. Fingers and the wheel don't cancel it while the content is 0 by 0, since people tap as they wait.

Give a window of 0 by 0 until layout, even if your toolkit says 1 by 1, since any real size uses up the waiting fit. `view_of` doesn't wait as `fit` does, so ask for an area's view only once the window and the content have their sizes.

Pass on a minimized window as an empty one. If nothing else happens meanwhile, the view comes back exactly as if the window had gone straight to its new size.

Pass on each finger's move once a frame, and a frame's lifts before its moves. If one finger's move comes before the other's lift, it looks like a pinch and a twist, which the lift then keeps.

Each flight starts from rest, so calling `fly_to` on every frame all but stops it. Follow a moving target with `set_view`.

A call that moves or changes the viewport fails with `Invalid`, and changes nothing, if it's given a NaN, a negative size or length of time, a number beyond 1e24 or a scale below 1e-24. Those bounds keep the arithmetic from overflowing.

## Twists
If your limits allow rotation, two or more fingers twist the view. A slight twist is ignored, so that a wobbly pinch doesn't leave the map crooked. Under 5 degrees either way, the view doesn't turn at all. It then catches up evenly, and from 30 degrees on it turns by the whole twist. The pinch zooms and pans by just as much, however much is ignored.

A slow twist adds up, and twisting back to under 5 degrees gives exactly the rotation that you began with. That holds through any wheel, call or new surroundings that leave the rotation and its limits as they were. The twist starts afresh if either changes, or if a finger joins or leaves. This is only for fingers. Calls, fits and flights take any angle, however small.

With three or more fingers, **the two that have been down longest set the twist,** and all of them pan and zoom. One that's within two pixels of the first is passed over. The limit of this rule is that those two turn the view just as they would alone. So it does turn if one of them slides past the other while the rest stay still, it's jittery if they're close together, and it doesn't turn if only the later ones circle.

## Flicks
A pointer event's `time` is optional. It's a Duration from any starting point on your own clock, and none is refused. **If the system cancels a pointer, lift it without a time,** as `pointer_up(id)`, so that it doesn't glide.

When the last finger lifts, the picture glides on at the speed that it had over the last 100 ms, or since the finger went down if that's shorter, up to 4,000 pixels a second. Movement that a limit blocked doesn't count. There's no glide if:
- the picture moved less than 10 pixels in that span, or the span has no length;
- another finger was down during the span;
- one of the finger's events, or another's lift while it was down, had no time;
- a wheel, a call or new surroundings changed the view while the finger was down;
- it was lifted by `release_pointers()`.

A glide slows evenly, slides along an edge that it meets at a slant, and ends as soon as it reaches its resting place. Whatever ends a flight ends a glide where it is. After a new window, content or limits, it carries on with the same speed and direction on the screen.

## What's proved
For every number that's accepted:
- After any call, the scale is within your limits, and so is a locked or ranged rotation.
- Adding or lifting a finger leaves the view exactly as it was. After that, or after a new window, content or limits, the fingers take a new grip on what's under them. Lifting a pointer that isn't down changes nothing.
- A twist of under 5 degrees leaves the rotation exactly as it was when the twist began. No twist turns the view farther than itself, or the other way. The proof of that leaves out a twist that carries a free rotation past half a turn.
- A wheel, a call or new surroundings leave the fingers' twist exactly as it was, unless they change the rotation or its limits. Then it starts afresh, as it does when a finger joins or leaves.
- From a preset level, a step in and a step out return to exactly that level, in either order, if there was a level or a limit to step to.
- If a preset lies beyond a limit, there's always a next level that way until the scale is at that limit, give or take 1.1 billionths.
- No flight or glide is under way while a finger is down, so a touch catches one without moving the view.
- A flight whose time is up lands on exactly the view that `set_view` would then give, however the window, the content and the limits changed on the way. That's the view that `resting_view()` gives.
- When a glide that's left alone ends, it's exactly where `resting_view()` said, however its time was cut into frames. That it does end is only tested. A lift without a time never starts one.
- A new viewport or a fit gives exactly the same view just before the window gets its size as just after. A viewport that's made in a window with a size, but with content of 0 by 0, gets exactly the first view of the content that's then set.
- A window that's minimized and then restored gives exactly the view that it would have by going straight to its new size. At its old size, that's the view that it had. A detour by more than one empty size is only tested.
- The visible corners are exactly what `to_world` gives for the window's corners.
- A call that fails changes nothing. Nor does a wheel of 0 notches, a pan of no pixels, a zoom by 1 or a turn by 0: the view, any flight, the fingers' grip and any waiting fit stay as they were. A bad position is still refused.

Rounding grows with the numbers, so the rest is proved for those of a real viewer, at any rotation. That means coordinates, centers and content sizes up to 1e8, scales from 1e-4 to 1e3, and windows and screen positions up to 10,000 pixels.
- After any call, and on every frame of a flight or a glide, the content is centered along each axis of the screen where it's smaller than the window, and reaches both edges along any other. That's to a tenth of a pixel. Tilted content is measured by its outermost corners, so background may still show.
- The content is never lost: it at least touches the window, within rounding. The proof shows that they meet along the screen's axes and along the content's, to a thousandth of a unit, and it's a standard fact that such rectangles touch. It doesn't say how much is in view.
- Unless the content's edges hold the view back, a point stays where it should to a hundredth of a pixel. That's the point under a wheel, a zoom, a turn or a step, the one that's panned, and the one that was at the middle of the fingers when they took their grip. It holds even if the scale or the rotation meets a limit, and in a tilted view that shows background.
- The edges don't hold back a view in which the content reaches a pixel past every side of the window, if the window is wholly on the content, or its middle is far enough in. That distance is half the window when upright, and falls to nothing as an edge tilts onto the window's diagonal.
- `to_screen` undoes `to_world`, `transform()` undoes `to_world`, and `to_screen` undoes `inverse()`, each to a hundredth of a pixel.

The rules above rely on two things that are only tested:
- **Measuring the twist.** Pass on each finger's move once a frame. If one finger's moves come in a batch, a fast swipe can count as a whole turn, and so turn the view.
- That fingers keep their grip and their twist as they move, which is what makes a slow twist add up.

The proofs are about calls that return. Four more things are checked on every call, and would panic if they failed: that a sine and a cosine make a unit vector, that a free rotation is within half a turn either way, that no scale or angle is NaN, and that no center passes 1e50 before it's bounded.

## What's only tested
By examples, generated scenes and long runs of mixed calls, at all rotations:
- How far a pinch, a twist or a wheel zooms and turns, and that both points of a two-finger pinch stay under their fingers, but for any twist that's ignored.
- A wheel holds its point along content that's centered the other way, and at scales beyond the proved range. A map of the whole Earth has those, whether it's in meters or on a unit square.
- Each kind of move holds its point into a tilted view that's at the very limit of the bounds, or centered along one axis, where rounding can take it outside the proof.
- With one move a frame for each finger, the view turns as the hand does, less what's ignored, however fast it swipes, and in whatever order those moves arrive.
- Of three or more fingers, only the first two twist. While fingers stay 50 pixels apart, no move of one pixel turns the view by more than 2 degrees.
- Fingers keep their grip past a limit, only pan while they're on one spot, don't twist when they're close, and carry on from a wheel or a call that moves the view.
- A tremor of one pixel, with fingers 200 apart and up to 300 past an edge or a corner, moves what's in an 800 by 600 window by 10 pixels at most, at any stage of a twist. In any window, a slight tilt moves the view by an amount that doesn't grow with the content. Both are for content whose shorter side, on the screen, is at least the window's diagonal. The ends of a thinner strip can swing farther.
- A view that's out of bounds goes to the nearest one that's allowed, and all of the content can be reached.
- A fitted area is all visible, as large as it can be, and at the present rotation.
- A fit that's waiting for a size outlasts new content, new limits and refused calls, is canceled by a touch, a flight or a move, and is redone only once. It gives the same view in whatever order the window and the content come, and outlasts fingers and the wheel while the content is 0 by 0.
- A step goes to the next level, or exactly to the limit if that comes first. A scale within a billionth of a level or a limit counts as being at it.
- A flight follows van Wijk and Nuij's path where no limit is in the way. It has no jumps between frames, even with limits in the way or after the surroundings change. That means that no frame moves much more than the rest. A long flight that can't zoom out is fast on every frame, and new surroundings that don't allow the present view move it at once.
- A flight's time does run out. It lands on time through slight changes of the surroundings, even on every frame, and while the window is minimized.
- Which lifts start a glide, and its speed and direction. Those are compared with a model that keeps each finger's whole history.
- Each frame of a glide is what one pan from its start would give, and is no faster than the flick. It ends as soon as it's at its resting place, and keeps its speed, direction and rate through new surroundings.
- `visible_bounds()` is the rectangle around the visible corners.
- No accepted number leads to a panic, a NaN or an infinity.
