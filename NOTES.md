# Notes

## Open questions about the spec
None.

## Rules that must always hold
1. The scale and the rotation never leave my limits, and I can't lose the content off the screen.
2. Unless a limit intervenes, the point under my finger, pinch or wheel stays under it, within rounding.
3. Adding or lifting a finger never moves the view.
4. Content smaller than the window is centered.
5. Stepping up and down the preset zoom levels returns to exactly the same level.
6. A flight ends exactly where I sent it, unless I touch it, and then it stops where it is.
7. The transform, its inverse and the visible region agree with each other.
8. A tremor of my fingers never makes the picture leap at its edge, however far I've zoomed in. That's wherever the content's shorter side, on the screen, is at least the window's diagonal.
9. A fit gives the same view whether I ask just before the window gets its size or just after.
10. A move by nothing changes nothing.
11. Left alone, a glide ends exactly where the viewport said that it would rest, however its time is cut into frames.
12. A glide is never faster than my flick, and every frame is within my limits.
13. A touch catches a glide without moving the view.
14. A pinch that twists by less than 5 degrees leaves the rotation exactly as it was.
15. The view never turns farther than my fingers have twisted, or the other way.
16. While my fingers stay at least 50 pixels apart and move a pixel at a time, no move turns the view by more than 2 degrees.
17. A change that leaves the rotation and its limits alone never costs two fingers any of their twist.
18. Minimizing and restoring the window leaves a resting view exactly as it was.

## Other rules
### Bounds
- A window that's wholly on the content is always allowed, and a tilted one may show background, so that the corners can be reached. The more it's tilted from a quarter turn, the farther an edge can be pulled in, and one that lies along the window's diagonal can reach its middle. The view is still kept out of the empty corners of the content's upright box. A tilted strip can be dragged past the window's middle, once that box is no longer thinner than the window.
- With fingers 200 pixels apart and up to 300 past an edge, a tremor of one pixel moves the picture by 10 at most (rule 8). That figure is only for a window of 800 by 600. In any window, what a slight tilt moves doesn't grow with the content. The owner accepts that the ends of a thinner strip swing farther, by about 120 pixels for one of 40,000 by 400.
- `set_view` and `fly_to` take an angle as it's given, so `:between(-1.0, 1.0)` makes 6.0 into 1.0, and not -0.28.
- A scale within a billionth of a level or a limit counts as being at it. A step from between two levels goes to the next in its direction.

### Fits and empty windows
- A fit keeps the present rotation, and the bounds win over its padding, so an area near an edge may sit off the middle. A single point is fitted at the largest scale, and an area with no room at the smallest.
- A window with no width or no height is empty, but content with either has a size. The latest waiting fit is made again just once, when both have a size, with the content, limits and rotation that there are by then. A first view is as upright as the limits allow. If the window's size comes first, the fit is shown then too, and goes on waiting. No glide starts while it waits.
- A touch, a finger's move, a wheel, a flight or a call that moves the view cancels a waiting fit, even if a limit blocks the move. Nothing else does. While the content is 0 by 0, fingers and the wheel still zoom and turn the view, but don't cancel the fit.
- A minimized window's view outlasts taps, `stop()`, idle frames and calls that change nothing. After a move, a flight, a frame of a glide, new content or new limits, it carries on from the empty window's view.

### Fingers
- Fingers keep their grip past a limit, so the view waits there until they come back. They also take a new grip when a wheel or a call moves the view, and carry on from there.
- With three or more fingers, locked rotation or any ignored twist, only the point at the fingers' middle is held, and the scale follows their overall spread. Ignored twist costs no zoom or pan.
- Fingers that land within two pixels of each other only pan until they part, which is when they're still apart as one moves again. A pair that comes that close doesn't twist, and a finger that's so near to the oldest is passed over for the next.
- A twist that starts afresh keeps the turn so far, and ignores the next 5 degrees. A turn that a limit blocks doesn't start it afresh, so twist that has gone past a limit has to come back.
- Whole turns count, toward a ranged limit and in a twist's size, so 362 degrees isn't ignored. They can be miscounted if one move twists by a quarter turn or more, or if one finger overtakes another on every frame.
- A pointer that goes down twice starts again as the newest finger, with a new flick. Moving or lifting one that isn't down does nothing.

### Flights and glides
- While a finger is down, `fly_to` returns false and changes nothing. A wheel or a call that moves the view ends a flight or a glide, even if a limit blocks the move.
- Every frame of a flight is within the limits, and a free rotation turns the short way around. A flight that can't zoom out pans fast and evenly, and takes only a little longer. One may pause for about half a second where the smallest scale shows everything, and slows its turn where an edge pushes it aside.
- New surroundings move the view at once if they don't allow it, and a flight carries on from there. It keeps its time if it can at an average speed no higher than its own top speed or the usual one. Otherwise it takes longer, but no longer than a new flight would by default, and needn't land while its destination keeps moving far. It keeps its course and its time in an empty window, though one that's started there may take longer by default.
- When the last finger lifts, the picture glides at the speed that it had over the last 100 ms, or since the finger went down if that's shorter, up to 4,000 pixels a second. Movement that a limit blocked doesn't count. A full span leaves out a move or another finger's lift at its very start.
- There's no glide if the span has no length, the picture moved less than 10 pixels in it, or another finger was down during it. Nor is there after `release_pointers()`, if one of the finger's events or another's lift had no time, or if anything else really changed the view while the finger was down.
- A pointer's time can't go back until it has lifted, and a move to where it already is counts as one of its events. Whatever time another finger's lift has, that finger was down for every event that was passed on before it.
- A glide slides along an edge that it meets at a slant, and ends as soon as it's at its resting place. A millionth of a pixel is rounding, both there and for the 10 pixels.
- Through new surroundings, a glide keeps its first rate of slowing, and the speed and direction on the screen that it would have with no edge in the way. If they leave it at its resting place it ends, though after minimizing that's only on its next frame.
