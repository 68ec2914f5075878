# Notes

## Open questions about the spec
None.

## Rules that must always hold
1. The scale and the rotation never leave my limits, and I can't lose the content off the screen.
2. Unless a limit intervenes, the point under my finger, pinch or wheel stays under it, within rounding.
3. Adding or lifting a finger never moves the view.
4. Content smaller than the window is centered.
5. Stepping up and down the preset zoom levels returns to exactly the same level.
6. A flight ends exactly where I sent it, unless I touch it, and then it stops where it is.
7. The transform, its inverse and the visible region agree with each other.
8. A tremor of my fingers never makes the picture leap at its edge, however far I've zoomed in. That's wherever the content's shorter side, on the screen, is at least the window's diagonal.
9. A fit gives the same view whether I ask just before the window gets its size or just after.
10. A move by nothing changes nothing.
11. Left alone, a glide ends exactly where the viewport said that it would rest, however its time is cut into frames.
12. A glide is never faster than my flick, and every frame is within my limits.
13. A touch catches a glide without moving the view.
14. A pinch that twists by less than 5 degrees leaves the rotation exactly as it was.
15. The view never turns farther than my fingers have twisted, or the other way.
16. While my fingers stay at least 50 pixels apart and move a pixel at a time, no move turns the view by more than 2 degrees.
17. A change that leaves the rotation and its limits alone never costs two fingers any of their twist.
18. Minimizing and restoring the window leaves a resting view exactly as it was.

## Other rules
- Centering goes by each axis of the screen, so a wide, short picture is centered vertically and still pans sideways.
- A strip that's thinner than the window is centered only while its upright box on the screen is thinner too. Tilted farther, it can be dragged off the window's middle. A tilt swings its ends, and the owner accepts that. With fingers 200 pixels apart, a tremor of one pixel moves the end of a panorama that's 40,000 by 400 on the screen by up to about 120, once they've twisted by 5 degrees.
- The limit of 10 pixels on a tremor (rule 8) is only for a window of 800 by 600.
- A rotated view may show background, since the content's corners would otherwise be out of reach. The content's upright box on the screen has to cover the window or be centered in it, and the view is kept out of that box's empty corners.
- A view whose window lies wholly on the content is always allowed. The more the content is tilted from a quarter turn, the farther its edge can be pulled into the window. A tilted panorama's edge may pass the window's middle, which lets its ends be reached.
- Every point of the content can be brought into the window, at any scale and rotation.
- The window and the content may have no width or no height, as a minimized window or an empty diagram does. A flight that's under way keeps its course and its time while the window is empty.
- A minimized window comes back to the view that it had, even after taps, `stop()`, idle frames and calls that change nothing. After a move, a flight, a frame of a glide, new content or new limits, it carries on from the view that the empty window has.
- Near the content's edge, the bounds win over a fit's padding. A part of the content that's fitted is still all visible, if the smallest scale allows, though it may sit off the middle.
- A single point is fitted at the largest scale. If the window or the padding leaves no room, an area is fitted at the smallest.
- A viewport that's made in an empty window, or with content of 0 by 0, takes its first view again when both first have a size, from the content and limits that it has by then. A `fit` is made again too, with its area and padding, at the rotation that the view has by then. The latest one wins, and it's redone only once. Content that has only a width or only a height counts as having a size.
- If the window gets its size while the content is still 0 by 0, a waiting fit is shown then too, as rule 9 asks, and goes on waiting for the content.
- A touch, a flight or a call that moves the view cancels a waiting fit, even if a limit blocks the move. A finger that was already down cancels it by moving. New content, new limits, `stop()` and refused calls don't. Nor do fingers and the wheel while the content is 0 by 0, though they still zoom and turn the view.
- Fingers keep their grip past a limit, so the view waits there until they return to the points that they took hold of.
- Three or more fingers can't all keep their points. The point at their middle stays under it, the scale follows their overall spread, and the first two set the twist. The same goes for two when rotation is locked, or while any of their twist is ignored.
- From 5 to 30 degrees of twist, the view catches up evenly, by 1.2 degrees for each of the fingers'. A sudden start would let a tremor make the picture leap (rule 8).
- The fingers take a new grip when one joins or leaves, when a wheel or a call moves the view, and when the surroundings change. They pan and zoom from there.
- When a twist starts afresh, the view keeps the turn that it has made, any ignored twist is forgotten, and the next 5 degrees are ignored again. A turn that a limit blocks doesn't start it afresh, so twist that has gone past a limit still has to come back.
- Fingers that land within two pixels of each other only pan until they part, and fingers that come that close don't twist. They've parted if they're still apart when one of them moves again, so pass on each pointer's move once a frame.
- Whole turns of the fingers count, both toward a ranged rotation's limit and in the size of a twist, so one of 362 degrees isn't ignored. They can be miscounted if the fingers twist by a quarter turn or more in one move, or during a swipe so fast that one overtakes another on every frame.
- A pointer that goes down twice starts again from its new position, as the newest finger, and so does its flick, though its time still can't go back. Once it has lifted, its times are forgotten. Lifting one that isn't down does nothing.
- If a wheel or a call changes the view during a gesture, the fingers carry on from the new view.
- A step from between two levels goes to the next one in its direction. A scale within a billionth of a level or a limit counts as being at it.
- No flight starts while a finger is down: `fly_to` returns false and changes nothing.
- A wheel turn or a call that moves the view ends a flight, as a touch does, even if a limit blocks the move. Hovering doesn't. After a resize, new content or new limits, it carries on from where it is, to the allowed view that's nearest to the one it was sent to.
- Every frame of a flight is within the limits, so it zooms out no farther than the smallest scale. A free rotation turns the short way around.
- A flight takes longer if its destination moves far, and needn't land while that goes on. It keeps its time if it can do that at an average speed no higher than its own top speed, or than the usual pace. It never takes longer than a new flight would by default, unless it had that long left.
- A flight that can't zoom out pans fast and evenly, and takes only a little longer than if it could. If the smallest scale shows all of the content, a flight may pause at its top for about half a second.
- A flight that's started in an empty window may take longer by default.
- A flight that turns through upright near the content's edge is pushed aside by the bounds and comes back. It slows its turn for that, so that it doesn't jump.
- `set_view` and `fly_to` take an angle as it's given, so with `:between(-1.0, 1.0)` an angle of 6.0 becomes 1.0, and not the equivalent -0.28.
- A pointer's move to where it already is moves nothing, but it's still one of its events. Its time counts, and so does its having none.
- Another finger's lift at the very start of a full 100 ms span is outside it, as a move is. Whatever time that lift has, the finger was down for every event that was passed on before it.
- A wheel, a call or new surroundings only rule out a glide if they really change the view's center, scale or rotation. One that a limit blocks doesn't, and nor does a resize that keeps all three.
- For flicks and glides, a millionth of a pixel is rounding. A flick that's so near to 10 pixels counts, and a glide that's so near to its resting place has reached it.
- A glide's speed and direction are those that it would have with no edge in the way. So if new surroundings take away an edge that it's sliding along, it goes the flick's way again. If they leave it at its resting place, it ends, though if that's by minimizing, it only ends on its next frame.
- No glide starts while a fit is waiting for a size, since that fit came after the finger's last move, or there's no content to glide over. Until the size comes, the resting place is the present view.
