# Notes

## Open questions about the spec
- **What does "bounded" mean once the view is rotated?** Keeping the window wholly inside the content would put the content's corners out of reach. So the content's upright box on the screen is what has to cover the window, or be centered in it, and the view is also kept out of that box's empty corners. A rotated view can therefore show some background.
- **May the content's edge wobble under two fingers?** It does when rotation is allowed, because that box grows as soon as the content tilts. If two fingers 200 pixels apart pull past the edge of a 4000 by 3000 photo at scale 8, a tremor of one pixel moves it by 80. Letting the window's middle reach the edge when upright too would end that, but would show background there.
- **What happens when fingers go past a limit and come back?** They keep their grip, so the view waits at the limit until they return to the points that they took hold of. If it responded at once, a two-finger drag at the largest scale would creep outward, since the fingers' moves arrive one at a time.
- **May a flight start while a finger is down?** No. It would have to yield at once, so `fly_to` returns false and changes nothing.
- **What if a flight's destination moves far when it has almost landed?** It takes longer than it was told to, since keeping its time would be a jump. It keeps its time if it can do that at an average speed no higher than its own top speed, or than the usual pace. It never takes longer than a new flight would by default, unless it had that long left. So it doesn't land while its destination keeps moving far on every frame.
- **How long should a flight take if the smallest scale stops it from zooming out?** Only a little longer than if it could, so it pans fast and evenly. At the usual pace it could take hours.
- **Should a flight pause at its top?** If the smallest scale shows all of the content, a flight across it can rest there for up to about half a second. It could skip that part, and would then turn around abruptly.
- **Should a viewport that's made in an empty window fit its content once the window has a size?** It doesn't. It stays at the smallest scale until the caller calls `fit`, and a flight that starts in an empty window takes seconds longer by default.
- **Should a move by nothing end a flight?** It does, and it renews the fingers' grip. That includes a wheel of 0 notches, which a sideways scroll gives, and a `pan_by` of no pixels on every frame. They could be ignored, as a resize to the same size is.

## Rules that must always hold
1. The scale and the rotation never leave my limits, and I can't lose the content off the screen.
2. Unless a limit intervenes, the point under my finger, pinch or wheel stays under it, within rounding.
3. Adding or lifting a finger never moves the view.
4. Content smaller than the window is centered.
5. Stepping up and down the preset zoom levels returns to exactly the same level.
6. A flight ends exactly where I sent it, unless I touch it, and then it stops where it is.
7. The transform, its inverse and the visible region agree with each other.

## Other rules
- Centering goes by each axis of the screen, so a wide, short picture is centered vertically and still pans sideways.
- Every point of the content can be brought into the window, at any scale and rotation.
- The window and the content may have no width or no height, as a minimized window or an empty diagram does. A flight that's under way keeps its course and its time while the window is empty.
- Near the content's edge, the bounds win over a fit's padding. A part of the content that's fitted is still all visible, if the smallest scale allows.
- A single point is fitted at the largest scale. If the window or the padding leaves no room, an area is fitted at the smallest.
- Three or more fingers can't all keep their points. The point at their middle stays under it, and the scale and rotation follow their overall shape. The same goes for two when rotation is locked.
- Fingers that land within two pixels of each other only pan until they part, and fingers that come that close don't twist. They've parted if they're still apart when one of them moves again, so pass on each pointer's move once a frame.
- With a ranged rotation, whole turns of the fingers count. They can be miscounted if the fingers twist by a quarter turn or more in one move, or during a swipe so fast that one overtakes another on every frame.
- A pointer that goes down twice starts again from its new position. Lifting one that isn't down does nothing.
- If a wheel or a call changes the view during a gesture, the fingers carry on from the new view.
- A step from between two levels goes to the next one in its direction. A scale within a billionth of a level counts as being at it. With no level left inside the limits, a step does nothing.
- A wheel turn or a call that moves the view ends a flight, as a touch does. Hovering doesn't. After a resize, new content or new limits, it carries on from where it is, to the allowed view that's nearest to the one it was sent to.
- Every frame of a flight is within the limits, so it zooms out no farther than the smallest scale. A free rotation turns the short way around.
- A flight that turns through upright near the content's edge is pushed aside by the bounds and comes back. It slows its turn for that, so that it doesn't jump.
- `set_view` and `fly_to` take an angle as it's given, so with `:between(-1.0, 1.0)` an angle of 6.0 becomes 1.0, and not the equivalent -0.28.
