# Reviews

## 2027-01-07, at 2c2265b
One small bug, and five cases for the owner to decide.

### What I tried
I ran README.md's example from a new project, and then a caller of my own on generated scenes, in four shapes of window and at all rotations. Apart from what's listed below, these found nothing wrong:
- 100,000 swipes by two to five fingers, with a known twist, at up to 250 pixels a frame and with each frame's moves shuffled.
- A search for the worst tremor at an edge, at any stage of a twist. In an 800 by 600 window it was 9.9 pixels, just within the 10 that's allowed.
- 500,000 areas fitted at and over the content's edges, and their corners brought into the window.
- 50,000 glides with resizes on the way, and 20,000 flights, checked for speed and jumps. Then 6,000 more of each on the whole Earth, in meters and on a unit square.
- Minimizing and restoring, and setting a view again. A flight that's resized on every frame takes 0.2 ms a frame.

### Bug: minimizing and restoring the window moves a tilted strip
**Input.** The content is 8000 by 100 at (0, 0), the window is 800 by 600, and rotation is free. Set the view to center (4000, 50), scale 1, rotation 0.2, and pan by (0, 250). The center is now (3950.33, -118.50). Resize to 0 by 0, and then back to 800 by 600.

**Right answer.** The center is still (3950.33, -118.50). That view was allowed, the surroundings are as they were, and nobody moved it. NOTES.md gives an empty window as the way to pass on a minimized one, and an upright strip or a tilted 4000 by 3000 photo does come back as it was.

**What it did.** The center is (3950.33, 0), so the picture comes back 118 pixels from where it was left. A panorama of 40,000 by 400, at scale 0.25 and rotation 0.1, panned from its center by (0, 200), moves by 149. The most that I saw was 273, in a 1920 by 1080 window. It can happen to content that's only four times as long as it's wide.

### For the owner to decide
Each of these follows from a rule or a gap in NOTES.md or README.md, and could still hurt a user. Unless one says otherwise, the content is 4000 by 3000, the window is 800 by 600, rotation is free, and the view starts at center (2000, 1500), scale 1.

1. **A program that makes a call on every frame stops fingers from twisting at all.** Two fingers twist by 90 degrees, one degree a frame. If each frame also calls `set_view(viewport.view)`, as a two-way binding would, or makes the content one unit wider, as a live diagram would, the rotation stays at 0. Without those calls it's 90. Each call gives a new grip, which ignores the next 5 degrees. Should a slow twist add up through them? NOTES.md only names calls that move the view, and this `set_view` moves nothing.
2. **A swipe can count as a whole turn if each finger's moves come in a batch,** as they would from a browser's coalesced events. Fingers go down at (300, 300) and (360, 300). The first moves to (335, 300), (370, 299) and (405, 299), and then the second to (395, 299), (430, 298) and (465, 297). The hand has twisted by 1.9 degrees counterclockwise, so the rotation should stay at 0. It's -0.033, and with rotation limited to the range from -0.5 to 0.5 it's **0.5**, the other way. This is the known miscount, and it breaks rules 14 and 15. Is it enough to ask for one move a frame? README.md didn't, and now does.
3. **A tremor at an edge moves the picture more in other windows.** With fingers 200 pixels apart that pull by up to 300, the worst that I found for one pixel was 16 pixels in a 390 by 844 window, 29 in 1920 by 1080, and 98 in 1600 by 200. The content was large enough for rule 8. Only 800 by 600 has a limit in pixels. Should the others?
4. **Content that arrives late is shown at the largest scale.** Make the viewport with content of 0 by 0, as before a photo has loaded, and then set the content. It shows the photo's top left corner at scale 64, until the caller fits it. Should the first view wait for content, as it does for a window?
5. **A flight to an area, asked for before layout, lands on a speck.** In a 0 by 0 window, fly to `view_of` the area (3000, 600, 400, 300), and then resize. It lands on the whole photo at scale 1/64, where `fit` gives that area at scale 2. Should README.md warn that `view_of` doesn't wait for a size?

## 2027-01-07, second review, at 1b271c8
One small bug, and five more cases for the owner to decide. The code hasn't changed since the review above, so its findings are still open.

### What I tried
I used a caller of my own, and looked where that review didn't. Apart from what's listed below, these found nothing wrong:
- 200,000 pages turned by quarter turns and panned, most of them exactly as wide or as tall as the window. Each matched an upright page of that shape.
- 4,000 sessions of mixed calls, each played again mirrored, moved and in other units. The pictures matched to 0.002 pixels.
- 20,000 sessions full of ties, such as sizes of 0, fingers on one spot, equal times and flights to where the view already is. Every flight and glide that was left alone ended where it said. The first 300 gave exactly the same answers in JavaScript and WebAssembly.
- 24,000 flights that were minimized midway, or given a new window, content or limits on every frame. One landed a frame late, and the rest on time.
- Gaps in the proofs: 20,000 twists from near half a turn, 100,000 views checked for how much content shows, and a million zooms in on tilted content.

### Bug: a tilted panorama can be dragged past the window's middle
**Input.** The content is 40,000 by 400 at (0, 0), the window is 800 by 600, and rotation is free. Set the view to center (20000, 200), scale 0.25, rotation 0.1. A finger goes down at (400, 300) and moves to (400, 590).

**Right answer.** The panorama's top edge stops at the window's middle or sooner, so the center's y is at least 0. NOTES.md says that a tilted edge can be pulled "up to the window's middle", and that a strip that's thinner than the window "is centered as a whole". Upright, this one doesn't move at all.

**What it did.** The center is (19884.19, -638.26), so the top edge is 160 pixels past the middle, and the panorama lies along the bottom of the window. Four notches of the wheel on it, at (379, 509), then slide that point 49 pixels from under the pointer. The most that I saw was 750 pixels past the middle, in a 1920 by 1080 window. Content of 8000 by 2000 went 63 past, and a 4000 by 3000 photo never did.

The content stays in view, and the review above took such a view to be allowed. If the owner wants it, then it's those two lines of NOTES.md that are wrong.

### For the owner to decide
Unless one says otherwise, the content is 4000 by 3000, the window is 800 by 600, rotation is free, and the view starts at center (2000, 1500), scale 1.

1. **A third finger that passes between two others turns the picture upside down.** Two fingers rest at (400, 200) and (400, 400). A third goes down at (200, 300) and slides straight to the right. The rotation is 0 at (550, 300), and **180 degrees** at (551, 300). Along y = 310 it turns by 158 degrees in all, and by 60 of them in 20 pixels. That's the fingers' "overall shape", but nobody twisted. Should rule 15 cover it?
2. **A lift in the middle of a frame leaves the map crooked.** Fingers go down at (300, 300) and (380, 300), and swipe straight up at 30 pixels a frame for four frames. In the fifth, the first moves and the second lifts. If the lift is passed on first, the view has only panned. If the move is, it's left turned by **19 degrees**, at scale 1.068. Should README.md ask for a frame's lifts before its moves?
3. **Calling `fly_to` on every frame all but stops the flight,** as when a map follows a vehicle. Each call starts again from rest. A flight to center (3000, 1500) takes 1 s. Asked for again on every 16 ms frame, it has gone 28 of its 1,000 pixels by then, and takes 22 s to come within one. Should a new flight keep the old one's speed?
4. **A step in can't be undone from the smallest scale, unless that's a level.** Make the viewport with `min_scale: 0.2`, which just fits the photo. `zoom_in` gives 0.25, and `zoom_out` then does nothing, so buttons alone can't show the whole photo again. Should a step go to the limit when no level is left?
5. **A window that's 1 by 1 before layout leaves the photo a speck.** Some toolkits report that size in place of 0 by 0. Make the viewport in it and resize to 800 by 600, and the scale is 1/64, not 0.2. A waiting `fit` is used up in the same way. Should README.md say to pass 0 by 0 until layout?
