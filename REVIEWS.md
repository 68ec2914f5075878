# Reviews

## 2027-01-07, at 2c2265b
One small bug, and five cases for the owner to decide.

### What I tried
I ran README.md's example from a new project, and then a caller of my own on generated scenes, in four shapes of window and at all rotations. Apart from what's listed below, these found nothing wrong:
- 100,000 swipes by two to five fingers, with a known twist, at up to 250 pixels a frame and with each frame's moves shuffled.
- A search for the worst tremor at an edge, at any stage of a twist. In an 800 by 600 window it was 9.9 pixels, just within the 10 that's allowed.
- 500,000 areas fitted at and over the content's edges, and their corners brought into the window.
- 50,000 glides with resizes on the way, and 20,000 flights, checked for speed and jumps. Then 6,000 more of each on the whole Earth, in meters and on a unit square.
- Minimizing and restoring, and setting a view again. A flight that's resized on every frame takes 0.2 ms a frame.

### Bug: minimizing and restoring the window moves a tilted strip
**Input.** The content is 8000 by 100 at (0, 0), the window is 800 by 600, and rotation is free. Set the view to center (4000, 50), scale 1, rotation 0.2, and pan by (0, 250). The center is now (3950.33, -118.50). Resize to 0 by 0, and then back to 800 by 600.

**Right answer.** The center is still (3950.33, -118.50). That view was allowed, the surroundings are as they were, and nobody moved it. NOTES.md gives an empty window as the way to pass on a minimized one, and an upright strip or a tilted 4000 by 3000 photo does come back as it was.

**What it did.** The center is (3950.33, 0), so the picture comes back 118 pixels from where it was left. A panorama of 40,000 by 400, at scale 0.25 and rotation 0.1, panned from its center by (0, 200), moves by 149. The most that I saw was 273, in a 1920 by 1080 window. It can happen to content that's only four times as long as it's wide.

### For the owner to decide
Each of these follows from a rule or a gap in NOTES.md or README.md, and could still hurt a user. Unless one says otherwise, the content is 4000 by 3000, the window is 800 by 600, rotation is free, and the view starts at center (2000, 1500), scale 1.

1. **A program that makes a call on every frame stops fingers from twisting at all.** Two fingers twist by 90 degrees, one degree a frame. If each frame also calls `set_view(viewport.view)`, as a two-way binding would, or makes the content one unit wider, as a live diagram would, the rotation stays at 0. Without those calls it's 90. Each call gives a new grip, which ignores the next 5 degrees. Should a slow twist add up through them? NOTES.md only names calls that move the view, and this `set_view` moves nothing.
2. **A swipe can count as a whole turn if each finger's moves come in a batch,** as they would from a browser's coalesced events. Fingers go down at (300, 300) and (360, 300). The first moves to (335, 300), (370, 299) and (405, 299), and then the second to (395, 299), (430, 298) and (465, 297). The hand has twisted by 1.9 degrees counterclockwise, so the rotation should stay at 0. It's -0.033, and with rotation limited to the range from -0.5 to 0.5 it's **0.5**, the other way. This is the known miscount, and it breaks rules 14 and 15. Is it enough to ask for one move a frame? README.md didn't, and now does.
3. **A tremor at an edge moves the picture more in other windows.** With fingers 200 pixels apart that pull by up to 300, the worst that I found for one pixel was 16 pixels in a 390 by 844 window, 29 in 1920 by 1080, and 98 in 1600 by 200. The content was large enough for rule 8. Only 800 by 600 has a limit in pixels. Should the others?
4. **Content that arrives late is shown at the largest scale.** Make the viewport with content of 0 by 0, as before a photo has loaded, and then set the content. It shows the photo's top left corner at scale 64, until the caller fits it. Should the first view wait for content, as it does for a window?
5. **A flight to an area, asked for before layout, lands on a speck.** In a 0 by 0 window, fly to `view_of` the area (3000, 600, 400, 300), and then resize. It lands on the whole photo at scale 1/64, where `fit` gives that area at scale 2. Should README.md warn that `view_of` doesn't wait for a size?
