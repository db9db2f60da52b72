# Reviews

Bugs 1 to 3 of the first review are fixed, with its double click that defeats Take back and the second half of its bug 4. So are bugs 1 and 3 of the second. README.md has the rest among its limits.

## 2027-01-09, after Take back (a43df1b)

I read the code and its claims, and tried the page in test tabs and in a real Chromium, with a GPU drawn in software. I tried doing things twice, keys behind dialogs, two mouse buttons, fingers on a moving light, small screens, full storage, a failed read, a copy cut short and a killed browser. I also made 180 random moves in two tabs: all four tools, Ctrl+Z, reloads, hiding and lost GPUs. In the stored copies, no pane's count and no cured flake ever changed. Taking back 59,169 flakes after a drag of the sun was exact.

Each case begins on a first visit, with the artist sent away. Places are in radii of the fan, from its hub, with y downward. The breast is at (0, 0.15).

### Bugs, worst first

1. **The lamp goes on curing with no button held, if the mouse was let go in another tab.**
   - Input: in a real Chromium at 520 by 400, pick Lamp and hold the mouse down at pixel (260, 190), on the breast. Switch to another tab, as Ctrl+Tab does, and let go there. Come back, and move the mouse through (200, 120), (320, 120) and (260, 380), with no button down. Then tap the wall, so that the count catches up. I sent these by the DevTools protocol, as slow/real_browser.py does.
   - Right: 1,107 cured, as when the same moves follow a release on the page. Nobody is holding the lamp, and a cure can't be undone.
   - Seen: 12,294 cured. The lamp follows the bare pointer until the next click.

2. **A finger that rests on the lantern before dragging it uses the tool instead.**
   - Input: on a touch screen of 844 by 390, pick Lamp, and let the day pass. At 19:10, put a finger on the very middle of the lantern, at (1.73, 0.545). Wait 300 ms, and drag it to the breast.
   - Right: the clock goes to 00:00 and nothing is cured, as happens after a wait of 100 ms. SPEC.md says that moving the sun never disturbs the work, and README.md that a drag of the light cures nothing.
   - Seen: the light doesn't follow, and 2,431 flakes are cured. At 19:30, a finger 4 pixels right of the lantern's middle, dragged to (0, -0.7), cured 9,598 more. A finger on its very middle did take hold at 19:20, 04:35 and 04:40.

3. **After Fill, the lamp's ring shows one place and a click cures another.**
   - Input: at 1280 by 720, pick Fill and click the breast. Without moving the mouse, press L, and click again.
   - Right: the ring shows what the click will cure, as Fill's outline does when picking Fill has moved the glass.
   - Seen: the ring stands at (0, 0.15), and 1,116 flakes are cured around (0, 0.046). That's 35 pixels higher, and the ring's radius is 24, so most of them were outside it.

4. **A second mouse button neither calls off a fill nor lifts a tool.**
   - Input: in a real Chromium, pick Fill and hold the left button on the body. Click the right button, and let go of the left. Or pick Lamp, hold the left button on the breast, press the right, let go of the left, and move to a feather.
   - Right: nothing is filled, and the lamp cures only its first 1,107. README.md says that a second press calls off a fill and lifts a tool, and a drag with the right button alone uses no tool.
   - Seen: "7,161 filled". The lamp cures 6,319, with only the right button down.

5. **What the page said of a peacock stays when another tab pours a new one.**
   - Input: open two tabs. Fill the breast in the first, and pour a new peacock in the second. Then comb the breast upward in the first, and pour again in the second.
   - Right: the count and the hour go "with the peacock", as README.md says.
   - Seen: the first tab has the new peacock, with no red flake, and still says "7,161 filled, 0 cured left". The second time it still says "Combed for 12:00".

### For the owner to decide

I saw each of these. README.md allows the first five, and an owner might fairly accept the rest.

- **A double click defeats Take back.** With All alike on, double-click the top vane in red, and take it back. The page says "59,169 put back", all 59,169 are still red, and the button is disabled. The second click counts as a fill, so the colors from before the slip are gone. That's the slip that the ticket is about.
- **The artist's work can beat the person's.** With storage full, fill the breast, and open a second tab, where the artist begins unasked. Make room, wait 14 seconds, and go back. Her peacock is kept, and the first tab says that its own never will be.
- **Nobody is asked before leaving while the artist works, even if their own work isn't kept.** With storage full, fill the breast, call the artist and reload. There's no prompt, and the fill is lost. "Not kept" is the only warning.
- **One failed read at opening hides the kept peacock for the whole visit.** The page pours a new one, and then says "Another tab has kept a different peacock", though there's no other tab. Nothing done in that visit can be kept. A reload brings the old one back, but nothing says so. A copy that's one byte short is set aside, and nothing offers it back.
- **With no room for text, a crash loses a lamp stroke without warning.** With localStorage full, I held the lamp for five seconds and killed the browser. "Not kept" never showed, and nothing came back cured.
- **The artist comes back after a lost GPU, if nothing has been kept yet.** Send her away, comb the breast, and lose the GPU before it settles. The combing is gone, and she starts again unasked, on the routine that cures three eyes.
- **A double click in New's dialog reaches the glass.** With Lamp picked, at 1280 by 720, a double click on Ripple pours a peacock and cures 887 of its flakes.
- **Fill leaves no glass in a very low window.** The canvas is 34 pixels high at 480 by 270. At 320 by 256, which is a 1280 by 1024 window at 400% zoom, it has no height, and the bar is taller than the window.

## 2027-01-09, a second look (0704ab5)

The code is the same, so the bugs above still stand. I looked where that review didn't: at how the glaze moves, the named hour, the zoomed view and slow frames. I used test tabs, the world's own code on the CPU, and a real Chromium with a GPU drawn in software. The cases begin as above.

These held in the real Chromium: a crash of its GPU process, Back to a cached page, a frozen tab, two windows side by side, storage that's blocked, choosing a color with no room to save it, letting go behind the help, and extra clicks on a disabled zoom button. Ctrl+Z worked from six of the controls, in capitals and in Cyrillic. GPU memory didn't grow over 24 rounds of filling, taking back and combing. Nothing was tried on a real GPU or touch screen, or in another browser.

### Bugs, worst first

1. **Combing the same place again leaves bare glass and heaps of flakes.**
   - Input: set the comb to its largest size, 2.5. Stroke from (0, -0.05) down to (0, 0.35) ten times, taking half a second for each. Set the clock to midnight, and zoom in on the wings.
   - Right: the flakes stay about as thick as they were poured. README.md says that "stirring leaves them evenly spread", and its test allows a quarter either way.
   - Seen: bare bands run across the plain feathers beside the bird and along the wings, and are still there after a reload. In the stored copy, a circle of radius 0.02 at (0.22, 0.02) went from 90 flakes to 10, and one at (-0.11, 0.11) from 70 to 195. With the usual size, twenty strokes took one at (0.11, 0.17) from 73 to 30. On the CPU, scrubbing to and fro across the top eye did the same. Fill can't mend it, since fresh flakes lie where the old ones did.

2. **When frames are slow, the lamp cuts across a curve, and cures what the hand went round.**
   - Input: in a real Chromium at 520 by 400, which draws six frames a second here, pick Lamp. Draw a circle of radius 0.25 round (0, -0.5) in one second. I sent 60 moves by the DevTools protocol, without waiting for their replies.
   - Right: nothing is cured within 0.1625 of the middle. README.md says that the lamp "follows the hand's path however late it is", and "cuts no corner by more than a quarter of its radius". That held for the same moves sent slowly, and at 60 frames a second with the drawing stubbed out.
   - Seen: 564 flakes are cured inside that limit. Drawn in half a second, it's 2,253, and they reach to 0.02 from the middle.

3. **Picking or leaving Fill while zoomed in moves the view to another place.**
   - Input: on a touch screen of 390 by 664, pinch to about 11 times, with the top pupil in the middle of the canvas. Tap Fill.
   - Right: the pupil is still there to be filled. README.md only says that the glass is "a little smaller", and zooming is how to hit an eye on a phone.
   - Seen: the whole eye is off the top of the canvas, and two pupils of the next row show instead. At 844 by 390, the leftmost pupil jumps 285 pixels to the right.
   - With the keys it cures the wrong place, as bug 3 above does with a mouse. At 1280 by 720, pick Fill, zoom right in, and hold the left arrow on the glass for 14 seconds. Press L, and then Space. The ring's middle is 200 pixels off the canvas, but 873 flakes are cured round a point on its edge.

4. **Part of a steady stroke's wake is up to 35 minutes from the named hour.**
   - Input: with the comb at size 2.5, stroke straight from (0.27, 0.545) to (-0.06, -0.027) in half a second, and let it settle. Take the flakes within 0.6 of the comb's radius of (0.1, 0.25), which is on that line. The tests take a circle of that size too, but only near a stroke's end.
   - Right: they're brightest between 09:40 and 10:20, since the page says "Combed for 10:00". TICKET.md and README.md allow 20 minutes where there are 100 flakes or more.
   - Seen: those 2,545 flakes are brightest at 10:35. At size 1.5, from (0.2, 0.425) to (0, 0.08), it's 1,149 flakes at 10:28. Each wake taken as a whole is within 13 minutes. It's rare away from the wings: of 240 strokes all over the glass, one missed the limit.

### For the owner to decide

- **"Touch the glass to take over" can cure for good.** Pick Lamp, call the artist, and tap the breast as the hint says. That cures 1,117 flakes.
- **The lamp cures glass that's out of sight.** At 1280 by 720, zoom right in, and drag the lamp from the foot of the canvas down over the bar. It follows the pointer there, and cured 154 more flakes than when it stopped at the edge.
- **The artist may not come when she's called.** Open a second window, and let her work there for four seconds. In the first, press Artist and "Let her". She stops in the second and doesn't start in the first, and nothing says why. Asking again works.
- **The page doesn't notice that its copy has gone.** Cure the breast, and clear the site's data with the tab open. "Not kept" doesn't show, and the peacock is only stored again at the next stroke.
