# Reviews

## 2027-01-08, of 6fef46b, after head starts

I found three small bugs, all in the layout, and no lost work, wrong score or panic. FERN stands for
`864d15d2e-8244ae994-8a4fee9f6-green`. Touch screens were Chromium's emulation, not real devices.

### Bugs, worst first

1. **On a phone, the meter's stars lie on Settle, and a tap on them does nothing.**
   - Input: open `?plant=fern` on a 390 by 800 touch screen. The button is 54 by 36 pixels, with its
     corner at (324, 190). Tap inside it at (362, 218), (362, 222) or (343, 220).
   - Right: Settle runs, as it does for a tap at (351, 208), since these taps are on the button too.
   - Seen: nothing happens, even with a touch 20 pixels wide. The three stars are drawn over the
     button's bottom edge, and take about an eighth of it. A head start's page does the same.
2. **On a phone, a long name pushes the nudge buttons and Mirror off the screen.**
   - Input: open `?given=2&name=Grandma's purple sprouting broccoli&challenge=FERN` on a 390 by 800
     touch screen, with or without `given`. That name has 35 of the 40 characters allowed.
   - Right: README.md says that those buttons are in view with the board, the match and Settle.
   - Seen: they lie from 790 to 826 pixels down, so the friend has to scroll to see what they are.
     With `GRANDMA’S WONDERFUL MAMMOTH MOON MARROW` they start at 820. Five names of 25 to 28
     characters fitted.
3. **A 1280 by 800 window can scroll.**
   - Input: in a window of that size, open (a) `?given=2&challenge=FERN` or the first plant on a
     touch screen, (b) `?given=2&challenge=864d15d2e-82` with a mouse, or (c) a plain link to FERN
     whose name is 40 W's.
   - Right: README.md says that such a window doesn't scroll, and the ticket's case 7 says so of a
     head start.
   - Seen: it scrolls by (a) 28, (b) 29 and (c) 5 pixels.

### For the owner to decide

- **Should a swipe from a nudge button scroll?** On a phone, the board and those buttons fill the
  lower half of the screen, and "Add a copy" and Undo are below them. On `?given=2&challenge=FERN`, a
  swipe up from Enlarge didn't scroll, and took a given copy from size 38 to 40.
- **Should Settle leave given copies alone?** On that link, one press moved copy 2 from its exact
  (-15, 130, 38, -58) to (4, 123, 42, -56), and said "Settled from 46% to 51%." The ticket allows it,
  but a newcomer isn't told that the help has been spoiled. Undo and Start over bring it back.
- **Should the dialog say why a head start is missing?** One that would win is left out without a
  word. (0, 222, 25, 179), (0, 210, 50, -180) and a mirrored (-100, 200, 40, 133) offer only "1 copy",
  since two match by 96%. Of 236 head starts on random plants, many with identical copies, 73 were
  left out.
- **Are 30 steps enough for the greenhouse?** After 31 presses of "Surprise me" and a reload, the
  player's own plant was gone for good, as README.md allows.
- **Should a link that's cut to `?giv` or `?chall` say that it's damaged?** It opens the first plant
  with no warning, so a friend could take that for the challenge.

### What else I tried, and found right

I drove the built site in Chromium, in real time, by mouse, keys and touch.

- 368 links to 66 random plants, with every `given`, and with ties, mirrors and identical copies.
  The dialog and the links agreed, the given copies were exact and in order, and none won on arrival.
  The sender's copies scored 100% when shuffled, and Settle kept to its reach and told the truth.
- Odd values of `given`, and names with `&`, `#`, `%`, markup, emoji and 40 Chinese characters.
- 874 random steps in two tabs over a plain link and its head starts, against a model of Undo. Also
  a frozen tab, Back to a page that the browser had kept, and storage cleared from another tab.
- Dragging off the board, a second mouse button, keys in a dialog, hints followed to 100% on three
  challenges, and Settle with its download refused and then allowed.
- Eight extreme plants, such as eight copies of size 90. None took more than 2 seconds to open, or
  22 to settle.
- Outside the page, Settle with every slip at its very limit. It won all 60 tries on each plant.

## 2027-01-08, of 0ea8ed4, a second look

I looked where the review above didn't, and found five more bugs. One loses saved progress, though
Undo brings it back. I saw no wrong score or panic. The code hasn't changed, so the three bugs above
are still open. Touch, high contrast and the graphics reset were all staged in Chromium.

### Bugs, worst first

1. **Playing one plant can wipe out what Settle has just won on another, in another tab.**
   - Input: open the first plant in one tab, and the greenhouse in a second. In the first, drag
     copy 4 to (140, 250) and copy 5 to (140, 360), for 93%. Press Settle, switch to the greenhouse
     at once, and keep moving its Turn slider until Settle has finished. Then switch back.
   - Right: "Settled from 93% to 99%.", and a third star. README.md says that recording a puzzle's
     progress never changes another's copies or score.
   - Seen: Settle lands, and then the board goes back to 93% with no message. The best score is 93
     and the shelf has two stars, also after a reload. Undo brings back the 99%, but nothing says so.
   - It happened in 30 tries of 30. With the kale's slider it was 14 of 20, with a key held on the
     fern 3 of 42, and never with single key presses, a held nudge button or a drag on the board.
     A slower Settle needs no haste: on a challenge of eight copies, where I began sliding 1.5
     seconds after the press, a win of 98% went back to 79% in 10 tries of 10.
2. **On a phone, Undo moves from under the finger, and the next tap changes the plant.**
   - Input: open `?plant=fern` on a 390 by 800 touch screen, scroll to the bottom, and tap "Add a
     copy" twice. Then tap twice at the middle of Undo, (288, 696), half a second apart.
   - Right: both copies are taken back, and Redo can restore them.
   - Seen: after the first tap, Undo is 43 pixels higher. The second lands on the Turn slider, turns
     copy 3 from 0° to 96°, and empties Redo, so copy 4 is gone. Two taps on Start over instead land
     on Start over and then Remove, which leaves one copy. Undo moves between three and four copies
     at widths of 360 and 390, and between four and five at 412.
3. **On a phone, scrolling from a slider also changes the selected copy.**
   - Input: open `?given=2&challenge=FERN` on that screen, and scroll to the bottom. Put a finger on
     the Size slider at (139, 715), and swipe straight down by 70 pixels to scroll back.
   - Right: the page scrolls and the copies stay, as they do when a touch on the board is cancelled.
   - Seen: the page scrolls, and given copy 2 goes from size 38 to 81. The match falls from 46% to
     31%, and that's saved. From (297, 715), on Turn, the copy goes from -58° to 120°. Undo mends it.
4. **After the browser resets its graphics, the silhouette and the copies are solid squares.**
   - Input: open `?plant=fern` with accelerated canvases, restart Chromium's GPU process, and press
     an arrow key. A driver's reset does the like. I used the flags `--enable-gpu`,
     `--enable-gpu-rasterization`, `--ignore-gpu-blocklist`, `--use-angle=swiftshader` and
     `--enable-unsafe-swiftshader`, and the DevTools call `Browser.crashGpuProcess`.
   - Right: the browser restores every canvas, so the page paints them again. README.md says that
     the silhouette on the board is the plant that's scored.
   - Seen: the board, the garden and the shelf's pictures go blank. After the key, the garden is
     back, but the board is a dark square under an orange and a blue one. It stays so through more
     moves, until the window is resized. No progress is lost.
5. **On the Starfish radish, a hint's dashed ring leads to the wrong size and turn.**
   - Input: open `?plant=radish` and add a copy. For each copy, drag its foot to where the hint's
     solid ring is, and then its handle to the dashed one. For the left arm those are (-35, 255) and
     (-470, 440).
   - Right: size 58 and turn -68°, which the hint's words give, and 100% in the end. Pulling each
     handle to its ring gave exactly 100% on the six other plants that I tried.
   - Seen: the arms get size 56 and turn ±67°, for 84% and one star. Hint still says "Foot in the
     solid ring, handle in the dashed ring", though both are in the middle of their rings. So are
     those of a copy at (-35, 255, 90, -76), which matches by 46%. The hint's numbers are right.

### For the owner to decide

- **Should the page work in a high contrast theme?** With dark forced colors, the board is black and
  the silhouette is nearly invisible on it. The meter's bar is gone, and every plant on the shelf but
  the open one shows three yellow stars, even if it has never been played.
- **Should the letter keys work on a keyboard that isn't Latin?** With a Russian layout, the W key
  doesn't enlarge a copy, though Ctrl+Z still undoes.

### What else I tried, and found right

- Upgrades. I played the twelve plants and eight challenges in builds of 380ebcf, 80a8e83 and
  111a543, and restarted the browser on today's. Every copy, best score and count of cells was the
  same, and Undo was still offered after 111a543.
- The site in a subfolder whose name has a space. Settle loaded, and the challenge's link was right.
- Settle on 48 challenges whose feet lie on the lines of the grid, many at right angles, in case its
  worker and the page rounded differently. What it said always agreed with the shown match.
- 2,000 random actions that mixed drags with keys, hints, Settle, Back, Forward and resizing the
  window. None raised an error.
- Keys with Caps Lock, on a slider, and after the focused button was disabled. Enter and Space held.
- Eight more screens from 320 by 568 to 2560 by 1440, with a phone on its side. After a win by
  Settle, none scrolled sideways.
- Saving a picture of ten odd plants, from an empty one to eight very large copies. None took more
  than 3 seconds. Dragging the heaviest took half a second a frame, without a GPU.
