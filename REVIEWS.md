# Reviews

## 2027-01-08, of 6fef46b, after head starts

I found three small bugs, all in the layout, and no lost work, wrong score or panic. FERN stands for
`864d15d2e-8244ae994-8a4fee9f6-green`. Touch screens were Chromium's emulation, not real devices.

### Bugs, worst first

1. **On a phone, the meter's stars lie on Settle, and a tap on them does nothing.**
   - Input: open `?plant=fern` on a 390 by 800 touch screen. The button is 54 by 36 pixels, with its
     corner at (324, 190). Tap inside it at (362, 218), (362, 222) or (343, 220).
   - Right: Settle runs, as it does for a tap at (351, 208), since these taps are on the button too.
   - Seen: nothing happens, even with a touch 20 pixels wide. The three stars are drawn over the
     button's bottom edge, and take about an eighth of it. A head start's page does the same.
2. **On a phone, a long name pushes the nudge buttons and Mirror off the screen.**
   - Input: open `?given=2&name=Grandma's purple sprouting broccoli&challenge=FERN` on a 390 by 800
     touch screen, with or without `given`. That name has 35 of the 40 characters allowed.
   - Right: README.md says that those buttons are in view with the board, the match and Settle.
   - Seen: they lie from 790 to 826 pixels down, so the friend has to scroll to see what they are.
     With `GRANDMA’S WONDERFUL MAMMOTH MOON MARROW` they start at 820. Five names of 25 to 28
     characters fitted.
3. **A 1280 by 800 window can scroll.**
   - Input: in a window of that size, open (a) `?given=2&challenge=FERN` or the first plant on a
     touch screen, (b) `?given=2&challenge=864d15d2e-82` with a mouse, or (c) a plain link to FERN
     whose name is 40 W's.
   - Right: README.md says that such a window doesn't scroll, and the ticket's case 7 says so of a
     head start.
   - Seen: it scrolls by (a) 28, (b) 29 and (c) 5 pixels.

### For the owner to decide

- **Should a swipe from a nudge button scroll?** On a phone, the board and those buttons fill the
  lower half of the screen, and "Add a copy" and Undo are below them. On `?given=2&challenge=FERN`, a
  swipe up from Enlarge didn't scroll, and took a given copy from size 38 to 40.
- **Should Settle leave given copies alone?** On that link, one press moved copy 2 from its exact
  (-15, 130, 38, -58) to (4, 123, 42, -56), and said "Settled from 46% to 51%." The ticket allows it,
  but a newcomer isn't told that the help has been spoiled. Undo and Start over bring it back.
- **Should the dialog say why a head start is missing?** One that would win is left out without a
  word. (0, 222, 25, 179), (0, 210, 50, -180) and a mirrored (-100, 200, 40, 133) offer only "1 copy",
  since two match by 96%. Of 236 head starts on random plants, many with identical copies, 73 were
  left out.
- **Are 30 steps enough for the greenhouse?** After 31 presses of "Surprise me" and a reload, the
  player's own plant was gone for good, as README.md allows.
- **Should a link that's cut to `?giv` or `?chall` say that it's damaged?** It opens the first plant
  with no warning, so a friend could take that for the challenge.

### What else I tried, and found right

I drove the built site in Chromium, in real time, by mouse, keys and touch.

- 368 links to 66 random plants, with every `given`, and with ties, mirrors and identical copies.
  The dialog and the links agreed, the given copies were exact and in order, and none won on arrival.
  The sender's copies scored 100% when shuffled, and Settle kept to its reach and told the truth.
- Odd values of `given`, and names with `&`, `#`, `%`, markup, emoji and 40 Chinese characters.
- 874 random steps in two tabs over a plain link and its head starts, against a model of Undo. Also
  a frozen tab, Back to a page that the browser had kept, and storage cleared from another tab.
- Dragging off the board, a second mouse button, keys in a dialog, hints followed to 100% on three
  challenges, and Settle with its download refused and then allowed.
- Eight extreme plants, such as eight copies of size 90. None took more than 2 seconds to open, or
  22 to settle.
- Outside the page, Settle with every slip at its very limit. It won all 60 tries on each plant.
