# Cauliflower Made of Cauliflowers

This is a puzzle game about shapes that are made of themselves. A floret looks like a small
cauliflower, and that's enough to rebuild one. You cover a silhouette with shrunken copies of
itself, and the garden beside it repeats your placements inside themselves until they grow into a
plant. There are twelve plants to match and a greenhouse for inventing more, and any arrangement can
become a challenge for a friend.

## Play a first game

The game is a web page, written in Stet. Run this in the project's folder, and open the address that
it prints.

    stet run

You drag a copy to move it, and pull its white handle to turn and resize it. "How to play" lists the
keys, which this example uses so that your numbers come out the same.

1. On a first visit the Cauliflower opens, with a match of 69%. You need 80% to win.
2. Press **Hint**. It says "Move copy 5: size 47%, turn 35°", and marks the place in pink.
3. Press the left arrow key 10 times, and the up arrow key 35 times. Copy 5 is now in its place, and
   the match is 78%.
4. Press **Settle**, which finishes a near miss. The page says "Settled from 78% to 82%." and "It
   took root!", and you have your first star.
5. Press **Challenge a friend**, name your plant Fred, choose a head start of 2 copies, and press
   **Copy the link**. The link ends like this:

       ?given=2&name=Fred&challenge=5e0e9fa62-6374d9152-865f99968-ab577ccc2-a9437bede-cream

Whoever opens that link gets your plant's silhouette, with two of its five copies in place. For a
friend to reach it, the game has to be on the web: `stet release` writes a static site to site/dist,
which you can put on any host.

## What's proved, and what's only tested

`stet prove` proves the claims below. `stet test --scripts` runs the tests, which need Chromium and
Python 3, and take about ten minutes.

### Proved

- **Growing.** Every copy is smaller than the whole. The same placements in any order grow the very
  same plant, and get the same score. A plant never has more buds than its limit. Growing and
  scoring always finish, and never crash if the browser allows calls 64 repeats deep.
- **Scoring.** Given the cells that two plants cover, the counts, the match, the win and the stars
  are exact. A winner has missed at most a fifth of the target, and spilled at most a quarter of its
  area. With the same matched cells, more misses or spills never raise a score.
- **Challenges.** A link's code reads back as the copies and colors that it was made from. Reading
  one never crashes, and never brings an empty puzzle, a ninth copy or a size out of range. The
  sender's copies score 100% in any order, though that doesn't say that a person can find them. The
  warning that a plant is very small comes just when it covers fewer than 100 cells.
- **Head starts.** The dialog's list has just the numbers that can be given, and any other opens as
  the plain link. A head start has that many of the sender's largest copies, from large to small,
  and none twice. It never changes the target or its colors. A plain link and each of its head
  starts have different names to be saved under.
- **Hints.** Doing exactly as each hint says, from any board, ends at 100% within eight steps, and
  only 100% is called perfect. A hint only marks a place that still needs a copy. It only moves or
  removes a copy that's out of place or spare, and of identical ones, the last. A hint that stays
  after a change is still right.
- **Settle.** It always finishes, shifts no copy further than the rules below allow, and never adds,
  removes, mirrors or renumbers one. In any order the same copies go to the same places, though
  identical ones may swap. It never works during a drag, and lands only if it hasn't been stopped
  and the copies haven't changed. It keeps the selection, and if no copy moves, Undo and Redo too.
- **Editing.** Moving, resizing, turning and mirroring can take a copy to any placement. The
  selected copy always exists.
- **Saving.** Recording a puzzle's progress never lowers its best score, or changes another's copies
  or score. A save writes only under its own puzzle's names, though it may remove others' steps, and
  nothing else writes to storage but the greenhouse's choice of colors. A puzzle with no record has
  the copies that an earlier version saved, and no best score is lower than that version's.

Growth can't depend on the target, because `grow` is never given it. Nor can Settle depend on the
answer or the clock, because `settle` is given only cells and copies.

### Checked each time

These hold because the game tests its own answer. It passes over an opening that would win a
challenge, drops a result of Settle that doesn't raise the match, and replaces a surprise that earns
a warning. It's proved that nothing gets past those three checks. It also shows the scored plant in
place of a finer one that's more than a cell away from it.

### Only tested

- **The page** is only tested. That covers its controls and layout, reading a link or a save, giving
  the rules the right copies and target, showing and saving their answers, and keeping tabs in step.
  So is the absence of crashes, except where it's promised above. Touch screens are Chromium's
  emulation, and the fonts are the test machine's.
- **A plant's shape** decides which cells it covers, and whether it's off the board. That's held to
  answers worked by hand, and to a separate model that allows either answer on a tie or a graze.
  Tests also read the pictures back, to see that what's painted is what's scored.
- **Fairness** is tested on the twelve plants. They stay clear of the board's top and sides, as
  surprises do. None is won at the start or with a copy left out, and each is still won if its feet
  slip by up to 3 units. Other small slips can lose, most of all on the fern, fiddlehead and kelp.
- **Every other rule below** is only tested too. That includes that Settle finds a better fit and is
  one step to undo, that a hint's words and rings lead to its place, that the keys are fine enough
  for any placement, that old links keep their meaning, and that no two puzzles share a save.

No test covers how long anything takes, the message that Settle couldn't load, or picking a head
start from the browser's own list by finger.

## The rules

### What must always hold

- There are at most 8 copies, and each is from 10% to 90% of the whole.
- The plant grows from the placements alone, and the puzzle supplies only the colors. A stalk joins
  the root to each copy's foot, and the placements also set the thickness of stalks and buds.
- The plant and its target are compared on a fixed grid of 50 by 50 cells. The match is
  `matched / (matched + missed + spilled)`, rounded down. Growth that's off the board counts in the
  nearest cell. The score doesn't depend on the screen, or on how far the growth is wound back.
- Any arrangement that reaches 80% wins, in whatever order it was placed.
- No challenge is won on arrival, and the sender's copies always win it.
- Nothing that's done on one puzzle, in any tab and however quickly, changes another's copies or
  best score. Progress that earlier versions saved still opens.

### Plants and stars

- Every plant is open from the start. 90% and 95% earn a second and a third star.
- Once the player pauses, the silhouette on the board is the plant that's scored, and the garden's
  finer plant is within a cell of its own scored one. Until then, and in a replay, the page shows a
  quicker sketch, which is smaller if several copies are large. It matches the scored plant by 90%
  for the fern, and by 80% for eight of the largest copies.

### Controls

- The board is 1,000 units wide. The nudge buttons change the selected copy by one unit, one degree
  or 1%, so taps alone reach any placement. They act and undo as the keys do, and repeat while held.
- A swipe up or down that starts on a slider or a nudge button scrolls, and changes nothing. So a
  finger acts there only once it lifts, or has gone 16 pixels mostly sideways. On a nudge button it
  also acts after resting for 0.4 seconds. That's a hold, which can't become a scroll.

### Hints

- A hint costs nothing, and gives one step: a copy to add, or one to move or remove, by its number.
  Asking selects the copy that it names. Adding and removing come before moving. Each copy stands
  for at most one of the answer's, one that's exactly in a place of its own is left alone, and of
  identical spares the highest number goes.
- A hint says "Mirror off" for a copy that's mirrored and shouldn't be. Following the hints from any
  board ends at 100%, where it says "This is a perfect match."
- A hint to add or move a copy draws it in pink stripes, and stays until the copy is exactly there.
  Any other change puts a hint away, unless it's still the one that would be given, and removing a
  copy always does.
- A solid ring marks the foot, and a dashed one the handle. With the foot in the solid ring, pulling
  the handle from anywhere to the middle of the dashed one gives the hint's size and turn. That
  middle is 8.5 units from the foot for each 1% of size, in the direction of the turn. If it would
  be off the board, which happens only in challenges, there's no dashed ring and none is mentioned.

### Settle

- Settle, or F, shifts the copies so that the plant matches better. One press changes each by at
  most 20 units across, 20 up or down, 4 in size and 6° in turn. It never adds, removes, mirrors or
  renumbers a copy, and the selection stays. It isn't in the greenhouse, and it's disabled with no
  copies, at 100% and during a drag.
- It goes only by the target's cells and the player's copies, so it may move a copy that was exactly
  right, even a given one. It needn't find the best fit, and another press may find more. The same
  copies on the same target always settle alike, in any order and on a device of any speed.
- With every foot within 10 units, every size within 2 and every turn within 3°, one press wins each
  of the twelve plants at least 19 times in 20, within five seconds on a laptop. None of them is won
  by one press on its opening, though a challenge may be.
- If the shown match rises, the board changes once, as one step to undo, and the page says "Settled
  from 55% to 91%." Otherwise nothing changes, and it says "Nothing nearby fits better." Either
  message goes at the next change to the copies or press of Settle. If the search can't be
  downloaded, it says "Settle couldn't load. Try again."
- While it works, the page still answers and its button reads "Stop". That lasts about half a minute
  for eight of the largest copies. Stop, F, Escape, starting a drag, any change to the copies in any
  tab, Start over, and leaving the puzzle or the page all end it, and it never lands later.
  Selecting a copy or asking for a hint doesn't end it.

### Challenges

- Any arrangement can be sent. Its link holds the arrangement, which is obscured but isn't secret.
  The sender is warned if any of the scored plant lies past an edge of the board, and if it covers
  fewer than 100 cells. No surprise, and none of the twelve plants, earns either warning.
- A plain challenge opens with two copies on the board, or with none if those two would win it.
- The sender may give a head start, from one copy to one fewer than the plant has, unless it would
  win. So the dialog may offer 1 and 3 but not 2. The choice is "None" whenever the dialog opens,
  and is left out if there's no other.
- The link carries that number as `given`, and the page says "2 given". The board opens with that
  many of the sender's copies, each exactly in its place, over the same silhouette. The largest come
  first, and of equal sizes, the one with the sender's lower number. They're ordinary copies, and
  Start over brings them back.
- A link whose head start can't be given is the plain link, with no warning. A link that's cut short
  opens the first plant and says that it's damaged, but it says nothing if the cut comes before the
  end of `?given`, `?name` or `?challenge`.

### Saving and Undo

- Every plant, every challenge, each of its head starts and the greenhouse keeps its own copies,
  best score and last 30 steps to undo. They're kept in the browser through reloads and visits, so
  Undo brings back a plant that was replaced within those steps. Redo isn't kept.
- Tabs on the same puzzle show the same copies and share those steps, so Undo takes back a change
  from any of them. If two of them change it within a few milliseconds, the later one wins.
- If storage runs short, steps give way before any copies or stars do: first other puzzles' steps,
  and then the oldest of this one's. If a puzzle can't be saved at all, its copies and stars last
  until a reload, and the page says so until that's dismissed or the puzzle is next saved.

### Layout

- A 1280 by 800 window doesn't scroll, with any name, message or number of copies. On a touch screen
  its board is a little smaller. In a wide window, a name that's too long for its line ends in "…".
- A 390 by 800 screen shows the board, the match, Settle, the nudge buttons and Mirror at once.
- Undo, Redo and Start over keep their places on the screen, from no copies to eight. Where there
  isn't room for eight copies' buttons beside them, those have a row of their own.
- Regrow and the growth slider are clear of the garden's picture.

## Known limits

- Stet's pages are experimental, and the game has been tried only in Chromium.
- On a phone, the meter's stars lie on the bottom edge of Settle, and a tap on them does nothing.
- On a phone, a challenge's long name can push the nudge buttons and Mirror below the first screen.
- On a phone, the score is a line too short for a win's longer verdicts together with the message
  that Settle couldn't load.
- After the browser resets its graphics, the pictures go blank, and then the silhouette and the
  copies are solid squares until the window is resized. No progress is lost.
- High contrast themes aren't supported, and can make the silhouette nearly invisible.
- The letter keys need a Latin keyboard layout.

## The code

These paths are under site/src.

- **rules/** has the plain functions and their claims. Settle's search is settle.stet, which runs as
  Wasm in a worker. handle.stet places a handle and a hint's rings, and grip.stet says what a drag
  does.
- **game.stet** holds the open puzzle as one `Session`, from rules/session.stet, which decides what
  to save and what to make of another tab's save.
- **saving/** stores it. A change goes from `game.change` to `saves.save`, which has trails.stet
  store the steps to undo, and then records.stet the copies and best score.
- **views/** has the markup and its styles, and **paint/** draws on the canvases. views/press.stet
  decides what a press on a slider or a nudge button is, and when it acts.

A file's tests are beside it, and a subject that spans several files has tests under its own name,
such as hints.tests, saving/old_saves.tests and those in layout/. They share helpers.tests and
rules/samples.tests. The model in rules/model.tests shares none of the game's geometry, and has to
stay that way. At the project's top, test/ has a script for what a page test can't stage.

The page uses Stet's look, icons, dialog, tooltips, toasts, shortcuts and extra/undo. It leaves
these parts:

- extra/gestures pans and zooms a whole picture and can't turn one, but here a drag turns one copy.
- extra/zoomable would only enlarge the garden's pixels, and the garden is meant to line up with
  the board. The greenhouse saves a large picture for a closer look.
- widgets/tabs takes the arrow keys, which nudge a copy here, and each plant is a link anyway.
- widgets/menus and widgets/combobox aren't needed for Head start, whose few plain choices suit the
  browser's own select.
- storage.records loads and saves a moment late, and a puzzle's copies have to agree with its steps.
