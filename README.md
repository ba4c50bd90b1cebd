# Cauliflower Made of Cauliflowers

A floret looks like a small cauliflower, and that's enough to rebuild one. Cover a silhouette with
shrunken copies of itself, and the garden beside it repeats your placements inside themselves until
they grow into a plant. There are twelve plants to match, a greenhouse for inventing more, and a
link that turns any arrangement into a challenge for a friend.

Drag a copy to move it, and pull its white handle to turn and resize it. The buttons under the board
add, nudge, mirror and remove copies, Settle finishes a near miss, and "How to play" lists the keys.
Progress is kept in the browser.

    stet run --watch    # serves the page
    stet test           # runs the tests, which need Chromium and take a few minutes
    stet prove          # proves the claims
    stet release        # writes a static site to site/dist

It's written in Stet, whose pages are experimental. It has been tried only in Chromium.

## The rules

- There are at most 8 copies, and each is from 10% to 90% of the whole.
- The plant grows from the placements alone. A stalk joins the root to each copy's foot, and the
  thickness of stalks and buds comes from the placements too. The puzzle supplies only the colors.
- The plant and its target are compared on a fixed grid of 50 by 50 cells. The match is
  `matched / (matched + missed + spilled)`, rounded down. Growth that's off the board counts in the
  nearest cell. The score doesn't depend on the screen, or on how far the growth is wound back.
- The silhouette on the board is the plant that's scored, and the garden's finer plant stays within
  a cell of its own scored one. That's once the player pauses. Until then, and in a replay, the page
  shows a quicker sketch, which is smaller if several copies are large. It matches the scored plant
  by 90% for the fern, and by 80% for eight of the largest copies. None of this holds after a
  graphics reset (see Known limits).
- Any arrangement that reaches 80% wins, in whatever order it was placed. 90% and 95% earn a second
  and a third star. Hints cost nothing, and every plant is open from the start.
- The nudge buttons change the selected copy by one unit, one degree or 1%, so taps alone reach any
  placement. They act and undo as the keys do, and repeat while they're held. On a 390 by 800 screen
  they're in view with the board, the match, Settle and Mirror, unless a challenge's name is long.
  Regrow and the growth slider are clear of the garden's picture.
- A 1280 by 800 window doesn't scroll, with any name, message or number of copies. On a touch screen
  its board is a little smaller. In a wide window, a name that's too long for its line ends in "…".
- A swipe up or down that starts on a slider or a nudge button scrolls, and changes nothing. So a
  finger acts there only once it lifts, or has gone 16 pixels mostly sideways. On a nudge button it
  also acts after resting for 0.4 seconds. That's a hold, which can't become a scroll.
- Undo, Redo and Start over keep their places on the screen, from no copies to eight. Where there
  isn't room for eight copies' buttons beside them, those have a row of their own.
- Settle, or F, shifts the copies a little so that the plant matches better. One press changes each
  by at most 20 units across, 20 up or down, 4 in size and 6° in turn. It never adds, removes,
  mirrors or renumbers a copy, and the selection stays. It isn't in the greenhouse, and it's
  disabled with no copies, at 100% and during a drag.
- Settle goes only by the target's cells and the player's copies, so it may move a copy that was
  exactly right, even a given one. It needn't find the best fit, and another press may find more.
  The same copies on the same target always settle to the same placements, in any order and on a
  device of any speed.
- With every foot within 10 units, every size within 2 and every turn within 3°, one press wins each
  of the twelve plants at least 19 times in 20, within five seconds on a laptop. None of them is won
  by one press on its opening, though a challenge that's close to its opening may be.
- If the shown match rises, the board changes once, as one step to undo, and the page says "Settled
  from 55% to 91%." Otherwise nothing changes, and it says "Nothing nearby fits better." Either
  message goes when the copies next change, or when Settle is pressed again. If the search can't be
  downloaded, it says "Settle couldn't load. Try again."
- While Settle works, its button reads "Stop". Stop, F, Escape, starting a drag, any change to the
  copies in any tab, Start over, and leaving the puzzle or the page all end it, and it never lands
  later. Selecting a copy or asking for a hint doesn't end it. The page answers meanwhile, even with
  eight of the largest copies, which take about half a minute.
- A hint gives one step: a copy to add, or one to move or remove, by its number. Each copy stands
  for at most one of the answer's, and one that's exactly in a place of its own is left alone. Of
  identical spares, the highest number goes. Adding and removing come before moving. At 100% it says
  "This is a perfect match." Doing exactly as each hint says, from any board, ends there. Asking for
  a hint that names a copy selects that copy.
- A hint to add or move a copy draws it in pink stripes, with a solid ring for its foot and a dashed
  one for its handle, and stays until the copy is exactly there. Any other change puts a hint away,
  unless it's still the one that would be given, and removing a copy always does. It says "Mirror
  off" for a copy that's mirrored and shouldn't be.
- With the foot in the solid ring, pulling the handle to the middle of the dashed one gives the
  hint's size and turn, wherever the handle began. That middle is 8.5 units from the foot for each
  1% of size, in the direction of the turn. If it would be off the board, the hint has no dashed
  ring, and mentions none. That happens only in challenges, never on the twelve plants.
- A plain challenge opens with two copies on the board, or with none if those two would win it.
- The sender may give a head start, from one copy to one fewer than the plant has. It's "None"
  whenever the dialog opens, and the choice is left out if there's no other. The link carries the
  number as `given`, and the friend's board opens with that many of the sender's copies instead,
  each exactly in its place. The largest come first, and of equal sizes, the one with the sender's
  lower number. They're ordinary copies, and Start over brings them back. The page says "2 given",
  and the silhouette is the same.
- No challenge is won on arrival, so a head start that would match by 80% or more can't be given.
  The dialog leaves out just those numbers, so it may offer 1 and 3 but not 2. A link whose head
  start can't be given is the plain link, with no warning.
- Each head start keeps its own copies, best score and steps to undo, apart from the plain link's.
- Any arrangement can be sent. The sender is warned if any of the scored plant lies past an edge of
  the board, and if it covers fewer than 100 cells.
- No surprise, and none of the twelve plants, earns either warning.
- A challenge's link holds its arrangement. That's obscured, but it isn't secret.
- Every plant, every challenge and the greenhouse keeps its own last 30 steps to undo, through
  reloads and visits, so Undo brings back a plant that was replaced within them. Redo isn't kept.
- If storage runs short, steps give way before any copies or stars do: first other puzzles' steps,
  and then the oldest of this one's.
- Tabs on the same plant show the same copies and share those 30 steps, so Undo takes back a change
  from any of them. If two of them change it within a few milliseconds, the later one wins.
- Nothing that's done on one puzzle, in any tab and however quickly, changes another's copies or
  best score. Progress that earlier versions saved still opens.
- If a puzzle can't be saved at all, the page says so until that's dismissed or the puzzle is next
  saved, and keeps its copies and stars until a reload.

## Known limits

- On a phone, the meter's stars lie on the bottom edge of Settle, and a tap on them does nothing.
- On a phone, a challenge's long name can push the nudge buttons and Mirror below the first screen.
- After the browser resets its graphics, the pictures go blank, and then the silhouette and the
  copies are solid squares until the window is resized. No progress is lost.
- High contrast themes aren't supported, and can make the silhouette nearly invisible.
- The letter keys need a Latin keyboard layout.

## What's proved

The proofs cover the game's rules, in site/src/rules, and which names a save may write under. Three
things are only tested throughout:

- The rest of the page. That covers its buttons and keys, reading a link's address, giving the rules
  the right copies and target, showing and saving their answers, and keeping tabs in step.
- A plant's shape, and so which cells it covers.
- That nothing crashes, except where a line below says so.

Growing and scoring:

- Every copy is smaller than the whole.
- The same placements in any order grow the very same plant, and get the same score.
- Growing and scoring always finish. They never crash, if the browser allows calls 64 repeats deep.
  A plant never has more buds than the limit that it's grown with.
- Given the cells that two plants cover, the matched, missed and spilled counts and the percentage
  are exact. It's a win just when the match is at least 80%. The stars come at 80%, 90% and 95%.
- A winner has missed at most a fifth of the target, and spilled at most a quarter of its area.
  With the same matched cells, more misses or spills never raise a score.

Challenges:

- The code in a link reads back as the copies and colors that it was made from. That codes mean what
  they did in earlier versions, so that old links keep their plants and progress, is only tested.
- No code brings an empty puzzle, a ninth copy or a size outside 10% to 90%, and reading one never
  crashes.
- Every challenge can be won: the sender's copies score 100%, in any order. That doesn't say that a
  person can find them.
- No challenge is won by the copies that it starts with, whatever its head start. That's checked
  each time a link opens, and a start that would win is passed over.
- A head start can be given just when it's from one copy to one fewer than the plant has, and
  wouldn't win. The dialog's list has just those numbers, and any other opens as the plain link.
- A head start has the number of copies that was asked for. Each is exactly one of the sender's, and
  none is given twice. They're the largest, from large to small. The order of equal sizes is only
  tested.
- The target and its colors are the same with any head start.
- A plain link and each of its head starts have different names to save progress under. That no
  other puzzle has one of those names is only tested.
- The warning that a plant is very small comes just when it covers fewer than 100 cells.

Hints:

- Doing exactly as each hint says, from any board, ends at 100% within eight steps. The match is
  called perfect just at 100%.
- A hint only marks a place in the answer that still needs a copy. It only moves or removes a copy
  that's out of place or spare, and of identical ones, the last. That it picks a nearby copy, and
  that its words and rings show the step, are only tested.
- A hint that stays after a change is still right. Either it's the one that would be given now, or
  it's for the same place, and only the copy that it names has changed. That a hint stays until its
  copy is there is only tested.

Settle:

- It always finishes. It never adds, removes, mirrors or renumbers a copy, and changes each by at
  most 20 units across, 20 up or down, 4 in size and 6° in turn.
- Either the shown match rises, or no copy changes. That's checked at each press, and a result
  that's no better is dropped. That Settle ever finds a better fit is only tested.
- In any order, the same copies go to the same places, though identical ones may swap.
- Its result lands only if it hasn't been stopped, and only on the copies that it was pressed on.
  It never works during a drag. That Stop, the keys, another tab and leaving each stop it is only
  tested.
- It keeps the selection, and if no copy moves, Undo and Redo too. That its change is one step to
  undo is only tested.

Editing and progress:

- A copy can be taken to any placement by moving, resizing, turning and mirroring it. That the keys
  and the nudge buttons are fine enough for that is only tested, and a drag may be too coarse.
- The selected copy always exists.
- Recording a puzzle's progress never lowers its best score, or changes another's copies or score.
- Saving a puzzle writes only under that puzzle's own names, though it may remove others' steps.
  Nothing else writes to storage but the greenhouse's choice of colors. That tabs which play
  different puzzles at once each end as they would alone is only tested.
- A puzzle that has no record of its own has the copies that an earlier version saved, and no best
  score is lower than that version's. Reading them from storage is only tested.

Growth can't depend on the target, because `grow` is never given it. Nor can Settle depend on the
answer or the clock, because `settle` is given only cells and copies.

## What's checked as it runs

Each time the garden or a saved picture would show a finer plant than the scored one, their cells
are compared. If they're more than a cell apart, the scored plant is shown.

Each surprise is checked for the two warnings, and another is made if it earns one. It's proved that
none gets past that check. That one is soon found is only tested.

## What's only tested

- The geometry: that a copy lands where its placement says, and which cells a plant covers. Those
  are held to answers worked by hand, and to a separate model that shares none of the game's
  geometry. The model checks the twelve plants and 17 other arrangements in full, and generated ones
  with up to 500 buds. It lets a cell go either way on a tie, or if a stalk only grazes it.
- The warning about the board. The model checks it for those 29 arrangements, and unit by unit as a
  plant crosses each edge. None of the twelve plants earns a warning.
- That growth past each edge and corner counts in the nearest cell.
- That what's painted is what's scored. The board is read back for those 29 arrangements and for
  generated ones, and the garden and a challenge's preview for four. That reads each cell along the
  outline, and one in seven of the rest. A cell at the edge needn't have paint, since it may stand
  for growth that's out of sight. A saved picture is read back for the fern, to within a cell.
- That each of the twelve plants stays clear of the board's top and sides, and isn't won at the
  start or with one of its copies left out.
- That each is still won after one fixed slip of every copy, by 3 units right, 2 down and 1 degree,
  and in 50 tries where each foot slips by up to 3 units each way and the turns are exact. The board
  is 1,000 units wide, and sizes are exact in both. Other small slips can lose, most of all on the
  fern, the fiddlehead and the kelp.
- How well Settle does: 20 unsteady hands on each plant, one fixed slip, and each opening. A larger
  run by hand won all of 8,400 tries, and the lowest match was 82%. Its time isn't tested. Timed by
  hand in Chromium, the fern took 0.4 seconds and the cauliflower, which is the slowest, took 0.8.
  The message that it couldn't load was also only tried by hand.
- That a code that's cut short is refused, and that the page then says its link is damaged. A link
  that's cut before the end of `?given`, `?name` or `?challenge` just opens the first plant.
- That a head start's list gets the focus at a tap. Picking from it by finger isn't tested, since
  the list is the browser's own. Nor is the time that the dialog takes to score each head start.
  Timed by hand, it opened in 0.1 seconds for five usual copies, and 0.8 for the eight largest.
- That "Surprise me" grows a plant that stays clear of the board's top and sides.
- That a dashed ring leads to its hint's size and turn. That's tried for generated hints and starts,
  and each of the twelve plants is played to 100% by its rings, with Mirror as the words say.
- That a swipe only scrolls, from each control that's in view at the foot of a phone's page. That
  Undo stays in place is tried on eight screens, and that the window doesn't scroll with every
  message at once. Touch screens are Chromium's emulation, and the fonts are the test machine's.
- That Undo retraces each puzzle's steps through reloads, visits and two tabs, which is held to a
  model, and that the steps give way when Chromium's storage is really full.
- All else that the page does and draws: dragging, touch, keys, saving and its layout.

## The code

In site/src, rules/ has the plain functions and their claims, paint/ draws on canvases, and views/
has the markup and its styles. game.stet holds the state, records.stet stores each puzzle's copies
and best score, and trails.stet its steps to undo. Settle's search is rules/settle.stet, which runs
as Wasm in a worker.

The page uses Stet's look, icons, dialog, tooltips, toasts, shortcuts and extra/undo. It leaves
these parts:

- extra/gestures pans and zooms a whole picture and can't turn one, but here a drag turns one copy.
- extra/zoomable would only enlarge the garden's pixels, and the garden is meant to line up with
  the board. The greenhouse saves a large picture for a closer look.
- widgets/tabs takes the arrow keys, which nudge a copy here, and each plant is a link anyway.
- widgets/menus and widgets/combobox aren't needed for Head start, whose few plain choices suit the
  browser's own select.
- storage.records loads and saves a moment late, and a puzzle's copies have to agree with its steps.
