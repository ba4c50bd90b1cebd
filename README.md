# Cauliflower Made of Cauliflowers

A floret looks like a small cauliflower, and that's enough to rebuild one. Cover a silhouette with
shrunken copies of itself, and the garden beside it repeats your placements inside themselves until
they grow into a plant. There are twelve plants to match, a greenhouse for inventing more, and a
link that turns any arrangement into a challenge for a friend.

Drag a copy to move it, and pull its white handle to turn and resize it. The buttons under the board
add, mirror and remove copies, and "How to play" lists the keys. Progress is kept in the browser.

    stet run --watch    # serves the page
    stet test           # runs the tests, which need Chromium
    stet prove          # proves the claims
    stet release        # writes a static site to site/dist

It's written in Stet, whose pages are experimental. It has been tried only in Chromium.

## The rules

- There are at most 8 copies, and each is from 10% to 90% of the whole.
- The plant grows from the placements alone. A stalk joins the root to each copy's foot, and the
  thickness of stalks and buds comes from the placements too. The puzzle supplies only the colors.
- The plant and its target are compared on a fixed grid of 50 by 50 cells. The match is
  `matched / (matched + missed + spilled)`, rounded down. Growth that's off the board counts in the
  nearest cell. The score doesn't depend on the screen, or on how far the growth is wound back.
- Any arrangement that reaches 80% wins, in whatever order it was placed. 90% and 95% earn a second
  and a third star. Hints cost nothing, and every plant is open from the start.
- A challenge's link holds its arrangement. That's obscured, but it isn't secret.

## What's proved

- Every copy's scale is less than the whole's, and no link brings an empty puzzle, a ninth copy or
  a copy that's as large as the whole.
- The same placements in any order grow the very same plant, and get the same score.
- Given the cells that two plants cover, the matched, missed and spilled counts and the percentage
  are exact, and it's a win just when the match is at least 80%.
- A winner has missed at most a fifth of the target, and spilled at most a quarter of its area.
  With the same matched cells, more misses or spills never raise a score.
- The arrangement that a target was grown from matches it with no missed or spilled cell.
- A placement comes back exactly from the number that stands for it in a link.
- Noting progress never lowers a best score, or changes another puzzle's entry.
- The selected copy always exists.

The proofs about growth take for granted that it finishes. Growth can't depend on the target,
because `grow` is never given it. That the page passes it the player's copies is only tested.

## What's only tested

- The geometry: that a copy lands where its placement says, that growth repeats it correctly and
  keeps to its allowance of buds, and which cells a plant covers.
- That each of the twelve plants fits the board, is won by a slightly unsteady hand, and isn't won
  at the start or with one of its copies left out.
- That a whole link reads back, and that a code that's cut short is refused.
- All that the page does and draws: dragging, touch, keys, undo, hints, saving and its layout.

## The code

In site/src, rules/ has the plain functions and their claims, paint/ draws on canvases, and views/
has the markup and its styles. game.stet holds the state.

The page uses Stet's look, icons, dialog, tooltips, shortcuts and extra/undo. It leaves these parts:

- extra/gestures pans and zooms a whole picture and can't turn one, but here a drag turns one copy.
- extra/zoomable would only enlarge the garden's pixels, and the garden is meant to line up with
  the board. The greenhouse saves a large picture for a closer look.
- widgets/tabs takes the arrow keys, which nudge a copy here, and each plant is a link anyway.
- widgets/toasts isn't used, since the two notices belong beside the things that they're about.
