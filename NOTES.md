# Notes

## Rules that must always hold
1. No panel, with its overlaps and hems, is wider than my cloth.
2. Every point of my sail and of its hems belongs to a panel.
3. Two neighbors list the same length for the seam that they share.
4. A batten pocket that crosses a seam is always marked, on the screen and in the list.
5. If I cut and lap the panels as listed, and turn the hems on their folds, I get the sail that I
   drew, with each hem at its full width. The exception is a notch that's sharper than a right angle.
   There the cut stops where the two cut lines meet, and a hem narrows where it reaches the sail on
   the other side. That's so even if one edge has no hem, and what's under its neighbor's has no marks.
6. I never lose a drawing unless I choose to, whichever window or file it's in.
7. After `p`, no other slide at that swing gives me fewer panels.
8. A sail that I saved before opens with the same panels.
9. No panel, nor any piece of one, is under my least width without a warning.
10. If no panel is under my least width as it's first laid, I get the very panels and list that I'd
    get with a least width of 0, apart from the warnings for narrow pieces.

## Other rules

### The sail and its hems
- No coordinate, bow, batten or cloth width is over 100 m. Cloth is at least 50 mm wide, and the
  overlap is at most half of its width. A hem or the least width is from 0 to 1000 mm, and is 0 in a
  file that doesn't give it.
- A bowed edge is a parabola, which is deepest between 30% and 70% of the way along.
- A hem is measured square to its edge's curve, and ends square to it. A corner is cut straight from
  one hem's end to the other's, unless it points inward, where the cut follows the outside of both.
  It points inward if its two curves do where they meet, whatever their chords do.
- An edit is refused, with the reason, if the edges would cross, the sail would be flat or inside
  out, a pocket would be off the sail, or a hem couldn't be cut. A file with such a sail is refused
  and left alone.
- A hem can't be cut if it's wider than a hollow's radius anywhere that its cut line is cut, even at
  the very end. Nor can one that buries its neighbor's whole cut line at an inward corner, or reaches
  over its neighbor or a thin part of the sail and comes out on the far side.

### Seams and panels
- A seam's line is the lower edge of the upper panel. The lower panel runs past it by the overlap.
- The other seams follow on both sides of the first, even if that's off the sail. A tip that fits in
  an overlap gets no panel of its own, and any wider sliver is laid as one.
- Of the slides that give the panels for `p`, it takes the nearest to 0, and the positive one at a
  tie. A sail that fits in one width is one panel. One `u` undoes both the swing and the slide.
- The least width is applied once the panels are laid, to panel 1 and then to the last, once each.
  The other seams, the swing and the slide stay put. It has no say in the slide for `p`, so in a sail
  of two panels it can narrow that full width. It may be more than the cloth's width.
- The picture, the list and the crossings follow the seams as they end up, so the selected first seam
  isn't drawn if it's dropped. A panel that was only for a hem keeps that warning when it's widened,
  and a joined one has it only if both did.
- A panel that's in pieces is still one panel, whose length includes the gap. Its seam is listed in
  stretches, and the seam's length leaves the gap out. Pieces that meet only at a point count as apart.
- A piece is measured as a panel is, across the cloth and with its overlaps and hems. A panel that's
  wide enough gets one warning, for its narrowest piece. No seam moves for a piece, and none is left
  off, even if it's all in an overlap.
- The cloth needed is the sum of the panels' lengths, with no nesting.

### Pockets, marks and warnings
- A pocket runs straight in from the leech. Any part of its width that meets an edge stops there, so
  its ends follow the sail's curves and corners. It crosses a seam if it so much as touches the overlap.
- Marks are rounded to whole millimeters. Where a seam meets an edge at a shallow angle, that moves
  its end by several, and by the same amount on both panels. Any of a pocket or a crossing that
  rounds past a panel's end is marked at that end.
- A corner whose two hems end at the same mark has no cut of its own in the list.
- A fold that's in an overlap is marked on both panels, even if it lies along one's very side.
- The screen has four lines for warnings of panels that are only for a hem or too narrow, and at
  least two of them for each kind. A narrow piece counts as a narrow panel, in the panels' order. A
  kind that doesn't fit ends with a count. The list has them all.

### Files
- A folder is made when it's first opened, and never again by that window. Only one copy of the
  program can have it open. A file may be a link to another in the folder, but isn't followed once the
  folder has moved.
- The draft is also written at Ctrl-C or a signal, but not at Ctrl-Z. Undoing a recovery drops it.
- `panels.txt` is written only by a save. One that fails or is cut short leaves the old design or the
  new, beside either that design's list or a line that says to save again. If it got past its draft
  and its question, the open sail counts as unsaved until a save works, even if its edits are undone.
- A saved design that's opened without the very list that it would be saved with shows as unsaved,
  and has a warning until the first key, below any other message. Like an untouched starter, it gets
  no draft and no question at `q`.
- A design counts as replaced if it differs, other than in spacing, from the one that this window
  last read or wrote, or if it turns up in a folder that had none. A yes to replacing it is for that
  design alone, so she's asked again if it has changed again. If it can't be read, the save fails.
