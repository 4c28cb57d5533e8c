# Notes

## Open questions
- If the design is replaced and the window then ends at Ctrl-C or a signal, the next run recovers
  the draft on top of the new design. That run has read the design, so `s` replaces it unasked, and
  only `u` shows it. Should a draft remember which design it began from, so that `s` can ask?

## Rules that must always hold
1. No panel, with its overlaps and hems, is wider than my cloth.
2. Every point of my sail and of its hems belongs to a panel.
3. Two neighbors list the same length for the seam that they share.
4. A batten pocket that crosses a seam is always marked, on the screen and in the list.
5. If I cut and lap the panels as listed, and turn the hems on their folds, I get the sail that I
   drew, with each hem at its full width, except where it narrows in a notch that's sharper than a
   right angle.
6. I never lose a drawing unless I choose to, whichever window or file it's in.
7. After `p`, no other slide at that swing gives me fewer panels.
8. A sail that I saved before opens with the same panels.
9. No panel, nor any piece of one, is under my least width without a warning.
10. If no panel is under my least width as it's first laid, I get the very panels and list that I'd
    get with a least width of 0, apart from the warnings for narrow pieces.

## Other rules
- A seam's line is the lower edge of the upper panel. The lower panel runs past it by the overlap.
- The first seam swings about the tack, and can slide away from it. The others follow on both sides.
- A sail that fits in one width has no seams to place, so `p` takes the slide nearest to 0 of all
  that leave it one panel.
- A tip of the sail that fits in an overlap gets no panel of its own. Any wider sliver is laid as
  one, and then held to the least width.
- The least width may be more than the cloth's width. Every panel then gets a warning.
- Each end is held to the least width once, so panel 1 gets no second look after the last is widened.
- Pieces of a panel that meet only at a point, on its very side, count as apart.
- The picture's line for the selected first seam moves in with that seam, and isn't drawn if the
  seam is dropped. The slide still says where it was first laid.
- A strip that a hollow edge parts is still one panel, whose length includes the gap. Its seam is
  listed in stretches, and the seam's length leaves the gap out.
- Marks are rounded to whole millimeters. Where a seam meets an edge at a shallow angle, that moves
  its end by several, and by the same amount on both panels.
- The cloth needed is the sum of the panels' lengths, with no nesting.
- A bowed edge is a parabola, which is deepest between 30% and 70% of the way along.
- A corner points inward if its two curves do where they meet, whatever their chords do.
- In a notch that's sharper than a right angle, the cut stops where the two cut lines meet, even if
  one edge has no hem. The rest of that edge is under its neighbor's hem, and has no marks. A hem
  ends where it reaches the sail on the notch's other side, so it's narrower there.
- Hems at an inward corner are refused if one buries the other's whole cut line, or reaches so far
  over it that it comes out past the cut line on the far side (rule 2). So is a hem that reaches
  over a thin part of the sail and out on its far side.
- A hollow is too tight if its radius is less than its hem, anywhere that its cut line is cut. That
  includes its very end, where the cut line would only double back in a barb.
- A corner whose two hems end at the same mark has no cut of its own in the list.
- A fold that's in an overlap is marked on both panels, even if it lies along one's very side.
- The screen has four lines for warnings of panels that are only for a hem or too narrow, and at
  least two of them for each kind. A narrow piece counts as a narrow panel, in the panels' order. A
  kind that doesn't fit ends with a count. The list has them all.
- A pocket runs straight in from the leech. Any part of its width that meets an edge stops there, so
  its ends follow the sail's curves and corners.
- Rounding can take a pocket past a panel's end. That part of it is marked at the panel's end, and
  so is that part of a crossing.
- A pocket crosses a seam if it so much as touches the overlap.
- An edit is refused, with the reason, if the edges would cross, the sail would be flat or inside
  out, or a pocket would be off the sail. A file with such a sail is refused and left alone.
- No coordinate, bow, batten or cloth width is over 100 m. Cloth is at least 50 mm wide, and the
  overlap is at most half of its width.
- Unsaved changes go to `draft.json` every second, and at Ctrl-C or a signal. The next run recovers
  them. Quitting with unsaved changes asks first. Undoing a recovery drops the draft, and Ctrl-Z
  doesn't write one.
- `panels.txt` is written only by a save. One that's cut short leaves the old design or the new,
  beside either that design's list or a line that says to save again.
- A sail that's opened without its own `panels.txt` beside it gets a warning, and shows as unsaved.
  The warning stays until the first key, below any other message. A list with no design beside it
  gets none.
- Once a save has got past its draft and its question, and then fails, the open sail counts as unsaved
  until one works, even if its edits are undone.
- Designs are compared by what they say, and not by their spacing. If the one that this window last
  read or wrote is put back, nothing has changed.
- A design that turns up in a folder that had none counts as a replacement, even under the starter.
- A yes to replacing a design is for that design alone. If it has changed again, she's asked again.
- A design that can't be read at all isn't saved over. The save fails.
- A file may be a link to another in the folder, but isn't followed once the folder has moved.
- A folder is made when it's first opened, and only one copy of the program can have it open.
