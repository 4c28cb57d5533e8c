# Sail Panel Loft

Draw a sail on the terminal and swing its seams across it. You get the cloth panels to cut, and a
warning wherever a batten pocket lands on a seam.

    stet build
    tmp/main mainsail

That opens the sail in the folder `mainsail`, or starts you on a dinghy's mainsail to reshape. It's
best on a UTF-8 terminal of 80 by 24 or more. Measurements are in millimeters.

| Keys | What they do |
|-|-|
| `f` `c` `e` `b` `w`, or Tab | Select the first seam, a corner, an edge, a batten or the cloth |
| Arrows | Swing, move, bow or resize what's selected. `1` `2` `3` set the size of a step |
| `[` `]` and `,` `.` | Tilt a batten, and size its pocket |
| `p` | Lay the seams parallel to the leech, or to the selected edge, with a full width there |
| `x` | Swing the seams square to that edge, and keep their slide |
| `a` `d` `t` | Add a batten, delete one, and add or remove a fourth corner |
| `u` `r` | Undo and redo |
| `l` `s` | Read the panel list, and save it with the sail |
| `?` `q` | Help, and quit |

`p` slides the first seam as well as swinging it. The outermost panel on that edge's side is a full
width of cloth, and ends at the sail's outermost point there, whether the edge is straight, round or
hollow. What's left over falls on the far side, and a sail that fits in one width is one panel. Of
the slides that give those panels, it takes the nearest to 0, and the positive one at a tie. One `u`
undoes it. Later edits leave the slide alone, so press `p` again after you change the sail or cloth.

Saving writes `design.json` and `panels.txt` in the folder. The list numbers the panels, and gives
each one's seams, and its marks as distances along and across the cloth. A pocket on a seam is an
`X` on the screen, and a `!` in the list.

## Limits

- Batten pockets are the only fittings. There are no reef points, windows or corner patches.
- The sail is lofted flat, and its seams are straight, with no broadseam.
- Panels end at the sail's drawn edge. Nothing is added for a hem.
- Where a hollow edge bites into one side of a pocket, the rest carries on, narrower than its
  batten. That errs on the side of a warning.
- A pocket that rounds into an overlap past a panel's end gets a warning too. One that reaches an
  overlap by about 2 mm or less may round to being clear of it, and get none.

## What's proved

The proofs begin once your sail's outline and its pockets' corners have been worked out and rounded
to whole millimeters. From there, these hold for every layout (src/plan.stet):

- No panel, with its overlaps, is wider than the cloth.
- Every point of that outline or inside it, in whole millimeters, is on the oblong of cloth that
  some panel is cut from.
- Each panel has a cut along all of its share of every edge, to within half a millimeter, and along
  nothing else. It's just long enough for those cuts.
- The seams are in step with the first seam, at the cloth's width less the overlap, and neighbors
  lap by exactly the overlap.
- Neighbors have the very same seam, and so the same length for it.
- Every batten has one pocket, which is the one worked out from that batten. A crossing is recorded
  at a seam unless all of the pocket's corners are clear of the overlap, on one side of it.
- Every batten that has a crossing gets a warning with its number. Showing it is only tested.

In the list, no mark for a cut or a pocket is for a point off its panel's oblong
(src/panel_list.stet).

Once the cloth is laid along an edge, no other slide at that swing gives fewer panels, and swinging
the seams square to an edge leaves the slide alone (src/design.stet). That the keys `p` and `x` do
those two things is only tested.

## What's only tested

Most of these tests compare random sails with a slow model, src/model.tests.

- Working out the outline and the pockets from your drawing, and where each seam starts and ends.
  Tests read the lists back, sew the panels together, and find the drawn sail to within 1.5 mm, with
  no point of it left out. To within 2.3 mm, each pocket covers its batten, is no larger, and stays
  on the sail. So a pocket that only just reaches an overlap may round to being clear of it.
- That `p` starts its full width on the edge's own side, and takes the slide nearest to 0. That
  other edits, and opening a saved sail, leave the slide alone.
- The list's text: the edges' lengths, the totals, the warnings, the seams, each pocket's marks, and
  where it crosses a seam. No measurement is off its panel.
- The screen: the picture's pockets, seams and `X` marks, the warnings, and the table of panels.
- The keys, saving, and getting unsaved work back after a crash, a power cut or a write that fails.
  A save never leaves another design's list in `panels.txt`, and opening a sail points one out.

## What's checked at run time

Each edit, and each file that's opened, is checked for edges that cross, a flat sail and a pocket
that's off the sail. Overflow and indexes are checked too. The proofs cover the calls that finish,
and don't say that no call panics. A layout is proved to be refused only by the checks on its shape
and its pockets. That they pass a sound sail is only tested.
