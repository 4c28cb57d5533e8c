# Sail Panel Loft

Draw a sail on the terminal and swing its seams across it. You get the cloth panels to cut, and a
warning wherever a batten pocket lands on a seam.

    stet build
    tmp/main mainsail

That opens the sail in the folder `mainsail`, or starts you on a dinghy's mainsail to reshape. It's
best on a UTF-8 terminal of 80 by 24 or more. Measurements are in millimeters.

| Keys | What they do |
|-|-|
| `f` `c` `e` `b` `w`, or Tab | Select the first seam, a corner, an edge, a batten or the cloth |
| Arrows | Swing, move, bow or resize what's selected. `1` `2` `3` set the size of a step |
| `[` `]` and `,` `.` | Tilt a batten, and size its pocket |
| `,` `.` on an edge | Narrow and widen its hem |
| `,` `.` on the cloth | Lower and raise the least width for a panel |
| `p` | Lay the seams parallel to the leech, or to the selected edge, with a full width there |
| `x` | Swing the seams square to that edge, and keep their slide |
| `a` `d` `t` | Add a batten, delete one, and add or remove a fourth corner |
| `u` `r` | Undo and redo |
| `l` `s` | Read the panel list, and save it with the sail |
| `?` `q` | Help, and quit |

`p` slides the first seam as well as swinging it. The outermost panel on that edge's side is a full
width of cloth, and ends at the cut line's outermost point there, whether the edge is straight,
round or hollow. What's left over falls on the far side, and a sail that fits in one width is one
panel. Of the slides that give those panels, it takes the nearest to 0, and the positive one at a
tie. One `u` undoes it. Later edits leave the slide alone, so press `p` again after you change the
sail, a hem or the cloth. The least width, below, is applied afterward, so in a sail of two panels it
can narrow that full width.

Saving writes `design.json` and `panels.txt` in the folder. The list numbers the panels, and gives
each one's seams, and its marks as distances along and across the cloth. A pocket on a seam is an
`X` on the screen, and a `!` in the list.

## If the files change while a sail is open

- If you rename or move the folder, the window carries on in that folder, and says so when you save.
  It writes and removes nothing in another folder that takes the old name.
- If `design.json` is replaced by a different design, or by anything else, your drawing counts as
  unsaved within two seconds. Any save then asks first. `y` replaces it, and Esc leaves it and its
  list alone. A save looks again just before it writes the design, so only one that arrives during
  that very write can be missed.
- If the design or the whole folder is removed, your drawing counts as unsaved too. `s` writes the
  design again without asking, but doesn't make a folder again.
- Unsaved work is kept in `draft.json`. If that's removed, it's written again within two seconds, and
  at Ctrl-C or a signal. If it can't be, you get a warning, and Ctrl-C or a signal prints the design.
- If something else is put in `draft.json`, it's never written over or removed. When it's in the way,
  it's renamed to `draft-1.json`, or the next free number. To see that sail, copy it into a new
  folder as `design.json`.

## Hems

Each edge has its own hem, from 0 to 1000 mm, to fold under or to wrap a bolt rope or a mast. Select
the edge, and `,` and `.` change it by 1, 10 or 100 mm. What you drew is the finished sail, and its
edge is the fold. The cut line runs outside that by the hem's width, square to the curve. The picture
has the cut line in solid magenta and the fold dashed, so a narrow hem shows the two colors by turns.

Each hem ends square to its edge, and a corner is cut straight from one hem's end to the other's. At
a corner that points inward, the cut follows the outside of both hems. An edit is refused if the cut
line would cross itself or the sail, as in a hollow that's too tight for its hem.

The panels, their seams and the cloth needed include the hems. The area, the edges' lengths and the
pockets are the finished sail's. A hem leaves the seams where they are, so it may add a panel, which
gets a warning such as "Panel 1 is only for a hem". `p` may save you that panel.

In the list, cut on the marks under an edge's name or a corner's. Only draw those under a name such
as "leech fold". A sail that was saved before there were hems has none, and its list is unchanged.

## The least width

An end panel is often a sliver, too thin to sew. So the cloth has a least width for a panel, from 0
to 1000 mm. Select the cloth, and `,` and `.` change it by 1, 10 or 100 mm. The starter has 100. A
sail that was saved before there was a least width has 0, and its list is unchanged.

The panels are laid as usual. Then, if panel 1 is listed as under the least width:

- Its seam moves in until it's exactly that wide, and its neighbor narrows by as much.
- If that would leave the neighbor under the least width, their seam is dropped instead, and the two
  are cut as one panel.
- If that panel would be wider than the cloth, both stay as they were.

After that, the same is done for the last panel. Any panel that's still too narrow gets a warning on
the screen and in the list, such as "Panel 1 is only 500 wide". Sliding the seams may cure it.

A hollow edge can part a panel into pieces, as it often does when the seams run along it. Each piece
is measured as a panel is, across the cloth and with its overlaps and hems. A panel that's wide
enough, but has a piece that isn't, gets one warning for its narrowest, such as "Panel 1 has a piece
only 20 wide". No seam moves for a piece, and none is left off, even if it's all in an overlap. A
list that was saved without such a warning is pointed out when its sail is opened.

The other seams, the swing and the slide stay put, and the least width has no say in the slide that
`p` picks. The picture, the list and the pockets' crossings follow the seams as they end up. A panel
that was only for a hem keeps that warning when it's widened. A joined one has it only if both did.

## Limits

- Batten pockets are the only fittings. There are no reef points, windows or corner patches.
- The sail is lofted flat, and its seams are straight, with no broadseam.
- A hem is a flat allowance with one fold. No darts, miters or snips are marked for turning it.
- Where a hollow edge bites into one side of a pocket, the rest carries on, narrower than its
  batten. That errs on the side of a warning.
- A pocket that rounds into an overlap past a panel's end gets a warning too. One that reaches an
  overlap by about 2 mm or less may round to being clear of it, and get none.
- A recovered draft is an edit of whichever design is saved when the sail opens, even one that was
  copied in since. `s` replaces that design without asking, and `u` shows it until the window closes.

## What's proved

The proofs begin once your sail's cut line and its pockets' corners have been worked out and rounded
to whole millimeters. They end with the layout: its panels, seams and warnings. That the screen and
the list show that layout is only tested.

These hold for every layout (src/plan.stet):

- With no hems, the cut line is the sail's outline. That it goes around a hemmed sail and all of its
  hems is only tested.
- No panel, with its overlaps and hems, is wider than the cloth.
- Every point of the cut line or inside it, in whole millimeters, is on the oblong of cloth that
  some panel is cut from.
- Each panel's cuts follow all of its share of the cut line, and nothing else, to within half a
  millimeter. The panel is just long enough for those cuts.
- The seams follow the first at the cloth's width less the overlap. A seam is out of step only if it
  gives an end panel exactly the least width. Neighbors lap by exactly the overlap.
- Neighbors have the same length for the seam that they share. That it's the right length is only
  tested.
- Every batten has its own pocket. If that pocket touches a seam's overlap, the crossing is recorded,
  and the batten gets a warning with its number.

These hold for the least width (src/plan.stet and src/cloth.stet):

- Every panel that's under the least width gets a warning with its number and width. Any other gets
  one just if the narrowest piece that was found in it is under that width. Finding the pieces and
  their widths is only tested.
- If no panel is under the least width as it's first laid, no seam is moved or dropped.
- At most one seam is dropped, and no panel is narrowed to under the least width.
- An end panel is left too narrow only if it has no neighbor, or its neighbor couldn't spare enough
  and the two wouldn't fit on the cloth as one. For panel 1, that's judged before the last panel is
  widened.

And these hold for the list and for laying the cloth (src/panel_list.stet and src/design.stet):

- Every mark for a cut, a fold or a pocket is on its panel's oblong of cloth.
- No other slide at the same swing gives fewer panels than the one that's worked out for `p`, even by
  joining two. The swing for `x` leaves the slide alone. That the keys use those answers, and that
  the seams end up parallel or square to the edge, is only tested.

The compiler also checks that no file is written, renamed or removed by its path, but only through a
folder that's held open (src/main.stet). That it's always the sail's own folder is only tested.

## What's only tested

Most of these tests compare random sails with a slow model, src/model.tests.

- Working out the outline and the pockets from your drawing, and where each seam starts and ends.
  Tests read the lists back, sew the panels together, and find the drawn sail to within 1.5 mm, with
  no point of it left out. To within 2.3 mm, each pocket covers its batten, is no larger, and stays
  on the sail. So a pocket that only just reaches an overlap may round to being clear of it.
- Working out the cut line and the folds, and which panels are only for a hem. The sewn panels have
  each hem at its full width, and its fold on the drawn edge, to within 1.5 mm. But in a notch that's
  sharper than a right angle, a hem narrows where it reaches the sail on the other side.
- Whether a narrow end panel's seam is moved or dropped, and that panel 1 goes first. That the list
  is word for word the same if no panel or piece is too narrow.
- Finding a panel's pieces. Tests cut up each listed panel on its marks, and measure what falls apart.
- That `p` starts its full width on the edge's own side, and takes the slide nearest to 0. That
  other edits, and opening a saved sail, leave the slide alone.
- The list's text: the edges' lengths, the totals, the warnings, the seams, each pocket's marks, and
  where it crosses a seam. No measurement is off its panel.
- The screen: the picture's hems, pockets, seams and `X` marks, the warnings, and the table.
- The keys, saving, and getting unsaved work back after a crash, a power cut or a write that fails.
  A save never leaves another design's list in `panels.txt`, and opening a sail points one out.
- Keeping every drawing while the folder is renamed or removed, or its design or draft is replaced or
  removed. Tests mix random keys with such changes to the files (src/keeping.tests).

## What's checked at run time

Each edit, and each file that's opened, is checked for edges that cross, a flat sail, a cut line that
crosses itself or the sail, and a pocket that's off the sail. Overflow and indexes are checked too.
The proofs cover the calls that finish, and don't say that no call panics. A layout is proved to be
refused only by the checks on its shape, its hems and its pockets. That they pass a sound sail is
only tested.
