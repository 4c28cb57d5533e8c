# Sail Panel Loft

Draw a sail on the terminal and swing its seams across it. You get the cloth panels to cut, and a
warning wherever a batten pocket lands on a seam.

    stet build
    tmp/main mainsail

That opens the sail in the folder `mainsail`, or starts you on a dinghy's mainsail to reshape. It's
best on a UTF-8 terminal of 80 by 24 or more. Measurements are in millimeters.

| Keys | What they do |
|-|-|
| `f` `c` `e` `b` `w`, or Tab | Select the first seam, a corner, an edge, a batten or the cloth |
| Arrows | Swing, move, bow or resize what's selected. `1` `2` `3` set the size of a step |
| `[` `]` and `,` `.` | Tilt a batten, and size its pocket |
| `p` `x` | Lay the seams parallel or square to the leech, or to the selected edge |
| `a` `d` `t` | Add a batten, delete one, and add or remove a fourth corner |
| `u` `r` | Undo and redo |
| `l` `s` | Read the panel list, and save it with the sail |
| `?` `q` | Help, and quit |

Saving writes `design.json` and `panels.txt` in the folder. The list numbers the panels, and gives
each one's seams, and its marks as distances along and across the cloth. A pocket on a seam is an
`X` on the screen, and a `!` in the list.

## What's proved

These hold for every layout that the program works out (src/plan.stet):

- No panel, with its overlaps, is wider than the cloth, and no cut strays past a panel's width.
- The panels' strips leave no gap from one side of the sail's outline to the other.
- Neighbors have the very same seam, and so the same length for it.
- Every batten has a pocket, and a crossing is recorded at a seam unless all of the pocket's corners
  are clear of the overlap, on one side of it.

## What's only tested

- Working out the outline and the pockets from your drawing, each seam's length, and the cuts that
  end each panel. Tests read the lists for random sails, sew the panels back together, and find
  the drawn sail to within 1.5 mm, with no point of it left out.
- That the screen and the list show the layout, including each crossing's mark.
- The keys, saving, and getting unsaved work back after a crash or a power cut.

Overflow and indexes are checked at run time.
