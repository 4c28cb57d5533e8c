# Sail Panel Loft

A sailmaker builds a sail from strips of cloth that are narrower than the sail. With this program
you draw the sail on a terminal and swing its seams across it. It gives you a numbered list of the
panels to cut, with the measurements for marking each one on the floor, and it warns you wherever a
batten pocket lands on a seam.

Measurements are in millimeters. The program is best on a UTF-8 terminal of 80 by 24 or more.

## The words it uses

- The **tack** is the sail's lower front corner, the **clew** is its lower back corner, and the
  **head** is its top. A four-cornered sail has a **throat** and a **peak** at the top, and its head
  is the edge between them.
- The **luff** is the front edge, the **foot** is the bottom edge, and the **leech** is the back edge.
  An edge can **bow** outward, which is a **round**, or inward, which is a **hollow**.
- A **batten** is a stiff slat that holds the leech out. It sits in a **pocket** that's sewn on.
- A **hem** is extra cloth beyond an edge. You cut on the **cut line**, which is outside the hem, and
  turn the hem under on its **fold**, which is the edge that you drew.
- A **panel** is the share of the sail that's cut from one strip of cloth. Two neighbors meet at a
  **seam**, where one laps the other by the **overlap**. A hollow can part a panel into **pieces**.
- You place the **first seam**, and the others follow at the cloth's width less the overlap. Its
  **swing** is its angle from level, and its **slide** is how far it passes from the tack. Cloth
  stretches least along its length, which is the way that the seams run.
- The **least width** is that of the narrowest panel that you're willing to sew.

## From the starter to a saved list

Build the program, and give it a new folder for your sail.

    stet build
    tmp/main mainsail

It opens on the starter, which is a dinghy's mainsail with three battens. The picture is on the left.
On the right, a box shows the selected part and the keys that change it.

1. Press `c` twice to select the clew, and Right to move it 100 mm aft.
2. Press `e` twice to select the leech. Press `2` for steps of 10 mm, and `.` twice for a hem of 20.
3. Press `3` for coarse steps again, and `f` to select the first seam. Press Left five times to swing
   it to 1.6°. A red `X` appears, with the warning "Batten 3 crosses seam 6/7".
4. Press Down to slide the seams by 100 mm. The screen now says "No pocket crosses a seam."
5. Press `s` to save, and `q` to quit.

The folder now has your drawing in `design.json`, and its list in `panels.txt`. The list begins with
the finished sail, the cloth that it takes, and any warnings, each of which starts with `!`.

    PANEL LIST (millimeters)
    Sail: foot 2838, leech 6154, luff 5802, area 10.16 m²
    Hems: foot 0, leech 20, luff 0
    Cloth: 910 wide, 15 overlap, laid at 1.6°
    Cut: 7 panels from 13.57 m of cloth

    No pocket crosses a seam.

Each panel then has a section, starting from the bottom. This is panel 6, with some marks left out.

    PANEL 6: 1182 long, 910 wide
      Lower seam 5/6: 1182 long, 0 across, 0 to 1182 along
      Upper seam 6/7: 518 long, 895 across, 46 to 564 along
                   along  across
      leech         1182       0
                    1163      31
                    ...
      luff            47     910
                    ...
      leech fold    1159       0
                    ...
      pocket 3       839     491
                    ...

This panel takes 1182 mm of cloth at its full width. Unroll that from left to right. Each mark is
measured **along** from the cloth's left end, and **across** from its near side, so the leech begins
at the near right corner. Join the marks under each name in order. Cut on the lines that are named
for an edge or a corner, but only draw the folds and the pockets.

Draw the upper seam 895 across, from 46 to 564 along. Panel 7 lists the same 518 mm as its lower seam,
and you lay that on this line with the ends matched. The 15 mm beyond the line is the overlap.

## Keys

| Keys | What they do |
|-|-|
| `f` `c` `e` `b` `w`, or Tab | Select the first seam, a corner, an edge, a batten or the cloth. |
| Arrows | Swing, slide, move, bow or resize what's selected. |
| `[` `]` | Tilt a batten. |
| `,` `.` | Narrow or widen a batten's pocket, an edge's hem or the cloth's least width. |
| `1` `2` `3` | Take fine, medium or coarse steps, which for most lengths are 1, 10 or 100 mm. |
| `p` | Lay the seams parallel to the leech, or to the selected edge, with a full width there. |
| `x` | Swing the seams square to that edge, and keep their slide. |
| `a` `d` `t` | Add a batten, delete one, and add or remove a fourth corner. |
| `u` `r` | Undo and redo. |
| `l` `s` | Read the panel list, and save it with the sail. |
| `?` `q` | Show the help, and quit. |

## Getting good panels

**Laying the cloth along an edge.** `p` slides the seams as well as swinging them, so that a full width
of cloth starts at the cut line's outermost point on that edge's side. What's left over falls on the
far side. Later edits leave the slide alone, so press `p` again after you change the sail, a hem or
the cloth.

**Hems.** Each edge has its own hem. The picture shows the cut line in solid magenta and the fold
dashed. The panels, their seams and the cloth needed include the hems, while the area, the edges'
lengths and the pockets are the finished sail's. A hem leaves the seams where they are, so it may add
a panel, which gets a warning such as "Panel 1 is only for a hem". `p` may save you that panel.

**Slivers.** If an end panel is under the least width, its seam moves in until it's exactly that wide.
If that would leave its neighbor too narrow, the two are cut as one panel, unless that would be wider
than the cloth. The starter's least width is 100. A panel or a piece that's still too narrow gets a
warning, such as "Panel 1 is only 25 wide" or "Panel 1 has a piece only 20 wide". Sliding the seams
may cure it.

## Keeping your work

Unsaved changes go to `draft.json` every second, and the next run recovers them. Quitting with
unsaved changes asks first. Your drawing is also kept if the files change while the sail is open.

- If you rename or move the folder, the window carries on in it, and says so when you save.
- If `design.json` is replaced or removed, your drawing counts as unsaved within two seconds. A save
  asks before it replaces anything that this window didn't read or write. `y` agrees, and Esc or `n`
  leaves it and its list alone.
- If the draft is removed, it's written again. If that fails, as it does when the whole folder is
  gone, you get a warning, and Ctrl-C or a signal prints the design.
- Anything else that's put in `draft.json` is renamed to `draft-1.json`, or the next free number,
  when it's in the way. To see that sail, copy it into a new folder as `design.json`.

## Limits

- Batten pockets are the only fittings. There are no reef points, windows or corner patches.
- The sail is lofted flat, and its seams are straight, with no broadseam to give it a belly.
- A hem is a flat allowance with one fold. No darts, miters or snips are marked for turning it.
- Where a hollow edge bites into one side of a pocket, the rest carries on, narrower than its
  batten. That errs on the side of a warning.
- A pocket that rounds into an overlap past a panel's end gets a warning too. One that reaches an
  overlap by about 2 mm or less may round to being clear of it, and get none.
- A recovered draft is an edit of whichever design is saved when the sail opens, even one that was
  copied in since. `s` replaces that design without asking, and `u` shows it until the window closes.
- A design that's copied in during the very write of `design.json` can be replaced without asking.

NOTES.md has the finer rules.

## What's proved

The proofs begin once your sail's cut line and its pockets' corners have been worked out and rounded
to whole millimeters. They end with the plan of its panels, seams and warnings. They cover the calls
that finish, and don't say that no call panics. In the source, each of these claims is under a
comment that begins "Rule", and most are in src/plan.stet.

These hold for every plan.

- No panel, with its overlaps and hems, is wider than the cloth.
- Every point of the cut line or inside it, in whole millimeters, is on the oblong of cloth that
  some panel is cut from.
- Each panel's cuts follow all of its share of the cut line, and nothing else, to within half a
  millimeter. The panel is just long enough for them. With no hems, the cut line is the sail's outline.
- The seams follow the first at the cloth's width less the overlap. A seam is out of step only if it
  gives an end panel exactly the least width. Neighbors lap by exactly the overlap.
- Neighbors have the same length for the seam that they share.
- Every batten has its own pocket. If that pocket touches a seam's overlap, the crossing is recorded,
  and the batten gets a warning with its number.
- Every mark for a cut, a fold or a pocket is on its panel's oblong of cloth.
- A design is refused a plan only by the checks on its shape, its hems and its pockets.

These hold for the least width.

- Every panel that's under it gets a warning with its number and width. Any other gets one just if
  the narrowest piece that was found in it is under that width.
- If no panel is under it as it's first laid, no seam is moved or dropped.
- At most one seam is dropped, and no panel is narrowed to under the least width.
- An end panel is left too narrow only if it has no neighbor, or its neighbor couldn't spare enough
  and the two wouldn't fit on the cloth as one. For panel 1, that's judged before the last panel is
  widened.

No other slide at the same swing gives fewer panels than the one that's worked out for `p`, even by
joining two. The swing that's worked out for `x` leaves the slide alone.

The compiler also checks that no file is written, renamed or removed by its path, but only through a
folder that's held open.

## What's only tested

Most of these tests compare random sails with a slow model, which is in src/model.tests.

- The outline, the cut line and the folds are worked out rightly from your drawing, and so is each
  seam's length. Tests read the lists back, sew the panels together, and find the drawn sail to within
  1.5 mm, with no point left out and each hem at its full width. The exception is a notch that's
  sharper than a right angle, where a hem narrows.
- To within 2.3 mm, each pocket covers its batten, is no larger, and stays on the sail.
- The checks on each edit and each opened file pass a sound sail. They refuse edges that cross, a flat
  sail, a cut line that crosses itself or the sail, and a pocket that's off the sail.
- The right panels are called only for a hem, and a panel's pieces and their widths are found rightly.
- A narrow end panel's seam is moved or dropped as it should be, and panel 1 goes first. The list is
  word for word the same if no panel or piece is too narrow.
- The keys make the right edits. `p` and `x` leave the seams parallel or square to the edge, and `p`
  starts its full width on that edge's own side. Other edits, and opening a sail, leave the slide alone.
- The screen and the list show the plan, with its totals, seams, marks and warnings.
- Your work is saved in the sail's own folder, and comes back after a crash, a power cut or a write
  that fails. A save never leaves another design's list in `panels.txt`, and opening a sail points
  one out. No drawing is lost when tests mix random keys with outside changes to the files.
- A sail that an earlier version saved opens with the same panels.
