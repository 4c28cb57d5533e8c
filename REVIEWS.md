# Reviews

## 2027-01-08, of d2c4b65

I found two bugs, both to do with the sail's folder, and none in the panels or their measurements.

### Bug 1: a sail whose folder is renamed while it's open overwrites the next sail of that name

1. Run `tmp/main jib`, press Right and `s`, and leave it open.
2. In another terminal, run `mv jib old` and `tmp/main jib`. Press `t` and `s`, which saves a new
   sail with four corners.
3. Press `s` in the first window, and `q` in the second.

**Right answer:** the four-cornered sail survives, or she's asked first. NOTES.md says "I never lose
a drawing unless I choose to" (rule 6), and that only one copy can have a folder open.

**What it did:** both windows said "Saved", and the second quit without asking. `jib` and `old` both
had the three-cornered sail, and the other was in no file.

It needs no save, either. End step 2 with `t` and Ctrl-C, which leaves the new sail as a draft. In the
first window, press Right. Within a second or so, that draft is overwritten, and `u` and `q` then
leave `jib` empty.

### Bug 2: the warning about another design's list is lost if there's a draft

1. Run `tmp/main jib` in a new folder, press `s` and `q`, and copy `jib/design.json` as a backup.
2. Open it again, and press Right, `s`, Right and Ctrl-C.
3. Put the backup back as `jib/design.json`. Open the sail, and press `u` and `q`.

**Right answer:** "panels.txt isn't this sail's list". NOTES.md says that a sail that's opened
without its own list gets a warning, and README.md that opening a sail points such a list out.

**What it did:** it said only "Recovered your unsaved changes", with "(unsaved)" in the title, and
quit without asking. The design was at 26.6°, the draft at 36.6°, and the list to cut from at 31.6°.
The warning came only at the next opening, once the draft was gone.

### For the owner to decide

I saw each of these, and each may be what you want. "The triangle" has its corners at (0, 0),
(3000, 0) and (0, 4000), in cloth 910 wide with an overlap of 15, at a swing of 0.0°.

- **A sliver can escape the least width if a hollow parts its panel.** Give the triangle a foot
  that's 200 hollow, a clew at (3000, 80), slide 10 and a least width of 100. Panel 1 is listed as 100
  wide, with no warning, but its piece at the clew is 20 wide. Should each piece count?
- **Such a piece can cost meters of cloth for nothing.** With that clew at (3000, 95), the piece is 5
  wide and all in the overlap, so panel 2 already has it. It still makes panel 1 3000 long, where 377
  would do. The sail takes 11.39 m, against 8.48 m at a least width of 0. Should it be left off?
- **A pocket can just lap a seam with no warning,** as README.md admits. Swing the triangle to 44.5°,
  with slide 0 and a batten 800 long at 13.2%, tilted 30.0°, in a pocket of 50. A corner is 1.2 mm
  into the overlap, and the list says "No pocket crosses a seam". Should it warn within 2 mm?
- **A sliver stays if joining it would be too wide** (NOTES.md's first question). The triangle with
  slide 10 and a least width of 500 keeps a panel 1 of 25, with its warning.
- **It can also stay where a join would fit** (the second question). An oblong 1000 by 1100, with the
  same slide and least width, gets 25, 605 and 500 and a warning, where 615 and 500 would do.
- **A hem is narrower in a sharp notch,** with no warning, though rule 5 says full width. With
  corners at (0, 0), (3000, 0), (800, 400) and (3000, 2500), a leech hem of 100 tapers to nothing
  over its last 70 mm or so.
- **A `design.json` that's replaced while its sail is open goes unnoticed.** The title still says
  "saved", `q` doesn't ask, and `s` overwrites the new file. That could hurt in a synced folder.
- **Undoing a recovery removes the draft within a second.** If she presses `u` to look at the saved
  sail and the terminal then closes, the recovered work is gone.

### What I tried

- 14,000 random sails through the built program on a terminal, a third of them after 40 random keys.
  A separate model sewed each list together, and checked its cuts and folds (to 2.5 mm), its seams,
  the least width's rule, the warnings, and the crossings (to 3 mm, or 4 for a false alarm). The one
  disagreement was a pocket's corner that my model had sampled too coarsely.
- 2,100 extreme sails, from 30 mm to 40 m, with random keys. None panicked.
- The largest sail, which opens, takes `p` and saves in about 3 seconds in all.
- Both older saved sails, whose lists are unchanged. Files that are cut short, empty or replaced, a
  folder that's removed, and links to a folder and a design. A design that's a link out of its folder
  is refused. Two copies at once, Ctrl-C, a hangup, no terminal, and a name that isn't ASCII.
- Keys behind the list and the question on quitting, and screens down to 1 by 1. At 80 by 24, the most
  warnings that I could raise all show, though they leave the table no rows.

## 2027-01-08, a second look, of 3712020

I found one more bug, with the draft, and none in the panels. The code hasn't changed since the
review above, so its two bugs still stand.

### Bug 3: if the draft is removed while the sail is open, Ctrl-C or a signal loses the unsaved work

1. Run `tmp/main jib` in a new folder, and press `s`.
2. Press Right, which swings the seams to 31.6°, and wait two seconds for `jib/draft.json`.
3. In another terminal, remove `jib/draft.json`, as `git clean` or a sync tool might.
4. Make no more edits, and press Ctrl-C. SIGHUP and SIGTERM do the same.
5. Run `tmp/main jib`.

**Right answer:** "Recovered your unsaved changes", at 31.6°. NOTES.md says that unsaved changes go to
`draft.json` "every second, and at Ctrl-C or a signal", and that the next run recovers them.

**What it did:** it wrote no draft in the five seconds that I waited, nor when it ended, and gave no
warning. The sail opened as "(saved)" at 26.6°. All the work since the last save was gone.

If step 3 removes the whole folder, it ends just as silently, and the drawing is in no file. Yet after
one more edit it does warn, and prints the design as it ends.

### For the owner to decide

- **A `panels.txt` with no `design.json` beside it gets no warning.** Save a sail, quit, and remove
  its design. The folder opens on the starter, beside the other sail's list. `s` replaces whatever has
  that name without asking, even notes of her own. Should it say "panels.txt isn't this sail's list"?
- **Ctrl-Z doesn't write the draft.** An edit in the second before it is in no file for as long as the
  program is suspended. It's kept after `fg`, `kill` or closing the terminal, but not `kill -9`.

### What I tried

- Rule 8, by building five earlier versions and saving 1,000 randomly edited sails with each. Today's
  program opens them all with the same panels and seams. Lists from the last three versions match word
  for word. About half from 52b182b and 2513880 differ, in their pockets' marks where I looked, and
  each of those opens with the warning about its list.
- Panics that the screen survives, which show only on standard error. There were none in 44,000 odd
  sails, with tangent pockets, hems of 1 to 1000 and throats in line. 26,500 opened, and took keys.
- Whether the other 17,500 were rightly refused, against a separate model of the edges, the hollows
  and the pockets. It doubted 91. Those that I read had a needle of a corner, an edge of a few
  centimeters, or a pocket at the leech's very end. I didn't model the 114 that were refused as flat
  or for a crossed cut line.
- 300 kills and signals during repeated saves. `panels.txt` always had the saved design's list, or the
  line that says to save again.
- SIGINT, SIGQUIT, a terminal that closes under `nohup`, a held key, a paste, and a limit on file size.
- Odd folder names, a sail inside another's folder, and each file as a folder, a pipe or a broken link.
  Only a pipe named `panels.txt` stops it without a message. Designs with a BOM, CRLF, repeated or
  misspelled fields, or fractions.
- The screen in tmux: scrolling, long lines in the list, resizing, and other locales and terminals.
- Speed: a 60 m sail takes about 2 ms for a key, 300 battens about 10 ms, and 20,000 edits 26 s in all.
