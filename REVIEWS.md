# Reviews

## 2027-01-09, of e44b532

Places are (right, above) in millimeters from the mark, as in the tickets. Each case starts from
Clear, in the Cabin bag, and was drawn with the mouse on the built page in Chromium.

### Bugs

**1. Ribs of different lengths are put out of order, so foil skips a rib and doubles back.**
- Input: a fan of three straight lines from (0, 500), to (0, 1400), (700, 1200) and (400, 560).
- Right answer: they're ribs 1, 2 and 3 in that order, with a piece in each of the two gaps. The
  ticket's fan has foil between neighbors. Lengthen the last line to (800, 620), at the same angle,
  and the page does just that.
- What it did: the short outer rib is 2, and the middle one is 3, on the board and in the plan. One
  piece (386 × 872) runs from the upright to the outer rib, across the middle one and not fastened to
  it. The other (741 × 829) comes back from the far side of the outer rib, and overlaps the first.
  Most of the gap between the two long ribs has no foil. Both sheets print with no warning.
- It isn't only fans. Uprights from (600, 300) to (600, 1500), (800, 1000) to (800, 1500) and
  (1000, 300) to (1000, 1500) are numbered 2, 1, 3, and a piece joins the outer two. Of 100 fans of
  six ribs from (0, 500), 30° apart and 40 to 100 cm long, 7 were out of order.

**2. A fan's rib that ends nearer the mark than it starts is built backward, and gets a useless
pattern.**
- Input: a fan of three straight lines from (0, 900), to (0, 1500), (520, 1200) and (520, 600). They
  are equally long, and 60° apart.
- Right answer: two wedges of the same shape, each starting where its ribs part. The ticket gives its
  foil to a fan "with every rib drawn from one spot".
- What it did: the first piece is that wedge. But rib 3 has its root at the outer end, with 301 at
  (498, 561), and the second piece is a thin V, at most 45 mm across, that lies under the two ribs.
  It starts from 605 × 640 of foil, leaves the whole gap open, and prints with no warning. Rib 3's
  handle is also on the fan's spot, so dragging a fourth line from there, to (-520, 1200), draws
  nothing and pulls rib 3 to 123%.
- A test does ask that a stroke "start near the suitcase", so the cure may need the owner's word.
  Neither SPEC.md nor the tickets have that rule, and README.md didn't.

### For the owner to decide

- **A fan whose ribs arch outward has no pattern,** though they never meet again. Draw (0, 500),
  (200, 900), (500, 1000), (800, 850), and its mirror image. The board shows foil, and the plan says
  "its outline crosses itself", since the straight edge from tip to tip cuts through both arches.
  This is README.md's open question, which only names ribs that cross twice.
- **A narrow fan has none either,** by the ticket's halfway rule. Lines of 40 cm from (0, 500), to
  (0, 900) and (170, 860), are 25° apart and already too close.
- **A crash can lose the suitcase, but not the drawing.** I chose the Trunk and a sketch, and killed
  the browser 4 seconds later. It came back with the new sketch in the Cabin bag, so its strips would
  no longer match any that had been printed. After 12 seconds both were kept.
- **"It fits" is said of ribs that stray far or run into themselves,** as README.md's limits say and
  an earlier ticket settled. A tight scribble fits at ±131 mm, and four turns of a 20 cm circle fit.

### Also tried, with nothing found

- 1,148 random sails, of fans, arcs and waves in random suitcases, were read back from the page and
  compared with my own geometry: strips against bars at four pulls, stays, the ± figures, the map's
  table, each pattern's holes and rectangle, folded ribs inside the suitcase, and overlapping print.
  Two pieces had a sheet where I found a crossing. Neither crosses in the whole millimeters that are
  printed, which is README.md's rule.
- Circles, coils, a line that retraces itself, a line of 15 cm, one that leaves the board, the pen,
  touch on a phone's screen, and each sketch in each suitcase.
- Nine ribs of nearly 5 m, on a busy machine. Each change to the drawing then takes about 2 seconds.
- About 100 changes to that drawing, Undo from the keyboard, in a second tab and after a killed
  browser, and printing to PDF in dark mode just after a refused line.

## 2027-01-09, a second review, of 854b9e4

Places are as above. Each case starts from Clear, in the Cabin bag unless it says otherwise, on the
built page in Chromium. The code is the same as in the last review, so its two bugs are still there.
They matter more than these three, none of which loses work or prints a wrong strip or hole.

### Bugs

**1. At a sharp corner, a rib can stray more than twice as far as its ± figure says.**
- Input: one line with the mouse, from (0, 500) up to (0, 1010), and back down to (200, 810). Move at
  a hand's pace. Steps of 2, 5 and 10 mm all gave the same rib.
- Right answer: a gold figure of about ±28 mm for that rib, or a rib that's nearer. The page says "±
  is the furthest that a rib strays from your line", and README.md says that the figure shows when a
  sharp corner can't be followed.
- What it did: "19 pairs of 50 mm, ±12 mm", not in gold, so the rib counts as on its line. But the
  line and the rib's middle get 27.7 mm apart. The same line in two jumps of the pointer gets ±19 mm,
  for a rib that's 20.4 mm out, so the nearer rib has the worse figure.
- A right angle shows it too. In the Trunk, (0, 500), (0, 1010), (500, 1010) says ±11 mm and is 16.9.
- README.md does say that moves of less than 20 mm are passed over, but not that the figure leaves
  them out.

**2. With a dark high-contrast theme, the sheets on the page are black on black.**
- Input: turn on forced colors with a dark scheme, as Windows' contrast themes do. I used Chromium's
  emulation of it. Choose the Moth, and then "See the sheets".
- Right answer: sheets that can be read. The rigging plan's ticket says to "show and print" the plan,
  and that everything must be legible.
- What it did: only the gray strips can be read, so half of the bars seem to have no strip. The white
  strips, the stays' outlines, the titles, the map, the patterns and all of their tables' figures are
  invisible. The PDF from the same tab is right.

**3. A blank page is printed while the page says that it couldn't save.** It only wastes paper.
- Input: fill the site's storage, choose the Moth in the Trunk, and print to PDF with "Your changes
  couldn't be saved on this device" still showing.
- Right answer: 18 pages. That ticket asks for as many pages as the totals give sheets, none blank.
- What it did: 19 pages, on both A4 and Letter. After Dismiss there are 18.

### For the owner to decide

- **"It won't fit" is said of ribs that would, and its advice points the wrong way.** In the Lunch
  box, draw four uprights of 39 cm. The page says "It won't fit: it folds to 26 × 11 cm", and suggests
  shorter ribs. Four of 40 cm do fit, as 10 pairs of 50 mm, and those same strips would be within
  10 mm of the 39 cm lines. In the Cabin bag, nine ribs of 19, 23 or 39 cm won't fit, but nine of 20
  or 40 cm do. README.md names this gap, in "'Fewest' and 'won't fit' mean among those".
- **Level ribs above the suitcase meet both of the last review's bugs,** with no fan and with equal
  lengths. Draw, all from left to right, (-600, 600) to (610, 600), (-610, 1000) to (600, 1000), and
  (-600, 1400) to (610, 1400). The middle one is rib 1, and is built from the other end. It gets no
  foil, since its outline "crosses itself", and the only piece joins the top rib to the bottom one.
  A centimeter decides that, so try it with any cure.

### Also tried, with nothing found

- 1,988 random lines, each also reversed and mirrored, to see whether the fit depends on that. None of
  the 1,281 smooth ones had its ± figure doubled. Six lines with hairpins did differ much, such as
  ±104 mm one way and ±37 mm the other, and README.md's note on sharp corners covers those.
- The Moth, the Lily and the Comet in 1,221 suitcases each. None lost a piece of foil, and the first
  two always stayed symmetrical.
- 320 sails of repeated lines, coils, knots and lines along the board's edges, in random suitcases.
  None gave an error, and the slowest took 3 seconds.
- About 700 mixed steps with the mouse, the pen, the sliders and Undo, with the animation running.
  After every eight, the sheets and the panel matched those of a new tab.
- Closing the tab or the browser just after a change, Back after a change in another tab, a frozen
  tab, and Undo from a slider and on a Russian keyboard.
- Drawing in windows from 320 to 2,560 pixels wide, and printing with a large minimum font size.
