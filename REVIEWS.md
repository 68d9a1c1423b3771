# Reviews

## 2027-01-09, of e44b532

Places are (right, above) in millimeters from the mark, as in the tickets. Each case starts from
Clear, in the Cabin bag, and was drawn with the mouse on the built page in Chromium.

### Bugs

**1. Ribs of different lengths are put out of order, so foil skips a rib and doubles back.**
- Input: a fan of three straight lines from (0, 500), to (0, 1400), (700, 1200) and (400, 560).
- Right answer: they're ribs 1, 2 and 3 in that order, with a piece in each of the two gaps. The
  ticket's fan has foil between neighbors. Lengthen the last line to (800, 620), at the same angle,
  and the page does just that.
- What it did: the short outer rib is 2, and the middle one is 3, on the board and in the plan. One
  piece (386 × 872) runs from the upright to the outer rib, across the middle one and not fastened to
  it. The other (741 × 829) comes back from the far side of the outer rib, and overlaps the first.
  Most of the gap between the two long ribs has no foil. Both sheets print with no warning.
- It isn't only fans. Uprights from (600, 300) to (600, 1500), (800, 1000) to (800, 1500) and
  (1000, 300) to (1000, 1500) are numbered 2, 1, 3, and a piece joins the outer two. Of 100 fans of
  six ribs from (0, 500), 30° apart and 40 to 100 cm long, 7 were out of order.

**2. A fan's rib that ends nearer the mark than it starts is built backward, and gets a useless
pattern.**
- Input: a fan of three straight lines from (0, 900), to (0, 1500), (520, 1200) and (520, 600). They
  are equally long, and 60° apart.
- Right answer: two wedges of the same shape, each starting where its ribs part. The ticket gives its
  foil to a fan "with every rib drawn from one spot".
- What it did: the first piece is that wedge. But rib 3 has its root at the outer end, with 301 at
  (498, 561), and the second piece is a thin V, at most 45 mm across, that lies under the two ribs.
  It starts from 605 × 640 of foil, leaves the whole gap open, and prints with no warning. Rib 3's
  handle is also on the fan's spot, so dragging a fourth line from there, to (-520, 1200), draws
  nothing and pulls rib 3 to 123%.
- A test does ask that a stroke "start near the suitcase", so the cure may need the owner's word.
  Neither SPEC.md nor the tickets have that rule, and README.md didn't.

### For the owner to decide

- **A fan whose ribs arch outward has no pattern,** though they never meet again. Draw (0, 500),
  (200, 900), (500, 1000), (800, 850), and its mirror image. The board shows foil, and the plan says
  "its outline crosses itself", since the straight edge from tip to tip cuts through both arches.
  This is README.md's open question, which only names ribs that cross twice.
- **A narrow fan has none either,** by the ticket's halfway rule. Lines of 40 cm from (0, 500), to
  (0, 900) and (170, 860), are 25° apart and already too close.
- **A crash can lose the suitcase, but not the drawing.** I chose the Trunk and a sketch, and killed
  the browser 4 seconds later. It came back with the new sketch in the Cabin bag, so its strips would
  no longer match any that had been printed. After 12 seconds both were kept.
- **"It fits" is said of ribs that stray far or run into themselves,** as README.md's limits say and
  an earlier ticket settled. A tight scribble fits at ±131 mm, and four turns of a 20 cm circle fit.

### Also tried, with nothing found

- 1,148 random sails, of fans, arcs and waves in random suitcases, were read back from the page and
  compared with my own geometry: strips against bars at four pulls, stays, the ± figures, the map's
  table, each pattern's holes and rectangle, folded ribs inside the suitcase, and overlapping print.
  Two pieces had a sheet where I found a crossing. Neither crosses in the whole millimeters that are
  printed, which is README.md's rule.
- Circles, coils, a line that retraces itself, a line of 15 cm, one that leaves the board, the pen,
  touch on a phone's screen, and each sketch in each suitcase.
- Nine ribs of nearly 5 m, on a busy machine. Each change to the drawing then takes about 2 seconds.
- About 100 changes to that drawing, Undo from the keyboard, in a second tab and after a killed
  browser, and printing to PDF in dark mode just after a refused line.
