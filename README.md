# Lines That Fold Away

Draw a curve, and it becomes a chain of scissor joints that collapses into a suitcase and spreads
back into your shape, with foil stretched behind it. Then print its strips, and build it.

- **Draw** up to nine ribs in the sky, each from 15 cm to 5 m long. The board is 2.4 m wide.
  Without a mouse, tab to the pen: arrows move it, finely with Shift, and the line curves through
  the points that Space pins. Enter makes the rib, and Escape drops the line.
- **Pull** a rib by its numbered handle, or with the arrow keys. The slider moves them all.
- **Choose a suitcase.** The folded ribs lie side by side in it, in one row and one layer. Each gets
  the fewest pairs that keep it within 12 mm of its line, or more or fewer if that's what makes them
  fit. The row may be turned as a whole, but ribs are never turned one by one, or stacked.
- **Print** at 100%, and join holes that share a number. Hole 214 is the 14th joint of rib 2.
- **Rig** the ribs and their foil by the plan that's printed after the strips.

The drawing and the suitcase are kept in your browser, and so are the last 100 changes to the
drawing. Undo takes those back even after a reload, or from another tab.

In a high-contrast theme, the sheets keep their white paper, and the board its night sky.

It's written in Stet, whose pages are experimental. It has only been tried in Chromium.

    stet run --watch                  # serves the page, and needs Node 22.15 or later
    stet prove --thorough
    stet test --thorough --scripts    # needs Chromium

## Limits

- **A rib doesn't stop where it runs into itself.** Only a joint's own neighbors stop it. Pulled past
  100%, a strongly curved rib can curl through itself. A line that crosses itself overlaps when
  open, and a tight coil of four turns overlaps even when folded, yet is said to fit.
- **"It fits" is only about the suitcase.** It's said however far the ribs have to stray, and only
  the ± figure turns gold.
- **The browser keeps about 5 MB.** Nine of the longest lines, all drawn with a trembling pointer,
  can fill that before Undo has its 100 changes. The page then says that it couldn't save.
- **A refused line is dropped with its message.** That's one under 15 cm or over 5 m, or a tenth.

## Roots and order

A line gets its root and its place in the order when it's drawn. No later line moves that root or
reorders the others, and a saved drawing keeps both. To change one, remove the rib and draw it again.

- **If just one end is within 50 mm of another rib's root,** that end is the root.
- **Otherwise the root is where the line was begun,** unless the other end is nearer the mark by more
  than a quarter of the distance between the ends.

So a fan's first rib is built backward if it heads for the mark. Begin with one that doesn't. Parallel
lines may get their roots at opposite ends too, if only some of them head for the mark, or end by
another's root.

Any two ribs are put in order by the first of these that applies. A curved rib counts as the straight
line from its root to its tip.

- **Ribs from one spot** go clockwise, starting from straight down. Their roots may be up to 100 mm
  apart, if the ribs spread by at least that gap in 60 cm.
- **Parallel ribs that run the same way,** to within 14°, go from left to right, looking from root to
  tip. Those that lie along one line go by where their ends are.
- **Any others** go from left to right by where their middles are, as seen from the mark.

That last rule is a guess, and so is the order of curved ribs. In a sail of mixed kinds the three can
disagree. The earlier rule then wins, and the order of drawing may matter. So look at the map before
you cut.

No piece joins a fan's last rib to its first, and a rib that leans a little to the right of straight
down comes last. A piece closes straight from tip to tip, so it can't fill a gap of over 180°.

## The ± figure

It's the furthest that a rib's middle, at 100%, and the line that you drew get from each other. With
a steady pointer it's within 3 mm of the truth, corners included, at any pace. It's gold above 12 mm.

- **The rib is fitted to the dashed line,** which passes over moves of less than 20 mm, so that
  trembling adds no length. That cuts a sharp corner, which a rib can't follow closely anyway.
- **The figure is measured from where the pointer went,** which is saved with the line, to a
  millimeter. So trembling counts toward it. If that would take over 1,000 points, it's kept only as
  finely as they allow, and the figure may leave out the trembling.
- **A browser only reports every move to a page from https or localhost.** Elsewhere it gives one
  for each frame, so a corner that's drawn between two frames is lost.
- **A line that an earlier version saved** has only its dashed line to measure from, so its figure
  is as it was. Draw it again if it has a sharp corner.

## The rigging plan

After the strips come the stays, a map, the foil patterns, and last a sheet of the building steps.
They always describe the sail at 100%, however it's pulled and whether or not it fits its suitcase.
With no ribs there's no plan, and no step about rigging.

- **A stay** is a card link, 10 mm wide, that holds a rib open. Each rib has one for the two free
  holes at its root, and one for those at its tip. They're printed full size, never with strips, and
  need no more fasteners.
- **The map** shows the numbered ribs, the foil pieces, the suitcase, and a mark at the middle of
  the suitcase's bottom edge. It's at the largest scale of 1 to a whole number at which it fits
  beside its table, with its numbers clear of its lines. A rib's number points to its tip, or to a
  pivot if other ribs crowd that. The table has each rib's four free holes, in whole millimeters
  right of and above the mark.
- **A piece of foil** joins each rib to the next. Its outline runs out through the holes on the
  first rib's right side, and back through those on the next one's left. Its sheet has the rectangle
  to start from, with 20 mm to spare on every side, a drawing, and each hole's place in that
  rectangle. It's cut outside its outline, so that the holes stay whole, and comes off for folding.
  A lone rib has no pattern.
- **Ribs overlap at the root,** as in a fan, if those two sides cross at a place that's less than
  halfway from root to tip on both, counted in pairs. Each side is taken as a line through its holes
  at 100%, to 0.01 mm, and touching counts as crossing. The piece then leaves out each side's holes
  up to its last such place, and any that's right on it, and closes straight across. Its rectangle,
  drawing and tables are those of the shorter piece, and its sheet says which two holes it starts
  at. A piece that can be cut whole stays whole, as when two root holes share a place.
- **An outline that crosses itself** can't be cut, so it has no sheet and isn't drawn, and the page
  and the map say so. That goes for a shortened one too, as when ribs cross again near their tips,
  or arch apart so far that the edge from tip to tip cuts through them. A fan that's so narrow that
  its sides still cross at halfway gets the same note. An outline is judged by the whole millimeters
  that would be printed. One that touches itself or doubles back counts as crossing, but two holes
  in a row may share a place.

## The rules

Each rule says which part of it is proved. These gaps are shared by all of them:
- **The proofs stop at the figures.** That the page draws, prints and saves those figures is only
  tested. So are the totals, the scales, the messages, and that the print is legible.
- **That a rib follows your line is only tested,** and so is its ± figure.
- **A proof doesn't rule out a panic,** which is the page stopping with an error, unless it says so.

**No bar changes length while the model moves** (pose.stet, rib.stet).
- Proved: however a rib is pulled, each bar keeps its length and its pivot's place, to 0.00001 mm.
  Each pair starts exactly where the one before it ends. Laying out a rib's joints between its stops
  never panics.
- Checked on every call: that a rib's root stays within 100 m of the board, so rounding is small.
- Only tested: that no pair is turned inside out. A straight rib, the comet and the fern are measured
  on every frame as they fold and unfold.

**Motion stops at the first joint that would lock or flip** (chain.stet, travel.stet). A pair *locks*
when the end of one bar comes within 10 mm, a strip's width, of the other bar's line. It could *flip*
when its bars open to within 30° of lying in line.
- Proved: a rib has two stops, and no pull goes past them. No pair locks or flips at any 0.1 mm step
  between them. One step beyond either, a pair would, and the stop names the first such pair from
  the root. A stop is reported just when the rib rests against it. A pull of 0% reaches the folded
  stop, and 100% the opening that the rib was designed for.
- Only tested: that those 10 mm keep each strip clear of the next, that the board opens a rib as far
  as it's pulled, and that it can be pulled to its far stop.

**The sheets hold exactly one strip for every bar, with matching numbers on holes that join**
(strips.stet).
- Proved: the sheets list each bar of each rib once, with its length and its pivot's place. Two holes
  have the same number just when they join. However a rib is pulled, a strip's holes are as far apart
  as the joints with their numbers. No sheet of strips is blank, and each strip is placed whole, and
  clear of the others.
- Only tested: the size on paper. test/print.mjs prints straight ribs, a fan and the moth to PDF on
  A4, Letter and A2, and measures the page breaks, the margins, the strips, the stays and the ruler.

**A stay is never counted as a strip** (printout.stet).
- Proved: the sheets of strips come first, and no later sheet has a strip. There's nothing to print
  just when there are no ribs.
- Only tested: that the later sheets have every stay, the map, each pattern and the steps.

**Ribs that are held by their stays have the shape that the board shows at 100%** (stays.stet).
- Proved: a rib has two stays, numbered for its four free holes. A stay's holes are as far apart as
  the board has those joints at 100%, to the nearest 0.1 mm.
- Only tested: that this gives the rest of the rib its shape. The moth, the comet and the fern are
  rebuilt from their printed strips and stays, and land within 0.05 mm of the board.

**Every hole on the plan has its number from the strips, and is within a millimeter of its place at
100%** (survey.stet, sail_map.stet, pattern.stet).
- Proved: the map's table has each rib's four free holes. A pattern has every hole on its two sides,
  in order, from where the piece starts to the tips. Each hole has the strips' number, and its place
  to the nearest millimeter, from the mark or from the pattern's corner.
- Only tested: the size of a pattern's rectangle, and where its corner is.

**In a straight fan, or a row of parallel ribs, each piece of foil joins two neighbors** (stroke.stet,
order.stet).
- Proved: a new line keeps ribs clockwise if they all have the very same root, and left to right if
  they're all exactly parallel and run the same way. If just one of its ends is found to be near a
  root, that end isn't its tip.
- Only tested: that near means within 50 mm, and which end is the root otherwise. So is the order of
  ribs that miss their spot or are nearly parallel, and of a fan among other ribs. Nothing proves that
  a piece fills the gap between its ribs.

**A piece leaves out only the holes where its ribs overlap at the root, and an outline that crosses
itself gets no sheet** (pattern.stet, overlap.stet, outline.stet).
- Only tested: finding the crossings, both of an outline and of two sides before halfway. So it isn't
  proved that a fan gets its foil, or that every printed piece can be cut. Only the step that compares
  two straight edges is proved to miss no crossing.
- Proved, from the crossings that are found: a piece that can be cut whole stays whole. Otherwise,
  each side starts at the hole after its last crossing before halfway, and so loses no more than half
  of its pairs, rounded up. There's no pattern just when that finds nowhere to start, or the shorter
  outline crosses itself too.

**Each rib gets the fewest pairs that keep it within 12 mm of its line, if there's room**
(packing.stet). If there isn't, the ribs stray as little as they must for their row to fit. Within
that, they're all held to one limit on folded width, the largest with which the row fits. So the
widest rib gives way first, and a symmetrical sail stays symmetrical.
- Only tested: which ways to build a rib are tried, and measuring each one's folded size. One way is
  tried for each count of 2 to 32 pairs with which straight pairs of 50 to 240 mm bars would span the
  line. One more pair is tried too, up to 32, with 50 mm bars. That rib runs past its line, and its ±
  figure counts that. "Fewest" and "won't fit" mean among those, so a straight 16 cm gets two pairs
  where one would do.
- Proved, from those ways and their measurements: if the ribs would fit with their fewest pairs, they
  get just those. No other choice that fits has a worst rib that strays less, counting anything within
  12 mm as 12. No larger limit on width would fit. A rib that can keep to both limits has the fewest
  pairs that keep it within 12 mm there, or else the fewest that bring it nearest. The way that's
  chosen is the one that's built.

**The row of folded ribs runs along the suitcase's width, or is turned a quarter turn to run along
its depth** (packing.stet). Turned, the ribs get the pairs that they'd get unturned in a suitcase
with its sides swapped.
- If only one way fits, that's used.
- If both fit, it's the one whose worst rib strays less, counting anything within 12 mm as 12. If
  that ties, it's the one with fewer strips. If that ties too, the row isn't turned.
- If neither fits, the row isn't turned, and the ribs are folded as tightly as they can be.

The page gives the folded size as the ribs lie: first along the suitcase's width, then its depth.
- Proved, from the same ways and measurements: the ribs are said to fit just when some choice of ways
  would go side by side along either side, each rib in a rectangle of its own. That verdict agrees
  with the size that's given. Swapping the suitcase's width and depth never changes whether they fit,
  or how many strips a sail that fits has. The row is turned just when the rules above say so.
- Only tested: that ribs which fit are stowed inside the suitcase, and clear of each other.

**A drawing that's replaced can be had back** (stroke.stet, drawing.stet).
- Proved: a new line keeps the others, in their order. What a change replaces is one Undo away, and
  the 99 drawings before that are kept. Undo and Redo each move one step, and forget nothing. As
  usual, a new change forgets what could have been redone.
- Only tested: reading all that in another tab, or after a reload. That it outlasts a killed browser
  was tried by hand. The suitcase isn't covered: Undo doesn't change it, and a crash can lose a choice
  that was made in the last few seconds.

Following the pointer is only tested. A press takes the nearest handle, which then stays under a
pointer that follows its track.

Nobody has built one from cardboard yet. The model leaves out thickness and sag, ribs or distant
parts of a rib pass over each other, and the board's foil and its cords are only a picture. The
patterns have straight free edges where that foil sags, and pieces may overlap each other or a rib.

## The code

It's all in site/src, with pose's lemmas in proofs/pose.stet there. From the bottom up:

| | |
|-|-|
| The linkage | chain, travel, pose, numbering, strips |
| From a line to a rib | plane, stroke, trail, order, least_squares, fit, packing, rib, track, foil, sketches |
| The rigging plan | stays, survey, outline, overlap, pattern, sail_map, figure, printout |
| State | drawing, design, motion |
| Views | app, board, pen, scenery, paths, pull_bar, panel, workshop, paper, plan_sheets, steps |

It uses Stet's look, icons, toasts, tooltips, shortcuts and storage. It leaves out extra/undo, whose
history can't be saved, extra/zoomable, since a drag on the board has to draw, and extra/data_table,
since the ribs are a short key to the handles with nothing to sort, and the plan's tables are drawn
in a fixed order inside its SVG sheets. It has no tabs, so that the sheets are always there to
print, and no dialog, since Undo takes back Clear.
