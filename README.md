# Lines That Fold Away

This web page helps you build a folding model of a solar sail from cardboard, paper fasteners and
foil. Each line that you draw becomes a *rib*: a chain of *pairs* of crossed bars, which folds into a
suitcase and spreads back into your shape, from its *root* to its *tip*. The page prints the parts.

## Run it

It's written in Stet, and needs Node 22.15 or later. The tests need Chromium too.

    stet run --watch                  # serves the page at http://127.0.0.1:8080
    stet prove --thorough
    stet test --thorough --scripts

## From a line to printed sheets

1. **Draw** in the sky, which is 2.4 m wide, or choose a sketch. Without a mouse, tab to the pen.
   Arrows move it, finely with Shift, and its line curves through the points that Space pins. Enter
   makes the rib, and Escape drops the line.
2. **Pull** a rib by its numbered handle, or with the arrow keys. The slider moves them all, from
   folded at 0% to your shape at 100%.
3. **Choose a suitcase.** The page says whether the ribs fit, and how far each strays from its line.
4. **Print everything** at 100%, and follow the steps on the last sheet. Holes that share a number
   join, and hole 214 is the 14th joint of rib 2.

### An example

Leave the Cabin bag chosen, click Clear, and press Tab to reach the pen. Then draw two ribs of 50 cm:

1. Press Space, Up ten times, and Enter.
2. Press Right ten times, Space, Down ten times, and Enter.

Each rib gets "3 pairs of 208 mm" and "±1 mm". The page says "It fits, folded to 44 × 5 cm." and
"12 strips · 4 stays · 22 fasteners · 6 sheets". The sheets are the strips of each rib, the stays,
the map, a pattern that starts from 416 × 540 mm of foil, and the steps.

## The rules

What's *proved* holds for every input, though it doesn't rule out the page stopping with an error,
unless it says so. The proofs stop at the figures. Drawing, printing and saving those is only tested,
and so are the totals, scales, messages and legibility.

### Bars keep their length, and stop before a joint would lock or flip

A pair *locks* when one bar's end comes within 10 mm, a strip's width, of the other bar's line. It
could *flip* when its bars open to within 30° of lying in line. A press takes the nearest handle,
which stays under a pointer that follows its track.

- **It's proved** that bars keep their lengths and their pivots' places to 0.00001 mm, that each pair
  starts exactly where the last one ends, and that laying them out gives no error. Every call checks
  that the root is within 100 m of the board, so that rounding is small.
- **It's proved** that no pull passes a rib's two stops, and that no pair locks or flips at any
  0.1 mm step between them. One step beyond either, a pair would, and the stop names the first from
  the root. A stop is reported just when the rib rests against it. A pull of 0% reaches the folded
  stop, and 100% the designed opening.
- **It's only tested** that no pair turns inside out, that strips clear each other, and that the board
  follows the pointer and the pull, out to the far stop.

### A rib follows its line

A rib is fitted to the dashed line, which passes over moves of less than 20 mm, so trembling adds no
length. The *± figure* is the furthest that the rib's middle, at 100%, and the pointer's own path get
from each other, trembling included. That path is saved to a millimeter. With a steady pointer, the
figure is within 3 mm at any corner and pace. It's gold above 12 mm. **All this is only tested.**

### Roots and order are settled when a line is drawn

No later line moves a root or reorders the other ribs, and a saved drawing keeps both. To change one,
remove the rib and draw it again. The *mark* is the middle of the suitcase's bottom edge.

If just one end is within 50 mm of another rib's root, that end is the root. Otherwise the root is
where the line was begun, unless the other end is nearer the mark by over a quarter of the distance
between the ends.

Two ribs are ordered by the first of these that applies, taking each as straight from root to tip:

1. Ribs from one spot make a *fan*, and go clockwise from straight down. Their roots may be 100 mm
   apart, if they spread by at least that gap in 60 cm.
2. Ribs that run the same way, to within 14°, go from left to right, looking from root to tip. If
   they lie along one line, they go by their ends.
3. Any others go from left to right by their middles, as seen from the mark.

- **It's proved** that a new line keeps the others in their order. It keeps them clockwise if all have
  the very same root, and left to right if all run exactly the same way. If just one of its ends is
  found to be near a root, that end isn't its tip.
- **The rest is only tested,** including what's near, and the order of inexact fans and parallels.

### A rib gets the fewest pairs that keep it within 12 mm of its line, if there's room

Otherwise the ribs stray as little as they must to fit. Within that, they share the largest limit on
folded width that fits, so the widest gives way first, and a symmetrical sail stays so.

The page tries each count of 2 to 32 pairs at which straight pairs of 50 to 240 mm bars would span
the line. It also tries one more pair, up to 32, with 50 mm bars. That rib runs past its line, which
its ± figure counts. Each of these is a *build*.

Folded ribs lie in one row along the suitcase's width, or are all turned to run along its depth, with
the pairs that they'd get if its sides were swapped. If both ways fit, the one whose worst rib strays
less wins, counting anything within 12 mm as 12. Ties go to fewer strips, and then to the unturned
row. If neither fits, the row is unturned, and folded as tightly as it can be. The folded size is
given along the suitcase's width first.

- **It's only tested** which builds are tried, how they're measured, and that ribs which fit are
  stowed inside the suitcase and clear of each other.
- **It's proved,** from those measurements, that ribs are said to fit just when some choice would go
  along either side, each rib in its own rectangle, and that the size given agrees. Ribs get their
  fewest pairs if those fit. No choice that fits has a worst rib that strays less, counted as above,
  and no larger limit on width fits. A rib that can keep to both limits has the fewest pairs that
  bring it within 12 mm, or else nearest. The chosen build is the one on the board, and the row is
  turned by the rule above. Swapping the suitcase's sides changes neither the verdict nor, if it
  fits, the count of strips.

### The sheets have one strip for every bar, and a plan for rigging

After the strips come the stays, a map, the foil patterns and the steps. They describe the sail at
100%, however it's pulled and whether or not it fits. With no ribs there are no sheets, and no steps
about rigging. In a high-contrast theme, the sheets keep their white paper and the board its sky.

A *stay* is a card link, 10 mm wide, that holds a rib open by the two *free holes* at its root or its
tip. Stays are printed full size, apart from the strips, and need no more fasteners.

The *map* shows the numbered ribs, the foil, the suitcase and the mark, at the largest scale of 1 to
a whole number that leaves room for its numbers and its table. A rib's number points to its tip, or
to a pivot if that's crowded. The table has the free holes, in millimeters right of and above the
mark.

- **It's proved** that each bar is listed once, with its length and its pivot's place, and that two
  holes share a number just when they join. At any pull, a strip's holes are as far apart as their
  joints. Strips are placed whole and apart, on sheets that come first and aren't blank. No later
  sheet has a strip, and there's nothing to print just when there are no ribs.
- **It's proved** that each rib has two stays, which span its free holes to the nearest 0.1 mm, and
  that the map's table has those four holes. Each hole in a table has its number from the strips,
  and its place to the nearest millimeter.
- **It's only tested** that the later sheets are all there, that stays give three of the sketches
  their shapes to 0.05 mm, and that PDFs on A4, Letter and A2 have true sizes, margins and page breaks.

### A piece of foil joins each rib to the next

Its outline runs out through the holes on one rib's right, and back through those on the next one's
left. Its sheet has a drawing, the rectangle to start from, with 20 mm to spare all round, and each
hole's place in that. It's cut outside its outline, and comes off for folding. A lone rib has none.

An outline that crosses itself can't be cut. That's judged by the printed millimeters, and includes
touching and doubling back, though two holes in a row may share a place. Such a piece is shortened if
its two sides, taken to 0.01 mm, cross or touch less than halfway along both, counted in pairs. Each
side then starts at the first hole beyond its last such place, the piece closes straight across, and
its sheet names those two holes. If that doesn't make a piece that can be cut, there's no sheet and
none on the map, and both the page and the map say so.

- **It's proved,** from the crossings that are found, that a piece stays whole if it can be cut, and
  is otherwise shortened or left out by that rule. A side loses at most half of its pairs, rounded
  up, and its table has all of its holes from there to the tip, in order.
- **It's only tested** that the crossings are found, so it isn't proved that a fan gets its foil, or
  that every printed piece can be cut. Only comparing two straight edges is proved to miss none. The
  rectangle's size and corner are only tested, and nothing proves that a piece fills its gap.

### A drawing that's replaced can be had back

Your browser keeps the suitcase, the drawing, and the drawing's last 100 changes. Undo takes those
back even after a reload or from another tab, and leaves the suitcase alone.

- **It's proved** that what a change replaces is one Undo away, with the 99 drawings before it. Undo
  and Redo move one step and forget nothing, but a new change forgets what could have been redone.
- **It's only tested** that this outlasts a reload and reaches other tabs, and that what earlier
  versions saved still opens. Killing the browser was tried by hand.

## Limits

**Drawing**
- A sail has at most nine ribs, each from 15 cm to 5 m long. Any other line is refused with a message,
  and dropped unless it's the pen's. With nine of the longest, each change takes a second or two.
- A rib can't follow a sharp corner closely. On a line with hairpins, it may stray twice as far or
  more, depending on which end is its root.
- The ± figure can miss a corner on a line that an earlier version saved, until it's redrawn. It can
  also miss one that's drawn between two frames, unless the page is on https or localhost. A path of
  over 1,000 points is kept more coarsely, so its figure may leave out trembling.
- A fan's first rib is built backward if it heads for the mark, so begin with one that doesn't.
  Parallel lines may get roots at opposite ends, if only some head for the mark or end by a root.
- The order of curved or unrelated ribs is a guess. In a mixed sail the earlier rule wins, and the
  order of drawing may matter, so look at the map before you cut.

**Folding**
- Only a joint's own neighbors stop a rib. It can curl through itself past 100%, a line that crosses
  itself overlaps when open, and a tight coil of four turns overlaps even when folded.
- "It fits" is only about the suitcase. It's said even of such a coil, and however far the ribs stray.
- Ribs are never stacked, or turned one by one. "Fewest" and "won't fit" mean among the builds that
  are tried, so a straight 16 cm gets two pairs where one would do. A slanted straight rib can fold
  up to 2 cm deeper than an upright one.

**Foil**
- No piece joins a fan's last rib to its first, and a rib that leans just right of straight down
  comes last. A piece closes straight from tip to tip, so it can't fill a gap of over 180°.
- Ribs get no piece if they cross near their tips, or arch apart so far that the edge from tip to tip
  cuts them. Nor does a fan whose sides still cross at halfway, such as two 40 cm ribs 25° apart.
- Pieces may overlap each other or a rib, and have straight edges where the board's foil sags.

**Saving and printing**
- The browser keeps about 5 MB, which nine long, trembling lines can fill before Undo has its 100
  changes. The page then says "Your changes couldn't be saved". While that shows, printing adds a
  blank last page, so dismiss it first.
- A crash can lose a suitcase that was chosen in the last few seconds, though not the drawing. The
  strips may then differ from any that you've printed.

**The model and the page**
- Nobody has built one from cardboard yet. The model leaves out thickness and sag, ribs pass over
  each other, and the board's foil and cords are only a picture.
- Stet's pages are experimental, and this one has only been tried in Chromium.

## The code

It's in site/src, and is listed here from the bottom up.

| Job | Files |
|-|-|
| The linkage | plane, chain, travel, pose, numbering, strips |
| From the pointer to a stroke | board_area, trail, stroke, roots, order, new_stroke, sketches |
| From strokes to a sail | least_squares, fit, packing, rib, sail, track, foil |
| Stays and foil patterns | stays, survey, edge, outline, overlap, pattern |
| What's printed | sheets/, starting from printout |
| State | drawing, design, motion |
| Views | app, board, pen, scenery, paths, pull_bar, panel, workshop |

A claim stands with its function, and the longer specs and lemmas are in site/src/proofs. Tests lie
beside what they test and share helpers/, and the scripts in test/ run the built page. A claim or a
test's model may look like a copy of the code. Keep them apart, so that one slip can't change both.

The page uses Stet's look, icons, toasts, tooltips, shortcuts and storage. It leaves out extra/undo,
whose history can't be saved, extra/zoomable, since a drag has to draw, and extra/data_table, since
the list of ribs has nothing to sort and the plan's tables are SVG. It has no tabs, so that the
sheets are always there to print, and no dialog, since Undo takes back Clear.
