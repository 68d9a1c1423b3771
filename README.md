# Lines That Fold Away

Draw a curve, and it becomes a chain of scissor joints that collapses into a suitcase and spreads
back into your shape, with foil stretched behind it. Then print its strips, and build it.

- **Draw** up to nine ribs in the sky, each from 15 cm to 5 m long. The board is 2.4 m wide.
- **Pull** a rib by its numbered handle, or with the arrow keys. The slider moves them all.
- **Choose a suitcase.** The folded ribs lie side by side in it, in one row and one layer. Each gets
  the fewest pairs that keep it within 12 mm of its line, or more or fewer if that's what makes them
  fit. The row may be turned as a whole, but ribs are never turned one by one, or stacked.
- **Print** at 100%, and join holes that share a number. Hole 214 is the 14th joint of rib 2.

The drawing and the suitcase are kept in your browser.

It's written in Stet, whose pages are experimental. It has only been tried in Chromium.

    stet run --watch                  # serves the page, and needs Node 22.15 or later
    stet prove --thorough
    stet test --thorough --scripts

## The rules

A proof here is about calls that return. It says nothing of one that panics.

**No bar changes length while the model moves** (pose.stet).
- Proved: however far a chain is open, each bar's ends are its length apart, to 0.00001 mm, and each
  pair starts exactly where the one before it ends.
- Only tested: that a pair's bars cross at their pivot holes, and that lengths survive being carried
  across the board and drawn. A page test measures a rib's bars on every frame of a fold.

**Motion stops at the first joint that would lock or flip** (chain.stet, travel.stet). A joint
*locks* when its 10 mm strips would run into their neighbors. It could *flip* when its bars open to
within 30° of lying in line.
- Proved: every pair passes the test for both all the way between a rib's two stops, the drawn shape
  is between them, and no pull goes past them. One step beyond each, the pair that's named fails it.
- Only tested: that this whole-number test matches the geometry, and that the page shows the stop.

**The sheets hold exactly one strip for every bar, with matching numbers on holes that join**
(strips.stet).
- Proved: a rib's sheets list each of its bars once, with its length and its pivot's place. Two of
  its holes have the same number just when they join, and its numbers stay within its own hundred.
  The places on a sheet are all inside it, and don't overlap.
- Only tested: that the page draws those sheets for every rib, at true size, with the holes where
  the bars on the board cross.

**The row of folded ribs runs along the suitcase's width, or is turned a quarter turn to run along
its depth** (packing.stet). Turned, the ribs get the pairs that they'd get unturned in a suitcase
with its sides swapped.
- If only one way fits, that's used.
- If both fit, it's the one whose worst rib strays less, counting anything within 12 mm as 12. If
  that ties, it's the one with fewer strips. If that ties too, the row isn't turned.
- If neither fits, the row isn't turned, and the ribs are folded as tightly as they can be.

The page gives the folded size as the ribs lie: first along the suitcase's width, then its depth.
- Proved, from the folded size of each way to build each rib: the ribs are found to fit just when
  some mix of those ways would go side by side along either side, and just when the size that's
  given is within the suitcase's. Swapping its width and depth never changes whether they fit, or
  how many strips a sail that fits has.
- Only tested: measuring those sizes and counting those strips, which way is used when both fit,
  that ribs which fit are drawn inside the suitcase and clear of each other, and what the page says.

Fitting a chain to a line is only tested. Each rib shows how far it strays from its line, since a
sharp corner or a tight scribble can't be followed closely.

Nobody has built one from cardboard yet. The model leaves out thickness and sag, ribs or distant
parts of a rib pass over each other, and the foil and its cords are only a picture.

## The code

It's all in site/src. From the bottom up:

| | |
|-|-|
| The linkage | chain, travel, pose, numbering, strips |
| From a line to a rib | plane, stroke, least_squares, fit, packing, rib, track, foil, sketches |
| State | design, motion |
| Views | app, board, scenery, paths, pull_bar, panel, workshop |

It uses Stet's look, icons, toasts, tooltips, shortcuts, storage and extra/undo. It leaves out
extra/zoomable, since a drag on the board has to draw, and extra/data_table, since the ribs are a
short key to the handles with nothing to sort. It has no tabs, so that the sheets are always there to
print, and no dialog, since Undo takes back Clear.
