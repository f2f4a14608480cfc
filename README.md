# Marble Track Builder

Try a marble run before you screw it to the wall. Bend a flexible track between the holes of a
pegboard, choose a solid or a hollow ball, and see where it stalls, flies off or wins the race. The
page gives race times, the lowest release that works, the releases that are safe, and a bracket list
to print.

It runs in the browser, with no server. It's written in Stet, whose pages are experimental, and has
only been tried in Chromium.

    stet run --watch                   # serves it at http://127.0.0.1:8080
    stet prove --thorough              # proves the claims
    stet test --thorough --scripts     # runs the tests
    stet release                       # writes the site to site/dist

## Using it

- **Drag a bracket** to another hole, or **pull on the track** to bend it with a new one. The arrow
  keys move a bracket too, and Enter goes from it to its tools.
- **Add** a hill, a loop or a jump. Click a stretch first to say where, or to make it a tube or a gap.
- **Let go** plays the race. Flights and trouble are drawn as soon as you change anything.
- **Slide the release** along the release zone. Green marks the places that work, and its thick
  parts are safe.
- **Measure our track** finds each ball's rolling resistance from its times on a test ramp.
- **Add a track** to race up to three, or **Copy this track** to race it against its twin.
- The wall is saved in the browser, and **Copy link** shares it.
- **Earlier walls** has every wall that a link or an example has replaced. Undo lasts only as long as
  the tab, and a browser that crashes can lose its last minute of saves. If there's no room to
  save your wall there, it stays up, the other isn't opened, and the page says why. After a save has
  failed, the wall that was last saved goes there too, since it may be another tab's.

## The rules, and how they're checked

What's proved is about the numbers. Everything on the screen is only tested, and so is the wiring
behind it: that a drag, a key or a button asks for the right change, that each ball is run on its own
track, from its own mark and at its own resistance, and that the page and the printout show the
answers for the wall as it now stands. A proof says nothing of a call that panics, and indexes and
sums are checked at run time where they aren't proved safe.

A run is worked out in steps of a few millimeters, for up to 30 seconds. **Finding what a flying ball
hits, and where it lands, is only tested,** and every rule about a flight rests on that.

Some proofs suppose a **sound course**. That's a track whose steps join up, are no longer than 2 cm
each, and have numbers of a sane size. That every course is sound is only tested, on random tracks.

**The ball never gains energy.** A ball's height, speed and spin all come from one ledger of energy.

- Proved: in any run on any track, the ledger starts with just the height of the release, its total
  never rises from one moment to a later one, all that leaves it is counted as lost, and the ball is
  never above its release.
- Proved, on a sound course: at every step, a rolling ball moves sideways just as far as its speed,
  the slope and the clock say, and keeps to the track's path from left to right. A speed under 0.1 mm
  a second counts as that. Each step of a flight follows a parabola, unless it touches a rail, which
  moves the ball sideways by at most its radius.
- Only tested: that it loses the right amounts, and so that its race time is right. So are a rolling
  ball's height on the track, which way a ball takes off and spins, how gravity turns its flight, how
  it bounces, that it goes through no rail that it took off clear of and isn't passing beside, and
  that it stalls or jams only where it should. The tests compare ramps, loops, a dome, parabolas and
  landings with textbook answers. They also follow runs on random tracks, with both balls, on every
  surface, from the first bracket and from a random mark.

**The ball leaves an open track wherever staying on would take a pull.** This is looked at every few
millimeters of track and at the mouth of each tube, and not between.

- Proved: whenever an open track would have to pull a rolling ball, it's flying at the next moment,
  even at the mouth of a tube. It starts to fly only then, or at the end of a piece. The claims work
  out that force for themselves, and call none of the code's functions for it.
- Proved: given a slope and a bend with a radius of 1 cm or more, that force is the one that Newton's
  laws give. A dip never has to pull a ball, and an overhang always has to pull a still one.
- Proved: each stretch is open or a tube just as it was chosen, a gap has no track in it, and the
  rail changes sides only at a tube or a gap.
- Only tested: that the slope and the bend are those of the path, which side the rail is on, and that
  a piece ends right at its bracket. On random tracks, one test finds the slope and the bend again
  from the path's positions. Another works out the force from the ball's positions alone, across
  brackets too, and fails on a pull of over 1% of its weight.

**A rolling ball skids when it changes walls, and only then,** as from a tube's floor to its roof.

- Proved: a ball is recorded as having skidded exactly when it has changed walls while moving, and
  gone on. A landing is no such skid, since the ball rolls again at once. A ball that takes off in a
  skid, or because the track can't hold it, keeps spinning the same way through its flight. It gains
  no energy in a skid either.
- Only tested: which wall a ball is recorded as being on, that it's then rubbed and how hard, when it
  rolls again, and what the story says. One test follows the spin through runs on random tracks, and
  checks each step against Newton's laws.

**A ball that flies forward off a loop's way out doesn't land back on its way in.**

- Proved: given where each loop's top ends, a flight is recorded as passing beside just the track that
  "Flying out of a loop" says, from its take-off to its landing, and never lands there.
- Only tested: finding where a top ends, that the ball doesn't bounce off that track either, and that
  the rest is still in its way. One test follows flights on random tracks with one loop or two.

**Brackets sit only on whole holes, and no hole is used twice.**

- Proved: this holds for every wall, across all of its tracks, whether it was made by dragging or
  read from a link. A move is refused exactly when another bracket has the hole, and changes nothing
  but that bracket's hole.
- Proved: adding or removing a bracket, or making a stretch open, a tube or a gap, leaves every other
  bracket in its hole and in its order, and every other stretch open, a tube or a gap as it was. No
  change to one track alters another.
- Proved: a new bracket is refused exactly when its hole is taken or its track has 40, and Add a
  track exactly when there are three.
- Only tested: when a gap, a hill, a loop, a jump or removing a bracket is refused.

**A dragged bracket goes to the hole under the pointer,** if that's free, however the page is scrolled
or zoomed. Pressing, dragging and letting go move neither the page nor the zoomed view. This is only
tested, on a few dozen random drags by mouse and by finger.

**A copy is its original moved straight up or down.**

- Proved: every bracket keeps its column and moves by the same number of rows, and the tubes, gaps,
  ball and chosen release are the original's. The copy is the last track, and is in the first place
  that fits, as "Copying a track" says below. It's refused exactly when there are three tracks or no
  place fits, and then nothing changes. The other tracks, the surface and the measurement stay as
  they were.
- That's about brackets, and a copy's track can still sag to the floor between them. The page then
  warns of a bulge, and a release past that point moves back to it.
- Only tested: that a ball takes the same time on a copy, on random tracks and on those where rounding
  once made a difference.

**The lowest release is the lowest mark that works.** The marks are the centimeters of the release
zone, and no other place is tried.

- Proved: the zone runs from bracket 1 until the track first reaches a gap or its finish, meets the
  floor, or stops falling on its way to a higher hole. On a sound course, each mark after the first
  is in the zone, and further along than the one before.
- Proved: a release works exactly when its ball rolls off the finish before the run's time is up,
  leaves the track only at the ends of pieces, and has no clip on its record.
- Proved: given which marks work, the one reported works, none that works is lower, none is reported
  only if none works, and the green ranges cover just those that do.
- A clip is a bounce off the track at over 0.3 m/s. That's proved of one bounce, and it's only tested
  that every clip in a run gets onto its record.
- Only tested: that the marks are a centimeter apart, and reach the end of the zone.

**A mark is safe exactly when it meets the rules** under "Safe releases", below.

- Proved: given which marks work at all three resistances, a mark is safe exactly when those rules
  say so, and none is within 3 marks of one that fails. A mark counts as working at all three exactly
  when it works at each. On Polished, Plastic and Felt, the least is half the likely one and the most
  is double. The lowest safe mark is picked as above, so no safe mark is lower.
- Only tested: that the page puts those steps together.

**A measurement gives back the times that were entered.**

- Proved: given two holes and times that are in range, a measurement is accepted exactly when it meets
  the rules under "Measuring a track", below. Every wall's measurement meets them, typed or from a
  link. By the textbook's formula for a ramp, a timed ball's three resistances give the times that
  they came from, unless the least is held at zero. No wall has a resistance below zero, and the ball
  never gains energy whatever the resistance is.
- Proved: no change to a track or to the surface alters the measurement, Measured is never chosen
  without one, and a wall that's opened keeps ours exactly when it has none.
- Only tested: that the page's own run agrees with that formula, to 0.005 s, on random ramps and on
  every shape of ramp at 20 s. So is reading the form or a link.

**The faster ball is placed higher.**

- Proved: given the times, a ball's place is one more than the number that beat it, so a tie shares
  a place. A ball that doesn't finish has no time and no place. The order of the list has every ball
  once, fastest first, with those that don't finish last. A time is its run's clock, to the nearest
  hundredth.

**A stall is shown where the ball gets no further.** Turning round on a switchback isn't one. This is
only tested, on random tracks and random switchbacks.

**No wall is lost to a link or an example,** even when storage is full. This is only tested, on a few
random sessions, some of which run out of room. That a replaced measurement can be had back is tested
on one example.

**Tubes don't move a loop's rail to the inside,** within the limit that's given below. This is only
tested: with every choice of tubes on the examples' loops and the Loop button's, and with random
tubes on random loops, running both ways.

**No piece is listed shorter than either of its walls.** This is only tested, on random tracks and
on bends whose lengths are worked out another way.

**A place that's measured from its bracket, as the list says, is within 1 cm of its mark.** This is
only tested, by running a tape measure along random tracks, and by reading the release off the page.

**Every entry in the bracket list is shown whole.** From 1024 pixels up and in print, all seven
columns are in sight, with one line for each bracket. On a phone the list scrolls sideways, and the
track, the number and the hole show without scrolling. This is only tested, on the fullest wall.

## Copying a track

Copy this track is offered whenever Add a track is. The copy is the last track, and becomes the chosen
one. It has its original's shape, tubes, gaps, ball and release, and from then on it's a track like
any other. Copying is one step to undo.

- A copy keeps its columns, and takes the first of these places that fits: two rows lower, two rows
  higher, one row lower, one row higher.
- **A place fits if every bracket is on the board and in a free hole.** The ticket speaks only of the
  board's edge, but no hole may be used twice. So a place is also passed over if any track has one of
  its holes, even the original.
- If none fits, the page says whether it's the board's edge or taken holes, and nothing changes.
- Unless the floor gets in its way, a ball takes the same time on a copy as on its original, within
  0.01 s.

At 1280 by 800, the first two race times are in sight without scrolling, on every wall, before and
after the releases are worked out. A measurement doesn't move them, since its figures are under the
race, and notices appear at the bottom left so as not to cover them. This is only tested, in one font,
on the examples and on a dozen random walls.

**A story of over 80 characters is folded,** to its first mishap, or else how it begins, and how it
ends. **Whole story** unfolds it until the wall next changes, and that can push the later times down.

## Measuring a track

Staff hang a straight, open ramp between two holes, and time a ball from rest at the top one to the
bottom one. They enter the holes, and up to five times for each ball, from 0.5 to 20 s, with two
decimals at most. The ramp is at least 100 cm long, falls by no more than 1 in 5, and takes no holes
on the wall.

- A ball's **likely** rolling resistance gives its mean time on that ramp. Its **least** gives its
  quickest time less 0.1 s, but is never below zero. Its **most** gives its slowest plus 0.1 s.
  They're shown to four decimals, and used unrounded. A ball with no times borrows the other's.
- A bad entry is refused, and so are no times at all, and a mean that beats a ball with no loss.
- Accepting chooses the surface **Measured**, where each ball races and gets its green at its own
  likely resistance. So the hollow ball can win.
- The measurement is part of the wall, and stays while another surface is chosen. Opening a wall
  that has none keeps ours, and takes that wall's surface. One with its own replaces ours, and the
  wall that had ours goes to Earlier walls, even if it's an example.

## Safe releases

On Polished, Plastic and Felt, the least resistance is half the likely one, and the most is double.
A mark is **safe** for a ball when it, and the three marks on each side, work at all three, and it
isn't in a tube. Places before bracket 1 are ignored, places past the zone's end fail, and mark 0
can always be reached.

**Only those three resistances are tried.** A safe release could still fail at one between them.

The bracket list names the surface, and gives each racing ball's time, or how its run ends, and its
safe ranges. Print is disabled until those are worked out.

## Which side the rail is on

The rail can change sides only at a tube or a gap. Each length of open track between those is hung
with its rail underneath, going by whether it ends to the left or the right of where it begins.
The same column counts as right. The length at a track's start goes by its first stretch instead,
unless that's straight up or down.

The exception is a length after the start that meets a tube, and has some of a loop's top in it. Its
rail is on the outside of that loop. **A loop's top is wherever the holes of one piece turn back
upward, and next turn forward again downward.** A switchback turns back downward, so it isn't a loop.

The limit is that holes can't show what was meant. A tube that turns a run back upward, with a
switchback as the next turn, has the shape of a wide loop, so the rail between them is put over the
ball. Make that part a tube too. And a loop that's broken by a gap, or that ends before it has come
round, isn't seen as one, so after a tube its top has the rail underneath.

## Flying out of a loop

A loop's way in and its way out stand side by side on a real wall. Its top ends at the bracket where
the holes turn forward again. **A ball that takes off going forward, at or past that bracket on the
same piece, passes beside all of that piece before the bracket, until it next lands.** After two
loops, that's the later one's bracket. In any other flight the whole track is in its way, so a ball
that falls off inside a loop lands in it.

The limit is that holes can't give distances from the wall. A ball that takes off just before that
bracket, or going backward, can still land on the other side of the crossing, and go round again. So
can one whose loop is broken by a gap. And where a turn and a switchback are taken for a wide loop, a
ball flies past the earlier track, though a real one might hit it.

## How lengths are measured

Open track is measured along its rail, which is 2 cm to one side of the holes. Each stretch of tube,
from one bracket to the next, is measured along the longer of its two walls. A gap is the straight
line between its holes. A row of the list is rounded to the nearest centimeter. A piece is the sum of
its stretches before they're rounded, and is then rounded up.

A mark's "cm along" follows the path of the ball's center, so it doesn't match those lengths round a
bend. For placing tape, the bracket list also gives the release and both ends of each safe range from
the last bracket at or before them. That's the nearest whole centimeters past it, along the wall that
the stretch is measured by. If a tube's walls are equal, it's the one where an open rail would be.

## What was decided

The brief leaves these open.

- The board has 48 by 26 holes, 5 cm apart, and stands on the floor. Balls are 4 cm across, and the
  hollow one is a thin shell. The holes mark the path of the ball's center.
- A track bends as a natural cubic spline. A ball jams in a bend with a radius under 3 cm.
- Rolling resistance is 0.005, 0.015 or 0.05 of the track's push, on Polished, Plastic and Felt.
  Those are plausible figures, and weren't measured.
- A ball never slips while it rolls on one wall, however steep the track. There's no air. So leave a
  margin on a real wall.
- A rolling ball that changes walls in a tube keeps its speed and its spin, and **skids**. The wall
  that it's on then rubs it with 0.3 of its push, in place of the rolling resistance, until its speed
  and spin match. That's the same for every surface, and 0.3 wasn't measured.
- A skid carries on through another change of walls, a turn back and the tube's end, and a ball that
  takes off in one keeps its spin. Nothing else starts such a skid. The story tells only a run's
  first, which is no mishap and doesn't stop a release from working.
- A ball that falls out of a tube keeps its own spin, whichever wall it was on.
- A ball at rest starts only on a slope that beats its rolling loss by 1 in 10,000. So on felt it
  won't start on a slope of 1 in 20.
- A ball that lands doesn't bounce, and skids at once to a roll. One that hits a rail's back, its tip
  or a corner bounces off, and one that comes between two rails too close for it can lodge there. A
  run ends at the floor, at a ball's third turn in a dip, when it has been off the track for 3
  seconds, or with the step that takes it past 30 seconds. A turn in a skid isn't counted, since the
  ball's spin may yet carry it further.
- A piece is straight at its very end, so a ball leaves an open one that ends overhanging, and can't
  finish on it.
- Each track stands at its own distance from the wall, as do the two sides of a loop's crossing. A
  rolling ball passes them all, and a flying one can hit any part of its own track, unless it's
  already passing beside that part, or is flying out of a loop. Distances from the wall aren't
  tracked, so a ball can pass beside a part at a crossing, and land on it just after.
- The rail's side is a guess, by the rule above and within its limit. Staff can't flip it.
- A release **works** if the ball finishes, flies only from the ends of pieces, and clips nothing.
  A clean jump that skips track still works. A ball that finishes after a mishap, such as flying off,
  keeps its time and its place.
- The **release zone** starts at bracket 1, and takes in each stretch, open or tube, until one ends at
  a higher hole than it began at. From there it goes on for as long as the track keeps falling. It
  never crosses a gap, and stops short of the floor.
- A ball that's let go on an uphill mark is said to roll back, and one that never moves won't start.
- Releases are tried at every centimeter of the zone, counted from bracket 1, bows and sags included.
  The lowest is the working one of least height. A higher one isn't always safer, so the green can
  have holes in it.
- A mark that's exactly at a tube's first bracket is in the tube, and one at its last isn't. A mark in
  a tube still counts as a neighbor that works.
- Measured is offered once the wall has a measurement. Only Undo removes one. Holes may be typed in
  lower case, and a time takes only digits and a point.
- An example counts as unchanged if it differs only by having our measurement. On another surface,
  Measured too, it's a changed wall and goes to Earlier walls, which gives its likely resistances.
- The wall shows the green and the safe marks of the chosen track alone. The bracket list has every
  track's safe ranges, for the balls that race on it.
- Times are to a hundredth of a second, and equal times share a place.
- A ball that falls straight onto the very end of a rail hits its tip, on whichever row it hangs.
- The risk to the last minute of saves, if the browser crashes, is accepted.

## Limits

- A time is rough if the ball nearly stalls, since it then depends on the size of the steps. A ball can
  be said to lodge while it's still moving, since a flight ends after 3 seconds. A track's mirror
  image can run differently, since the rail's side is a guess.
- A copy's green can lie along its original, where it looks like the original's.
- A double click on the bin can remove two tracks, and Backspace removes the picked bracket even
  while a menu is open. Undo takes back either.
- A swipe on the wall doesn't scroll the page. If a touch on the release slider is canceled, its
  release is shown but isn't saved.

## The code

It's all in site/src.

| Part | Files |
|-|-|
| The wall | pegboard, track, layout, measurement, entry, shapes, notation, examples |
| Geometry | vector, spline, loops, course, rails |
| Physics | energy, ball, rolling, skid, flight, run |
| The claims' terms and lemmas | support, pace, rounding |
| Answers | release, safety, story, race, parts, names, labels, drawing |
| State | workshop, selection, dragging, playback, survey, keys |
| Views | app, and the rest, each with its own style sheet |

The page uses Stet's look, icons, zoomable, data_table, undo, tabs, menus, dialog, toasts, tooltips
and shortcuts. Brackets are dragged by the page's own code, since extra/gestures is for panning and
zooming a whole picture.
