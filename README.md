# Marble Track Builder

This page lets a museum's floor staff try a marble run before they screw it to the wall. You bend a
flexible track between the holes of a pegboard, choose a solid or a hollow ball, and see where it
stalls, flies off or wins the race. The page gives the race times, the places where a ball can
safely be let go, and a bracket list to print. It runs in the browser, with no server.

## Starting it

The page is written in Stet. Run these commands in this folder.

    stet run --watch                   # serves it at http://127.0.0.1:8080
    stet prove --thorough              # proves the claims
    stet test --thorough --scripts     # runs the tests
    stet release                       # writes the site to site/dist

## From a wall to a printed list

1. Start the page, and open <http://127.0.0.1:8080/?wall=plastic.both-0-C2-O7-T13-Q22-V32-W40-V47>.
   This wall has one track, with a steep drop and then a hill.
2. Look at **The race**. The solid ball takes 1.17 s and the hollow one 1.26 s, but the story of
   each begins "Flies off at R19." They're too fast for the hill. **Let go** plays the race.
3. Look under the **Release** slider. The green shows the releases that work, and its thick parts
   are safe. For both balls, the lowest that works is 75 cm along, and the lowest that's safe is 70.
4. Press **Use** in the solid ball's **Safe** row. Both balls now stay on the track, and take 1.57 s
   and 1.71 s.
5. Press **Print** in the bracket list. Above its table of the seven brackets, it says:

       Surface: Plastic
       Red: 7 brackets, and 1 piece of track (290 cm). Release 70 cm along from bracket 1.
       Tape the release 5 cm past bracket 2.
       Solid ball: 1.57 s. Safe from 60 to 70 cm along.
       Tape 61 cm past bracket 1 to 5 cm past bracket 2.
       Hollow ball: 1.71 s. Safe from 57 to 70 cm along.
       Tape 57 cm past bracket 1 to 5 cm past bracket 2.

To make a wall of your own, drag a bracket to another hole, or pull on the track to bend it with a
new one. The arrow keys move a bracket too, and Enter or Space goes from it to its tools. Click a
stretch to make it a tube or a gap, or to say where to add a hill, a loop or a jump. The answers
follow each change. **Add a track** and **Copy this track** give it a rival, and **Measure our
track** finds your real balls' rolling resistance. The wall is saved in the browser, and **Copy
link** shares it.

### How a wall is written

A wall is the text after `?wall=`, such as `felt.both-0-A1-C5t-D9g-F12-F20.solid-30-H2-T40`. It has
a surface and then each track, with dots between them.

- The surface is `polished`, `plastic`, `felt` or `measured`.
- A track has its balls (`solid`, `hollow` or `both`), its release in centimeters along, and then
  its brackets' holes from start to finish, with dashes between. Rows go from A at the top to Z, and
  columns from 1 at the left to 48.
- A **stretch** runs from one bracket to the next. It's open track, unless its first hole has a `t`
  for a tube or a `g` for a gap. Gaps cut a track into **pieces**.
- A measurement follows the surface, as in `measured_U2_X47_350-360_440`. That gives the test ramp's
  top and bottom, and then the solid and the hollow ball's times in hundredths of a second.

## What's proved, and what's only tested

The proofs are about the numbers. Everything on the screen is only tested, and so is the wiring
behind it: that a control asks for the right change, that each ball runs on its own track, from its
own release and at its own resistance, and that the answers shown are for the wall as it stands.
**Finding what a flying ball hits, and where it lands, is only tested,** and every rule about a
flight rests on that.

A proof says nothing of a call that panics. Some suppose a **sound course**, which is a track whose
steps join up, are at most 2 cm long and have numbers of a sane size. That every course is sound is
only tested. Many of the tests use random tracks, and the physics is also compared with textbook
answers.

**The ball never gains energy.** Its height, speed and spin all come from one ledger.

- It's proved that in any run, at any resistance, the ledger starts with just the height of the
  release and never rises. All that leaves it is counted as lost, and the ball is never above its
  release.
- It's proved, on a sound course, that a rolling ball keeps to the track's path from left to right,
  and moves sideways just as far as its speed, the slope and the clock say. A speed under 0.1 mm a
  second counts as that. Each step of a flight follows a parabola, unless it touches a rail, which
  moves the ball sideways by at most its radius.
- It's only tested that the ball loses the right amounts, and so that its race time is right. So are
  its height as it rolls, how it takes off, spins, turns in the air and bounces, that it goes
  through no rail that's in its way, and that it stalls or jams only where it should.

**The ball leaves an open track wherever staying on would take a pull.**

- It's proved that whenever the track would have to pull it, even at a tube's mouth, the ball is
  flying at the next moment. It takes off only then, or at the end of a piece. The claims work out
  that force for themselves. Given a slope and a bend with a radius of 1 cm or more, it's the one
  that Newton's laws give. A dip never has to pull a ball, and an overhang always has to pull a
  still one.
- It's proved that each stretch is open or a tube just as it was chosen, that a gap has no track in
  it, and that the rail changes sides only at a tube or a gap.
- It's only tested that the slope and the bend are those of the path, that a piece ends right at its
  bracket, and [which side the rail is on](#rails-and-loops).

**A rolling ball skids when it changes walls, and only then,** as from a tube's floor to its roof.

- It's proved that a skid is recorded exactly when a moving ball has changed walls and gone on, and
  that a landing isn't one. A ball that takes off in a skid, or because the track can't hold it,
  keeps spinning the same way through its flight.
- Which wall the ball is on, how hard it's rubbed and when it rolls again are only tested.

**A ball that [flies forward out of a loop](#rails-and-loops) doesn't land back on its way in.**

- Given where each loop's top ends, it's proved that a flight passes beside just the track that the
  rule says, and never lands there.
- Finding where a top ends is only tested. So is that the ball doesn't bounce off that track either,
  and that the rest is still in its way.

**Brackets sit only on whole holes, and no hole is used twice.**

- This is proved of every wall, across all of its tracks, whether it was dragged or read from a
  link.
- It's proved that moving, adding or removing a bracket, or changing a stretch, leaves every other
  bracket in its hole and its order, and every other stretch open, a tube or a gap as it was. No
  change to one track alters another.
- It's proved that a move is refused exactly when another bracket has the hole. A new bracket is
  refused exactly when its hole is taken or its track has 40, and Add a track exactly when there are
  three. When a gap, a hill, a loop, a jump or removing a bracket is refused is only tested.

**A copy is its original moved straight up or down,** with the same tubes, gaps, balls and release.

- This is proved, and so is that it becomes the last track, in
  [the first place that fits](#the-wall), and changes nothing else. It's refused exactly when there
  are three tracks or no place fits, and then nothing changes.
- It's only tested that a ball takes the same time on a copy, within 0.01 s, unless the floor is in
  its way.

**The lowest release is the lowest mark that works, and the safe marks leave a margin.** The words
are explained under [Releases](#releases).

- It's proved that the zone ends where its rule says, and on a sound course that the marks go along
  it in order. That they're a centimeter apart, and reach its end, is only tested.
- It's proved that a release works exactly as its rule says, going by the clips on the run's record.
  The rule for a clip is proved of one bounce. It's only tested that every clip gets on the record.
- Given which marks work at each resistance, it's proved that the safe ones are just those that the
  rule gives, and that none is within 3 marks of one that fails. For the green and the safe marks
  alike, the ranges cover just those marks, one of them is reported if there are any, and no other
  is lower. That the page puts these steps together is only tested.

**A [measurement](#surfaces-and-measuring) gives back the times that were entered.**

- Given holes and times that are in range, it's proved that a measurement is accepted exactly when
  it meets its rules, and that every wall's does. By the textbook's formula for a ramp, a timed
  ball's three resistances give the times that they came from, unless the least is held at zero.
- It's proved that no wall has a resistance below zero, and that the other surfaces' least and most
  are as their rule says. No change to a track or the surface alters the measurement, Measured is
  never chosen without one, and a wall that's opened keeps ours exactly when it has none.
- It's only tested that the page's own run agrees with that formula, to 0.005 s. So is reading the
  form or a link.

**The faster ball is placed higher.** Given the times, it's proved that a ball's place is one more
than the number that beat it, so a tie shares a place. A ball that doesn't finish has no time and no
place. The list has every ball once, fastest first and those with no time last. A time is its run's
clock, to the nearest hundredth.

**These rules are only tested.** Nor is anything in the next section proved, unless it's said to be
above.

- No wall is lost to a link or an example, even when the browser's storage is full.
- A dragged bracket goes to the hole under the pointer if that's free, however the page is scrolled
  or zoomed. Pressing, dragging and letting go move neither the page nor the zoomed view.
- A stall is shown where the ball gets no further. Turning round on a switchback isn't one.
- No piece is listed shorter than either of its walls, and tape that's placed as the list says is
  within 1 cm of its mark.
- Every entry in the bracket list is shown whole, with one line for each bracket. From 1024 pixels
  up and in print, all seven columns are in sight. On a phone the list scrolls sideways, but the
  track, the number and the hole show without scrolling.
- At 1280 by 800, the first two race times are in sight without scrolling, before and after the
  releases are worked out. A measurement doesn't move them, and notices appear at the bottom left,
  clear of them. This was tried in one font.

## The other rules

### The wall

- The board has 48 by 26 holes, 5 cm apart, and stands on the floor. The holes mark the path of the
  ball's center, which bends between them as a natural cubic spline.
- Add a track and Copy this track are offered until there are three. Each track stands at its own
  distance from the wall, so a ball meets only its own.
- A copy takes the first of these places that fits: two rows lower, two higher, one lower and one
  higher. A place fits if every bracket is on the board and in a hole that no track has, even the
  original. If none fits, the page says whether the edge or taken holes are the reason.
- A copy becomes the chosen track, and is one step to undo. From then on it's a track like any
  other.

### Links, examples and Earlier walls

- Earlier walls has every wall that a link or an example has replaced. After a save has failed, the
  wall that was last saved goes there too, since it may be another tab's.
- If there's no room to keep your wall there, it stays up, the other isn't opened, and the page says
  why.
- A link's wall is taken out of the address at once, even if it's refused or damaged.
- A wall that's opened brings its own surface. If it has a measurement too, that replaces ours.
- An unchanged example isn't kept, unless its measurement is being replaced. It counts as unchanged
  if it differs only by having our measurement, but not if it's on another surface, even Measured.
  Earlier walls gives a measured wall's likely resistances.

### Surfaces and measuring

- A ball races, and gets its green, at its **likely** rolling resistance. That's 0.005, 0.015 or
  0.05 of the track's push, on Polished, Plastic and Felt. There the **least** is half of it, and
  the **most** is double.
- To measure a track, hang a straight, open ramp between two holes, and time a ball from rest at the
  top one to the bottom one. The ramp must be at least 100 cm long, and fall by no more than 1 in 5.
  It takes no holes on the wall.
- Enter the holes, in either case, and up to five times for each ball. A time is from 0.5 to 20 s,
  in digits and a point, with two decimals at most. A bad entry is refused, and so are no times at
  all, and a mean that beats a ball with no loss.
- A ball's likely resistance then gives its mean time. Its least gives its quickest time less 0.1 s,
  but is never below zero, and its most gives its slowest plus 0.1 s. They're shown to four
  decimals, and used unrounded. A ball with no times borrows the other's.
- Accepting chooses the surface Measured, where each ball has its own resistances, so the hollow one
  can win. The measurement is part of the wall, and only Undo removes it.

### Rolling, skidding and flying

- Balls are 4 cm across, and the hollow one is a thin shell. A ball jams in a bend with a radius
  under 3 cm.
- A ball at rest starts only on a slope that beats its rolling loss by 1 in 10,000, so on felt it
  won't start on 1 in 20. One that's let go on an uphill mark is said to roll back.
- A rolling ball that changes walls keeps its speed and its spin. On every surface, the new wall
  then rubs it with 0.3 of its push, in place of the rolling resistance, until the two match. This
  skid carries on through another change of walls, a turn back and the tube's end.
- A ball that falls out of a tube keeps its own spin, whichever wall it was on.
- A ball that lands doesn't bounce, and rolls again at once. One that hits a rail's back, its tip or
  a corner bounces off, and falling straight onto a rail's very end is hitting its tip. A bounce at
  over 0.3 m/s is a **clip**. A ball can lodge between two rails that are too close for it.
- A piece is straight at its very end, so a ball leaves an open one that ends overhanging, and can't
  finish on it.
- A run that doesn't finish ends at the floor, in a jam, at the ball's third turn in a dip, after 3
  seconds off the track, or with the step that takes it past 30 seconds. A turn in a skid isn't
  counted.
- A ball that finishes after a mishap, such as flying off, keeps its time and its place. The story
  tells only a run's first skid, which is no mishap.
- A story of over 80 characters is folded to its first mishap, or else how it begins, and how it
  ends. **Whole story** unfolds it until the wall next changes, which can push the later times down.

### Rails and loops

- A **loop's top** is wherever the holes of one piece turn back upward, and next turn forward again
  downward. A switchback turns back downward, so it isn't a loop.
- Each length of open track between tubes or gaps has its rail underneath, going by whether it ends
  to the left or the right of where it begins. The same column counts as right. The length at a
  track's start goes by its first stretch instead, unless that's straight up or down.
- The exception is a length after the start that meets a tube, and has some of a loop's top in it.
  Its rail is on the outside of that loop, so tubes don't move a loop's rail to the inside.
- Where a track crosses itself, one part stands further out. A rolling ball passes the other part,
  and a flying one goes through a rail that it already overlaps.
- A ball that takes off going forward, at or past the bracket where a loop's top ends, **passes
  beside** all of that piece before the bracket, until it next lands. After two loops, the later one
  counts. In any other flight the whole track is in its way, so a ball that falls off inside a loop
  lands in it.

### Releases

- The **release zone** starts at bracket 1, and takes in each stretch, open or tube, until one ends
  at a higher hole than it began at. From there it goes on for as long as the track keeps falling.
  It never crosses a gap, and stops short of the floor. A release past its end moves back to it.
- The **marks** are the centimeters of the zone, bows and sags included. No other place is tried.
- A release **works** if the ball finishes in time, flies only from the ends of pieces, and clips
  nothing. It may skid, or jump cleanly past some track. A higher release doesn't always work
  better, so the green can have holes in it. The lowest is the one of least height.
- A mark is **safe** for a ball if it isn't in a tube, and it and the three marks on each side all
  work at the least, the likely and the most resistance. Those neighbors may be in a tube. Places
  before bracket 1 are ignored, and places past the zone's end fail.
- A mark at a tube's first bracket is in the tube, and one at its last isn't. Mark 0 can always be
  reached.
- The wall shows the green and the safe marks of the chosen track alone, and finds the green first.

### The bracket list

- The list names the surface, and gives each racing ball's time, or how its run ends, and its safe
  ranges. Print is disabled until those are worked out for every track.
- Open track is measured along its rail, which is 2 cm to one side of the holes. A stretch of tube
  is measured along its longer wall, or if they're equal, the one where an open rail would be. A gap
  is the straight line between its holes.
- A row is rounded to the nearest centimeter. A piece is the sum of its unrounded stretches, rounded
  up.
- A mark's "cm along" follows the ball's center, so it doesn't match those lengths round a bend. The
  "Tape" lines give the release and the ends of each safe range as the list measures track, to the
  nearest centimeter past the last bracket at or before them.

## Limits

- **Leave a margin on a real wall.** Here there's no air, and a ball never slips while it rolls on
  one wall, however steep. The three surfaces' resistances and the skid's 0.3 are plausible figures,
  and weren't measured.
- **Only three resistances are tried,** so a safe release could still fail at one between them.
- A run is worked out in steps of a few millimeters, and the pull on a ball is looked at only there
  and at a tube's mouth. A time is rough if the ball nearly stalls. A ball can be said to lodge
  while it's still moving, when its 3 seconds off the track are up.
- The rail's side is a guess from the holes, and staff can't flip it. So a track's mirror image can
  run differently.
- A tube that turns a run back upward, with a switchback next, is taken for a wide loop. The rail
  between them is then put over the ball, so make that part a tube too. A flying ball also passes
  beside the earlier track there, though a real one might hit it.
- A loop that's broken by a gap, or that ends before it has come round, isn't seen as one. So after
  a tube, its top has the rail underneath.
- Distances from the wall aren't tracked. A ball can land on the other side of a crossing, and go
  round again, if it takes off just before a top's end, or backward, or from a loop that's broken by
  a gap. It can also go through a rail that it overlaps, and land on that part just after.
- A copy's brackets can fit while its track sags to the floor between them. The page warns of the
  bulge.
- A copy's green can lie along its original, where it looks like the original's.
- A double click on the bin can remove two tracks, and Backspace removes the picked bracket even
  while a menu is open. Undo takes back either.
- A swipe on the wall doesn't scroll the page. If a touch on the release slider is canceled, its
  release is shown but isn't saved.
- Undo lasts only as long as the tab, and a browser that crashes can lose its last minute of saves.
- Stet's pages are experimental, and this one has only been tried in Chromium.

## The code

It's all in site/src. A module's tests are in the .tests file of the same name, and those of a
subject, such as pull, spin, tubes, twins or loop_flights, have a file of their own. They share
helpers.tests and page_helpers.tests. The claims' terms and the tests' own models are meant to stand
apart from the code that they check, so don't merge them with it.

| Part | Files |
|-|-|
| The wall | pegboard, track, layout, measurement, entry, shapes, notation, examples |
| Geometry | vector, spline, loops, course, rails |
| Physics | energy, ball, rolling, skid, flight, run |
| The claims' terms and lemmas | support, pace, rounding |
| Answers | release, safety, story, race, parts, names, labels, drawing |
| State | workshop, earlier_walls, selection, dragging, playback, survey, keys |
| Views | app, and the rest, each with its own style sheet |

The page uses Stet's look, icons, zoomable, data_table, undo, tabs, menus, dialog, toasts, tooltips
and shortcuts. Brackets are dragged by the page's own code, since extra/gestures is for panning and
zooming a whole picture.
