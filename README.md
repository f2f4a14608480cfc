# Marble Track Builder

Try a marble run before you screw it to the wall. Bend a flexible track between the holes of a
pegboard, choose a solid or a hollow ball, and see where it stalls, flies off or wins the race. The
page gives race times, the lowest release that works, and a bracket list to print.

It runs in the browser, with no server. It's written in Stet, whose pages are experimental, and has
only been tried in Chromium.

    stet run --watch                   # serves it at http://127.0.0.1:8080
    stet prove --thorough              # proves the claims
    stet test --thorough --scripts     # runs the tests
    stet release                       # writes the site to site/dist

## Using it

- **Drag a bracket** to another hole, or **pull on the track** to bend it with a new one. The arrow
  keys move a bracket too.
- **Add** a hill, a loop or a jump. Click a stretch first to say where, or to make it a tube or a gap.
- **Let go** plays the race. Flights and trouble are drawn as soon as you change anything.
- **Slide the release** down the first slope. Green marks the places that work.
- **Add a track** to race up to three. The wall is saved in the browser, and **Copy link** shares it.

## The rules, and how they're checked

**The ball never gains energy.** A ball's height, speed and spin all come from one ledger.

- Proved: in any run on any track, the ledger's total never rises from one moment to a later one,
  all that leaves it is counted as lost, and the ball is never above its release.
- Only tested: that it loses the right amounts, and that its clock and its sideways motion agree with
  its speed. The tests compare ramps, loops, a dome, parabolas and landings with textbook answers,
  and check on random tracks that it never moves faster than its drop allows.

**The ball leaves an open track wherever staying on would take a pull.** This is looked at every few
millimeters of track.

- Proved: whenever the push that a rolling ball needs comes out negative on an open track, it's
  flying at the next moment. It starts to fly only then, or at the end of a piece. The formula for
  that push is never negative in a dip, and always is for a still ball under an overhang.
- Only tested: the slope and the bend that are fed to the formula, and finding where a flight lands.
  On random tracks, a test works out the force from the ball's positions alone, and finds no pull.

**Brackets sit only on whole holes, and no hole is used twice.**

- Proved: this holds for every layout, across all of its tracks, whether it was made by dragging or
  read from a link. A move is refused exactly when another bracket has the hole.
- Only tested: that the picture and the bracket list show that layout.

**Tubes don't move a loop's rail to the inside,** within the limit that's given below. This is only
tested: with every choice of tubes on the examples' loops and the Loop button's, and with random
tubes on random loops, running both ways.

**No piece is listed shorter than either of its walls.** This is only tested, on random tracks and
on bends whose lengths are worked out another way.

**Every entry in the bracket list is shown whole.** From 1024 pixels up and in print, all seven
columns are in sight, with one line for each bracket. On a phone the list scrolls sideways, and the
track, the number and the hole show without scrolling. This is only tested, on the fullest wall.

It's also proved that, given which release marks work, the one reported is the furthest down the
slope, and that given the times, first place goes to just those balls that nobody beats. Trying the
marks, timing the balls and everything on the screen are only tested.

## Which side the rail is on

The rail can change sides only at a tube or a gap. Each length of open track between those is hung
with its rail underneath, going by whether it ends to the left or the right of where it begins.
The same column counts as right. The length at a track's start goes by its first stretch instead,
unless that's straight up or down.

The exception is a length after the start that meets a tube, and has some of a loop's top in it. Its
rail is on the outside of that loop. **A loop's top is wherever the holes of one piece turn back
upward, and next turn forward again downward.** A switchback turns back downward, so it isn't a loop.

The limit is that holes can't show what was meant. A tube that turns a run back upward, with a
switchback as the next turn, has the shape of a wide loop, so the rail between them is put over the
ball. Make that part a tube too. And a loop that's broken by a gap, or that ends before it has come
round, isn't seen as one, so after a tube its top has the rail underneath.

## How lengths are measured

Open track is measured along its rail, which is 2 cm to one side of the holes. Each stretch of tube,
from one bracket to the next, is measured along the longer of its two walls. A gap is the straight
line between its holes. A row of the list is rounded to the nearest centimeter. A piece is the sum of
its stretches before they're rounded, and is then rounded up.

## What was decided

The brief leaves these open.

- The board has 48 by 26 holes, 5 cm apart, and stands on the floor. Balls are 4 cm across, and the
  hollow one is a thin shell. The holes mark the path of the ball's center.
- A track bends as a natural cubic spline. A ball jams in a bend with a radius under 3 cm.
- Rolling resistance is 0.005, 0.015 or 0.05 of the track's push, by surface. Those are plausible
  figures, and weren't measured.
- A ball never slips while it rolls, however steep the track, and keeps its spin if it changes walls
  in a tube. There's no air. So leave a margin on a real wall.
- A ball that lands doesn't bounce, and skids at once to a roll. One that hits a rail's back or its
  tip bounces off. A run ends at the floor, at a ball's third turn in a dip, or after 30 seconds.
- Each track stands at its own distance from the wall, as do the two sides of a loop's crossing. A
  rolling ball passes them all, and a flying one can hit any part of its own track.
- A release **works** if the ball finishes, flies only from the ends of pieces, and clips nothing.
  A ball that finishes after a mishap still gets a time and a place.
- Releases are tried at every centimeter of the first slope, up to 3 m along it. A higher one isn't
  always safer, so the green can have holes in it.
- Times are to a hundredth of a second, and equal times share a place.

## The code

It's all in site/src.

| Part | Files |
|-|-|
| The wall | pegboard, track, layout, shapes, notation, examples |
| Geometry | vector, spline, loops, course, rails |
| Physics | energy, ball, rolling, flight, run |
| Answers | release, story, race, parts, names, labels, drawing |
| State | workshop, selection, dragging, playback, survey, keys |
| Views | app, and the rest, each with its own style sheet |

The page uses Stet's look, icons, zoomable, data_table, undo, tabs, menus, toasts, tooltips and
shortcuts. It leaves out widgets/dialog, since Undo takes the place of "Are you sure?". Brackets are
dragged by the page's own code, since extra/gestures is for panning and zooming a whole picture.
