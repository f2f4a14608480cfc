# Reviews

## 2027-01-09, of 59f8463 (Copy this track)

One bug was found, in the page's layout. A wall below is the text after `?wall=`.

### What was tried

- **In Chromium, on the built page:** copying, Undo and Redo by button and by key, double clicks, the
  release slider across tracks, 1280 by 800 and 320 wide, two tabs, damaged links, 36 earlier walls,
  a link that replaces a measurement and getting it back, full storage, and printing 120 brackets.
- **Through the same rules, built as a command:** 145,000 random tracks against their copies. Clear of
  the floor, none differed in its time, in whether it works, or in its cut lengths. Nor did the green,
  the safe ranges or the lowest release, on 4,300 more. Another 140,000 were run against their mirror
  images, and searched for odd stories and flights through rails. Nothing panicked.

### Bug: the second race time is out of sight on a long, gentle track near the top of the board

- **Input:** at 1280 by 800, open `plastic.solid-120-A2-D40g-F47-G42-J6`, press Copy this track, and
  wait a second for the lowest releases.
- **Right answer:** both times of 4.35 s are in sight without scrolling. The ticket asks for that, and
  README.md promises it unless the first story runs to more than three lines. This one has two.
- **What it did:** both show at first. When the lowest releases appear, the race moves down, and
  Blue's time is wholly off the screen, from 805 to 830 pixels down.
- **Also seen** on the ramp of the ticket's case 6, hung at the top of the board. Copy the track of
  `measured_U2_X47_350-360-355_440-460.solid-0-A2-D47`. The story has one line, and the bottom of the
  screen cuts through the second 3.55 s, which is from 785 to 810.

### For the owner to decide

README.md or the ticket allows each of the first six. The first is the one most worth mending.

1. **A ball can go round one loop 15 times.** On
   `polished.solid-0-B3-M9-T18-U25-T29-N25-T21t-U26-W34-W44`, it leaves the loop's way out at U26, lands
   on the way in 3 mm later, and does so 14 times. Its race time is 8.21 s. On a real wall those two
   sides stand at different distances, but distances aren't tracked. It needs no tube:
   `polished.both-0-A3-M7-U20-T27-R30-N25-T20-T25-X35-W46` does it five times.
2. **A safe release can fail at a resistance between the three.** On
   `plastic.hollow-131-A5-B34g-E39-F15g-I13-I28-J44g-L44-N5`, mark 131 is the only safe one. Put
   `measured_U2_X47__375` for `plastic`, which gives 0.0121, and the ball clips the track at I13. It's
   rare: 4 of about 2,600 random tracks and balls with a safe range had such a mark.
3. **A copy can hang into the floor when there's room above.** `plastic.solid-0-D2-X20-V40` takes
   0.97 s. Its copy's brackets fit two rows lower, but the track sags, and the ball hits the floor. The
   page warns of the bulge. A release past that point also moves back: it's 170 cm on
   `plastic.solid-170-D2-W20-X45`, and 161 cm on its copy.
4. **A real switchback's story hides the second time.** Copy
   `plastic.solid-0-A2-C36g-C47-D43-E9g-E2-F6-G38g-H47-I43-K9g-L2-M6-N40`, which has four ramps and no
   mishap. The story takes five lines, and Blue's time starts 812 pixels down.
5. **A slow ball gets no time.** On `felt.both-0-A3-C42g-E46-G13`, the hollow ball is two holes from
   the finish at the limit of 30 s, so it has "No finish". The solid one takes 27.68 s.
6. **A track and its mirror image can differ,** since the rail's side is a guess. The ball finishes on
   `felt.solid-0-A44t-G41-J41`, and hits the floor on `felt.solid-0-A5t-G8-J8`.
7. **A double click can remove a track.** With one track, the bin appears under the right end of Copy
   this track, so a double click there makes a copy and removes it. With three, a double click on the
   bin removes the chosen track and then Red. Both are steps to undo.
8. **A twin's green is painted on its original.** Copy "Loop and leap", and Blue's green lies along
   Red's first slope, where it looks like Red's.
9. **With the browser's storage full, an example replaces the saved wall,** which doesn't reach Earlier
   walls. The page says only "Your changes couldn't be saved on this device."

## 2027-01-09, of 41b97db (second review)

One more bug was found, in pulling on the track. The first review's bug is still open.

### What was tried

- **In Chromium, on the built page:** dragging while scrolled or zoomed, touch on a phone, keys in the
  form and the menus, 16 odd measurements, the Back button after a link, and printing in dark mode.
  Over 600 random clicks, drags and keys, the page matched its saved wall at each of 20 checks. Print
  was ready within 3 s on switchbacks of up to 15 m.
- **Through the same rules, built as a command:** about 67,000 runs on the examples and tracks like
  them, with a few brackets changed, sorted by story. Nothing panicked.
- **Against a separate model that steps in time,** with its own spline, skids and landings: 6,720 runs.
  Of the 3,684 that work in both, 3,615 agree within 0.01 s and 3,667 within 0.03 s. The rest are item
  2 below. They differ on whether 24 work. In the 21 that were read, the model lacked a rule for loops
  or crossings, or the run was a close thing.

### Bug: pressing on the track can scroll the page, so a new bracket goes into the wrong hole

- **Input:** at 1280 by 800, open "A plain ramp" and scroll down 200 pixels, which brings the bracket
  list into sight. Press on the track at M24, pull it down two rows to O24, and let go.
- **Right answer:** `plastic.solid-0-D4-O24-V45`, as the same pull gives at the top of the page. The
  wall should stay where it is under the pointer.
- **What it did:** the page jumped to its top at the press, and saved `plastic.solid-0-D4-C24-V45`.
  The bracket is 12 rows too high, so the dip is a hill and the ball won't start. Undo takes it back.
- **Also seen without scrolling first.** Open `plastic.both-0-A2-Z12-M26-Z46`, press Zoom in twice, and
  pull from O23 to M22. The page jumps down 759 pixels, which takes the whole wall off the screen, and
  the bracket goes to Y22. A plain click there makes the same jump, past the Tube and Gap buttons.
- **And by touch.** At 390 by 800, scrolled down 200 pixels, pulling "A plain ramp" from P31 to T31
  puts the bracket at A31.

### For the owner to decide

README.md allows the first three.

1. **The printout measures along the track in two ways, and doesn't say so.** Lengths go by the rail or
   a tube's longer wall, and releases by the ball's center. On
   `plastic.solid-80-A3-C40t-D43t-F44t-H43t-I40-K8t-L5t-N4t-P5t-Q8-S40t-T43t-V44t-X43t-Y40-Z3`, a safe
   range starts at 457 cm, where the second tube ends. The list's rows add up to 465 cm there, so tape
   that's placed by them is 8 cm inside the tube. The safe margin is 3 cm.
2. **A ball that nearly stalls gets a time that depends on the size of the steps.**
   `felt.hollow-25-B3-E20-F36t-I40t-O35-N24-O14g-N3-U6-W20-Y46` takes 10.23 s. It takes 9.96 s with
   steps of 1 mm, and 9.76 s in the separate model. The ball stalls on
   `plastic.hollow-0-B3t-E20-F36t-I40t-L36-N24-L14g-S5-U6-W20-Y46`, and finishes in both of those.
3. **A ball is said to lodge while it's still moving,** since a flight ends after 3 s. On
   `felt.solid-37-D4t-R20-O24-L20-O14-V45`, it "Lodges behind the track at R18" with its gauge at 0.5 m/s.
4. **Backspace removes the picked bracket while a menu is open.** Click a bracket, open Examples and
   press it. The form for measuring does keep such keys from the wall.
5. **A touch that's canceled on the release slider leaves the release shown but not saved.** On "Loop
   and leap", the panel and the bracket list said 27 cm, the Tube button did nothing, and a reload gave
   0 cm. The cancel was simulated, as for an incoming call.
6. **A phone on its side can be hard to scroll.** A swipe on the wall never scrolls the page, and at
   844 by 390 the wall can fill the screen but for a narrow strip on each side.
