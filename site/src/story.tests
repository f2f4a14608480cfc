import random
import ./ball { Roll }
import ./course { Spot }
import ./energy { Kind }
import ./helpers { Trial, brackets, random_tracks, random_trials, scene_of }
import ./layout { Surface }

fn events_of(trial: Trial) -> List<Event> { Story(trial.scene.course, trial.outcome).events() }

fn story_of(text: Str, resistance: F64 = 0.0) -> List<Text> {
  scene = scene_of(text, resistance)
  Story(scene.course, run.release(scene, :solid, Spot {})).events().map(event => event.words())
}

// The ball leaves G9 at 2.05 m/s. It's 36 cm further on by row Q, and 56 cm by the floor.
expect story_of("A1-G9g-Q12-Q40") == ["Jumps from G9", "Lands at Q16", "Finishes at Q40"]
expect story_of("A1-G9g-A40-B48") == ["Jumps from G9", "Hits the floor at column 20"]
expect story_of("A40-G48g-A1-B9") == ["Jumps from G48", "Hits the floor 51 cm right of the board"]
expect story_of("A9-G1g-A40-B48") == ["Jumps from G1", "Hits the floor 51 cm left of the board"]
expect story_of("M1-A30") == ["Won't start from M1"]

test "a ball that rocks in a dip stalls once, at the height of its release" {
  [only] = story_of("K1-U20-A48") else panic("there should be one event")
  expect only.starts_with("Stalls at K")
}

test "a ball flies off a crest, and falls off an overhang" {
  expect story_of("A1-P10-N16-T22-V48")[0].starts_with("Flies off")
  expect story_of("L1-V16-Q22-L17-Q12-V18-W30")[0].starts_with("Falls off")
}

test "a ball that bounces off the back of the track says so once" {
  expect story_of("A1-G9g-C13-S15")[..2] == ["Jumps from G9", "Clips the track at L13"]
  expect story_of("A1-G9g-C13-S15").size == 3
}

test "a ball that skims the track is told as one flight" {
  expect story_of("A44-B44t-G41", 0.015) == ["Flies off at A44", "Lands at B44", "Finishes at G41"]
}

test "a ball that comes to rest on the back of the track is said to lodge there" {
  expect story_of("A6t-T45-P43", 0.015).last() == "Lodges behind the track at W43"
}

// The slope beats the loss by 1 in 5000, so the ball gains 1.4 mm/s each second, and goes 63 cm.
test "a ball is followed for 30 seconds" {
  expect story_of("M1-N21", 0.0498) == ["Is still going at N14"]
}

// This is the Switchbacks example, with its finish dragged up out of the ball's reach.
test "a ball that turns round on a switchback is said to stall on the hill that stops it" {
  expect story_of("B3-E20-F36t-I40t-L36-N24-O14g-Q3-U6-W20-N46", 0.015)
    == ["Skids at G39", "Jumps from O14", "Lands at T5", "Turns back at T5", "Stalls at T31"]
}

test "a ball that rolls to a stop the wrong way along a level piece stalls, and doesn't turn back" {
  [_, _, last] = story_of("A48-B44g-E1-E48", 0.05) else panic("there should be three events")
  expect last.starts_with("Stalls at E")
}

// A ramp that throws the ball onto a piece that runs back under it, and ends at any height.
fn switchback_trial(seed: u64, kind: Kind, surface: Surface) -> Trial {
  var rng = random.new(seed)
  (dip, finish) = (pegboard.row_letter(20 + rng.below(5)), pegboard.row_letter(5 + rng.below(22)))
  track = brackets("A{25 + rng.below(15)}-F20g-K2-{dip}{20 + rng.below(10)}-{finish}48")
  Trial(track, kind, surface, rng.below(30))
}

// How far along the track a ball is, in edges, at each moment from this one until it stops rolling.
fn progress(moments: [Ball]) -> List<F64> {
  var along = List<F64>()
  for ball in moments {
    :rolling(roll) = ball.motion else break
    along.push(F64(roll.spot.edge) + roll.spot.fraction)
  }

  along
}

test "on any track, a ball gets no further than where it stalls, and moves after it turns back" (
  seed: u64,
  kind: Kind,
  surface: Surface,
) {
  for trial in random_trials(seed, kind, surface) + [switchback_trial(seed, kind, surface)] {
    told = events_of(trial)
    for event in told {
      along = progress(trial.outcome.moments[event.moment..])
      if event.happening == :stalls { expect along.all(later => later < along[0] + 0.01) }
      if event.happening == :turns_back { expect trial.outcome.last().time > event.ball.time }
    }

    if trial.outcome.ending() == :stalled {
      expect told.last_where(event => event.happening != :skids)?.happening
        is some(:stalls | :ends(some(:stalled)))
    }
  }
}

// The tip of the first piece is 3.4 cm from the rail of the second, and the ball is 4 cm across.
test "a ball lodges between two pieces that are too close for it" {
  expect story_of("A47-G42g-E41-K41-Q37-T27", 0.015).last() == "Lodges behind the track at G42"
}

test "on any track, a ball that can't set off forward is said to roll back if it moves at all" (
  seed: u64,
  kind: Kind,
  surface: Surface,
) {
  for trial in random_trials(seed, kind, surface) {
    words = events_of(trial)[0].words()
    second = trial.outcome.moments[1]
    sets_off_backward =
      second.time == 0.0 and second.motion is :rolling(Roll { is_forward: false, .. })
    expect words.starts_with("Won't start")
      == (sets_off_backward and trial.outcome.last().time == 0.0)
    expect words.starts_with("Rolls back")
      == (sets_off_backward and trial.outcome.last().time > 0.0)
  }
}

// These are all with the hollow ball, on plastic.
fn skid_story(text: Str) -> Text {
  trial = Trial(brackets(text), :hollow, :plastic, 0)
  events_of(trial).map(event => event.words()).join(". ")
}

test "a ball that changes walls on its way back from a stall is said to stall just once" {
  expect skid_story("A38-W15t-C1t-F48") == "Stalls at B1. Skids at B1"
}

test "a ball can stall while it's still skidding" {
  expect skid_story("A34-X2t-B10") == "Skids at R3. Stalls at I7"
}

test "a ball that stops in a skid, and is carried on by its spin, hasn't stalled" {
  expect skid_story("A28-R5t-E2t-R26g-Y46-I38t-J6")
    == "Skids at C3. Jumps from R26. Hits the floor at column 33"
}

test "a ball that changes walls as it leaves a tube skids before it jumps" {
  expect skid_story("A37-X5t-F3g-O45-G17").starts_with("Skids at F3. Jumps from F3. ")
}

test "a ball that falls out of a tube without changing walls doesn't skid" {
  trial = Trial(brackets("A4t-G3-J2-P7"), :hollow, :plastic, 0)
  expect skid_story("A4t-G3-J2-P7") == "Falls off at G3. Lands at J2. Finishes at P7"
  expect trial.outcome.last().time.is_near(0.675888562, 1e-9)
}

// This goes by the ledger, where the story goes by what the ball is marked with.
test "on any track, one skid is told, in its turn, by the time that a ball's spin first slips" (
  seed: u64,
  kind: Kind,
  surface: Surface,
) {
  for trial in random_trials(seed, kind, surface) {
    told = events_of(trial)
    skids = told.filter(event => event.happening == :skids)
    expect skids.size <= 1 and every i in 1..told.size { told[i - 1].moment <= told[i].moment }
    slip = trial.outcome.moments.find_where(ball => {
      ball.motion is :rolling(_) and (ball.rim_speed() - ball.speed()).abs() > 1e-3
    }) else continue

    expect skids.size == 1 and skids[0].moment < slip and not skids[0].is_trouble()
  }
}

// A ball can skid while it skims a tube's wall, which the story tells as part of one flight.
test "a flight is drawn to its landing, though a skid is told on the way" {
  Trial { scene, outcome } = Trial(brackets("A1-G9g-Q12-Q40"), :solid, :plastic, 0)
  plain = Story(scene.course, outcome)
  skid = Event { ..plain.plot[0], happening: :skids, moment: plain.plot[0].moment + 5 }
  skidding = Story { ..plain, first_skid: skid }
  expect skidding.events()[..3].map(event => event.happening) == [:jumps, :skids, :lands]
  expect skidding.flights(outcome) == plain.flights(outcome)
}

test "on any track, a story's end tells how the run ends" (seed: u64) {
  for track in random_tracks(seed) {
    Trial { scene, outcome } = Trial(track, :hollow, :plastic, 0)
    end = Story(scene.course, outcome).end().happening
    expect end == :ends(outcome.ending()) or (end == :stalls and outcome.ending() == :stalled)
  }
}
