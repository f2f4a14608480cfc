// Every ball on the wall, let go at once.
import ./ball { Ball }
import ./course { Course, Spot }
import ./energy { Kind }
import ./layout { Layout }
import ./rails { Rails }
import ./release
import ./run { Run, Scene }
import ./story { Story }
import ./track { Balls, Track }

// A track, worked out. `mark` is its release, moved back if the zone no longer reaches it.
pub data Lane { course: Course, rails: Rails, marks: List<Spot>, mark: Int }

pub data Racer { lane: Int, kind: Kind, outcome: Run, story: Story }

pub data Race { lanes: List<Lane>, racers: List<Racer> }

pub fn kinds(balls: Balls) -> List<Kind> {
  match balls {
    :solid => [:solid]
    :hollow => [:hollow]
    :both => [:solid, :hollow]
  }
}

pub fn Lane.new(track: Track) -> Lane {
  course = Course(track.brackets)
  marks = release.marks(course)
  mark = min(track.release, marks.size - 1)
  Lane { course, rails: Rails(course), marks, mark }
}

pub fn Lane.scene(self, resistance: F64) -> Scene {
  Scene { course: @course, rails: @rails, resistance }
}

pub fn Lane.height_of(self, mark: Int) -> F64 { @course.at(@marks[mark]).position.y }

pub fn Race.new(layout: Layout) -> Race {
  lanes = layout.tracks.map(track => Lane(track))
  var racers = List<Racer>()
  for index, lane in lanes {
    for kind in kinds(layout.tracks[index].balls) {
      scene = lane.scene(layout.resistances(kind).likely)
      outcome = run.release(scene, kind, lane.marks[lane.mark])
      racers.push(Racer { lane: index, kind, outcome, story: Story(lane.course, outcome) })
    }
  }

  Race { lanes, racers }
}

pub fn Race.duration(self) -> F64 {
  @racers.map(racer => racer.outcome.last().time).max() else 0.0
}

// Races are timed to a hundredth of a second, so two balls that show the same time share a rank.
pub fn Racer.hundredths(self) -> Int? {
  claim if result is not none { @outcome.last().motion == :ended(:finished) }
  claim if @outcome.last().motion == :ended(:finished) and 0.0 <= @outcome.last().time <= 1e6 {
    result is some(shown) and (F64(shown) - 100.0 * @outcome.last().time).abs() <= 0.500001
  }

  if @outcome.ending() != :finished { return none }
  (@outcome.last().time * 100.0).round().to_int()
}

// The ball at the last moment that's no later than this time. Moments are a few millimeters apart.
pub fn Racer.at(self, time: F64) -> Ball {
  @outcome.moments[max(@outcome.moments.partition_point(ball => ball.time <= time) - 1, 0)]
}

// A racer's rank, given everyone's times. One that doesn't finish has no time and no rank.
pub fn rank(times: [Int?], racer: Int) -> Int? {
  require 0 <= racer < times.size
  claim (result is none) == (times[racer] is none)
  claim if times[racer] is some(own) {
    (result == 1) == (every time in times { time is not some(other) or own <= other })
  }

  // A rank counts every racer but those that tie, are slower or don't finish.
  claim if times[racer] is some(own) {
    result == 1 + times.size - times.count(time => time is not some(other) or own <= other)
  }

  own = try times[racer]
  1 + times.count(time => time is some(other) and other < own)
}

// A faster ball is always ranked ahead of a slower one, and a tie is never split.
pub proof fn ranks_are_fair(times: [Int?], one: Int, another: Int) {
  require 0 <= one < times.size, 0 <= another < times.size
  claim if times[one] == times[another] { rank(times, one) == rank(times, another) }
  claim if (times[one], times[another]) is (some(faster), some(slower)) and faster < slower {
    (rank(times, one), rank(times, another)) is (some(ahead), some(behind)) and ahead < behind
  }
}

// Every racer once, from the fastest to the slowest, and then those that don't finish.
pub fn finishing_order(times: [Int?]) -> List<Int> {
  claim is_permutation(result, range_list(0, times.size))
  claim every i in 1..result.size {
    times[result[i]] is not some(later)
      or (times[result[i - 1]] is some(earlier) and earlier <= later)
  }

  List
    .filled_by(times.size, racer => racer)
    .sorted_by(racer => (times[racer] is none, times[racer] else 0))
}
