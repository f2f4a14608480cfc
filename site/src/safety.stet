// Which releases still work with a real track's resistance, and a real hand's aim.
import ./course { Course, Spot }
import ./energy { Kind }
import ./measurement { Resistances }
import ./race { Lane }
import ./release { works_from }
import ./run { Scene }

// A hand can miss by this many marks, either way.
const margin = 3

// The most resistance comes first, since that's the one at which most marks fail.
pub fn scenes_to_try(lane: Lane, resistances: Resistances) -> List<Scene> {
  claim every scene in result {
    identical(scene.course, lane.course) and identical(scene.rails, lane.rails)
  }

  claim result.size == 3
    and identical(result[0].resistance, resistances.most)
    and identical(result[1].resistance, resistances.least)
    and identical(result[2].resistance, resistances.likely)

  [lane.scene(resistances.most), lane.scene(resistances.least), lane.scene(resistances.likely)]
}

pub fn works_in_all(scenes: [Scene], kind: Kind, spot: Spot) -> Bool {
  claim result == every scene in scenes { works_from(scene, kind, spot) }

  scenes.all(scene => works_from(scene, kind, spot))
}

// Whether each mark is safe, given whether each works at all three resistances.
pub fn safe_marks(course: Course, spots: [Spot], verdicts: [Bool]) -> List<Bool> {
  require verdicts.size == spots.size
  claim result.size == spots.size
  claim every mark, is_safe in result {
    is_safe
      == ((mark == 0 or not course.edges[spots[mark].edge].is_tube)
        and every place in mark - 3..=mark + 3 {
          place < 0 or (place < verdicts.size and verdicts[place])
        })
  }

  // Someone who aims at a safe mark, and is 3 cm out, never lets go where the ball would fail.
  claim every failing, works in verdicts {
    works or every mark, is_safe in result { not is_safe or (mark - failing).abs() > 3 }
  }

  List.filled_by(spots.size, mark => {
    is_in_reach = mark == 0 or not course.edges[spots[mark].edge].is_tube
    is_in_reach
      and mark + margin < spots.size
      and verdicts[max(mark - margin, 0)..=mark + margin].all(works => works)
  })
}
