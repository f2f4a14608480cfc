// Which releases still work with a real track's resistance, and a real hand's aim.
import ./course { Course, Spot }
import ./energy { Kind }
import ./measurement { Resistances }
import ./race { Lane }
import ./release { works_from }
import ./run { Scene }

// A hand can miss by this many marks, either way.
const margin = 3

// The most resistance comes first, since that's the one at which most marks fail.
pub fn scenes_to_try(lane: Lane, resistances: Resistances) -> List<Scene> {
  [lane.scene(resistances.most), lane.scene(resistances.least), lane.scene(resistances.likely)]
}

pub fn works_in_all(scenes: [Scene], kind: Kind, spot: Spot) -> Bool {
  scenes.all(scene => works_from(scene, kind, spot))
}

// Whether each mark is safe, given whether each works at all three resistances.
pub fn safe_marks(course: Course, spots: [Spot], verdicts: [Bool]) -> List<Bool> {
  require verdicts.size == spots.size

  List.filled_by(spots.size, mark => {
    is_in_reach = mark == 0 or not course.edges[spots[mark].edge].is_tube
    is_in_reach
      and mark + margin < spots.size
      and verdicts[max(mark - margin, 0)..=mark + margin].all(works => works)
  })
}
