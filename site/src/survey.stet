// Tries every release mark on the chosen track with each ball. That's hundreds of runs, so it's
// done a few at a time, once the track has been still for a moment.
import ./energy { Kind }
import ./race { Lane }
import ./release
import ./selection
import ./track { Bracket, Track }
import ./workshop

const runs_at_a_time = 8

// All that the answers depend on. `likely` has the resistance of each kind of ball.
data Subject { brackets: List<Bracket>, likely: List<F64> }

// `verdicts` has a list for each kind of ball, which says whether each mark works.
data Survey { subject: Subject, verdicts: List<List<Bool>> }

var latest: Survey? = none

live subject = Subject {
  brackets: selection.track.brackets,
  likely: Kind.all.map(kind => workshop.layout.resistances(kind).likely),
}

// This is none until the track that's on the wall now has been tried.
pub fn verdicts(kind: Kind) -> List<Bool>? {
  survey = try @latest
  if survey.subject == @subject { survey.verdicts[Int(kind)] } else { none }
}

task try_every_mark {
  restart on @subject

  await sleep(120ms)
  subject_now = copy @subject
  lane = Lane(Track { brackets: subject_now.brackets })
  var all = List<List<Bool>>()
  for kind in Kind.all {
    scene = lane.scene(subject_now.likely[Int(kind)])
    var found = List<Bool>()
    for spot in lane.marks {
      found.push(release.works_from(scene, kind, spot))
      if found.size % runs_at_a_time == 0 { await sleep(1ms) }
    }

    all.push(found)
  }

  @latest = Survey { subject: subject_now, verdicts: all }
}
