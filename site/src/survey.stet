// Tries every release mark with each ball. That's thousands of runs, so it's done a few at a time,
// once the track has been still for a moment. The chosen track's green comes first, then its safe
// marks, and then the other tracks' for the printout.
import ./energy { Kind }
import ./measurement { Resistances }
import ./race { Lane, kinds }
import ./run { Scene }
import ./safety
import ./selection
import ./track { Bracket, Track }
import ./workshop

const marks_at_a_time = 8

// All that the green depends on. `likely` has the resistance of each kind of ball.
data Subject { brackets: List<Bracket>, likely: List<F64> }

// `verdicts` has a list for each kind of ball, which says whether each mark works.
data Survey { subject: Subject, verdicts: List<List<Bool>> }

// All that one ball's safe marks depend on.
data Question { brackets: List<Bracket>, kind: Kind, resistances: Resistances }

data Answer { question: Question, safe: List<Bool> }

var latest: Survey? = none
var answers: List<Answer> = []

live subject = Subject {
  brackets: selection.track.brackets,
  likely: Kind.all.map(kind => workshop.layout.resistances(kind).likely),
}

live questions = all_questions()

// This is none until the track that's on the wall now has been tried.
pub fn verdicts(kind: Kind) -> List<Bool>? {
  survey = try @latest
  if survey.subject == @subject { survey.verdicts[Int(kind)] } else { none }
}

// Whether each mark of a track is safe. This too is only ever for the wall as it stands.
pub fn safe_marks(lane: Int, kind: Kind) -> List<Bool>? {
  question = question_about(try workshop.layout.tracks.get(lane), kind)
  @answers.first_where(answer => answer.question == question)?.safe
}

fn question_about(track: Track, kind: Kind) -> Question {
  Question { brackets: track.brackets, kind, resistances: workshop.layout.resistances(kind) }
}

// Both balls on the chosen track, and the ones that race on the others.
fn all_questions() -> List<Question> {
  var all = Kind.all.map(kind => question_about(selection.track, kind))
  for lane, track in workshop.layout.tracks {
    if lane == selection.lane { continue }
    for kind in kinds(track.balls) { all.push(question_about(track, kind)) }
  }

  all
}

fn try_marks(lane: Lane, scenes: [Scene], kind: Kind) -> List<Bool> {
  var found = List<Bool>()
  for spot in lane.marks {
    found.push(safety.works_in_all(scenes, kind, spot))
    if found.size % marks_at_a_time == 0 { await sleep(1ms) }
  }

  found
}

task find_green {
  restart on @subject

  await sleep(120ms)
  subject_now = copy @subject
  lane = Lane(Track { brackets: subject_now.brackets })
  var all = List<List<Bool>>()
  for kind in Kind.all {
    all.push(await try_marks(lane, [lane.scene(subject_now.likely[Int(kind)])], kind))
  }

  @latest = Survey { subject: subject_now, verdicts: all }
}

// This stands aside whenever the green is wanted, and keeps the answers that it already has.
task find_safe_marks {
  run while @latest?.subject == @subject
  restart on @questions

  // The green is drawn first.
  await sleep(1ms)
  asked = copy @questions
  @answers.retain(answer => asked.has(answer.question))
  for question in asked {
    if @answers.any(answer => answer.question == question) { continue }
    lane = Lane(Track { brackets: question.brackets })
    found = await try_marks(lane, safety.scenes_to_try(lane, question.resistances), question.kind)
    @answers.push(Answer { question, safe: safety.safe_marks(lane.course, lane.marks, found) })
  }
}
