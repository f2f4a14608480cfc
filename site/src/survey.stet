// Tries every release mark with each ball. That's thousands of runs, so it's done a few at a time,
// once the track has been still for a moment. The chosen track's green comes first, then its safe
// marks, and then the other tracks' for the printout.
import ./energy { Kind }
import ./measurement { Resistances }
import ./race { Lane, kinds }
import ./run { Scene }
import ./safety
import ./selection
import ./track { Bracket, Track }
import ./workshop

const marks_at_a_time = 8

// What's asked of a mark. The green ones work at the ball's likely resistance.
type Demand = works(likely: F64) | is_safe(Resistances)

// A question has all that its answer depends on, so an answer can never be out of date.
data Question { kind: Kind, demand: Demand, brackets: List<Bracket> }

// `verdicts` says whether each mark meets the demand.
data Answer { question: Question, verdicts: List<Bool> }

var answers: List<Answer> = []

// The green questions that were last answered in full. Both balls' green appears at once.
var answered_green: List<Question> = []

// Whether each mark of the chosen track works. This is none until it has been tried as it stands.
pub fn green_marks(kind: Kind) -> List<Bool>? {
  if @has_green { answer_to(green_question(kind)) } else { none }
}

// Whether each mark of a track is safe, or likewise none.
pub fn safe_marks(lane: Int, kind: Kind) -> List<Bool>? {
  answer_to(safe_question(try workshop.layout.tracks.get(lane), kind))
}

fn answer_to(question: Question) -> List<Bool>? {
  @answers.first_where(answer => answer.question == question)?.verdicts
}

fn green_question(kind: Kind) -> Question {
  likely = workshop.layout.resistances(kind).likely
  Question { kind, demand: :works(likely), brackets: selection.track.brackets }
}

fn safe_question(track: Track, kind: Kind) -> Question {
  Question { kind, demand: :is_safe(workshop.layout.resistances(kind)), brackets: track.brackets }
}

// Both balls on the chosen track, and the ones that race on the others.
fn all_safe_questions() -> List<Question> {
  var all = Kind.all.map(kind => safe_question(selection.track, kind))
  for lane, track in workshop.layout.tracks {
    if lane == selection.lane { continue }
    for kind in kinds(track.balls) { all.push(safe_question(track, kind)) }
  }

  all
}

live green_questions = Kind.all.map(kind => green_question(kind))
live safe_questions = all_safe_questions()
live has_green = @answered_green == @green_questions

task find_green {
  restart on @green_questions

  await sleep(120ms)
  asked = copy @green_questions
  await answer_all(asked)
  @answered_green = asked
}

// This stands aside whenever the green is wanted.
task find_safe_marks {
  run while @has_green
  restart on @safe_questions

  // The green is drawn first.
  await sleep(1ms)
  forget_old_answers()
  await answer_all(copy @safe_questions)
}

fn forget_old_answers() {
  asked = @green_questions + @safe_questions
  @answers.retain(answer => asked.has(answer.question))
}

fn answer_all(questions: [Question]) {
  for question in questions {
    if answer_to(question) is not none { continue }
    verdicts = await work_out(question)
    @answers.push(Answer { question, verdicts })
  }
}

fn work_out(question: Question) -> List<Bool> {
  lane = Lane(Track { brackets: question.brackets })
  match question.demand {
    :works(likely) => await try_marks(lane, [lane.scene(likely)], question.kind)
    :is_safe(resistances) => {
      working = await try_marks(lane, safety.scenes_to_try(lane, resistances), question.kind)
      safety.safe_marks(lane.course, lane.marks, working)
    }
  }
}

fn try_marks(lane: Lane, scenes: [Scene], kind: Kind) -> List<Bool> {
  var found = List<Bool>()
  for spot in lane.marks {
    found.push(safety.works_in_all(scenes, kind, spot))
    if found.size % marks_at_a_time == 0 { await sleep(1ms) }
  }

  found
}
