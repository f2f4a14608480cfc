// The release point: where it is, where it could be, the lowest that works and the lowest that's
// safe.
import ./balls { BallPicture }
import ./dragging
import ./drawing
import ./energy { Kind }
import ./names
import ./race { kinds }
import ./release { lowest_mark, mark_ranges }
import ./selection
import ./survey
import ./track { Mark }
import ./workshop

live lane = workshop.race.lanes[selection.lane]

fn mark_in_words(mark: Int) -> Text {
  "{mark} cm along, {names.centimeters(@lane.height_of(mark))} high"
}

// The wall follows the slider as a draft, so that one slide is one step to undo.
fn slide_to(mark: Int) {
  var changed = copy workshop.layout
  changed.set_release(selection.lane, Mark.of(mark) else return)
  workshop.show_draft(changed)
}

fn release_at(mark: Int) {
  (index, chosen) = (selection.lane, Mark.of(mark) else return)
  workshop.change(layout => layout.set_release(index, chosen))
}

pub view Release() {
  <label>
    <span class="heading">"Release" <output>{mark_in_words(@lane.mark)}</output></span>
    <input
      type="range"
      aria-label="Release point"
      aria-valuetext={mark_in_words(@lane.mark)}
      min="0"
      max={@lane.marks.size - 1}
      disabled={@lane.marks.size == 1}
      value={@lane.mark}
      on.input={slide_to(value)}
      on.change={release_at(value)}
      on.pointerup={workshop.keep_draft()}
      on.blur={if not dragging.is_dragging { workshop.keep_draft() }}
    />
  </label>
  <div class="lowest lane-{selection.lane}">
    <h3>"Lowest release that works, and lowest that's safe"</h3>
    for kind in Kind.all {
      <Answers kind={kind}/>
    }
    <small class="muted">
      "In the green, the ball stays on the track, lands every jump and finishes. "
      "The thick parts are safe: they leave a margin, and a hand can reach them."
    </small>
  </div>
}

view Answers(kind: Kind) {
  live green = survey.green_marks(kind)
  live safe = survey.safe_marks(selection.lane, kind)

  <Lowest
    class="answer {kind.name}"
    verdicts={@green}
    while_trying="Trying every point…"
    if_none="None works"
    button_label="Use the lowest release for the {kind.name} ball"
  >
    <svg viewBox="-2.3 -2.3 4.6 4.6" aria-hidden="true">
      <BallPicture kind={kind}/>
    </svg>
    <small class="muted">{kind.label}</small>
  </Lowest>
  <Lowest
    class="safe {kind.name}"
    verdicts={@safe}
    while_trying="Trying the margins…"
    if_none="None is safe"
    button_label="Use the lowest safe release for the {kind.name} ball"
  >
    <small class="muted">"Safe"</small>
  </Lowest>
  <svg
    class="ranges {kind.name}"
    viewBox="0 0 {@lane.marks.size} 1"
    preserveAspectRatio="none"
    aria-hidden="true"
  >
    for (first, last) in mark_ranges(@green else []) key first {
      <rect x={first} y="0.33" width={last - first + 1} height="0.34"/>
    }
    for (first, last) in mark_ranges(@safe else []) key first {
      <line x1={first} x2={last + 1} y1="0.5" y2="0.5"/>
    }
  </svg>
}

// A row with the lowest of the green or the safe marks. `verdicts` is none while they're tried.
view Lowest(
  verdicts: List<Bool>?,
  while_trying: Str,
  if_none: Str,
  button_label: Str,
  children: view(),
  ...div,
) {
  live lowest = lowest_mark(@lane.course, @lane.marks, try verdicts)

  <div aria-busy={verdicts is none} ...>
    children()
    <span>
      if @lowest is some(mark) {
        {mark_in_words(mark)}
      } else if verdicts is none {
        {while_trying}
      } else {
        {if_none}
      }
    </span>
    <button
      class="small"
      aria-label={button_label}
      disabled={@lowest is none}
      on.click={release_at(@lowest else return)}
    >
      "Use"
    </button>
  </div>
}

// The working releases, painted beside the release zone for each ball that's on it. The safe ones
// are painted over them, and thicker.
pub view ReleaseStripes() {
  for order, kind in kinds(selection.track.balls) key order {
    for (first, last) in mark_ranges(survey.green_marks(kind) else []) key first {
      <path class="stripe {kind.name}" d={stripe(first, last, order)}/>
    }
    for (first, last) in mark_ranges(survey.safe_marks(selection.lane, kind) else []) key first {
      <path class="safe-stripe {kind.name}" d={stripe(first, last, order)}/>
    }
  }
}

fn stripe(first: Int, last: Int, order: Int) -> Text {
  drawing.beside(@lane.course, @lane.marks[first..=last], 0.034 + 0.02 * F64(order))
}
