// The release point: where it is, where it could be, and the lowest that works.
import ./balls { BallPicture }
import ./dragging
import ./drawing
import ./energy { Kind }
import ./names
import ./race { kinds }
import ./release { lowest_working, working_ranges }
import ./selection
import ./survey
import ./track { Mark }
import ./workshop

live lane = workshop.race.lanes[selection.lane]

fn place_of(mark: Int) -> Text {
  "{mark} cm along, {names.centimeters(@lane.height_of(mark))} high"
}

// The wall follows the slider as a draft, so that one slide is one step to undo.
fn slide_to(mark: Int) {
  var changed = copy workshop.layout
  changed.set_release(selection.lane, Mark.of(mark) else return)
  workshop.show_draft(changed)
}

fn release_at(mark: Int) {
  (index, chosen) = (selection.lane, Mark.of(mark) else return)
  workshop.change(layout => layout.set_release(index, chosen))
}

pub view Release() {
  <label>
    <span class="heading">"Release" <output>{place_of(@lane.mark)}</output></span>
    <input
      type="range"
      aria-label="Release point"
      aria-valuetext={place_of(@lane.mark)}
      min="0"
      max={@lane.marks.size - 1}
      disabled={@lane.marks.size == 1}
      value={@lane.mark}
      on.input={slide_to(value)}
      on.change={release_at(value)}
      on.pointerup={workshop.keep_draft()}
      on.blur={if not dragging.is_dragging { workshop.keep_draft() }}
    />
  </label>
  <div class="lowest lane-{selection.lane}">
    <h3>"Lowest release that works"</h3>
    for kind in Kind.all {
      <Lowest kind={kind}/>
    }
    <small class="muted">
      "In the green, the ball stays on the track, lands every jump and finishes."
    </small>
  </div>
}

view Lowest(kind: Kind) {
  live verdicts = survey.verdicts(kind)
  live lowest = lowest_working(@lane.course, @lane.marks, try @verdicts)

  <div class="answer {kind.name}" aria-busy={@verdicts is none}>
    <svg viewBox="-2.3 -2.3 4.6 4.6" aria-hidden="true">
      <BallPicture kind={kind}/>
    </svg>
    <small class="muted">{kind.label}</small>
    <span>
      if @lowest is some(mark) {
        {place_of(mark)}
      } else if @verdicts is none {
        "Trying every point…"
      } else {
        "None works"
      }
    </span>
    <button
      class="small"
      aria-label="Use the lowest release for the {kind.name} ball"
      disabled={@lowest is none}
      on.click={release_at(@lowest else return)}
    >
      "Use"
    </button>
  </div>
  <svg
    class="ranges"
    viewBox="0 0 {@lane.marks.size} 1"
    preserveAspectRatio="none"
    aria-hidden="true"
  >
    for (first, last) in working_ranges(@verdicts else []) key first {
      <rect x={first} width={last - first + 1} height="1"/>
    }
  </svg>
}

// The working releases, painted beside the release zone for each ball that's on it.
pub view WorkingStripes() {
  for order, kind in kinds(selection.track.balls) key order {
    for (first, last) in working_ranges(survey.verdicts(kind) else []) key first {
      <path
        class="stripe {kind.name}"
        d={drawing.beside(
          @lane.course,
          @lane.marks[first..=last],
          0.034 + 0.014 * F64(order),
        )}
      />
    }
  }
}
