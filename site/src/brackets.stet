// The brackets on the board, which are the handles that shape a track.
import ./dragging
import ./drawing { coordinates }
import ./names
import ./pegboard { Hole }
import ./selection
import ./workshop

pub view Brackets(lane: Int) {
  track = workshop.layout.tracks.get(lane) else return

  <g class="lane-{lane}">
    for index, bracket in track.brackets key index {
      <Handle lane={lane} index={index} hole={bracket.hole}/>
    }
  </g>
}

view Handle(lane: Int, index: Int, hole: Hole) {
  <g
    id={selection.bracket_id(lane, index)}
    class="bracket"
    role="button"
    tabindex="0"
    aria-label="{names.track_name(lane)} bracket {index + 1} at {hole.name()}"
    aria-pressed={selection.is_picked(lane, index)}
    transform="translate({coordinates(hole.position())})"
    on.focus={selection.pick(lane, index)}
    on.pointerdown={dragging.grab(event, :bracket, lane, index)}
    on.pointermove={}
    on.keydown={press(event, lane, index)}
  >
    <circle class="reach" r="3.4"/>
    <rect class="plate" x="-1.7" y="-1.7" width="3.4" height="3.4" rx="0.8"/>
    <text y="0.8">{index + 1}</text>
  </g>
}

fn press(event: KeyEvent, lane: Int, index: Int) {
  if event.alt or event.ctrl or event.meta { return }
  match event.key {
    "ArrowLeft" => nudge(lane, index, -1, 0)
    "ArrowRight" => nudge(lane, index, 1, 0)
    "ArrowUp" => nudge(lane, index, 0, -1)
    "ArrowDown" => nudge(lane, index, 0, 1)
    "Enter" | " " => go_to_tools(lane, index)
    else => return
  }

  event.prevent_default()
}

// Tab picks each bracket that it passes, so the way to the tools has to skip the rest.
fn go_to_tools(lane: Int, index: Int) {
  if dragging.is_dragging { return }
  selection.pick(lane, index)
  Window.focus("tools")
}

fn nudge(lane: Int, index: Int, right: Int, down: Int) {
  if dragging.is_dragging { return }
  from = workshop.layout.tracks[lane].brackets[index].hole
  to = workshop.layout.next_free(from, right, down) else return
  workshop.change(layout => layout.move_bracket(lane, index, to))
  selection.pick(lane, index)
}
