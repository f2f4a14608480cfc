// The track that the controls act on, and the bracket that's picked on it.
import browser
import ./workshop

var chosen_lane = 0
var chosen_bracket: Int? = none

// An undo can take away what was chosen, so these check that it's still there.
pub live lane = if @chosen_lane < workshop.layout.tracks.size { @chosen_lane } else { 0 }

pub live bracket: Int? = if @chosen_bracket is some(index)
    and workshop.layout.has_bracket(@chosen_lane, index) {
  index
} else {
  none
}

pub live track = workshop.layout.tracks[@lane]

pub fn pick(on_lane: Int, index: Int?) {
  @chosen_lane = on_lane
  @chosen_bracket = index
}

pub fn is_picked(on_lane: Int, index: Int) -> Bool { @lane == on_lane and @bracket == index }

// Picks a bracket and gives it the focus, so that the arrow keys move it.
pub fn focus(on_lane: Int, index: Int) {
  pick(on_lane, index)
  Window.focus(bracket_id(on_lane, index))
}

// The same for a pointer, under which nothing may move. The bracket can be out of sight, and the
// browser would scroll to it.
pub action focus_in_place(on_lane: Int, index: Int) {
  restart if running

  pick(on_lane, index)
  await next_draw()
  document.get_element_by_id(bracket_id(on_lane, index))?.focus(prevent_scroll: true)
}

pub fn bracket_id(on_lane: Int, index: Int) -> HtmlName { "bracket-{on_lane}-{index}" }
