// The buttons that add to a track, and those that change the picked bracket.
import icons { Icon }
import ./selection
import ./shapes { Shape }
import ./track { Span }
import ./workshop

// A drag that's under way is dropped first, since it may have picked a bracket that isn't kept.
fn site() -> (Int, Int) {
  workshop.discard_draft()
  (selection.lane, shapes.site(selection.track, selection.bracket))
}

fn add_shape(shape: Shape) {
  (lane, after) = site()
  if workshop.change(layout => shapes.add(edit layout, shape, lane, after)) {
    selection.pick(lane, none)
  }
}

fn add_bracket() {
  (lane, after) = site()
  if workshop.change(layout => shapes.split(edit layout, lane, after)) {
    selection.focus(lane, after + 1)
  }
}

fn extend() {
  lane = selection.lane
  if workshop.change(layout => shapes.extend(edit layout, lane)) {
    selection.focus(lane, selection.track.brackets.size - 1)
  }
}

fn set_span(span: Span) {
  if workshop.is_drafting { return }
  (lane, index) = (selection.lane, selection.bracket else return)
  workshop.change(layout => layout.set_span(lane, index, span))
}

pub fn remove_picked() {
  if workshop.is_drafting { return }
  (lane, index) = (selection.lane, selection.bracket else return)
  if workshop.change(layout => layout.remove_bracket(lane, index)) {
    selection.focus(lane, max(index - 1, 0))
  }
}

table glyph(shape: Shape) -> Literal {
  :hill    => "M1 17C7 17 7 7 12 7S17 17 23 17"
  :looping => "M1 18H9C19 18 19 5 12 5S5 18 15 18H23"
  :jump    => "M1 11C3 17 6 17 10 12M16 13C18 16 20 18 23 18"
}

pub view Tools() {
  <section
    id="tools"
    tabindex="-1"
    class="card stack screen-only lane-{selection.lane}"
    aria-label="Build"
  >
    <div class="row">
      <h2>"Add"</h2>
      for shape in Shape.all {
        <button on.click={add_shape(shape)}>
          <svg class="glyph" viewBox="0 0 24 24" aria-hidden="true"><path d={glyph(shape)}/></svg>
          {shape.label}
        </button>
      }
      <button on.click={add_bracket()}><Icon name={icons.square_plus}/>"Bracket"</button>
      <button on.click={extend()}><Icon name={icons.arrow_right_to_line}/>"More track"</button>
    </div>
    <div class="row picked">
      if selection.bracket is some(index) {
        <Picked index={index}/>
      } else {
        <p class="muted">
          "Drag a bracket to another hole, or pull on the track to bend it. Click a stretch to make it a tube or a gap, or to add to it."
        </p>
      }
    </div>
  </section>
}

view Picked(index: Int) {
  bracket = selection.track.brackets.get(index) else return

  <strong>"Bracket {index + 1} at {bracket.hole.name()}"</strong>
  if index + 1 < selection.track.brackets.size {
    <span class="muted">"On to bracket {index + 2}:"</span>
    <div class="segmented" role="group" aria-label="On to the next bracket">
      for span in Span.all {
        <button aria-pressed={span == bracket.onward} on.click={set_span(span)}>
          {span.label}
        </button>
      }
    </div>
  } else {
    <span class="muted">"This is the finish."</span>
  }
  <button class="ghost end" on.click={remove_picked()}>
    <Icon name={icons.trash_2}/>"Remove bracket"
  </button>
}
