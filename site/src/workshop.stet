// The layout that's being worked on, its saved copy and its history.
import json
import storage
import extra/undo
import widgets/toasts
import ./earlier_walls
import ./examples { Example }
import ./layout { Layout, Refusal }
import ./notation
import ./race { Race }

const saved_key = "marble-track"

// Another tab's work replaces this one's, and Undo mustn't then erase it.
live saved = storage.slot(saved_key, "", on.outside_change: start_afresh())
live kept = notation.read(@saved.value) else Example.leap.layout()

var history = undo.History<Layout>.new(max_steps: 200)

// The layout partway through a gesture. It's shown, but isn't saved until the gesture ends.
var draft: Layout? = none

pub live layout = @draft else @kept
pub live race = Race(@layout)
pub live is_drafting = @draft is not none
pub live can_undo = @history.can_undo()
pub live can_redo = @history.can_redo()

// Makes a change as one step of the history, or says why it can't be made.
pub fn change(make: fn(edit Layout) fails Refusal) -> ignorable Bool {
  discard_draft()
  var changed = copy @kept
  make(edit changed) catch refusal {
    toasts.show(refusal.message, kind: :warning)
    return false
  }

  replace_with(changed)
  true
}

// Puts up another wall in place of this one. If there's no room to keep this one in Earlier walls,
// it stays up, and this says so and returns false.
pub fn open(other: Layout) -> Bool {
  opened = other.opened_over(@kept)
  for wall in earlier_walls.must_keep(@kept, wall_in_storage(), opened) {
    if not earlier_walls.keep(wall) {
      toasts.show(
        "That wall can't be opened, because there's no room in this browser's storage to keep yours in Earlier walls.",
        kind: :error,
      )
      return false
    }
  }

  replace_with(opened)
  true
}

// The slot can't give this, since it holds on to a wall that it has failed to save.
fn wall_in_storage() -> Layout? {
  notation.read(try json.try_decode<Text>(try Storage.get(:local, saved_key)))
}

fn replace_with(changed: Layout) {
  discard_draft()
  if changed == @kept { return }
  @history.record(@kept)
  @saved.set(notation.write(changed))
}

pub fn show_draft(shown: Layout) { @draft = shown }

pub fn keep_draft() {
  if @draft is some(finished) { replace_with(copy finished) }
}

pub fn discard_draft() { @draft = none }

// Partway through a gesture, the gesture is the thing to undo.
pub fn undo() {
  if @is_drafting { return discard_draft() }
  var earlier = copy @kept
  if @history.undo(edit earlier) { @saved.set(notation.write(earlier)) }
}

pub fn redo() {
  discard_draft()
  var later = copy @kept
  if @history.redo(edit later) { @saved.set(notation.write(later)) }
}

fn start_afresh() {
  discard_draft()
  @history.clear()
}
