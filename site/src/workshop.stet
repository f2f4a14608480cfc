// The layout that's being worked on, its saved copy and its history.
import json { Json }
import storage
import extra/undo
import widgets/toasts
import ./examples { Example }
import ./layout { Layout, Refusal }
import ./notation
import ./race { Race }

const saved_key = "marble-track"
const set_aside_key = "marble-track-earlier"

// Walls in their notation, the oldest first.
data SetAside { walls: List<Text> = [] }
SetAside is Json

// Another tab's work replaces this one's, and Undo mustn't then erase it.
live saved = storage.slot(saved_key, "", on.outside_change: start_afresh())
live kept = notation.read(@saved.value) else Example.leap.layout()

// Undo doesn't outlast the tab, so every wall that another has replaced is saved too.
live set_aside = storage.slot(set_aside_key, SetAside {})
pub live earlier_walls = @set_aside.value.walls.filter_map(text => notation.read(text))

var history = undo.History<Layout>.new(max_steps: 200)

// The layout partway through a gesture. It's shown, but isn't saved until the gesture ends.
var draft: Layout? = none

pub live layout = @draft else @kept
pub live race = Race(@layout)
pub live is_drafting = @draft is not none
pub live can_undo = @history.can_undo()
pub live can_redo = @history.can_redo()

// Makes a change as one step of the history, or says why it can't be made.
pub fn change(make: fn(edit Layout) fails Refusal) -> ignorable Bool {
  discard_draft()
  var changed = copy @kept
  make(edit changed) catch refusal {
    toasts.show(refusal.message, kind: :warning)
    return false
  }

  replace_with(changed)
  true
}

// Puts up another wall in place of this one, which is set aside first. If there's no room for it,
// it stays up, and this says so and returns false.
pub fn open(other: Layout) -> Bool {
  opened = other.opened_over(@kept)
  for replaced in [last_saved() else @kept, @kept] {
    if opened != @kept and is_lost_to(replaced, opened) and not save_as_earlier(replaced) {
      toasts.show(
        "That wall can't be opened, because there's no room in this browser's storage to keep yours in Earlier walls.",
        kind: :error,
      )
      return false
    }
  }

  replace_with(opened)
  true
}

// After a save has failed, this isn't the wall that's up, and it may be another tab's work.
fn last_saved() -> Layout? {
  notation.read(try json.try_decode<Text>(try Storage.get(:local, saved_key)))
}

// An example can be opened again, so it's only lost if it leaves a measurement behind.
fn is_lost_to(wall: Layout, opened: Layout) -> Bool {
  is_example = Example.all.any(example => example.layout().opened_over(wall) == wall)
  loses_measurement = wall.measurement is not none and opened.measurement != wall.measurement
  opened != wall and (loses_measurement or not is_example)
}

// Returns whether the wall is now among those that are saved. It isn't saved through the slot,
// which would list it even if that failed, and would then stop following other tabs.
fn save_as_earlier(wall: Layout) -> Bool {
  @set_aside.read_again()

  // A list that can't be read is copied before it's replaced, as the slot would do.
  if @set_aside.is_unreadable {
    unread = Storage.get(:local, set_aside_key)
    if not Storage.set(:local, "{set_aside_key}.unread", unread) { return false }
  }

  (walls, text) = (@set_aside.value.walls, notation.write(wall))
  walls.has(text)
    or Storage.set(:local, set_aside_key, json.encode(SetAside { walls: walls + [text] }))
}

fn replace_with(changed: Layout) {
  discard_draft()
  if changed == @kept { return }
  @history.record(@kept)
  @saved.set(notation.write(changed))
}

pub fn show_draft(shown: Layout) { @draft = shown }

pub fn keep_draft() {
  if @draft is some(finished) { replace_with(copy finished) }
}

pub fn discard_draft() { @draft = none }

// Partway through a gesture, the gesture is the thing to undo.
pub fn undo() {
  if @is_drafting { return discard_draft() }
  var earlier = copy @kept
  if @history.undo(edit earlier) { @saved.set(notation.write(earlier)) }
}

pub fn redo() {
  discard_draft()
  var later = copy @kept
  if @history.redo(edit later) { @saved.set(notation.write(later)) }
}

fn start_afresh() {
  discard_draft()
  @history.clear()
}
