// Undo doesn't outlast the tab, so the walls that links and examples replace are saved in a list.
import json { Json }
import storage
import ./examples { Example }
import ./layout { Layout }
import ./notation

// The walls that have to be in the list before another is opened, the older first. There can be
// two: after a save has failed, the saved wall isn't the one that's up, and may be another tab's.
pub fn must_keep(up: Layout, saved: Layout?, opened: Layout) -> List<Layout> {
  if opened == up { return [] }
  replaced: List<Layout> = if saved is some(other) and other != up { [other, up] } else { [up] }
  replaced.filter(wall => is_lost_to(wall, opened))
}

// An example can be opened again, so it's only lost if it leaves a measurement behind.
fn is_lost_to(wall: Layout, opened: Layout) -> Bool {
  is_example = Example.all.any(example => example.layout().opened_over(wall) == wall)
  loses_measurement = wall.measurement is not none and opened.measurement != wall.measurement
  opened != wall and (loses_measurement or not is_example)
}

const list_key = "marble-track-earlier"

// Walls in their notation, the oldest first.
data EarlierWalls { walls: List<Text> = [] }
EarlierWalls is Json

// The slot only follows what's in storage, whichever tab put it there. `store` does the writing.
live list = storage.slot(list_key, EarlierWalls {})

pub live all = @list.value.walls.filter_map(text => notation.read(text))

// Returns whether the wall is now in the saved list.
pub fn keep(wall: Layout) -> Bool {
  @list.read_again()
  (walls, text) = (@list.value.walls, notation.write(wall))
  walls.has(text) or store(EarlierWalls { walls: walls + [text] })
}

// This changes nothing on the page unless it succeeds. The slot's own save would list a wall that
// there was no room for, and would then stop following other tabs.
fn store(changed: EarlierWalls) -> Bool {
  // A list that can't be read is copied before it's replaced, as the slot would do.
  if @list.is_unreadable {
    unread = Storage.get(:local, list_key)
    if not Storage.set(:local, "{list_key}.unread", unread) { return false }
  }

  Storage.set(:local, list_key, json.encode(changed))
}
