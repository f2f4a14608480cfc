import random
import test_tabs { BrowserTab, css, open_tab, role }
import ./helpers { read_wall }
import ./page_helpers { bracket_count, choose_example, five_times, open_wall, saved_wall }

with test_tabs

test "the saved wall and the one that's up are each kept once, unless they can still be had" {
  (up, saved) = (read_wall("felt.solid-0-A1-K9"), read_wall("felt.solid-0-B2-C9"))
  opened = read_wall("felt.solid-0-C3-T45")
  expect must_keep(up, saved, opened) == [saved, up]
  expect must_keep(up, each(none, some(up), some(opened)), opened) == [up]
  expect must_keep(Example.ramp.layout(), saved, opened) == [saved]
  expect must_keep(up, saved, up) == []
}

test "a wall that a link replaced can be had back, after the link's tab is closed" {
  own = open_wall("felt.hollow-7-A1-G9t-K30")
  open_tab("/?wall=polished.solid-0-C3-T45").close()
  expect saved_wall(own) == "polished.solid-0-C3-T45"
  own.click("Earlier walls")
  own.click("Wall 1: 3 brackets, A1 to K30")
  expect saved_wall(own) == "felt.hollow-7-A1-G9t-K30"
}

type Step = nudge | link | example | go_back | undo | reload

fn listed_walls(tab: BrowserTab) -> List<Text> {
  if not tab.is_visible(role(:button, "Earlier walls")) { return [] }
  tab.click("Earlier walls")
  names = tab.texts(role(:menuitem))
  tab.press("escape")
  names
}

fn go_back(tab: BrowserTab, name: Str) {
  tab.click("Earlier walls")
  tab.click(name)
}

test "whatever is opened, and however often the page reloads, no wall that was made is lost" {
  set_time_limit(120s)

  // A session takes seconds in a browser, so only a few are drawn.
  var rng = random.new(u64(each(0..8))), replaced = Set<Text>()
  tab = open_wall("felt.solid-0-A1-K9")
  for count in 0..8 {
    before = saved_wall(tab)
    step = Step.all[rng.below(Step.all.size)]
    match step {
      :nudge => tab.press_in(css("#bracket-0-0"), "down")
      :link => tab.visit("/?wall=felt.solid-{count}-A1-K9")
      :example => choose_example(tab, Example.all[rng.below(Example.all.size)].title)
      :go_back => if listed_walls(tab).last() is some(name) { go_back(tab, name) }
      :undo => tab.press("ctrl+z")
      :reload => tab.reload()
    }

    is_gone = saved_wall(tab) != before and Example.all.all(example => example.text != before)
    if step is :link | :example | :go_back and is_gone { _ = replaced.add(before) }
  }

  tab.reload()
  var found = Set.of([saved_wall(tab)])
  for name in listed_walls(tab) {
    go_back(tab, name)
    _ = found.add(saved_wall(tab))
  }

  for wall in replaced { expect found.has(wall) }
}

test "earlier walls are listed once each, the latest first, and examples aren't among them" {
  tab = open_wall("felt.solid-0-A1-K9")
  expect listed_walls(tab) == []
  tab.visit("/?wall=felt.solid-0-B2-C9-M20.both-0-A5-Z9")
  choose_example(tab, "A plain ramp")
  choose_example(tab, "Switchbacks")
  go_back(tab, "Wall 1: 2 brackets, A1 to K9")
  choose_example(tab, "A plain ramp")
  expect listed_walls(tab) == ["Wall 2: 5 brackets, B2 to M20", "Wall 1: 2 brackets, A1 to K9"]
  tab.resize(320, 800)
  expect not tab.overflows_horizontally(css("html"))
}

fn with_measurement(wall: Str, measured: Str) -> Text {
  (surface, tracks) = wall.cut('.')
  "{surface}{measured}.{tracks else ""}"
}

test "a wall with no measurement keeps ours, and brings its own surface" {
  tab = open_wall("measured{five_times}.solid-0-A1-K9")
  tab.visit("/?wall=felt.solid-0-B2-C9")
  expect saved_wall(tab) == "felt{five_times}.solid-0-B2-C9"
  tab.click("Measured")
  expect saved_wall(tab) == "measured{five_times}.solid-0-B2-C9"
  expect listed_walls(tab) == ["Wall 1: 2 brackets, A1 to K9, measured at 0.0155 and 0.0287"]
}

test "going from one unchanged example to another keeps the measurement, and lists neither" {
  tab = open_wall(with_measurement(Example.ramp.text, five_times))
  for example in [Example.leap, Example.leap, Example.fastest_way, Example.hump] {
    choose_example(tab, example.title)
    expect saved_wall(tab) == with_measurement(example.text, five_times)
  }

  expect listed_walls(tab) == []
}

test "a measurement that a link replaces can be had back, though it was on an example" {
  ours = with_measurement(Example.ramp.text, five_times)
  tab = open_wall(ours)
  tab.visit("/?wall={with_measurement(Example.ramp.text, "_U2_X47_450_360")}")
  expect saved_wall(tab) == "plastic_U2_X47_450_360.solid-0-D4-V45"
  go_back(tab, "Wall 1: 2 brackets, D4 to V45, measured at 0.0155 and 0.0287")
  expect saved_wall(tab) == ours
  expect listed_walls(tab)[0] == "Wall 2: 2 brackets, D4 to V45, measured at 0.0348 and 0.0074"
  tab.resize(320, 800)
  tab.click("Earlier walls")
  for box in tab.bounding_boxes(role(:menuitem)) { expect 0.0 <= box.x <= 320.0 - box.width }
}

// Chromium lets a site's keys and values have this many characters in all.
const storage_size = 5 * 1024 * 1024

// Fills the storage until there's only room for this many more characters.
fn leave_room(tab: BrowserTab, room: Int) {
  used = tab.stored_keys(:local).sum(key => key.size + (tab.stored(:local, key) else "").size)
  tab.store(:local, "filler", "x".repeat(storage_size - used - "filler".size - room))
}

const no_room = "That wall can't be opened, because there's no room in this browser's storage to keep yours in Earlier walls."

test "with no room to keep my wall, an example or a link is refused, until there is" {
  set_time_limit(120s)

  (own, is_link) = ("plastic.solid-0-D4-O24-V45", each(false, true))
  other = if is_link { "felt.solid-0-A1-K30" } else { Example.ramp.text }
  tab = open_wall(own)
  leave_room(tab, 0)
  for _ in 0..2 {
    if is_link { tab.visit("/?wall={other}") } else { choose_example(tab, "A plain ramp") }
    expect saved_wall(tab) == own and bracket_count(tab) == 3 and tab.is_disabled("Undo")
    expect tab.has_text(css(".toast"), no_room) and not tab.has_text(css("body"), "from a link")
    expect listed_walls(tab) == [] and tab.address() == "/"
  }

  tab.reload()
  expect bracket_count(tab) == 3
  tab.store(:local, "filler", none)
  if is_link { tab.visit("/?wall={other}") } else { choose_example(tab, "A plain ramp") }
  expect saved_wall(tab) == other and tab.has_text(css("body"), "from a link") == is_link
  tab.reload()
  go_back(tab, "Wall 1: 3 brackets, D4 to V45")
  expect saved_wall(tab) == own
}

// The wall that's up, which isn't the saved one if there was no room for it.
fn shown_wall(tab: BrowserTab) -> Text {
  tab.click("Copy link")
  tab.copied()?.cut('=').1 else panic("no link was copied")
}

// Undo and a reload are left out, since they take a wall down without adding it to Earlier walls.
// A nudge only changes the wall, and gives the other steps something to keep.
const steps_that_keep_walls: List<Step> = [:nudge, :link, :example, :go_back]

test "however little room there is, a wall only comes down once it's saved in Earlier walls" {
  set_time_limit(120s)

  room = each(0, 30, 60, 90, 130, 180)
  var rng = random.new(u64(room))
  tab = open_wall("felt.solid-0-A1-C5-K9")
  leave_room(tab, room)
  for count in 0..10 {
    has_room = count >= 7
    if has_room { tab.store(:local, "filler", none) }
    step = steps_that_keep_walls[rng.below(steps_that_keep_walls.size)]

    // A link loads the page afresh.
    before = if step == :link { saved_wall(tab) } else { shown_wall(tab) }
    (linked, example) = ("felt.solid-{count}-A1-K9", Example.all[rng.below(Example.all.size)])
    match step {
      :link => tab.visit("/?wall={linked}")
      :example => choose_example(tab, example.title)
      :go_back => if listed_walls(tab).last() is some(name) { go_back(tab, name) }
      else => tab.press_in(css("#bracket-0-0"), "down")
    }

    after = shown_wall(tab)
    earlier = json.decode<EarlierWalls>(tab.stored(:local, "marble-track-earlier") else "\{}").walls
    if step != :nudge and after != before and Example.all.all(other => other.text != before) {
      expect earlier.has(before)
    }

    // The menu promises no wall that a reload would lose, and nothing is refused needlessly.
    expect listed_walls(tab).size == earlier.size
    if has_room and step == :link { expect after == linked }
    if has_room and step == :example { expect after == example.text }
  }
}

test "a tab that was refused follows another that then has room, and neither loses a wall" {
  first = open_wall("felt.solid-0-A1-C5-K9")
  leave_room(first, 0)
  choose_example(first, "A plain ramp")
  first.store(:local, "filler", none)
  second = open_tab("/?wall=felt.solid-0-B2-C9")
  expect listed_walls(first) == ["Wall 1: 3 brackets, A1 to K9"]
  choose_example(first, "A plain ramp")
  expect saved_wall(first) == Example.ramp.text
  expect listed_walls(second) == ["Wall 2: 2 brackets, B2 to C9", "Wall 1: 3 brackets, A1 to K9"]
}

test "a wall that's already among the earlier ones needs no room" {
  tab = open_wall("felt.solid-0-A1-C5-K9")
  choose_example(tab, "A plain ramp")
  go_back(tab, "Wall 1: 3 brackets, A1 to K9")
  tab.set_storage_full(true)
  choose_example(tab, "A plain ramp")
  expect bracket_count(tab) == 2
}

test "a list of earlier walls that can't be read is kept, when a new one is begun" {
  tab = open_wall("felt.solid-0-A1-C5-K9")
  tab.store(:local, "marble-track-earlier", "damaged")
  choose_example(tab, "A plain ramp")
  expect tab.stored(:local, "marble-track-earlier.unread") == "damaged"
  expect listed_walls(tab) == ["Wall 1: 3 brackets, A1 to K9"]
}

// A tab whose save has failed keeps its own wall up, and no longer shows what the others save.
test "an example doesn't lose the wall that another tab saved while this one had no room" {
  first = open_wall("felt.solid-0-A1-K9")
  leave_room(first, 0)
  first.click("Hollow")
  first.store(:local, "filler", none)
  second = open_tab("/")
  second.click("Bracket")
  expect bracket_count(first) == 2 and bracket_count(second) == 3
  choose_example(first, "A plain ramp")
  expect listed_walls(second) == ["Wall 2: 2 brackets, A1 to K9", "Wall 1: 3 brackets, A1 to K9"]
}
