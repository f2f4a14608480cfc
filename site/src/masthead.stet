// The page's title, and the controls that act on the whole wall.
import browser
import icons { Icon }
import router
import widgets/menus
import widgets/toasts
import ./earlier_walls
import ./energy { Kind }
import ./examples { Example }
import ./layout { Layout }
import ./names
import ./notation
import ./selection
import ./workshop

// A link's wall is taken out of the address at once, so that a reload keeps later work. That goes
// for one that's damaged or refused too.
task open_link {
  text = router.query("wall") else return
  router.replace("?")
  shared = notation.read(text) else {
    toasts.show("That link is damaged, so here's your own wall.", kind: :error)
    return
  }

  if workshop.open(shared) {
    toasts.show("This wall came from a link. Undo brings back the one that you had.")
  }
}

fn open_wall(wall: Layout) {
  if workshop.open(wall) { selection.pick(0, none) }
}

// Two walls may differ only in their measurements, so those are told too.
fn summary(wall: Layout) -> Text {
  first = wall.tracks[0].brackets
  count = wall.tracks.sum(track => track.brackets.size)
  shape = "{count} brackets, {first[0].hole.name()} to {first[first.size - 1].hole.name()}"
  measured = wall.measurement else return shape
  likely = Kind.all.map(kind => names.resistance(measured.resistances(kind).likely))
  "{shape}, measured at {likely.join(" and ")}"
}

action copy_link() {
  skip if running

  page = "{window.location.origin}{window.location.pathname}"
  if await Clipboard.write("{page}?wall={notation.write(workshop.layout)}") {
    toasts.show("The link to this wall is copied.", kind: :success)
  } else {
    toasts.show("This browser wouldn't copy the link.", kind: :error)
  }
}

pub view Masthead() {
  <header class="masthead">
    <hgroup>
      <h1>"Marble Track Builder"</h1>
      <p>"Try a run here before you screw it to the wall."</p>
    </hgroup>
    <div class="row screen-only">
      <button
        class="ghost icon"
        aria-label="Undo"
        data-tip="Undo"
        disabled={not workshop.can_undo}
        on.click={workshop.undo()}
      >
        <Icon name={icons.undo_2}/>
      </button>
      <button
        class="ghost icon"
        aria-label="Redo"
        data-tip="Redo"
        disabled={not workshop.can_redo}
        on.click={workshop.redo()}
      >
        <Icon name={icons.redo_2}/>
      </button>
      <menus.Menu>
        view label() { "Examples" <Icon name={icons.chevron_down}/> }
        for example in Example.all {
          <menus.MenuItem on.click={open_wall(example.layout())}>{example.title}</menus.MenuItem>
        }
      </menus.Menu>
      if not earlier_walls.all.is_empty() { <EarlierWallsMenu/> }
      <button on.click={copy_link()}><Icon name={icons.link}/>"Copy link"</button>
    </div>
  </header>
}

view EarlierWallsMenu() {
  <menus.Menu>
    view label() { "Earlier walls" <Icon name={icons.chevron_down}/> }
    for index, wall in reverse earlier_walls.all key index {
      <menus.MenuItem on.click={open_wall(wall)}>
        <span class="earlier">"Wall {index + 1}: {summary(wall)}"</span>
      </menus.MenuItem>
    }
  </menus.Menu>
}
