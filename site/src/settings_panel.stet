// The choices for one track, and the surface that they're all made of.
import icons { Icon }
import widgets/tabs
import ./layout { Surface, max_tracks }
import ./measuring { MeasureButton }
import ./names
import ./release_panel { Release }
import ./selection
import ./shapes
import ./track { Balls }
import ./workshop

fn add_track() {
  if workshop.change(layout => shapes.add_rival(edit layout)) {
    selection.pick(workshop.layout.tracks.size - 1, none)
  }
}

fn copy_track() {
  lane = selection.lane
  if workshop.change(layout => layout.copy_track(lane)) {
    selection.pick(workshop.layout.tracks.size - 1, none)
  }
}

fn remove_track() {
  lane = selection.lane
  if workshop.change(layout => layout.remove_track(lane)) { selection.pick(0, none) }
}

fn set_balls(balls: Balls) {
  lane = selection.lane
  workshop.change(layout => layout.set_balls(lane, balls))
}

fn tip_for(surface: Surface) -> Text {
  resistance = surface.resistance else return "Each ball's own rolling resistance, on every track"
  "Rolling resistance {resistance}, on every track"
}

pub view Settings() {
  live lanes = List.filled_by(workshop.layout.tracks.size, lane => lane)

  <section class="card stack" aria-label="Tracks">
    <div class="row top">
      <tabs.Tabs
        id="tracks"
        aria-label="Tracks"
        items={@lanes}
        selected={selection.lane}
        on.select={selection.pick(value, none)}
      >
        view label(lane) {
          <span class="name lane-{lane}">
            {names.track_name(lane)}if @lanes.size == 1 { " track" }
          </span>
        }
      </tabs.Tabs>
      <div class="row end actions">
        if @lanes.size < max_tracks {
          <button class="small" on.click={add_track()}>"Add a track"</button>
          <button class="small" on.click={copy_track()}>"Copy this track"</button>
        }
        if @lanes.size > 1 {
          <button
            class="ghost small icon"
            aria-label="Remove this track"
            data-tip="Remove this track"
            on.click={remove_track()}
          >
            <Icon name={icons.trash_2}/>
          </button>
        }
      </div>
    </div>
    <tabs.Panel id="tracks" class="stack">
      <div class="choice">
        "Ball"
        <div class="segmented" role="group" aria-label="Ball">
          for balls in Balls.all {
            <button aria-pressed={balls == selection.track.balls} on.click={set_balls(balls)}>
              {balls.label}
            </button>
          }
        </div>
      </div>
      <Release/>
    </tabs.Panel>
    <div class="choice surface">
      "Surface"
      <MeasureButton/>
      <div class="segmented" role="group" aria-label="Surface of every track">
        for surface in Surface.all {
          if surface == :measured and workshop.layout.measurement is none { continue }
          <button
            aria-pressed={surface == workshop.layout.surface}
            data-tip={tip_for(surface)}
            on.click={workshop.change(layout => layout.set_surface(surface))}
          >
            {surface.label}
          </button>
        }
      </div>
    </div>
  </section>
}
