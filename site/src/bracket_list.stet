// The list to print and take to the wall.
import icons { Icon }
import extra/data_table
import ./names
import ./parts
import ./race { Lane, Racer }
import ./release { mark_ranges }
import ./survey
import ./workshop

const columns: List<data_table.Column> = [
  data_table.column("track", "Track"),
  data_table.column("number", "No.", numeric: true),
  data_table.column("hole", "Hole", sortable: false),
  data_table.column("from_left", "From left (cm)", numeric: true),
  data_table.column("above_floor", "Above floor (cm)", numeric: true),
  data_table.column("tilt", "Tilt", sortable: false),
  data_table.column("onward", "On to the next", sortable: false),
]

fn all_fittings() -> List<parts.Fitting> {
  var all = List<parts.Fitting>()
  for index, lane in workshop.race.lanes {
    all.append(parts.fittings(index, workshop.layout.tracks[index].brackets, lane.course))
  }

  all
}

fn outcome_of(racer: Racer) -> Text {
  racer.hundredths().map(names.seconds) else racer.story.end().words()
}

fn safe_ranges(racer: Racer) -> Text {
  safe = survey.safe_marks(racer.lane, racer.kind) else return "Still working out the safe ranges…"
  ranges = mark_ranges(safe)
  if ranges.is_empty() { "None is safe." } else { "Safe from {names.ranges(ranges)} cm along." }
}

fn tape_place_of(lane: Lane, mark: Int) -> parts.TapePlace {
  parts.tape_place(lane.course, lane.marks[mark])
}

// The safe ranges again, from their brackets. This is none until there's one to give.
fn where_to_tape(lane: Lane, racer: Racer) -> Text? {
  ranges = mark_ranges(try survey.safe_marks(racer.lane, racer.kind))
  if ranges.is_empty() { return none }
  names.listed(
    ranges.map(((first, last)) => tape_place_of(lane, first).words_up_to(tape_place_of(lane, last)))
  )
}

pub view BracketList() {
  live is_ready =
    workshop.race.racers.all(racer => survey.safe_marks(racer.lane, racer.kind) is not none)
  live rows = all_fittings()
  live table = data_table.table(@rows, row => "{row.track} {row.number}", columns, is_paged: false)

  <section class="card stack" aria-label="Bracket list">
    <div class="row">
      <h2>"Bracket list"</h2>
      <button class="end screen-only" disabled={not @is_ready} on.click={Window.print()}>
        <Icon name={icons.printer}/>"Print"
      </button>
    </div>
    <p class="made-of"><strong>"Surface: "</strong>{workshop.layout.surface.label}</p>
    for index, lane in workshop.race.lanes key index {
      lengths = parts.cut_lengths(lane.course).map(length => "{length} cm")
      count = workshop.layout.tracks[index].brackets.size
      <div>
        <p class="cutting lane-{index}">
          <strong>"{names.track_name(index)}: "</strong>
          "{count} brackets, and {lengths.size.with_noun("piece", "pieces")} of track ({lengths.join(", ")}). "
          "Release {lane.mark} cm along from bracket 1."
        </p>
        <p class="tape">"Tape the release {tape_place_of(lane, lane.mark).words()}."</p>
        for order, racer in workshop.race.racers key order {
          if racer.lane != index { continue }
          <p class="outcome">
            "{racer.kind.label} ball: {outcome_of(racer)}. {safe_ranges(racer)}"
          </p>
          if where_to_tape(lane, racer) is some(places) { <p class="tape">"Tape {places}."</p> }
        }
      </div>
    }
    <p class="two-ways muted">
      "The figures in “cm along” follow the ball's center, so don't place tape by them. "
      "Measure past a bracket as this list does: along the rail, or along a tube's longer wall."
    </p>
    <data_table.Table table={@table} label="Brackets" cards={false}/>
  </section>
}

pub view Problems() {
  for index, lane in workshop.race.lanes key index {
    for problem in parts.problems(lane.course) {
      <p class="alert warning">"The {names.track_name(index).lower_ascii()} track {problem}."</p>
    }
  }
}
