// The list to print and take to the wall.
import icons { Icon }
import extra/data_table
import ./names
import ./parts
import ./race { Racer }
import ./release { working_ranges }
import ./survey
import ./workshop

const columns: List<data_table.Column> = [
  data_table.column("track", "Track"),
  data_table.column("number", "No.", numeric: true),
  data_table.column("hole", "Hole", sortable: false),
  data_table.column("from_left", "From left (cm)", numeric: true),
  data_table.column("above_floor", "Above floor (cm)", numeric: true),
  data_table.column("tilt", "Tilt", sortable: false),
  data_table.column("onward", "On to the next", sortable: false),
]

fn all_fittings() -> List<parts.Fitting> {
  var all = List<parts.Fitting>()
  for index, lane in workshop.race.lanes {
    all.append(parts.fittings(index, workshop.layout.tracks[index].brackets, lane.course))
  }

  all
}

fn outcome_of(racer: Racer) -> Text {
  racer.hundredths().map(names.seconds) else racer.last_event().words()
}

fn where_to_tape(racer: Racer) -> Text {
  safe = survey.safe_marks(racer.lane, racer.kind) else return "Still working out the safe ranges…"
  ranges = working_ranges(safe)
  if ranges.is_empty() { "None is safe." } else { "Safe from {names.ranges(ranges)} cm along." }
}

pub view BracketList() {
  live is_ready =
    workshop.race.racers.all(racer => survey.safe_marks(racer.lane, racer.kind) is not none)
  live rows = all_fittings()
  live table = data_table.table(@rows, row => "{row.track} {row.number}", columns, is_paged: false)

  <section class="card stack" aria-label="Bracket list">
    <div class="row">
      <h2>"Bracket list"</h2>
      <button class="end screen-only" disabled={not @is_ready} on.click={Window.print()}>
        <Icon name={icons.printer}/>"Print"
      </button>
    </div>
    <p class="made-of"><strong>"Surface: "</strong>{workshop.layout.surface.label}</p>
    for index, lane in workshop.race.lanes key index {
      lengths = parts.cut_lengths(lane.course).map(length => "{length} cm")
      count = workshop.layout.tracks[index].brackets.size
      <div>
        <p class="cutting lane-{index}">
          <strong>"{names.track_name(index)}: "</strong>
          "{count} brackets, and {lengths.size.with_noun("piece", "pieces")} of track ({lengths.join(", ")}). "
          "Release {lane.mark} cm along from bracket 1."
        </p>
        for order, racer in workshop.race.racers key order {
          if racer.lane != index { continue }
          <p class="taping">
            "{racer.kind.label} ball: {outcome_of(racer)}. {where_to_tape(racer)}"
          </p>
        }
      </div>
    }
    <data_table.Table table={@table} label="Brackets" cards={false}/>
  </section>
}

pub view Problems() {
  for index, lane in workshop.race.lanes key index {
    for problem in parts.problems(lane.course) {
      <p class="alert warning">"The {names.track_name(index).lower_ascii()} track {problem}."</p>
    }
  }
}
