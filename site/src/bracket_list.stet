// The list to print and take to the wall.
import icons { Icon }
import extra/data_table
import ./names
import ./parts
import ./workshop

const columns: List<data_table.Column> = [
  data_table.column("track", "Track"),
  data_table.column("number", "No.", numeric: true),
  data_table.column("hole", "Hole", sortable: false),
  data_table.column("from_left", "From left (cm)", numeric: true),
  data_table.column("above_floor", "Above floor (cm)", numeric: true),
  data_table.column("tilt", "Tilt", sortable: false),
  data_table.column("onward", "On to the next", sortable: false),
]

fn all_fittings() -> List<parts.Fitting> {
  var all = List<parts.Fitting>()
  for index, lane in workshop.race.lanes {
    all.append(parts.fittings(index, workshop.layout.tracks[index].brackets, lane.course))
  }

  all
}

pub view BracketList() {
  live rows = all_fittings()
  live table = data_table.table(@rows, row => "{row.track} {row.number}", columns, is_paged: false)

  <section class="card stack" aria-label="Bracket list">
    <div class="row">
      <h2>"Bracket list"</h2>
      <button class="end screen-only" on.click={Window.print()}>
        <Icon name={icons.printer}/>"Print"
      </button>
    </div>
    for index, lane in workshop.race.lanes key index {
      lengths = parts.cut_lengths(lane.course).map(length => "{length} cm")
      count = workshop.layout.tracks[index].brackets.size
      <p class="cutting lane-{index}">
        <strong>"{names.track_name(index)}: "</strong>
        "{count} brackets, and {lengths.size.with_noun("piece", "pieces")} of track ({lengths.join(", ")}). "
        "Release {lane.mark} cm along from bracket 1."
      </p>
    }
    <data_table.Table table={@table} label="Brackets" cards={false}/>
  </section>
}

pub view Problems() {
  for index, lane in workshop.race.lanes key index {
    for problem in parts.problems(lane.course) {
      <p class="alert warning">"The {names.track_name(index).lower_ascii()} track {problem}."</p>
    }
  }
}
