// The parts of the picture that never move.
import ./drawing { board_height, board_width, margin }
import ./pegboard

pub view Pegboard() {
  <defs>
    <pattern id="holes" x="2.5" y="2.5" width="5" height="5" patternUnits="userSpaceOnUse">
      <circle class="hole" cx="2.5" cy="2.5" r="0.42"/>
    </pattern>
    <radialGradient id="steel" cx="0.35" cy="0.3" r="0.8">
      <stop offset="0" stop-color="#f4f6f8"/>
      <stop offset="0.45" stop-color="#7b8591"/>
      <stop offset="1" stop-color="#232830"/>
    </radialGradient>
  </defs>
  <rect class="plywood" width={board_width} height={board_height + 2.0} rx="1.5"/>
  <rect fill="url(#holes)" x="2.5" y="2.5" width={board_width - 5.0} height={board_height - 5.0}/>
  <rect class="floor" x={-margin} y={board_height} width={drawing.width} height={margin}/>
  <g class="rulers" aria-hidden="true">
    for column in 1..=pegboard.columns {
      <text x={column * 5} y="-1.4">{column}</text>
    }
    for row in 1..=pegboard.rows {
      <text x="-2.4" y={F64(row) * 5.0 + 0.8}>{pegboard.row_letter(row)}</text>
    }
  </g>
}
