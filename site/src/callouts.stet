// The labels on the board that point out where each ball comes to grief.
import ./labels
import ./workshop

pub view Callouts() {
  live all = labels.for_race(workshop.race)

  for index, label in @all key index {
    <line x1={label.point.x} y1={label.point.y} x2={label.middle.x} y2={label.middle.y}/>
  }
  for index, label in @all key index {
    <g class="callout lane-{label.lane}">
      <circle cx={label.point.x} cy={label.point.y} r="1.1"/>
      <rect
        x={label.middle.x - label.width() / 2.0}
        y={label.middle.y - labels.height / 2.0}
        width={label.width()}
        height={labels.height}
        rx={labels.height / 2.0}
      />
      <text x={label.middle.x} y={label.middle.y + 1.1}>{label.words}</text>
    </g>
  }
}
