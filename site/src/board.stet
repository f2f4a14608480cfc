// The picture of the wall, with its tracks.
import ./balls { Balls, Flights }
import ./drawing { margin }
import ./scenery { Pegboard }
import ./track { Bracket }
import ./workshop

pub view Board() {
  <svg
    class="board"
    viewBox="{-margin} {-margin} {drawing.width} {drawing.height}"
    role="group"
    aria-label="The pegboard"
  >
    <Pegboard/>
    for lane in 0..workshop.layout.tracks.size {
      <TrackPicture lane={lane}/>
    }
    <Flights/>
    <Balls/>
  </svg>
}

view TrackPicture(lane: Int) {
  live spans = workshop.race.lanes.get(lane).map(it => drawing.span_paths(it.scene.course)) else []

  track = workshop.layout.tracks.get(lane) else return

  <g class="track lane-{lane}">
    for span in @spans {
      <path class="channel" class.tube={span.is_tube} d={span.channel}/>
    }
    for span in @spans {
      <path class="rail" d={span.rails}/>
    }
    <Flag bracket={track.brackets[track.brackets.size - 1]}/>
    for index, bracket in track.brackets key index {
      <g class="bracket" transform="translate({drawing.coordinates(bracket.hole.position())})">
        <circle class="plate" r="1.5"/>
        <text>{index + 1}</text>
      </g>
    }
  </g>
}

view Flag(bracket: Bracket) {
  <g class="flag" transform="translate({drawing.coordinates(bracket.hole.position())})">
    <path class="pole" d="M0 0V-9.5"/>
    <path class="cloth" d="M0 -9.5h6v4.5h-6z"/>
    <path d="M0 -9.5h1.5v4.5h-1.5zM3 -9.5h1.5v4.5h-1.5zM0 -8h6v1.5h-6z" fill-rule="evenodd"/>
  </g>
}
