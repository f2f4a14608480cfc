// The picture of the wall, with its tracks.
import extra/zoomable { Zoomable }
import ./balls { Balls, Flights }
import ./brackets { Brackets }
import ./callouts { Callouts }
import ./dragging
import ./drawing { margin }
import ./release_panel { ReleaseStripes }
import ./scenery { Pegboard }
import ./selection
import ./track { Bracket }
import ./workshop

pub view Board() {
  <Zoomable label="The wall" most={4.0}>
    <svg
      class="board"
      class.dragging={dragging.is_dragging}
      viewBox="{-margin} {-margin} {drawing.width} {drawing.height}"
      role="group"
      aria-label="The pegboard"
      on.pointermove={dragging.follow(event)}
      on.pointerup={dragging.drop(event)}
      on.pointercancel={dragging.cancel(event)}
    >
      <Pegboard/>
      for lane in 0..workshop.layout.tracks.size {
        <TrackPicture lane={lane}/>
      }
      <ReleaseStripes/>
      <Flights/>
      for lane in 0..workshop.layout.tracks.size {
        <Brackets lane={lane}/>
      }
      <Callouts/>
      <Balls/>
    </svg>
  </Zoomable>
}

view TrackPicture(lane: Int) {
  live spans = workshop.race.lanes.get(lane).map(it => drawing.span_paths(it.course)) else []

  last = workshop.layout.tracks.get(lane)?.brackets.last() else return

  <g class="track lane-{lane}">
    for span in @spans {
      <g
        class="span"
        class.picked={selection.is_picked(lane, span.bracket)}
        on.pointerdown={dragging.grab(event, :span, lane, span.bracket)}
        on.pointermove={}
      >
        <path class="reach" d={span.channel}/>
        <path class="channel" class.tube={span.is_tube} d={span.channel}/>
        <path class="rail" d={span.rails}/>
      </g>
    }
    <Flag bracket={last}/>
  </g>
}

view Flag(bracket: Bracket) {
  <g class="flag" transform="translate({drawing.coordinates(bracket.hole.position())})">
    <path class="pole" d="M0 0V-9.5"/>
    <path class="cloth" d="M0 -9.5h6v4.5h-6z"/>
    <path d="M0 -9.5h1.5v4.5h-1.5zM3 -9.5h1.5v4.5h-1.5zM0 -8h6v1.5h-6z" fill-rule="evenodd"/>
  </g>
}
