// The balls on the board, and the flights that they'll take.
import ./drawing { coordinates, line_through }
import ./energy { Kind }
import ./playback
import ./workshop

pub view Flights() {
  for index, racer in workshop.race.racers key index {
    <g class="lane-{racer.lane}">
      for flight, points in racer.story.flights(racer.outcome) key flight {
        <path class="flight {racer.kind.name}" d={line_through(points)}/>
        if points.last() is some(end) {
          <circle class="landing" r="0.9" transform="translate({coordinates(end)})"/>
        }
      }
    </g>
  }
}

pub view Balls() {
  for index, racer in workshop.race.racers key index {
    ball = racer.at(playback.time)
    <g class="ball lane-{racer.lane}" transform="translate({coordinates(ball.position())})">
      <BallPicture kind={racer.kind} degrees={-ball.angle.to_degrees()}/>
    </g>
  }
}

// A hollow ball is drawn as a ring, so a solid one still shows when they're in the same place. Each
// has a mark that shows its spin.
pub view BallPicture(kind: Kind, degrees: F64 = 0.0) {
  match kind {
    :solid => {
      <circle r="2" fill="url(#steel)"/>
      <circle class="spot" cx="0.9" r="0.45" transform="rotate({degrees.to_fixed(0)})"/>
    }
    :hollow => {
      <circle class="shell-edge" r="1.7"/>
      <circle class="shell-wall" r="1.7"/>
      <circle class="spot" cx="1.7" r="0.45" transform="rotate({degrees.to_fixed(0)})"/>
    }
  }
}
