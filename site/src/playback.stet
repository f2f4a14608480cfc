// The race's clock. The race is already worked out, so playing it only moves the clock.
import ./workshop

pub table Pace | label: Str | rate: F64 {
  real         | "1×"       | 1.0
  half         | "½×"       | 0.5
  quarter      | "¼×"       | 0.25
}

pub var time = 0.0
pub var is_playing = false
pub var pace = Pace.half

pub live duration = workshop.race.duration()
pub live is_over = @time > 0.0 and @time >= @duration

pub fn toggle() {
  if @is_over { @time = 0.0 }
  @is_playing = not @is_playing
}

pub fn seek(to: F64) {
  @is_playing = false
  @time = to.clamp(0.0, @duration)
}

pub fn set_pace(chosen: Pace) { @pace = chosen }

task play {
  run while @is_playing

  var last_frame = await Window.next_frame()
  while @time < @duration {
    now = await Window.next_frame()

    // A hidden tab gets no frames, so a long gap counts as a short one.
    @time = min(@time + min(now - last_frame, 100.0) / 1000.0 * @pace.rate, @duration)
    last_frame = now
  }

  @is_playing = false
}

// Any change to the wall makes a new race, so the balls go back to the start.
task rewind {
  restart on workshop.layout

  seek(0.0)
}
