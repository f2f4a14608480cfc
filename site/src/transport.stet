// The controls that play the race.
import icons { Icon }
import ./names
import ./playback { Pace }

fn hundredths(time: F64) -> Int { (time * 100.0).round().to_int_clamped() }

pub view Transport() {
  live now = hundredths(playback.time)
  live end = hundredths(playback.duration)

  <div class="transport row screen-only" role="group" aria-label="Playback">
    <button class="primary" on.click={playback.toggle()}>
      <Icon name={if playback.is_playing { icons.pause } else { icons.play }}/>
      if playback.is_playing {
        "Pause"
      } else if playback.is_over {
        "Again"
      } else if playback.time > 0.0 {
        "Go on"
      } else {
        "Let go"
      }
    </button>
    <input
      type="range"
      aria-label="Race clock"
      aria-valuetext={names.seconds(@now)}
      min="0"
      max={@end}
      value={@now}
      on.input={playback.seek(if value == @end { playback.duration } else { F64(value) / 100.0 })}
    />
    <span class="clock number" role="timer">{names.seconds(@now)}</span>
    <div class="segmented" role="group" aria-label="Playback speed">
      for pace in Pace.all {
        <button aria-pressed={pace == playback.pace} on.click={playback.set_pace(pace)}>
          {pace.label}
        </button>
      }
    </div>
  </div>
}
