// The form for measuring a track, and the figures that come of it.
import icons { Icon }
import widgets/dialog
import ./energy { Kind }
import ./entry { Entry, write_time }
import ./measurement { Measurement, max_times }
import ./names
import ./workshop

var is_open = false

pub view MeasureButton() {
  <button class="small" on.click={@is_open = true}>
    <Icon name={icons.timer}/>"Measure our track"
  </button>
}

pub view OurMeasurement() {
  measured = workshop.layout.measurement else return

  <section class="card measured" aria-label="Our measurement">
    <h2>"Our measurement"</h2>
    <p class="muted">
      "Rolling resistance, measured from {measured.ramp.top.name()} to {measured.ramp.bottom.name()}"
    </p>
    for kind in Kind.all {
      <Figures measured={measured} kind={kind}/>
    }
  </section>
}

view Figures(measured: Measurement, kind: Kind) {
  found = measured.resistances(kind)
  lender = measured.lender(kind)

  <p class="timed">
    <strong>"{kind.label}: "</strong>
    if lender == kind {
      "timed at {measured.times(kind).map(write_time).join(", ")} s."
    } else {
      "no times, so it borrows the {lender.name} ball's."
    }
  </p>
  <p class="figures">
    "Least {names.resistance(found.least)}, likely {names.resistance(found.likely)}, "
    "most {names.resistance(found.most)}"
  </p>
}

// A stray click outside the form doesn't close it, since that would lose the times.
pub view MeasuringDialog() {
  if @is_open {
    <dialog.AlertDialog aria-label="Measure our track" on.close={@is_open = false}>
      <Form/>
    </dialog.AlertDialog>
  }
}

view Form() {
  var typed = Entry(workshop.layout.measurement)
  var complaint: Text? = none

  fn accept() {
    measured = @typed.read() catch refused {
      @complaint = refused.message
      return
    }

    workshop.change(layout => layout.measure(measured))
    @is_open = false
  }

  <form on.submit={accept()}>
    <h2>"Measure our track"</h2>
    <p class="muted">
      "Hang a straight, gentle, open ramp between two holes. It must be at least 100 cm long, and fall by no more than 1 in 5. "
      "Time a ball from rest at the top hole to the bottom one, up to five times for each ball."
    </p>
    <div class="boxes">
      <label>
        "Top hole"
        <input autocomplete="off" placeholder="Such as U2" value={edit @typed.top}/>
      </label>
      <label>
        "Bottom hole"
        <input autocomplete="off" placeholder="Such as X47" value={edit @typed.bottom}/>
      </label>
    </div>
    for kind in Kind.all {
      <fieldset>
        <legend>"{kind.label} ball's times, in seconds"</legend>
        <div class="boxes">
          for box in 0..max_times {
            <input
              aria-label="{kind.label} time {box + 1}"
              autocomplete="off"
              inputmode="decimal"
              value={edit @typed.times[Int(kind)][box]}
            />
          }
        </div>
      </fieldset>
    }
    <small class="muted">
      "Times go from 0.5 to 20 s, with two decimals at most. A ball with no times borrows the other's resistances."
    </small>
    if @complaint is some(message) { <p class="alert danger" role="alert">{message}</p> }
    <footer>
      <button type="button" on.click={@is_open = false}>"Cancel"</button>
      <button class="primary">"Accept"</button>
    </footer>
  </form>
}
