// Who wins, what happens to each ball, and where its energy is at the moment.
import ./balls { BallPicture }
import ./energy { Energy }
import ./names
import ./playback
import ./race { finishing_order }
import ./story { Story }
import ./workshop

table Store | label: Str {
  height    | "Height"
  travel    | "Speed"
  spin      | "Spin"
  lost      | "Lost"
}

fn percent(energy: Energy, store: Store) -> F64 {
  amount = match store {
    :height => energy.height
    :travel => energy.travel
    :spin => energy.spin
    :lost => energy.lost
  }

  100.0 * F64(amount) / F64(energy.total() + energy.lost)
}

pub view Results() {
  live times = workshop.race.racers.map(racer => racer.hundredths())
  live order = finishing_order(@times)

  <section class="card stack" aria-label="The race">
    <h2>"The race"</h2>
    <ol class="results">
      for index in @order {
        <Result index={index} rank={if @times.size > 1 { race.rank(@times, index) } else { none }}/>
      }
    </ol>
    <p class="legend">
      "Energy:"
      for store in Store.all {
        <span><i class="store-{store.name}"></i>{store.label}</span>
      }
    </p>
  </section>
}

table ordinal(rank: Int) -> Str {
  1    => "1st"
  2    => "2nd"
  3    => "3rd"
  4    => "4th"
  5    => "5th"
  else => "6th"
}

view Result(index: Int, rank: Int?) {
  racer = workshop.race.racers.get(index) else return

  <li class="lane-{racer.lane}">
    <div class="headline">
      <svg viewBox="-2.3 -2.3 4.6 4.6" aria-hidden="true"><BallPicture kind={racer.kind}/></svg>
      <h3>{names.racer_name(racer)}</h3>
      if rank is some(number) {
        <span class="rank badge" class.success={number == 1}>{ordinal(number)}</span>
      }
      <strong class="time number">{racer.hundredths().map(names.seconds) else "No finish"}</strong>
    </div>
    <StoryText story={racer.story}/>
    <Gauge index={index}/>
  </li>
}

// This many letters fill two lines. A longer story would push the next ball's time off the screen,
// so it's folded down to its highlights.
const longest_story = 80

view StoryText(story: Story) {
  var is_unfolded = false
  live events = story.events()
  live highlights = story.highlights()
  live is_long = @events.sum(event => "{event.words()}. ".size) > longest_story
  live shown = @events.map(event => not @is_long or @is_unfolded or @highlights.has(event))

  task fold_again {
    restart on workshop.layout

    @is_unfolded = false
  }

  <p class="story">
    for step, event in @events key step {
      if @shown[step] {
        <span class.trouble={event.is_trouble()}>"{event.words()}. "</span>
      } else if step == 0 or @shown[step - 1] {
        "… "
      }
    }
    if @is_long {
      <button class="link" aria-expanded={@is_unfolded} on.click={@is_unfolded = not @is_unfolded}>
        if @is_unfolded { "Fold it" } else { "Whole story" }
      </button>
    }
  </p>
}

view Gauge(index: Int) {
  ball = workshop.race.racers.get(index)?.at(playback.time) else return
  shares = Store.all.map(store => "{store.label} {percent(ball.energy, store).to_fixed(0)}%")

  <div class="gauge">
    <div class="energy" role="img" aria-label={shares.join(", ")}>
      for store in Store.all {
        <i class="store-{store.name}" style.width="{percent(ball.energy, store)}%"></i>
      }
    </div>
    <small class="speed number">"{ball.speed().to_fixed(1)} m/s"</small>
  </div>
}
