// What an answer is worth, how rough the water has been, and when the taxis come.
import icons { Icon }
import ../game
import ../round_clock
import ../rules/traffic {
  Tick, last_splash, next_splash, prize, roughest, roughness, seconds_of, splashes,
}

pub view Meter() {
  live now: Tick = round_clock.now else 0

  <div class="dashboard">
    <p class="figure prize"><small>"Worth"</small><b>{prize(@now).with_commas()}</b></p>
    <div class="track">
      <svg viewBox="0 0 {last_splash} {roughest}" preserveAspectRatio="none" aria-hidden="true">
        <polygon class="to-come" points={whole_outline}/>
        <polygon class="so-far" points={outline_until(@now)}/>
      </svg>
      for splash in splashes[..] + [last_splash] {
        <span
          class="splash"
          class.past={round_clock.now is not none and splash <= @now}
          style.left="{100.0 * F64(splash) / F64(last_splash)}%"
        >
          <Icon name={icons.car_taxi_front}/>
        </span>
      }
    </div>
    <Countdown/>
  </div>
}

view Countdown() {
  if round_clock.now is some(now) {
    is_last = next_splash(now) == last_splash
    <p class="figure countdown" class.urgent={is_last}>
      <small>
        if is_last { "Last taxi in" } else { "Next taxi in" }
      </small>
      <b>"{seconds_of(next_splash(now) - now).to_fixed(1)} s"</b>
    </p>
  } else {
    <p class="figure countdown">
      <small>"First taxi"</small>
      <b>
        if game.phase == :watching { "coming" } else { "waiting" }
      </b>
    </p>
  }
}

const whole_outline = outline_until(last_splash - 1)

// Roughness falls in a straight line between taxis, so its graph needs only the corners.
fn outline_until(now: Tick) -> Text {
  var corners: List<Tick> = [0]
  for splash in splashes {
    if 0 < splash <= now { corners.extend([splash - 1, splash]) }
  }

  corners.push(now)
  peaks = corners.map(tick => "{tick},{roughest - roughness(tick)}").join(" ")
  "0,{roughest} {peaks} {now},{roughest}"
}
