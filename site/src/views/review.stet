// The replay: a verdict, two close-ups to compare, and a timeline to scrub through.
import browser
import icons { Icon }
import ../game
import ../playback
import ../presses
import ../rules/clarity { full_clarity }
import ../rules/replay { Replay, ended_at }
import ../rules/traffic { Tick, seconds_of }
import ../scene/frame { pen_of }
import ../scene/painter { Scene }
import ../scene/spotlight { draw_close_up }
import ../wording { comparison, explanation, headline, par_verdict, stopwatch }

pub view Review(replay: Replay) {
  live ending = if replay.outcome.answer is none { "Last chance" } else { "You answered" }

  <section class="review" aria-label="Replay">
    <div id="verdict" class="verdict panel" class.right={replay.outcome.is_right()}>
      <h2>{headline(replay.outcome)}</h2>
      <p>"The deciding detail was the "<b>{replay.detail_name()}</b>". {comparison(replay)}"</p>
      <p class="par">{par_verdict(replay)}</p>
    </div>
    <Moment replay={replay} at={replay.clearest} label="Clearest" class="clearest"/>
    <Moment replay={replay} at={ended_at(replay.outcome)} label={@ending} class="ended"/>
  </section>
  <div class="dashboard replaying">
    <button class="ghost" aria-label="Watch again" on.click={playback.rewind(replay)}>
      <Icon name={icons.rotate_ccw}/>
      <span class="wide-only">"Watch again"</span>
    </button>
    <Timeline replay={replay}/>
    if game.is_recapping {
      // The recap may have been scrolled to, which would leave the puddle out of sight.
      <button
        class="primary back"
        autofocus
        aria-describedby="verdict"
        on.mount={Window.scroll("html", 0, 0)}
        on.click={game.return_to_summary()}
      >
        "Back to the summary"
      </button>
    } else {
      <button class="primary" autofocus aria-describedby="verdict" on.click={game.move_on()}>
        if game.night.is_over() { "Finish" } else { "Next sign" }
      </button>
    }
  </div>
  <p class="caption">
    if playback.examined is none { <span class="hint">"Press a sign to see its clue."</span> }
    <span role="status">
      if playback.examined is not none and game.spotlit is some(ruling) {
        {explanation(replay, ruling)}
      }
    </span>
  </p>
}

// A close-up of the detail at one instant, which takes the replay there when it's pressed.
view Moment(replay: Replay, at: Tick, label: Str, ...button) {
  <button
    class="moment panel plain"
    aria-pressed={playback.frozen_at == at and playback.examined is none}
    on.click={playback.freeze(at)}
    ...
  >
    // Another tab's result can take this replay's place, and a canvas is drawn only once.
    <canvas
      key="{game.index}/{replay.rival}/{at}/{frame.canvases_restored}"
      width="280"
      height="280"
      aria-hidden="true"
      on.mount={draw_close_up(
        pen_of(element),
        Scene.of(replay.outcome.round),
        replay.detail,
        seconds_of(at),
      )}
    ></canvas>
    <span class="figure">
      <small>{label}</small>
      <b>{stopwatch(at)}</b>
      <span>"{replay.percent_clear(at)}% clear"</span>
    </span>
  </button>
}

// A graph of the detail's clarity, with a slider laid over it.
view Timeline(replay: Replay) {
  live last = replay.clarities.size - 1
  live outline = outline_of(replay.clarities)
  live ended = percent_along(replay, ended_at(replay.outcome))
  live readable = percent_along(replay, replay.solution.readable_at())

  <div class="track" style.--between="{(@ended + @readable) / 2.0}%">
    <svg viewBox="0 0 {@last} {full_clarity}" preserveAspectRatio="none" aria-hidden="true">
      <polygon class="clarity" points={@outline}/>
    </svg>
    <Marker kind="clearest" percent={percent_along(replay, replay.clearest)}>"Clearest"</Marker>
    <Marker
      kind={if @ended <= @readable { "ended first" } else { "ended second" }}
      percent={@ended}
    >
      if replay.outcome.answer is none { "End" } else { "You" }
    </Marker>
    <Marker
      kind={if @ended <= @readable { "readable second" } else { "readable first" }}
      percent={@readable}
    >
      "Readable"
    </Marker>
    <span class="playhead" style.left="{percent_along(replay, playback.tick)}%"></span>
    <input
      type="range"
      aria-label="Replay time"
      aria-valuetext={stopwatch(playback.tick)}
      min="0"
      max={@last}
      value={playback.tick}
      on.input={if presses.judge_slide() == :allow { playback.freeze(value) }}
    />
  </div>
}

// A line across the graph, and a label that's as near to it as there's room for.
view Marker(kind: Literal, percent: F64, children: view()) {
  <span class="marker {kind}" style.left="{percent}%"></span>
  <span class="label {kind}" style.--at="{percent}%">children()</span>
}

fn percent_along(replay: Replay, tick: Tick) -> F64 {
  (100.0 * F64(tick) / F64(replay.clarities.size - 1)).round_to(2)
}

fn outline_of(clarities: [Int]) -> Text {
  var points = "0,{full_clarity}"
  for tick, clarity in clarities { points.add(" {tick},{full_clarity - clarity}") }
  "{points} {clarities.size - 1},{full_clarity}"
}
