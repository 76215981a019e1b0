import icons { Icon }
import site
import widgets/shortcuts
import ./best
import ./choosing
import ./game
import ./other_tabs
import ./presses { GuardedPage }
import ./recent
import ./round_clock
import ./sound
import ./views/choices { Choices }
import ./views/meter { Meter }
import ./views/recent_nights { RecentNights }
import ./views/review { Review }
import ./views/standing { Standing }
import ./views/street { Street }
import ./views/summary { Recap, Summary }
import ./views/welcome { Welcome }

const config = site.Config { base: "./", wasm: ["site/src/water/mirror"] }

view Page() {
  var listener = shortcuts.Listener()

  <GuardedPage
    class="game dark is-{game.phase.name}"
    on.keydown={
      if presses.judge_shortcut(event) == :ignore { return }
      if @listener.press(event, choosing.number_keys) is some(choice) { choosing.choose(choice) }
    }
  >
    <Header/>
    <div class="street-area">
      <Street/>
      if game.phase == :studying { <Briefing/> }
      if game.phase == :finished { <Summary/> }
    </div>
    if game.phase == :title {
      <Welcome/>
    } else if game.phase == :finished {
      <Recap/>
    } else {
      if game.replay is some(replay) { <Review replay={replay}/> } else { <Meter/> }
      <Choices/>
    }
    if recent.listed is some(nights) { <RecentNights nights={nights}/> }
  </GuardedPage>
}

view Header() {
  <header>
    <h1><span>"Read the"</span>" Puddle"</h1>
    if game.phase == :title {
      if best.score > 0 {
        <p class="figure best"><small>"Your best"</small><b>{best.score.with_commas()}</b></p>
      }
    } else {
      <Standing/>
    }
    <button
      class="ghost icon"
      aria-label="Sound"
      aria-pressed={not sound.is_muted}
      on.click={sound.toggle()}
    >
      if sound.is_muted { <Icon name={icons.volume_x}/> } else { <Icon name={icons.volume_2}/> }
    </button>
  </header>
}

view Briefing() {
  <section class="briefing">
    <h2>{game.night.round.design.name}</h2>
    if other_tabs.is_lit_elsewhere {
      <p>"This sign has lit in another tab. Continuing here scores it as unanswered."</p>
      <button class="primary" autofocus on.click={game.start_or_continue()}>
        "Continue the night"
      </button>
    } else {
      <p>
        "Find what differs among the signs below. The real one lights up when the taxi hits the water."
      </p>
      <button class="primary" autofocus on.click={round_clock.hail_taxi()}>"Hail a taxi"</button>
    }
  </section>
}
