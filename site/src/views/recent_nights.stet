// The list of recent nights, and the button that shows it.
import ../game
import ../presses { GuardedDialog }
import ../recent
import ../rules/night { NightNumber }
import ../rules/progress { Progress }
import ../rules/scorecard { Scorecard }

pub view RecentNightsButton() {
  claim never uses Storage except [Storage.get]

  if recent.is_offered {
    <button
      id="recent-nights"
      class="secondary"
      aria-haspopup="dialog"
      on.click={recent.show_list()}
    >
      "Recent nights"
    </button>
  }
}

pub view RecentNights(nights: List<Progress>) {
  claim never uses Storage except [Storage.get]

  // Not every browser focuses a button that's clicked, so the dialog's own return isn't enough.
  fn go_back() {
    recent.close_list()
    Window.focus(if recent.is_offered { "recent-nights" } else { "main-button" })
  }

  fn open(night: NightNumber) {
    recent.close_list()
    game.open_night(night)
    Window.scroll("html", 0, 0)
    Window.focus("main-button")
  }

  <GuardedDialog class="recent panel" aria-labelledby="recent-title" on.close={go_back()}>
    <header>
      <h2 id="recent-title" class="heading">"Recent nights"</h2>
      <button class="secondary" autofocus on.click={go_back()}>"Back"</button>
    </header>
    <ol>
      for progress in nights key progress.number {
        <li><Line progress={progress} on.click={open(progress.number)}/></li>
      }
    </ol>
    if nights.is_empty() { <p>"No nights are remembered any more."</p> }
  </GuardedDialog>
}

view Line(progress: Progress, ...button) {
  live card = Scorecard.of(progress)

  <button class="line panel plain" ...>
    <span class="name">
      <span>"Night {progress.number}"</span>
      if progress.stage != :finished { <small>"Unfinished"</small> }
    </span>
    <b>{@card.score.with_commas()}</b>
    <span class="par">"Par {@card.par.with_commas()}"</span>
  </button>
}
