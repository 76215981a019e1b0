// The list of recent nights, and the button that shows it.
import widgets/dialog
import ../recent
import ../rules/progress { Progress }
import ../rules/scorecard { Scorecard }

pub view RecentNightsButton() {
  if recent.is_offered {
    <button id="recent-nights" class="secondary" aria-haspopup="dialog" on.click={recent.show_list()}>
      "Recent nights"
    </button>
  }
}

pub view RecentNights(nights: List<Progress>) {
  // Not every browser focuses a button that's clicked, so the dialog's own return isn't enough.
  fn go_back() {
    recent.close_list()
    Window.focus("recent-nights")
  }

  <dialog.Dialog class="recent" aria-labelledby="recent-title" on.close={go_back()}>
    <header>
      <h2 id="recent-title">"Recent nights"</h2>
      <button class="secondary" autofocus on.click={go_back()}>"Back"</button>
    </header>
    <ol>
      for progress in nights key progress.number { <li><Line progress={progress}/></li> }
    </ol>
    if nights.is_empty() { <p>"No nights are remembered any more."</p> }
  </dialog.Dialog>
}

view Line(progress: Progress) {
  live card = Scorecard.of(progress)

  <div class="line">
    <span class="name">
      <span>"Night {progress.number}"</span>
      if progress.stage != :finished { <small>"Unfinished"</small> }
    </span>
    <b>{@card.score.with_commas()}</b>
    <span class="par">"Par {@card.par.with_commas()}"</span>
  </div>
}
