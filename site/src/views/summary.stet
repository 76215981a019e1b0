// The end of a night: the score, and how each sign went.
import ../best
import ../challenge { score_to_beat }
import ../game
import ../rules/night { Outcome }
import ../wording { against_friend, against_par, rank, stopwatch }
import ./recent_nights { RecentNightsButton }
import ./sign_picture { SignPicture }

pub view Summary() {
  live score = game.night.score()
  live par = game.pars.sum()
  live signs_read = game.night.outcomes.count(outcome => outcome.is_right())

  <section class="briefing summary">
    <h2 class="heading">{rank(@score)}</h2>
    <p class="total">{@score.with_commas()}</p>
    <p class="tally">
      "You read {@signs_read} of {game.night.outcomes.size} signs. "
      if best.is_announced {
        "That's your best night yet."
      } else if best.score > 0 {
        "Your best is {best.score.with_commas()}."
      }
    </p>
    <p class="par">"Par was {@par.with_commas()}. {against_par(@score, @par)}"</p>
    if score_to_beat(game.night.number) is some(theirs) {
      <p class="friend-score">{against_friend(@score, theirs)}</p>
    }
    <Buttons/>
  </section>
}

view Buttons() {
  action copy_link() {
    skip if running

    await challenge.copy_link(game.night)
  }

  <div class="row actions">
    <button
      id="main-button"
      class="primary"
      autofocus={game.recapped is none}
      on.click={game.start_another_night()}
    >
      "Play another night"
    </button>
    <button class="secondary" on.click={copy_link()}>"Challenge a friend"</button>
    <RecentNightsButton/>
  </div>
  <p role="status">{challenge.notice}</p>
}

pub view Recap() {
  <ol class="recap" aria-label="Tonight's signs">
    for i, outcome in game.night.outcomes key i {
      <li class.missed={not outcome.is_right()}>
        <button
          class="panel plain"
          autofocus={game.recapped == i}
          on.click={game.open_from_recap(i)}
        >
          <SignPicture sign={outcome.round.puzzle.hanging()}/>
          <span>{outcome.round.design.name}</span>
          <b>{result_of(outcome)}</b>
          if game.pars.get(i) is some(par) { <small class="par">"Par {par.with_commas()}"</small> }
        </button>
      </li>
    }
  </ol>
}

fn result_of(outcome: Outcome) -> Text {
  answer = outcome.answer else return "Too late"
  if not outcome.is_right() { return "Misread at {stopwatch(answer.at)}" }
  "+{outcome.points().with_commas()} at {stopwatch(answer.at)}"
}
