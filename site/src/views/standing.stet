// The sign that's on the screen, and the score so far.
import ../game
import ../rules/night { rounds_in_a_night }

pub view Standing() {
  <p class="figure progress">
    <small>"Sign"</small><b>"{game.index + 1} of {rounds_in_a_night}"</b>
  </p>
  <p class="figure score"><small>"Score"</small><b>{game.night.score().with_commas()}</b></p>
}
