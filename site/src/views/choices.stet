// The row of signs to choose from.
import ../choosing
import ../game
import ../playback
import ../rules/sign { Tube }
import ../wording { stopwatch }
import ./sign_picture { SignPicture }

pub view Choices() {
  live puzzle = game.round.puzzle
  live is_revealed = game.phase == :reviewing
  live picked = game.replay?.outcome.answer?.choice

  <div class="choices" class.revealed={@is_revealed} role="group" aria-label="Signs">
    for i, sign in @puzzle.lineup.choices key i {
      is_hanging = @is_revealed and i == @puzzle.answer
      is_picked = @picked == i
      out_at = game.replay?.solution.against(i)?.clue.read_at
      <button
        class="choice panel plain"
        class.hanging={is_hanging}
        class.mistaken={is_picked and not is_hanging}
        class.examined={playback.examined is not none and game.spotlit?.choice == i}
        class.struck={out_at is some(at) and playback.tick >= at}
        disabled={not choosing.can_choose}
        aria-label="Sign {i + 1}"
        aria-describedby={if out_at is none { none } else { out_id(i) }}
        on.click={choosing.choose(i)}
      >
        if out_at is some(at) {
          <span id={out_id(i)} class="out">"Out at {stopwatch(at)}"</span>
        }
        <SignPicture sign={sign} marked={marked_tubes(i)}/>
        <kbd>"{i + 1}"</kbd>
        if is_hanging {
          <span class="tag">"The sign"</span>
        } else if is_picked {
          <span class="tag">"Your pick"</span>
        }
      </button>
    }
  </div>
}

fn out_id(choice: Int) -> HtmlName { "out-{choice}" }

// In the replay, the hanging sign marks the clue that's in the spotlight, and the choice that it
// rules out marks where it's wrong.
fn marked_tubes(choice: Int) -> List<Tube> {
  ruling = game.spotlit else return []
  puzzle = game.round.puzzle
  if choice == puzzle.answer { return [ruling.clue.tube] }
  if choice != ruling.choice { return [] }
  puzzle.lineup.choices[choice].tubes_not_in(puzzle.hanging())
}
