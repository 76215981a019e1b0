// Pressing a choice, or its number. That answers a lit sign, and in a replay it shows a clue.
import widgets/shortcuts
import ./game
import ./playback
import ./round_clock
import ./round_end

pub live can_choose =
  round_clock.now is not none or (game.phase == :reviewing and not round_end.are_choices_held)

pub live number_keys = List.filled_by(game.round.puzzle.lineup.choices.size, i => {
  shortcuts.Command { id: Int(i), label: "Choose sign {i + 1}", keys: "{i + 1}" }
})

pub fn choose(choice: Int) {
  if game.phase == :reviewing { show_clue(choice) } else { round_clock.answer_with(choice) }
}

fn show_clue(choice: Int) {
  claim never uses Storage

  if @can_choose and game.replay is some(replay) { playback.examine(replay, choice) }
}
