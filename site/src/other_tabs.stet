// Keeps this tab's screen up with any other tab that plays the same night.
import storage
import ./game
import ./memory { journal_key }

// This tab doesn't show a sign that lit in another.
pub live is_lit_elsewhere = game.phase == :studying and game.progress.stage == :lit

live saves = storage.watch(journal_key, on.outside_change: follow())

// A replay stays up until there's a new result, and the first screen unless the night is finished.
fn follow() {
  latest = game.latest_progress()
  if latest == game.progress { return }
  if game.phase == :reviewing and latest.answers == game.progress.answers { return }
  if game.phase == :title and latest.stage != :finished { return game.stay_on_screen(latest) }
  game.show(latest)
}
