// Keeps the journal in the browser. It's read afresh each time, since a tab that was asleep won't
// have heard of another's saves. A slot wouldn't do: once a save has failed, it stops reading them.
import ./rules/journal { Journal }
import ./rules/progress { Progress, Step }

pub const journal_key = "nights"

pub fn recall() -> Journal { Journal.from_text(Storage.get(:local, journal_key) else "") }

// With no room, the step is taken all the same, and is saved along with the next that there's room
// for.
pub fn play(seen: Progress, step: Step) -> Progress? {
  var latest = recall()
  next = try latest.play(seen, step)
  _ = Storage.set(:local, journal_key, latest.to_text())
  next
}
