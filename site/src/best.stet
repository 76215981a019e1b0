// The best score that this browser has seen, and whether the summary announces it as new.
import storage
import ./rules/night { Night }

live saved_score = storage.slot("best-score", 0)
pub live score = @saved_score.value

// The night that set the best score. A reload may come between its last answer and its summary.
live saved_night = storage.slot("best-night", 0, shows_notice: false)

pub var is_announced = false

// A tab that was asleep won't have heard of another's best.
pub fn read_again() { @saved_score.read_again() }

// Saves a night's final score, if it beats what's saved now.
pub fn record(night: Night) {
  final_score = night.score()
  is_better = @saved_score.change(saved => {
    was = saved
    saved = max(was, final_score)
    final_score > was
  })

  if is_better { @saved_night.set(night.number) }
}

pub fn announce_if_set_by(night: Night) {
  @is_announced = (@saved_night.value, @score) == (night.number, night.score())
}

pub fn stop_announcing() { @is_announced = false }
