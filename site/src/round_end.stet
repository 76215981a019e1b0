// Two different half seconds follow the end of a round, and neither can stand in for the other.
//
// - The choices are disabled however it ended, even by continuing or in another tab, since a press
//   that was meant as an answer would show a clue. The player sees that, so it runs on a timer.
// - If it ran out, every control ignores presses, since any may be where a choice was. That goes by
//   when a press was made, which a timer can't tell, so presses.stet is given the time to compare.
import browser

pub live are_choices_held = hold_choices.running

pub action hold_choices() {
  restart if running

  await sleep(500ms)
}

// When a round last ran out, in milliseconds on the clock that presses are timed by.
pub var ran_out_at: F64? = none

pub fn note_running_out() { @ran_out_at = window.performance.now() }
