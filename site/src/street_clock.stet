// Each screen has a clock of its own. This runs the one that's in use, a frame at a time.
import ./game
import ./idle
import ./playback
import ./round_clock
import ./rules/clock { is_lit }
import ./timekeeper

// The instant that's on the canvas, in seconds from the first taxi's splash.
pub live seconds = match game.phase {
  :title => idle.title_seconds
  :studying | :finished => idle.dark_seconds
  :watching => round_clock.seconds
  :reviewing => playback.seconds
}

// A round's sign is dark until it's being timed.
tested claim if game.phase == :studying { not is_lit(@seconds) }
tested claim if game.phase == :watching { is_lit(@seconds) == (game.progress.stage == :lit) }

task keep_time {
  loop { advance(await timekeeper.seconds_to_next_frame()) }
}

fn advance(elapsed: F64) {
  match game.phase {
    :title => idle.advance_title(elapsed)
    :studying | :finished => idle.advance_dark(elapsed)
    :watching => round_clock.advance(elapsed)
    :reviewing => if game.replay is some(replay) { playback.advance(replay, elapsed) }
  }
}
