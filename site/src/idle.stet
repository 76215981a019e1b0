// The street's time while there's no round or replay. It goes round and round.
import ./motion { prefers_stillness }
import ./rules/traffic { last_splash, seconds_of }
import ./scene/taxi { approach_seconds }

// The title opens where its reflection can almost be read.
const title_opening = 10.4

// The dark street stays long before any taxi.
const long_before = -60.0

pub var title_seconds = title_opening
pub var dark_seconds = long_before

pub fn restart() {
  (@title_seconds, @dark_seconds) = (title_opening, long_before)
}

pub fn advance_title(elapsed: F64) {
  end = seconds_of(last_splash) - approach_seconds
  @title_seconds = looped(@title_seconds, elapsed, -approach_seconds, end)
}

pub fn advance_dark(elapsed: F64) {
  @dark_seconds = looped(@dark_seconds, elapsed, long_before, -approach_seconds)
}

fn looped(seconds: F64, elapsed: F64, start: F64, end: F64) -> F64 {
  if prefers_stillness() { return seconds }
  if seconds + elapsed < end { seconds + elapsed } else { start }
}
