// Where a replay has got to, and what the player is looking at in it.
import ./motion { prefers_stillness }
import ./rules/clock { tick_at }
import ./rules/clues { Ruling }
import ./rules/replay { Replay }
import ./rules/traffic { Tick, seconds_of }

// The replay shows this many seconds before it freezes, in slow motion.
const run_up = 1.2
const speed = 0.7

pub var seconds = 0.0
pub live tick: Tick = tick_at(@seconds) else 0

// Where the replay has stopped. It's none while the replay is rolling.
pub var frozen_at: Tick? = none

// A choice that's been pressed takes the spotlight from the deciding detail.
pub var examined: Int? = none

pub fn spotlit_in(replay: Replay) -> Ruling {
  replay.solution.ruling_for(@examined else replay.rival)
}

pub fn start(replay: Replay) {
  if prefers_stillness() { freeze(replay.clearest) } else { rewind(replay) }
}

pub fn rewind(replay: Replay) {
  claim never uses Storage

  @examined = none
  @frozen_at = none
  @seconds = max(seconds_of(replay.clearest) - run_up, 0.0)
}

pub fn freeze(at: Tick) {
  claim never uses Storage

  @examined = none
  @frozen_at = at
  @seconds = seconds_of(at)
}

pub fn examine(replay: Replay, choice: Int) {
  claim never uses Storage

  freeze(replay.solution.ruling_for(choice).clue.read_at)
  @examined = choice
}

pub fn advance(replay: Replay, elapsed: F64) {
  claim never uses Storage

  if @frozen_at is not none { return }
  @seconds += elapsed * speed
  if @seconds >= seconds_of(replay.clearest) { freeze(replay.clearest) }
}
