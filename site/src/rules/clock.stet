// What the page's clock means. It counts seconds from the first taxi's splash.
import ./traffic { Tick, last_splash, seconds_of, splashes, ticks_per_second }

// The sign is dark until the first taxi hits, so nobody sees it in the calm water before that.
pub fn is_lit(seconds: F64) -> Bool { seconds >= 0.0 }

pub fn has_run_out(seconds: F64) -> Bool { seconds >= seconds_of(last_splash) }

// The tick that an answer would be timed at, or none if answers aren't being taken.
pub fn tick_at(seconds: F64) -> Tick? {
  claim (result is not none) == (0.0 <= seconds < 18.0)
  claim if result is some(tick) { (F64(tick) - 100.0 * seconds).abs() <= 1.0 }

  if not is_lit(seconds) or has_run_out(seconds) { return none }
  (seconds * F64(ticks_per_second)).round().to_int_clamped(0, last_splash - 1)
}

// Nobody gets a free look: whenever the sign can be seen, the round is being timed or has ended.
pub proof fn the_sign_lights_as_the_round_begins(seconds: F64) {
  claim if seconds < seconds_of(splashes[0]) { not is_lit(seconds) and not has_run_out(seconds) }
  claim (tick_at(seconds) is not none) == (is_lit(seconds) and not has_run_out(seconds))
}

// A replay that's frozen at a tick says that it's at that tick.
pub proof fn a_tick_reads_back(tick: Tick) { claim tick_at(seconds_of(tick)) == tick }
