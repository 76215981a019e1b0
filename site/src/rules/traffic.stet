// When the taxis hit the water, how rough they leave it, and what an answer is worth.

pub const ticks_per_second = 100

// The first taxi starts the round. Each gap is longer than the one before, so the water gets
// calmer.
pub const splashes = [0, 300, 700, 1200]

// The last taxi ends the round.
pub const last_splash = 1800

// A moment at which the player may answer.
pub type Tick = Int where 0 <= it < last_splash

pub fn seconds_of(ticks: Int) -> F64 { F64(ticks) / F64(ticks_per_second) }

pub fn latest_splash(now: Tick) -> Tick {
  claim splashes.has(result) and result <= now
  claim every splash in splashes { not (result < splash <= now) }

  var latest: Tick = 0
  for splash in splashes {
    if splash <= now { latest = splash }
  }

  latest
}

pub fn next_splash(now: Tick) -> Int {
  claim now < result <= last_splash and (result == last_splash or splashes.has(result))
  claim every splash in splashes { not (now < splash < result) }

  splashes.first_where(splash => splash > now) else last_splash
}

// Roughness runs from this, as a taxi hits, down toward 0.
pub const roughest = 1000

pub fn roughness_after(quiet_ticks: Int) -> Int { max(roughest - quiet_ticks * 3 / 2, 0) }

pub fn roughness(now: Tick) -> Int { roughness_after(now - latest_splash(now)) }

// The least rough that the water has been so far.
fn calmest(now: Tick) -> Int {
  claim every earlier in 0..=now { result <= roughness(earlier) }
  claim any earlier in 0..=now { result == roughness(earlier) }

  var least = roughness(now)
  for splash in splashes {
    if 0 < splash <= now { least = min(least, roughness(splash - 1)) }
  }

  least
}

pub const top_prize = 1000

// What a right answer earns. It goes by the calmest water so far, and not by the water now, or the
// best play would be to read the sign in a lull and answer just after the next taxi.
pub fn prize(now: Tick) -> Int {
  claim result <= top_prize

  // A sure answer, however late, earns more than a blind guess among four does on average.
  claim 4 * result > top_prize

  200 + calmest(now) * 4 / 5
}

pub proof fn waiting_never_pays(sooner: Tick, later: Tick) {
  require sooner <= later
  claim prize(later) <= prize(sooner)
}

pub proof fn rougher_water_pays_more(sooner: Tick, later: Tick) {
  // At `later`, the water is calmer by half a percent than it had ever been by `sooner`.
  require every earlier in 0..=sooner { roughness(later) + 5 <= roughness(earlier) }
  claim prize(later) < prize(sooner)
}

// The two above would hold of water that never settled, and a prize that never fell.
pub proof fn the_water_settles_until_the_next_taxi(now: Tick, next: Tick) {
  require next == now + 1
  claim if splashes.has(next) {
    roughness(next) == roughest
  } else {
    roughness(next) < roughness(now)
  }
}

pub proof fn a_fresh_taxi_holds_the_prize(now: Tick, next: Tick) {
  require next == now + 1 and splashes.has(next)
  claim prize(next) == prize(now)
}

pub proof fn the_prize_runs_from_1000_to_281(now: Tick) {
  claim 281 <= prize(now) <= 1000
  claim (prize(now) == 1000) == (now == 0) and prize(last_splash - 1) == 281
}
