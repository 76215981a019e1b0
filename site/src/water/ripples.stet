// How the water moves. It's a formula of place and time, so a replay shows just what the player
// saw.
import math { tau }
import random { Rng }
import ../rules/puddle { Puddle, pool_width }
import ../rules/traffic {
  last_splash, roughest, roughness_after, seconds_of, splashes, ticks_per_second,
}

// A taxi's wheel hits the far shore at (x, y) in the pool. It heads left for -1, and right for 1.
pub data Taxi { hits_at: F64, x: F64, y: F64, heading: F64 }

// Straight crests. The numbers are cycles for each pixel across, each pixel down, and each second.
pub data Wave { across: F64, down: F64, rate: F64, phase: F64 }

// The chop breaks the reflection up, and the swells are so long that they only make lulls in it.
// `strength` is about how many pixels the roughest water throws the reflection.
pub data Water { taxis: List<Taxi>, chop: List<Wave>, swells: List<Wave>, strength: F64 }

// How far from its calm place the water looks for the light that it shows, in pixels.
pub data Shift { x: F64, y: F64 }

fn Shift.plus(self, other: Shift, share: F64 = 1.0) -> Shift {
  Shift { x: @x + other.x * share, y: @y + other.y * share }
}

// The taxis hit the water just when the meter and the prize say that they do.
pub spec fn keeps_the_timetable(water: Water) -> Bool {
  water.taxis.size == splashes.size + 1
    and water.taxis[splashes.size].hits_at == seconds_of(last_splash)
    and every i, splash in splashes { water.taxis[i].hits_at == seconds_of(splash) }
}

pub fn stir(puddle: Puddle, strength: F64, edit rng: Rng) -> Water {
  claim keeps_the_timetable(result)

  var taxis = List<Taxi>(), chop = List<Wave>(), swells = List<Wave>()
  var side = if rng.chance(0.5) { 1 } else { -1 }
  for splash in splashes[..] + [last_splash] {
    x = pool_width / 2 + side * rng.between(50, 180)
    y = puddle.columns[x].top
    taxis.push(Taxi { hits_at: seconds_of(splash), x: F64(x), y: F64(y), heading: F64(-side) })
    side = -side
  }

  for i, length in [34.0, 43.0, 55.0, 71.0, 94.0, 127.0] {
    chop.push(wave(length, (F64(i) + rng.float() * 0.4) * 0.38, 9.0 / length.sqrt(), edit rng))
  }

  // The swells cross at right angles, so their troughs always meet somewhere. They beat at
  // different rates, or they would always meet along the same lines and leave the rest rough.
  bearing = rng.float()
  for i, (length, rate) in [(560.0, 0.12), (430.0, 0.33)] {
    swells.push(wave(length, bearing + F64(i) * 0.25, rate, edit rng))
  }

  Water { taxis, chop, swells, strength }
}

// The road is seen at a slant, which brings crests closer together from top to bottom.
const foreshortening = 1.7

fn wave(length: F64, turns: F64, rate: F64, edit rng: Rng) -> Wave {
  Wave {
    across: (turns * tau).cos() / length,
    down: (turns * tau).sin() * foreshortening / length,
    rate: rate * (0.85 + 0.3 * rng.float()),
    phase: rng.float(),
  }
}

fn Wave.height(self, x: F64, y: F64, seconds: F64) -> F64 {
  sine(x * @across + y * @down - seconds * @rate + @phase)
}

// Two parabolas that look like a sine and cost far less. A whole cycle is one turn.
fn sine(turns: F64) -> F64 {
  part = turns - turns.floor() - 0.5
  16.0 * part * (0.5 - part.abs())
}

// Eases from 0 to 1 as `x` does, and is level outside that.
pub fn ease(x: F64) -> F64 {
  share = x.clamp(0.0, 1.0)
  share * share * (3.0 - 2.0 * share)
}

// The water at one instant. `fresh` is the roughness behind the latest taxi's front, and `stale`
// is the roughness ahead of it, where the water is still as the earlier taxi left it.
pub type Surface {
  water: read Water,
  seconds: F64,
  taxi: Taxi?,
  earlier: Taxi?,
  fresh: F64,
  stale: F64,
}

// The rain keeps even a quiet puddle trembling.
const least_roughness = 0.07

pub fn Water.at(self, seconds: F64) -> Surface {
  latest = @taxis.find_last_where(taxi => taxi.hits_at <= seconds) else return Surface {
    water: self,
    seconds,
    taxi: none,
    earlier: none,
    fresh: least_roughness,
    stale: least_roughness,
  }

  taxi = @taxis[latest]
  earlier: Taxi? = if latest > 0 { @taxis[latest - 1] } else { none }

  // The first taxi roughens it all at once, or the sign would light up over calm water.
  stale = wake(earlier else taxi, seconds)
  Surface { water: self, seconds, taxi, earlier, fresh: wake(taxi, seconds), stale }
}

fn wake(taxi: Taxi, seconds: F64) -> F64 {
  quiet_ticks = ((seconds - taxi.hits_at) * F64(ticks_per_second)).to_int_clamped(0, last_splash)
  max(F64(roughness_after(quiet_ticks)) / F64(roughest), least_roughness)
}

// In pixels a second.
const front_speed = 620.0

// One taxi's rings at one place. `reached` goes from 0 to 1 as their front passes.
data Rings { slope: Shift, reached: F64, surge: F64 }

fn Taxi.rings_at(self, x: F64, y: F64, seconds: F64) -> Rings {
  age = seconds - @hits_at
  (across, down) = (x - @x, (y - @y) * foreshortening)
  distance = (across * across + down * down).sqrt() + 1.0
  behind_front = age * front_speed - distance
  reached = ease(behind_front / 110.0)

  // The rings are tallest just behind the front, where they run through the lulls too.
  surge = reached * ease(1.0 - behind_front / 520.0)
  ring = reached * (1.1 + 1.6 * surge) * sine((distance - age * 150.0) / 74.0) / distance
  Rings { slope: Shift { x: ring * across, y: ring * down }, reached, surge }
}

pub fn Surface.shift(self, x: F64, y: F64) -> Shift {
  var slope = @chop(x, y), roughness = @stale, surge = 0.0
  if @taxi is some(taxi) {
    rings = taxi.rings_at(x, y, @seconds)
    roughness += (@fresh - @stale) * rings.reached
    surge = rings.surge
    slope = slope.plus(rings.slope)

    // The earlier taxi's rings run on until the new ones sweep them away.
    if rings.reached < 1.0 and @earlier is some(earlier) {
      slope = slope.plus(earlier.rings_at(x, y, @seconds).slope, share: 1.0 - rings.reached)
    }
  }

  // The last of the chop dies away quickly, so that even what no lull reaches can be read in the
  // end.
  dying = (5.0 * roughness - 0.25).clamp(0.25, 1.0)
  throw = @water.strength * roughness * dying * max(@exposure(x, y, roughness), surge)
  Shift { x: slope.x * throw, y: slope.y * throw * 0.8 }
}

fn Surface.chop(self, x: F64, y: F64) -> Shift {
  var across = 0.0, down = 0.0
  for i, wave in @water.chop {
    height = wave.height(x, y, @seconds)
    across += height * if i % 2 == 0 { 0.6 } else { 0.25 }
    down += height * if i % 2 == 0 { -0.25 } else { 0.55 }
  }

  Shift { x: across, y: down }
}

// Near 0 in a lull, where the swells cancel the chop, and 1 elsewhere. Lulls drift across the
// puddle, and grow wider and deeper as it settles.
fn Surface.exposure(self, x: F64, y: F64, roughness: F64) -> F64 {
  var swell = 0.0
  for wave in @water.swells { swell += wave.height(x, y, @seconds) }
  floor = 0.06 + 0.4 * roughness * roughness * roughness * roughness
  floor + (1.0 - floor) * ease(0.6 * swell + 0.25 + 0.55 * roughness)
}
