import random
import ../rules/puddle { pour }

fn water_from(seed: Int) -> Water {
  var rng = random.new(seed)
  puddle = pour(edit rng)
  stir(puddle, 20, edit rng)
}

// The average shift in a square of 60 pixels.
fn unrest(water: Water, seconds: F64, left: Int, top: Int) -> F64 {
  surface = water.at(seconds)
  var total = 0.0
  for i in 0..100 {
    shift = surface.shift(F64(left + i % 10 * 6), F64(top + i / 10 * 6))
    total += shift.x.hypot(shift.y)
  }

  total / 100.0
}

// The unrest in each of 40 squares, which between them cover the sign.
fn patches(water: Water, seconds: F64) -> List<F64> {
  List.filled_by(40, i => unrest(water, seconds, 180 + i % 10 * 60, 80 + i / 10 * 60))
}

fn overall(water: Water, seconds: F64) -> F64 { patches(water, seconds).sum() / 40.0 }

test "the water settles between taxis, and each one roughens it again" (seed: u16) {
  water = water_from(seed)
  for taxi in water.taxis[1..] {
    expect overall(water, taxi.hits_at + 0.8) > 1.2 * overall(water, taxi.hits_at - 0.05)
  }
}

test "nothing is steady as the sign lights up, and it's all steady before the last taxi" (
  seed: u16,
) {
  water = water_from(seed)
  expect patches(water, 0.0).all(patch => patch > 4.0)
  expect patches(water, 17.9).all(patch => patch < 4.0)
}

test "one fragment is steady while another isn't, and the steadiest keeps changing" (seed: u16) {
  water = water_from(seed)
  var steadiest = Set<Int>()
  for seconds in [2.9, 5.5, 6.2, 9.5, 10.2, 14.5] {
    unrests = patches(water, seconds)
    least = unrests.min() else panic("there are 40 patches")
    expect least < 3.0 and unrests.any(patch => patch > 8.0)
    steadiest.add(unrests.find(least) else panic("it's one of them"))
  }

  expect steadiest.size >= 3
}

// A detail is clear enough to read when it's thrown by less than about 4 pixels.
test "every fragment gets a lull before the fourth taxi" (seed: u16) {
  water = water_from(seed)
  readings = List.filled_by(48, step => patches(water, F64(step) * 0.25))
  expect every patch in 0..40 { readings.any(unrests => unrests[patch] < 4.0) }
}

// How far the reflection moves between two instants, on average over the whole sign.
fn travel(water: Water, from: F64, to: F64) -> F64 {
  (before, after) = (water.at(from), water.at(to))
  var total = 0.0
  for i in 0..40 {
    (x, y) = (F64(210 + i % 10 * 60), F64(60 + i / 10 * 90))
    (start, end) = (before.shift(x, y), after.shift(x, y))
    total += (end.x - start.x).hypot(end.y - start.y)
  }

  total / 40.0
}

test "the reflection flows from each instant of a round to the next, and never jumps" (seed: u16) {
  water = water_from(seed)
  steps = List.filled_by(last_splash, tick => travel(water, seconds_of(tick), seconds_of(tick + 1)))

  // Roughness is a whole number, so nearly still water settles in steps that are too small to see.
  for tick in 1..last_splash { expect steps[tick] < 2.0 * steps[tick - 1] + 0.02 }
}

test "the water is never calmer for a taxi's having come" (seed: u16) {
  water = water_from(seed)
  for count in 1..water.taxis.size {
    undisturbed = Water { ..water, taxis: water.taxis[..count].list() }
    for age in [0.0, 0.1, 0.2, 0.4, 0.8, 1.6] {
      seconds = water.taxis[count].hits_at + age
      expect overall(water, seconds) > 0.98 * overall(undisturbed, seconds)
    }
  }
}
