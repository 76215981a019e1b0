import random
import ../rules/lineup { Lineup }
import ../rules/puddle { Puddle, Span, pool_height, pool_width, pour }
import ../rules/sign { Sign }
import ../water/neon { Light }

fn versions_of(design: Design) -> List<Tube> {
  design.details.flat_map(detail => detail.versions.map(version => version.tube))
}

test "every design fits its box, and has a name for each detail" {
  for design in designs {
    for tube in design.fixed + versions_of(design) {
      expect tube.points.all(point => Int(point.x).abs() <= 2900 and Int(point.y).abs() <= 1650)
    }

    for detail in design.details {
      for version in detail.versions { expect design.name_of(version.tube) == version.name }
    }
  }
}

test "every design can be dealt, from the smallest lineup to the largest" (seed: u32) {
  var rng = random.new(seed)
  design = designs[seed % 8]
  expect design.deal(4, 2, edit rng).lineup.choices.size == 4
  expect design.deal(6, 4, edit rng).lineup.choices.size == 6
}

fn every_sign_of(design: Design) -> List<Sign> {
  var signs: List<Sign> = [Sign { tubes: design.fixed }]
  for detail in design.details {
    signs = signs.flat_map(sign => {
      detail.versions.map(version => Sign { tubes: sign.tubes + [version.tube] })
    })
  }

  signs
}

// Dealing can run out only if signs are refused, or if a hundred puddles in a row are too small.
// This test rules out the first, and the next makes the second all but impossible.
test "where the water covers them, all of a design's signs are fair beside each other" {
  set_time_limit(120s)
  design = designs[each(0..designs.size)]
  flooded = Puddle { columns: List.filled(pool_width, Span { top: 0, bottom: pool_height }) }
  var lineup = Lineup(flooded)
  for sign in every_sign_of(design) { expect lineup.admit(sign) }
  expect lineup.choices.size >= 6
}

// Three details give eight signs, and no lineup has more than six.
test "nearly every puddle reflects three details of each design, in all their versions" {
  var rng = random.new(1)
  puddles = List.filled_by(200, _ => pour(edit rng))
  for design in designs {
    roomy = puddles.count(puddle => {
      design.details.count(detail => detail.versions.all(version => puddle.reflects(version.tube)))
        >= 3
    })

    expect roomy >= 190
  }
}

// The light that spills on the street is the color of the hanging sign's first tube.
test "all the choices begin with the same tube" (seed: u32) {
  var rng = random.new(seed)
  choices = designs[seed % 8].deal(6, 4, edit rng).lineup.choices
  expect choices.all(sign => sign.tubes[0] == choices[0].tubes[0])
}

test "the answer is as likely to be in one place as another" {
  var rng = random.new(1), counts = [0; 4]
  for _ in 0..400 { counts[designs[0].deal(4, 2, edit rng).answer] += 1 }
  expect counts.all(count => 75 <= count <= 125)
}

// Places along a tube, a few pixels apart at most.
fn beads(tube: Tube) -> List<(F64, F64)> {
  var found = List<(F64, F64)>()
  for i in 1..tube.points.size {
    (a, b) = (tube.points[i - 1], tube.points[i])
    (across, down) = (F64(b.x - a.x) / 10.0, F64(b.y - a.y) / 10.0)
    steps = (across.hypot(down) / 3.0).to_int_clamped() + 1
    for step in 0..steps {
      share = F64(step) / F64(steps)
      found.push((F64(a.x) / 10.0 + across * share, F64(a.y) / 10.0 + down * share))
    }
  }

  found
}

fn strays_from(tube: Tube, others: [Tube]) -> Bool {
  nearby = others.flat_map(beads)
  beads(tube).any(((x, y)) => nearby.all(other => (other.0 - x).hypot(other.1 - y) >= 10.0))
}

// The rules compare tubes as data, so this checks that a person could tell them apart too.
test "each version of a detail strays 10 pixels from all that a rival sign could have" {
  var lookalikes = List<Text>()
  for design in designs {
    for detail in design.details {
      own = detail.versions.map(version => version.tube)
      rest = design.fixed + versions_of(design).filter(tube => not own.has(tube))
      for version in detail.versions {
        for rival in detail.versions {
          if rival != version and not strays_from(version.tube, rest + [rival.tube]) {
            lookalikes.push("{design.name}: {version.name} beside {rival.name}")
          }
        }
      }
    }
  }

  expect lookalikes == []
}

fn total_light(pixels: [Light]) -> Int {
  pixels.sum(pixel => 21 * Int(pixel & 255) + 72 * Int((pixel >> 8) & 255) + 7 * Int(pixel >> 16))
}

// The rules reckon glow from the tubes' lengths, but halos overlap, and a tight shape is dimmer.
test "all of a design's signs are painted within three percent of each other's light" {
  set_time_limit(120s)
  design = designs[each(0..designs.size)]
  dark = total_light(neon.unlit())
  lights = every_sign_of(design).map(sign => total_light(neon.lit(sign)) - dark).sorted()
  expect lights[0] > 0 and 100 * lights[lights.size - 1] <= 103 * lights[0]
}
