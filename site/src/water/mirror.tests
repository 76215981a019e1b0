import random
import ../rules/samples { bar, square_puddle }
import ../signs/catalog { designs }
import ./ripples { stir }

// Water of no strength is perfectly calm.
fn mirror_of(sign: Sign, puddle: Puddle, strength: F64) -> Mirror {
  var rng = random.new(1)
  prepare(sign, puddle, stir(puddle, strength, edit rng))
}

fn pixel(bytes: [u8], x: Int, y: Int) -> [u8] { bytes[4 * (y * pool_width + x)..][..4] }

const upper_right = Sign { tubes: [bar(100, -60, color: :green)] }

test "calm water shows a tube upside down, and only while the sign is lit" {
  mirror = mirror_of(upper_right, square_puddle(), 0)
  bytes = paint(mirror, 1, true)
  expect pixel(bytes, 600, 260)[1] == 255
  expect pixel(bytes, 360, 260)[1] < 40 and pixel(bytes, 600, 152)[1] < 40
  expect pixel(paint(mirror, 1, false), 600, 260)[1] < 40
}

test "while the sign is dark, the water says nothing about it" {
  other = Sign { tubes: [bar(-100, 20, color: :red)] }
  expect paint(mirror_of(upper_right, square_puddle(), 20), -1, false)
    == paint(mirror_of(other, square_puddle(), 20), -1, false)
}

test "water is opaque right up to the shore, and dry road is left clear" {
  bytes = paint(mirror_of(upper_right, square_puddle(), 0), 1, true)
  expect [pixel(bytes, 280, 150)[3], pixel(bytes, 679, 299)[3]] == [255, 255]
  expect [pixel(bytes, 273, 200)[3], pixel(bytes, 500, 306)[3]] == [0, 0]
}

test "rough water moves, and looks the same whenever an instant is painted again" {
  mirror = mirror_of(upper_right, square_puddle(), 20)
  first = paint(mirror, 1, true)
  expect paint(mirror, 1.1, true) != first
  expect paint(mirror, 1, true) == first
}

fn total_light(bytes: [u8]) -> Int {
  bytes.chunks(4).list().sum(p => (21 * Int(p[0]) + 72 * Int(p[1]) + 7 * Int(p[2])) * Int(p[3]))
}

// The rules reckon glow from the tubes' lengths, so this measures what's really painted.
test "the light that the choices put on the water is within five percent" {
  set_time_limit(120s)
  index = each(0..8)
  var rng = random.new(index)
  lineup = designs[index].deal(4, 4, edit rng).lineup
  lights = lineup.choices.map(sign => {
    mirror = mirror_of(sign, lineup.puddle, 0)
    total_light(paint(mirror, 1, true)) - total_light(paint(mirror, 1, false))
  })

  expect lights.all(a => lights.all(b => 100 * a <= 105 * b))
}
