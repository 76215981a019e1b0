// A design is a family of similar signs, and a puzzle is dealt from one.
import random { Rng }
import ../rules/lineup { Lineup, Puzzle }
import ../rules/puddle { Puddle, pour }
import ../rules/sign { Sign, Tube }

// One tube that can be bent or hung in several ways, such as an olive on the left or the right.
pub data Detail { versions: List<Version> } where versions.size >= 2
pub data Version { name: Text, tube: Tube }

// Every sign of a design has its fixed tubes, and one version of each detail.
pub data Design { name: Text, fixed: List<Tube>, details: List<Detail> }

pub fn Design.name_of(self, tube: Tube) -> Text? {
  @details.flat_map(detail => detail.versions).first_where(version => version.tube == tube)?.name
}

// Few puddles are too small for a design, so this many in a row means that the design is faulty.
const most_attempts = 100

// Deals a puzzle with `size` choices, in which at most `varied` of the details change.
pub fn Design.deal(self, size: Int, varied: Int, edit rng: Rng) -> Puzzle {
  require size >= 2
  claim result.lineup.choices.size == size

  for _ in 0..most_attempts {
    puddle = pour(edit rng)
    candidates = @variations(varied, puddle, edit rng)
    var lineup = Lineup(puddle)
    for sign in candidates {
      // The answer is drawn last, so that the lineup by itself says nothing about it.
      if lineup.admit(sign) and lineup.choices.size == size {
        return Puzzle { lineup, answer: rng.below(size) }
      }
    }
  }

  panic("{@name} has no fair lineup of {size}")
}

// Every sign that comes of switching `varied` of the reflected details, in a random order.
fn Design.variations(self, varied: Int, puddle: Puddle, edit rng: Rng) -> List<Sign> {
  var signs: List<Sign> = [Sign { tubes: @fixed }], left_to_vary = varied
  for detail in rng.sample(@details, @details.size) {
    var versions = rng.sample(detail.versions, 2).map(version => version.tube)
    if left_to_vary > 0 and versions.all(tube => puddle.reflects(tube)) {
      left_to_vary -= 1
    } else {
      versions.truncate(1)
    }

    signs = signs.flat_map(sign => versions.map(tube => Sign { tubes: sign.tubes + [tube] }))
  }

  rng.shuffle(edit signs)
  signs
}
