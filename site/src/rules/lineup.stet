// The row of signs that the player chooses from. No value of these types can be unfair.
import ./puddle { Puddle }
import ./sign { Sign }

// No choice is more than this many percent brighter than another.
pub const glow_tolerance = 2

pub type Lineup { pub readonly puddle: Puddle, pub readonly choices: List<Sign> }
  // Each choice has a whole tube that any other one lacks.
  claim every i, a in @choices {
    every j, b in @choices {
      i == j or any tube in a.tubes { not b.tubes.has(tube) }
    }
  }
  // A tube is either in every choice, or wholly within what the calm puddle reflects.
  claim every a in @choices {
    every b in @choices {
      every tube in a.tubes { b.tubes.has(tube) or @puddle.reflects(tube) }
    }
  }
  // The choices have the same colors, and nearly the same glow.
  claim every a in @choices {
    every b in @choices {
      every tube in a.tubes {
        any other in b.tubes { other.color == tube.color }
      }
    }
  }
  claim every a in @choices {
    every b in @choices { 100 * a.glow() <= 102 * b.glow() }
  }

pub fn Lineup.new(take puddle: Puddle) -> Lineup { Lineup { puddle, choices: [] } }

// Adds the sign if it's fair beside every choice that's there already, and says whether it did.
pub fn Lineup.admit(edit self, sign: Sign) -> Bool {
  claim @choices == if result { old @choices + [sign] } else { old @choices }
  claim @puddle == old @puddle

  // A fair sign is never refused.
  claim result == every choice in old @choices {
    may_stand_beside(sign, choice, @puddle) and may_stand_beside(choice, sign, @puddle)
  }

  for choice in @choices {
    if not is_fair_beside(sign, choice, @puddle) { return false }
    if not is_fair_beside(choice, sign, @puddle) { return false }
  }

  @choices.push(sign)
  true
}

spec fn may_stand_beside(sign: Sign, other: Sign, puddle: Puddle) -> Bool {
  differs = any tube in sign.tubes { not other.tubes.has(tube) }
  is_seen = every tube in sign.tubes { other.tubes.has(tube) or puddle.reflects(tube) }
  shares_colors = every tube in sign.tubes {
    any theirs in other.tubes { theirs.color == tube.color }
  }

  differs and is_seen and shares_colors and 100 * sign.glow() <= 102 * other.glow()
}

fn is_fair_beside(sign: Sign, other: Sign, puddle: Puddle) -> Bool {
  own_tubes = sign.tubes_not_in(other)
  not own_tubes.is_empty()
    and own_tubes.all(tube => puddle.reflects(tube))
    and sign.tubes.all(tube => other.shows(tube.color))
    and 100 * sign.glow() <= (100 + glow_tolerance) * other.glow()
}

// A lineup, one of whose signs is hanging over the puddle.
pub data Puzzle { lineup: Lineup, answer: Int }
  where lineup.choices.size >= 2 and 0 <= answer < lineup.choices.size

// The sign that's reflected in the water.
pub fn Puzzle.hanging(self) -> read Sign { @lineup.choices[@answer] }

pub fn Puzzle.is_right(self, choice: Int) -> Bool {
  proved require 0 <= choice < @lineup.choices.size

  // Nobody is marked wrong for choosing the sign that they saw, or right for choosing another.
  claim result == (@lineup.choices[choice] == @hanging())

  choice == @answer
}
