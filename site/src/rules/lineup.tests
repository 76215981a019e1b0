import ./samples { bar, square_puddle }
import ./sign { Tube }

// This tube is too high on the sign for the puddle to reflect.
const roof = bar(-100, -150, length: 160)

fn sign_with(detail: Tube) -> Sign { Sign { tubes: [roof, detail] } }

fn lineup_of_one() -> Lineup {
  var lineup = Lineup(square_puddle())
  expect lineup.admit(sign_with(bar(0, 0)))
  lineup
}

fn is_admitted(sign: Sign) -> Bool {
  var lineup = lineup_of_one()
  lineup.admit(sign)
}

test "a sign is admitted if one of its tubes has moved within the reflection" {
  expect is_admitted(sign_with(bar(0, 30)))
}

test "a twin is refused, whatever order its tubes are in" {
  expect not is_admitted(sign_with(bar(0, 0)))
  expect not is_admitted(Sign { tubes: [bar(0, 0), roof] })
}

test "a difference outside the reflection is refused, even beside one that's inside" {
  expect not is_admitted(sign_with(bar(0, 80)))
  expect not is_admitted(Sign { tubes: [bar(-90, -150, length: 160), bar(0, 30)] })
}

test "a new color is refused, even if the glow is about the same" {
  expect not is_admitted(sign_with(bar(0, 30, color: :red)))
}

test "a sign may be two percent brighter or dimmer, and no more" {
  expect is_admitted(sign_with(bar(0, 30, length: 44)))
  expect not is_admitted(sign_with(bar(0, 30, length: 45)))
  expect is_admitted(sign_with(bar(0, 30, length: 37)))
  expect not is_admitted(sign_with(bar(0, 30, length: 36)))
}

test "only the hanging sign is right" {
  var lineup = lineup_of_one()
  expect lineup.admit(sign_with(bar(0, 30)))
  puzzle = Puzzle { lineup, answer: 1 }
  expect puzzle.is_right(1) and not puzzle.is_right(0)
}
