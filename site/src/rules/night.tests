fn right_answer(night: Night, at: Tick) -> Answer {
  Answer { choice: night.round.puzzle.answer, at }
}

fn wrong_answer(night: Night, at: Tick) -> Answer {
  Answer { choice: (night.round.puzzle.answer + 1) % 4, at }
}

test "any night has six different signs, with more choices as it goes on" (number: NightNumber) {
  rounds = List.filled_by(6, index => deal_round(number, index))
  expect rounds.map(round => round.puzzle.lineup.choices.size) == [4, 4, 5, 5, 6, 6]
  expect Set.of(rounds.map(round => round.design.name)).size == 6
}

test "a night's number decides its rounds" {
  expect deal_round(7, 2) == deal_round(7, 2)
  expect deal_round(7, 2) != deal_round(8, 2)
}

// A number that changes with a round's signs, puddle, answer or ripples.
fn fingerprint(round: Round) -> u32 {
  lineup = round.puzzle.lineup
  shift = round.water.at(17.9).shift(400, 250)
  points = lineup.choices.flat_map(sign => sign.tubes.flat_map(tube => tube.points))
  numbers = points.flat_map(point => [Int(point.x), Int(point.y)])
    + lineup.puddle.columns.flat_map(span => [span.top, span.bottom])
    + [round.puzzle.answer, (1000.0 * shift.x).to_int_clamped()]
  var hash: u32 = 0
  for number in numbers { hash = hash *% 31 +% u32.wrap(number) }
  hash
}

// If this fails, the links that people have sent no longer give the nights that they played. If you
// mean that, run slow/every_night.stet again before you change these numbers.
test "the nights are still those that old links name, and that were all tried" {
  // Between them, these have every design and every level.
  rounds = [(1, 0), (77, 1), (3, 1), (4, 2), (2, 3), (5, 3), (1, 4), (5, 5)].map(
    ((number, index)) => deal_round(number, index)
  )
  expect Set.of(rounds.map(round => round.design.name)).size == designs.size
  expect rounds.map(fingerprint)
    == [3408406505, 285056553, 1932551577, 2556953984, 2818028944, 57541581, 2666189490, 671969290]
}

test "the score adds up the right answers, and nothing for a wrong or a missing one" {
  var night = Night(1)
  expect night.settle(right_answer(night, 100))
  night.move_on()
  expect night.settle(wrong_answer(night, 0))
  night.move_on()
  expect night.settle(none)
  night.move_on()
  expect night.settle(right_answer(night, 650))
  expect night.outcomes.map(outcome => outcome.points()) == [880, 0, 0, 580]
  expect night.score() == 1460
}

test "a second answer, or one that isn't a choice, changes nothing" {
  var night = Night(1)
  expect not night.settle(Answer { choice: 4, at: 0 })
  expect night.settle(wrong_answer(night, 10))
  expect not night.settle(right_answer(night, 20))
  expect night.score() == 0
}

test "a round can't be skipped, and there's no seventh" {
  var night = Night(1)
  for index in 0..6 {
    night.move_on()
    night.move_on()
    expect night.index == index and not night.is_over()
    expect night.settle(none)
  }

  night.move_on()
  expect night.index == 5 and night.is_over()
}
