fn right_answer(night: Night, at: Tick) -> Answer {
  Answer { choice: night.round.puzzle.answer, at }
}

fn wrong_answer(night: Night, at: Tick) -> Answer {
  Answer { choice: (night.round.puzzle.answer + 1) % 4, at }
}

test "any night has six different signs, with more choices as it goes on" (number: NightNumber) {
  rounds = List.filled_by(6, index => deal_round(number, index))
  expect rounds.map(round => round.puzzle.lineup.choices.size) == [4, 4, 5, 5, 6, 6]
  expect Set.of(rounds.map(round => round.design.name)).size == 6
}

test "a night's number decides its rounds" {
  expect deal_round(7, 2) == deal_round(7, 2)
  expect deal_round(7, 2) != deal_round(8, 2)
}

test "the score adds up the right answers, and nothing for a wrong or a missing one" {
  var night = Night(1)
  expect night.settle(right_answer(night, 100))
  night.move_on()
  expect night.settle(wrong_answer(night, 0))
  night.move_on()
  expect night.settle(none)
  night.move_on()
  expect night.settle(right_answer(night, 650))
  expect night.outcomes.map(outcome => outcome.points()) == [880, 0, 0, 580]
  expect night.score() == 1460
}

test "a second answer, or one that isn't a choice, changes nothing" {
  var night = Night(1)
  expect not night.settle(Answer { choice: 4, at: 0 })
  expect night.settle(wrong_answer(night, 10))
  expect not night.settle(right_answer(night, 20))
  expect night.score() == 0
}

test "a round can't be skipped, and there's no seventh" {
  var night = Night(1)
  for index in 0..6 {
    night.move_on()
    night.move_on()
    expect night.index == index and not night.is_over()
    expect night.settle(none)
  }

  night.move_on()
  expect night.index == 5 and night.is_over()
}
