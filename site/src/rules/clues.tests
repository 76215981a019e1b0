import ./night { NightNumber, RoundIndex, deal_round }

// Each wrong choice's number on the page, and when it's ruled out.
fn outs(solution: Solution) -> List<(Int, Int)> {
  solution.rulings.map(ruling => (ruling.choice + 1, Int(ruling.clue.read_at)))
}

test "night 77's choices are ruled out one by one" {
  solutions = List.filled_by(6, index => Solution(deal_round(77, index)))
  expect outs(solutions[0]) == [(1, 177), (2, 177), (4, 260)]
  expect outs(solutions[1]) == [(1, 509), (2, 516), (3, 270)]
  expect outs(solutions[2]) == [(1, 1073), (2, 633), (4, 1073), (5, 633)]
  expect solutions[..3].map(solution => solution.last.choice + 1) == [4, 2, 1]
  expect solutions.map(solution => solution.par()) == [688, 641, 521, 401, 521, 521]
}

test "a clue that never stays clear for long enough is read at the last instant" {
  round = deal_round(66074, 5)
  solution = Solution(round)
  expect (solution.last.choice + 1, solution.readable_at(), solution.par()) == (5, 1799, 281)
  expect round.design.name_of(solution.last.clue.tube) == "arrow"
}

test "when all the clues are read at once, the earlier tube and the lower choice win" {
  // Still water is clear from the start, and the other never is.
  (strength, instant) = each((0.0, 20), (100_000.0, 1799))
  dealt = deal_round(77, 5)
  solution = Solution(Round { ..dealt, water: Water { ..dealt.water, strength } })
  expect outs(solution) == [1, 2, 3, 4, 6].map(sign => (sign, instant))
  expect solution.last.choice == 0
  for ruling in solution.rulings {
    lacked = dealt.puzzle.hanging().tubes_not_in(dealt.puzzle.lineup.choices[ruling.choice])
    expect ruling.clue.tube == lacked[0]
  }
}

// Watches the water tick by tick, and strikes out choices until one is left. It gives the rulings
// in the order that they're made.
fn watch(round: Round) -> List<Ruling> {
  var made = List<Ruling>()
  for now in 20..1800 {
    for place, tube in round.puzzle.hanging().tubes {
      for choice, sign in round.puzzle.lineup.choices {
        if made.any(ruling => ruling.choice == choice) or sign.tubes.has(tube) { continue }
        if now == 1799
            or every back in 0..=20 { clarity_at(tube, round.water, now - back) >= 7_500 } {
          made.push(Ruling { choice, clue: Clue { tube, place, read_at: now } })
        }
      }
    }

    if made.size == round.puzzle.lineup.choices.size - 1 { break }
  }

  made
}

test "a solution agrees with watching the round tick by tick" (
  number: NightNumber,
  index: RoundIndex,
) {
  set_time_limit(120s)
  round = deal_round(number, index)
  (solution, made) = (Solution(round), watch(round))
  expect solution.rulings == made.sorted_by(ruling => ruling.choice)
  end = made[made.size - 1].clue.read_at
  expect solution.readable_at() == end
  expect solution.last == solution.rulings.first_where(ruling => ruling.clue.read_at == end)
}
