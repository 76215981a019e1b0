// Looks back over a round, to find when its deciding detail was clearest.
import ./clarity { clarities_of, clarity_at, full_clarity, readable }
import ./lineup { Puzzle }
import ./night { Outcome }
import ./sign { Tube }
import ./traffic { Tick, last_splash, next_splash, splashes }

pub type Replay {
  pub readonly outcome: Outcome,
  // The deciding detail is the tube that tells the hanging sign from this wrong choice.
  pub readonly rival: Int,
  pub readonly detail: Tube,
  // The detail's clarity at each tick, from the first taxi until the one that ends the replay.
  pub readonly clarities: List<Int>,
  pub readonly clearest: Tick,
}
  claim @clearest < @clarities.size and ended_at(@outcome) < @clarities.size <= last_splash
  claim every clarity in @clarities { clarity <= @clarities[@clearest] }
  // The clarities are those of this detail, in the water that the player saw.
  claim every tick, clarity in @clarities {
    clarity == clarity_at(@detail, @outcome.round.water, tick)
  }
  // It never freezes on a blur if the detail would have been readable later in the round.
  claim @clarities[@clearest] >= 7_500 or @clarities.size == last_splash

pub fn Replay.new(outcome: Outcome) -> Replay {
  spec puzzle = outcome.round.puzzle
  claim identical(result.outcome, outcome)
  claim 0 <= result.rival < puzzle.lineup.choices.size
  claim puzzle.hanging().tubes.has(result.detail) and puzzle.lineup.puddle.reflects(result.detail)
  claim not puzzle.lineup.choices[result.rival].tubes.has(result.detail)

  // A player who was wrong is shown a tube that would have put them right.
  claim if outcome.answer is some(given) and given.choice != puzzle.answer {
    result.rival == given.choice
  } else {
    // Anyone else is shown one that the most similar choice lacks.
    every choice in 0..puzzle.lineup.choices.size {
      choice == puzzle.answer or lacks(puzzle, result.rival) <= lacks(puzzle, choice)
    }
  }

  // It ends as a taxi hits: the first by which the player had answered and could have read it.
  spec end = result.clarities.size
  claim end == last_splash or splashes.has(end)
  claim every splash in splashes {
    if ended_at(outcome) < splash < end {
      every tick in 0..splash { result.clarities[tick] < 7_500 }
    }
  }

  rival = rival_in(outcome)
  detail = outcome.round.puzzle.tube_against(rival)
  var clarities = clarities_of(detail, outcome.round.water)

  // The replay stops at the first taxi after the answer, unless the detail hadn't been readable
  // yet.
  first_readable = clarities.find_where(clarity => clarity >= readable) else (last_splash - 1)
  clarities.truncate(next_splash(max(ended_at(outcome), first_readable)))
  Replay { outcome, rival, detail, clarities, clearest: position_of_peak(clarities) }
}

// How many of the hanging sign's tubes a choice lacks.
spec fn lacks(puzzle: Puzzle, choice: Int) -> Int {
  require 0 <= choice < puzzle.lineup.choices.size

  puzzle.hanging().tubes.count(tube => not puzzle.lineup.choices[choice].tubes.has(tube))
}

// When the player answered, or the last tick if they never did.
pub fn ended_at(outcome: Outcome) -> Tick { outcome.answer?.at else (last_splash - 1) }

// The wrong sign that was picked, or else the one that was most like the hanging sign.
fn rival_in(outcome: Outcome) -> Int {
  puzzle = outcome.round.puzzle
  if outcome.answer is some(given) and given.choice != puzzle.answer { return given.choice }

  var nearest = if puzzle.answer == 0 { 1 } else { 0 }
  for choice in 0..puzzle.lineup.choices.size {
    if choice != puzzle.answer and differences(puzzle, choice) < differences(puzzle, nearest) {
      nearest = choice
    }
  }

  nearest
}

fn differences(puzzle: Puzzle, choice: Int) -> Int {
  proved require 0 <= choice < puzzle.lineup.choices.size
  claim result == lacks(puzzle, choice)

  puzzle.hanging().tubes_not_in(puzzle.lineup.choices[choice]).size
}

// Of several equal peaks, this is the first.
fn position_of_peak(values: [Int]) -> Int {
  proved require values.size > 0
  claim 0 <= result < values.size and every value in values { value <= values[result] }

  var best = 0
  for i, value in values {
    if value > values[best] { best = i }
  }

  best
}

pub fn Replay.percent_clear(self, tick: Tick) -> Int { @clarities[tick] * 100 / full_clarity }

// Such as "amber star".
pub fn Replay.detail_name(self) -> Text {
  name = @outcome.round.design.name_of(@detail) else panic("only details differ")
  "{@detail.color.name} {name}"
}
