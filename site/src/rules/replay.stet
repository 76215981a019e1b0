// Looks back over a round, to find when its deciding detail was clearest.
import ./clarity { clarities_of, clarity_at, full_clarity }
import ./clues { Solution }
import ./night { Outcome }
import ./sign { Tube }
import ./traffic { Tick, last_splash, next_splash, splashes }

pub type Replay {
  pub readonly outcome: Outcome,
  pub readonly solution: Solution,
  // The deciding detail is the clue that ruled out this wrong choice.
  pub readonly rival: Int,
  pub readonly detail: Tube,
  // The detail's clarity at each tick, from the first taxi until the one that ends the replay.
  pub readonly clarities: List<Int>,
  pub readonly clearest: Tick,
}
  // The clues and the par go by the round alone, whatever was answered.
  claim identical(@solution, Solution(@outcome.round))
  claim @clearest < @clarities.size and ended_at(@outcome) < @clarities.size <= last_splash
  // It can be scrubbed to the instant at which any choice is ruled out.
  claim every ruling in @solution.rulings { ruling.clue.read_at < @clarities.size }
  claim every clarity in @clarities { clarity <= @clarities[@clearest] }
  // The clarities are those of this detail, in the water that the player saw.
  claim every tick, clarity in @clarities {
    clarity == clarity_at(@detail, @outcome.round.water, tick)
  }
  // It never freezes on a blur if the detail would have been 75% clear later in the round.
  claim @clarities[@clearest] >= 7_500 or @clarities.size == last_splash

pub fn Replay.new(outcome: Outcome) -> Replay {
  spec puzzle = outcome.round.puzzle
  claim identical(result.outcome, outcome)
  claim 0 <= result.rival < puzzle.lineup.choices.size
  claim puzzle.hanging().tubes.has(result.detail) and puzzle.lineup.puddle.reflects(result.detail)
  claim not puzzle.lineup.choices[result.rival].tubes.has(result.detail)

  // A player who was wrong is shown the clue that would have put them right, and anyone else the
  // one that left a single choice.
  claim if outcome.answer is some(given) and given.choice != puzzle.answer {
    result.rival == given.choice
      and result.solution.against(given.choice)?.clue.tube == result.detail
  } else {
    result.rival == result.solution.last.choice and result.detail == result.solution.last.clue.tube
  }

  // It ends as a taxi hits: the first after both the answer and the readable instant.
  spec end = result.clarities.size
  claim end == last_splash or splashes.has(end)
  claim every splash in splashes {
    not (ended_at(outcome) < splash < end and result.solution.readable_at() < splash)
  }

  solution = Solution(outcome.round)
  deciding = solution.ruling_for(outcome.answer?.choice else outcome.round.puzzle.answer)
  (rival, detail) = (deciding.choice, deciding.clue.tube)
  var clarities = clarities_of(detail, outcome.round.water)
  prove clarities[deciding.clue.read_at] >= 7_500 or deciding.clue.read_at == 1799
  clarities.truncate(next_splash(max(ended_at(outcome), solution.readable_at())))
  Replay { outcome, solution, rival, detail, clarities, clearest: position_of_peak(clarities) }
}

// When the player answered, or the last tick if they never did.
pub fn ended_at(outcome: Outcome) -> Tick { outcome.answer?.at else (last_splash - 1) }

// Of several equal peaks, this is the first.
fn position_of_peak(values: [Int]) -> Int {
  proved require values.size > 0
  claim 0 <= result < values.size and every value in values { value <= values[result] }

  var best = 0
  for i, value in values {
    if value > values[best] { best = i }
  }

  best
}

pub fn Replay.percent_clear(self, tick: Tick) -> Int { @clarities[tick] * 100 / full_clarity }

pub fn Replay.detail_name(self) -> Text { @name_of(@detail) }

// Such as "amber star".
pub fn Replay.name_of(self, clue: Tube) -> Text {
  name = @outcome.round.design.name_of(clue) else panic("only details differ")
  "{clue.color.name} {name}"
}
