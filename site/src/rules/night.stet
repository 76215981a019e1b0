// A night is six rounds, which get harder. Its number decides every sign and ripple in it.
import json { Json }
import random
import ../signs/catalog { designs }
import ../signs/design { Design }
import ../water/ripples { Water, keeps_the_timetable, stir }
import ./lineup { Puzzle }
import ./traffic { Tick, prize, top_prize }

pub const last_night = 999_999
pub type NightNumber = Int where 1 <= it <= last_night

// `varied` is how many details may differ among the choices, and `strength` is the water's.
data Level { choices: Int, varied: Int, strength: F64 } where choices >= 4

const levels = [
  Level { choices: 4, varied: 2, strength: 23 },
  Level { choices: 4, varied: 3, strength: 28 },
  Level { choices: 5, varied: 3, strength: 32 },
  Level { choices: 5, varied: 4, strength: 36 },
  Level { choices: 6, varied: 3, strength: 40 },
  Level { choices: 6, varied: 4, strength: 44 },
]

pub const rounds_in_a_night = 6
pub type RoundIndex = Int where 0 <= it < rounds_in_a_night

pub fn choices_in(index: RoundIndex) -> Int { levels[index].choices }

pub data Round { design: Design, puzzle: Puzzle, water: Water }
  where puzzle.lineup.choices.size >= 4

pub fn deal_round(night: NightNumber, index: RoundIndex) -> Round {
  claim result.puzzle.lineup.choices.size == [4, 4, 5, 5, 6, 6][index]
  claim keeps_the_timetable(result.water)

  var street = random.new(night), rng = random.stream(night, index)
  design = street.sample(designs, rounds_in_a_night)[index]
  level = levels[index]
  puzzle = design.deal(level.choices, level.varied, edit rng)
  water = stir(puzzle.lineup.puddle, level.strength, edit rng)
  Round { design, puzzle, water }
}

pub data Answer is Json { choice: Int, at: Tick }

// How a round ended. It has no answer if the last taxi came first.
pub data Outcome { round: Round, answer: Answer? }
  where answer is not some(given) or 0 <= given.choice < round.puzzle.lineup.choices.size

pub fn Outcome.is_right(self) -> Bool {
  claim result
    == (@answer is some(given)
      and @round.puzzle.lineup.choices[given.choice] == @round.puzzle.hanging())

  answer = @answer else return false
  @round.puzzle.is_right(answer.choice)
}

pub fn Outcome.points(self) -> Int {
  claim 0 <= result <= top_prize
  claim result == match @answer {
    some(given) if @round.puzzle.lineup.choices[given.choice] == @round.puzzle.hanging() =>
      prize(given.at)
    else => 0
  }

  answer = @answer else return 0
  if @is_right() { prize(answer.at) } else { 0 }
}

pub type Night {
  pub readonly number: NightNumber,
  pub readonly index: RoundIndex,
  pub readonly round: Round,
  pub readonly outcomes: List<Outcome>,
}
  // No round is skipped, and none is scored twice.
  claim @index <= @outcomes.size <= @index + 1
  // The round in play, and each one that was scored, is the one that the night's number names.
  claim identical(@round, deal_round(@number, @index))
  claim every i, outcome in @outcomes { identical(outcome.round, deal_round(@number, i)) }
  // Nothing takes back or changes an answer, including a method that's added later.
  claim every method {
    @number == old @number
      and @outcomes.size >= old @outcomes.size
      and every i, outcome in old @outcomes { identical(@outcomes[i], outcome) }
  }

pub fn Night.new(number: NightNumber) -> Night {
  claim result.number == number and result.index == 0 and result.outcomes.is_empty()

  Night { number, index: 0, round: deal_round(number, 0), outcomes: [] }
}

pub fn Night.is_settled(self) -> Bool { @outcomes.size > @index }
pub fn Night.is_over(self) -> Bool { @outcomes.size == rounds_in_a_night }

pub fn Night.score(self) -> Int {
  // A challenge link refuses any score outside this range.
  claim 0 <= result <= 6000
  claim (result == 0) == not @outcomes.any(outcome => outcome.is_right())

  @outcomes.sum(outcome => outcome.points())
}

// Ends the round. Only the first answer counts, and it has to name one of the choices.
pub fn Night.settle(edit self, answer: Answer?) -> Bool {
  spec is_a_choice =
    answer is not some(given) or 0 <= given.choice < old @round.puzzle.lineup.choices.size
  claim result == (is_a_choice and old @outcomes.size == old @index)
  claim @index == old @index
  claim if not result { identical(self, old self) }
  claim if result {
    @is_settled() and identical(@outcomes, old @outcomes + [Outcome { round: old @round, answer }])
  }

  // The score goes up by just what this round earned.
  claim if result { @score() == (old self).score() + @outcomes[@index].points() }

  if @is_settled() { return false }
  if answer is some(given) and not (0 <= given.choice < @round.puzzle.lineup.choices.size) {
    return false
  }

  @outcomes.push(Outcome { round: @round, answer })
  true
}

// Deals the next round, if this one has ended and isn't the last.
pub fn Night.move_on(edit self) {
  claim identical(@outcomes, old @outcomes)
  claim @index == min(@outcomes.size, 5)

  if not @is_settled() or @is_over() { return }
  @round = deal_round(@number, @index + 1)
  @index += 1
}
