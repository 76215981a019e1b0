// How a round's sign could have been pieced together, and the par that comes of it.
import ../water/ripples { Water }
import ./clarity { clarity_at, clear_enough }
import ./night { Night, Round, deal_round }
import ./sign { Tube }
import ./traffic { Tick, last_splash, prize, the_prize_runs_from_1000_to_281 }

// A clue has to stay clear for this many ticks after the one at which it became so.
const ticks_to_read = 20

spec fn has_stayed_clear(tube: Tube, water: Water, now: Tick) -> Bool {
  now >= 20 and every tick in now - 20..=now { clarity_at(tube, water, tick) >= 7_500 }
}

fn when_read(tube: Tube, water: Water) -> Tick {
  claim has_stayed_clear(tube, water, result) or result == 1799
  claim every earlier in 0..result { not has_stayed_clear(tube, water, earlier) }

  var clear_since = 0
  for tick in 0..last_splash {
    invariant 0 <= clear_since <= tick <= clear_since + 20
    invariant clear_since == 0 or clarity_at(tube, water, clear_since - 1) < 7_500
    invariant every earlier in clear_since..tick { clarity_at(tube, water, earlier) >= 7_500 }

    if clarity_at(tube, water, tick) < clear_enough { clear_since = tick + 1 }
    if tick - clear_since >= ticks_to_read { return tick }
  }

  last_splash - 1
}

// A tube of the hanging sign that some choice lacks. `place` is its index among the sign's tubes.
pub data Clue { tube: Tube, place: Int, read_at: Tick }

spec fn is_from(clue: Clue, round: Round) -> Bool {
  0 <= clue.place < round.puzzle.hanging().tubes.size
    and clue.tube == round.puzzle.hanging().tubes[clue.place]
    and clue.read_at == when_read(clue.tube, round.water)
}

fn clues_in(round: Round) -> List<Clue> {
  claim every clue in result { is_from(clue, round) }
  claim every place, tube in round.puzzle.hanging().tubes {
    (every sign in round.puzzle.lineup.choices { sign.tubes.has(tube) })
      or any clue in result { clue.place == place }
  }

  var clues = List<Clue>()
  for place, tube in round.puzzle.hanging().tubes {
    if round.puzzle.lineup.choices.all(sign => sign.tubes.has(tube)) { continue }
    clues.push(Clue { tube, place, read_at: when_read(tube, round.water) })
  }

  clues
}

// A wrong choice, and the clue that rules it out.
pub data Ruling { choice: Int, clue: Clue }

// The choice lacks the ruling's clue. Any other tube that it lacks is read later, or else at the
// same instant and comes later in the sign.
spec fn is_first_against(ruling: Ruling, round: Round) -> Bool {
  (tubes, choices, clue) = (round.puzzle.hanging().tubes, round.puzzle.lineup.choices, ruling.clue)
  0 <= ruling.choice < choices.size
    and is_from(clue, round)
    and not choices[ruling.choice].tubes.has(clue.tube)
    and every place, tube in tubes {
      choices[ruling.choice].tubes.has(tube)
        or (clue.read_at, clue.place) <= (when_read(tube, round.water), place)
    }
}

// Every other choice lacks a tube of the hanging sign that's been read by now.
spec fn is_one_choice_left(round: Round, now: Int) -> Bool {
  every choice, sign in round.puzzle.lineup.choices {
    choice == round.puzzle.answer or any tube in round.puzzle.hanging().tubes {
      not sign.tubes.has(tube) and when_read(tube, round.water) <= now
    }
  }
}

pub type Solution {
  // There's one for each wrong choice, in order.
  pub readonly rulings: List<Ruling>,
  // The one that leaves only the hanging sign.
  pub readonly last: Ruling,
}
  claim @rulings.has(@last)
  claim every ruling in @rulings { ruling.clue.read_at <= @last.clue.read_at }
  claim every ruling in @rulings {
    ruling.clue.read_at < @last.clue.read_at or @last.choice <= ruling.choice
  }

// This is never told what anyone answered, so it's the same for everyone.
pub fn Solution.new(round: Round) -> Solution {
  claim every ruling in result.rulings { is_first_against(ruling, round) }

  claim every ruling in result.rulings {
    clarity_at(ruling.clue.tube, round.water, ruling.clue.read_at) >= 7_500
      or ruling.clue.read_at == 1799
  }

  // Every wrong choice is ruled out, and the hanging sign never is.
  claim every choice in 0..round.puzzle.lineup.choices.size {
    (result.against(choice) is none) == (choice == round.puzzle.answer)
  }

  // A right answer can always match par, and one at the first instant always beats it.
  claim 281 <= result.par() < 1000

  // Par never asks for a guess, and never allows for dawdling.
  claim every now in 0..last_splash {
    (result.readable_at() <= now) == is_one_choice_left(round, now)
  }

  clues = clues_in(round)
  var rulings = List<Ruling>()
  for choice, sign in round.puzzle.lineup.choices {
    invariant every ruling in rulings { ruling.choice < choice and is_first_against(ruling, round) }
    invariant every i, a in rulings {
      every j, b in rulings { i >= j or a.choice < b.choice }
    }

    invariant every other in 0..choice {
      other == round.puzzle.answer or rulings.any(ruling => ruling.choice == other)
    }

    if choice == round.puzzle.answer { continue }
    lacked = clues.filter(clue => not sign.tubes.has(clue.tube))
    first = lacked.min_by(clue => (clue.read_at, clue.place))
      else panic("every other choice lacks a tube")

    prove is_first_against(Ruling { choice, clue: first }, round)
    rulings.push(Ruling { choice, clue: first })
  }

  last = rulings.max_by(ruling => ruling.clue.read_at) else panic("some choice is wrong")
  proof the_prize_runs_from_1000_to_281(last.clue.read_at)
  Solution { rulings, last }
}

// Gives none for the hanging sign.
pub fn Solution.against(self, choice: Int) -> Ruling? {
  claim result is not some(found) or (found.choice == choice and @rulings.has(found))

  @rulings.first_where(ruling => ruling.choice == choice)
}

// The ruling that explains a choice. For the hanging sign, that's the last.
pub fn Solution.ruling_for(self, choice: Int) -> Ruling { @against(choice) else @last }

pub fn Solution.readable_at(self) -> Tick { @last.clue.read_at }

pub fn Solution.par(self) -> Int { prize(@readable_at()) }

// The par of each round that's been scored, and of no other. It goes by the night's number alone.
pub fn pars_in(night: Night) -> List<Int> {
  claim result.size == night.outcomes.size
  claim every i, par in result {
    par == prize(Solution(deal_round(night.number, i)).readable_at())
  }

  night.outcomes.map(outcome => Solution(outcome.round).par())
}
