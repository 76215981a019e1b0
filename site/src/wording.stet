// The sentences that tell the player how they did.
import ./rules/clues { Ruling }
import ./rules/night { Outcome }
import ./rules/replay { Replay }
import ./rules/traffic { seconds_of }

// The space is one that a line can't break at.
pub fn stopwatch(ticks: Int) -> Text { "{seconds_of(ticks).to_fixed(2)}\u{a0}s" }

pub fn headline(outcome: Outcome) -> Text {
  if outcome.answer is none { return "The last taxi beat you to it" }
  if outcome.is_right() { "You read it! +{outcome.points().with_commas()}" } else { "Not that one" }
}

pub fn comparison(replay: Replay) -> Text {
  answered = timing(replay.clearest, replay.outcome.answer?.at)
  "It was clearest at {stopwatch(replay.clearest)}, and {answered}."
}

fn timing(clearest: Int, answered: Int?) -> Text {
  at = answered else return "you didn't answer"
  if at == clearest { return "you answered at that very instant" }
  if at > clearest { return "you answered {stopwatch(at - clearest)} later" }
  "you answered {stopwatch(clearest - at)} before that"
}

pub fn par_verdict(replay: Replay) -> Text {
  (outcome, solution) = (replay.outcome, replay.solution)
  par =
    "Readable at {stopwatch(solution.readable_at())}, for a par of {solution.par().with_commas()}."
  answer = outcome.answer else return par
  match solution.against(answer.choice) {
    some(ruling) => "{par} {against_clue(answer.at, ruling.clue.read_at)}"
    none => "{par} {against_par(outcome.points(), solution.par())}"
  }
}

fn against_clue(answered: Int, ruled_out: Int) -> Text {
  if answered >= ruled_out { return "Your pick was ruled out at {stopwatch(ruled_out)}." }
  "Too soon: your pick wasn't ruled out until {stopwatch(ruled_out)}."
}

pub fn against_par(points: Int, par: Int) -> Text {
  if points == par { return "You matched par." }
  if points > par { return "You beat par by {(points - par).with_commas()}." }
  "You were {(par - points).with_commas()} short of par."
}

pub fn explanation(replay: Replay, ruling: Ruling) -> Text {
  "The {replay.name_of(ruling.clue.tube)} rules out sign {ruling.choice + 1}."
}

pub table rank(score: Int) -> Str {
  0..=1499    => "Soaked to the socks"
  1500..=2799 => "Window shopper"
  2800..=3799 => "Night owl"
  3800..=4599 => "Veteran cabbie"
  else        => "Puddle oracle"
}

pub fn against_friend(ours: Int, theirs: Int) -> Text {
  if ours == theirs { return "You tied with your friend." }
  if ours > theirs {
    return "You beat your friend by {(ours - theirs).with_commas()}."
  }

  "Your friend is ahead by {(theirs - ours).with_commas()}."
}
