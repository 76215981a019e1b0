import ./night { Answer }
import ./progress { Stage }

// Night 77's pars are 688, 641, 521, 401, 521 and 521. A right answer at 3.20 seconds earns 641.
fn after_reading(signs: Int, stage: Stage) -> Scorecard {
  choices = [2, 3, 2, 3, 3, 4]
  answers = choices[..signs].map(choice => some(Answer { choice, at: 320 }))
  Scorecard.of(Progress { number: 77, answers, stage })
}

test "a night that's been scored throughout has its whole par" {
  expect after_reading(6, each(Stage.reviewing, Stage.finished))
    == Scorecard { score: 3846, par: 3293 }
}

test "an unfinished night has the par of just the rounds that have been scored" {
  expect after_reading(0, :lit) == Scorecard { score: 0, par: 0 }
  expect after_reading(2, each(Stage.reviewing, Stage.studying, Stage.lit))
    == Scorecard { score: 1282, par: 1329 }
}

test "a round that went unanswered counts toward par" {
  expect Scorecard.of(Progress { number: 77, answers: [none], stage: :reviewing })
    == Scorecard { score: 0, par: 688 }
}
