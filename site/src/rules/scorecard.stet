// The figures that the list of recent nights gives for a night.
import ./clues { pars_in }
import ./progress { Progress }

pub data Scorecard { score: Int, par: Int }

pub fn Scorecard.of(progress: Progress) -> Scorecard {
  claim result.score == progress.night().score()
  claim result.par == pars_in(progress.night()).sum()

  // A round's par would say when to look, so none is counted until its round has been scored.
  claim if progress.answers.is_empty() { result.par == 0 }
  claim 281 * progress.answers.size <= result.par <= 999 * progress.answers.size

  night = progress.night()
  Scorecard { score: night.score(), par: pars_in(night).sum() }
}
