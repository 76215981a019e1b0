// How far a player has got in a night. This is all that has to be saved to go on with it.
import json { Json }
import ./night { Answer, Night, NightNumber, choices_in, rounds_in_a_night }

// The study lasts until the first taxi hits, and a night is finished once its last replay is left.
pub type Stage is Json = studying | lit | reviewing | finished

// A round's answer is none if it went unanswered.
pub data Progress is Json { number: NightNumber, answers: List<Answer?>, stage: Stage }
  where answers.size <= rounds_in_a_night
    and (every i, answer in answers { names_a_choice(answer, i) })
    and match stage {
      :studying | :lit => answers.size < rounds_in_a_night
      :reviewing => answers.size > 0
      :finished => answers.size == rounds_in_a_night
    }

fn names_a_choice(answer: Answer?, index: Int) -> Bool {
  0 <= index < rounds_in_a_night
    and (answer is not some(given) or 0 <= given.choice < choices_in(index))
}

pub fn Progress.new(number: NightNumber) -> Progress {
  Progress { number, answers: [], stage: :studying }
}

// Each round takes three steps: its sign lights, it's scored, and its replay is left.
pub fn Progress.steps_taken(self) -> Int {
  match @stage {
    :reviewing => 3 * @answers.size - 1
    :studying | :finished => 3 * @answers.size
    :lit => 3 * @answers.size + 1
  }
}

pub fn Progress.has_begun(self) -> Bool { @signs_seen() > 0 }

// How many of the night's signs have lit.
pub fn Progress.signs_seen(self) -> Int {
  @answers.size + if @stage == :lit { 1 } else { 0 }
}

// Whether this is the same night as `earlier`, with nothing changed, undone or made dark again.
pub fn Progress.continues(self, earlier: Progress) -> Bool {
  @number == earlier.number
    and @steps_taken() >= earlier.steps_taken()
    and @signs_seen() >= earlier.signs_seen()
    and @answers.size >= earlier.answers.size
    and every i, answer in earlier.answers { @answers[i] == answer }
}

// `resume` is the player's coming back to a night that they left.
pub type Step = light | settle(Answer?) | move_on | resume

// Gives none if the step can't be taken now.
pub fn Progress.after(self, step: Step) -> Progress? {
  claim result is not some(next) or (next.continues(self) and next.has_begun())
  claim (result is not none) == match step {
    :light => @stage == :studying
    :settle(answer) => @stage == :lit and names_a_choice(answer, @answers.size)
    :move_on => @stage == :reviewing
    :resume => @has_begun() and @stage != :finished
  }

  // Coming back costs a round whose sign was left lit, and changes nothing else.
  claim result is not some(next) or match step {
    :light => next.stage == :lit and next.answers == @answers
    :settle(answer) => next.stage == :reviewing and next.answers == @answers + [answer]
    :move_on => next.steps_taken() == @steps_taken() + 1 and next.answers == @answers
    :resume if @stage == :lit => next.stage == :reviewing and next.answers == @answers + [none]
    :resume => next == self
  }

  match (@stage, step) {
    (:studying, :light) => Progress { ..self, stage: :lit }
    (:lit, :settle(answer)) => @settled(answer)
    (:lit, :resume) => @settled(none)
    (:reviewing, :move_on) => Progress {
      ..self,
      stage: if @answers.size == rounds_in_a_night { :finished } else { :studying },
    }
    (:studying | :reviewing, :resume) if @has_begun() => self
    else => none
  }
}

fn Progress.settled(self, answer: Answer?) -> Progress? {
  if not names_a_choice(answer, @answers.size) { return none }
  Progress { ..self, answers: @answers + [answer], stage: :reviewing }
}

// Deals the night again, and gives it these answers.
pub fn Progress.night(self) -> Night {
  claim result.number == @number and result.outcomes.size == @answers.size
  claim every i, outcome in result.outcomes { outcome.answer == @answers[i] }
  claim result.is_settled() == (@stage is :reviewing | :finished)

  var night = Night(@number)
  for answer in @answers {
    night.move_on()
    if not night.settle(answer) { panic("each answer names a choice") }
  }

  if @stage is :studying | :lit { night.move_on() }
  night
}
