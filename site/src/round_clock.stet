// A round against the clock, from the hail until the answer or the last taxi.
import ./game
import ./other_tabs
import ./round_end
import ./rules/clock { has_run_out, is_lit, tick_at }
import ./rules/night { Answer }
import ./rules/traffic { Tick }
import ./scene/taxi { approach_seconds }
import ./sound
import ./timekeeper

// This counts from the first taxi's splash.
pub var seconds = -approach_seconds

// Answers are taken from the first splash until the last.
pub live now: Tick? = if game.phase == :watching { tick_at(@seconds) } else { none }

pub fn hail_taxi() {
  if game.phase != :studying or other_tabs.is_lit_elsewhere { return }
  latest = game.latest_progress()
  if latest != game.progress { return game.show(latest) }

  // The time that a late frame has yet to show belongs to the study.
  _ = timekeeper.overdue_seconds()
  @seconds = -approach_seconds
  game.start_watching()
  sound.horn()
}

pub fn advance(elapsed: F64) {
  before = @seconds
  if not is_lit(before) and is_lit(before + elapsed) and not game.take_step(:light) { return }
  @seconds += elapsed
  if game.round.water.taxis.any(taxi => before < taxi.hits_at <= @seconds) { sound.splash() }
  if has_run_out(@seconds) {
    round_end.note_running_out()
    settle(none)
  }
}

pub fn answer_with(choice: Int) {
  // A press that's made in the dark stays unheard, even if the sign was due to light by then.
  if @now is none { return }
  advance(timekeeper.overdue_seconds())
  at = @now else return
  settle(Answer { choice, at })
}

fn settle(answer: Answer?) {
  if not game.take_step(:settle(answer)) { return }
  if game.night.outcomes[game.index].is_right() { sound.right() } else { sound.wrong() }
}
