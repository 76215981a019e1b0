// What's happening on the page, and the clock that drives it.
import storage
import ./challenge { linked_night }
import ./rules/clock { has_run_out, is_lit, tick_at }
import ./rules/night { Answer, Night, NightNumber, last_night }
import ./rules/replay { Replay }
import ./rules/traffic { Tick, last_splash, seconds_of }
import ./scene/taxi { approach_seconds }
import ./sound
import ./timekeeper

pub type Phase = title | studying | watching | reviewing | finished

pub var night = Night(linked_night() else any_night())
pub var phase = Phase.title

live saved_best = storage.slot("best-score", 0)
pub live best = @saved_best.value
pub var is_new_best = false

// The instant that's on the canvas, in seconds from the first taxi's splash.
pub var clock = title_opening

// Answers are taken from the first splash until the last.
pub live now: Tick? = if @phase == :watching { tick_at(@clock) } else { none }

pub live replay: Replay? = if @phase == :reviewing {
  @night.outcomes.last().map(outcome => Replay(outcome))
} else {
  none
}

// Where the replay has stopped. It's none while the replay is rolling.
pub var frozen_at: Tick? = none
pub live shown_tick: Tick = tick_at(@clock) else 0

// A round's sign is dark until it's being timed, and its answer is shown only once it's been
// scored.
tested claim if @phase == :studying { not is_lit(@clock) }
tested claim @night.is_settled() == (@phase is :reviewing | :finished)

// The replay shows this many seconds before it freezes, in slow motion.
const run_up = 1.2
const replay_speed = 0.7

// The title opens where its reflection can almost be read.
const title_opening = 10.4

// While the sign is dark, the clock goes round and round long before any taxi.
const long_before = -60.0

fn any_night() -> NightNumber { 1 + Random.below(last_night) }

pub fn study() {
  @phase = :studying
  @clock = long_before
}

pub fn hail_taxi() {
  if @phase != :studying { return }
  advance(timekeeper.overdue_seconds())
  @phase = :watching
  @clock = -approach_seconds
  sound.horn()
}

pub fn choose(choice: Int) {
  // A press that's made in the dark stays unheard, even if the sign was due to light by then.
  if @now is none { return }
  advance(timekeeper.overdue_seconds())
  at = @now else return
  settle(Answer { choice, at })
}

fn settle(answer: Answer?) {
  if not @night.settle(answer) { return }
  if @night.outcomes[@night.index].is_right() { sound.right() } else { sound.wrong() }
  if @night.is_over() { save_best(@night.score()) }
  @phase = :reviewing
  if @replay is some(reviewed) and prefers_stillness() {
    freeze(reviewed.clearest)
  } else {
    rewind()
  }
}

// This goes by what's saved now, since a tab that was asleep won't have heard of another's best.
fn save_best(score: Int) {
  @is_new_best = @saved_best.change(saved => {
    is_better = score > saved
    if is_better { saved = score }
    is_better
  })
}

pub fn rewind() {
  reviewed = @replay else return
  @frozen_at = none
  @clock = max(seconds_of(reviewed.clearest) - run_up, 0.0)
}

pub fn freeze(at: Tick) {
  @frozen_at = at
  @clock = seconds_of(at)
}

pub fn move_on() {
  if @phase != :reviewing or hold_replay.running { return }
  if @night.is_over() {
    @phase = :finished
    @clock = long_before
  } else {
    @night.move_on()
    study()
  }
}

pub fn start_another_night() {
  @night = Night(any_night())
  study()
}

task keep_time {
  loop { advance(await timekeeper.seconds_to_next_frame()) }
}

fn advance(seconds: F64) {
  match @phase {
    :title => idle(seconds, -approach_seconds, seconds_of(last_splash) - approach_seconds)
    :studying | :finished => idle(seconds, long_before, -approach_seconds)
    :watching => run_round(seconds)
    :reviewing => roll_replay(seconds * replay_speed)
  }
}

// The ripples are the game, so they always move in a round. Elsewhere they can keep still.
fn prefers_stillness() -> Bool { Window.matches_media("(prefers-reduced-motion: reduce)") }

// Takes the clock round and round one stretch of time.
fn idle(seconds: F64, start: F64, end: F64) {
  if prefers_stillness() { return }
  @clock = if @clock + seconds < end { @clock + seconds } else { start }
}

fn run_round(seconds: F64) {
  before = @clock
  @clock += seconds
  if @night.round.water.taxis.any(taxi => before < taxi.hits_at <= @clock) { sound.splash() }
  if has_run_out(@clock) {
    settle(none)
    hold_replay()
  }
}

// An answer that's just too late may land on "Next sign", so that does nothing while this runs.
action hold_replay() {
  restart if running

  await sleep(500ms)
}

fn roll_replay(seconds: F64) {
  reviewed = @replay else return
  if @frozen_at is not none { return }
  @clock += seconds
  if @clock >= seconds_of(reviewed.clearest) { freeze(reviewed.clearest) }
}
