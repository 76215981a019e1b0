// What's happening on the page, and the clock that drives it.
import storage
import ./address
import ./best
import ./challenge
import ./memory { journal_key, recall }
import ./round_end
import ./rules/clock { has_run_out, is_lit, tick_at }
import ./rules/clues { Ruling, pars_in }
import ./rules/night { Answer, NightNumber, RoundIndex, last_night, rounds_in_a_night }
import ./rules/progress { Progress, Step }
import ./rules/replay { Replay }
import ./rules/traffic { Tick, last_splash, seconds_of }
import ./scene/taxi { approach_seconds }
import ./sound
import ./timekeeper

pub type Phase = title | studying | watching | reviewing | finished

pub var progress =
  recall().night_to_open(address.linked_night(), address.noted_night(), any_night())

pub live night = @progress.night()
pub var phase: Phase = if @progress.stage == :finished { :finished } else { :title }

// The sign that was last opened from the recap.
pub var recapped: RoundIndex? = none
pub live is_recapping = @phase == :reviewing and @progress.stage == :finished

// The round that's on the screen.
pub live index: RoundIndex = if @is_recapping and @recapped is some(opened) {
  opened
} else {
  @night.index
}

pub live round = @night.outcomes.get(@index)?.round else @night.round

pub live pars: List<Int> = if @progress.stage == :finished { pars_in(@night) } else { [] }

// This tab doesn't show a sign that lit in another.
pub live is_lit_elsewhere = @phase == :studying and @progress.stage == :lit

live other_tabs = storage.watch(journal_key, on.outside_change: follow_other_tabs())

// The instant that's on the canvas, in seconds from the first taxi's splash.
pub var clock = if @phase == :title { title_opening } else { long_before }

// Answers are taken from the first splash until the last.
pub live now: Tick? = if @phase == :watching { tick_at(@clock) } else { none }

pub live replay: Replay? = if @phase == :reviewing {
  @night.outcomes.get(@index).map(outcome => Replay(outcome))
} else {
  none
}

// Where the replay has stopped. It's none while the replay is rolling.
pub var frozen_at: Tick? = none
pub live shown_tick: Tick = tick_at(@clock) else 0

// A choice that's been pressed in the replay takes the spotlight from the deciding detail.
pub var examined: Int? = none

pub live spotlit: Ruling? =
  @replay.map(shown => shown.solution.ruling_for(@examined else shown.rival))

pub live can_choose = @now is not none or (@phase == :reviewing and not round_end.are_choices_held)

// A round's sign is dark until it's being timed, and its answer is shown only once it's been
// scored.
tested claim if @phase == :studying { not is_lit(@clock) }
tested claim if @phase == :watching { is_lit(@clock) == (@progress.stage == :lit) }
tested claim if @phase != :title { @night.is_settled() == (@phase is :reviewing | :finished) }
tested claim (@phase == :finished or @recapped is not none) == (@progress.stage == :finished)
tested claim if @recapped is not none { @phase is :reviewing | :finished }

tested claim if not @night.is_settled() {
  @replay is none and @spotlit is none and @pars.is_empty()
}

// The replay shows this many seconds before it freezes, in slow motion.
const run_up = 1.2
const replay_speed = 0.7

// The title opens where its reflection can almost be read.
const title_opening = 10.4

// While the sign is dark, the clock goes round and round long before any taxi.
const long_before = -60.0

fn any_night() -> NightNumber { 1 + Random.below(last_night) }

task note_night_in_address {
  run while @phase != :title or @progress.has_begun()
  restart on @progress.number

  address.note_unless_linked(@progress.number)
}

// Goes to the screen for a night's stage.
fn show(take progress: Progress) {
  if progress.answers.size > @progress.answers.size { round_end.hold_choices() }
  @progress = progress
  @recapped = none
  match @progress.stage {
    :studying | :lit => show_dark_street(:studying)
    :reviewing => show_replay()
    :finished => {
      best.read_again()
      show_dark_street(:finished)
    }
  }
}

fn show_dark_street(phase: Phase) {
  @phase = phase
  @clock = long_before
}

fn show_replay() {
  @phase = :reviewing
  if @replay is some(reviewed) and prefers_stillness() {
    freeze(reviewed.clearest)
  } else {
    rewind()
  }
}

// Takes a step, and shows where it leads. If another tab has got further, this shows that instead,
// and returns false.
fn take_step(step: Step) -> Bool {
  next = memory.play(@progress, step) else {
    show(recall().catch_up(@progress))
    return false
  }

  is_last_result = next.answers.size == rounds_in_a_night and not @night.is_over()
  if step is :light { @progress = next } else { show(next) }
  if is_last_result { best.record(@night) }
  true
}

// The first screen stays up unless the night is finished, and a replay until there's a new result.
fn follow_other_tabs() {
  latest = recall().catch_up(@progress)
  if latest == @progress or (@phase == :reviewing and latest.answers == @progress.answers) {
    return
  }

  if @phase == :title and latest.stage != :finished { @progress = latest } else { show(latest) }
}

pub fn start_or_continue() {
  @progress = recall().catch_up(@progress)
  _ = take_step(:resume)
}

pub fn hail_taxi() {
  if @phase != :studying or @is_lit_elsewhere { return }
  latest = recall().catch_up(@progress)
  if latest != @progress { return show(latest) }
  advance(timekeeper.overdue_seconds())
  @phase = :watching
  @clock = -approach_seconds
  sound.horn()
}

pub fn choose(choice: Int) {
  if @phase == :reviewing { return examine(choice) }

  // A press that's made in the dark stays unheard, even if the sign was due to light by then.
  if @now is none { return }
  advance(timekeeper.overdue_seconds())
  at = @now else return
  settle(Answer { choice, at })
}

fn settle(answer: Answer?) {
  if not take_step(:settle(answer)) { return }
  if @night.outcomes[@night.index].is_right() { sound.right() } else { sound.wrong() }
}

pub fn rewind() {
  claim never uses Storage

  reviewed = @replay else return
  @examined = none
  @frozen_at = none
  @clock = max(seconds_of(reviewed.clearest) - run_up, 0.0)
}

pub fn freeze(at: Tick) {
  claim never uses Storage

  @examined = none
  @frozen_at = at
  @clock = seconds_of(at)
}

fn examine(choice: Int) {
  claim never uses Storage

  if not @can_choose { return }
  reviewed = @replay else return
  freeze(reviewed.solution.ruling_for(choice).clue.read_at)
  @examined = choice
}

pub fn move_on() {
  if @phase != :reviewing { return }
  if take_step(:move_on) and @phase == :finished { best.announce_if_set_by(@night) }
}

pub fn open_from_recap(opened: RoundIndex) {
  claim never uses Storage

  @recapped = opened
  show_replay()
}

pub fn return_to_summary() {
  claim never uses Storage

  show_dark_street(:finished)
}

// Forgets what a summary has said that's only for the night that's being left.
fn leave_night() {
  best.stop_announcing()
  challenge.clear_notice()
}

pub fn start_another_night() {
  leave_night()
  show(recall().new_night(any_night()))
}

// Leaves the page as the night's link would find it. Opening a night doesn't count as playing it.
pub fn open_night(number: NightNumber) {
  claim never uses Storage except [Storage.get]

  address.replace_with_link(number)
  @progress = recall().progress_in(number)
  @recapped = none
  leave_night()
  best.read_again()
  if @progress.stage == :finished {
    show_dark_street(:finished)
  } else {
    @phase = :title
    @clock = title_opening
  }
}

task keep_time {
  loop { advance(await timekeeper.seconds_to_next_frame()) }
}

fn advance(seconds: F64) {
  match @phase {
    :title => idle(seconds, -approach_seconds, seconds_of(last_splash) - approach_seconds)
    :studying | :finished => idle(seconds, long_before, -approach_seconds)
    :watching => run_round(seconds)
    :reviewing => roll_replay(seconds * replay_speed)
  }
}

// The ripples are the game, so they always move in a round. Elsewhere they can keep still.
fn prefers_stillness() -> Bool { Window.matches_media("(prefers-reduced-motion: reduce)") }

// Takes the clock round and round one stretch of time.
fn idle(seconds: F64, start: F64, end: F64) {
  if prefers_stillness() { return }
  @clock = if @clock + seconds < end { @clock + seconds } else { start }
}

fn run_round(seconds: F64) {
  before = @clock
  if not is_lit(before) and is_lit(before + seconds) and not take_step(:light) { return }
  @clock += seconds
  if @night.round.water.taxis.any(taxi => before < taxi.hits_at <= @clock) { sound.splash() }
  if has_run_out(@clock) {
    round_end.note_running_out()
    settle(none)
  }
}

fn roll_replay(seconds: F64) {
  claim never uses Storage

  reviewed = @replay else return
  if @frozen_at is not none { return }
  @clock += seconds
  if @clock >= seconds_of(reviewed.clearest) { freeze(reviewed.clearest) }
}
