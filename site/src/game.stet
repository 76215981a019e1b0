// The night that this tab is playing, the screen that's up, and the ways from one to the next.
import storage
import ./address
import ./best
import ./challenge
import ./idle
import ./memory { journal_key, recall }
import ./playback
import ./round_end
import ./rules/clues { Ruling, pars_in }
import ./rules/night { NightNumber, RoundIndex, last_night, rounds_in_a_night }
import ./rules/progress { Progress, Step }
import ./rules/replay { Replay }

pub type Phase = title | studying | watching | reviewing | finished

pub var progress =
  recall().night_to_open(address.linked_night(), address.noted_night(), any_night())

pub live night = @progress.night()
pub var phase: Phase = if @progress.stage == :finished { :finished } else { :title }

// The sign that was last opened from the recap.
pub var recapped: RoundIndex? = none
pub live is_recapping = @phase == :reviewing and @progress.stage == :finished

// The round that's on the screen.
pub live index: RoundIndex = if @is_recapping and @recapped is some(opened) {
  opened
} else {
  @night.index
}

pub live round = @night.outcomes.get(@index)?.round else @night.round

pub live pars: List<Int> = if @progress.stage == :finished { pars_in(@night) } else { [] }

// This tab doesn't show a sign that lit in another.
pub live is_lit_elsewhere = @phase == :studying and @progress.stage == :lit

live other_tabs = storage.watch(journal_key, on.outside_change: follow_other_tabs())

pub live replay: Replay? = if @phase == :reviewing {
  @night.outcomes.get(@index).map(outcome => Replay(outcome))
} else {
  none
}

pub live spotlit: Ruling? = @replay.map(shown => playback.spotlit_in(shown))

// A round's answer is shown only once it's been scored.
tested claim if @phase != :title { @night.is_settled() == (@phase is :reviewing | :finished) }
tested claim (@phase == :finished or @recapped is not none) == (@progress.stage == :finished)
tested claim if @recapped is not none { @phase is :reviewing | :finished }

tested claim if not @night.is_settled() {
  @replay is none and @spotlit is none and @pars.is_empty()
}

fn any_night() -> NightNumber { 1 + Random.below(last_night) }

task note_night_in_address {
  run while @phase != :title or @progress.has_begun()
  restart on @progress.number

  address.note_unless_linked(@progress.number)
}

// Goes to the screen for a night's stage.
fn show(take progress: Progress) {
  if progress.answers.size > @progress.answers.size { round_end.hold_choices() }
  @progress = progress
  @recapped = none
  match @progress.stage {
    :studying | :lit => enter(:studying)
    :reviewing => enter(:reviewing)
    :finished => {
      best.read_again()
      enter(:finished)
    }
  }
}

fn enter(phase: Phase) {
  @phase = phase
  if @replay is some(reviewed) { playback.start(reviewed) } else { idle.restart() }
}

// Takes a step, and shows where it leads. If another tab has got further, this shows that instead,
// and returns false.
pub fn take_step(step: Step) -> Bool {
  next = memory.play(@progress, step) else {
    show(recall().catch_up(@progress))
    return false
  }

  is_last_result = next.answers.size == rounds_in_a_night and not @night.is_over()
  if step is :light { @progress = next } else { show(next) }
  if is_last_result { best.record(@night) }
  true
}

// The first screen stays up unless the night is finished, and a replay until there's a new result.
fn follow_other_tabs() {
  latest = recall().catch_up(@progress)
  if latest == @progress or (@phase == :reviewing and latest.answers == @progress.answers) {
    return
  }

  if @phase == :title and latest.stage != :finished { @progress = latest } else { show(latest) }
}

pub fn start_or_continue() {
  @progress = recall().catch_up(@progress)
  _ = take_step(:resume)
}

// Leaves the study. If another tab has got further, this shows that instead, and returns false.
pub fn start_watching() -> Bool {
  if @phase != :studying or @is_lit_elsewhere { return false }
  latest = recall().catch_up(@progress)
  is_up_to_date = latest == @progress
  if is_up_to_date { @phase = :watching } else { show(latest) }
  is_up_to_date
}

pub fn move_on() {
  if @phase != :reviewing { return }
  if take_step(:move_on) and @phase == :finished { best.announce_if_set_by(@night) }
}

pub fn open_from_recap(opened: RoundIndex) {
  claim never uses Storage

  @recapped = opened
  enter(:reviewing)
}

pub fn return_to_summary() {
  claim never uses Storage

  enter(:finished)
}

// Forgets what a summary has said that's only for the night that's being left.
fn leave_night() {
  best.stop_announcing()
  challenge.clear_notice()
}

pub fn start_another_night() {
  leave_night()
  show(recall().new_night(any_night()))
}

// Leaves the page as the night's link would find it. Opening a night doesn't count as playing it.
pub fn open_night(number: NightNumber) {
  claim never uses Storage except [Storage.get]

  address.replace_with_link(number)
  @progress = recall().progress_in(number)
  @recapped = none
  leave_night()
  best.read_again()
  enter(if @progress.stage == :finished { :finished } else { :title })
}
