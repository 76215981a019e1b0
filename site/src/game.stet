// The night that this tab is playing, the screen that's up, and the ways from one to the next.
import ./address
import ./best
import ./challenge
import ./idle
import ./memory { recall }
import ./playback
import ./round_end
import ./rules/clues { Ruling, pars_in }
import ./rules/night { NightNumber, RoundIndex, last_night, rounds_in_a_night }
import ./rules/progress { Progress, Step }
import ./rules/replay { Replay }

pub type Phase = title | studying | watching | reviewing | finished

pub var progress =
  recall().night_to_open(address.linked_night(), address.noted_night(), any_night())

pub live night = @progress.night()
pub var phase: Phase = opening_phase(@progress)

// The sign that was last opened from the recap.
pub var recapped: RoundIndex? = none
pub live is_recapping = @phase == :reviewing and @progress.stage == :finished

// The round that's on the screen.
pub live index: RoundIndex = if @is_recapping and @recapped is some(opened) {
  opened
} else {
  @night.index
}

pub live round = @night.outcomes.get(@index)?.round else @night.round

pub live pars: List<Int> = if @progress.stage == :finished { pars_in(@night) } else { [] }

pub live replay: Replay? = if @phase == :reviewing {
  @night.outcomes.get(@index).map(outcome => Replay(outcome))
} else {
  none
}

pub live spotlit: Ruling? = @replay.map(shown => playback.spotlit_in(shown))

// A round's answer is shown only once it's been scored.
tested claim if @phase != :title { @night.is_settled() == (@phase is :reviewing | :finished) }
tested claim (@phase == :finished or @recapped is not none) == (@progress.stage == :finished)
tested claim if @recapped is not none { @phase is :reviewing | :finished }

tested claim if not @night.is_settled() {
  @replay is none and @spotlit is none and @pars.is_empty()
}

fn any_night() -> NightNumber { 1 + Random.below(last_night) }

// The screen at which a night opens, whether from the address or from the list.
fn opening_phase(progress: Progress) -> Phase {
  if progress.stage == :finished { :finished } else { :title }
}

task note_night_in_address {
  run while @phase != :title or @progress.has_begun()
  restart on @progress.number

  address.note_unless_linked(@progress.number)
}

// Where the night really stands, since another tab may have got further without this one's hearing.
pub fn latest_progress() -> Progress { recall().catch_up(@progress) }

// Goes to the screen for a night's stage.
pub fn show(take progress: Progress) {
  if progress.answers.size > @progress.answers.size { round_end.hold_choices() }
  match progress.stage {
    :studying | :lit => show_at(:studying, progress)
    :reviewing => show_at(:reviewing, progress)
    :finished => show_at(:finished, progress)
  }
}

pub fn stay_on_screen(take progress: Progress) { @progress = progress }

fn show_at(phase: Phase, take progress: Progress) {
  @progress = progress
  @recapped = none
  if phase is :title | :finished { best.read_again() }
  enter(phase)
}

fn enter(phase: Phase) {
  @phase = phase
  if @replay is some(reviewed) { playback.start(reviewed) } else { idle.restart() }
}

// Takes a step, and shows where it leads. If another tab has got further, this shows that instead,
// and returns false.
pub fn take_step(step: Step) -> Bool {
  next = memory.play(@progress, step) else {
    show(latest_progress())
    return false
  }

  is_last_result = next.answers.size == rounds_in_a_night and not @night.is_over()
  if step is :light { stay_on_screen(next) } else { show(next) }
  if is_last_result { best.record(@night) }
  true
}

pub fn start_or_continue() {
  stay_on_screen(latest_progress())
  _ = take_step(:resume)
}

pub fn start_watching() { @phase = :watching }

pub fn move_on() {
  if @phase != :reviewing { return }
  if take_step(:move_on) and @phase == :finished { best.announce_if_set_by(@night) }
}

pub fn open_from_recap(opened: RoundIndex) {
  claim never uses Storage

  @recapped = opened
  enter(:reviewing)
}

pub fn return_to_summary() {
  claim never uses Storage

  enter(:finished)
}

// Forgets what a summary has said that's only for the night that's being left.
fn leave_night() {
  best.stop_announcing()
  challenge.clear_notice()
}

pub fn start_another_night() {
  leave_night()
  show(recall().new_night(any_night()))
}

// Leaves the page as the night's link would find it. Opening a night doesn't count as playing it.
pub fn open_night(number: NightNumber) {
  claim never uses Storage except [Storage.get]

  leave_night()
  address.replace_with_link(number)
  opened = recall().progress_in(number)
  show_at(opening_phase(opened), opened)
}
