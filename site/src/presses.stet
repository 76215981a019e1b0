// Keeps a repeated or late press from every control on the page. rules/press.stet says which those
// are. This file follows each press through its events, and stops the ones that are to do nothing.
//
// Draw the page in a GuardedPage, and any dialog in a GuardedDialog. Presses are timed by their
// markup's own events, since those are the ones that follow a page test's clock.
import browser
import widgets/dialog
import ./game { Phase }
import ./other_tabs
import ./recent
import ./round_clock
import ./round_end
import ./rules/press { Press }

// These handlers run before any that the caller adds.
pub view GuardedPage(children: view(), ...main) {
  <main
    on.mount={stop_ignored_clicks(element)}
    on.pointerdown={pointer_down(event)}
    on.pointerup={release(event.time_stamp)}
    on.keyup={release(event.time_stamp)}
    on.keydown={key_down(event)}
    ...
  >
    children()
  </main>
}

// The page's own handlers don't hear the presses in a dialog.
pub view GuardedDialog(on.close, children: view(), ...dialog) {
  <dialog.Dialog
    on.close={on.close()}
    on.pointerdown={pointer_down(event)}
    on.pointerup={release(event.time_stamp)}
    on.keyup={release(event.time_stamp)}
    on.keydown={key_down(event)}
    ...
  >
    children()
  </dialog.Dialog>
}

pub type Verdict = allow | ignore

// A shortcut has no click to stop, so its handler has to go by this.
pub fn judge_shortcut(event: KeyEvent) -> Verdict {
  // The key that gave the answer may still be held down, long after its half second.
  if event.repeat and game.phase == :reviewing { :ignore } else { judge(@current) }
}

// Nor has a slider that a finger moves. Stet puts it back if its handler does nothing.
pub fn judge_slide() -> Verdict {
  judge(if @is_pointer_down { @current } else { without_pointer() })
}

// The screen has changed when any of these has.
data Screen { phase: Phase, night: Int, sign: Int, is_lit_elsewhere: Bool, is_listing: Bool }

live screen = Screen {
  phase: game.phase,
  night: game.night.number,
  sign: game.index,
  is_lit_elsewhere: other_tabs.is_lit_elsewhere,
  is_listing: recent.listed is not none,
}

// The key or pointer that went down last. Its repeats, its release and its click are all judged by
// when it went down.
var current = Press { source: :unknown, at: 0.0 }
var is_pointer_down = false

// The last press that was allowed, and the screen that it found. It may yet prove to be a change.
var last_allowed: (Press, Screen)? = none

// The presses that have lately changed the screen.
var changes: List<Press> = []

fn key_down(event: KeyEvent) {
  if not event.repeat {
    @current = Press { source: :key(event.key), at: event.time_stamp }
  }

  if admit_current(event.time_stamp) == :ignore { event.prevent_default() }
}

fn pointer_down(event: PointerEvent) {
  @current = Press { source: :spot(event.client_x, event.client_y), at: event.time_stamp }
  @is_pointer_down = true
  if admit_current(event.time_stamp) == :ignore { event.prevent_default() }
}

fn release(at: F64) {
  @is_pointer_down = false
  _ = admit_current(at)
}

// These listeners come before any control's, so an ignored press can't move the focus, drag a
// slider or click a button. They hear the dialogs too.
fn stop_ignored_clicks(page: HTMLElement) {
  page.on_mousedown(event => stop_if_ignored(event, @current), capture: true)
  page.on_click(
    event => stop_if_ignored(event, if event.detail > 0 { @current } else { without_pointer() }),
    capture: true,
  )
}

fn stop_if_ignored(event: Event, press: Press) {
  if judge(press) == :ignore {
    event.prevent_default()
    event.stop_immediate_propagation()
  }
}

// A click or a slide that no pointer made may come from voice control, so it's timed as it's heard.
fn without_pointer() -> Press { Press { source: :unknown, at: window.performance.now() } }

// Judges the current press, and if it's allowed, notes that it may be about to change the screen.
// A control may act as it's pressed or as it's let go, so the half second runs from `acts_at`.
fn admit_current(acts_at: F64) -> Verdict {
  verdict = judge(@current)
  if verdict == :allow { @last_allowed = (Press { ..@current, at: acts_at }, @screen) }
  verdict
}

// Brings `changes` up to date, and then applies the rule.
fn judge(press: Press) -> Verdict {
  note_change_of_screen()
  is_lit = round_clock.now is not none
  if press.is_ignored(@changes, round_end.ran_out_at, is_lit) { :ignore } else { :allow }
}

// A press's handlers run after it's allowed, so only the next event can see what it did.
fn note_change_of_screen() {
  if @last_allowed is some((press, found)) and found != @screen {
    @changes = @changes.filter(earlier => press.is_soon_after(earlier.at)) + [press]
    @last_allowed = none
  }
}
