// Keeps a repeated or late press from every control on the page. Presses are timed by the markup's
// own events, since those are the ones that follow a page test's clock.
import browser
import ./game { Phase }
import ./recent
import ./rules/press { Press }

data Screen { phase: Phase, night: Int, sign: Int, is_lit_elsewhere: Bool, is_listing: Bool }

live screen = Screen {
  phase: game.phase,
  night: game.night.number,
  sign: game.index,
  is_lit_elsewhere: game.is_lit_elsewhere,
  is_listing: recent.listed is not none,
}

// The key or pointer that went down last.
var latest = Press { source: :unknown, at: 0.0 }
var is_down = false

// The last press that was let through, and the screen that it found.
var taken: (Press, Screen)? = none

// The presses that have lately changed the screen.
var changes: List<Press> = []

// A press's handlers run after it's let through, so only the next event can see what it did.
fn is_ignored(press: Press) -> Bool {
  if @taken is some((change, found)) and found != @screen {
    @changes = @changes.filter(earlier => change.is_soon_after(earlier.at)) + [change]
    @taken = none
  }

  press.is_ignored(@changes, game.ran_out_at, game.now is not none)
}

// A control may act as it's pressed or as it's let go, and the half second runs from then.
fn take_latest(at: F64) -> Bool {
  if is_ignored(@latest) { return false }
  @taken = (Press { ..@latest, at }, @screen)
  true
}

// Returns false if the key is to do nothing.
pub fn key_down(event: KeyEvent) -> Bool {
  if not event.repeat {
    @latest = Press { source: :key(event.key), at: event.time_stamp }
  }

  is_taken = take_latest(event.time_stamp)
  if not is_taken { event.prevent_default() }
  is_taken
}

pub fn pointer_down(event: PointerEvent) {
  @latest = Press { source: :spot(event.client_x, event.client_y), at: event.time_stamp }
  @is_down = true
  if not take_latest(event.time_stamp) { event.prevent_default() }
}

pub fn let_go(at: F64) {
  @is_down = false
  _ = take_latest(at)
}

// An event that no pointer made may come from voice control, so it's timed as it's heard.
fn press_behind(is_by_pointer: Bool) -> Press {
  if is_by_pointer { @latest } else { Press { source: :unknown, at: window.performance.now() } }
}

// Stops an ignored press before it can move the focus, drag a slider or click a button.
pub fn stop_ignored(page: HTMLElement) {
  page.on_mousedown(event => stop_if_ignored(event, @latest), capture: true)
  page.on_click(event => stop_if_ignored(event, press_behind(event.detail > 0)), capture: true)
}

fn stop_if_ignored(event: Event, press: Press) {
  if is_ignored(press) {
    event.prevent_default()
    event.stop_immediate_propagation()
  }
}

// A finger moves a slider with no click. Its handler has to ask, and Stet then moves it back.
pub fn may_slide() -> Bool { not is_ignored(press_behind(@is_down)) }
