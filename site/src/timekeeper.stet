// Counts the time for which the page is showing. Each second is given out once.

// This is none if the count has been brought up to date, or the tab hidden, since that frame.
var last_frame: F64? = none

var is_showing = Window.is_visible()
var counted_at = Clock.monotonic()

// The time that had passed, and not been given out, when the tab was hidden.
var carried = 0s

task follow_visibility {
  loop {
    await Window.wait_for(["visibilitychange"])
    @carried = take_uncounted()
    @is_showing = Window.is_visible()
  }
}

fn uncounted() -> Duration {
  if @is_showing { @carried + (Clock.monotonic() - @counted_at) } else { @carried }
}

fn take_uncounted() -> Duration {
  time = uncounted()
  @carried = 0s
  @counted_at = Clock.monotonic()
  @last_frame = none
  time
}

// Waits for a frame. The frames' own times are used where they can be, since they're steadier.
pub fn seconds_to_next_frame() -> F64 {
  frame = await Window.next_frame()
  between_frames = @last_frame.map(last => (frame - last) / 1000.0)
  time = take_uncounted()
  @last_frame = frame
  between_frames else time.float_seconds()
}

// A press goes by the frame that's on the screen, unless that's older than this.
const longest_lag = 250ms

// The time that a late frame has yet to show, which has to pass before a press is taken.
pub fn overdue_seconds() -> F64 {
  if uncounted() > longest_lag { take_uncounted().float_seconds() } else { 0.0 }
}
