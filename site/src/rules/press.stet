// Which presses do nothing, because they were aimed at a screen that has gone.

// A spot is in CSS pixels from the window's corner. Voice control may click with no key or spot.
pub type Source = key(Text) | spot(x: F64, y: F64) | unknown

// `at` is when the player pressed, in milliseconds, however long the page took to hear of it.
pub data Press { source: Source, at: F64 }

const half_second = 500.0

// This is about a fingertip's width.
const spot_reach = 48.0

pub fn Press.is_soon_after(self, time: F64) -> Bool { @at < time + half_second }

fn Press.repeats(self, earlier: Press) -> Bool {
  is_alike = match (@source, earlier.source) {
    (:key(name), :key(other)) => name == other
    (:spot(x, y), :spot(other_x, other_y)) =>
      (x - other_x).abs() <= spot_reach and (y - other_y).abs() <= spot_reach
    else => false
  }

  is_alike and @is_soon_after(earlier.at)
}

// `changes` are the presses that have changed the screen.
pub fn Press.is_ignored(self, changes: [Press], ran_out_at: F64?, is_lit: Bool) -> Bool {
  // No answer is lost, and nor is a press that comes later than the half second.
  claim if is_lit { not result }
  claim if result {
    (ran_out_at is some(end) and @at < end + 500.0)
      or changes.any(change => @at < change.at + 500.0)
  }

  // Otherwise a press as the round runs out does nothing, and nor does the same key again.
  claim if not is_lit and ran_out_at is some(end) and @at < end + 500.0 { result }
  claim every change in changes {
    if not is_lit and @source is :key(_) and @source == change.source and @at < change.at + 500.0 {
      result
    }
  }

  if is_lit { return false }
  (ran_out_at is some(end) and @is_soon_after(end)) or changes.any(change => @repeats(change))
}
