// The round's clock, on devices of any speed.
import random
import test_tabs { css, wait }
import ./helpers { start_night }

with test_tabs

test "at one frame a second, a round runs out and its replay is up" {
  tab = start_night()
  tab.set_frame_rate(1)
  tab.click("Hail a taxi")
  wait(30s)
  expect tab.texts(css(".verdict h2")) == ["The last taxi beat you to it"]
}

test "the clock reads the time for which the page has been showing" {
  set_time_limit(120s)
  var rng = random.new(each(1, 2))
  tab = start_night()
  for _ in 0..6 {
    tab.set_frame_rate(1)
    tab.click("Hail a taxi")
    wait(2500ms)
    var shown = 120
    for _ in 0..7 {
      (is_hidden, hundredths) = (rng.below(3) == 0, 1 + rng.below(200))
      tab.set_frame_rate(1 + rng.below(8))
      if is_hidden { tab.hide() } else { shown += hundredths }
      wait(10ms * hundredths)
      if is_hidden { tab.show() }
    }

    tab.press("1")
    expect tab.texts(css(".moment.ended b")) == ["{shown / 100}.{(shown % 100).zero_pad(2)} s"]
    tab.press("enter")
  }
}
