// The round's clock, on devices of any speed.
import test_tabs { css, wait }
import ./player { start_night }

with test_tabs

test "at one frame a second, a round runs out and its replay is up" {
  tab = start_night()
  tab.set_frame_rate(1)
  tab.click("Hail a taxi")
  wait(30s)
  expect tab.texts(css(".verdict h2")) == ["The last taxi beat you to it"]
}
