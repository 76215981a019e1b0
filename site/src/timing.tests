// The round's clock, on devices of any speed.
import test_tabs { css, wait }
import ./player { start_night }

with test_tabs

test "at one frame a second, a round runs out and its replay is up" {
  tab = start_night()
  tab.set_frame_rate(1)
  tab.click("Hail a taxi")
  wait(30s)
  expect tab.texts(css(".verdict h2")) == ["The last taxi beat you to it"]
}

data Stretch { frame_rate: Int, hundredths: Int, is_hidden: Bool }
  where 1 <= frame_rate <= 8 and 1 <= hundredths <= 200

type Stretches = List<Stretch> where it.size <= 7

test "the clock reads the time for which the page has been showing" (stretches: Stretches) {
  set_time_limit(120s)
  tab = start_night()
  tab.set_frame_rate(1)
  tab.click("Hail a taxi")
  wait(2500ms)
  var shown = 120
  for stretch in stretches {
    tab.set_frame_rate(stretch.frame_rate)
    if stretch.is_hidden { tab.hide() } else { shown += stretch.hundredths }
    wait(10ms * stretch.hundredths)
    if stretch.is_hidden { tab.show() }
  }

  tab.press("1")
  expect tab.texts(css(".moment.ended b")) == ["{shown / 100}.{(shown % 100).zero_pad(2)} s"]
}
