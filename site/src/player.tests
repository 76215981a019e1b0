// The steps of playing, for the page's tests. They play at four frames a second, and
// night 1 unless they're given another.
import test_tabs { BrowserTab, TestColor, css, open_blank_tab, wait }
import ./rules/night { RoundIndex, deal_round }

pub fn open_game(address: Str = "/?night=1", browser: Str = "tab") -> BrowserTab {
  tab = open_blank_tab(browser: browser)

  // In a window as wide as this, none of the canvas is cropped.
  tab.resize(1600, 800)
  tab.set_frame_rate(4)
  tab.visit(address)
  wait(500ms)
  tab
}

pub fn start_night(address: Str = "/?night=1") -> BrowserTab {
  tab = open_game(address)
  tab.click("Start the night")
  tab
}

// The taxi takes 1.3 seconds to come, so the clock stops at 0.2, 0.45, 0.7 seconds and so on.
pub fn watch_until(tab: BrowserTab, time: Duration) {
  tab.click("Hail a taxi")
  wait(1300ms + time)
}

// Gives these answers in turn, each at `time`, and leaves each one's replay.
pub fn answer_signs(tab: BrowserTab, signs: [Int], time: Duration = 200ms) {
  for sign in signs {
    watch_until(tab, time)
    tab.press("{sign}")
    tab.click(css(".replaying .primary"))
  }
}

// Leaves the replay of the last of these answers up. The others are given at 0.2 seconds.
pub fn replay_after(signs: [Int], time: Duration, night: Int = 77) -> BrowserTab {
  tab = start_night("/?night={night}")
  answer_signs(tab, signs[..signs.size - 1])
  watch_until(tab, time)
  tab.press("{signs[signs.size - 1]}")
  tab
}

// These two give a sign's number, as the page shows it.
pub fn right_sign(index: RoundIndex) -> Int { deal_round(1, index).puzzle.answer + 1 }
pub fn wrong_sign(index: RoundIndex) -> Int { right_sign(index) % 4 + 1 }

pub fn figure(tab: BrowserTab, name: Str) -> Text { tab.texts(css(".{name} b")).join("|") }

// The sign that's been reached, and the score.
pub fn standing(tab: BrowserTab) -> (Text, Text) { (figure(tab, "progress"), figure(tab, "score")) }

pub fn saves(tab: BrowserTab) -> List<(Text, Text?)> {
  tab.stored_keys(:local).map(key => (key, tab.stored(:local, key)))
}

// The color at a place in the picture, which is 1440 by 560.
pub fn street_color(tab: BrowserTab, x: F64, y: F64) -> TestColor {
  scale = tab.bounding_box(css(".street")).width / 1440.0
  tab.color_at(css(".street"), x * scale, y * scale)
}

pub fn peak(color: TestColor) -> Int { max(color.r, max(color.g, color.b)) }
