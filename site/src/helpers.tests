// The steps of playing, for the page's tests. They play at four frames a second.
import json
import test_tabs { BrowserTab, TestColor, css, open_blank_tab, wait }
import ./rules/night { Answer, NightNumber, RoundIndex, deal_round }
import ./rules/progress { Progress, Stage }
import ./rules/traffic { Tick }

pub fn open_game(address: Str = "/?night=1", browser: Str = "tab") -> BrowserTab {
  tab = open_blank_tab(browser: browser)

  // In a window as wide as this, none of the canvas is cropped.
  tab.resize(1600, 800)
  tab.set_frame_rate(4)
  tab.visit(address)
  wait(500ms)
  tab
}

pub fn start_night(address: Str = "/?night=1") -> BrowserTab {
  tab = open_game(address)
  tab.click("Start the night")
  tab
}

// The taxi takes 1.3 seconds to come, so the clock stops at 0.2, 0.45, 0.7 seconds and so on.
pub fn watch_until(tab: BrowserTab, time: Duration) {
  tab.click("Hail a taxi")
  wait(1300ms + time)
}

// Gives these answers in turn, each at `time`, and leaves each one's replay.
pub fn answer_signs(tab: BrowserTab, signs: [Int], time: Duration = 200ms) {
  for sign in signs {
    watch_until(tab, time)
    tab.press("{sign}")
    tab.click(if figure(tab, "progress") == "6 of 6" { "Finish" } else { "Next sign" })
  }
}

// Each answer is at 3.20 seconds, for 3,846 in all.
pub fn finish_77_rightly() -> BrowserTab {
  tab = start_night("/?night=77")
  answer_signs(tab, right_signs(77), 3200ms)
  tab
}

// Leaves the replay of the last of these answers up. The others are given at 0.2 seconds.
pub fn replay_after(signs: [Int], time: Duration, night: Int = 77) -> BrowserTab {
  tab = start_night("/?night={night}")
  answer_signs(tab, signs[..signs.size - 1])
  watch_until(tab, time)
  tab.press("{signs[signs.size - 1]}")
  tab
}

// These four give signs' numbers, as the page shows them.
pub fn right_sign(night: NightNumber, index: RoundIndex) -> Int {
  deal_round(night, index).puzzle.answer + 1
}

pub fn wrong_sign(night: NightNumber, index: RoundIndex) -> Int { right_sign(night, index) % 4 + 1 }

pub fn right_signs(night: NightNumber, rounds: Int = 6) -> List<Int> {
  List.filled_by(rounds, i => right_sign(night, i))
}

// All six picks, of which just the first `right` are right.
pub fn right_then_wrong(night: NightNumber, right: Int) -> List<Int> {
  List.filled_by(6, i => if i < right { right_sign(night, i) } else { wrong_sign(night, i) })
}

// The tests that name a sign by its number rest on this.
expect right_signs(77) == [3, 4, 3, 4, 4, 5] and right_sign(1, 0) == 3

pub fn figure(tab: BrowserTab, name: Str) -> Text { tab.texts(css(".{name} b")).join("|") }

// The sign that's been reached, and the score.
pub fn standing(tab: BrowserTab) -> (Text, Text) { (figure(tab, "progress"), figure(tab, "score")) }

// A night in which these signs were picked, each at the same tick.
pub fn played(
  number: NightNumber,
  signs: [Int],
  stage: Stage = :finished,
  at: Tick = 20,
) -> Progress {
  Progress { number, answers: signs.map(sign => some(Answer { choice: sign - 1, at })), stage }
}

// Saves these nights as another tab would, the latest first.
pub fn remember(tab: BrowserTab, nights: List<Progress>, is_heard: Bool = true) {
  tab.store(:local, "nights", "\{\"nights\":{json.encode(nights)}}", is_heard: is_heard)
}

pub fn saves(tab: BrowserTab) -> List<(Text, Text?)> {
  tab.stored_keys(:local).map(key => (key, tab.stored(:local, key)))
}

// The color at a place in the picture, which is 1440 by 560.
pub fn street_color(tab: BrowserTab, x: F64, y: F64) -> TestColor {
  scale = tab.bounding_box(css(".street")).width / 1440.0
  tab.color_at(css(".street"), x * scale, y * scale)
}

// A row of colors across the close-up that's "clearest" or "ended".
pub fn close_up(tab: BrowserTab, moment: Str) -> List<TestColor> {
  List.filled_by(12, i => tab.color_at(css(".moment.{moment} canvas"), F64(10 + 10 * i), 65))
}

pub fn peak(color: TestColor) -> Int { max(color.r, max(color.g, color.b)) }

// The words, the choices' details, and a row of the puddle once the replay has frozen.
pub fn look_at_replay(tab: BrowserTab) -> (List<Text>, List<Text?>, List<TestColor>) {
  wait(2s)
  details = List.filled_by(
    tab.count(css(".choice")),
    i => tab.attribute(css(".choice:nth-child({i + 1}) .tube:last-child .glass"), "points"),
  )
  water = List.filled_by(20, i => street_color(tab, F64(440 + 28 * i), 400))
  (tab.texts(css(".verdict, .moment, .choice")), details, water)
}

// The game saved this before it had pars: night 77 misread throughout, and then night 1 begun.
pub fn open_old_save(address: Str) -> BrowserTab {
  answer = `{"choice":0,"at":20}`
  answers = List.filled(6, answer).join(",")
  unfinished = `{"number":1,"answers":[` + answer + `],"stage":"studying"}`
  finished = `{"number":77,"answers":[` + answers + `],"stage":"finished"}`
  tab = open_game()
  tab.store(:local, "nights", (`{"nights":[` + unfinished + "," + finished + "]\}").pad_end(440))
  tab.visit(address)
  tab
}

pub fn recent_lines(tab: BrowserTab) -> List<Text> {
  List.filled_by(tab.count(css(".recent li")), i => {
    tab.texts(css(".recent li:nth-child({i + 1}) :is(.name > *, b, .par)")).join(" | ")
  })
}

pub const green = "rgb(60 255 120)"
pub const amber = "rgb(255 168 36)"

// Where the replay is, what it says of a choice, and the color that's marked on the real sign.
pub fn clue_shown(tab: BrowserTab) -> (Text, Text, Text) {
  said = tab.texts(css(".caption [role=status]")).join("")
  (tab.value("Replay time"), said, tab.attribute(css(".hanging .marked"), "stroke") else "")
}
